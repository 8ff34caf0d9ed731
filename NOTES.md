# Notes

## Open questions
None.

## Rules that must always hold
1. Dancers never lose their count: a jump lands at the same position within a phrase that it left.
   That holds whatever the teacher approves, as do rules 2 and 3.
2. Every phrase is whole: once it has begun, it lasts as many beats as it does in the recording.
3. The longer tune opens and ends exactly as the recording does.
4. Outside the crossfades, every sample is an exact copy of a sample of the recording.
5. A jump only joins bars that sound alike. Their measured difference is never over the player's limit,
   unless the teacher approved that very splice.
6. Nobody is handed a tune whose length is further from their wish than they allowed.
7. With a tolerance of an eighth of a second or more, a wish is only refused if no route through the
   offered jumps meets it, within its most splices. No route is nearer than the length that a refusal
   names, unless that's within an eighth of a second already. With most plays, all this holds for
   plain routes, as README.md defines them, and others may be missed.
8. The nearest length that a refusal names can be had, by asking for it with the same settings.
9. No route ever breaks a limit or a ban that the teacher set.
10. The crossfades' length never changes the route, or how long the longer tune lasts.
11. A crossfade is never longer than the teacher asked, and is over when the beat falls.
12. On the demo marked in eight-counts, any wish of up to fifteen minutes is answered within ten seconds
    and 1 GB, whatever its limits on plays, splices and difference.
13. With a tolerance of one or two seconds, and no limit on plays or splices, no route is twice as rough
    as another that meets the wish. Roughness is the sum, over the splices, of 0.1 and the difference.
14. The command never changes the recording or the marks that it reads, under whatever name.

## Other rules
- The opening is everything up to the end of the first phrase, and the ending is everything from the
  start of the last. A jump may land in the opening or leave from the ending, so either may also be heard
  in the middle, since each is still played whole at its own end.
- Beats before the first phrase start belong to the opening, are in no phrase, and are never repeated.
  The last phrase runs to the last marked beat.
- Phrases of different lengths are only joined on their first beat.
- A jump may be on any beat. The four beats on each side of it are compared, so it's at least four
  beats from the first and last marks.
- Only the best jump from one phrase to another is found. Approved splices are offered beside it.
- A ban rules out the found jump from its first beat's phrase to its second's, in that direction alone.
  It needn't keep the count, and one between two beats of the same phrase rules out nothing.
- A ban removes an approved splice only by naming its very two beats. That goes for an approved splice
  that the library finds too.
- An approved splice counts as a difference of 0 in choosing a route, and is reported as it measures.
- Most plays counts each marked beat over the whole longer tune. What's only heard fading in isn't a play.
- If the route that would be given without most plays and most splices keeps them, it's the one given.
- Otherwise, with over 300 jumps on offer, a route through a shortlist of them is given if it meets the
  wish, though a smoother one may exist.
- Repeated bans and approvals, and their order, make no difference, even to which bad one is named. Bad
  settings are refused whatever the length, and a bad approval is refused even if it's banned.
- After a jump, at least eight beats and a quarter of a second are played before the next.
- Within the tolerance, few and smooth jumps count for more than the exact length. A tune that's near
  enough already is usually left alone.
- Of routes that reach a beat in the same quarter of a second, the planner follows only the smoothest.
  If that leaves none within the tolerance, it searches again, and follows the earliest and the latest as
  well. With a tolerance of an eighth of a second or more, it then looks for a route that's a third
  smoother. So a slightly smoother route may exist, and the length of a route that it gave may be refused
  when it's asked for with no tolerance. That never happens to a refusal's nearest length.
- A crossfade is linear. Unless a length is asked for, it's no longer than the beat before either end.
- A crossfade that's asked for is shortened just enough that it begins no earlier than the end of the
  opening (rule 3) or the splice before, and needs no sound from before the recording's first frame.
- The command rounds each `--crossfade` to a frame and takes the shortest, and only that one has to be
  within a second. Every one has to be a time that isn't negative.
- Nothing below 20 Hz or above 10 kHz is heard, and whatever is 50 dB below a typical beat is silence.
- `render` tells another recording from the right one only by its size.
- The command also refuses to run if its standard output is sent to the recording or the marks, and fails
  without a word if its standard error is. If the output is both of those streams, the lines aren't printed.
