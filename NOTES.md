# Notes

## Open questions
None.

## Rules that must always hold
1. Dancers never lose their count, whatever the teacher approves. A jump lands at the same position
   within a phrase that it left, and a phrase that has begun lasts as many beats as it does in the recording.
2. The longer tune opens and ends exactly as the recording does, whatever the teacher approves.
3. Outside the crossfades, every sample is an exact copy of a sample of the recording.
4. A jump only joins bars that sound alike. Their measured difference is never over the player's limit,
   unless the teacher approved that very splice.
5. No route ever breaks a limit or a ban that the teacher set, or is further from the wished length than
   they allowed.
6. With a tolerance of an eighth of a second or more, a wish is only refused if no route through the
   offered jumps meets it, within its most splices. No route is nearer than the length that a refusal
   names, unless that's within an eighth of a second already. With most plays, all this holds for
   plain routes, as README.md defines them, and others may be missed.
7. The nearest length that a refusal names can be had to the frame, by asking for it with the same settings.
8. A crossfade is never longer than the teacher asked, and is over when the beat falls. Its length never
   changes the route, or how long the longer tune lasts.
9. On the demo marked in eight-counts, any wish of up to fifteen minutes is answered within ten seconds
   and 1 GB, whatever its limits on plays, splices and difference.
10. With a tolerance of one or two seconds, and no limit on plays or splices, no route is twice as rough
    as another that meets the wish. Roughness is the sum, over the splices, of 0.1 and the difference,
    where an approved splice counts as a difference of 0.
11. The command never changes the recording or the marks that it reads, under whatever name.

## Other rules
Marks and jumps:
- A jump may land in the opening or leave from the ending, so either may also be heard in the middle,
  since each is still played whole at its own end.
- Beats before the first phrase start belong to the opening, are in no phrase, and are never repeated.
  The last phrase runs to the last marked beat.
- A jump may be on any beat. The four beats on each side of it are compared, so it's at least four
  beats from the first and last marks.
- Only the best jump from one phrase to another is found. Approved splices are offered beside it, and
  one that's both found and approved counts as approved.
- Nothing below 20 Hz or above 10 kHz is heard, and whatever is 50 dB below a typical beat is silence.

Settings:
- A ban needn't keep the count, and one between two beats of the same phrase rules out nothing.
- A beat that's only heard fading in doesn't count toward most plays.
- Bad settings are refused whatever the length, and a bad approval is refused even if it's banned.
  Repeating or reordering entries doesn't change which bad one is named.

The choice of route:
- Within the tolerance, few and smooth jumps count for more than the exact length. A tune that's near
  enough already is usually left alone.
- With a tolerance of an eighth of a second or more, the planner looks again for a route that's a third
  smoother. The length of a route from that look may be refused when it's asked for with no tolerance.
- If the usual route breaks most plays or most splices, and over 300 jumps are on offer, a route through a
  shortlist of them is given if it meets the wish, though a smoother one may exist.

The command:
- Of several crossfades, only the shortest has to be within a second. Every one has to be a time that
  isn't negative.
- It refuses to run if its standard output is sent to the recording or the marks, and fails without a
  word if its standard error is. If the output is both of those streams, the lines aren't printed.
