# Notes

## Open questions
- **How much is "the opening" and "the ending"?** Taken to be everything up to the end of the first
  phrase, and everything from the start of the last one. Either may also be heard in part in the middle,
  if it sounds like another phrase. Forbidding that would leave fewer jumps.
- **How near is "near the requested length"?** Lengths come in steps of about a phrase, so the player
  gives a tolerance. If no route is found within it, the call fails and names the nearest length.
- **May a jump join phrases of different lengths?** Only on their first beat. In the middle, it would
  change the length of a phrase that the dancers have already begun.
- **What's a convincing jump on a real record?** The default limit was set on a synthesized band, and
  lets through some jumps between close but different chords (README.md has the counts), and more on
  hissy or sequenced recordings. A limit of 0.25 stops most of those, and most good jumps too. A limit
  on the landing beat by itself might do better. The default stays at 0.35 until a teacher has listened.
- **Should every fit jump between two phrases be offered?** Only the best is, so a tune is now and then
  refused a very short length that two lesser jumps would reach. Offering all would make planning slower.
- **What's the longest length that may be wished for?** There's no limit, so an absurd one uses up the
  player's memory, unless the player sets a limit (README.md shows how).

## Rules that must always hold
1. Dancers never lose their count: a jump lands at the same position within a phrase that it left.
2. Every phrase is whole: once it has begun, it lasts as many beats as it does in the recording.
3. The longer tune opens and ends exactly as the recording does.
4. Outside the short crossfades, every sample is an exact copy of a sample of the recording.
5. A jump only joins bars that sound alike. Their measured difference is never over the player's limit.
6. Nobody is handed a tune whose length is further from their wish than they allowed.
7. With a tolerance of an eighth of a second or more, a wish is only refused if no route through the
   offered jumps meets it. The nearest length that a refusal names can be had, and no route is nearer
   unless it's within an eighth of a second already.

## Other rules
- A jump may be on any beat. The four beats on each side of it are compared, so it's at least four
  beats from the first and last marks.
- Only the best jump from one phrase to another is offered.
- Beats before the first phrase start belong to the opening, and are never repeated.
- The last phrase runs to the last marked beat. A jump may land in the opening or leave from the ending
  if they sound like another part, since each is still played whole at its own end.
- After a jump, at least eight beats and a quarter of a second are played before the next.
- Within the tolerance, few and smooth jumps count for more than the exact length. A tune that's near
  enough already is usually left alone.
- Of routes that reach a beat in the same quarter of a second, the planner follows only the smoothest,
  so a smoother route may exist. If that leaves none within the tolerance, it searches again,
  and follows the earliest and the latest as well.
- A crossfade is linear and ends as the beat falls. It's no longer than the beat before either end.
- Nothing below 20 Hz or above 10 kHz is heard, and whatever is 50 dB below a typical beat is silence.
- `render` tells another recording from the right one only by its size.
