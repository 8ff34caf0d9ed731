# Notes

## Open questions
- **How much is "the opening" and "the ending"?** Taken to be everything up to the end of the first
  phrase, and everything from the start of the last one.
- **How near is "near the requested length"?** Lengths come in steps of about a phrase, so the player
  gives a tolerance. If no route is found within it, the call fails and names the nearest length.
- **May a jump join phrases of different lengths?** Only on their first beat. In the middle, it would
  change the length of a phrase that the dancers have already begun.

## Rules that must always hold
1. Dancers never lose their count: a jump lands at the same position within a phrase that it left.
2. Every phrase is whole: once it has begun, it lasts as many beats as it does in the recording.
3. The longer tune opens and ends exactly as the recording does.
4. Outside the short crossfades, every sample is an exact copy of a sample of the recording.
5. A jump only joins bars that sound alike.
6. Nobody is handed a tune whose length is further from their wish than they allowed.
