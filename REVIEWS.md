# Reviews

## 2027-01-09, at 321a955

One bug, of speed. No wrong route, wrong sample or panic was seen.

### Bug: with most plays, a three-minute tune can take two minutes and 4.8 GB to be refused

Write the demo, mark each eight-count as a phrase, and raise the limit on difference, as README.md
advises when a length is out of reach:

    practice demo tune.wav tune.marks
    awk '{ print $1 ((NR - 1) % 8 ? "" : " phrase") }' tune.marks > eights.marks
    practice stretch tune.wav eights.marks 720 6 long.wav --most-plays 4 --max-difference 2

**Right answer:** a route or a refusal within seconds, in memory that a laptop can spare. README.md's
worst figure for ten minutes is "over 2 s", and it gives 1 GB for ten hours. Three plays of 181 seconds
can't fill the 600 that some of the wishes below ask for, so those have no route to look for.

**What it did,** in a release build. Each slow run ended in a refusal.

| Recording, marked in eight-counts | Seconds ± 6 | Options | Time | Memory |
|-|-:|-|-:|-:|
| The demo | 720 | `--most-plays 4 --max-difference 2` | 120 s | 4.8 GB |
| The demo | 600 | `--most-plays 3 --max-difference 2` | 90 s | 4.1 GB |
| The demo | 600 | `--most-plays 3 --max-difference 1` | 39 s | 2.3 GB |
| The demo | 480 | `--most-plays 2 --max-difference 1` | 25 s | 2.3 GB |
| The demo's beats 16 to 23, looped for three minutes | 480 | `--most-plays 2` | 6 s | 2.4 GB |
| Ten minutes of the band, `band::play(14, 1, 0.0)` | 1800 | `--most-plays 3` | 57 s | 1.7 GB |

The last two are at the default limit on difference. For comparison, the second wish is met in 0.4 s
without `--most-plays`, and refused in 0.7 s with `--most-splices 2` in its place.

### For the owner to decide

- **Should a long recording be planned in less memory?** With no settings at all, stretching 57 minutes
  of the band (`band::play(80, 1, 0.0)`, 29,286 jumps) to an hour took 21 s and 6 GB, for one splice.
  README.md says that the cost grows with the jumps on offer, but has no figure near that.
- **Should a route be missed at the top of its range?** It's allowed with most plays, and what was seen
  is small. The demo, 1200 ± 6 with `--most-plays 3`, names 498.70 s at `--max-difference 0.4`, but
  498.68 s at 0.5, which offers the same jumps and more.
- **Should every `--crossfade` have to be good?** `--crossfade 1.5 --crossfade 0.5` is accepted without a
  word, though `--crossfade 1e6 --crossfade 0.5` is refused.

These were settled with the ticket "Let the teacher shape the route", and can still hurt a user:
- Naming the input as the output replaces the teacher's recording, with no warning.
- `render` accepts any samples of the right size. It took silence in place of the demo.
- A wish has no longest length. README.md's memory limit does stop one of 2^50 frames, in 2 s.

### What was tried

- 20,000 small tunes, with uneven beats, pickups, unequal phrases, rates from 1 to 400, up to three
  channels, silence (where every jump ties) and drawn settings. Each route was rendered in buffers of
  drawn sizes, and compared with a separate model of the crossfades, of which 1,239 were shortened. Each
  refusal's nearest length was asked for, and without most plays was compared with a full search. All agreed.
- Wishes built from known routes within most plays, on three tunes of full length. None of about 900 was
  refused, with a tolerance of one or six seconds.
- The command, with crossfades at and around 0 and 1 s, unreadable and huge numbers, a WAV file cut
  short, marks with CRLF, and a full disk.
- Planning and rendering from four threads at once, and rendering from past the end.
- A planted slip that refuses a wish only when it has a crossfade. The proof caught it.
