# Reviews

The bugs below have been mended, and the owner has settled the questions. The command no longer writes over
its inputs or prints into its sound, and the rest stay as built.

## 2027-01-09, at 321a955

One bug, of speed. No wrong route, wrong sample or panic was seen.

### Bug: with most plays, a three-minute tune can take two minutes and 4.8 GB to be refused

Write the demo, mark each eight-count as a phrase, and raise the limit on difference, as README.md
advises when a length is out of reach:

    practice demo tune.wav tune.marks
    awk '{ print $1 ((NR - 1) % 8 ? "" : " phrase") }' tune.marks > eights.marks
    practice stretch tune.wav eights.marks 720 6 long.wav --most-plays 4 --max-difference 2

**Right answer:** a route or a refusal within seconds, in memory that a laptop can spare. README.md's
worst figure for ten minutes is "over 2 s", and it gives 1 GB for ten hours. Three plays of 181 seconds
can't fill the 600 that some of the wishes below ask for, so those have no route to look for.

**What it did,** in a release build. Each slow run ended in a refusal.

| Recording, marked in eight-counts | Seconds ± 6 | Options | Time | Memory |
|-|-:|-|-:|-:|
| The demo | 720 | `--most-plays 4 --max-difference 2` | 120 s | 4.8 GB |
| The demo | 600 | `--most-plays 3 --max-difference 2` | 90 s | 4.1 GB |
| The demo | 600 | `--most-plays 3 --max-difference 1` | 39 s | 2.3 GB |
| The demo | 480 | `--most-plays 2 --max-difference 1` | 25 s | 2.3 GB |
| The demo's beats 16 to 23, looped for three minutes | 480 | `--most-plays 2` | 6 s | 2.4 GB |
| Ten minutes of the band, `band::play(14, 1, 0.0)` | 1800 | `--most-plays 3` | 57 s | 1.7 GB |

The last two are at the default limit on difference. For comparison, the second wish is met in 0.4 s
without `--most-plays`, and refused in 0.7 s with `--most-splices 2` in its place.

### For the owner to decide

- **Should a long recording be planned in less memory?** With no settings at all, stretching 57 minutes
  of the band (`band::play(80, 1, 0.0)`, 29,286 jumps) to an hour took 21 s and 6 GB, for one splice.
  README.md says that the cost grows with the jumps on offer, but has no figure near that.
- **Should a route be missed at the top of its range?** It's allowed with most plays, and what was seen
  is small. The demo, 1200 ± 6 with `--most-plays 3`, names 498.70 s at `--max-difference 0.4`, but
  498.68 s at 0.5, which offers the same jumps and more.
- **Should every `--crossfade` have to be good?** `--crossfade 1.5 --crossfade 0.5` is accepted without a
  word, though `--crossfade 1e6 --crossfade 0.5` is refused.

These were settled with the ticket "Let the teacher shape the route", and can still hurt a user:
- Naming the input as the output replaces the teacher's recording, with no warning.
- `render` accepts any samples of the right size. It took silence in place of the demo.
- A wish has no longest length. README.md's memory limit does stop one of 2^50 frames, in 2 s.

### What was tried

- 20,000 small tunes, with uneven beats, pickups, unequal phrases, rates from 1 to 400, up to three
  channels, silence (where every jump ties) and drawn settings. Each route was rendered in buffers of
  drawn sizes, and compared with a separate model of the crossfades, of which 1,239 were shortened. Each
  refusal's nearest length was asked for, and without most plays was compared with a full search. All agreed.
- Wishes built from known routes within most plays, on three tunes of full length. None of about 900 was
  refused, with a tolerance of one or six seconds.
- The command, with crossfades at and around 0 and 1 s, unreadable and huge numbers, a WAV file cut
  short, marks with CRLF, and a full disk.
- Planning and rendering from four threads at once, and rendering from past the end.
- A planted slip that refuses a wish only when it has a crossfade. The proof caught it.

## 2027-01-09, a second review, at c21141b

Three more bugs, all in planning. No broken count, broken limit, wrong sample or panic was seen. The
first review's bug is still open. Every run was of a release build, and `eights.marks` is made as above.

### Bug: with most plays, a refusal can name a length that's minutes short of a plain route

    let tune = band::play_close_harmony(3, 3).0.analyze()?;
    let wish = Wish::with_defaults(900 * 44_100, 6 * 44_100);
    tune.plan(&Wish { most_plays: Some(10), max_difference: 0.25, ..wish })

**Right answer:** a route. Of the 16 jumps on offer, 138 to 74, 252 to 188 and 386 to 258, nine times
each, last 899.1 s with 10 plays. `plan` gives that very route once the other 13 are banned. Rule 7 allows
a miss "but rarely". README.md counts 1 in 2,000 on small tunes, and only says to expect more on long ones.

**What it did:** refused, with a nearest of 794.5 s. These were refused too, all marked in eight-counts,
and each was met once all but a few jumps were banned:

| Recording | Seconds ± 6 | Most plays | Limit on difference | Nearest that it named | A route lasts |
|-|-:|-:|-:|-:|-:|
| `play_close_harmony(3, 3)` | 900 | 9 | 0.25 | 750.0 s | 899.5 s |
| `play_close_harmony(3, 3)` | 600 | 5 | 0.35 | 586.1 s | 604.7 s |
| `play_close_harmony(2, 3)` | 480 | 6 | 0.35 | 472.5 s | 475.1 s |
| The demo | 948 | 6 | 0.35 | 932.5 s | 947.9 s |

The last is `practice stretch tune.wav eights.marks 948 6 long.wav --most-plays 6`, and its route is
405 to 53, 479 to 407 and 535 to 495, five times each.

In all, **26 of 532** wishes that had a known route were refused, and 24 of those were marked in
eight-counts. They were for 8, 10, 12 or 15 minutes ± 6 s, on both bands with 2 to 4 choruses and seeds 1
to 8, at limits of 0.25, 0.3 and 0.35. Each known route repeats stretches that don't overlap, and each wish
allowed the fewest plays that such a route needs, up to 12. So they're hard wishes, but a teacher who
wants little repetition would make them.

### Bug: most splices alone can take a minute and 10 GB on a three-minute tune

    practice stretch tune.wav eights.marks 2700 6 long.wav --most-splices 14 --max-difference 2

**Right answer:** a route or a refusal within seconds, in memory that a laptop can spare. README.md gives
20 s and 1 GB for ten hours. This is like the first review's bug, but needs no `--most-plays`, and can
strike a wish that's met.

**What it did:**

| Recording, marked in eight-counts | Seconds ± 6 | Most splices | Limit on difference | Ending | Time | Memory | Without most splices |
|-|-:|-:|-:|-|-:|-:|-:|
| The demo | 2700 | 14 | 2 | refused | 55 s | 10.0 GB | 1.2 s, 0.5 GB |
| The demo | 3600 | 20 | 1 | met | 41 s | 6.9 GB | 1.5 s, 0.5 GB |
| The demo | 1800 | 9 | 2 | refused | 30 s | 5.7 GB | 0.8 s, 0.3 GB |

At the default limit, the worst seen was 10 s and 1.6 GB, for an hour of `band::play(14, 1, 0.0)` in
eight-counts with 5 splices.

### Bug: a route can be over twice as rough as another, which README.md rules out

    band::play(4, 11, 0.0).0.analyze()?.plan(&Wish::with_defaults(302 * 44_100, 44_100))

**Right answer:** a route with a roughness under 8.52, as tests/smoothness.rs counts it. README.md says
that on the two bands, with a tolerance of one or two seconds, no route is twice as rough as a finer
search finds. With `most_splices: Some(10)`, `plan` itself meets this wish with 10 splices and 4.26.

**What it did:** 24 splices and 10.36, taking 69 to 37 twenty-two times running. Likewise
`play_close_harmony(4, 6)` at 270 s ± 1 took 21 splices and 8.73, where 9 splices and 3.50 would do.
The project's own check, run on seeds 1 to 12 of both bands, fails for 9 of its 7,200 wishes, on five
takes. The tests run it on four takes that pass.

### For the owner to decide

- **Should the command refuse an output that it would spoil, or that holds the marks?** With
  `/dev/stdout > long.wav`, the printed lines overwrite the WAV header, and it exits with 0. Naming the
  marks file as the output replaces the marks. "Whatever output is named" allows both.
- **Should it read a marks file that starts with a byte order mark, or a WAV file whose sizes are left
  at 0xFFFFFFFF,** as a converter writes to a pipe? Both are refused with a message.

### What was tried

- The hearing, on the demo with a change of key, other tunings and octaves, hum, hiss, crackle or a snare
  up to the music's own level, silent breaks, mono, a dead channel, clipping, 8 bits, gains from 1e-38 to
  1e38, and rates from 7,350 to 176,400. No jump went on with a whole bar of other chords, and no
  eight-minute route went on with any other chord.
- 4,000 wishes on 16 takes of full length, with drawn bans, approvals and limits, and up to four splices.
  Every nearest length could be had. Without most plays, a full search found none nearer than rule 7 allows.
- From Rust: planning after the memory limit had stopped 20 calls, memory over 2,000 plans, 200,000 bans,
  7,200 approvals, extreme numbers, and rendering ten hours' route after its tune was dropped, on a 32 KB
  stack and with flush-to-zero set.
- The command, piped into itself, and with a WAV file inside another, chunks of odd size, no channels, a
  rate of 0, empty marks and the same marks twice. A wish for the recording's own length gave the same bytes.
