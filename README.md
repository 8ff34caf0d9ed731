# encore

encore makes a tune last as long as a dance exercise, so that three minutes of swing can carry a class
for eight. It finds bars that sound alike and splices between them, always to the same place in a phrase,
so the dancers never lose their count. The opening and the ending are kept. It can shorten a tune too.

It's a library for a music player that's written in Rust. The player passes it the samples, the beats and
the phrase starts, and gets the longer tune back a buffer at a time. Marking the beats and playing the
sound stay with the player.

## Try it

hosts/rust has a small command that calls the library. It needs Unix, as well as `stet` and `cargo`. Run
these lines from the project's top:

    stet release encore.stet --lib rust -o dist/rust
    cd hosts/rust
    cargo run --release -- demo /tmp/tune.wav /tmp/tune.marks
    cargo run --release -- stretch /tmp/tune.wav /tmp/tune.marks 480 6 /tmp/long.wav

The demo is three minutes of a made-up swing band. The last line stretches it to 480 seconds, give or
take 6, and prints where to listen for the splices:

    2:48  beat 508 to beat 60, difference 0.31
    5:16  beat 508 to beat 60, difference 0.31
    7:57  end

Beats count from 0. The *difference* says how unlike the bars at a splice are in harmony, tone color and
tempo. It's 0 if they sound the same, and 1 or more if they're unrelated.

For a tune of your own, pass a 16-bit WAV file, and a marks file with a line for each beat. A line has
the beat's frame, and then ` phrase` if it starts one. A frame is one sample for each channel.

The output replaces any file of that name, but the command refuses to write over the recording or the
marks. If the output is its standard output, such as `/dev/stdout`, the printed lines go to standard error.

## Call it from Rust

Add `stet_encore = { path = "dist/rust" }` to your dependencies, with the path of the crate that
`stet release` wrote.

```rust
use stet_encore::{Tune, Wish};

/// `samples` is interleaved stereo. `beats` has the frame on which each beat falls, and
/// `phrase_starts` has the position in `beats` of each phrase's first beat.
fn play_for_eight_minutes(
    samples: &[f32],
    beats: &[usize],
    phrase_starts: &[usize],
    mut play: impl FnMut(&[f32]),
) -> Result<(), Box<dyn std::error::Error>> {
    let tune = Tune::analyze(samples, 2, 44_100, beats, phrase_starts)?;

    // Eight minutes, give or take six seconds.
    let route = tune.plan(&Wish::with_defaults(480 * 44_100, 6 * 44_100))?;

    let mut buffer = [0.0f32; 1024];
    let mut position = 0;
    while position < route.frames()? {
        let frames = route.render(samples, position, &mut buffer)?;
        play(&buffer[..frames * 2]);
        position += frames;
    }
    Ok(())
}
```

Analyze a recording once, and plan a *route* through it for each length that you want. A route is a list
of *jumps*, each of which is heard as a splice. `route.list_pieces()` says which part of the recording
plays when, so that you can show the count.

`render` can start at any frame, so you can seek. It doesn't allocate, so an audio callback can call it.
That takes a crate from `stet release`, since one from `stet build` allocates on a thread's first call.

An absurd length uses up the player's memory. So limit a length that comes from outside, or call
`stet::Limits::new().memory(256 << 20).run(|| tune.plan(&wish))`, which returns an error instead.

## Choose a length

Lengths come in steps of a phrase or more, so allow half a phrase of tolerance if you can. Eight minutes
of the demo's band take two or three jumps within six seconds, but up to eight within one. If the music
must never stop early, wish for the exercise's length plus the tolerance.

If no route is within your tolerance, the command names the nearest length, and `plan` fails with
`TunePlanFailure::OutOfReach`, which has it as `nearest`. You can ask for that length with the same
settings, or raise the limit on difference to get more jumps.

In two cases a wish may be refused though a route exists. One is a tolerance under an eighth of a second.
The other is a limit on plays, which makes it too slow to try every route. Even then, no *plain* route is
missed. In a plain route, each splice goes back far enough to be taken twice running, and no two different
splices repeat the same beat.

## Shape the route

Listen to the splices before a class, since a small difference doesn't guarantee the same chords. Say that
the one at 2:48 sounds bad. Ban it by the two beats that were printed, and try again:

    cargo run --release -- stretch /tmp/tune.wav /tmp/tune.marks 480 6 /tmp/long.wav --ban 508:60

    2:27  beat 442 to beat 58, difference 0.26
    3:53  beat 318 to beat 190, difference 0.19
    5:16  beat 442 to beat 58, difference 0.26
    7:57  end

Options go after the output's name, in any combination. From Rust, they're fields of the wish, as in
`Wish { most_plays: Some(3), bans: vec![Splice { from: 508, to: 60 }], ..wish }`.

| Option | In a `Wish` | What it does |
|-|-|-|
| `--ban 508:60` | `bans` | It rules out the jump that's found from the first beat's phrase to the second's, on whichever beat. The other direction stays. |
| `--approve 528:16` | `approvals` | It allows this splice however unlike its bars measure, and counts it as perfect in choosing a route. Only a ban on the very same beats removes it. |
| `--max-difference 0.25` | `max_difference` | It limits the difference at any other splice, and is 0.35 unless you set it. Try 0.25 on a tune with close chords, or raise it to find splices that are worth approving. |
| `--most-plays 3` | `most_plays` | No beat is played more often, opening and ending included. It's at least 1. |
| `--most-splices 2` | `most_splices` | The route has no more splices. It may be 0. |
| `--crossfade 0.5` | `crossfade`, in frames | Each crossfade lasts this many seconds, to the nearest frame, where there's room. It's from 0, for a plain cut, up to 1, and is 20 ms unless you set it. A longer one softens a splice through a held note. |

Give as many bans and approvals as you like. If you give a limit twice, the stricter holds, and of two
crossfades the shorter.

The command explains a bad setting, such as an approval that would break the count, and writes nothing.
`plan` fails with `TunePlanFailure::BadSetting`, which has the entry and its flaw.

To show a teacher the choices, `tune.jumps(limit)` lists the jumps that are found within a limit on
difference, and `tune.jumps_for(&wish)` lists those that a wish chooses among.

## What's proved

The proofs go by the marks that you gave, and assume that memory doesn't run out. It's up to you to pass
`render` the samples that you analyzed, since it only checks how many there are.

These hold of every jump that `jumps` or `jumps_for` lists, or that a route takes, whatever was approved:
- It lands at the same position within a phrase that it left. Unless that's the first beat, the two
  phrases are equally long.
- Its difference is reported as it was measured, and isn't over your limit unless you approved that very
  splice. The measuring is only tested, both which bars it compares and what it hears in them.

If two different phrases can be joined within your limit, `jumps` lists a jump between them with the
least difference. `jumps_for` lists no jump that's banned, and every found or approved one that isn't.

These hold of every route that `plan` returns:
- It takes no jump that's banned.
- `route.most_plays()` is the number of times that its most-played beat is played.
- The sound is cut exactly on the jumps' beats. Jumps are at least eight beats apart, and at least a
  quarter of a second, though a long crossfade may fill all of that time.
- The opening and the ending are rendered bit for bit at the two ends of the longer tune. The opening is
  everything up to the end of the first phrase, and the ending is everything from the start of the last.
- Outside the crossfades, every rendered sample is a bit-for-bit copy of the one that the route names,
  whatever the buffer's size or starting frame.
- If you don't set `crossfade`, each crossfade lasts 20 ms. If the beat before either end of the jump is
  shorter than that, it lasts as long as the shorter of those two beats.
- If you do set it, no crossfade is longer than you asked. One is only shorter if it has no more room: it
  begins right at the splice before or at the end of the opening, or fades in from the recording's first
  frame.
- Each crossfade lasts as long as its piece says. It goes in even steps from what was playing to what
  leads up to the new beat, and ends as that beat falls.
- `render` writes every frame that it counts, and leaves the rest of the buffer alone. If the recording's
  samples are within ±1, so are all those that it writes.

With any `crossfade` of up to a second, `plan` gives the same jumps, the same length and the same pieces,
apart from their crossfades, as it does without one. If the wish is out of reach, it names the same
nearest length.

These say when a call is refused or fails:
- `analyze` refuses no recording that has whole frames, finite samples, and at least one phrase, with marks
  in order and in range.
- `plan` and `jumps_for` refuse these as bad settings, and no others: 0 plays, a crossfade of over a
  second, a ban or approval that names one beat twice or a beat in no phrase, and an approval that would
  break the count, a phrase, the opening or the ending, or that lacks a bar to compare on each side.
- With good settings, `plan` never refuses a wish that the recording itself meets, and a refusal never
  names a length that's further from the wish than the recording's. That it finds any other route is only
  tested.
- `analyze`, `jumps` and `render` never panic on arguments that they accept.
- A call that `render` refuses writes nothing. In a crate from `stet release`, `render` never allocates.

## What's checked on every call

`plan` checks that its route's length is within your tolerance, and that the route keeps most plays and
most splices. If a search ever went over either limit, `plan` would stop with an error and give no route.

## What's only tested

All the tests use synthesized music or made-up marks. Nobody has yet listened to the result, or tried the
default limit on real records. The tests check these things:
- A small difference means that bars sound alike, with the exceptions that are counted below, and a tune
  has some jumps.
- What's heard hardly depends on the sample rate, a constant offset or rumble, and a damaged sample only
  affects the bars around it.
- Given a tolerance of an eighth of a second, `plan` finds a route where one exists through the jumps that
  `jumps_for` lists and within most splices. `nearest` is the nearest length, or is within an eighth of a
  second of the wish. Both are compared with every possible length, on small tunes with uneven beats. With
  most plays, they only hold for plain routes, which are also tried on tunes of full length.
- `nearest` can be had with the same settings, whatever they are.
- If the route that would be given without most plays and most splices keeps them, it's the one given.
- An approved splice counts as perfect, repeated entries and their order make no difference, and a bad
  setting names the right entry and flaw.
- The route is the smoothest, where beats last whole quarters of a second and neither plays nor splices
  are limited. With other beats a smoother route may exist, as is measured below.
- `plan` ends in good time and doesn't panic, and a crossfade stays between its two samples.
- The command works as this page says, and spares its inputs.

`stet prove` checks the proofs, and `stet test --scripts` runs the tests.

## Measurements

### Time and memory

For three minutes of CD audio, analysis takes about 0.1 s on one core, planning eight minutes 10 ms, and
rendering them 20 ms. A wish that's out of reach, or nearly so, takes about five times as long to plan.
If most plays or most splices rule out the usual route, ten minutes of the demo take up to 0.3 s.

Planning time and memory grow with the length and the number of jumps on offer. These are the worst that
were measured, for `plan` alone. Marking each eight-count as a phrase and raising `max_difference` to 2
gives the demo about 4,400 jumps.

| Recording | Wish | Time | Memory |
|-|-|-:|-:|
| The demo in eight-counts | Up to fifteen minutes, with any limits | 3 s | 450 MB |
| The demo in eight-counts | An hour ± 6 s, with most splices | 5 s | 500 MB |
| The demo in eight-counts | An hour with no tolerance, and both limits | 12 s | 1.4 GB |
| The demo | Ten hours ± 6 s | 1 s | 110 MB |
| The demo | Ten hours, with limits | 12 s | 1 GB |
| An hour of its band, with 33,000 jumps | 65 minutes ± 6 s | 17 s | 5.2 GB |
| An hour of its band | About two hours, with most plays | 59 s | 10.6 GB |

`sh slow/speed.sh` holds the first row to ten seconds and 1 GB.

### Routes that most plays misses

Routes that aren't plain are sought within a budget. Where over 300 jumps are on offer, they're only sought
among a shortlist, and so are missed more readily. Against a full search on 200 small tunes, **1 of 2,000**
wishes that could be met was refused. Asked for more than they can give, 2 of those tunes named a length
short of their longest. The budget was set on those tunes, and on 800 others the counts were 1 of 8,000,
and 3. Expect more on a tune of full length, where there's no full search to compare with.
`sh slow/misses.sh` repeats the count.

### How smooth the routes are

A route's roughness is the sum, over its splices, of 0.1 and the difference. On seeds 1 to 12 of the two
bands below, with a tolerance of one or two seconds, no route is twice as rough as one that a much finer
search finds. That's for four choruses, and each whole number of seconds from 200 to 499. On seeds 13 to 48
there were **0 exceptions in 43,200** wishes. `sh slow/smoothness.sh` repeats the count.

### How alike the bars are

These are the jumps offered at the default limit, in eight takes by each of two synthesized bands:

| Band | Jumps | With another chord within a bar of the splice | Going on with another chord than was due |
|-|-:|-:|-:|
| The demo's, on which the limit was set | 376 | 16 | 8 |
| Two chords to a bar, close ones such as C6 and A minor, and reverberation | 456 | 42 | 8 |

Most are off by one beat at the edge of the two bars, and none landed on a wrong note. But a plan can
take such a jump, as one of the 16 eight-minute routes did. On a third band like the second, which isn't
in the tests, 14 of 540 jumps went on with other chords, at differences of 0.28 to 0.35.

Two things let more through. Hiss makes all bars more alike: with white noise 20 dB below the music,
there were half as many jumps again, over twice as many with another chord, and a few that landed on
one. And the difference is an average over eight beats, so where the other seven match exactly, as in
sequenced music, a jump onto an unrelated chord can measure just 0.28.

At a limit of 0.25, no jump in the table went on with another chord, but only about a fifth of the
jumps were left.
