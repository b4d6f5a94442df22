# strata

`strata` is a command that shrinks a day's ground-penetrating radar survey, so that a field camp can
send it home over a costly satellite link. You give it an allowance, which is the most bytes that the
day may take, and it rounds the recorded echoes just enough to fit. Faint, deep echoes get the smallest
errors, and the archive states the largest error at every depth. Positions and the operator's marks
come back exactly.

It saves room by predicting each echo from its neighbor, shifted along the slope of the buried layers,
and storing only the rounded difference. It hasn't been tried on a real recording yet, so read
[its limits](#limits) before you rely on it.

## The words that it uses
- A **trace** is what the radar records at one spot. It has a header, which holds its position and any
  mark, and then a row of **samples**, which are the echo from the surface down. Depth is counted in
  samples, from 0. A trace whose samples are all 0 is **dead**.
- A **line** is the traces of one pass over the ground, counted from 1. It's a pulseEKKO `.DT1` file of
  16-bit samples. Any other file, such as a line's `.HD` or `.GPS`, is carried exactly.
- An **error** is the most that a restored sample may differ from the recorded one, in the samples' own
  units.
- A **band** is 32 samples of depth: samples 0-31, samples 32-63, and so on.
- A **stretch** is a run of neighboring traces, usually 256. Each band of each stretch has its own error.
- A band's **strength** is how much nearby traces differ in that band, as a median along the stretch.
  It stands for the size of the echoes there. What's the same in every trace doesn't add to it, and
  nor does an offset between two traces, such as a drifting receiver gives.

## Sending a day home
Run these commands in this folder. They build the program, make up a survey of three lines in day/,
pack it as the camp would, check the archive, and restore it into home/.

    stet build -o strata
    python3 demo/make_survey.py day
    ./strata pack -o day.strata --allowance 500K day/*
    ./strata list day.strata
    ./strata unpack day.strata -o home

`pack` says what it took to fit the allowance:

    packed 6,912,153 bytes into 499,648
    errors are at most 20.32% of the strength at each depth
    slopes stored: 13,865, which cost 69,145 bits and saved 184,750

`list` prints each depth's largest error along each line:

    LINE00.DT1: 2,000 traces of 512 samples
      samples 0-31: within 24
      samples 32-63: within 286
      …
      samples 448-511: exact

`./strata list --by-stretch day.strata` prints the errors of every stretch. Neighboring stretches with
the same errors share a heading.

    LINE00.DT1: 2,000 traces of 512 samples
      traces 1-256
        samples 0-31: within 21
        …
      traces 257-512
        samples 0-31: within 24
        …

The program exits with 1 if an archive is damaged, or if the allowance is too small, and then it names
one that will do. It exits with 2 for a wrong argument, or a file that can't be read or written.

On four cores, a made-up day of 387 MB in eight lines was fitted into 25 MB in about 20 s, and unpacked
in about 11 s. Packing took under 10 MB of memory.

## Choosing the errors
| `pack` is given | The errors are |
|-|-|
| neither option | 0 |
| `--error 0:200,128:20,384:2` | 200 from the surface, 20 from sample 128, and 2 from sample 384. `--error 5` is 5 everywhere |
| `--allowance 500K` | the same share of the strength in every band of every stretch, as small as the search can fit, and never over half |
| both | chosen in the same way, but held to your `--error` in place of that half |

In an allowance, K and M are powers of 1,000, and KiB and MiB are powers of 1,024.

With an allowance, the errors follow the ground along the line, a stretch at a time. `--stretch N`, or
`-s N`, sets a stretch's length to any whole number from 32 up, or to `line` for one stretch in each
line. A last stretch of under 32 traces joins the one before. Each change of errors takes about 30 bytes
of the allowance, and one or two more for each band.

## Picking up an unpacking
`unpack` stops at a name that's taken. After a damaged archive has been sent again, or a copy of the
folder was interrupted, use `--resume`:

    ./strata unpack --resume day.strata -o home

It prints a line for each file once that's done, such as `LINE00.DT1: already here`.

| In the folder | What happens |
|-|-|
| Nothing has that name | The file is `restored` |
| The restored file, byte for byte | It's `already here`, and nothing is written |
| An empty file, or the start of the restored one | It's `finished`: the whole file takes its place |
| Any other file, or anything but an ordinary file | It's named and left alone, and `unpack` exits with 2. The files before it stay done |

A file that holds something else may be another day's recording, so it's never replaced. Move it away
if you don't need it. That goes for one from a packing of this day with other errors, too.

To compare a file, `--resume` has to decode it, which takes about as long as restoring it.

## When a recording goes wrong
**Spoiled traces.** A line is read in **pieces** the size of its first trace. A piece is bad if it's
unfinished, or if its header doesn't give two numbers: the first trace's count of samples, and a sample
size of 16 bits. A bad piece is **spoiled**, and so is the one just before it, which may be a short
trace. Spoiled pieces come back exactly. If the first header is bad, the whole file is carried exactly.
Every whole piece is counted as a trace. `pack` names each file's first bad header on standard error,
and goes on:

    strata: LINE01.DT1: bad header at trace 101, kept exactly

**Bursts of interference.** A trace is taken for a lone **burst** if, in an eighth of its bands, it's
over four times as far from each neighbor as they are from each other, and neither of the two traces
before it was so. It's rounded within the stated errors, like any trace. But later traces aren't
predicted from it, so it costs about its own size or less.

Spoiled pieces, bursts and dead traces don't count when strength is measured.

**An input that changes.** `pack` looks at each input first, and again once it has read them all, just
before it saves. If one has another size or modification time, or was replaced or removed, `pack` names
it and exits with 2. No archive is saved, and an earlier one is left as it was.

## Limits
**Faint echoes can still be rounded away,** since an allowance's errors go by the measured strength.
`--error` protects against each of these.
- Ground can change inside a stretch, and `pack` doesn't look for the boundary. A strong part of just
  over a quarter of a stretch can decide the errors for the rest. A shorter stretch puts fewer traces
  at risk.
- Where echoes die away fast, the strong top of a band can decide the error for its faint bottom.
- Glitches that aren't taken for bursts can raise the strength, and so the errors of the clean traces
  in their stretch. In a stretch that's nearly all dead, one glitch can decide.
- A trace that's flat at a value other than 0 isn't taken for dead, so it can be such a glitch.

**Some damage goes unseen, with no warning,** since `pack` looks only at those two numbers, at the start
of each piece.
- Short traces in a row that add up to exactly one piece pass for a whole trace. The headers after the
  first are rounded as samples, so their positions and marks can be lost.
- A short trace can go unseen if other header fields resemble the two numbers. Later positions then
  come back wrong.
- Samples that are damaged under a good header are rounded like any others. A wrong position or mark
  comes back just as it was recorded, and a trace that's missing or repeated isn't noticed.

**A little damage can call for a much larger allowance.**
- A short trace puts the pieces after it out of step, so the rest of its line is kept exactly. That can
  take several times the room.
- A burst is missed in a line's first or last trace, in two traces running or just after another, if
  it's weaker or shorter than the rule above asks, and in traces of under 32 samples. It still comes
  back within the errors, but a loud one can cost fifty times its trace's size.
- Bursts that are found take room too, so a line with many may not fit.

**Some files need your care.**
- `pack` replaces an earlier archive of the same name without a word, so give each day its own name.
- `pack` checks that it won't replace anything else, at the start and just before it saves. A file that
  another program saves under the archive's name after that second look is replaced.
- `pack` can't see a change to an input that keeps both its size and its time, or one that comes after
  its last look. A memory card may keep times only to 2 seconds.
- An interrupted run can leave its draft, a hidden file whose name ends in `.saving~`. That stays until
  you remove it by hand. The one exception is an archive's draft, which goes when you next pack to the
  same name.
- `--resume` moves a shorter file to a hidden name that ends in `.aside~`, just before the whole one
  takes its place. It stays there if the run is killed or the disk fails just then, or if another
  program takes the name.
- `pack` and `list --by-stretch` read their inputs more than once, so they refuse a pipe, and exit
  with 2. Plain `list` and any `unpack` can read one.

**Update the program at home before the camp's.** Archives now begin with `strata3`, and an older
program says that they aren't strata archives. This one still opens `strata1` and `strata2`.

## What's proved, and what's only tested
A rule that's proved has been checked by the compiler for every input, while a test tries only some.
Each paragraph here gives a proved rule, and the list under it has the parts that aren't proved. The
proofs are about runs that finish. For most of the code, it's only tested that it doesn't crash.

**What comes home.** A line of any length, once compressed, can always be decompressed. Each trace's
header comes back exactly, with its position and mark, and each sample is within the error for its
trace and depth (src/round_trip.stet). That holds for bursts too, and however the errors change along
the line. A piece that's taken as spoiled comes back exactly. Samples are converted to and from bytes
correctly. `pack` rounds each trace to the errors that it last stated, and `unpack` restores it with
those that it last read.
- The proof takes each piece to begin with a header. Finding the spoiled pieces is only tested, and so
  is keeping a header that follows a short trace. So are the warning, finding bursts, and their cost.
- The proof hands the compressed bytes straight back, with each trace's errors. Their way through a
  real archive is only tested: cutting a file into pieces and blocks, writing and reading those, and
  stating new errors just before their first trace. So are files that aren't radar lines, and older
  archives. On every run, a checksum checks each block that's restored.

**The errors that are chosen.** Every trace gets the errors that were chosen for its stretch. With an
allowance, each stretch but a line's last has the length that you asked for.

| With | Every error is |
|-|-|
| neither option | 0 |
| `--error` | within your limit for its depth |
| `--allowance` | within one share, the same for the whole day, of the strength that was measured at its depth in its stretch |
| `--allowance` alone | also within half of that strength |

At the same share and limit, a fainter depth never gets a larger error than a stronger one.
- Measuring the strength is only tested. That includes using the stretch's own traces, and leaving out
  offsets, bursts, spoiled pieces and dead traces.
- So are reading the options, giving what's left of the allowance to the faintest depths, and printing
  the share and the errors.

**Every file.** `pack` succeeds only if it has written as many files as you named, and has then found
each to be the same file as at its first look, with the same size and time. That's checked on every
run, and it's proved that the check can't be skipped.
- That each has the right name and all of its contents is only tested. So is that one which changed is
  named, and that no archive is saved then.

**The allowance.** `pack` succeeds only if the archive is within the allowance. That's checked on every
run, by counting the bytes before the archive is saved. It's proved that the check can't be skipped,
and that the search never settles on a size that's too large.
- That an allowance which can be met is accepted, and how nearly it's filled, are only tested.

**Slopes.** A slope is how far the layers shift from one trace to the next. One is stored for a band of
a trace only if the band then costs fewer bits, with the slope counted. That goes by the program's own
count, to a 4,096th of a bit.
- The logarithm in that count is only tested, and so is that the counted saving is within a fiftieth
  of a bit of the real one. So is finding a good slope. Nothing is claimed of a slope's effect on later
  bands.

**Resuming.** `unpack` succeeds only if it has gone through every file, to the archive's end. It passes
over one only if an ordinary file of that name and size in the folder has just been compared with the
restored one, and found to be the same. The comparison writes nothing.
- The comparison itself is only tested, and so is that a restored or finished file is in the folder,
  byte for byte. So are that a second run changes nothing, which files are accepted, and what's printed.

**Recordings.** `unpack` never writes over a file. Without `--resume`, it removes none. With it, all
that it removes is its own draft of a restored file, or a file that it has just found to be the start
of that draft, byte for byte if neither changed as it was read.
- It's only tested that a file which `--resume` refuses, or which arrives during the run, keeps its
  name. So is that a kill, a power cut or a failing disk leaves the short file or the whole one. The
  short one may then have a hidden name (see [Limits](#limits)).
- `pack` checks what it would replace on every run, at the start and again just before it saves. That's
  only tested.

It's also only tested that damaged archives are refused, that a crash leaves no partial archive, and
that a longer file takes no more memory, whether it's exact, searched, spoiled, cut into thousands of
stretches or carried as it is.

## The code
| In src/ | Its job |
|-|-|
| main, commands, refusals | The command line, and what each command prints |
| day, error_rule, levels, limits, census, search | Choosing the errors |
| sources, reading, dt1 | Opening, watching and reading the inputs |
| stretches, measuring, strength | Cutting a line into stretches, and measuring each |
| packing, unpacking, records, frames | Writing and reading an archive |
| sized_file, placing | Saving an archive at its planned size, and putting a restored file in its folder |
| pieces, bursts | Keeping spoiled traces and bursts apart from the rest |
| traces, ground, slopes, descent, regression, rounding, bands | Predicting and rounding the samples |
| headers, verbatim | Coding what comes back exactly |
| contexts, model, range_coder | Turning numbers into bits |
| round_trip, proofs/ | The proof that a line comes back, and its definitions and lemmas |
| end_to_end/ | Tests of whole commands on a simulated machine, by subject |
| made_up, golden/ | Made-up lines and plain models for the tests, and kept lines and archives |

A module's own tests are in the .tests file of the same name, and the scripts in test/ try the built
program on a real disk. To check a change, run `stet prove --thorough` and then
`stet test --thorough --scripts`.
