# strata

Compresses a day's ground-penetrating radar lines to fit a satellite link's allowance. It predicts
each trace from its neighbor, shifted along the slope of the buried layers, and rounds the difference
with a step that suits the depth. Faint, deep returns get the smallest errors.

Build it with `stet build -o strata`. Then, on a made-up survey:

    python3 demo/make_survey.py day
    ./strata pack -o day.strata --allowance 500K day/*    # at the camp: 6.9 MB into 0.5
    ./strata list day.strata                              # checks it, and states the errors
    ./strata unpack day.strata -o home                    # at home

`list` prints each depth's largest error along each line:

    LINE00.DT1: 2,000 traces of 512 samples
      samples 0-31: within 24
      samples 32-63: within 286
      …
      samples 448-511: exact

`list --by-stretch` prints them all. Traces count from 1, and neighboring stretches with the same
errors share a heading. It reads the archive twice, so that can't be a pipe.

    LINE00.DT1: 2,000 traces of 512 samples
      traces 1-256
        samples 0-31: within 21
        …
      traces 257-512
        samples 0-31: within 24
        …

A radar line is a pulseEKKO `.DT1` file of 16-bit samples. Any other file, such as a line's `.HD` or
`.GPS`, is carried exactly. Depth is counted in samples, and an error in a sample's own units.

| `pack` is given | The errors are |
|-|-|
| neither option | 0 |
| `--error 0:200,128:20,384:2` | 200 from the surface, 20 from sample 128, and 2 from sample 384. `--error 5` is 5 everywhere |
| `--allowance 500K` | the same share of the returns' strength at every depth of every stretch, as small as the search can fit, and never over half |
| both | chosen in the same way, but held to your limits in place of that half |

With an allowance, the errors follow the ground along the line. Each line is cut into stretches of 256
traces, and each stretch has its own strength and error at each depth. A last one of under 32 joins
the one before. `--stretch N`, or `-s N`, sets the length, to any whole number from 32 up, or to `line`
for one stretch in each line. Each change of errors takes about 30 bytes of the allowance, and one or
two more for each 32 samples of depth.

Strength is how much nearby traces differ at a depth, apart from any offset between them. So a receiver
whose offset drifts doesn't add to it.

**Ground can change inside a stretch,** and the median strength still decides there. `pack` doesn't
look for the boundary, so where a depth is strong along most of a stretch, its faint part can be
rounded away. A shorter stretch narrows that, and `--error` protects against it.

**An input mustn't change during `pack`.** It looks at each one first, and again once it has read them
all, just before it saves. If one has another size or modification time, or was replaced or removed, it
names it and exits with 2. No archive is saved, and an earlier one is left as it was. It can't see a
change that keeps both size and time, or one that comes after its last look. A memory card may keep
times only to 2 seconds.

It exits with 1 if the allowance is too small or an archive is damaged, and with 2 for a wrong
argument or a file that can't be read or written.

**Update the program at home before the camp's.** Archives now begin with `strata3`, and an older
program says that they aren't strata archives. This one still opens `strata1` and `strata2`.

On four cores, a made-up day of 387 MB in eight lines was fitted into 25 MB in 19 s, and unpacked in
11 s. Packing took under 10 MB of memory. It hasn't been tried on a real recording.

## Picking up an unpacking
`unpack` stops at a name that's taken. After a damaged archive has been sent again, or a copy of the
folder was interrupted, use `--resume`. It prints a line for each file once it's done:

    ./strata unpack --resume day.strata -o home
    LINE00.DT1: already here
    LINE01.DT1: finished
    LINE02.DT1: restored

| In the folder | What happens |
|-|-|
| Nothing has that name | The file is `restored` |
| The restored file, byte for byte | It's `already here`, and nothing is written |
| An empty file, or the start of the restored one | It's `finished`: the whole file takes its place |
| Any other file, or anything but an ordinary file | It's named and left alone, and `unpack` exits with 2. The files before it stay done |

A file that holds something else may be another day's recording, so it's never replaced. Move it away
if you don't need it. That goes for one from a packing of this day with other errors, too.

To compare a file, `--resume` has to decode it, which takes about as long as restoring it.

## Spoiled traces
A line is taken as pieces the size of its first trace. A piece is bad if it's unfinished, or if its
header doesn't give the first's number of samples and 16 bits. A bad piece comes back exactly, and so
does the one just before it, which may be a short trace. Neither counts when strength is measured. If
the first header is bad, the whole file is carried exactly. `list` counts every whole piece as a
trace, and `pack` names each file's first bad header on standard error, and goes on:

    strata: LINE01.DT1: bad header at trace 101, kept exactly

A short trace puts the pieces after it out of step, so the rest of its line is exact. That can take
several times the room, and the day may need a larger allowance.

**What this can't see.** It looks only at those two numbers, at the start of each piece.
- Short traces in a row that add up to exactly one piece pass for a whole trace. The headers after the
  first are rounded as samples, so their positions and marks can be lost, with no warning.
- Samples that are damaged under a good header are rounded like any others. A wrong position or mark
  comes back just as it was recorded, and a trace that's missing or repeated isn't noticed.

## Bursts of interference
A lone burst is rounded within the stated errors, like any trace, but later traces aren't predicted
from it, so it costs about its own size or less. It doesn't count when strength is measured, so a line
with many may need a larger allowance. A trace is taken for one if, in an eighth of its bands of 32
samples, it's over four times as far from each neighbor as they are from each other, and neither of the
two traces before it was so.

**The limit.** That misses a burst in a line's first or last trace, in two traces running or just after
another, one that's weaker or shorter than that, and any in traces of under 32 samples. Those still
come back within the errors, but a loud one can cost fifty times its trace's size. **Glitches that
aren't taken for bursts can still raise the strength,** and so the errors of the clean traces in their
stretch. `--error` protects against that.

## What's proved
The proofs are about runs that finish. For most of the code, it's only tested that it doesn't crash.
Under each rule are the parts of it that aren't proved.

**What comes home.** A line of any length, once compressed, can always be decompressed. Each trace's
header comes back exactly, with its position and mark, and each sample is within the error for its
trace and depth (src/round_trip.stet). That holds for bursts too, and however the errors change along
the line. A piece that's taken as spoiled comes back exactly. Samples are converted to and from bytes
correctly. `pack` rounds each trace to the errors that it last stated, and `unpack` restores it with
those that it last read.
- The proof takes each piece to begin with a header. Finding the spoiled pieces is only tested, and so
  is keeping a header that follows a short trace. So are the warning, finding bursts, and their cost.
- The proof hands the compressed bytes straight back, with each trace's errors. Their way through a
  real archive is only tested: cutting a file into pieces and blocks, writing and reading those, and
  stating new errors just before their first trace. So are files that aren't radar lines, and older
  archives. On every run, a checksum checks each block that's restored.

**The errors that are chosen.** Every trace gets the errors that were chosen for its stretch. With an
allowance, each stretch but a line's last has the length that you asked for.

| With | Every error is |
|-|-|
| neither option | 0 |
| `--error` | within your limit for its depth |
| `--allowance` | within one share, the same for the whole day, of the strength that was measured at its depth in its stretch |
| `--allowance` alone | also within half of that strength |

At the same share and limit, a fainter depth never gets a larger error than a stronger one.
- Measuring the strength is only tested. That includes using the stretch's own traces, and leaving out
  offsets, bursts, spoiled pieces and dead traces.
- So are reading the options, giving what's left of the allowance to the faintest depths, and printing
  the share and the errors.

**Every file.** `pack` succeeds only if it has written as many files as you named, and has then found
each to be the same file as at its first look, with the same size and time. That's checked on every
run, and it's proved that the check can't be skipped.
- That each has the right name and all of its contents is only tested. So is that one which changed is
  named, and that no archive is saved then.

**The allowance.** `pack` succeeds only if the archive is within the allowance. That's checked on every
run, by counting the bytes before the archive is saved. It's proved that the check can't be skipped,
and that the search never settles on a size that's too large.
- That an allowance which can be met is accepted, and how nearly it's filled, are only tested.

**Slopes.** A slope is stored for a band, which is 32 samples of one trace, only if the band then costs
fewer bits, with the slope counted. That goes by the program's own count, to a 4,096th of a bit.
- The logarithm in that count is only tested, and so is that the counted saving is within a fiftieth
  of a bit of the real one. So is finding a good slope. Nothing is claimed of a slope's effect on later
  bands.

**Resuming.** `unpack` succeeds only if it has gone through every file, to the archive's end. It passes
over one only if an ordinary file of that name and size in the folder has just been compared with the
restored one, and found to be the same. The comparison writes nothing.
- The comparison itself is only tested, and so is that a restored or finished file is in the folder,
  byte for byte. So are that a second run changes nothing, which files are accepted, and what's printed.

**Recordings.** `unpack` never writes over a file. Without `--resume`, it removes none. With it, all
that it removes is its own draft of a restored file, or a file that it has just found to be the start
of that draft, byte for byte if neither changed as it was read.
- It's only tested that a file which `--resume` refuses, or which arrives during the run, keeps its
  name. So is that a kill, a power cut or a failing disk leaves the short file or the whole one. The
  short one may then have a hidden name (see NOTES.md).
- `pack` checks what it would replace on every run, at the start and again just before it saves. That's
  only tested, and a file that appears under the archive's name after the second look is replaced
  (see NOTES.md).

Also only tested: that damaged archives are refused, that a crash leaves no partial archive, and that
a longer file takes no more memory, whether it's exact, searched, spoiled, cut into thousands of
stretches or carried as it is.

## The code
| In src/ | |
|-|-|
| main, commands | The command line |
| day, stretches, strength, levels, limits, fitting, census, search | Choosing the errors |
| packing, unpacking, finishing, dt1, records, frames, saving | Files, and the archive's layout |
| pieces, bursts | Keeping spoiled traces and bursts apart from the rest |
| traces, ground, slopes, descent, fit, rounding, bands | Predicting and rounding the samples |
| headers, verbatim | What comes back exactly |
| contexts, model, range_coder | Turning numbers into bits |
| round_trip, proofs/ | The proof that a line comes back, and its definitions and lemmas |
