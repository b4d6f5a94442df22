# strata

Compresses a day's ground-penetrating radar lines to fit a satellite link's allowance. It predicts
each trace from its neighbor, shifted along the slope of the buried layers, and rounds the difference
with a step that suits the depth. Faint, deep returns get the smallest errors.

Build it with `stet build -o strata`. Then, on a made-up survey:

    python3 demo/make_survey.py day
    ./strata pack -o day.strata --allowance 500K day/*    # at the camp: 6.9 MB into 0.5
    ./strata list day.strata                              # checks it, and states the errors
    ./strata unpack day.strata -o home                    # at home

`list` prints, for each line:

    LINE00.DT1: 2,000 traces of 512 samples
      samples 0-31: within 21
      samples 32-63: within 216
      …
      samples 448-511: exact

A radar line is a pulseEKKO `.DT1` file of 16-bit samples. Any other file, such as a line's `.HD` or
`.GPS`, is carried exactly. Depth is counted in samples, and an error in a sample's own units.

| `pack` is given | The errors are |
|-|-|
| neither option | 0 |
| `--error 0:200,128:20,384:2` | 200 from the surface, 20 from sample 128, and 2 from sample 384. `--error 5` is 5 everywhere |
| `--allowance 500K` | the same share of the returns' strength at every depth, as small as the search can fit, and never over half |
| both | chosen in the same way, but held to your limits in place of that half |

It exits with 1 if the allowance is too small, a line's traces can't be followed or an archive is
damaged, and with 2 for a wrong argument or a file that can't be read or written.

On four cores, a made-up day of 387 MB in eight lines was fitted into 25 MB in 32 s, and unpacked in
11 s. Packing took under 10 MB of memory. It hasn't been tried on a real recording.

## What's proved
- Every sample that the encoder rounds is within its depth's error, whatever the traces before it
  were. That the decoder gets those same samples is tested, and checked by a CRC on every unpacking.
- The encoder picks a new slope only if the band then costs less in all, by the coder's prices. That
  those prices are the bits that get written is only tested.
- A word of a trace's header is recovered exactly from its two coded halves. The round trip of whole
  headers, with their positions and marks, is only tested.
- The size that the search settles on is within the allowance. That the archive has that size is
  checked on every run, before it's saved. How close it comes is only tested.
- Each band's limit is within what `--error` gives for every sample in it. Reading that option
  is only tested.
- The formula for a band's error never passes its limit, never gives a fainter band with the same
  limit a larger error, and stays within half the strength up to the coarsest default setting.
  Measuring the strength, and putting these together for a day's files, are only tested.

Also only tested: that damaged archives are refused, that no recording is overwritten, that a crash
leaves no partial archive, and that a longer line takes no more memory.

## The code
| In src/ | |
|-|-|
| main, commands | The command line |
| day, strength, levels, limits, search | Choosing the errors |
| packing, unpacking, dt1, records, frames | Files, and the archive's layout |
| traces, ground, slopes, descent, fit, rounding, bands | Predicting and rounding the samples |
| headers, verbatim | What comes back exactly |
| contexts, model, range_coder | Turning numbers into bits |
