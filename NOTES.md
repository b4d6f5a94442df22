# Notes

## Open questions about the spec
- **Which radar format?** The spec names none. We read pulseEKKO's DT1 with 16-bit samples, since
  each of its traces has a header with the position and the operator's mark. It was written from
  the format's description, with no recording to try it on, so try one before the season starts.
- **Who states the error?** Either side may. The camp can give limits with `--error`. With
  `--allowance` the program chooses, within those limits. The archive always states what was used.
- **What if the allowance is too small?** We refuse, and say what it would take. The other choice
  was to send the deep returns rounded away.
- **May `pack` write beside its archive?** Rule 6 has one gap. A recording that another program saves
  under the archive's own name, after `pack`'s last look and before its rename, is replaced. Closing
  that takes a draft under another name, and package.stet lets `pack` edit only the `--out` path. We
  kept that limit. The other choice is to let it edit more of the disk.
- **Is one error for each depth enough for a whole line?** It follows the line's median. Where a depth
  is strong along most of a line, a faint stretch of it can be rounded away, unless `--error` protects
  it. The other choices are to go by the faintest stretch, or to let errors vary along the line.
- **Must a slope pay over the whole line?** We make it pay in its own band. It also changes later
  predictions, so on made-up lines, storing slopes made the archive from 23% smaller to 5% larger. The
  other choice is to pack each line both ways, which takes twice as long.
- **How full should the allowance be?** Errors are whole numbers, and we stop at the first step that
  won't fit. On a single short line, that can leave a tenth of the allowance or more. The other choice
  is to go on, and spend it on stronger bands.
- **Should one bad header stop the day?** We refuse to pack, even for zeros that a power cut left at a
  line's end. Under another ending than `.DT1`, that file is carried exactly. The other choice is to
  carry the rest of such a line exactly, without being asked.

## Rules that must always hold
1. Every sample comes back within the error stated for its depth, in the last trace as in the first.
2. Trace positions and operator marks come back exactly.
3. The archive is never larger than the allowance.
4. Faint returns aren't given up to make it fit. No error passes the limit that I gave, or, if I gave
   none, half the strength of the returns at that depth.
5. A slope is stored only when it saves more bits than it costs.
6. A damaged archive is refused, and no recording is ever overwritten.
7. A longer line takes no more memory.

## Other rules that a user would notice
- Errors and slopes go by bands of 32 samples. A band takes the strictest `--error` of its samples.
- A band's strength is the median, along its line, of the mean difference between two traces. Each
  32 traces are paired from the ends inward, so flat layers and ringing don't add to it, and nor do
  glitches in up to a quarter of the live traces. Dead ones, whose samples are all 0, are passed over.
  A band that's the same in half of the pairs, or has none, as in a line of one trace, counts as a
  32nd of a unit, and so stays exact unless `--error` allows otherwise.
- If everything fits exactly, nothing is rounded. What's left of an allowance goes to the faintest bands.
- The size that a refusal names will do, but a slightly smaller one may too.
- In an allowance, K and M are powers of 1,000, and KiB and MiB of 1,024. One that ends in a small
  `b`, which on a link's bill means bits, is refused.
- An option that's given twice is refused, in either spelling, and even with the same value.
- A slope is in quarters of a sample, up to 8 samples a trace. A band inherits the slope measured in
  the trace before, and one is stored only to override that. It has to pay for itself in that band.
- A line is known by its ending, `.DT1` in either case. Its traces must all have the same number of
  samples, at most 1,048,576. An unfinished last trace comes back exactly.
- Files are stored by name, without their folders. Two names that differ only in capitals are refused.
- Inputs have to be files, and not pipes, since the search reads them several times. One whose size
  changes meanwhile is refused.
- `pack` replaces only an empty file, or an archive whose first entry is undamaged. `unpack` replaces
  nothing, even a file that arrives while it runs, and stops at the first name that's taken.
- `list` checks an archive's checksums and layout. Only `unpack` decodes it.
- A run that's killed may leave a hidden file whose name ends in `.saving~`.
- From a damaged archive, `unpack` keeps the whole files before the damage, and nothing after it.
