# Notes

## Open questions about the spec
None.

## Rules that must always hold
1. Every sample comes back within the error that `list --by-stretch` states for its trace and depth,
   in the last trace as in the first, and in the first after the errors change.
2. Trace positions and operator marks come back exactly, also after a trace that's short or has a bad
   header. `pack` doesn't look for headers among the samples, and README.md says what damage that hides.
3. The archive, with the errors that it states, is never larger than the allowance.
4. Faint returns aren't given up to make it fit. No error passes the limit that I gave, or, if I gave
   none, half the strength of the returns at that depth in its own stretch. The day has one share of
   the strength, and the one that `pack` prints holds in every stretch.
5. A slope is stored only when it saves more bits than it costs.
6. A damaged archive is refused, and `list` prints nothing for the file that was hit. No recording is
   ever overwritten. This has one gap, since `pack` writes only the archive's path: a file that another
   program saves under that very name, between `pack`'s last look and its rename, is replaced.
7. A longer line takes no more memory, and nor do more spoiled traces or more stretches.
8. No file is refused for a bad header.
9. Archives that were already sent still open.
10. When `unpack --resume` exits with 0, each of the archive's files is in the folder, byte for byte
    what `unpack` would restore into an empty one. Running it again then writes nothing, and says that
    every file is already here.
11. When `pack` exits with 0, every input was unchanged at a last look, taken after all of them were
    read. That means the same file as at its first look, with the same size and modification time.
12. Strength is measured without lone bursts, and without any offset between two traces.

## Other rules that a user would notice
- Errors and slopes go by bands of 32 samples. A band takes the strictest `--error` of its samples.
- With an allowance, a line is cut into stretches of 256 whole pieces, or `--stretch`'s number. A last
  one of under 32 joins the one before. A length that's too large to count is the same as `line`.
- A stretch is measured as if it were a whole line, but its spoiled pieces and bursts are those of the
  real line. So one with no two traces that count stays exact, unless `--error` allows otherwise.
- A band's strength is the median, along its stretch, of the mean difference between two traces, once
  the median of their signed differences in that band is taken out of each. Each 32 traces are paired
  from the ends inward. So flat layers, ringing and offsets don't add to it. Spoiled pieces, bursts and
  dead traces, whose samples are all 0, are passed over before the pairing.
- A band that differs only by an offset in half of the pairs, as a band of one sample does, or that has
  no pairs, counts as a 32nd of a unit. So it stays exact unless `--error` allows otherwise.
- If everything fits exactly, nothing is rounded, and stretches take no room. What's left of an
  allowance goes to the faintest bands of any stretch. Among equals it goes to the deepest, and then
  to the earliest in the day.
- An allowance needn't be filled. Errors are whole numbers, and we stop at the first step that won't
  fit, which on a single short line can leave a tenth of it or more.
- An allowance that's too small is refused. The size that the refusal names will do, but a slightly
  smaller one may too.
- In an allowance, K and M are powers of 1,000, and KiB and MiB of 1,024. One that ends in a small
  `b`, which on a link's bill means bits, is refused.
- An option that's given twice is refused, in either spelling, and even with the same value.
- A slope is in quarters of a sample, up to 8 samples a trace. A band inherits the slope measured in
  the trace before, and one is stored only to override that. It has to pay for itself in that band,
  whatever it does to later ones.
- A line is known by its ending, `.DT1` in either case. Its first header is bad unless it gives 16
  bits and from 1 to 1,048,576 samples. There's no warning for a file that's shorter than a header,
  or for an unfinished last piece. Both are carried exactly.
- Files are stored by name, without their folders. Two names that differ only in capitals are refused.
- Inputs have to be files, and not pipes, since the search reads them several times.
- An input that has changed is named, with 2, even if the allowance was too small as well.
- `pack` replaces only an empty file, or an archive whose first entry is undamaged. Plain `unpack`
  replaces nothing, even a file that arrives while it runs, and stops at the first name that's taken.
- `unpack --resume` leaves a shorter file as it is until the whole one has been restored and checked.
  That takes its permissions. It refuses one that changes into something else meanwhile or, where the
  system can tell, that another program has open for writing.
- It also refuses a link, even to the right file, a name that comes twice in an archive, and a file of
  the full size that can't be read, or that changes while it's compared. If that file differs and its
  part of the archive is damaged too, it reports the damage, with 1.
- `list` checks an archive's checksums and layout. Only `unpack` decodes it.
- `list --by-stretch` refuses a pipe with 2. Plain `list` and `unpack`, with or without `--resume`,
  take one.
- A range of traces is printed without commas, like a range of samples: `traces 1025-1280`.
- A run that's killed may leave a hidden file whose name ends in `.saving~`. `--resume` moves a
  shorter file to one that ends in `.aside~` just before the whole one takes its name. It stays there
  if the run is killed or the disk fails just then, or if another program takes the name.
- From a damaged archive, `unpack` keeps the whole files before the damage, and nothing after it.
