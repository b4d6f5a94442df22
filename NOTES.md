# Notes

## Open questions about the spec
None.

## Rules that must always hold
1. Every sample comes back within the error that `list --by-stretch` states for its trace and depth,
   in the last trace as in the first, and in the first after the errors change.
2. Trace positions and operator marks come back exactly, also after a trace that's short or has a bad
   header. README.md's limits say what damage can't be seen.
3. The archive, with the errors that it states, is never larger than the allowance.
4. Faint returns aren't given up to make it fit. No error passes `--error` or, without that, half the
   strength at that depth in its own stretch. Strength is measured without lone bursts, and without any
   offset between two traces. The day has one share of it, and the one that `pack` prints holds in
   every stretch.
5. A slope is stored only when it saves more bits than it costs.
6. A damaged archive is refused. `list` prints nothing for the file that was hit, and `unpack` keeps
   only the whole files before it.
7. No recording is ever overwritten, even one that arrives during the run. README.md's limits give the
   one gap, which is after `pack`'s last look at the archive's name.
8. A longer line takes no more memory, and nor do more spoiled traces or more stretches.
9. Archives that were already sent still open.
10. When `unpack --resume` exits with 0, each of the archive's files is in the folder, byte for byte
    what `unpack` would restore into an empty one. Running it again then writes nothing, and says that
    every file is already here.
11. When `pack` exits with 0, every input was unchanged at a last look, taken after all of them were
    read. That means the same file as at its first look, with the same size and modification time.
12. No file is refused for a bad header.

## Other rules that a user would notice
- A band takes the strictest `--error` of its samples.
- For strength, each 32 of a stretch's traces that count are paired from the ends inward. A pair gives
  its mean difference in the band, once the median of its signed differences is taken out of each.
  Spoiled pieces and bursts are found along the whole line, and not within the stretch.
- A band that has no pairs, or that differs only by an offset in half of them, as a band of one sample
  does, has a strength of a 32nd of a unit. So it stays exact unless `--error` allows otherwise.
- If everything fits exactly, nothing is rounded, and stretches take no room.
- What's left of an allowance goes to the faintest bands of any stretch. Among equals it goes to the
  deepest, and then to the earliest in the day. Errors are whole numbers, and we stop at the first step
  that won't fit, which on a single short line can leave a tenth of the allowance or more.
- An allowance that's slightly smaller than the one that a refusal names may do too.
- An allowance that ends in a small `b`, which on a link's bill means bits, is refused.
- A `--stretch` that's too large to count is the same as `line`.
- An option that's given twice is refused, in either spelling, and even with the same value.
- A slope is in quarters of a sample, up to 8 samples a trace. A band inherits the slope measured in
  the trace before, and one is stored only to override that.
- A line is known by its ending, `.DT1` in either case. Its first header is bad unless it gives 16
  bits and from 1 to 1,048,576 samples. There's no warning for a file that's shorter than a header,
  or for an unfinished last piece. Both are carried exactly.
- Files are stored by name, without their folders. Two names that differ only in capitals are refused.
- An input that has changed is named, with 2, even if the allowance was too small as well.
- `pack` replaces only an empty file, or an archive whose first entry is undamaged.
- `unpack --resume` leaves a shorter file as it is until the whole one has been restored and checked.
  That takes its permissions. It refuses one that changes into something else meanwhile or, where the
  system can tell, that another program has open for writing.
- `--resume` also refuses a link, even to the right file, a name that comes twice in an archive, and a
  file of the full size that can't be read, or that changes while it's compared. If that file differs
  and its part of the archive is damaged too, it reports the damage, with 1.
- `list` checks an archive's checksums and layout. Only `unpack` decodes it.
- A range of traces is printed without commas, like a range of samples: `traces 1025-1280`.
