# Reviews

## 2027-01-07, at a93fce3
One bug. `day` is the folder that `python3 demo/make_survey.py day` makes.

### Bug: a file that grows during `pack` is sent without its new traces, and with no warning

    for i in $(seq 60); do cat day/LINE01.DT1; done > BIG.DT1
    strata pack -o big.strata BIG.DT1 &           # takes a few seconds
    sleep 0.5; cat day/LINE02.DT1 >> BIG.DT1      # as if it were still being recorded or copied
    wait $!; strata list big.strata

- **The right answer** is a refusal, with 2 and no archive. NOTES.md says of inputs, "One whose size
  changes meanwhile is refused."
- **What it did,** three times out of three: it printed `packed 138,240,000 bytes into 36,534,880` and
  `everything is exact`, and exited with 0. The archive has 120,000 traces, and the file had 122,000
  before `pack` ended. A camp that then clears its card loses the rest.
- It also exits with 0 at `-e 5` while a recorder holds the file open and adds a trace every half
  second, at `-a 12M` if the file grows while the archive is being written, and if an earlier file
  grows while a later one is packed. Shrinking a file as it's packed, or growing it early in the
  search, is refused.

### For the owner to decide
README.md or NOTES.md allows each of these, but each could hurt. The lines are the demo's LINE01.DT1.
1. **`--resume` takes any file of the full size.** With another line saved as LINE00.DT1, and 2,304,000
   zeros as LINE01.DT1, it calls both `already here` and exits with 0. Neither is restored.
2. **A small strong part can cost a stretch its faint returns.** README.md warns only of a depth that's
   strong along *most* of a stretch, and advises a shorter one. Make the line faint except for traces
   1,025-1,033: take away its mean trace, divide by 30, put the mean back, and add Gaussian noise of 2.
   At `-a 200K -s 32`, those 9 traces give the other 23 an error of 88 at samples 96-127, where the
   faint echoes are about 6. The default stretch gives 10.
3. **A receiver offset that varies counts as strength.** Add a Gaussian offset of 100 to each trace. At
   `-a 150K`, the error at samples 448-479 of traces 769-1,024 goes from 1 to 13, where the echoes are
   about 5, while the printed share falls from 22% to 16%. A drift of 500 sin(trace / 50) gives 6, at 9%.
4. **A file that's rewritten at the same size during `pack`** can come home as the start of one
   recording and the end of another. With no options, `pack` says `everything is exact`.
5. **Two short traces that add up to one piece lose a position and a mark.** Cut traces 1,000 and 1,001
   to 576 bytes each, and mark the second `well 3`. At `-a 170K` there's no warning, position 50.00
   comes back as 48.75, and the mark is garbled.
6. **A little damage can break the allowance.** Cut trace 10 to 576 bytes, and the least allowance for
   the line goes from 73,471 to 714,835. At `-e 0:216,128:20,256:3,384:1`, twenty bursts of ±20,000
   that each last two traces take it from 160,879 bytes to 558,083.
7. **Each interrupted `--resume` that was finishing a file leaves a hidden draft,** even on Ctrl-C.
   Three left 180 MB of `.saving~` files, which were still there after a run that succeeded.

### What else was tried, and held
- 3,000 random days, checked by a separate script: 1 to 250 samples, lengths at the edges of stretches,
  dead, clipped, short and zeroed traces, bursts, and each mix of options. It checked every sample and
  header, the limits, the share against its own measure of strength, the allowance, the size that a
  refusal names, and resuming from a random cut.
- A cut, and a flipped bit, at every byte of two archives, one with a change of errors. The kept
  archive of each format.
- Three `--resume` runs at once, kills, a write that fails, and a short file that's read-only or
  hard-linked, or is replaced, removed, completed or made a link meanwhile.
- Odd options, odd names (255 bytes, Arabic, control characters, not UTF-8), pipes, links, an archive
  packed into itself, and a file that takes the archive's name during `pack`.
- 5,000 files, traces of 1,048,576 samples, and a 138 MB line at `-s 32`. The slowest took 38 s.

### What's called proved
In a scratch copy, three slips each passed `stet prove` on the file that was changed: packing the first
file's contents under every name, coding only half of a line's pieces as traces, and leaving a refused
shorter file under a hidden name. None is in the program, but README.md should say that those parts
aren't proved. A fourth, removing a file in plain `unpack`, was caught.
