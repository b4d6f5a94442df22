# Reviews

## 2027-01-07, at a93fce3
One bug. `day` is the folder that `python3 demo/make_survey.py day` makes.

### Bug: a file that grows during `pack` is sent without its new traces, and with no warning

    for i in $(seq 60); do cat day/LINE01.DT1; done > BIG.DT1
    strata pack -o big.strata BIG.DT1 &           # takes a few seconds
    sleep 0.5; cat day/LINE02.DT1 >> BIG.DT1      # as if it were still being recorded or copied
    wait $!; strata list big.strata

- **The right answer** is a refusal, with 2 and no archive. NOTES.md says of inputs, "One whose size
  changes meanwhile is refused."
- **What it did,** three times out of three: it printed `packed 138,240,000 bytes into 36,534,880` and
  `everything is exact`, and exited with 0. The archive has 120,000 traces, and the file had 122,000
  before `pack` ended. A camp that then clears its card loses the rest.
- It also exits with 0 at `-e 5` while a recorder holds the file open and adds a trace every half
  second, at `-a 12M` if the file grows while the archive is being written, and if an earlier file
  grows while a later one is packed. Shrinking a file as it's packed, or growing it early in the
  search, is refused.

### For the owner to decide
README.md or NOTES.md allows each of these, but each could hurt. The lines are the demo's LINE01.DT1.
1. **`--resume` takes any file of the full size.** With another line saved as LINE00.DT1, and 2,304,000
   zeros as LINE01.DT1, it calls both `already here` and exits with 0. Neither is restored.
2. **A small strong part can cost a stretch its faint returns.** README.md warns only of a depth that's
   strong along *most* of a stretch, and advises a shorter one. Make the line faint except for traces
   1,025-1,033: take away its mean trace, divide by 30, put the mean back, and add Gaussian noise of 2.
   At `-a 200K -s 32`, those 9 traces give the other 23 an error of 88 at samples 96-127, where the
   faint echoes are about 6. The default stretch gives 10.
3. **A receiver offset that varies counts as strength.** Add a Gaussian offset of 100 to each trace. At
   `-a 150K`, the error at samples 448-479 of traces 769-1,024 goes from 1 to 13, where the echoes are
   about 5, while the printed share falls from 22% to 16%. A drift of 500 sin(trace / 50) gives 6, at 9%.
4. **A file that's rewritten at the same size during `pack`** can come home as the start of one
   recording and the end of another. With no options, `pack` says `everything is exact`.
5. **Two short traces that add up to one piece lose a position and a mark.** Cut traces 1,000 and 1,001
   to 576 bytes each, and mark the second `well 3`. At `-a 170K` there's no warning, position 50.00
   comes back as 48.75, and the mark is garbled.
6. **A little damage can break the allowance.** Cut trace 10 to 576 bytes, and the least allowance for
   the line goes from 73,471 to 714,835. At `-e 0:216,128:20,256:3,384:1`, twenty bursts of ±20,000
   that each last two traces take it from 160,879 bytes to 558,083.
7. **Each interrupted `--resume` that was finishing a file leaves a hidden draft,** even on Ctrl-C.
   Three left 180 MB of `.saving~` files, which were still there after a run that succeeded.

### What else was tried, and held
- 3,000 random days, checked by a separate script: 1 to 250 samples, lengths at the edges of stretches,
  dead, clipped, short and zeroed traces, bursts, and each mix of options. It checked every sample and
  header, the limits, the share against its own measure of strength, the allowance, the size that a
  refusal names, and resuming from a random cut.
- A cut, and a flipped bit, at every byte of two archives, one with a change of errors. The kept
  archive of each format.
- Three `--resume` runs at once, kills, a write that fails, and a short file that's read-only or
  hard-linked, or is replaced, removed, completed or made a link meanwhile.
- Odd options, odd names (255 bytes, Arabic, control characters, not UTF-8), pipes, links, an archive
  packed into itself, and a file that takes the archive's name during `pack`.
- 5,000 files, traces of 1,048,576 samples, and a 138 MB line at `-s 32`. The slowest took 38 s.

### What's called proved
In a scratch copy, three slips each passed `stet prove` on the file that was changed: packing the first
file's contents under every name, coding only half of a line's pieces as traces, and leaving a refused
shorter file under a hidden name. None is in the program, but README.md should say that those parts
aren't proved. A fourth, removing a file in plain `unpack`, was caught.

## 2027-01-07, at 307857b
One more bug. No code has changed since the review above, so its bug is still open. The lines are the
demo's LINE01.DT1, and traces count from 1.

### Bug: glitches in a quarter of the traces, or fewer, cost the clean ones their faint returns
`python3 noisy.py LINE N` adds noise of up to ±2,000 to every Nth trace, as a radio that pulses might:

    import array, random, sys
    line, r = array.array("h", open(sys.argv[1], "rb").read()), random.Random(1)
    for trace in range(0, 2000, int(sys.argv[2])):
        for i in range(576 * trace + 64, 576 * trace + 576):
            line[i] = max(-32768, min(32767, line[i] + r.randint(-2000, 2000)))
    open("NOISY.DT1", "wb").write(line)

Then run `strata pack -o a -a SIZE NOISY.DT1`, and `strata list --by-stretch a`. A line is made faint
as in item 2 above. The strength is that of the stretch before the noise was added, by NOTES.md's
definition, and the echoes are the mean size of those in the traces named.

| The line | N | SIZE | Traces | Samples | Echoes | Strength | Error | Share printed |
|-|-|-|-|-|-|-|-|-|
| Faint from trace 801 | 4 | 400K | 801-1,024 | 96-127 | 10 | 11 | **142** | 44.54% |
| Faint from trace 865 | 8 | 300K | 865-1,024 | 96-127 | 11 | 26 | **70** | 49.22% |
| As the demo makes it | 4 | 330K | 513-768 | 256-287 | 32 | 23 | **48** | 37.50% |

- **The right answer** is errors within half of that strength, so at most about 5, 13 and 11, or else a
  refusal of the allowance. NOTES.md's rule 4 says so, and it says of the strength that "glitches in up
  to a quarter of the live traces" don't add to it. README.md says that they don't mislead it. Its
  warning about changing ground doesn't apply, since most of each stretch here is faint.
- **What it did:** it exited with 0 and gave no warning. In the first row, the traces that had no noise
  came back off by 47 on average, and by up to 142, which buries echoes of 10. Without the noise, the
  same allowances give errors of 0, 4 and 0.
- It's not confined to those stretches. With ±3,000 in every eighth trace of each demo line, at its
  least allowance, 110 or more of the 128 stated errors passed half of the clean strength, and the
  worst was 1.1 to 1.4 times the whole of it. In every fourth trace, the worst was 2.4 to 3.5 times.

### For the owner to decide
These follow the list above. README.md or NOTES.md allows each, but each could hurt.

8. **If the camp packs a damaged day again more finely, `--resume` keeps the coarse files.** Pack the
   three lines at `-a 300K`, cut the archive to 150,000 bytes, and unpack it. Then resume from a packing
   at `-a 1M`. LINE00.DT1 is `already here`, and `list` of the new archive says `within 55` at samples
   32-63, where the file is off by up to 550. README.md mentions other errors only for a shorter file.
9. **Where echoes die fast, the top of a band of 32 samples decides for its faint bottom.** Make the
   echoes also halve every 6 samples from sample 32, as in salty ground, and add Gaussian noise of 2.
   At `-a 300K`, samples 60-63 of traces 257-512 get an error of 99, on echoes of about 25, while `pack`
   prints 44.54%. README.md warns of ground that changes along a stretch, but not down a band.
10. **In a stretch that's nearly all dead, one glitch decides.** Add noise of ±3,000 to trace 259, and
    zero the samples of 260-512. At `-a 200K`, the sound traces 257 and 258 get errors of over 130 at
    every depth, while `pack` prints 11.53%. The clean line's deepest are 0 or 1.
11. **A short trace can go unnoticed if the rest of the header resembles the two numbers.** Give each
    header a time window of 512, equal to its samples, and a GPS x of 2.0, and cut the last 16 bytes
    from trace 1,000. At `-a 200K` there's no warning, and 974 later positions come back wrong, such as
    98.10 as 224.20. It takes a rare coincidence, but README.md's list of what it can't see lacks it.
12. **`pack` replaces another day's archive without a word,** so reusing `-o day.strata` loses one that
    hasn't been sent yet.

### What else was tried, and held
- 575 archives of random days, written by five earlier versions of the program, in all three formats.
  This one listed and restored each just as its own version did, and resumed each from a random cut.
- Twelve kinds of line, such as gained, clipped, jittered, standing still, repeated and 12-bit, at
  allowances from nearly exact down to a refusal, with and without `--error`. The share never fell as
  the allowance shrank, and no allowance that was 1% to 50% under the size a refusal named would do.
- A lone burst at three heights, from a line's second trace to its last. The dearest cost 1,177 bytes,
  for a trace of 1,152.
- A 4.4 GB line and a 4.6 GB plain file, both mostly zeros, came back exactly, in at most 13 MB of
  memory. A line with 78,000 dead traces, and a search with a 92 MB plain file, each took seconds.
- The same archive on one core as on four. Three `pack` runs at once to one name. An archive's path
  that's a link, a hard link, a pipe or standard output. 25 spellings of an allowance.
