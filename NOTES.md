# Notes

## Open questions about the spec
- **Which radar format?** The spec names none. We read pulseEKKO's DT1 with 16-bit samples, since
  each of its traces has a header with the position and the operator's mark. It was written from
  the format's description, with no recording to try it on, so try one before the season starts.
- **Who states the error?** Either side may. The camp can give limits with `--error`. With
  `--allowance` the program chooses, within those limits. The archive always states what was used.
- **What if the allowance is too small?** We refuse, and say what it would take. The other choice
  was to send the deep returns rounded away.

## Rules that must always hold
1. Every sample comes back within the error stated for its depth, in the last trace as in the first.
2. Trace positions and operator marks come back exactly.
3. The archive is never larger than the allowance.
4. Faint returns aren't given up to make it fit. No error passes the limit that I gave, or, if I gave
   none, half the strength of the returns at that depth.
5. A slope is stored only when it saves more bits than it costs.
6. A damaged archive is refused, and no recording is ever overwritten.
7. A longer line takes no more memory.
