# Notes

## Open questions about the spec
- **Is the figure the value before its line, or after?** After. For a line that opens a block, it's
  the value once that header has run, and before the block does.
- **Does a library remember things between calls?** The spec only speaks of the objects that an
  unknown call receives. We take the library as one of them, so `plant.set_rate(3)` is kept for a
  later `plant.convert(x)`. That can keep too much, which is safer than keeping too little.
- **Is `if bad: sys.exit()` a controlling condition?** Yes, if it can come before the figure. So are
  `assert` and `raise`.

## Rules that must always hold
1. Nothing that can change my figure is left out: the shortened script gives the same value.
2. Kept statements are my own, word for word, in their original order.
3. The shortened script always parses.
4. Every condition that controls a kept statement is kept too.
5. An unknown call that receives a relevant object is assumed to change it.
6. A step is shown as shared exactly when both figures need it.
7. My script is never run and never changed.
