# Notes

## Rules that must always hold
A number here is one that I typed, a gap in the report's "exactly" column, or a spacer or an iris's
setting as it's written.

1. Every arrangement that I'm offered focuses exactly, at my object distance, magnification and
   length, wherever I'm told that it may slide. Square roots are never rounded on the way.
2. I'm never offered an upside-down image when I asked for an upright one, nor the reverse, anywhere
   in a telescope's range.
3. No gap is smaller than the mounts allow, and the image is never inside or before the last mount,
   anywhere in a telescope's range.
4. If my lenses can do the job, I'm told how, unless `--top` leaves it out. No arrangement uses a
   lens that I don't have.
5. When I'm told that the light clears every rim, no ray of it hits one. That holds all along a
   telescope's clear range, and for any beam up to the whole object's limit, before rounding. Any
   beam that's wider than that limit is clipped.
6. The lens that's said to limit the center's light is the first whose rim a widening beam would
   reach. Those that are said to limit the whole object's are the ones that its widest beam grazes.
7. A spacing error's row gives the image's true place and size, and tells me if it turns the other
   way up. It warns me whenever the image ends up where a screen can't go.
8. If any place in a clipped telescope's range passes a beam from the whole object, none passes a
   wider one than the place that I'm given. If none does, or there's no `--field`, the same is true
   of the beam from the object's center.
9. The spacers that I'm given form a usable image, with the place, size and clearance that I'm told.
10. Whatever errors up to `--error` I make, in all gaps at once, the image stays inside the unrounded
    "At worst" ranges.
11. With a limit, I'm told `It's NOT within tolerance.` only if no cut is within it, of all those
    whose spacers are less than two steps from their exact lengths.
12. Every setting that I'm given is a whole multiple of my iris's MM, and more than 0. It's never
    rounded up.
13. Apart from the iris lines and their blank lines, the report is the same with `--iris` as without
    it.

## Other rules that a user would notice
- `--length` has to be more than `--object`.
- `--top` goes by its number's value, so `2.0` and `4/2` are whole numbers, and none is too large.
- A mount's thickness has to be more than 0. Mounts may touch, and the object has to be outside the
  first one.
- Lenses with the same focal length, diameter and mount are used in the order that they're listed,
  so swapping them doesn't make another arrangement.
- A pair in parallel light meets the length exactly if it can. If that's too short, it's judged with
  its two mounts touching. It uses `--pair-slack` only for that, and never to clear the rims.
- A rejected candidate gets one reason: its first gap that's too tight, or else its length.
- A ray that exactly grazes a rim counts as clear, and lenses that tie for limiting the light are
  all named. So a lens at a focus that the image exactly fills is named as limiting the whole
  object's light, though it clips no beam.
- The light's width at a lens is what it would be if no earlier rim had clipped it.
- The ranking goes by the beams at the exact gaps, even with `--step`, and those that are equal to the
  micrometer tie. If both the whole object's and the center's do, pairs come first, in the stock's
  order.
- An error closes a gap when the lenses meet, or the object and the first lens do, and not when their
  mounts do. So a spacer that's shorter than `--error`, even one of 0, doesn't lose the image.
- "No arrangement fits." isn't followed by the counts of those within tolerance.
- Rounding is to the nearest, with ties away from zero. A change that rounds to nothing keeps its
  sign, as in `+0.0000`, and a bare `0` means no change at all.
- A square root in the "exactly" column isn't always in its simplest form, though its value is right.
- Output counts as lost on a full disk or a closed output. If a pipe's reader has gone, as after
  `| head`, a report or the help ends quietly with 141.
