# Notes

## Open questions about the spec
None.

## Rules that must always hold
1. Every arrangement that I'm offered focuses exactly, at my object distance, magnification and
   length. Square roots are never rounded on the way.
2. I'm never offered an upside-down image when I asked for an upright one, nor the reverse.
3. No gap is smaller than the mounts allow, and the image is never inside or before the last mount.
4. If my lenses can do the job, I'm told how, unless `--top` leaves it out. No arrangement uses a
   lens that I don't have.
5. When I'm told that the light clears every rim, no ray of it hits one.
6. The lens that's said to limit the center's light is the first whose rim a widening beam would
   reach. Those that are said to limit the whole object's are the ones that its widest beam grazes.
7. Rules 1, 2 and 3 hold wherever I'm told that a telescope may slide, and rule 5 wherever I'm told
   that it clears.
8. These rules are about the numbers that I typed, the gaps in the report's "exactly" column, and the
   spacers and the iris's settings as they're written.
9. A spacing error's row gives the image's true place and size, and tells me if it turns the other
   way up. It warns me whenever the image ends up where a screen can't go.
10. If any place in a clipped telescope's range passes a beam from the whole object, none passes a
    wider one than the place that I'm given. If none does, or there's no `--field`, the same is true
    of the beam from the object's center.
11. Any beam up to the whole object's limit, before rounding, clears every rim, and any wider one is
    clipped.
12. The spacers that I'm given form a usable image, with the place, size and clearance that I'm told.
13. Whatever errors up to `--error` I make, in all gaps at once, the image stays inside the unrounded
    "At worst" ranges.
14. Every setting that I'm given is a whole multiple of my iris's MM, and more than 0. It's never
    rounded up.
15. Apart from the iris lines and their blank lines, the report is the same with `--iris` as without
    it.
16. With a limit, I'm told `It's NOT within tolerance.` only if no cut is within it, of all those
    whose spacers are less than two steps from their exact lengths.

## Other rules that a user would notice
- The overall length runs from the object to the image.
- Once the object distance and the magnification are given, a pair's length is nearly always fixed.
  A pair is offered only if that's the required length, or misses it by no more than `--pair-slack`.
- A pair in parallel light meets the length exactly if it can. If that's too short, it's judged with
  its two mounts touching. It uses `--pair-slack` only for that, and never to clear the rims.
- The light that has to clear the rims comes from the object's center and fills the first lens,
  unless `--field` or `--beam` says otherwise.
- A clipped arrangement is offered, marked as clipped, after those that clear.
- A lens sits in the middle of a mount that's 5 mm thick, unless the user gives a thickness.
- A mount's thickness has to be more than 0, and mounts may touch.
- The object, like the image, has to be outside the nearest mount.
- `--length` has to be more than `--object`.
- A ray that exactly grazes a rim counts as clear, and lenses that tie for limiting the light are
  all named.
- A lens at a focus that the image exactly fills is named as limiting the whole object's light,
  though it clips no beam, because the widest beam grazes it.
- The light's width at a lens is what it would be if no earlier rim had clipped it.
- Lenses with the same focal length, diameter and mount are used in the order that they're listed,
  so swapping them doesn't make another arrangement.
- The ranking goes by the beams at the exact gaps, even with `--step`, and those that are equal to the
  micrometer tie. If both the whole object's and the center's do, pairs come first, in the stock's
  order.
- A rejected candidate gets one reason: its first gap that's too tight, or else its length.
- Rounding is to the nearest, with ties away from zero. A change that rounds to nothing keeps its
  sign, as in `+0.0000`, and a bare `0` means no change at all.
- "No arrangement fits." isn't followed by the counts of those within tolerance.
- `--top` goes by its number's value, so `2.0` and `4/2` are whole numbers, and none is too large.
- An error closes a gap when the lenses meet, or the object and the first lens do, and not when their
  mounts do. So a spacer that's shorter than `--error`, even one of 0, doesn't lose the image.
- Help that can't be written ends as a report does: with 3 on a full disk or a closed output, and
  quietly with 141 if a pipe's reader has gone, as after `| head`.
