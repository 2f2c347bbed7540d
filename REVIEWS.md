# Reviews

## 2027-01-09: independent review
**Tried:** 15,000 jobs with round numbers against a separate model in fractions and 120 digits,
which met parallel light, telescopes, ties and spare lenses. It compared every gap, root, range, rim,
limiting lens, rounding and ranking, and they all agreed, with no panic. Also odd and malformed
numbers, a full and a closed output, stocks of up to 300, and the guards. Skew rays weren't tried.

### Bugs, both fixed
1. **A spacing error that turned the image over gave it an impossible size, and no warning.** For
   `10:10 10:10 10:10 -o 75 -m 3 -l 475`, 0.1 mm more from L1 to L2 takes the magnification from 3
   to -0.509. So the image is 83% smaller and upside down, but the report said `-116.9726` and
   nothing else. An image that turned virtual had no warning either.
2. **Spare lenses cost minutes.** Sixty each of five kinds took 186 s and 2 GB, for the same
   arrangements that three of each give in 15 ms.

### For the owner to decide
These work as they're documented, so they're unchanged. NOTES.md lists the first four as questions.
- **A telescope that's clipped everywhere isn't put where it's brightest.** For
  `50:25 50:12 50:12 -o 100 -m 1 -l 400`, L1 L2 L3 is put mid-range, at 101.25 mm, and passes a
  12.2 mm beam. At 150 mm it passes 24 mm, which is nearly four times the light.
- **A pair in parallel light doesn't use its slack to clear.**
  `50:25 50:25 -o 50 -m -1 -l 200 --field 10 --beam 10 --pair-slack 50` is only offered clipped,
  though it clears at a length of 150.
- **The limiting lens ignores `--field`.** `50:25 50:30 -o 100 -m 1 -l 400 --field 10 --beam 5` says
  that L1 limits the light from the center to 25 mm. For the whole object, L2 clips beyond 10 mm.
- **A spacing error can move the image inside the last mount** with no warning. The shift is right.
- **Rounding can hide a near miss.** `--beam 25.0001` prints `25.000  25  CLIPS`, and a gap of 4.9999
  is rejected with "would be 5.000 mm, and the mounts need 5". The verdicts are right.
- **A hundred different lenses** took a minute and 2.7 GB, and printed 356 MB. Nothing limits the
  report to the best few.

### What the claims permitted
Each of these slips was planted, and `stet prove` passed.
- Now refused: a report that describes only the first arrangement, or uses some other `--error`.
- Still left to the tests, as README.md now says: two lenses with one name, a gap with the wrong
  label, a wrong width in the rim table, an error's effect in the wrong row, and a telescope that's
  offered without its range, outside its clear range, or as clipped everywhere when it isn't.
