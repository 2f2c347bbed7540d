# Reviews

## 2027-01-09: independent review
**Tried:** 15,000 jobs with round numbers against a separate model in fractions and 120 digits,
which met parallel light, telescopes, ties and spare lenses. It compared every gap, root, range, rim,
limiting lens, rounding and ranking, and they all agreed, with no panic. Also odd and malformed
numbers, a full and a closed output, stocks of up to 300, and the guards. Skew rays weren't tried.

### Bugs, both fixed
1. **A spacing error that turned the image over gave it an impossible size, and no warning.** For
   `10:10 10:10 10:10 -o 75 -m 3 -l 475`, 0.1 mm more from L1 to L2 takes the magnification from 3
   to -0.509. So the image is 83% smaller and upside down, but the report said `-116.9726` and
   nothing else. An image that turned virtual had no warning either.
2. **Spare lenses cost minutes.** Sixty each of five kinds took 186 s and 2 GB, for the same
   arrangements that three of each give in 15 ms.

### For the owner to decide
These work as they're documented, so they're unchanged. NOTES.md lists the first four as questions.
- **A telescope that's clipped everywhere isn't put where it's brightest.** For
  `50:25 50:12 50:12 -o 100 -m 1 -l 400`, L1 L2 L3 is put mid-range, at 101.25 mm, and passes a
  12.2 mm beam. At 150 mm it passes 24 mm, which is nearly four times the light.
- **A pair in parallel light doesn't use its slack to clear.**
  `50:25 50:25 -o 50 -m -1 -l 200 --field 10 --beam 10 --pair-slack 50` is only offered clipped,
  though it clears at a length of 150.
- **The limiting lens ignores `--field`.** `50:25 50:30 -o 100 -m 1 -l 400 --field 10 --beam 5` says
  that L1 limits the light from the center to 25 mm. For the whole object, L2 clips beyond 10 mm.
- **A spacing error can move the image inside the last mount** with no warning. The shift is right.
- **Rounding can hide a near miss.** `--beam 25.0001` prints `25.000  25  CLIPS`, and a gap of 4.9999
  is rejected with "would be 5.000 mm, and the mounts need 5". The verdicts are right.
- **A hundred different lenses** took a minute and 2.7 GB, and printed 356 MB. Nothing limits the
  report to the best few.

### What the claims permitted
Each of these slips was planted, and `stet prove` passed.
- Now refused: a report that describes only the first arrangement, or uses some other `--error`.
- Still left to the tests, as README.md now says: two lenses with one name, a gap with the wrong
  label, a wrong width in the rim table, an error's effect in the wrong row, and a telescope that's
  offered without its range, outside its clear range, or as clipped everywhere when it isn't.

## 2027-01-09: second review, after spacers and the iris
**No bug was found.**

**Tried:** 20,000 jobs, each built from a known answer, against a new model in fractions and 120
digits. The known answer was always offered. The 198,000 arrangements included 5,800 telescopes,
touching mounts, lost images and ones with no usable cut. Their gaps, rims, error rows, cuts, "At
worst" ranges, tolerances, iris settings, ranking and `--top` all agreed, with no panic. Each report
was the same without `--iris`, apart from its lines. Also the 24 given cases, odd and malformed
numbers, repeated options, a full and a closed output, 3,000 spare lenses, 100 different ones, and 30
with 15-place decimals. Skew rays and the rejections' words weren't compared.

### For the owner to decide
These work as README.md describes them.
- **A telescope can be told that no setting will do, when sliding it would allow a wide one.** For
  `50:25 50:12 50:20 -o 100 -m 1 -l 400 --field 10 --iris 1`, L1 L2 L3 is put at 134 mm, with "The
  light is clipped wherever they are" and `Iris: no setting will do.` At 250/3 mm, the whole object
  clears with the iris at 15 mm. A user could drop a good arrangement. Should a clipped telescope go
  where the whole object gets the most light, when there's a `--field`?
- **`--beam` can change the setting,** though the ticket says that it doesn't, since it can change the
  gaps. That telescope is given 11 mm with `--beam 1`, and 15 mm with `--beam 11`. And
  `50:25 75:25 -100:12 -o 80 -m -2 -l 300 --step 5 --size-within 10 --iris 1` is given 21 mm with
  `--beam 1`, and another cut and 23 mm with `--beam 22`. Each setting is right for its own gaps.
- **A telescope's setting doesn't hold across the range that's printed with it,** and the report
  doesn't say so. With `--beam 1`, that telescope "clears from 5 to 1300/11 mm", and "at 11 mm, the
  light clears every rim". But 11 mm clears only from 400/7 to 2300/21 mm.
- **The setting is never rounded up,** though the ticket asks for the nearest multiple. This is the
  open question in NOTES.md. Its example does give 14 mm for a 15.24 mm limit, where the nearest is
  16. I'd keep it, since 16 is clipped.
- **`--top` saves no memory.** A hundred different lenses took 2.7 GB with `--top 5`, as without it.

### What the claims permitted
Each of these slips in the report was planted, and `stet prove` passed. README.md now says that these
parts are only tested.
- The iris's line gives the first click whenever that clears, and not the widest.
- Every pair is told `No spacers form a usable image.`
- "CLIPPED by" names the lenses that clear.
- Each error's row shows the effect of half of the error that it names.

## 2027-01-09: third review, of what the second left out
**One slight bug was found, in an exit code. No report was wrong.**

**Tried:**
- The rejections, word for word, in 12,000 jobs with round numbers, against a computer algebra
  system's solutions of the imaging equations. All 127,000 agreed, with every kind of reason among
  them, and so did the 11,000 arrangements' gaps.
- Skew rays, traced in three dimensions through 52,000 arrangements, 10,000 of them telescopes. They
  agreed with each verdict, exact or as cut. At all 43,000 iris settings they cleared, and at the next
  click they didn't. A sample of the settings, given back as `--beam`, cleared too.
- Those 5,000 jobs with the stock shuffled, with a lens added, and in other units. Each kept its
  arrangements, verdicts and warnings.
- Other ways to write options, mistyped ones, text that isn't UTF-8, a slow reader, a limit on the
  file's size, and signals. Thirty kinds of lens with 100 of each, interleaved, took 9 s.

### Bugs
1. **Help that can't be written exits with 101, and not 3.** `spacing --help > /dev/full` should exit
   with 3, which README.md gives for lost output, and which a lost report does give. It exits with 101,
   which README.md doesn't list. It does say that it couldn't write, so only a script would be misled.

### For the owner to decide
These work as the tickets, README.md or NOTES.md describe them.
- **With `--field`, `--top` can hide the only arrangement that an iris can clear,** since the ranking
  goes by the object's center. `40:25 40:25 60:25 -o 80 -m 3 -l 500 --field 10 --iris 1 --top 3` says
  `Iris: no setting will do.` three times. The fourth arrangement clears at 22 mm, and nothing hints at
  it. This is common. In 999 of 2,302 random jobs with a field of 5 to 15 mm, 25 mm lenses and several
  arrangements, the first had no setting and a later one had. Adding `--beam 1` puts the fourth
  first. Should clipped arrangements be ranked by the whole object's light, when there's a `--field`?
- **"It's NOT within tolerance" is only about the nearest multiples,** and a cut one step further can
  be within it. README.md's own lenses show it:
  `50:25 75:25 -100:20 -o 80 -m -2 -l 300 --step 1 --size-within 1 --length-within 2` gives spacers of
  56 and 104 mm, 1.19% off at worst, and finds nothing within tolerance. But 56 and 105 mm are 0.76%
  off at worst, 1.16 mm too long, and clear. With those limits, a cut up to three steps further would
  have saved 52 of 5,030 refused arrangements.
- **A pair in parallel light isn't told the length that it needs.**
  `50:25 100:25 -o 50 -m -2 -l 140 --rejected` says "L1 to L2 would be -10.000 mm, and the mounts need
  5", just as for a pair that could never fit. This one fits at 155 mm, with `--pair-slack 15`.
- **The "exactly" column isn't always in its simplest form.** For
  `25.4:25.4 50.2:25.4 100.3:25.4 -o 60.5 -m 2.5 -l 500`, the first arrangement has 35 digits under its
  square root, where 18 would do. The values are right.
