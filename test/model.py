#!/usr/bin/env python3
"""Compares the built program's reports with a model that uses no matrices and no algebra.

The model images the object through one lens at a time by 1/v = 1/f - 1/u, and finds spacings by
scanning the first gap. Its inputs are random, so it doesn't meet the special cases, such as parallel
light. The tests in src/ cover those.
"""
import decimal
import itertools
import os
import random
import re
import subprocess
from collections import namedtuple
from decimal import Decimal

decimal.getcontext().prec = 80
Lens = namedtuple("Lens", "name focal diameter mount")
Job = namedtuple("Job", "stock object magnification length slack field beam error")
warnings_seen, verbs_seen = set(), set()


def image_of(lenses, gaps):
    """Returns the image's distance behind the last lens, and its magnification."""
    behind, magnification = 0, 1
    for lens, gap in zip(lenses, gaps):
        before = gap - behind
        behind = 1 / (1 / lens.focal - 1 / before)
        magnification *= -behind / before
    return behind, magnification


def completed(job, lenses, gaps):
    """Places the last lens where it gives the magnification, and returns all of the gaps."""
    behind, so_far = image_of(lenses[:-1], gaps)
    own, focal = job.magnification / so_far, lenses[-1].focal
    return gaps + [behind + focal * (1 - 1 / own), focal * (1 - own)]


def spacings(job, lenses):
    if len(lenses) == 2:
        gaps = completed(job, lenses, [job.object])
        return [gaps] if abs(sum(gaps) - job.length) <= job.slack else []

    # The length is infinite where light leaves the second lens parallel. Dividing by the
    # magnification there cancels that, or it could hide a spacing that's close by.
    def miss(x):
        _, so_far = image_of(lenses[:2], [job.object, x])
        return (sum(completed(job, lenses, [job.object, x])) - job.length) / so_far

    found = []
    grid = [0.0123 + job.length * step / 1000 for step in range(1001)]
    for low, high in zip(grid, grid[1:]):
        if miss(low) * miss(high) < 0:
            for _ in range(38):
                middle = (low + high) / 2
                low, high = (low, middle) if miss(low) * miss(middle) <= 0 else (middle, high)
            found.append(completed(job, lenses, [job.object, low]))
    return found


def fits(lenses, gaps):
    mounts = [0] + [lens.mount for lens in lenses] + [0]
    return all(gap >= (mounts[at] + mounts[at + 1]) / 2 for at, gap in enumerate(gaps))


def heights(lenses, gaps, start, aim):
    height, slope, reached = start, (aim - start) / gaps[0], []
    for lens, gap in zip(lenses, gaps):
        height += slope * gap
        slope -= height / lens.focal
        reached.append(abs(height))
    return reached


def exact_value(text):
    """Works out a form such as (5 - 2√3)/7 to 80 digits."""
    top, _, bottom = text.partition("/")
    total = Decimal(0)
    for term in top.strip("()").replace(" - ", " + -").split(" + "):
        count, _, radicand = term.partition("√")
        total += Decimal(count + "1" if count in ("", "-") else count) * Decimal(radicand or 1).sqrt()
    return total / Decimal(bottom or 1)


def expect_near(printed, value, places):
    assert abs(float(printed) - value) <= 0.51 * 10**-places, (printed, value)


def check_gaps(job, lenses, gaps, section):
    rows = [re.split(r"\s\s+", line.strip()) for line in section.splitlines()[1 : len(gaps) + 2]]
    for (_, rounded, _), gap in zip(rows, gaps + [sum(gaps)], strict=True):
        expect_near(rounded, gap, 3)

    exact = [exact_value(row[2]) for row in rows[:-1]]
    exact_lenses = [lens._replace(focal=Decimal(str(lens.focal))) for lens in lenses]
    behind, magnification = image_of(exact_lenses, exact)
    assert abs(behind - exact[-1]) < 1e-60
    assert abs(magnification - Decimal(str(job.magnification))) < 1e-60
    assert len(lenses) == 2 or abs(sum(exact) - Decimal(str(job.length))) < 1e-60


def light_widths(lenses, gaps, field, beam):
    shares = (-0.5, 0, 0.5)
    fan = [heights(lenses, gaps, field * a, beam * b) for a in shares for b in shares]
    return [2 * max(reached) for reached in zip(*fan)]


def check_whole_object(job, lenses, gaps, line):
    """Finds the widest beam that clears by halving the range that it might be in."""

    def clipping(beam):
        widths = light_widths(lenses, gaps, job.field, beam)
        return [lens.name for lens, width in zip(lenses, widths) if width > lens.diameter]

    low, high = 1e-9, 2 * lenses[0].diameter
    if names := clipping(low):
        verb = "clips" if len(names) == 1 else "clip"
        ending = "the light from the object's edge, however narrow the beam."
        assert line == f"  {' and '.join(names)} {verb} {ending}", line
    else:
        for _ in range(40):
            middle = (low + high) / 2
            low, high = (low, middle) if clipping(middle) else (middle, high)
        [name], verb, printed = clipping(high), "limits", line.split()[-4]
        ending = f"the light from the whole object to {printed} mm at {lenses[0].name}."
        assert line == f"  {name} {verb} {ending}", line
        expect_near(printed, low, 3)
    verbs_seen.add(verb)


def check_light(job, lenses, gaps, title, section):
    rows = section.splitlines()[1:]
    if job.field > 0:
        check_whole_object(job, lenses, gaps, rows.pop())
    limit = rows.pop()
    widths = light_widths(lenses, gaps, job.field, job.beam)
    for row, lens, widest in zip(rows, lenses, widths, strict=True):
        name, width, _, verdict = row.split()
        expect_near(width, widest, 3)
        assert (name, verdict) == (lens.name, "clear" if widest <= lens.diameter else "CLIPS")
    assert ("CLIPPED" in title) == ("CLIPS" in section)

    axial = heights(lenses, gaps, 0, 1)
    beam, name = min((lens.diameter / height, lens.name) for lens, height in zip(lenses, axial))
    assert limit.split()[:2] == [name, "limits"]
    expect_near(limit.split()[-4], beam, 3)


def check_errors(job, lenses, gaps, section):
    cases = itertools.product(range(len(lenses)), (job.error, -job.error))
    for row, (at, error) in zip(section.splitlines()[1:], cases, strict=True):
        _, amount, *effect = re.split(r"\s\s+", row.strip())
        assert float(amount) == error
        if gaps[at] + error <= 0:
            assert effect == ["the gap closes"], row
            continue

        behind, magnification = image_of(lenses, gaps[:at] + [gaps[at] + error] + gaps[at + 1 :])
        shift, growth, *warning = effect
        expect_near(shift, behind - gaps[-1], 4)
        expect_near(growth, 100 * (abs(magnification) / abs(job.magnification) - 1), 4)

        changes = ["virtual"] if behind < 0 else []
        if (magnification > 0) != (job.magnification > 0):
            changes.append("upright" if magnification > 0 else "upside down")
        expected = ["turns " + " and ".join(changes)] if changes else []
        if 0 <= behind < lenses[-1].mount / 2:
            expected.append("inside the mount")
        assert warning == ([", ".join(expected)] if expected else []), row
        warnings_seen.update(warning)


def merit(title, light_table):
    """Reads what an arrangement is ranked by. `check_light` checks these same numbers."""
    center = re.search(r"object's center to (\S+) mm", light_table)
    whole = re.search(r"whole object to (\S+) mm", light_table)
    return "CLIPPED" not in title, Decimal(whole[1] if whole else 0), Decimal(center[1])


def check(job):
    """Returns how many arrangements there were."""
    arguments = [f"{lens.focal}:{lens.diameter}:{lens.mount}" for lens in job.stock]
    names = ("object", "magnification", "length", "pair-slack", "field", "beam", "error")
    arguments += [f"--{name}={value}" for name, value in zip(names, job[1:])]
    print(*arguments)
    ran = subprocess.run([os.environ["PROGRAM"], *arguments], capture_output=True, encoding="utf-8")

    expected = sorted(
        ([lens.name for lens in lenses], gaps, lenses)
        for count in (2, 3)
        for lenses in itertools.permutations(job.stock, count)
        for gaps in spacings(job, lenses)
        if fits(lenses, gaps)
    )
    offers = [text.split("\n\n")[:4] for text in ran.stdout.split("\nArrangement ")[1:]]
    merits = [merit(title, light_table) for title, _, light_table, _ in offers]
    assert merits == sorted(merits, reverse=True), merits
    offers.sort(key=lambda o: (re.findall(r"L\d", o[0]), float(o[1].splitlines()[2].split()[3])))
    assert ran.returncode == (0 if expected else 1), ran.stderr
    assert [re.findall(r"L\d", offer[0]) for offer in offers] == [each[0] for each in expected]
    for (title, gap_table, light_table, error_table), (_, gaps, lenses) in zip(offers, expected):
        check_gaps(job, lenses, gaps, gap_table)
        check_light(job, lenses, gaps, title, light_table)
        check_errors(job, lenses, gaps, error_table)
    return len(offers)


def random_job(rng):
    def number(low, high):
        return round(rng.uniform(low, high), 3)

    stock = [
        Lens(f"L{at + 1}", number(20, 150) * rng.choice((1, 1, 1, -1)), number(10, 50), number(1, 30))
        for at in range(rng.choice((2, 3, 3, 4)))
    ]
    magnification = number(0.2, 4) * rng.choice((1, -1))
    light = number(0, 8), number(2, 20)
    return Job(stock, number(10, 150), magnification, number(200, 900), 60, *light, number(0.01, 0.5))


rng = random.Random(1)
total = sum(check(random_job(rng)) for _ in range(150))
assert total > 200, f"only {total} arrangements were compared"

# Large errors close gaps, turn images over, make them virtual and put them inside the last mount.
total += sum(check(random_job(rng)._replace(error=round(rng.uniform(5, 60), 3))) for _ in range(100))
assert len(warnings_seen) == 8, f"only these warnings were compared: {warnings_seen}"
assert len(verbs_seen) == 3, f"only these limits on the whole object were compared: {verbs_seen}"
print(f"{total} arrangements agree")
