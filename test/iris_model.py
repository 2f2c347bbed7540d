#!/usr/bin/env python3
"""Compares whole reports that use --iris with a model in fractions.

The model starts from the report without --iris, which the other models check, and only adds lines.
It reads the gaps or the spacers as they're written, and never works out the widest beam: it tries
the iris's clicks, and traces the light at each.
"""
import bisect
import re
from collections import Counter
from fractions import Fraction

from spacer_model import (
    clipping, command_lines, exact, exact_value, expect_every_kind, random_job, rng, run
)

# The random jobs have to meet each of these. The limit is the widest beam that clears.
KINDS = {
    "no beam clears",
    "the limit is less than half of the first click",
    "the limit is more than half of the first click, but short of it",
    "the limit is on a click",
    "the limit is less than halfway to the next click",
    "the limit is halfway to the next click",
    "the limit is more than halfway to the next click",
}
PHRASES = {
    "no usable cut": "No spacers",
    "a cut": "As cut",
    "a cut whose image is lost at worst": "is lost",
    "a telescope": "can slide",
}
seen = Counter()


def built_gaps(job, lenses, text):
    """Returns the gap before each lens, or None if there's no usable cut."""
    if "No spacers" in text:
        return None
    if spacers := re.findall(r"(\S+) mm after", text):
        rooms = [(a.mount + b.mount) / 2 for a, b in zip(lenses, lenses[1:])]
        return [job.object] + [Fraction(mm) + room for mm, room in zip(spacers, rooms, strict=True)]
    rows = text.split("\n\n")[1].splitlines()[1 : len(lenses) + 1]
    return [exact_value(re.split(r"\s\s+", row)[-1]) for row in rows]


def kind_of_case(is_clipped, setting, click):
    """Says where the limit falls among the clicks, since a setting that's rounded would go by that."""
    hair, halfway = Fraction(1, 10**30), setting + click / 2
    if is_clipped(hair):
        return "no beam clears"
    if not is_clipped(halfway + hair):
        if setting == 0:
            return "the limit is more than half of the first click, but short of it"
        return "the limit is more than halfway to the next click"
    if not is_clipped(halfway):
        return "the limit is halfway to the next click"
    if setting == 0:
        return "the limit is less than half of the first click"
    if is_clipped(setting + hair):
        return "the limit is on a click"
    return "the limit is less than halfway to the next click"


def iris_line(job, click, lenses, gaps):
    """The setting is the widest multiple of the click at which the light clears."""

    def is_clipped(width):
        return bool(clipping(job._replace(beam=width), lenses, gaps))

    clicks = range(1, lenses[0].diameter // click + 2)
    setting = click * bisect.bisect_left(clicks, True, key=lambda count: is_clipped(count * click))
    seen[kind_of_case(is_clipped, setting, click)] += 1
    if setting == 0:
        return "  Iris: no setting will do.\n"
    return f"  Iris: at {exact(setting)} mm, the light clears every rim.\n"


def expected_report(job, click, report):
    def with_iris(arrangement):
        text = arrangement[0]
        lenses = [job.stock[int(at) - 1] for at in re.findall(r"L(\d+)", text.splitlines()[0])]
        gaps = built_gaps(job, lenses, text)
        seen.update(kind for kind, phrase in PHRASES.items() if phrase in text)
        return f"{text}\n{iris_line(job, click, lenses, gaps)}" if gaps else text

    return re.sub(r"^Arrangement .*\n(?:\n?  .*\n)+", with_iris, report, flags=re.MULTILINE)


for _ in range(400):
    job, click = random_job(), Fraction(rng.choice("0.1 1/3 0.5 1 2 5 10 30".split()))
    for arguments in command_lines(job):
        exit_code, report = run(arguments)
        arguments = [*arguments, f"--iris={click}"]
        assert run(arguments) == (exit_code, expected_report(job, click, report)), " ".join(arguments)
expect_every_kind(seen, {*KINDS, *PHRASES})
print(f"the reports agree, and met {dict(seen)}")
