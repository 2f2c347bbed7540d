#!/usr/bin/env python3
"""Compares whole reports that use --step and --top with a model in fractions.

The model starts from the report without those options, which model.py checks. It finds each image
by crossing two rays, and tries errors inside their range as well as at its ends. Its jobs have round
numbers, so that they meet ties, exact multiples, parallel light and limits that are just reached.
"""
import itertools
import math
import os
import random
import re
import subprocess
from collections import Counter, namedtuple
from fractions import Fraction

Lens = namedtuple("Lens", "name focal diameter mount")
Job = namedtuple(
    "Job", "stock object magnification length field beam error step size_limit length_limit top"
)
Cut = namedtuple("Cut", "preference lines")
CLEAR, CLIPPED, OUTSIDE = range(3)

# The random jobs have to meet each of these.
KINDS = {
    "a limit just reached",
    "a cut one step further",
    "a choice by standing",
    "a choice by magnification",
    "a choice by length",
    "a choice by spacers",
    "a ranking that a limit changes",
}
PHRASES = {
    "no usable cut": "No spacers",
    "a cut whose image is lost at worst": "is lost",
    "a cut that several lenses clip": " and L",
    "a spacer of 0": " 0 mm after",
}
seen = Counter()
rng = random.Random(1)


def exact_value(text):
    """Reads a form such as (5 - 2√3)/7, with any square root taken to 60 places."""
    top, _, bottom = text.partition("/")
    total = Fraction(0)
    for term in top.strip("()").replace(" - ", " + -").split(" + "):
        count, _, radicand = term.partition("√")
        root = Fraction(math.isqrt(int(radicand or 1) * 10**120), 10**60)
        total += Fraction(count + "1" if count in ("", "-") else count) * root
    return total / int(bottom or 1)


def rounded(value, places):
    units = math.floor(abs(value) * 10**places + Fraction(1, 2))
    return f"{'-' if value < 0 else ''}{units // 10**places}.{units % 10**places:0{places}}"


def signed(value):
    return "0" if value == 0 else ("+" if value > 0 else "") + rounded(value, 4)


def exact(value):
    if 10**9 % value.denominator:
        return str(value)
    return rounded(value, 9).rstrip("0").rstrip(".")


def trace(lenses, gaps, start, aim):
    """Follows a ray from one height on the object to another on the first lens."""
    height, slope, heights = start, Fraction(aim - start) / gaps[0], []
    for lens, gap in zip(lenses, gaps, strict=True):
        height += slope * gap
        slope -= height / lens.focal
        heights.append(height)
    return heights, slope


def usable_image(job, lenses, gaps):
    """Returns the image's distance behind the last lens, and its magnification."""
    (low, low_slope), (high, high_slope) = (trace(lenses, gaps, 1, aim) for aim in (0, 1))
    if low_slope == high_slope:
        return None
    behind = (high[-1] - low[-1]) / (low_slope - high_slope)
    magnification = low[-1] + low_slope * behind
    if magnification * job.magnification > 0 and behind >= lenses[-1].mount / 2:
        return behind, magnification


def at_worst(job, lenses, gaps):
    """Returns every size, in percent, and every place that was tried, or None if the image is lost."""
    tries = list(itertools.product((-1, 1), repeat=len(gaps)))
    tries += [[Fraction(rng.randint(-4, 4), 4) for _ in gaps] for _ in range(4)]
    sizes, places = [], []
    for shares in tries:
        misbuilt = [gap + share * job.error for gap, share in zip(gaps, shares)]
        image = min(misbuilt) > 0 and usable_image(job, lenses, misbuilt)
        if not image:
            return None
        places.append(image[0])
        sizes.append(100 * (abs(image[1]) / abs(job.magnification) - 1))
    return sizes, places


def clipping(job, lenses, gaps):
    edges = itertools.product((-job.field, job.field), (1, -1))
    beam = job.beam or lenses[0].diameter
    fan = [trace(lenses, gaps, start / 2, side * beam / 2)[0] for start, side in edges]
    return [lens.name for lens, *reached in zip(lenses, *fan) if 2 * max(reached) > lens.diameter]


def has_limit(job):
    return job.size_limit is not None or job.length_limit is not None


def cuts(job, lenses, exact_gaps, own_length, further):
    """Tries each spacer from `further` steps below its lowest multiple to as many above its highest."""
    rooms = [(a.mount + b.mount) / 2 for a, b in zip(lenses, lenses[1:])]
    counts = [(gap - room) / job.step for gap, room in zip(exact_gaps[1:], rooms)]
    choices = [range(max(math.floor(n) - further, 0), math.ceil(n) + further + 1) for n in counts]
    for chosen in itertools.product(*choices):
        spacers = [count * job.step for count in chosen]
        gaps = [job.object] + [spacer + room for spacer, room in zip(spacers, rooms)]
        if not (image := usable_image(job, lenses, gaps)):
            continue

        behind, magnification = image
        length, last = sum(gaps) + behind, lenses[-1].name
        length_miss = abs(length - own_length)
        worst, clips = at_worst(job, lenses, gaps), clipping(job, lenses, gaps)
        standing, worst_text = OUTSIDE, "the image is lost"
        if worst:
            sizes, places = worst
            worst_text = (
                f"size {signed(min(sizes))}% to {signed(max(sizes))}%, "
                f"image {rounded(min(places), 3)} to {rounded(max(places), 3)} mm behind {last}"
            )
            misses = (max(map(abs, sizes)), job.size_limit), (length_miss, job.length_limit)
            if has_limit(job) and all(limit is None or miss <= limit for miss, limit in misses):
                standing = CLIPPED if clips else CLEAR
                seen["a limit just reached"] += any(miss == limit for miss, limit in misses)

        lengths = ", ".join(f"{exact(mm)} mm after {lens.name}" for mm, lens in zip(spacers, lenses))
        light = "CLIPPED by " + " and ".join(clips) if clips else "clear of every rim"
        yield Cut(
            (standing, abs(magnification - job.magnification), length_miss, spacers),
            f"  Spacers: {lengths}.\n"
            f"  As cut: magnification {rounded(magnification, 4)}, image {rounded(behind, 3)} mm "
            f"behind {last}, overall {rounded(length, 3)} mm, {light}.\n"
            f"  At worst: {worst_text}.\n",
        )


def within_tolerance(tried):
    return [cut for cut in tried if cut.preference[0] != OUTSIDE]


def with_spacers(job, sections):
    """Returns an arrangement's standing, and its text without its number."""
    lenses = [job.stock[int(at) - 1] for at in re.findall(r"L(\d+)", sections[0])]
    rows = sections[1].splitlines()[1 : len(lenses) + 3]
    *gaps, own_length = [exact_value(re.split(r"\s\s+", row)[-1]) for row in rows]
    tried = list(cuts(job, lenses, gaps, own_length, 0))
    if has_limit(job) and not within_tolerance(tried):
        further = within_tolerance(cuts(job, lenses, gaps, own_length, 1))
        seen["a cut one step further"] += bool(further)
        tried = further or tried

    best, *others = sorted(tried) or [Cut((OUTSIDE,), "  No spacers form a usable image.\n")]
    if others:
        decider = next(at for at in range(4) if best.preference[at] != others[0].preference[at])
        seen[f"a choice by {('standing', 'magnification', 'length', 'spacers')[decider]}"] += 1
    seen.update(kind for kind, phrase in PHRASES.items() if phrase in best.lines)

    standing = best.preference[0]
    text = "\n\n".join(sections).partition(":")[2] + "\n\n" + best.lines
    if has_limit(job):
        text += f"  It's {'NOT ' if standing == OUTSIDE else ''}within tolerance.\n"
    return standing, text


def expected_report(job, plain):
    heading, stock, found, *rest = plain.rstrip("\n").split("\n\n")
    if found == "No arrangement fits.":
        return plain

    rejections = [rest.pop() + "\n"] if len(rest) % 4 else []
    offers = [with_spacers(job, rest[at : at + 4]) for at in range(0, len(rest), 4)]
    standings = [standing for standing, _ in offers]
    seen["a ranking that a limit changes"] += standings != sorted(standings)
    counts = found + "\n"
    if has_limit(job):
        clear, clipped = standings.count(CLEAR), standings.count(CLIPPED)
        counts += f"Within tolerance: {clear} clear of every rim, {clipped} clipped.\n"
    if job.top and job.top < len(offers):
        counts += f"Showing the first {job.top} of {len(offers)}.\n"
    shown = sorted(offers, key=lambda offer: offer[0])[: job.top]
    texts = [f"Arrangement {at + 1}:{text}" for at, (_, text) in enumerate(shown)]
    return "\n".join([f"{heading}\n\n{stock}\n", counts, *texts, *rejections])


def run(arguments):
    ran = subprocess.run([os.environ["PROGRAM"], *arguments], capture_output=True, encoding="utf-8")
    return ran.returncode, ran.stdout


def options(names, values):
    pairs = zip(names.split(), values, strict=True)
    return [f"--{name}={value}" for name, value in pairs if value is not None]


def command_lines(job):
    """Returns the job's arguments without the options for spacers and --top, and with them."""
    plain = [f"{lens.focal}:{lens.diameter}:{lens.mount}" for lens in job.stock] + ["--pair-slack=50"]
    plain += options("object magnification length field beam error", job[1:7])
    return plain, plain + options("step size-within length-within top", job[7:])


def check(job):
    plain, whole = command_lines(job)
    exit_code, report = run(plain)
    assert run(whole) == (exit_code, expected_report(job, report)), " ".join(whole)


def random_job():
    def pick(choices):
        choice = rng.choice(choices.split())
        return None if choice == "none" else Fraction(choice)

    focal_lengths = "25 50 50 50 100 75 -25 -50"
    stock = [
        Lens(f"L{at + 1}", pick(focal_lengths), pick("12.5 25 25 50"), pick("5 5 1 8 30"))
        for at in range(rng.choice((2, 3, 4, 4)))
    ]
    target = pick("25 50 50 100 200"), pick("-3 -2 -1 -1 -1/2 1/2 1 1 2"), pick("225 300 400 400 600")
    light = pick("0 0 1 5"), pick("none none 5 12.5")
    cutting = pick("0.1 0.1 1/3 1 5 25"), pick("0.5 1/3 1 2 10 40 150")
    limits = pick("none none 0 0.5 2 20"), pick("none none 0 1 5")
    return Job(stock, *target, *light, *cutting, *limits, rng.choice((None, None, None, 1, 3)))


def expect_every_kind(counts, kinds):
    met = {kind for kind, count in counts.items() if count > 0}
    assert met == kinds, f"never compared: {kinds - met}, and not listed: {met - kinds}"


if __name__ == "__main__":
    for _ in range(600):
        check(random_job())
    expect_every_kind(seen, {*KINDS, *PHRASES})
    print(f"the reports agree, and met {dict(seen)}")
