"""Writes the worlds that the program is timed on: python3 bench/worlds.py FOLDER"""
import random
import sys
from fractions import Fraction
from pathlib import Path

FAMILIES, COMMON = 5, 10
HAIR = Fraction(10**30 + 1, 10**30)
UNITS = ["league", "day's ride", "barrel", "sea mile", "crown", "ell", "half-mark", "tun"]
BOOKS = ["Ann, Salt Road", "Bo, Harrow Fair", "Cy, The Courier", "Di, Ash"]
rng = random.Random(1)


def name(measure):
    return f"Realm{measure // len(UNITS)} {UNITS[measure % len(UNITS)]}"


def line(count, left, amount, right):
    source = f"{rng.choice(BOOKS)}, p. {rng.randint(1, 400)}"
    return f"{count} {name(left)} = {amount} {name(right)} | {source}\n"


def near(whole, direction):
    """A number a little above or below `whole`, in any of the four forms."""
    whole += direction * rng.randint(1, whole // 10 + 1)
    bottom = rng.randint(2, 16)
    top = rng.randint(1, bottom - 1)
    forms = [f"{whole}.{rng.randint(1, 99):02}", f"{whole * bottom + top}/{bottom}"]
    return rng.choice(forms + [f"{whole}", f"{whole} {top}/{bottom}"] if whole else forms)


def shared_world(statements, measures, slips, exact_share=0.5):
    sizes = [rng.randint(1, 999_999) for _ in range(measures)]
    slipped = {at: k for k, at in enumerate(rng.sample(range(statements), slips))}
    for at in range(statements):
        left = right = rng.randrange(measures)
        while right == left:
            choices = COMMON if rng.random() < 0.5 else measures // FAMILIES
            right = rng.randrange(choices) * FAMILIES + left % FAMILIES
        if rng.random() < 0.5:
            left, right = right, left
        truth = Fraction(sizes[left], sizes[right])
        amount = truth.numerator
        if at in slipped:
            amount *= [2, Fraction(25, 24), HAIR][slipped[at] % 3]
        elif rng.random() >= exact_share:
            ends = [near(amount, -1), near(amount, 1)]
            if rng.random() < 1 / 3:
                ends[rng.randrange(2)] = amount
            amount = f"{ends[0]} to {ends[1]}"
        yield line(truth.denominator, left, amount, right)


def loop(count):
    """The high ends multiply to just under 1."""
    sizes = [rng.randint(1, 999_999) for _ in range(count)]
    for left in range(count):
        right = (left + 1) % count
        low = Fraction(sizes[left]) * (1 if right else 1 - count * (HAIR - 1))
        yield line(sizes[right], left, f"{low} to {low * HAIR}", right)


def ragged_loop(count):
    """The same, but with 31 random digits in each end, so that little cancels."""
    product = 10**90
    for left in range(count):
        right = (left + 1) % count
        bottom = rng.randrange(10**30, 2 * 10**30)
        top = bottom * 10**90 // product + (rng.randrange(10**29) if right else -1)
        product = product * top // bottom
        yield line(1, left, f"{top - 1}/{bottom} to {top}/{bottom}", right)


def band(count):
    """Each measure is compared with the one before it, and some with others just before that."""
    sizes = [rng.randint(1000, 9999) for _ in range(count)]
    later = [rng.randrange(4, count) for _ in range(count + 1)]
    pairs = [(at, at - 1) for at in range(1, count)] + [(at, at - rng.randint(2, 4)) for at in later]
    for left, right in pairs:
        low = 100 * sizes[left] // sizes[right]
        yield line(100, left, f"{low} to {low + 1}", right)


WORLDS = {
    # README.md gives the times of these three.
    "agree": shared_world(2_000_000, 200_000, slips=0),
    "slips": shared_world(2_000_000, 200_000, slips=500),
    "loop": loop(4000),
    # These are for the slower paths: long products, only ranges, and names outside ASCII.
    "ragged": ragged_loop(4000),
    "ranges": shared_world(500_000, 50_000, slips=0, exact_share=0),
    "accents": (text.replace("Realm", "Région") for text in shared_world(500_000, 50_000, slips=5)),
    # These are for settling.
    "canon": shared_world(20_000, 2000, slips=20),
    "loose": shared_world(20_000, 2000, slips=20, exact_share=0),
    "band": band(10_000),
}

for title, lines in WORLDS.items():
    with open(Path(sys.argv[1]) / title, "w", encoding="utf-8") as file:
        file.writelines(lines)
