#!/usr/bin/env python3
"""Gives the built program, $PROGRAM, ten seconds to settle each of many kinds of large world."""
import os
import random
import subprocess
import time
from fractions import Fraction


def settle(title, lines):
    """Returns how many statements are kept."""
    with open("world", "w") as file:
        file.writelines(f"{line} | Ann\n" for line in lines)

    def run(*arguments):
        start = time.monotonic()
        done = subprocess.run([os.environ["PROGRAM"], *arguments], capture_output=True, timeout=10)
        print(f"  {arguments[0]}: {time.monotonic() - start:.2f} s", flush=True)
        assert done.returncode in (0, 1) and not done.stderr, done.stderr
        return done.stdout.decode()

    print(title, flush=True)
    first, second = (side.split()[-1] for side in lines[0].split("="))
    assert run("range", "world", first, second, "--settled").startswith(f"1 {first} = ")
    return int(run("settle", "world").splitlines()[-1].split()[1].replace(",", ""))


# A group's dispute shouldn't cost more for each other group that there is. Every one of these sets
# aside just its last line.
DISPUTES = [
    ["1 a# = 4 to 5 b#", "1 a# = 6 to 7 b#"],
    ["1 a# = 5 b#", "1 a# = 6 b#"],
    ["1 a# = 2 a#"],
    ["1 a# = 4 to 5 b#", "1 a# = 5.00000000001 to 7 b#"],
    ["1 a# = 1 to 9 b#", "1 a# = 2 to 8 b#", "1 a# = 3 to 4 b#", "1 a# = 1 to 2 b#"],
    ["1 a# = 1 to 9 b#", "1 b# = 1 to 9 c#", "1 a# = 50 to 60 c#", "1 b# = 2 to 3 c#"],
]

rng = random.Random(1)
disputes = [rng.choice(DISPUTES) for _ in range(150_000)]
lines = [line.replace("#", str(at)) for at, dispute in enumerate(disputes) for line in dispute]
assert settle("unrelated disputes", lines) == len(lines) - len(disputes)


# Each shape is a list of about 20,000 pairs of measures.
def band(reach):
    later = [rng.randrange(reach, 10_000) for _ in range(10_001)]
    return [(a, a - 1) for a in range(1, 10_000)] + [(a, a - rng.randint(2, reach)) for a in later]


SHAPES = {
    "band": band(4),
    "wide band": band(30),
    "ladder": [(a, b) for a in range(10_000) for b in [a - 1, a - 2] if b >= 0],
    "grid": [(a, b) for a in range(10_000) for b in [a - 1] * (a % 100 > 0) + [a - 100] if b >= 0],
    "web": [(a % 10_000, rng.randrange(10_000)) for a in range(20_000)],
}

sizes = [rng.randint(1000, 9999) for _ in range(10_000)]


def compared(a, b, error=1, is_exact=False):
    ratio = Fraction(sizes[a], sizes[b]) * error
    amount = 100 * ratio if is_exact else f"{int(100 * ratio)} to {int(100 * ratio) + 1}"
    return f"100 m{a} = {amount} m{b}"


# Statements that agree should cost little, whatever their shape and order, and so should a few slips.
# The slight ones only show once other statements have narrowed the ranges around them.
for shape, pairs in SHAPES.items():
    for order, ordered in [("in order", pairs), ("shuffled", rng.sample(pairs, len(pairs)))]:
        for error, exact_share in [(1, 0), (2, 0), (2, 0.5), (Fraction(102, 100), 0)]:
            if shape == "grid" and error == 2:
                continue  # An early slip there has thousands of statements set aside.

            slips = set(rng.sample(range(len(pairs)), 20))
            lines = [
                compared(a, b, error if at in slips else 1, rng.random() < exact_share)
                for at, (a, b) in enumerate(ordered)
            ]
            kept = settle(f"{shape}, {order}, slips of {error}, {exact_share} exact", lines)
            assert kept == len(lines) or error != 1

lines = []
for slack in range(10, 0, -1):
    for a in range(1, 2000):
        whole = 1000 * sizes[a] // sizes[a - 1]
        low, high = whole - rng.randrange(slack), whole + 1 + rng.randrange(slack)
        lines.append(f"1000 m{a} = {low} to {high} m{a - 1}")
assert settle("a chain that narrows", lines) == len(lines)
