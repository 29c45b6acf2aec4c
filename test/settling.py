#!/usr/bin/env python3
"""Gives the built program, $PROGRAM, ten seconds to settle each of many kinds of large world."""
import os
import random
import subprocess
import time
from fractions import Fraction


def write_world(title, lines):
    print(title, flush=True)
    with open("world", "w") as file:
        file.writelines(f"{line} | Ann\n" for line in lines)


def run(*arguments, seconds=10):
    """Returns the exit code and the output."""
    start = time.monotonic()
    done = subprocess.run([os.environ["PROGRAM"], *arguments], capture_output=True, timeout=seconds)
    print(f"  {arguments[0]}: {time.monotonic() - start:.2f} s", flush=True)
    assert not done.stderr, done.stderr
    return done.returncode, done.stdout.decode()


def settle(title, lines):
    """Returns how many statements are kept."""
    write_world(title, lines)
    first, second = (side.split()[-1] for side in lines[0].split("="))
    code, output = run("range", "world", first, second, "--settled")
    assert code == 0 and output.startswith(f"1 {first} = ")

    code, output = run("settle", "world")
    count = output.splitlines()[-1]
    kept = int(count.split()[1].replace(",", ""))
    assert count == f"Kept {kept:,} of {len(lines):,} statements.", count
    assert code == (1 if kept < len(lines) else 0), code
    return kept


# A group's dispute shouldn't cost more for each other group that there is. Every one of these sets
# aside just its last line.
DISPUTES = [
    ["1 a# = 4 to 5 b#", "1 a# = 6 to 7 b#"],
    ["1 a# = 5 b#", "1 a# = 6 b#"],
    ["1 a# = 2 a#"],
    ["1 a# = 4 to 5 b#", "1 a# = 5.00000000001 to 7 b#"],
    ["1 a# = 1 to 9 b#", "1 a# = 2 to 8 b#", "1 a# = 3 to 4 b#", "1 a# = 1 to 2 b#"],
    ["1 a# = 1 to 9 b#", "1 b# = 1 to 9 c#", "1 a# = 50 to 60 c#", "1 b# = 2 to 3 c#"],
]


def settle_disputes(title, disputes):
    lines = [line.replace("#", str(at)) for at, dispute in enumerate(disputes) for line in dispute]
    assert settle(title, lines) == len(lines) - len(disputes)


rng = random.Random(1)
settle_disputes("unrelated disputes of one kind", [DISPUTES[0]] * 50_000)
settle_disputes("unrelated disputes of all kinds", [rng.choice(DISPUTES) for _ in range(150_000)])


# Each shape is a list of about 20,000 pairs of measures.
def band(reach):
    later = [rng.randrange(reach, 10_000) for _ in range(10_001)]
    return [(a, a - 1) for a in range(1, 10_000)] + [(a, a - rng.randint(2, reach)) for a in later]


SHAPES = {
    "band": band(4),
    "wide band": band(30),
    "ladder": [(a, b) for a in range(10_000) for b in [a - 1, a - 2] if b >= 0],
    "grid": [(a, b) for a in range(10_000) for b in [a - 1] * (a % 100 > 0) + [a - 100] if b >= 0],
    "web": [(a % 10_000, rng.randrange(10_000)) for a in range(20_000)],
}

sizes = [rng.randint(1000, 9999) for _ in range(10_000)]


def compared(a, b, error=1, is_exact=False):
    ratio = Fraction(sizes[a], sizes[b]) * error
    amount = 100 * ratio if is_exact else f"{int(100 * ratio)} to {int(100 * ratio) + 1}"
    return f"100 m{a} = {amount} m{b}"


# Statements that agree should cost little, whatever their shape and order, and so should a few slips.
# The slight ones only show once other statements have narrowed the ranges around them.
for shape, pairs in SHAPES.items():
    for order, ordered in [("in order", pairs), ("shuffled", rng.sample(pairs, len(pairs)))]:
        for error, exact_share in [(1, 0), (2, 0), (2, 0.5), (Fraction(102, 100), 0)]:
            if shape == "grid" and error == 2:
                continue  # An early slip there has thousands of statements set aside.

            slips = set(rng.sample(range(len(pairs)), 20))
            lines = [
                compared(a, b, error if at in slips else 1, rng.random() < exact_share)
                for at, (a, b) in enumerate(ordered)
            ]
            kept = settle(f"{shape}, {order}, slips of {error}, {exact_share} exact", lines)
            assert kept == len(lines) or error != 1

lines = []
for slack in range(10, 0, -1):
    for a in range(1, 2000):
        whole = 1000 * sizes[a] // sizes[a - 1]
        low, high = whole - rng.randrange(slack), whole + 1 + rng.randrange(slack)
        lines.append(f"1000 m{a} = {low} to {high} m{a - 1}")
assert settle("a chain that narrows", lines) == len(lines)


def tangle(exact_share, slips):
    """20,000 statements about 2,000 measures, compared at random once each has been named."""
    for at in range(20_000):
        a = 1000 + (at if at < 2000 else rng.randrange(2000))
        b = 1000 + int(rng.random() * min(at, 2000))
        ends = f"{a - rng.randrange(20)} to {a + rng.randrange(20)}"
        amount = 2 * a if at in slips else a if rng.random() < exact_share else ends
        yield f"{b} m{a} = {amount} m{b}"


# A slip that comes early is kept, and thousands are set aside for it.
SLIPS = {
    "spread out": range(500, 20_000, 1000),
    "first": range(10, 30),
    "last": range(19_980, 20_000),
}

for exact_share in [0, 0.5, 1]:
    for place, slips in SLIPS.items():
        lines = list(tangle(exact_share, slips))
        kept = settle(f"tangle, 20 slips {place}, {exact_share} exact", lines)
        assert kept == 19_980 if place == "last" else kept < 20_000

zeros = "0" * 199_999
write_world("advice with 200,000 places on each side", ["3 a = 1 b", f"0.{zeros}1 a = 1 b"])
code, output = run("settle", "world", "--places", "2", seconds=30)
advice = [line for line in output.splitlines() if "would fit" in line]
assert code == 1 and advice == [f"  It would fit as: 0.{zeros}1 a = 0.{zeros}03 to 0.{zeros}04 b"]
