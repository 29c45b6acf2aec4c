#!/usr/bin/env python3
"""Gives the built program, $PROGRAM, ten seconds to settle each of many kinds of large world."""
import os
import random
import subprocess
import time


def settle(title, lines):
    """Returns how many statements are kept."""
    with open("world", "w") as file:
        file.writelines(f"{line} | Ann\n" for line in lines)

    def run(*arguments):
        start = time.monotonic()
        done = subprocess.run([os.environ["PROGRAM"], *arguments], capture_output=True, timeout=10)
        print(f"  {arguments[0]}: {time.monotonic() - start:.2f} s", flush=True)
        assert done.returncode in (0, 1) and not done.stderr, done.stderr
        return done.stdout.decode()

    print(title, flush=True)
    first, second = (side.split()[-1] for side in lines[0].split("="))
    assert run("range", "world", first, second, "--settled").startswith(f"1 {first} = ")
    return int(run("settle", "world").splitlines()[-1].split()[1].replace(",", ""))


# A group's dispute shouldn't cost more for each other group that there is. Every one of these sets
# aside just its last line.
DISPUTES = [
    ["1 a# = 4 to 5 b#", "1 a# = 6 to 7 b#"],
    ["1 a# = 5 b#", "1 a# = 6 b#"],
    ["1 a# = 2 a#"],
    ["1 a# = 4 to 5 b#", "1 a# = 5.00000000001 to 7 b#"],
    ["1 a# = 1 to 9 b#", "1 a# = 2 to 8 b#", "1 a# = 3 to 4 b#", "1 a# = 1 to 2 b#"],
    ["1 a# = 1 to 9 b#", "1 b# = 1 to 9 c#", "1 a# = 50 to 60 c#", "1 b# = 2 to 3 c#"],
]

rng = random.Random(1)
disputes = [rng.choice(DISPUTES) for _ in range(150_000)]
lines = [line.replace("#", str(at)) for at, dispute in enumerate(disputes) for line in dispute]
assert settle("unrelated disputes", lines) == len(lines) - len(disputes)
