#!/usr/bin/env python3
"""Reads what the built program, $PROGRAM, prints about random worlds, as a doubting author would.

It shares no code with the program. Each quotation is compared with the file, each sum is done
again, and each verdict is compared with Bellman-Ford on exact fractions. The worlds have hundreds
of measures, and most are large enough for the program to drop statements and read them again.

Give it two numbers to try another range of seeds.
"""
import math
import os
import random
import re
import subprocess
import sys
from collections import Counter, defaultdict, deque, namedtuple
from fractions import Fraction

Said = namedtuple("Said", "left right low high text")
SENTENCE = r"1 (\w+ ell) is (exactly|at most|at least) (?:(.*) = )?(\S+) (\w+ ell)"
CHAIN = r"(?:  line .*\n    so .*\n)+(?:  Together, .*\n)?"
FIT = r"  It would fit as: (\d+) (\w+ ell) = (\S+)(?: to (\S+))? (\w+ ell)\n"
BLOCK = rf"Set aside line (\d+):\n({CHAIN})  That's impossible\.\n{FIT}\n"


def written(rng, value):
    """The value in any of the forms that can hold it."""
    whole, part = divmod(value, 1)
    forms = [f"{value}", f"{3 * value.numerator}/{3 * value.denominator}"]
    if part:
        forms.append(f"{whole} {part}")
    if part and 10**40 % value.denominator == 0:
        forms.append(f"{whole}.{int(part * 10**40):040}".rstrip("0"))
    return rng.choice(forms)


def random_world(rng):
    """Returns the file's lines, and its statements by line number."""
    families, count = rng.choice([1, 3, 4]), rng.choice([20, 100])
    sizes = [rng.randint(1, rng.choice([9, 999])) for _ in range(count * families + 20)]
    grain = Fraction(1, rng.choice([8, 10**7, 10**30]))
    exact_share, padding = rng.choice([0, 0.1, 0.6, 0.95]), rng.choice([0, 1500, 1500, 1500])
    total = 5 * count * families + 1000
    slips = set(rng.choice([[], [], [total - 1], rng.sample(range(total), 6)]))
    bridge = rng.choice([None, total - 2])
    lines, statements = [], {}
    for at in range(total):
        while rng.random() < 0.1:
            lines.append(rng.choice(["", " ", "# 1 m0 ell = 2 m0 ell | Nobody"]))

        # A few measures are first named near the end.
        left = rng.randrange(len(sizes) if at > total - 30 else count * families)
        right = rng.randrange(count) * families + (left + (at == bridge)) % families
        low = high = Fraction(sizes[left], sizes[right])
        if at in slips:
            low = high = low * (1 + grain * rng.choice([1, 30]))
        elif rng.random() >= exact_share:
            low, high = low * (1 - grain * rng.randrange(4)), high * (1 + grain * rng.randrange(4))

        amount = " to ".join(written(rng, end * sizes[right]) for end in sorted({low, high}))
        text = f"{sizes[right]} m{left} ell = {amount} m{right} ell | Ann {at}{'.' * padding}"
        lines.append(text.replace(" ", "  ") if rng.random() < 0.05 else text)
        statements[len(lines)] = Said(f"m{left} ell", f"m{right} ell", low, high, text)
    return lines, statements


def edges_of(statements):
    edges = defaultdict(list)
    for said in statements:
        edges[said.left].append((said.right, said.high))
        edges[said.right].append((said.left, 1 / said.low))
    return edges


def groups_of(edges):
    groups, seen = [], set()
    for first in edges:
        if first not in seen:
            group = [first]
            seen.add(first)
            for measure in group:
                fresh = {end for end, _ in edges[measure]} - seen
                group += fresh
                seen |= fresh
            groups.append(set(group))
    return groups


def upper_bounds(edges, start):
    """The most of each measure that one `start` can be, or None if a loop is impossible."""
    most, parents, waiting = {start: Fraction(1)}, {}, deque([start])
    while waiting:
        measure = waiting.popleft()
        for end, factor in edges[measure]:
            offer = most[measure] * factor
            if end not in most or offer < most[end]:
                ancestor = measure
                while ancestor not in (end, None):
                    ancestor = parents.get(ancestor)
                if ancestor == end:
                    return None
                most[end], parents[end] = offer, measure
                if end not in waiting:
                    waiting.append(end)
    return most


def read_sentence(text):
    start, words, working, amount, end = re.fullmatch(SENTENCE, text).groups()
    assert str(Fraction(amount)) == amount, "it's in lowest terms"
    return start, words, Fraction(amount), end, working


def audit_chain(printed, statements):
    """Returns the lines that it quotes, and what it shows."""
    numbers, steps = [], []
    for number, quoted, text in re.findall(r"  line (\d+): (.*)\n    so (.*)\n", printed):
        said = statements[int(number)]
        assert quoted == said.text
        start, words, amount, end, _ = step = read_sentence(text)
        ways = [(said.left, said.low, said.high, said.right)]
        ways.append((said.right, 1 / said.high, 1 / said.low, said.left))
        assert (words == "exactly") == (said.low == said.high)
        assert (start, amount, end) in [
            (first, low if words == "at least" else high, last) for first, low, high, last in ways
        ]
        assert not steps or steps[-1][3] == start
        numbers.append(int(number))
        steps.append(step)

    product = 1
    for step in steps:
        product *= step[2]
    (words,) = {step[1] for step in steps} - {"exactly"} or {"exactly"}
    shown = (steps[0][0], words, product, steps[-1][3])
    if len(steps) > 1:
        working = " × ".join(str(step[2]) for step in steps)
        assert read_sentence(re.search(r"  Together, (.*)\.\n", printed)[1]) == (*shown, working)
    return numbers, shown


def audit_loop(printed, statements):
    numbers, (start, words, product, end) = audit_chain(printed, statements)
    assert start == end
    assert {"exactly": product != 1, "at most": product < 1, "at least": product > 1}[words]
    return numbers


def run(*arguments):
    done = subprocess.run([os.environ["PROGRAM"], *arguments], capture_output=True)
    assert not done.stderr, done.stderr
    return done.returncode, done.stdout.decode()


def audit_check(statements, groups):
    code, printed = run("check", "world")
    loops = [audit_loop(chain, statements) for chain in re.findall(CHAIN, printed)]
    blamed = [number for loop in loops for number in loop]
    assert len(blamed) == len(set(blamed)) and code == bool(loops)
    verdict = f"{len(loops) or 'No'} contradiction{'s' * (len(loops) > 1)}"
    assert printed.endswith(f"{verdict} in {len(statements):,} statements.\n")

    others = edges_of(said for number, said in statements.items() if number not in blamed)
    assert all(upper_bounds(others, min(group)) for group in groups_of(others))
    listed = [set(line.split(", ")) for line in re.findall(r"^  (m\d.*)$", printed, re.M)]
    assert listed == (groups if len(groups) > 1 else [])
    return "contradictions" if loops else "agreement"


def rounded(amount, places, way):
    while amount * 10**places < 1:
        places += 1
    whole, part = divmod(way(amount * 10**places), 10**places)
    return f"{whole}.{part:0{places}}".rstrip("0").rstrip(".")


def in_decimals(printed, places):
    """What `settle` should print with --places, given what it prints without."""

    def fit(match):
        count, left, low, high, right = match.groups()
        ends = Fraction(low), Fraction(high or low)
        low, high = rounded(ends[0], places, math.floor), rounded(ends[1], places, math.ceil)
        amount = low if low == high else f"{low} to {high}"
        advice = f"  It would fit as: {count} {left} = {amount} {right}\n"
        if (Fraction(low), Fraction(high)) == ends:
            return advice
        return advice + match[0].replace("It would fit as", "Rounded outward from")

    return re.sub(FIT, fit, printed)


def audit_settle(rng, statements, trusted, places):
    """Returns the kept statements. A loop for each other, and their agreeing, show them right."""
    command = ["settle", "world", *(f"--trust={name}" for name in trusted)]
    code, printed = run(*command)
    assert run(*command, f"--places={places}") == (code, in_decimals(printed, places))

    def place(number):
        source = statements[number].text.split("| ")[1].rstrip(".")
        return trusted.index(source) if source in trusted else len(trusted), number

    blocks = re.findall(BLOCK, printed)
    numbers = [int(block[0]) for block in blocks]
    kept = {number: statements[number] for number in statements.keys() - set(numbers)}
    assert numbers == sorted(set(numbers)) and code == bool(numbers)
    assert re.sub(BLOCK, "", printed) == f"Kept {len(kept):,} of {len(statements):,} statements.\n"

    mended = []
    for number, (_, chain, count, left, low, high, right) in zip(numbers, blocks):
        others = audit_loop(chain, statements)
        others.remove(number)
        assert all(other in kept and place(other) < place(number) for other in others)
        said = statements[number]
        assert (count, left, right) == (said.text.split()[0], said.left, said.right) and low != high
        assert all(str(Fraction(end)) == end for end in [low, high or low])
        ends = [Fraction(end) / int(count) for end in [low, high or low]]
        mended.append(Said(left, right, *ends, text=None))

    edges = edges_of(kept.values())
    for said in rng.sample(mended, min(len(mended), 5)):
        assert said.high == upper_bounds(edges, said.left)[said.right]
        assert 1 / said.low == upper_bounds(edges, said.right)[said.left]

    edges = edges_of([*kept.values(), *mended])
    assert all(upper_bounds(edges, min(group)) for group in groups_of(edges))
    return kept


def audit_range(statements, edges, groups, first, second, options=(), set_aside=()):
    code, printed = run("range", "world", first, second, *options)
    (group,) = [group for group in groups if first in group]
    if second not in group:
        expected = f"{first} and {second} are unrelated: no chain of statements links them.\n"
        assert (code, printed) == (0, expected)
        return "unrelated"

    chains, most = re.findall(CHAIN, printed), upper_bounds(edges, first)
    if most is None:
        (loop,) = chains
        assert code == 1 and statements[audit_loop(loop, statements)[0]].left in group
        return "conflicting"

    low, high = 1 / upper_bounds(edges, second)[first], most[second]
    amount = f"{low}" if low == high else f"{low} to {high}"
    assert code == 0 and printed.startswith(f"1 {first} = {amount} {second}")
    linked = ", ".join(f"line {number}" for number, said in set_aside if said.left in group)
    assert re.findall(r"^Set aside: (.*)\.$", printed, re.M) == ([linked] if linked else [])
    shown = [audit_chain(chain, statements)[1] for chain in chains]
    for limit, words, chain in [(low, "at least", shown[0]), (high, "at most", shown[-1])]:
        assert chain in [(first, words, limit, second), (first, "exactly", limit, second)]
    return "exact" if low == high else "range"


outcomes = Counter()
for seed in range(*map(int, sys.argv[1:] or [40])):
    print("seed", seed, flush=True)
    rng = random.Random(seed)
    lines, statements = random_world(rng)
    with open("world", "w", newline=rng.choice(["\n", "\r\n"])) as file:
        file.write("\n".join(lines))

    edges = edges_of(statements.values())
    groups = groups_of(edges)
    outcomes[audit_check(statements, groups)] += 1
    for _ in range(3):
        outcomes[audit_range(statements, edges, groups, *rng.sample(list(edges), 2))] += 1

    trusted = [f"Ann {at}" for at in rng.sample(range(len(statements)), rng.choice([0, 1, 300]))]
    kept = audit_settle(rng, statements, trusted, places=seed % 13)
    outcomes["all kept" if kept == statements else "some set aside"] += 1
    options = [f"--trust={name}" for name in trusted] or ["--settled"]
    set_aside = [(number, said) for number, said in statements.items() if number not in kept]
    pair = rng.sample(sorted(max(groups, key=len)), 2)
    audit_range(kept, edges_of(kept.values()), groups, *pair, options, set_aside)

print(dict(outcomes))
assert len(outcomes) == 8, "each kind of answer was audited"
