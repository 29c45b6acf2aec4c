# Reviews

## 2027-01-08, a second look
One small bug, in `--trust`. No panic, and no wrong arithmetic. The code hasn't changed since the review
below, so its bug in speed is still open.

### Bug: a zero-width space takes a source's trust away, with no warning
Text that's pasted from a web page can carry one (U+200B). Here it's just before `Ann` in line 2:

    printf '1 crown = 6 shilling | Bo\n' > world
    printf '1 crown = 5 shilling | \342\200\213Ann, ch. 2\n' >> world
    printf '1 mile = 8 furlong | Ann, ch. 3\n' >> world
    tmp/main range world crown shilling --trust Ann

**Right:** `1 crown = 5 shilling`, with line 1 set aside, or else a refusal of line 2. NOTES.md says that
spaces "of any kind" at the ends of a source don't count. The program takes this character for a space
elsewhere, as it refuses a source that has nothing else.

**Seen:** `1 crown = 6 shilling` and `Set aside: line 2.`, with exit code 0. `settle --trust Ann` tells
Ann to change her 5 to Bo's 6, and quotes a source that looks just like `Ann, ch. 2`. Line 3 matches, so
there's no error about the SOURCE. The source `spelling` loses its rank in the same way if one follows it.

U+2060, U+FEFF, a direction mark (U+200E) and a soft hyphen do the same, though the last two aren't
spaces. A no-break or ideographic space works as it should.

### For the owner to decide
Each was tried.
- **`settle` takes quadratic time on many unrelated disputes**, which README.md doesn't list. With two
  statements in each, 20,000 statements take 1.3 s, 100,000 take 35 s and 200,000 take 148 s. That last
  file takes 0.2 s to `check`, and 9 s to settle if it's cut into 100 files. I don't count it as a bug,
  since you've let such costs stay when they're far beyond an editor's world.

      awk 'BEGIN { for (i = 0; i < 100000; i++) {
        printf "1 crown%d = 4 to 5 penny%d | Ann\n", i, i
        printf "1 crown%d = 6 to 7 penny%d | Bo\n", i, i
      } }'

- **A signed `spelling` line has no rank.** After `1 league = 3 miles` and `1 league = 4 mile`, the line
  `1 miles = 1 mile | spelling (Ed)` is the one that's set aside. The advice is `1 miles = 4/3 mile`, and
  both authors are kept. The ticket did ask for a source that's just `spelling`.
- **`--trust "Ann, ch. 1"` also trusts `Ann, ch. 1.5`**, much as `Ann` does `Ann-Marie`.
- **A point between thousands is read as a decimal point.** `1.000 penny` agrees with `1 penny`, whereas
  `1,000` is refused. README.md doesn't warn of it.
- **Joining files with `cat` can give a puzzling error.** If the second begins with a byte order mark and
  a comment, that line is refused for lacking a source, and looks fine in an editor.

### What was tried
- 8,000 worlds of 15 to 1,000 measures, as webs, hubs, grids, bands and small families, full of ties and
  near misses, with ratios around 2^32 and 2^1024. Each went through all three commands, and then again
  with any advice pasted in, which always agreed. These looked for panics and wrong exit codes, and had
  no separate model. Three with thousands of slips were stopped after 20 s of settling, and not pursued.
- 400 worlds of 30,000 to 150,000 statements, built from known sizes, with late slips, late links between
  groups and several spellings of each name. Verdicts, counts, quotations and line numbers were right,
  and each range held the true ratio.
- 800,000 generated and damaged lines, against a separate grammar for which are refused.
- Every Unicode character outside ASCII in a name. Those that are accepted come back unchanged in the
  advice, and match their other cases and accent forms, but for the Turkish `ı`.
- About 30 odd command lines and files, including UTF-16 and a closed or partly read standard input.
- The times of about 250 worlds: calculator decimals, pasted advice, exact chains with long products,
  loose ranges across tight chains, and many small families. On those of 20,000 statements, `check` and
  plain `range` took about a second at most. The bug below also shows when half of the statements are
  exact: with 10,000 measures and 20 slips, a grid took 12 s to settle, and a band over 20 s.

## 2027-01-08, after `settle --places`
One bug, in speed. No wrong answer and no panic.

### Bug: `settle` takes minutes on ranges that all agree
Each measure is compared with a few just before it, by ranges of about three digits, such as
`100 m2 = 254 to 255 m1 | Ann`. There's no slip. This writes 20,000 such statements (676 KB):

    import random
    random.seed(1)
    n = 10000
    size = [random.randint(1000, 9999) for _ in range(n)]
    pairs = [(a, a - 1) for a in range(1, n)]
    while len(pairs) < 20000:
        a = random.randrange(4, n)
        pairs.append((a, a - random.randint(2, 4)))
    for a, b in pairs:
        x = 100 * size[a] // size[b]
        print(f"100 m{a} = {x} to {x + 1} m{b} | Ann")

**Right:** `Kept 20,000 of 20,000 statements.` within seconds. `check` shows that they all agree in
0.06 s. README.md says that just two kinds of world take over ten seconds to settle at this size, and
this is neither: its ranges are wider than one part in 1,000, and nothing is set aside.

**Seen:** that line, after **100 s**. `range FILE m1 m2 --settled` takes **109 s**, against 0.08 s for the
same answer without the option. Worlds like it took 50 to 130 s with their lines shuffled or with 20
slips (timed three at once), so it isn't just one unlucky order.

The ticket for `settle` (commit 4b6d123) asked for under ten seconds with 20,000 statements about
2,000 measures. With `n = 2000` the world above takes 6 s. But this one, where each link of a chain is
stated ten times, takes **17 s**, against 0.04 s for `check`:

    import random
    random.seed(1)
    size = [random.randint(1000, 9999) for _ in range(2000)]
    for slack in range(10, 0, -1):
        for a in range(1, 2000):
            x = 1000 * size[a] // size[a - 1]
            low, high = x - random.randrange(slack), x + 1 + random.randrange(slack)
            print(f"1000 m{a} = {low} to {high} m{a - 1} | Ann")

### For the owner to decide
These follow README.md or NOTES.md, but could hurt a user. Each was tried.
- **`--places` can make an exact amount look like a choice.** If a rod is exactly 3/2 chain,
  `--places 0` advises `1 rod = 1 to 2 chain`, even to the author who was set aside for writing 2. The
  output doesn't say that the ends were rounded, and an author who picks one is in conflict again.
- **`--trust Ann` also trusts `Ann-Marie`**, and `Ann's`. An earlier line of Ann-Marie's then sets Ann's
  own aside, with no warning.
- **A second name for a measure hides a conflict**, with exit code 0 and no note: `feet` and `foot`,
  `half-mark` and `half mark`, `2 hundred rod` and `300 rod`, or the Turkish `Işık` and `ışık`. You've
  accepted these before, but README.md says "in any case", and doesn't give the Turkish exception.
- **A statement that's run on to a comment is lost** without a word, as when `cat` joins a file that
  ends in a comment with no line break. You've accepted this too.
- **The slow world with slips in a long chain** is given as 12 s. One with 2,000 measures took 17 s and
  900 MB of memory.

### What was tried
- 27,000 small random worlds, against a separate model on exact fractions: `check`, `range`, `settle`,
  `--trust` and `--places`. They had ties, near misses down to one part in 10^90, terms around 2^32,
  2^64 and 10^308, ranges on the left, measures compared with themselves, and up to 20 groups.
- 2,200 more, padded to as much as 6 MB, with line ends at the edges of the 128 KB pieces, tabs, CR LF
  and byte order marks. Also 150 new seeds of test/audit.py.
- About 100 odd names, numbers, sources and options, an empty file, the same file twice, and the
  program's output as its input.
- A large file through a link, a pipe and standard input, and one that was cut short, added to,
  overwritten or replaced during a run. Also a full or closed output.
- The times of about 100 worlds of 20,000 statements, in five shapes and seven kinds of amount.
