# Notes

## Rules that must always hold
1. No author is accused wrongly: a contradiction comes with a loop of statements whose exact product
   shows that they can't all be true.
2. No mismatch is missed, however small: statements that are said to agree can all be true at once.
3. A range is the tightest one: the statements rule out all that's outside it, and nothing inside it.
4. Two measures are called unrelated exactly when no chain of statements links them.
5. A statement means just what was typed: no number is rounded, and no line is silently skipped.
6. A line is accepted or refused alike wherever it stands, in a file of any size, and however it's
   spaced.
7. The statements that are kept in settling can all be true at once. One is set aside only by an exact
   loop of itself and kept statements that come before it in the order of trust.
8. If any or all of the set-aside lines are rewritten as advised, with or without `--places`, those and
   the kept ones have no contradiction.
9. `--places N` changes only the advice. An amount that N places can hold is printed exactly. Any other
   is rounded outward, even where inward is nearer, by less than 1 in its last place, and then the exact
   advice follows.
10. Adding format characters to sources or to a SOURCE never changes which statements are kept.

## Other rules
README.md gives most of the rules, and these are the rest.

### Reading a file
- A file is UTF-8, and its lines end with LF or CR LF. Any other line break inside a line is refused:
  a lone CR, a vertical tab, a form feed or one of Unicode's.
- Every bad line is reported, and a file that has one gets no verdict.
- A file of over 128 KB gets no verdict if it's edited in place during the run, since its passages
  are read again to be quoted.
- The fraction in a mixed number is below 1. There are no signs, exponents or thousands separators.
- A range has two ends, so "more than three miles" can't be entered without choosing an upper one.
- Each word of a name begins with a letter, and may go on with letters, digits, hyphens and
  apostrophes. The apostrophes are ', ’ and ʼ.
- A name with `to` and a digit at the start of a word is refused in any script, as in `to４`.

### Sources
- A source is all that follows a line's first `|`, and a line whose source is blank is refused.
- In a source and in a SOURCE, a run of spaces of any kind is one space, and those at the ends don't
  count. So `ch.2` isn't `ch. 2`.
- In matching a source, letters and decimal digits are those of any script, and an accent or other
  mark is part of its letter. So `Rene` doesn't match `René`, however that's typed.
- A SOURCE isn't an error just because its statements all have a better rank. Only the first bad SOURCE
  is reported, and only if the file has no bad line and both measures are known.

### Answers
- Any valid loop or chain will do, so a loop needn't be the shortest there is. But the output is the
  same on every run, and on any number of cores.
- Contradictions are in the order of their earliest lines, and each is read from that line.
- Unless it's settled, `range` gives no range if a contradiction is linked to both measures by any
  chain, and prints the first that it meets instead. A measure that no statement names is an error, and
  isn't called unrelated.
- The groups of measures are listed only if there are several.
- Notes on plurals come last, in the order that the plurals are first named. Those for one plural go by
  its words, from the left. A note doesn't change the exit code.
- A left amount with equal ends, such as `2 to 2`, is a single value, so the advice keeps it as `2`.
- With `--places`, each end that's less than 1 in the last place gets its own extra places, and is
  rounded there. So with `--places 0`, `1/300 to 1/4` is `0.003 to 0.3`.

### Printing
- A name is printed as it was first spelled.
- In a printed passage, runs of spaces are closed up and control characters are replaced.
- Fractions are printed in lowest terms. A range with a fraction also gets six rounded digits, marked
  "about", unless it's beyond a float's reach.
- Counts have commas, as in `Kept 19,980 of 20,000 statements.` Line numbers and amounts don't.
