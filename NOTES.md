# Notes

## Open questions about the spec
- **Can a range be open?** Here a range has two ends, both above zero and both included. "More than
  three miles" can't be entered without choosing an upper end.
- **Is every impossible loop wanted?** One slip can spoil exponentially many. Here the loops that are
  printed share no statement, so each needs a mend of its own, and the statements outside them agree.
- **What's the range between measures whose statements conflict?** A contradiction implies anything,
  so here none is given if one is linked to both measures by any chain. It's printed instead.
- **Is a measure that no statement names "unrelated"?** Here it's an error, as it's likely a typo.
- **Should names that only look alike be one measure?** Here they're two, and get no note, so a
  conflict between them is missed: `m2` and `m²`, `mile` with a Cyrillic `і`, an ʻokina in place of an
  apostrophe, or the Turkish `ılık` and `Ilık`. Joining them could accuse an author who meant two.
- **How large can a world be?** README.md lists four shapes that take quadratic time. Each needs tens
  of thousands of slips, steps or digits before that shows, so here they're left as they are.

## Rules that must always hold
1. No author is accused wrongly: a contradiction comes with a loop of statements whose exact product
   shows that they can't all be true.
2. No mismatch is missed, however small: statements that are said to agree can all be true at once.
3. A range is the tightest one: the statements rule out all that's outside it, and nothing inside it.
4. Two measures are called unrelated exactly when no chain of statements links them.
5. A statement means just what was typed: no number is rounded, and no line is silently skipped.
6. A line is accepted or refused alike wherever it stands, in a file of any size, and however it's
   spaced.

## Other rules
- Every bad line is reported, and a file that has one gets no verdict. A statement needs a source,
  and spaces of any kind aren't one.
- A file of over 128 KB gets no verdict if it's edited in place during the run, since its passages
  are read again to be quoted.
- The output doesn't depend on the number of cores.
- A file is UTF-8, and its lines end with LF or CR LF. Any other line break inside a line is refused:
  a lone CR, a vertical tab, a form feed or one of Unicode's.
- Each word of a name begins with a letter, and may go on with letters, digits, hyphens and
  apostrophes. Spacing and the form of an accent or apostrophe (', ’ or ʼ) don't matter. A name is
  printed as it was first spelled.
- A word that begins with `to` and a digit is refused whatever the digit's script, as in `to４`.
- The fraction in a mixed number is below 1. There are no signs, exponents or thousands separators.
- Notes on plurals come last, in the order that the plurals are first named. Those for one plural go by
  its words, from the left. A note doesn't change the exit code.
- Contradictions are in the order of their earliest lines, and each is read from that line. A loop
  needn't be the shortest there is. `range` prints only the first that it meets.
- The groups of measures are listed only if there are several.
- Fractions are printed in lowest terms. A range with a fraction also gets six rounded digits, marked
  "about", unless it's beyond a float's reach.
- In a printed passage, runs of spaces are closed up and control characters are replaced.
