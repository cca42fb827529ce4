# Reviews

## 2027-01-06, of 339e2f9

**No bug was found.**

### What was tried
- 6,000 generated files (547,175 lines) of every kind of edit, on up to 25 contexts, against a
  brute-force model written for this review. They had tied years, the extreme years and numbers, and
  all three line endings. Every answer, refusal, chain, matrix and exit code was right.
- Odd text: an empty file, byte-order marks, UTF-16, tabs, no-break spaces, NUL, leading zeros, a cut
  last line, and malformed dates and renumberings. Each was read rightly, or refused with exit code 2.
- A link, a pipe, a folder, a file name that isn't UTF-8, closed or full streams, and the program
  piped into itself.
- README.md's library example, in a new project with a copy of src/strata.
- The time of 31 shapes of site with 10,000 contexts, and 16 of them with 100,000. These included
  joining two trenches, renumbering every context, and withdrawing and remaking every record.
  At 100,000, the three that revised dates were stopped at 120 s (question 1), and three whose dates came
  last, each tighter than the one before, took 64 to 78 s, as README.md warns. The rest took under 6 s.

### For the owner to decide
README.md or NOTES.md names each of these gaps, so they aren't counted as bugs.

1. **Is revising the dates of a large site quick enough?** This file moves every date a few years
   later, on a site with a tenth of its contexts dated:

       awk -v n=30000 'BEGIN {
         for (i = 0; i < n; i += 10) { print "date", i, "from", -i; print "date", i, "by", 5 - i }
         for (i = 1; i < n; i++) for (s = 1; s <= 3 && s <= i; s++) print i, "before", i - s
         for (i = 0; i < n; i += 10) {
           print "withdraw date", i, "from", -i; print "withdraw date", i, "by", 5 - i
           print "date", i, "from", 6 - i; print "date", i, "by", 8 - i
         }
       }'

   | Contexts | Without the revisions | With them |
   |-|-|-|
   | 10,000 | 0.05 s | 4 s |
   | 30,000 | 0.2 s | 66 s |
   | 100,000 | 1.4 s | stopped at 300 s |

   That's within ten seconds at the size that the tickets ask for. But a file keeps its corrections,
   so every later run pays again. Questions slow down too: on 10,000 contexts, `ask date` for each
   took 0.3 s, and 18 s once the dates had all been withdrawn.

2. **Should the lines after a refused renumbering still be applied?** They are, as after any refusal.
   But a later line may count on the old number being free, and then two different contexts are joined:

       1 before 2
       3 before 4
       renumber 1 to 2
       renumber 3 to 1

   Line 3 is refused, with exit code 1. Line 4 then joins 3 to the 1 that's still there, with no message
   of its own, and the matrix has both `2 after 1` and `4 after 1`. This goes with the open question
   in NOTES.md, since the ticket doesn't expect line 3 to be refused.

## 2027-01-06, of 7ddbfe9

This one looked where the review above didn't. **It found one minor bug, of speed,** and no wrong
answer, lost record or panic.

### Bug: 10,000 contexts take over ten seconds if the dated ones have many dates
**Input.** Each context has three observations. A tenth are dated, with `k` from dates and `k` by dates
each. The dates come last, and each is tighter than the one before. Nothing is withdrawn or refused.

    awk -v n=10000 -v k=20 'BEGIN {
      for (i = 1; i < n; i++) for (s = 1; s <= 3 && s <= i; s++) print i, "before", i - s
      for (i = n - 10; i >= 0; i -= 10) for (j = k; j > 0; j--) print "date", i, "from", 1900 - i * k / 10 - j
      for (i = 0; i < n; i += 10) for (j = k; j > 0; j--) print "date", i, "by", 1900 - i * k / 10 + j
    }' | tmp/main

**The right answer** is the matrix in under ten seconds. The ticket on dates (550e37e) asks that of such
a site "whether its dates come first or last", and says that a context may have many dates. README.md
gives the same limit, and "up to 3 s" for this very order.

**What it did.** It printed the same matrix in either order, but took this long:

| `k` | Dates first | Dates last |
|-|-|-|
| 1, as in test/dates.sh | 0.05 s | 1.1 s |
| 10 | 0.05 s | 12 s |
| 20 | 0.08 s | 25 s |

It's minor because it needs thousands of different years, in a bad order. With ten `from` dates on each
dated context and no `by` dates, a list in the order of the years took 3 s, and a shuffled one 0.05 s.

### What else was tried
- Whether files without the newer lines print what they did, as fast, against builds from before dates
  (6d32591) and before renumbering (96e79f0). Output, messages and exit codes were the same on 300
  generated files of up to 500 contexts, and on 7 of 100,000. Those 7 took the same time, within 15%.
- 33 shapes of site, with 10,000 contexts and with 100,000. They included thousands of equated test pits,
  trenches of unequal depth, grids, wide floors, a file given twice, and numbers that might hash badly.
  At 10,000, all took under 3 s but two that ask 10,000 questions. At 100,000, 26 took under 4 s. The
  slow ones were those two, two with finds in the order of their years, and the first three of question 1.
- A file of 100,000 lines with a comment of 50 MB, in each line ending. Input that arrives a byte at a
  time, non-blocking pipes, a slow reader, and ten forms of command line. All were handled rightly.
- Text that's nearly an edit, such as `350 BC`, `1,200`, `1=2`, `1 = 2 = 3` and `12 before #11`, and two
  files joined with their byte-order marks. Each was a bad line, with exit code 2.
- The library in a new project. It's proved there without this project's proofs/. A copy of a sequence
  is untouched by edits to the original, and can be put back as an undo.

### For the owner to decide
1. **Are these quick enough?** README.md warns of each kind of cost, so they aren't counted as bugs.

   | File | 10,000 contexts | 100,000 contexts |
   |-|-|-|
   | Every context is dated, and then renumbered (README.md's 5 s is for a tenth dated) | 1.5 s | 245 s |
   | A tenth are dated, and the file's lines are sorted as text | 0.5 s | 137 s |
   | Test pits are equated each with the next, and every equation is separated and made again | 0.3 s | 74 s |
   | One mistyped `from` date at the bottom is withdrawn, and then every context's date is asked | 8 to 12 s | stopped at 60 s |

   Without that one slip, the last file takes 0.07 s on 10,000 contexts, and prints the same.

2. **Should answers be printed as they're found?** They're all held until the end. On 30,000 contexts
   with one date at the bottom, asking every context's date printed 3 GB, and needed as much memory.

3. **Should two sequences with the same records be `==`?** Nothing promises it, but a caller can write it.
   After `saved = site`, adding a tighter date and withdrawing it leaves `site == saved` false, though
   their matrices are equal. So a caller who checks for unsaved changes that way sees one that isn't there.
