# Reviews

## 2027-01-06, of 339e2f9

**No bug was found.**

### What was tried
- 6,000 generated files (547,175 lines) of every kind of edit, on up to 25 contexts, against a
  brute-force model written for this review. They had tied years, the extreme years and numbers, and
  all three line endings. Every answer, refusal, chain, matrix and exit code was right.
- Odd text: an empty file, byte-order marks, UTF-16, tabs, no-break spaces, NUL, leading zeros, a cut
  last line, and malformed dates and renumberings. Each was read rightly, or refused with exit code 2.
- A link, a pipe, a folder, a file name that isn't UTF-8, closed or full streams, and the program
  piped into itself.
- README.md's library example, in a new project with a copy of src/strata.
- The time of 31 shapes of site with 10,000 contexts, and 16 of them with 100,000. These included
  joining two trenches, renumbering every context, and withdrawing and remaking every record.
  At 100,000, the three that revised dates were stopped at 120 s (question 1), and three whose dates came
  last, each tighter than the one before, took 64 to 78 s, as README.md warns. The rest took under 6 s.

### For the owner to decide
README.md or NOTES.md names each of these gaps, so they aren't counted as bugs.

1. **Is revising the dates of a large site quick enough?** This file moves every date a few years
   later, on a site with a tenth of its contexts dated:

       awk -v n=30000 'BEGIN {
         for (i = 0; i < n; i += 10) { print "date", i, "from", -i; print "date", i, "by", 5 - i }
         for (i = 1; i < n; i++) for (s = 1; s <= 3 && s <= i; s++) print i, "before", i - s
         for (i = 0; i < n; i += 10) {
           print "withdraw date", i, "from", -i; print "withdraw date", i, "by", 5 - i
           print "date", i, "from", 6 - i; print "date", i, "by", 8 - i
         }
       }'

   | Contexts | Without the revisions | With them |
   |-|-|-|
   | 10,000 | 0.05 s | 4 s |
   | 30,000 | 0.2 s | 66 s |
   | 100,000 | 1.4 s | stopped at 300 s |

   That's within ten seconds at the size that the tickets ask for. But a file keeps its corrections,
   so every later run pays again. Questions slow down too: on 10,000 contexts, `ask date` for each
   took 0.3 s, and 18 s once the dates had all been withdrawn.

2. **Should the lines after a refused renumbering still be applied?** They are, as after any refusal.
   But a later line may count on the old number being free, and then two different contexts are joined:

       1 before 2
       3 before 4
       renumber 1 to 2
       renumber 3 to 1

   Line 3 is refused, with exit code 1. Line 4 then joins 3 to the 1 that's still there, with no message
   of its own, and the matrix has both `2 after 1` and `4 after 1`. This goes with the open question
   in NOTES.md, since the ticket doesn't expect line 3 to be refused.
