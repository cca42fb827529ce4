# harris

This program works out the order in which the parts of an archaeological site were formed, from what
its excavators recorded. It's a library in Stet, with a small command that drives it.

Excavators give a number to each layer, wall or pit that they uncover, and call it a *context*. They
make three kinds of *record* about contexts:

- An *observation* says that one context came before another.
- An *equation* says that two contexts are parts of the same *deposit*, such as one floor that was
  found in two trenches. A context that's equated with no other is a deposit by itself.
- A *date* gives the earliest or the latest year in which a context could have been formed.

From those the program makes a *Harris matrix*, which lists the deposits from the latest to the
earliest, and shows only the links that can't be inferred from others. Any record can be withdrawn
later. A change that would make a context earlier than itself, or that contradicts the dates, is
refused with the chain of records that it contradicts.

## A first example

The command reads a file of edits, with one on each line. This is
[examples/two-trenches.txt](examples/two-trenches.txt):

    # Trench 1: topsoil (1) over a floor (11), over a wall's footing (12).
    11 before 1
    12 before 11
    12 before 1     # This follows from the two above, so it's hidden.

    # Trench 2: topsoil over a pit's fill (21), over a floor (22).
    21 before 1
    22 before 21

    11 = 22         # The two floors are one.
    ask 12 before 21
    21 before 12    # This would make a loop, so it's refused.

Build the command and run it, from the top of the project:

    stet build
    tmp/main examples/two-trenches.txt

It reports the refused line on standard error. Then it prints the answer to the question, and the
matrix:

    harris: line 12 is refused: it contradicts 12 before 11, 11 = 22, 22 before 21
    is 12 before 21? yes: 12 before 11, 11 = 22, 22 before 21
    row 1
      1 after 21
    row 2
      21 after 11
    row 3
      11 = 22 after 12
    row 4
      12

Each line of a row is a deposit and its direct links, so the topsoil, 1, comes directly after the
pit's fill, 21. A link names equated contexts by their lowest number, and sharing a row doesn't make
deposits the same age.

## The command

With no file, the command reads standard input. Words are separated by spaces, and `#` begins a comment.
A line ends with LF, CR LF or CR.

| Line | Meaning |
|-|-|
| `12 before 11` | Observe that 12 is earlier than 11 |
| `11 = 22` | Equate two contexts |
| `separate 11 22` | Make them distinct again. This is refused while other equations join them |
| `withdraw 12 before 11`, `withdraw 11 = 22` | Take back one record, whatever the others imply |
| `ask 12 before 21` | Print whether the lines so far make 12 earlier than 21, and why |
| `context 30` | Add a context that has no links yet |
| `renumber 250 to 205` | Correct a mistyped number, in every record that has it |
| `date 12 from 350`, `date 12 by 410` | 12 was formed in 350 or later, or in 410 or earlier |
| `withdraw date 12 from 350`, or with `by` | Take back one date, from the context that it was put on |
| `ask date 12` | Print the bounds that the lines so far give 12, and why |

It exits with 0 if every edit was applied, and with 1 if some were refused and the rest applied. If
the input can't be read or a line isn't an edit, it applies nothing and exits with 2. It exits with 3
if the output can't be written, or quietly with 141 if a pipe's reader goes away.

### Dates

A year is digits, after a minus sign for BC, from -9999999 to 9999999. A context may have many dates.
Its *from* bound is the greatest `from` year on itself, on a context that's equated with it or on an
earlier one. Its *by* bound is the least `by` year on itself, on an equated one or on a later one.
Dates never create order.

A deposit's line ends with any bounds that it has, as in `11 = 22 after 12 (from 350, by 410)`.
`ask date 11` prints a line for each, with the nearest date that sets it, or `when is 11? unknown`:

    when is 11? from 350: date 12 from 350, 12 before 11
    when is 11? by 410: 11 = 22, 22 before 21, date 21 by 410

A date, an observation or an equation is refused if it would put a from bound above a by bound:

    harris: line 5 is refused: it contradicts date 4 from 1200, 4 before 3, 2 before 1, date 1 by 1100

### Renumbering

`renumber 250 to 205` makes every observation, equation and date on 250 name 205 instead, hidden ones
included. If 205 is in use, it keeps its own records too. Records that become the same are one, and an
equation between the two becomes `205 = 205`. Afterwards 250 is as though it had never been named.

It's refused if there's no context 250. Otherwise it's refused just when `250 = 205` would be, and in
the same words, since it would make a loop or put a from bound above a by bound. Withdraw the record
that's wrong, and renumber then:

    harris: line 5 is refused: it contradicts 250 before 204, 204 before 205

**Mend the first refusal before you trust the matrix.** A refused line changes nothing, and later lines
apply as though it weren't there. So one that counts on a refused renumbering can join two different
contexts, with no message of its own:

    1 before 2
    3 before 4
    renumber 1 to 2   # Refused, so 1 is still there.
    renumber 3 to 1   # Accepted, and joins 3 to that 1.

## The library

The library is the folder src/strata, which does no input or output. Copy it into your src, and start
from [sequence.stet](src/strata/sequence.stet).

```stet
import ./strata/dates { formed_from }
import ./strata/facts { observation }
import ./strata/matrix
import ./strata/sequence { Sequence }

fn main() {
  var site = Sequence.new()
  site.observe(12, 11)
  site.observe(22, 21)
  site.equate(11, 22)
  Console.print("{site.is_earlier(12, 21)}")  // true

  site.observe(21, 12) catch refusal {
    if refusal is :contradicts(chain) { Console.print("it contradicts {chain.size} records") }
  }

  site.add_date(formed_from(12, 350))
  if site.ask_bound(21, :from) is some(bound) { Console.print("{bound.date.year}") }  // 350

  site.separate(11, 22)
  Console.print("{site.is_earlier(12, 21)}")  // false

  site.renumber(22, 32)
  site.withdraw(observation(32, 21))
  for deposit in matrix.of(site) { Console.print("{deposit.contexts} after {deposit.directly_after}") }
}
```

`bound` gives the same answers as `ask_bound`, and works on a sequence that can't be changed. A
sequence's `contexts` and `dates` are Sets that you can read. Its `facts` hold the observations and
equations: `facts.has` looks for one, and `facts.leaving` lists those that lead up or down from a
context.

Two sequences are `==` just when they have the same contexts and the same standing records, so a copy
serves to check for unsaved changes. Their `facts` compare in the same way. A hidden record counts, and
so does a context with no records. `1 = 2` and `2 = 1` are the same record.

## What's proved

`stet prove --thorough` proves that these rules hold for every sequence, and for every call that returns.
[chains.stet](src/strata/chains.stet) defines "earlier" and "equated" for the proofs,
[dating.stet](src/strata/dating.stet) defines bounds and their evidence, and
[renumbering.stet](src/strata/renumbering.stet) defines what a renumbering does to records.

These are proved of changes and questions, in [sequence.stet](src/strata/sequence.stet):

- No context is ever earlier than itself.
- `A before B` is refused as a loop just when B is already earlier than A, is equated with it, or is A
  itself. `A = B` is refused as a loop just when one of them is already earlier than the other. The
  refusal holds an unbroken chain of standing records that shows it.
- No context's from bound is ever greater than its by bound. Apart from loops, a date, an observation
  or an equation is refused just when it would make one so. The refusal holds the bounds that it
  contradicts, with their evidence.
- A separation is accepted just when the two contexts are equated, and wouldn't be without their own
  equation. After it they aren't equated, directly or through others. A refusal either says that they
  aren't equated, or holds a chain of other equations that joins them.
- A withdrawal is refused just when its record doesn't stand.
- A renumbering is refused just when the old number isn't a context, or the renumbered records would
  make a loop or put a from bound above a by bound. A refusal over a loop or over bounds holds the
  evidence against equating the two contexts.
- A refused change leaves every context and record exactly as it was, and so does `ask_bound`, or
  renumbering a context to its own number.
- After a context is given a different number, every record that stood still stands, with the new
  number for the old one, and there are no others. The old number is in no record and is no longer a
  context. The new one is a context, and no other comes or goes.
- Apart from renumbering, an accepted change adds or removes the record that it names, and no other.
  It adds only the contexts that it names, loses no context, and moves no date.
- `is_earlier`, `why_earlier` and `are_equated` say yes just when a chain of the records that stand
  says so. So no order outlives the observation or the equation that it depended on.
- Where a refusal or `why_earlier` gives a chain, no shorter one shows the same. There may be other
  chains, so withdrawing one of its records doesn't always change the outcome.
- `bound` and `ask_bound` give exactly the bound that the standing records give, or none if they give
  none, whatever was withdrawn before. The evidence is a standing date and an unbroken chain of standing
  records, and no date that gives the same bound has a shorter chain.
- Two sequences are equal just when they have the same contexts and the same standing records. Their
  `facts` are equal just when they hold the same observations and equations.

These are proved of the matrix that `matrix.of` returns, in [matrix.stet](src/strata/matrix.stet):

- Each context is in just one deposit, with those that it's equated to and no others.
- A deposit is in row 1 if nothing is later, and otherwise one row below the lowest deposit that's
  later. Deposits are listed by row, and then by their lowest numbers.
- Two deposits are linked just when one is earlier than the other with nothing between them, and
  each link is listed once.
- Following those links gives exactly the order of any two contexts, so hiding a link loses nothing.
- Each deposit's bounds are exactly those of every context in it. Dates change no row or link.

This is proved of the command, in [main.stet](src/main.stet):

- Once a line has been read as an edit, it's accepted or refused by the rules above, and changes
  records and contexts just as they say. The answers, reasons and matrix that the command prints are
  only tested.

The proofs rely on the claims of Stet's standard library and its graph package.

## What's only tested

`stet test --thorough --scripts` tests the following, none of which is proved.

- Calls end, and without a panic. A few assumptions are checked as the code runs, such as that the
  matrix has no loop and that no number overflows. Scripts try up to 100,000 contexts.
- A refused change doesn't alter which chain a later answer gives where several tie, and `bound` and
  `ask_bound` pick the same one. Both are tested on generated edits.
- The command reads each line rightly, takes the lines in turn, and gives the right output and exit
  code. It's run on generated files, and its answers, refusals and matrix are compared in full with
  what the library returns for the same calls. Input or output that fails has only fixed examples.
- The library agrees with a slow model after every step of generated edits, and so does its matrix on
  sequences of up to 170 contexts. That checks the proofs' definitions against a second reading of the
  spec.

## Speed and known limits

A site of 10,000 contexts takes about 0.1 s, and one of 100,000 takes 1 to 2 s, if it's recorded in the
order of digging with three observations for each context and dates on a tenth of them. All times here
are from one machine, where they varied by up to twice.

Speed is only tested. The scripts in test/ allow ten seconds for a dated site of 10,000 contexts in
several orders, even with many dates or renumberings, and for revising every date of a site of 30,000.
After corrections, they allow two seconds for a question or a refusal about the date of each of 10,000
contexts, where the chains are short. Nothing times `ask A before B`.

These are the known limits:

- The command holds all its answers in memory until the end. On 30,000 contexts with one date at the
  bottom, asking every context's date printed 3 GB, and needed as much memory.
- Separating and remaking every equation of a long chain is slow. It took about 5 s for 10,000.
- The order of a very large file matters, since an edit is quickest at the top or the bottom of what's
  known. With 100,000 contexts, a file took up to 5 s shuffled, and a dated one up to 40 s with its
  lines sorted as text.
- Dates are slowest when they come last and each is tighter than the one before. With 100,000 contexts
  that took 8 s, or 25 to 45 s with twenty dates on each side of a dated context.
- The matrix's time grows with the square of the size. A million contexts took one to two minutes.
- Any one question or edit may go through the whole sequence, which took up to 20 ms on 30,000 contexts.
- Finding a bound is slower after a withdrawal or a long run of ever tighter dates, and took up to 3 ms
  on 10,000 contexts. The command and `ask_bound` recover after a few searches, but `bound` may take
  that long on every call. So use `ask_bound` for many questions.

## Where things are

| Place | What it holds |
|-|-|
| src/main.stet, edits.stet and wording.stet | The command, which reads lines and words the output |
| src/tests | Its tests by subject, and on generated files |
| src/strata/sequence.stet and matrix.stet | The library's changes and questions, and the matrix |
| src/strata/levels.stet, limits.stet and date_index.stet | What a sequence keeps beside its records, to save searching |
| src/strata/tuning.stet | The choices for limits.stet that only affect speed |
| src/strata/*.tests | The library's tests, with the slow model in model.tests |
| src/strata/proofs | Lemmas, which never run |
| proofs | What `stet prove` saves of its long searches |
| test | Scripts that run the built command |
