# Notes

## Rules that must always hold
1. No context is ever earlier than itself, and its from bound is never greater than its by bound.
2. A change is refused as a loop, or over dates, only if it would break rule 1 in that way. The refusal
   gives a real chain of records that it contradicts.
3. A refused change leaves everything as it was. It alters no later answer, not even the choice among
   tied chains.
4. No record is lost or altered until it's withdrawn, whatever is hidden, equated or separated
   meanwhile. So a date stays on its own context, even while a tighter one hides it. No context is lost
   either, and a change adds only the contexts that it names. The one exception is that a renumbering
   puts the new number for the old one, in every record and in the matrix, and changes nothing else.
5. One context is earlier than another just when the records that stand today say so. So after a
   separation, the two are apart, and no order is left that depended on their being equal. Dates
   never create order.
6. Every bound shown is exactly what the records standing now give, and its evidence is made of those
   records.
7. The matrix shows every link that can't be inferred from others, and no other link.
8. Each context is in just one deposit of the matrix, with those that it's equated to, and in a row
   below all that's later.
9. Two sequences are equal just when they have the same contexts and the same standing records, however
   they came by them.

## Other rules
- A context's number is a whole number. "12a" and "B/12" are refused, and 007 is context 7.
- A year may have leading zeros, and -0 is the year 0. "+350" is a bad line.
- A record that's made twice, dates included, is one record, so one withdrawal removes it.
- Equating a context with itself is accepted, and changes no order. Separating it from itself is
  refused.
- If several chains tie for the shortest, an answer or a refusal may give any of them, so two equal
  sequences may give different ones.
- A context that was never named is neither earlier nor later than any other.
- A change that would both make a loop and contradict dates is refused as a loop.
- A malformed line about a date is told the forms of date lines. One that begins with `renumber` is told
  `renumber A to B`, even if only a number is wrong or a space is missing, as in `renumber250 to 205`.
  Any other malformed line is told the other forms.
