# Notes

## Open questions about the spec
None.

## Rules that must always hold
1. No context is ever earlier than itself.
2. A change is refused as a loop only if it would make one, and the refusal gives a real chain of
   records that it contradicts.
3. A refused change leaves everything as it was.
4. Nothing that I recorded is lost or altered until I withdraw it, whatever is hidden, equated or
   separated meanwhile. So a date stays on its own context, even while a tighter one hides it. The one
   exception is that a renumbering changes the number in it.
5. One context is earlier than another just when the records that stand today say so. So after a
   separation, the two are apart, and no order is left that depended on their being equal. Dates
   never create order.
6. The matrix shows every link that can't be inferred from others, and no other link.
7. Each context is in just one deposit of the matrix, with those that it's equated to, and in a row
   below all that's later.
8. An accepted change adds only the contexts that it names, and only a renumbering removes one.
9. No context's from bound is ever greater than its by bound, and a change is refused over dates only
   if it would make one so.
10. Every bound shown is exactly what the records standing now give, and its evidence is made of those
    records.
11. After a renumbering, every record that stood still stands, with the new number for the old one, and
    there are no others.
12. The old number is then in no record and nowhere in the matrix, and every other context is still
    there. Renumbering a context to its own number changes nothing.
13. Two sequences are equal just when they have the same contexts and the same standing records, however
    they came by them.

## Other rules
- A context's number is a whole number. "12a" and "B/12" are refused, and 007 is context 7.
- A year may have leading zeros, and -0 is the year 0. "+350" is a bad line.
- A record that's made twice, dates included, is one record, so one withdrawal removes it.
- Separating two contexts is refused while other equations join them. Withdrawing a single equation is
  always allowed, so a ring of them can be undone.
- A context exists from the first accepted change that names it, and stays when its records are
  withdrawn. So it can still be renumbered then.
- An observation or an equation that already follows from others is still recorded, and stands when
  those are withdrawn.
- Withdrawing something that isn't recorded is refused, even if it follows from other records. So is
  separating two contexts that aren't equated, and withdrawing a date from any context but its own.
- Equating a context with itself is accepted, and changes no order. Separating it from itself is
  refused.
- A chain that explains a refusal or an answer is a shortest one. If several tie, it may be any of
  them, so two equal sequences may give different ones.
- A context that was never named is neither earlier nor later than any other.
- A change that would both make a loop and contradict dates is refused as a loop.
- A malformed line about a date is told the forms of date lines. One that begins with `renumber` is told
  `renumber A to B`, even if only a number is wrong or a space is missing, as in `renumber250 to 205`.
  Any other malformed line is told the other forms.
