# Notes

## Open questions about the spec
None.

## Rules that must always hold
1. A shipment is never released if any clock error and handover times within the stated bounds could put it over a budget.
2. A shipment is held only when the worst case really is over a budget. The worst case judges each second of a handover's window alone, as it does with drifting clocks.
3. What was really spent is never below the least or above the most that's reported.
4. Loggers that ran side by side never charge a budget twice for the same minutes.
5. An excursion that one logger saw while it may have been aboard is never excused by another logger or by `ambient`, even if the log begins or ends in it. No temperature outside the allowed range is free.
6. A logger neither covers nor charges time when it can't be aboard. Outside its leg, its log bears only on which bands a gap is charged to.
7. A gap is never assumed safe, even one that might only be hiding at a handover. It's in the total and the report, and the worst case charges it to every band that `ambient` doesn't spare. Sparing is all that `ambient` does, so it never raises a most or changes a least. It never spares a band that the report shows for a log, or one between that band and the allowed range, and it never spares them all. (A product that's allowed every temperature has no band to charge.)
8. Doubtful input gets no verdict. That's a file that is missing, ambiguous or visibly damaged, or a log that's an exact copy of another, can't be from this trip or from its logger's leg, or has more or fewer readings than are listed for it. "Visibly" leaves out only damage that nothing in the input could show.

## Other rules that a user would notice
- A hold has its line on how gaps are charged whenever the trip may have a gap, even if `ambient` spares every band that it's held for.
- A leg or a window includes its first second and not its last, so a logger that left at 08:30 and one that joined at 08:30 leave no gap and share no second.
- Only `replaces` makes a swap. Two loggers that just give the same window may both be off the shipment in it.
- A gap is called "gap with no logger aboard", ahead of its other names, if at any second of it no logger or swapping pair is surely aboard. "After" and "before" name both loggers of a pair that covers the neighboring second, each once, in the order of the table of loggers.
- The table of handovers has a row for each joining, by `replaces` too, and each leaving that's given, in the order of the table of loggers, joining first.
- Identical logs are named in the order of the command line, and only if the files have no other fault.
- Two columns have the same name even if they differ in case or in the spaces around them. Any number of names may be blank, and whitespace of any kind is blank, such as tabs or no-break spaces.
- `readings` is written as an integer, so `null`, `"5"` and `5.0` are refused. A log with another number is refused with both numbers, even if it also lies outside the trip or has fewer than two. One with fewer than two gets neither number if the shipment file begins with a byte-order mark, or is too malformed for the number to be read.
- A length of time is refused if it uses `ns`, or has a digit that could stand for less than a microsecond.
- A hold counts the time beyond a log's end that's out of range under "Readings". Where some clock error puts any of it inside the trip while that logger may be aboard, a line under the table of loggers says so, in that table's order, with a log's beginning before its end. The line says "when it joined" if the earliest joining is after departure, and "until it left" if the latest leaving is before arrival.
