# Reviews

## 2027-01-06, at f55f11e

**No bug was found.**

### What was tried, on the built program

- 8,000 drawn shipments, against a new second-by-second model. They had up to four loggers, legs, swaps, silences, and readings and `ambient` on each band's edges. The verdicts, refusals, leasts, mosts, reasons for a hold and the history's times all agreed.
- Malformed and extreme `ambient`, temperatures, times and lengths of time, and control characters in names.
- Logs with byte-order marks, odd line ends, stray quotes, decimal commas, extra columns, or the same content twice.
- Links, pipes, a log given twice or left out, a full or closed output, and the report piped back in.
- A million noisy readings with five bands took 6 s, and a chain of 2,000 swaps 1 s. A million readings with 43 bands took 44 s, but a real product is unlikely to have so many.

### For the owner to decide

Each of these was seen, and could hurt a user. None is counted as a bug: README.md, NOTES.md or the ticket names each but 3, 10 and 11, and an owner could have wanted those. The allowed range is 2 to 8 °C unless another is given.

These could release a spoiled shipment:

1. **Should `ambient` excuse a gap of any length?** A 30-day trip with 15 minutes of log and an `ambient` of 2 to 8 is released, and every band says "nothing spent". So is a product allowed 15 to 25 °C with an everyday `ambient` of 18 to 24. A log that reads 20 °C under an `ambient` of 2 to 8 draws no warning either. This follows the ticket, but SPEC.md says that uncovered time is never assumed safe.
2. **Should a product get time to cool?** A log's last reading is 40 °C, five hours before arrival, with an `ambient` of 10 to 25 and 30m allowed above 25 °C. That's a hold. Add a true `left` at that reading, and it's a release with 15m charged above 25 °C, and the line "ends out of range" is gone.
3. **Should one log pass for two?** a.csv runs for a whole six-hour trip, but its logger left after an hour, and b.csv replaces it. If b.csv is a copy of a.csv, or a link to it, the shipment is released with no gap and no warning, though the second logger was never read.
4. **Should a far band also spend the nearer budgets?** With 2h allowed up to 15 °C and 1h from there to 25 °C, 1h 55m at 12 °C and then 55m at 20 °C is released. A reviewer who meant "2h above 8 °C" would hold it.
5. **Should `readings` be required?** A log with two hours at 30 °C, beside one that's in range, is a hold. Cut it at a line's end before the excursion, and it's a release. With `readings`, it's refused.
6. **Should an excursion outside a leg get a warning?** Give that whole log a `left` an hour before its excursion, and it's a release. The only sign is a 9 under "Out of range" in the last table.
7. **Should legs be required?** A logger that waited in a depot's fridge covers a real gap of two hours, and the shipment is released. With its `joined`, it's held.
8. **Should other columns be ignored?** A `probe2` of 30 beside a `celsius` of 5 is released with nothing spent. So is `8,9` under `celsius,note`.
9. **Should `max_interval` allow for drift?** With a clock error of 1h, readings stamped 15m apart may really be 2h 15m apart. With a `max_interval` of 15m, the report still says "The whole trip was covered and in range, whatever the clocks."
10. **Should `"up_to": null` be refused, as other nulls are?** It's taken as a band with no end, so a reading of 60 °C is released on that band's budget.
11. **Should a shipment with no logs get a verdict?** With `"loggers": []` and an `ambient` of 10 to 25, a one-hour trip is released if the budgets up to 25 °C allow an hour.

These could hold a sound one:

12. **Should a handover happen just once?** In a two-hour window, the new logger may be warm for 30m early on, and the old one for 30m later. No single moment of swapping spends over 30m, but the most is 1h, and a budget of 30m is held.
13. **Should a warm last reading be charged until arrival?** A logger with no `left` that stops at 9 °C is charged 5h 15m, and holds the shipment, though another was in range throughout.
