# Reviews

## 2027-01-06, at f55f11e

**No bug was found.**

### What was tried, on the built program

- 8,000 drawn shipments, against a new second-by-second model. They had up to four loggers, legs, swaps, silences, and readings and `ambient` on each band's edges. The verdicts, refusals, leasts, mosts, reasons for a hold and the history's times all agreed.
- Malformed and extreme `ambient`, temperatures, times and lengths of time, and control characters in names.
- Logs with byte-order marks, odd line ends, stray quotes, decimal commas, extra columns, or the same content twice.
- Links, pipes, a log given twice or left out, a full or closed output, and the report piped back in.
- A million noisy readings with five bands took 6 s, and a chain of 2,000 swaps 1 s. A million readings with 43 bands took 44 s, but a real product is unlikely to have so many.

### For the owner to decide

Each of these was seen, and could hurt a user. None is counted as a bug: README.md, NOTES.md or the ticket names each but 3, 10 and 11, and an owner could have wanted those. The allowed range is 2 to 8 °C unless another is given.

These could release a spoiled shipment:

1. **Should `ambient` excuse a gap of any length?** A 30-day trip with 15 minutes of log and an `ambient` of 2 to 8 is released, and every band says "nothing spent". So is a product allowed 15 to 25 °C with an everyday `ambient` of 18 to 24. A log that reads 20 °C under an `ambient` of 2 to 8 draws no warning either. This follows the ticket, but SPEC.md says that uncovered time is never assumed safe.
2. **Should a product get time to cool?** A log's last reading is 40 °C, five hours before arrival, with an `ambient` of 10 to 25 and 30m allowed above 25 °C. That's a hold. Add a true `left` at that reading, and it's a release with 15m charged above 25 °C, and the line "ends out of range" is gone.
3. **Should one log pass for two?** a.csv runs for a whole six-hour trip, but its logger left after an hour, and b.csv replaces it. If b.csv is a copy of a.csv, or a link to it, the shipment is released with no gap and no warning, though the second logger was never read.
4. **Should a far band also spend the nearer budgets?** With 2h allowed up to 15 °C and 1h from there to 25 °C, 1h 55m at 12 °C and then 55m at 20 °C is released. A reviewer who meant "2h above 8 °C" would hold it.
5. **Should `readings` be required?** A log with two hours at 30 °C, beside one that's in range, is a hold. Cut it at a line's end before the excursion, and it's a release. With `readings`, it's refused.
6. **Should an excursion outside a leg get a warning?** Give that whole log a `left` an hour before its excursion, and it's a release. The only sign is a 9 under "Out of range" in the last table.
7. **Should legs be required?** A logger that waited in a depot's fridge covers a real gap of two hours, and the shipment is released. With its `joined`, it's held.
8. **Should other columns be ignored?** A `probe2` of 30 beside a `celsius` of 5 is released with nothing spent. So is `8,9` under `celsius,note`.
9. **Should `max_interval` allow for drift?** With a clock error of 1h, readings stamped 15m apart may really be 2h 15m apart. With a `max_interval` of 15m, the report still says "The whole trip was covered and in range, whatever the clocks."
10. **Should `"up_to": null` be refused, as other nulls are?** It's taken as a band with no end, so a reading of 60 °C is released on that band's budget.
11. **Should a shipment with no logs get a verdict?** With `"loggers": []` and an `ambient` of 10 to 25, a one-hour trip is released if the budgets up to 25 °C allow an hour.

These could hold a sound one:

12. **Should a handover happen just once?** In a two-hour window, the new logger may be warm for 30m early on, and the old one for 30m later. No single moment of swapping spends over 30m, but the most is 1h, and a budget of 30m is held.
13. **Should a warm last reading be charged until arrival?** A logger with no `left` that stops at 9 °C is charged 5h 15m, and holds the shipment, though another was in range throughout.

## 2027-01-06, at b831c51

**One bug was found.**

### Bug: a log with a block of zero bytes in its middle gets a verdict, and can release a frozen shipment

A failing flash drive or an interrupted copy can leave such a block. Here two loggers ran side by side, and a.csv read -3 °C from 10:20 to 10:50.

```sh
cat > s.json <<END
{"shipment": "S", "departed": "2027-01-04T08:00:00Z", "arrived": "2027-01-04T14:00:00Z",
 "allowed": {"low": 2, "high": 8}, "warmer": [{"up_to": 25, "budget": "2h"}],
 "loggers": [{"file": "a.csv", "clock_error": "0s", "max_interval": "5m"},
             {"file": "b.csv", "clock_error": "0s", "max_interval": "5m"}]}
END
log() {
  awk -v dip="$1" -v serial="$2" 'BEGIN {
    print "time,celsius,serial"
    for (m = 480; m <= 840; m += 5)
      printf "2027-01-04T%02d:%02d:00Z,%s,%s\n", m / 60, m % 60,
        (m >= 620 && m <= 650) ? dip : "5.0", serial
  }'
}
log -3.0 SN12345678 > a.csv
log 5.0 SN12345679 > b.csv
tmp/main s.json a.csv b.csv  # HOLD
dd if=/dev/zero of=a.csv bs=512 seek=2 count=1 conv=notrunc
tmp/main s.json a.csv b.csv  # RELEASE
```

- **The right answer** to the second run is exit code 2 and no report. Rule 7 of NOTES.md gives no verdict to a visibly damaged file, and "leaves out only damage that nothing in the input could show". This file has 512 zero bytes where its readings were.
- **The program** exits with 0 and no warning. Every band says "nothing spent", and the report says "The whole trip was covered and in range, whatever the clocks."
- **How far it goes.** The damaged a.csv is also released by itself, with an `ambient` of 10 to 25. Without `ambient` it's held for a gap, and with `readings` it's refused. In a longer log with a `serial` column, 40 of 199 blocks, zeroed one at a time, still got a verdict. With only `time` and `celsius`, none did.

### What else was tried, on the built program

- 2,000 drawn shipments, each written two ways: plainly, and with mixed zones, units, quoting and line ends, notes that look like readings, shuffled columns, loggers and arguments, and another locale. The trips crossed a leap day, a new year, 1970 and 2038. Each pair of reports was the same.
- Leap seconds, ambiguous lengths such as `1M` and `1h30`, numbers that would wrap around, and JSON names repeated by an escape. None was misread. `5.0E0` in a log is refused, though `50E-1` is read.
- Odd command lines and file names, UTF-16, and a spreadsheet's empty rows and columns.
- 500 loggers side by side with 4.3 million readings in all, 499 replacing one, a log full of silences, and 16,000 columns. None took over 4 s or 300 MB.

### For the owner to decide

These were seen too, and go on from the list above. An owner could have wanted each, so none is counted as a bug. The trip is six hours.

14. **Should a silence be reported when another logger covers it?** Delete two hours at 30 °C from the middle of a log, beside one that's in range, and it's a release. Unlike in 5, the first and last readings are the same, so nothing in the report shows it.
15. **Should a log need a reading near the trip?** One with readings only two weeks before and two weeks after is accepted. Beside a sound log it's a release, though either half alone would be refused as outside the trip.
16. **Should `max_interval` be checked against the log?** A logger that reads every 15 minutes is silent for the whole trip. With `15h` typed for `15m`, "The whole trip was covered and in range".
17. **Should two loggers' rows pass as one log?** One stops at 10:30 and the next starts at 10:45, each with a clock error of 5m and a `max_interval` of 15m. As two files, that's a hold for a gap of 25m. Pasted into one, it's a release with no gap, though the `serial` column changes there.
18. **Should anything in an unnamed column be refused?** Only plain digits are. Under `time,celsius,` the temperature `8,9°` is read as 8. Under `time,humidity,celsius,` the cells `45,5,-20` are read as 5 °C and not -20 °C. Both are released.
19. **Should a hold say when some budget is surely spent?** A log that alternates between 14.9 and 15.1 °C is out of range for all six hours, and the two bands' budgets add up to 2h 15m. Each band has a least of 0s and says only "MAY BE OVER", which a reviewer might overrule.
