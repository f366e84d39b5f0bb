# Shipment Excursion Budgeter

`excursions` helps a quality reviewer decide whether a shipment of medicine may be released for use. It joins the logs of the temperature loggers that traveled with the shipment, adds up the time that it spent too warm or too cold, and compares that with how much the product can tolerate.

Loggers' clocks are never quite right, and nobody knows just when one logger took over from another. So the program works out the least and the most time that could have been spent. It holds the shipment if any clock error and handover times within the bounds that you state could put it over a budget.

## Running it

Build the program, and give it a shipment file followed by every logger's log:

    stet build
    tmp/main example/shipment.json example/*.csv

The exit code is 0 to release and 1 to hold. It's 2 if there's no verdict, because an input was [refused](#what-is-refused), the report couldn't be written or you asked for `--help`.

You write the shipment file, which is [example/shipment.json](example/shipment.json) here. This product should stay between 2 and 8 °C. It can tolerate an hour between 0 and 2 °C, two hours between 8 and 15 °C, and 15 minutes above that. It can't tolerate any time below 0 °C.

```json
{
  "shipment": "INS-2291",
  "departed": "2027-01-04T08:00:00Z",
  "arrived": "2027-01-04T14:00:00Z",
  "allowed": { "low": 2, "high": 8 },
  "colder": [{ "down_to": 0, "budget": "1h" }],
  "warmer": [{ "up_to": 15, "budget": "2h" }, { "budget": "15m" }],
  "loggers": [
    { "file": "truck.csv", "clock_error": "5m", "max_interval": "15m" },
    { "file": "air.csv", "clock_error": "2m", "max_interval": "15m" }
  ]
}
```

Each log is a CSV file from one logger. [example/truck.csv](example/truck.csv) begins like this:

```csv
time,celsius
2027-01-04T08:45:00+01:00,4.8
2027-01-04T09:00:00+01:00,4.9
2027-01-04T09:15:00+01:00,5.3
2027-01-04T09:30:00+01:00,6.1
2027-01-04T09:45:00+01:00,7.6
2027-01-04T10:00:00+01:00,9.4
2027-01-04T10:15:00+01:00,11.2
```

The shipment was too warm on the truck, but stayed within its budget for that. It's held for another reason. The two logs overlap by five minutes, but their clocks could be seven minutes apart. So there may have been two minutes that neither logger saw, and nothing shows that the product didn't freeze in them.

```text
HOLD: INS-2291
Trip: 2027-01-04T08:00:00Z to 2027-01-04T14:00:00Z (6h)
Allowed: 2 to 8 °C

Band                  Budget  Least    Most  Standing
below 0 °C                0s     0s      2m  MAY BE OVER by 2m
below 2 down to 0 °C      1h     0s      2m  at least 58m left
above 8 up to 15 °C       2h    20m  1h 12m  at least 48m left
above 15 °C              15m     0s      2m  at least 13m left
Total out of range              20m  1h 12m

Held for    Readings  + Gaps  + Clock error  = Most  Budget
below 0 °C        0s      0s             2m      2m      0s
Clock error decides this: with exact clocks, every budget would be met.
In a gap the temperature could be anything, so every band is charged for it.

Earliest start        Latest end             Up to  What may have happened
2027-01-04T08:40:00Z  2027-01-04T09:50:00Z  1h 10m  above 8 up to 15 °C: truck.csv
2027-01-04T10:25:00Z  2027-01-04T10:27:00Z      2m  gap hidden by clock error, after truck.csv, before air.csv

Logger     First reading         Last reading          Clock error  Max interval
truck.csv  2027-01-04T07:45:00Z  2027-01-04T10:30:00Z           5m           15m
air.csv    2027-01-04T10:25:00Z  2027-01-04T14:10:00Z           2m           15m
```

## Words used here

- A **band** is a range of temperatures outside the allowed range, such as "above 8 up to 15 °C". Its **budget** is the total time that the product can tolerate in it.
- A product's **profile** is its allowed range together with its bands and their budgets.
- An **excursion** is time outside the allowed range.
- A **stamp** is the time that's written beside a reading. It comes from the logger's own clock, so it may differ from the true time by as much as that logger's **clock error**.
- A logger **covers** the time from one reading to the next, unless their stamps are further apart than its `max_interval`. Such a longer wait is a **silence**.
- A **gap** is time in the trip that no logger is sure to have covered.
- A logger's **leg** is the time that it was aboard, which means with the shipment. A **handover** is its joining or its leaving.

## Reading the report

The first word is the verdict, `RELEASE` or `HOLD`. All times are in UTC. The tables come in this order.

**The table of bands** gives the least and the most time that could have been spent in each band. The shipment is released only if every band's most is within its budget. "OVER" means that even the least is over the budget, and "MAY BE OVER" means that only the most is. Each band's most is its own worst case, so the bands needn't add up to the total, which counts each second once.

Look at the total before you overrule a "MAY BE OVER". Its least can exceed all the budgets together while each band says only "MAY BE OVER". A log that alternates between 14.9 and 15.1 °C is surely out of range the whole time, but is never surely in either band.

**"Held for"** appears only in a hold, and splits the most of each band that could be over. "Readings" is what the logs would show with exact clocks, "Gaps" is what the gaps would add to that, and "Clock error" is the rest. A line below says so if clock error alone decides the hold.

**The timeline,** headed "What may have happened", lists each possible excursion with the logs that show it, and each possible gap with the logs on either side. A "gap in the logs" would be there even with exact clocks, and a "gap hidden by clock error" would not. In a "gap with no logger aboard", the shipment may have had no logger with it at all.

**The table of loggers** lists them by their first reading, with the bounds that you gave. A line below it points out a log that begins or ends in an excursion. If you gave any [legs](#legs-and-swaps), a table of handovers comes last.

## The files

The shipment file is JSON, with these fields:

| Field | What it gives |
|-|-|
| `shipment` | A name for the report. |
| `departed`, `arrived` | The true start and end of the trip. All the time between has to be accounted for. |
| `allowed` | `low` and `high` in °C. Both ends are allowed. |
| `ambient` | Optional. `low` and `high` in °C: how cold and how warm the surroundings got. See [Ambient temperatures](#ambient-temperatures). |
| `colder`, `warmer` | The bands, in order outward from the allowed range. Each has a `budget`, and reaches `down_to` or `up_to` a temperature, which it includes. The last may leave that out or give it as null, and is then a band with no end. Anything beyond the bands has a budget of zero. |
| `loggers` | For each log: its `file` name, without the folder; its `clock_error`, the most its clock may be off either way; and its `max_interval`, the longest wait between two readings that still counts as covered. It may also give `readings`, a whole number of at least 2. The log then has to have just that many, counting those outside the trip. For `joined`, `left` and `replaces`, see [Legs and swaps](#legs-and-swaps). |

Each log is a CSV file with a header that names the columns `time` and `celsius`, in any order and in any case. Other columns and blank lines are ignored, except as [What is refused](#what-is-refused) says.

Times have a zone, as in `2027-01-04T08:00:00Z` or `2027-01-04 09:00:00+01:00`. Lengths of time look like `90s`, `1h30m` or `7d`. Both are in whole seconds. Temperatures have up to four decimal places.

## How time is charged

- **Each budget is for the time in its own band alone.** Time in a far band doesn't spend a nearer band's budget.
- **Between two readings,** the temperature may be anywhere between them. That time counts toward the most of every band it could be in. It counts toward a band's least only if both readings are in that band.
- **A clock** may be off by a different amount at each moment, so each end of an excursion or a gap may move by the clock error.
- **A gap** counts toward the most of every band, except those that `ambient` spares. If one that's charged has a budget of zero, any gap means a hold. A shipment with no logs still gets a verdict, with the whole trip as a gap.
- **A silence** covers nothing, so it's a gap unless another logger covers that time. An excursion at either end of it may have lasted all through it, even while another logger was in range.
- **Loggers side by side** charge a band once for the same time. One that's in range doesn't excuse one that isn't. If they show different bands, the time counts toward the most of each and the least of neither.
- **A log that ends out of range** hasn't shown that the excursion ended. It covers none of the later time, and all of that time counts toward the most of the last reading's band and of each band nearer the allowed range, whatever the other loggers show. The same goes for the time before a first reading that's out of range. A first or last reading that's in range carries nothing on.
- **Time that's stamped outside the trip** or its logger's leg is charged only as far as clock error could bring it inside.

## Ambient temperatures

Without `ambient`, the temperature in a gap could be anything, so two minutes in July can hold a shipment for frost. If you know how cold and how warm its surroundings got, say so:

```json
"ambient": {"low": 10, "high": 25}
```

**These figures come from the reviewer, and wrong ones can release a spoiled shipment.** The logs can widen them, but nothing shows how hot or cold a gap really got. The report repeats them under "Allowed".

- **A gap of any kind spares** a colder band that lies wholly below `low`, and a warmer band that lies wholly above `high`, even an outermost band with no budget. Both ends are included, and may be equal. So a `high` of 25 spares "above 25 °C", and 25.0001 doesn't.
- **It's charged to the other bands.** With 20 to 25, that includes "above 8 up to 15 °C", since the product warms through it.
- **What a log shows is still charged,** even beyond `ambient`. That includes its silences, and the time beyond an end that's out of range.
- **A band that the timeline shows for any log is never spared,** and nor is any between it and the allowed range. Every gap of the trip is charged to them, earlier or later, since a product that reads 40 °C doesn't cool as its logger leaves. What a log shows outside the trip or its leg widens nothing, unless clock error could bring it inside. Whenever this leaves fewer bands spared, even with no gap, the report's line ends ", widened to the bands that the logs show".
- **The total and the timeline** still have every gap. A hold's "Gaps", "Clock error" and "exact clocks" count only what's charged. For "Gaps" and "exact clocks", `ambient` is widened only by what the logs would show with exact clocks.

## Legs and swaps

If a logger ran before or after its leg, say when it traveled, and leave its file as it is:

```json
"loggers": [
  {"file": "truck.csv", "clock_error": "5m", "max_interval": "15m",
   "joined": "2027-01-04T07:50:00Z", "left": ["2027-01-04T10:20:00Z", "2027-01-04T10:30:00Z"]},
  {"file": "air.csv", "clock_error": "2m", "max_interval": "15m", "replaces": "truck.csv"}
]
```

`joined` and `left` are each a true time, which clock error doesn't move, or a window `[earliest, latest]`. They may lie outside the trip, and a missing one means no limit on that side.

- **A logger may be aboard** from its earliest joining up to its latest leaving. What it shows is charged only then, including its silences and the time beyond an end that's out of range. But what it shows then also widens `ambient` for gaps outside its leg.
- **It's surely aboard** from its latest joining up to its earliest leaving. Only then does it, by itself, cover time or show that the shipment was certainly out of range.
- **No reading is dropped.** An interval that straddles the end of a leg counts for the part inside.
- **`replaces`,** in place of `joined`, names a logger whose leaving was this one's joining. At least one of the two is aboard all through that window. So a second there is covered if both logs surely cover it, and certainly out of range if both say so. Swaps may chain, and several loggers may replace one.

If any of these fields is given, the report ends with a table of handovers. Each row counts the readings that lie before the earliest joining or after the latest leaving whatever the clock error, even outside the trip, and how many of those are out of range.

## What is refused

A refusal prints one line that names the file and its fault, and gives no verdict. A file that's missing or can't be read is refused, and so is each of these.

**The shipment file** is refused if:

- It isn't JSON, or a field is missing, unknown, repeated or in the wrong form, such as a reversed window. Only `up_to` and `down_to` may be null.
- The arrival isn't after the departure.
- `allowed` or `ambient` has its `low` above its `high`, or the bands don't run outward from the allowed range.
- `ambient` lies wholly inside the allowed range, ends included, even if there's no gap. With 2 to 8 °C allowed, 2 to 8 is refused and 2 to 8.0001 isn't.
- `replaces` is given beside `joined`, or names a logger that isn't listed or has no `left`.
- A leg's latest joining isn't before its earliest leaving, or its logger can't be aboard during the trip.

**A log** is refused as damaged or ambiguous if:

- It isn't CSV in UTF-8 with the columns `time` and `celsius`, or a row has more or fewer cells than the header.
- It has fewer than two readings, its stamps don't strictly rise, or a time is malformed.
- A temperature is blank, isn't a number or is below absolute zero.
- Its last line has no line break, since it may have been cut in the middle of a number.
- It has an ASCII control character anywhere (codes 0 to 31, and 127), other than a tab, carriage return or line feed. A failing drive or an interrupted copy can leave zero bytes where readings were.
- Two columns have the same name, or another column's name contains "celsius", in any case, since that may be a second probe.
- A column with no name, to the right of `celsius`, has a cell that isn't blank. A decimal comma may have split a number, and moved the temperature. A name or a cell of only whitespace is blank. Unnamed columns to the left, such as row numbers, are accepted.
- A quoted cell has a line break, and either as many commas as a row or a time set off by commas or line breaks. Two stray quotes, such as ditto marks, may have swallowed readings.

**A log** is refused as the wrong one if:

- The logs on the command line aren't exactly those in `loggers`, once each. This keeps any from being forgotten.
- It has more or fewer readings than `readings` says.
- It lies outside the trip: its last stamp plus its clock error is at or before departure, or its first stamp minus its clock error is at or after arrival.
- It lies outside its leg in the same way, going by its earliest joining and its latest leaving.
- It's identical to another log, byte for byte, with or without legs. One may be a copy, and then a logger was never read.

## Limits

- **Each second of a handover's window is judged alone,** as with drifting clocks. The worst case may have a logger aboard at one second, off at the next and then aboard again. So a most can be higher, and a least lower, than any single handover time would give, and that can decide a hold. A narrower window helps.
- **A log widens `ambient` for the whole trip.** One reading of 30 °C, with a `high` of 25, has every gap charged to "above 25 °C", even one that's days earlier.
- **Legs are taken on trust.** A leg that's stated too short can leave out a real excursion, if another logger covers that time. The table of handovers shows how many readings were left out.
- **Without a leg, a logger counts as aboard for the whole trip.** One that waited in a depot's fridge can then cover a real gap. One that's stopped on a warm dock is charged until arrival, and one that's started there is charged from departure, even if another logger was in range all that time.
- **`max_interval` is taken on trust.** It isn't checked against how often the logger really reads. With `15h` typed for `15m`, a silence of hours counts as covered.
- **A silence between readings in range isn't reported if another logger covers it,** even when it spans the whole trip. So unless you give `readings`, rows that were deleted from the middle of a log can go unseen.
- **Two loggers' rows pasted into one file can hide the gap between them.** They pass for one logger with one clock, so keep each logger's rows in its own file.
- **Without `readings`, a log that's cut at the end of a line can't be seen.** It passes for a shorter log, so an excursion in the lost part is missed if another logger covers that time.
- **A copy is caught only if it's exact.** Logs that differ at all are accepted, even with the same readings. So a copy that was saved again with other line ends passes for a second logger.
- **Rows overwritten with ordinary text may be caught only by `readings`.** If the text begins and ends in an ignored column, the log just seems to have fewer rows.
- **Other named columns are ignored,** unless their names contain "celsius". So a second probe under a name such as `probe2` or `fahrenheit` goes unseen, and so does the 9 of `8,9` if it lands in a named column.

## What's proved, and what's tested

In short, the arithmetic behind the verdict is proved, and reading the files and wording the report are only tested.

- **A release is safe.** However the trip went, the shipment is within every budget, so long as the trip kept to the logs, to the bounds that you gave and to the rules on this page.
- **A hold has a cause.** Some way that the trip could have gone, by those same rules, is over a budget.
- **The time spent in each band is between its least and its most,** on the same terms.
- **The exit code and the report's first word agree with the verdict.**

Nothing proves that your figures are true, or that there was no spike between two readings. The rest of this section gives the detail.

### Proved

The proofs are about runs that finish, and count time in whole seconds. A *history* is one way that the trip could have gone: the temperature, the clocks and the loggers aboard at each second. It *fits* if it keeps to the logs and the rules above, as `fits` in [src/proofs/guarantees.stet](src/proofs/guarantees.stet) states exactly.

Nothing can prove that the real history fits. A clock's error, a leg or `ambient` may be misstated. Even if they're all right, the proofs don't allow for a spike between two readings. Drift can put those further apart than `max_interval`, by twice the clock error.

**A release is safe in every history that fits** ([src/proofs/guarantees.stet](src/proofs/guarantees.stet), [src/proofs/handovers.stet](src/proofs/handovers.stet), [src/shipment.stet](src/shipment.stet)).

- In every history that fits, a released shipment is within every budget, whatever the clocks did within their bounds, and whatever the temperature was while no logger covered it. With `ambient`, that temperature is assumed to be in the allowed range, in the ambient range, in a band that a log may show during the trip, or somewhere between those.
- Those histories include any handover times within the windows, so long as no logger left before its replacement joined.
- In every history that fits, the time in each band and the total out of range are between the least and the most.
- A band's most is exactly the time in which a logger aboard may show that band, together with the gaps unless `ambient` spares it. No second is charged to it twice, and no logger excuses what another shows.
- If a reading that's out of range may have been taken aboard during the trip, even at its very start or end, its band's most is above zero.
- If a log ends out of range, the rest of the trip is charged for as long as its logger may be aboard. That counts toward the most of the last reading's band, and of each band nearer the allowed range. The same goes for the time before a log that begins out of range.
- A second at which a logger can't be aboard is covered and charged just as if that logger weren't listed, except that a gap there is also charged to the bands that its log widens `ambient` to.
- With no legs, each log counts by itself at every second.

**`ambient` only takes gaps off bands that it can't reach** ([src/proofs/ambient.stet](src/proofs/ambient.stet)).

- Giving it never raises a band's most, and never changes a band's least or the total.
- Without it, every gap is charged to every band.
- Whatever it is, some band is charged for all the gaps, unless the profile allows every temperature and so has no band.
- A band's most is at least the time that the logs may show it, whatever `ambient` is.
- Every gap is charged to each band that has an ambient temperature in it, and to each band on the way there from the allowed range.
- Every gap is charged to each band that a log may show at any second of the trip while its logger may be aboard, and to each band on the way there.

**A hold has a history that's over budget** ([src/proofs/extremes.stet](src/proofs/extremes.stet)).

- Some history always fits, so the promises above are never empty.
- A shipment is held only if some history that fits is over a budget, with clocks that never run backward. Those clocks may stand still or jump ahead within their bounds, and the temperature may jump too. Inside a handover's window, a logger may come and go more than once.
- Each least and each most is reached by some such history, though not all by the same one. The one exception is a profile that allows every temperature, whose gaps still count toward the total's most.
- A log whose readings are all allowed shows no band.

**The shipment is built from what was read** ([src/shipment_file.stet](src/shipment_file.stet), [src/pairing.stet](src/pairing.stet), [src/log_checks.stet](src/log_checks.stet), [src/profile.stet](src/profile.stet), [src/logger.stet](src/logger.stet), [src/log_file.stet](src/log_file.stet)). Reading the files is only tested, including that each row becomes a reading with that row's time and temperature, in the right logger's log.

- The trip, the allowed range and `ambient` are as given. Each band has the edges and the budget that were given for it, and what lies beyond has a budget of zero. Every temperature is either allowed or in exactly one band.
- The logs are exactly those that are listed, and each has the clock error, the longest interval and the leg that are listed under its name. A replacement joins in the window in which the other logger left.
- No two logs are the same byte for byte.
- Each log has a reading that its clock error could put after departure, and one that it could put before arrival. If a number of readings is listed for it, it has that many.
- Each logger may be aboard at some second of the trip. Its clock error could put its last reading after its earliest joining, and its first before its latest leaving.
- A log that's accepted has at least two readings, in rising order, and ends with a line break. It has no ASCII control character but tabs, carriage returns and line feeds. Its intervals run from each reading to the next, and hold just the temperatures between the two. Beyond an end, it shows just those between that reading and the allowed range, or none if the reading is allowed.

**The exit code and the report's first word agree with the verdict, and its explanation adds up** ([src/main.stet](src/main.stet), [src/hold.stet](src/hold.stet), [src/timeline.stet](src/timeline.stet)).

- On any command line, the exit code is 0 only if the shipment is released and a report that opens with `RELEASE` was written, and 1 only if it's held and one that opens with `HOLD` was. Otherwise a run that finishes exits with 2. There's no verdict after a file couldn't be read or was refused.
- A hold has a reason for just the bands that could be over. Its readings, gaps and clock error are each right, are never negative, and add up to the most. Clock error is found to decide just when exact clocks would meet every budget.
- The timeline has every possible gap and each band's possible excursions, to the second, and no other time. A band's most is the time in its excursions and, unless it's spared, the gaps.

The proofs stop at the figures. All that's printed after the report's first word is only tested, including the table of bands.

### Only tested

- **From the text of the files to the whole report.** Drawn shipments, with up to four loggers and six bands, with and without legs, swaps and `ambient`, are run through the command and compared with a model that shares no code with it ([src/model.tests](src/model.tests)). This is what checks decoding JSON, CSV, times and temperatures, that no row is lost, that a log gets its own file's name, and that sound files are accepted. It also checks the report's words and figures, the timeline's order, the loggers that it names, what a gap is called, when `ambient` is said to be widened, the lines that say a log begins or ends out of range, and the table of handovers with its counts.
- **That `fits` says what this page says.** No test runs `fits` itself. But the least and the most are proved to follow from it, and they're compared with that model, and with a second one that tries every pair of clocks on tiny shipments with no legs ([src/proofs/guarantees.tests](src/proofs/guarantees.tests)).
- **Which files are refused,** beyond the rules above. Samples are cut or damaged at every byte, and read from a failing disk. A second column of Celsius is tried under drawn names, each control character at each place in a log, and a stray comma at each place in a row. Damage that leaves a sound file can't be seen, such as a changed digit, a decimal comma that spills into a named column, or a log with no `readings` that's cut at the end of a line.
- **The built program** is run on a million readings ([test/run.sh](test/run.sh)).

### Checked at run time

Arithmetic, indexes and ranges that aren't proved safe are checked as the program runs. If such a check fails, it exits with 101 and gives no verdict.

## Working on the program

Run `stet test` as you edit. A change has to pass `stet prove --thorough` and `stet test --thorough --scripts`. [NOTES.md](NOTES.md) has the rules that must always hold.

A run begins in src/main.stet. `log_file` reads each log, and `shipment_file` builds the shipment with the help of `description`, `pairing` and `log_checks`. Then `shipment` charges the budgets, and `report` words the result with the help of `hold` and `timeline`. The files in src/proofs have no running code.

Each module's tests are beside it. The tests that run the whole command are in src/command, with a file for each subject, and they write their shipments by [src/command/sample.tests](src/command/sample.tests).
