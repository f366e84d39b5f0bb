#!/bin/sh
# Runs the built program on a million readings: two loggers side by side, each read every minute
# of 2027. Both are at 12 °C for two readings in every hour.
set -e

awk 'BEGIN {
  split("31 28 31 30 31 30 31 31 30 31 30 31", days)
  print "time,celsius"
  for (month = 1; month <= 12; month++)
    for (day = 1; day <= days[month]; day++)
      for (hour = 0; hour < 24; hour++)
        for (minute = 0; minute < 60; minute++)
          printf "2027-%02d-%02dT%02d:%02d:00Z,%d\n", month, day, hour, minute,
            (minute == 30 || minute == 31) ? 12 : 5
}' > a.csv

# A blank line keeps the second log from being refused as a copy.
{ cat a.csv; echo; } > b.csv

# Prints one more field of a JSON object, unless its value is empty.
field() {
  if [ -n "$2" ]; then printf ', "%s": %s' "$1" "$2"; fi
}

# Takes NAME=VALUE arguments. `budget` is for time above 8 °C, and `exits` is the code to expect.
# The others are optional, and each is the JSON value of a field of the shipment or of a logger.
review() {
  local budget= exits= ambient= a_left= b_joined= b_replaces=
  local "$@"
  cat > shipment.json <<END
{"shipment": "year", "departed": "2027-01-01T01:00:00Z", "arrived": "2027-12-31T23:00:00Z",
 "allowed": {"low": 2, "high": 8}, "warmer": [{"budget": "$budget"}] $(field ambient "$ambient"),
 "loggers": [{"file": "a.csv", "clock_error": "15s", "max_interval": "1m"
              $(field left "$a_left")},
             {"file": "b.csv", "clock_error": "30s", "max_interval": "1m"
              $(field joined "$b_joined") $(field replaces "$b_replaces")}]}
END
  code=0
  "$PROGRAM" shipment.json a.csv b.csv > report || code=$?
  test "$code" = "$exits"
}

# There are 8,758 excursions, each of at least 30 seconds and at most 4 minutes.
review budget=583h52m exits=0
grep -q '^RELEASE: year$' report
grep -q '^Total out of range  *72h 59m  *583h 52m$' report
test "$(grep -c 'a.csv, b.csv$' report)" = 8758

review budget=583h51m59s exits=1
grep -q '^HOLD: year$' report
grep -q 'MAY BE OVER by 1s$' report

july_1='"2027-07-01T00:00:00Z"'
july_2='"2027-07-02T00:00:00Z"'

# With a swap at some time on July 1, a.csv alone has 4,343 excursions, each of 30 seconds to 3.5
# minutes. The other 4,415 depend on b.csv, and so last from no time to 4 minutes.
review budget=547h40m30s exits=0 a_left="[$july_1, $july_2]" b_replaces='"a.csv"'
grep -q '^Total out of range  *36h 11m 30s  *547h 40m 30s$' report
test "$(grep -c 'a.csv, b.csv$' report)" = 24
grep -q '^a.csv left .* 263519  *8784$' report
grep -q '^b.csv joined .* 260640  *8688$' report

# With no logger aboard on July 1, that day is a gap, and b.csv has just 4,391 excursions. The gap
# holds the shipment for cold, unless the surroundings were warm.
review budget=570h4m30s exits=1 a_left="$july_1" b_joined="$july_2"
grep -q '^below 2 °C .* MAY BE OVER by 24h$' report

review budget=570h4m30s exits=0 a_left="$july_1" b_joined="$july_2" \
  ambient='{"low": 10, "high": 25}'
grep -q '^below 2 °C .* nothing spent$' report
grep -q '^above 8 °C .* 570h 4m 30s  at least 0s left$' report

# The same gap in winter is still charged to the warm band, which the logs show.
review budget=570h4m30s exits=1 a_left="$july_1" b_joined="$july_2" \
  ambient='{"low": -5, "high": 5}'
grep -q '^Ambient: -5 to 5 °C, widened to the bands that the logs show$' report
grep -q '^above 8 °C .* 570h 4m 30s  at least 0s left$' report

cp a.csv b.csv
review budget=583h52m exits=2 2> complaint
grep -q 'a.csv and b.csv are identical' complaint
test ! -s report

rm b.csv
review budget=583h52m exits=2
test ! -s report
