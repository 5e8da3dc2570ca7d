#!/bin/sh
# Searches a year of samples, one a minute. Every third minute is a start of its own, and each has
# to pause until the year's last minutes, which is the most work that margins can take.
set -eu

awk 'BEGIN {
  split("31 28 31 30 31 30 31 31 30 31 30 31", days)
  print "time,wind"
  for (month = 1; month <= 12; month++)
    for (day = 1; day <= days[month]; day++)
      for (minute = 0; minute < 1440; minute++) {
        wind = count >= 525597 ? 1 : count % 3 == 2 ? 14 : 10
        count++
        printf "2027-%02d-%02dT%02d:%02d:00Z,%d\n", month, day, int(minute / 60), minute % 60, wind
      }
}' > forecast.csv
printf 'step,duration,wind_limit,pause_limit\nclimb,1m,12,15\nlift,2m,8,\n' > visit.csv

timeout 30 "$PROGRAM" forecast.csv visit.csv > out
[ "$(head -n 1 out)" = '175,199 ranges of workable start times.' ]
[ "$(grep -c 'tightest margin of 1:' out)" = 175199 ]

# Every one of those pauses adds up to a climb in the last gust, so each is warned against.
timeout 30 "$PROGRAM" forecast.csv visit.csv --suggest-later > suggested
[ "$(grep -c "^Don't start .*: climb would meet wind of up to 14," suggested)" = 175199 ]
grep -v "^Don't start " suggested | cmp out -

# Without that gust, they're all given the same start.
sed '/^2027-12-31T23:56/s/,14$/,10/' forecast.csv > eased.csv
timeout 30 "$PROGRAM" eased.csv visit.csv --suggest-later > out
[ "$(grep -c '^To finish .* later, at 2027-12-31T23:56:00Z' out)" = 175199 ]

sed 's/,15$/,13/' visit.csv > blocked.csv
code=0
timeout 30 "$PROGRAM" forecast.csv blocked.csv > out || code=$?
[ "$code" = 1 ]
grep -q 'Step 2, lift, is blocked' out

# Each range now has a minute of starts, and all of them wait for one calm that lasts half a year.
# That's the most work that slides can take. Only the last range runs on into the calm, and its
# timetable, with a pause of two minutes, stops two minutes short of the last start.
awk -F, -v OFS=, 'NR > 1 { count = NR - 2; $2 = count >= 262803 ? 1 : count % 4 == 3 ? 14 : 10 } 1' \
  forecast.csv > calm.csv
timeout 30 "$PROGRAM" calm.csv visit.csv > out
[ "$(head -n 1 out)" = '65,701 ranges of workable start times.' ]
[ "$(grep -c "^Don't slide" out)" = 1 ]
tail -n 1 out | grep -q 'past a start of 2027-12-31T23:54:00Z'

# A cut is found however far down it is.
printf '2028-01-01T00:00:00Z,1' >> calm.csv
code=0
timeout 30 "$PROGRAM" calm.csv visit.csv > out 2> err || code=$?
[ "$code" = 2 ]
[ ! -s out ]
grep -q 'calm.csv: line 525602: .* cut short' err

# A thousand eight-hour shifts. Only the one that ends the year can take the visit, and each of the
# others is quoted overtime until then, which is the most work that overtime can take.
awk -F, 'NR > 1 && (NR - 2) % 480 == 0 { ends[count++] = $1 }
  END {
    print "shift,from,to"
    for (shift = 0; shift < 999; shift++) print "crew," ends[shift] "," ends[shift + 1]
    print "last,2027-12-31T16:00:00Z,2028-01-01T00:00:00Z"
  }' forecast.csv > shifts.csv
timeout 30 "$PROGRAM" forecast.csv visit.csv --shifts shifts.csv > out
[ "$(head -n 1 out)" = 'Workable shifts: 1 of 1000.' ]
[ "$(grep -c 'of overtime, .* finish at 2027-12-31T23:59:00Z' out)" = 999 ]
[ "$(grep -c '^Overtime timetable, with a tightest margin of 1:' out)" = 999 ]

# Each of those timetables has its later start judged by the whole forecast.
timeout 30 "$PROGRAM" forecast.csv visit.csv --shifts shifts.csv --suggest-later > suggested
[ "$(grep -c "^Don't start " suggested)" = "$(grep -c ' timetable, with ' out)" ]
grep -v "^Don't start " suggested | cmp out -

# With a lift that can follow at once, every third minute of every shift is a start.
printf 'step,duration,wind_limit\nclimb,30s,12\nlift,30s,12\n' > short.csv
timeout 30 "$PROGRAM" forecast.csv short.csv --shifts shifts.csv > out
[ "$(head -n 1 out)" = 'Workable shifts: 1000 of 1000.' ]
[ "$(grep -c '^160 ranges' out)" = 1000 ]
