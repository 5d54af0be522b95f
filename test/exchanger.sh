#!/bin/sh
# Runs a whole exchanger, of 1,000 tubes with 5,000 points each, through each command.
set -eu

awk 'BEGIN {
  srand(1)
  print "tube,position,reading"
  for (tube = 1; tube <= 1000; tube++) {
    for (position = 0; position < 5000; position++) {
      reading = 2100 - int(position / 500) + int(rand() * 12)
      if (rand() < 0.002) reading = 900 + int(rand() * 800)  # a pit
      if (position % 600 >= 590) reading = "missing"         # under a baffle
      print "T" tube "," position "," reading
    }
  }
}' > survey.csv

[ "$("$PROGRAM" load store survey.csv)" = "loaded 5,000,000 readings into 1,000 tubes" ]
[ "$("$PROGRAM" tubes store | grep -c ' 5000 ')" = 1000 ]

# The whole store takes under 6 bits for each reading.
[ "$(cat store/* | wc -c)" -lt 3750000 ]
[ $(( ($("$PROGRAM" pages store | wc -l) - 1) * 512 + $(wc -c < store/stamp) )) \
  -eq "$(wc -c < store/pages)" ]

for position in $(seq 2000 2019); do "$PROGRAM" correct store T500 "$position" 1200; done > actions
grep -q 'split the page' actions

for tube in T1 T499 T500 T501 T1000; do
  grep -e '^tube,' -e "^$tube," survey.csv | sed -E 's/^(T500,20[01][0-9]),.*/\1,1200/' > expected
  "$PROGRAM" profile store "$tube" | cmp - expected
done

# A store can be piped into itself.
"$PROGRAM" profile store T1000 | sed 's/^T1000,/copy,/' | "$PROGRAM" load store > /dev/null
"$PROGRAM" profile store copy | sed 's/^copy,/T1000,/' | cmp - expected
