#!/bin/sh
# Runs a whole exchanger, of 1,000 tubes with 5,000 points each, through each command.
set -eu

awk 'BEGIN {
  srand(1)
  print "tube,position,reading"
  for (tube = 1; tube <= 1000; tube++) {
    for (position = 0; position < 5000; position++) {
      reading = 2100 - int(position / 500) + int(rand() * 12)
      if (rand() < 0.002) reading = 900 + int(rand() * 800)  # a pit
      if (position % 600 >= 590) reading = "missing"         # under a baffle
      print "T" tube "," position "," reading
    }
  }
}' > survey.csv

[ "$("$PROGRAM" load store survey.csv)" = "loaded 5,000,000 readings into 1,000 tubes" ]
[ "$("$PROGRAM" tubes store | grep -c ' 5000 ')" = 1000 ]

# The whole store takes under 6 bits for each reading.
[ "$(cat store/* | wc -c)" -lt 3750000 ]
[ $(( ($("$PROGRAM" pages store | wc -l) - 1) * 512 + $(wc -c < store/stamp) )) \
  -eq "$(wc -c < store/pages)" ]

# The thinnest tubes are those that awk finds in the survey, with ties in the survey's order.
awk -F, '
  NR > 1 && $3 != "missing" && (!($1 in at) || $3 < low[$1]) { low[$1] = $3 + 0; at[$1] = $2 }
  END { for (tube = 1; tube <= 1000; tube++) print "T" tube, low["T" tube], at["T" tube] }
' survey.csv | sort -s -n -k 2,2 > ranked
"$PROGRAM" thinnest store | tail -n +2 | tr -s ' ' | cmp - ranked
awk '$2 < 950' ranked > expected
"$PROGRAM" thinnest store --below 950 | tail -n +2 | tr -s ' ' | cmp - expected

for position in $(seq 2000 2019); do "$PROGRAM" correct store T500 "$position" 1200; done > actions
grep -q 'split the page' actions

for tube in T1 T499 T500 T501 T1000; do
  grep -e '^tube,' -e "^$tube," survey.csv | sed -E 's/^(T500,20[01][0-9]),.*/\1,1200/' > expected
  "$PROGRAM" profile store "$tube" | cmp - expected
done

# A store can be piped into itself.
"$PROGRAM" profile store T1000 | sed 's/^T1000,/copy,/' | "$PROGRAM" load store > /dev/null
"$PROGRAM" profile store copy | sed 's/^copy,/T1000,/' | cmp - expected

# Every tube is scanned again, with two positions in three, and enough noise to split its pages.
awk -F, -v OFS=, '
  NR > 1 && $2 % 3 { $3 = 2050 + int(rand() * 60) }
  NR == 1 || $2 % 3 { print > "again.csv" }
  NR == 1 || $1 ~ /^T(1|499|1000)$/
' survey.csv > merged.csv

"$PROGRAM" rescan --dry-run store again.csv > preview
"$PROGRAM" rescan store again.csv > report
[ "$(tail -n 1 report)" = "rescanned 3,333,000 readings in 1,000 tubes" ]
sed 's/^would rescan/rescanned/' preview | cmp - report

for tube in T1 T499 T1000; do
  grep -e '^tube,' -e "^$tube," merged.csv > expected
  "$PROGRAM" profile store "$tube" | cmp - expected
done

"$PROGRAM" profile store T1 | "$PROGRAM" rescan store > report
grep -q '^T1    5000  0 ' report
