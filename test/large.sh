#!/bin/sh
# Runs trials far larger than any field holds: many blocks, and then many rates.
set -eu

# The yields follow a hump that is best at 180, with some blocks better than others.
check() {
  awk -v blocks="$1" -v rates="$2" 'BEGIN {
    print "block,rate,yield"
    for (block = 0; block < blocks; block++) for (i = 0; i < rates; i++) {
      rate = 240 * i / (rates - 1)
      print block "," rate "," 100 + rate - rate * rate / 400 + block % 9
    }
  }' > trial.csv
  timeout 60 "$PROGRAM" trial.csv --grain 5 --fertilizer 0.5 -o chart.svg 2> summary
  grep -qx 'Best rate: 180 lb/ac' summary
  test "$(grep -c 'class="strip"' chart.svg)" = $(($1 * $2))
}

check 20000 10
check 4 1000

# A yield monitor's export has another rate on nearly every row.
check 1 15000

# Every gap between these is searched for a join, so the time mustn't grow as their number squared.
check 1 200000

# The most trials that there can be, with their rows mixed. They're best at 161 to 199, by twos.
awk 'BEGIN {
  print "year,block,rate,yield"
  for (block = 0; block < 1000; block++) for (i = 0; i < 10; i++) for (year = 0; year < 20; year++) {
    rate = 30 * i
    print year "," block "," rate "," 200 + rate / 10 - (rate - 161 - 2 * year) ^ 2 / 400 + block % 9
  }
}' > trial.csv
timeout 60 "$PROGRAM" trial.csv --by year --usual 200 --step 25 --grain 5 --fertilizer 0.5 \
  -o chart.svg 2> summary
grep -qx 'Apply 180 lb/ac, nearly best 172 to 188 lb/ac' summary
grep -qx 'Set the applicator to 175 lb/ac, which gives up $0.31/ac.' summary
grep -qx 'Your usual 200 lb/ac gives up $5.00/ac.' summary
grep -qx 'Trial 19: the rate to apply gives up $4.51/ac.' summary
test "$(grep -c 'class="strip"' chart.svg)" = 200000
