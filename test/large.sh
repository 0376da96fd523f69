#!/bin/sh
# Runs trials far larger than any field holds: many blocks, and then many rates.
set -eu

# The yields follow a hump that is best at 180, with some blocks better than others.
check() {
  awk -v blocks="$1" -v rates="$2" 'BEGIN {
    print "block,rate,yield"
    for (block = 0; block < blocks; block++) for (i = 0; i < rates; i++) {
      rate = 240 * i / (rates - 1)
      print block "," rate "," 100 + rate - rate * rate / 400 + block % 9
    }
  }' > trial.csv
  timeout 60 "$PROGRAM" trial.csv --grain 5 --fertilizer 0.5 -o chart.svg 2> summary
  grep -qx 'Best rate: 180 lb/ac' summary
  test "$(grep -c 'class="strip"' chart.svg)" = $(($1 * $2))
}

check 20000 10
check 4 1000

# A yield monitor's export has another rate on nearly every row.
check 1 15000
