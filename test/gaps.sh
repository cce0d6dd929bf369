#!/bin/sh
# Recalls from a day of 1,000 nodes, when the counter files of 100 healthy ones are gone.
set -eu
. "$(dirname "$0")/helpers.sh"

sh "$(dirname "$0")/../demo/make-pipeline.sh" p 500
rm p/raw/*_north2??.csv
"$PROGRAM" apply p --node north1 --from 2027-01-07T06:00:00Z --to 2027-01-07T12:00:00Z \
  --allow-gaps > report

expect_line 'Short of data (8)'
expect_line '  out/daily/2027-01-07.csv: out/regional/north.csv (short)'
test "$(grep -o '_north2...csv (left out)' report | wc -l)" = $((100 * 24))
test "$(find p/queue/hourly -type f | wc -l)" = $((399 * 24))

# The corrections don't ask for those again.
mkdir p/resent
for file in p/.recall/1/withdrawn/raw/*; do echo calls,7 > "p/resent/${file##*/}"; done
"$PROGRAM" apply p --corrected resent > report
expect_line "Can't be rebuilt (0)"
expect_line 'Step 6. Requeue healthy inputs (24)'
