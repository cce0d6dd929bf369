#!/bin/sh
# Recalls six hours of one node's counters from the demo pipeline, and applies their corrections.
set -eu
. "$(dirname "$0")/helpers.sh"

sh "$(dirname "$0")/../demo/make-pipeline.sh" p
"$PROGRAM" apply p --node north1 --from 2027-01-07T06:00:00Z --to 2027-01-07T12:00:00Z > report

expect_refused() {
  code=0
  "$PROGRAM" apply p --corrected "$1" > report 2> complaint || code=$?
  test $code = 1
  test ! -s report
}

cp -R p/.recall/1/withdrawn/raw p/resent
expect_refused resent

for file in p/resent/*; do echo calls,7 > "$file"; done
cp -R p/resent outside
ln -s ../outside p/linked
expect_refused linked
expect_refused "$PWD/outside"

"$PROGRAM" apply p --corrected resent > report
expect_line 'Step 5. Put corrected files in place (24)'
expect_line 'Step 6. Requeue healthy inputs (24)'
expect_line 'Needed, but already in the queue (43)'
expect_line '  out/daily/2027-01-07.csv: sent to billing'
test -z "$(ls p/resent)"
test "$(grep -lx calls,7 p/raw/* p/queue/hourly/raw/* | wc -l)" = 48
