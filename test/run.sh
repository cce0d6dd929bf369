#!/bin/sh
# Recalls six hours of one node's counters from the demo pipeline, with the built program.
set -eu
. "$(dirname "$0")/helpers.sh"

sh "$(dirname "$0")/../demo/make-pipeline.sh" p
incident='--node north1 --from 2027-01-07T06:00:00Z --to 2027-01-07T12:00:00Z'

cp -R p before
"$PROGRAM" plan p $incident > report
diff -r before p
expect_line 'Bad counter files (24)'
expect_line 'Step 3. Withdraw results (8)'
expect_line 'Step 6. Requeue healthy inputs (43)'
expect_line '  out/daily/2027-01-07.csv: sent to billing'

"$PROGRAM" apply p $incident > report
expect_line 'Done. The report is .recall/1/report.txt.'
test "$(find p/queue -type f | wc -l)" = 43
cmp p/queue/daily/out/regional/south.csv p/out/regional/south.csv
test ! -e p/out/daily/2027-01-07.csv

# Putting the withdrawn files back and emptying the queues restores the pipeline exactly.
cp -R p/.recall/1/withdrawn/. p
rm -r p/.recall p/queue/*/*
diff -r before p
