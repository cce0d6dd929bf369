#!/bin/sh
# Recalls from a day of 1,000 nodes, which is 96,000 counter files, and then corrects them.
set -eu

sh "$(dirname "$0")/../demo/make-pipeline.sh" p 500
"$PROGRAM" apply p --node north1 --from 2027-01-07T06:00:00Z --to 2027-01-07T12:00:00Z > report

count() { find "$@" -type f | wc -l; }

test "$(count p/raw)" = $((96000 - 24))
test "$(count p/queue/hourly)" = $((499 * 24))
test "$(count p/queue -name '*_north1.csv')" = 0
test "$(count p/queue/regional)" = 18
test "$(count p/done)" = $((51 - 8))

mkdir p/resent
for file in p/.recall/1/withdrawn/raw/*; do echo calls,7 > "p/resent/${file##*/}"; done
"$PROGRAM" apply p --corrected resent > report

test "$(count p/raw)" = 96000
test "$(count p/queue/hourly)" = $((500 * 24))
test "$(count p/queue/regional)" = 18
