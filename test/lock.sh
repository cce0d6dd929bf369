#!/bin/sh
# A recall waits for a stage that holds the shared lock, and withdraws what that stage makes.
set -eu

command -v flock > /dev/null || { echo "there's no flock command" > "$SKIP_FILE"; exit 0; }

sh "$(dirname "$0")/../demo/make-pipeline.sh" p
flock -s p sh -ec '
  touch started
  sleep 1
  echo "{\"inputs\": [\"out/regional/north.csv\"]}" > p/out/daily/late.csv.note.json
  echo calls,1920 > p/out/daily/late.csv
' &
stage=$!
while [ ! -e started ] && kill -0 $stage; do sleep 0.05; done

"$PROGRAM" apply p --node north1 --from 2027-01-07T06:00:00Z --to 2027-01-07T12:00:00Z > report
wait $stage
test ! -e p/out/daily/late.csv
test -e p/.recall/1/withdrawn/out/daily/late.csv
