#!/bin/sh
# make-pipeline.sh FOLDER [NODES]
#
# Makes a pipeline that has merged one day of counters, in a new folder. Each of two regions has
# NODES nodes (2 by default), which send a file every 15 minutes. The daily total went to billing.
set -eu

nodes=${2:-2}
mkdir "$1"
cd "$1"
mkdir raw
for stage in hourly regional daily; do mkdir -p "queue/$stage" "out/$stage" "done/$stage"; done

cat > pipeline.json <<END
{
  "counters": "raw",
  "stages": [
    {"name": "hourly", "queue": "queue/hourly", "results": "out/hourly", "markers": "done/hourly"},
    {"name": "regional", "queue": "queue/regional", "results": "out/regional", "markers": "done/regional"},
    {"name": "daily", "queue": "queue/daily", "results": "out/daily", "markers": "done/daily"}
  ]
}
END

awk -v nodes="$nodes" '
function save(path, text) { print text > path; close(path) }
function clock(minutes) { return sprintf("%02d%02d+0000", int(minutes / 60) % 24, minutes % 60) }
function with(list, path) { return list (list == "" ? "" : ", ") "\"" path "\"" }
function result(stage, name, calls, inputs, sent_to,  path) {
  path = "out/" stage "/" name
  save(path, "calls," calls)
  save(path ".note.json", "{\"inputs\": [" inputs "], \"sent_to\": [" sent_to "]}")
  save("done/" stage "/" name ".done", "")
  return path
}
BEGIN {
  split("north south", regions)
  for (r = 1; r <= 2; r++) {
    hours = ""
    for (hour = 0; hour < 24; hour++) {
      counters = ""
      for (node = 1; node <= nodes; node++) {
        for (at = hour * 60; at < hour * 60 + 60; at += 15) {
          path = "raw/A20270107." clock(at) "-" clock(at + 15) "_" regions[r] node ".csv"
          save(path, "calls,10")
          counters = with(counters, path)
        }
      }
      hours = with(hours, result("hourly", sprintf("%s-%02d.csv", regions[r], hour), nodes * 40, counters, ""))
    }
    totals = with(totals, result("regional", regions[r] ".csv", nodes * 960, hours, ""))
  }
  result("daily", "2027-01-07.csv", nodes * 1920, totals, "\"billing\"")
}'
