// A small pipeline on a simulated machine, for the tests that run the whole program.
import json
import random
import server/scenarios {
  CommandResult, main_host, read_file, remove_file, run_command, write_file,
}
import ./main as program
import ./plan { Withdrawal }

pub const bad_file = "raw/A20270107.0600+0000-0615+0000_n1.xml"
pub const incident = "--node n1 --from 2027-01-07T06:00:00Z --to 2027-01-07T12:00:00Z"
pub const correct = "--corrected resent"

// Makes the empty pipeline p, whose stage s has the folders q/s, s and ok/s.
pub fn make_pipeline(stages: [Text]) {
  entries = stages.map(name => {
    json.object()
      .put("name", name)
      .put("queue", "q/{name}")
      .put("results", name)
      .put("markers", "ok/{name}")
      .finish()
  })

  write_file("p/pipeline.json", `{"counters": "raw", "stages": [` + entries.join(",") + `]}`)
  write_file("p/raw/.keep", "")
  for name in stages {
    for folder in ["q/{name}", "{name}", "ok/{name}"] { write_file("p/{folder}/.keep", "") }
  }
}

// Makes the empty pipeline p, with the stages and folders of the one in demo/.
pub fn make_demo_pipeline() {
  entries = ["hourly", "regional", "daily"].map(name => {
    for folder in ["queue", "out", "done"] { write_file("p/{folder}/{name}/.keep", "") }
    json.object()
      .put("name", name)
      .put("queue", "queue/{name}")
      .put("results", "out/{name}")
      .put("markers", "done/{name}")
      .finish()
  })

  write_file("p/pipeline.json", `{"counters": "raw", "stages": [` + entries.join(",") + `]}`)
  write_file("p/raw/.keep", "")
}

// Each file holds its own path, so a test can tell where a copy came from.
pub fn add_file(path: Str) { write_file("p/{path}", path) }

pub fn add_result(path: Str, inputs: List<Text>, sent_to: List<Text> = []) {
  add_file(path)
  add_file("ok/{path}.done")
  add_note(path, inputs, sent_to)
}

pub fn add_note(path: Str, inputs: List<Text>, sent_to: List<Text> = []) {
  write_file(
    "p/{path}.note.json",
    "\{\"inputs\": {json.encode(inputs)}, \"sent_to\": {json.encode(sent_to)}}",
  )
}

// Puts a correction of raw/NAME in the folder resent.
pub fn resend(name: Str, contents: Str = "corrected") { write_file("p/resent/{name}", contents) }

// The bad file and raw/a make hour/1, which is still in the next queue. raw/b makes hour/2, and the
// two hours make day/1.
pub fn make_sample() {
  make_pipeline(["hour", "day"])
  for path in [bad_file, "raw/a", "raw/b", "q/day/hour/1"] { add_file(path) }
  add_result("hour/1", [bad_file, "raw/a"])
  add_result("hour/2", ["raw/b"])
  add_result("day/1", ["hour/1", "hour/2"], sent_to: ["billing", "regulator"])
}

pub fn with_sample(scene: fn()) {
  scenarios.run(program.main, autostart: false, () => {
    make_sample()
    scene()
  })
}

pub fn is_live(path: Str) -> Bool { read_file("p/{path}") is not none }

pub fn apply(arguments: Str) { expect run_command("apply p {arguments}").exit_code == 0 }

pub fn expect_prints(command: Str, report: Str) {
  expect run_command(command) == CommandResult { stdout: "{report}\n" }
}

// Checks that the corrections in `folder` are refused whatever the options, and change nothing.
pub fn expect_refused(folder: Str, complaint: Str) {
  before = all_files()
  for command in [
    "plan",
    "apply",
    "apply --allow-untraced",
    "apply --allow-gaps --allow-untraced",
  ] {
    refused = run_command("{command} p --corrected {folder}")
    expect refused.exit_code == 1 and refused.stdout == "" and refused.stderr.contains(complaint)
  }

  expect all_files() == before
}

// Runs a recall, which fails when it reaches `path`.
pub fn cut_short_at(path: Str, selection: Str = incident) {
  main_host().edit_disk(disk => disk.denied = ["p/{path}"])
  failed = run_command("apply p {selection}")
  expect failed.exit_code == 1 and failed.stderr.contains("The recall isn't finished.")
  main_host().edit_disk(disk => disk.denied = [])
}

// Runs a recall until it comes to a random one of the files that it withdraws, if there are any.
pub fn stop_partway(selection: Str, edit rng: random.Rng) -> Bool {
  preview = run_command("plan p {selection}").stdout
  moves = Withdrawal.all
    .filter(kind => preview.contains(kind.title))
    .flat_map(kind => listed(preview, kind.title))
  path = rng.choice(moves) else return false
  number = all_files().count((name, _) => name.ends_with("/journal.json")) + 1
  cut_short_at(".recall/{number}/withdrawn/{path}", selection)
  true
}

// Deletes about half of the inputs that a report requeues from their own folders, and returns
// those.
pub fn delete_some_inputs(report: Str, edit rng: random.Rng) -> List<Text> {
  inputs = listed(report, "Requeue healthy inputs")
    .filter_map(entry => entry.trim_prefix("q/").cut('/').1.map(input => "{input}"))
  deleted = Set.of(inputs)
    .keys()
    .filter(input => { read_file("p/{input}") is not none and rng.below(2) == 0 })

  for input in deleted { remove_file("p/{input}") }
  deleted
}

// Every file in the pipeline's folder, hidden or not, with its contents.
pub fn all_files() -> Map<Text, Text> {
  main_host().edit_disk(disk => {
    var files = Map<Text, Text>()
    for path, contents in disk.files {
      if path.strip_prefix("p/") is some(below) { files[below] = contents.utf8_lossy() }
    }

    files
  })
}

// The same, without the recalls' own folder.
pub fn live_files() -> Map<Text, Text> {
  var files = all_files()
  files.retain((path, _) => not path.starts_with(".recall/"))
  files
}

// The report that a finished command sends the operator to.
pub fn saved_report(output: Str) -> Text {
  path = output.cut_text("Done. The report is ").1?.trim_suffix(".\n")
  read_file("p/{path else panic("it names its report")}") else panic("it's there")
}

// The lines of a section of the report.
pub fn lines_under(report: Str, title: Str) -> List<Text> {
  (_, some(rest)) = report.cut_text("{title} (") else panic("the report has that section")
  rest.cut_text("\n\n").0.lines()[1..].map(line => "{line.trim()}")
}

// The lines under "Short of data", which a report only has if there are any.
pub fn short_of_data(report: Str) -> List<Text> {
  if report.contains("Short of data (") { lines_under(report, "Short of data") } else { [] }
}

// The paths that a section of the report lists.
pub fn listed(report: Str, title: Str) -> List<Text> {
  lines_under(report, title).map(line => "{line.cut(':').0}")
}

// Plays a stage, which makes a result and takes its inputs out of the queue.
pub fn rebuild(path: Str, inputs: List<Text>, sent_to: List<Text> = []) {
  add_result(path, inputs, sent_to)
  for entry in inputs.map(input => "p/q/{path.cut('/').0}/{input}") {
    if read_file(entry) is not none { remove_file(entry) }
  }
}

// hour/h and day/d were rebuilt without raw/a, day/d went to billing, and raw/a has been resent.
pub fn make_the_usual_start() {
  make_pipeline(["hour", "day"])
  for path in ["raw/a", "raw/b"] { add_file(path) }
  add_result("hour/h", ["raw/a", "raw/b"])
  add_result("day/d", ["hour/h"])
  apply("raw/a")
  rebuild("hour/h", ["raw/b"])
  rebuild("day/d", ["hour/h"], sent_to: ["billing"])
  resend("a")
}

// raw/b is gone, and went into hour/h and day/d.
pub fn with_a_gone_input(scene: fn()) {
  scenarios.run(program.main, autostart: false, () => {
    make_pipeline(["hour", "day", "alarm"])
    for name in ["a", "c", "e", "f"] { add_file("raw/{name}") }
    add_result("hour/h", ["raw/a", "raw/b", "raw/c"])
    add_result("hour/k", ["raw/e", "raw/f"])
    add_result("day/d", ["hour/h", "hour/k"], sent_to: ["billing"])
    scene()
  })
}
