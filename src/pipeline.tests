import file_details
import system { FakeDisk }

fn small_disk() -> FakeDisk {
  var disk = FakeDisk.new()
  disk.write_file(
    "p/pipeline.json",
    `{"counters": "raw", "stages": [{"name": "s", "queue": "in", "results": "out", "markers": "ok"}]}`,
  )
  for path in ["raw/07/a", "out/h", "ok/h.done", "in/raw/07/a", "out/.h.tmp", "raw/.new/b"] {
    disk.write_file("p/{path}", "")
  }

  disk.write_file(
    "p/out/h.note.json",
    `{"inputs": ["raw/07/a"], "sent_to": ["billing"], "rows": 4}`,
  )
  disk
}

with Fs, Disk, FileInfo, FileControl = small_disk()

fn survey() -> Pipeline { Pipeline.survey(io.Folder.open_to_read("p")) }

fn complaint() -> Text {
  _ = survey() catch e { return "{e}" }
  "none"
}

test "a survey finds everything but hidden files" {
  pipeline = survey()
  expect pipeline.files.keys() == ["raw/07/a", "out/h"]
  expect pipeline.notes.keys() == ["out/h"]
  expect pipeline.notes["out/h"] == Note { inputs: ["raw/07/a"], sent_to: ["billing"] }
  expect pipeline.markers.keys() == ["ok/h.done"]
  expect pipeline.queued.keys() == [Queued { stage: 0, input: "raw/07/a" }]
}

test "a note that can't be understood stops the survey" {
  io.save(
    "p/out/h.note.json",
    each("", `{}`, `{"inputs": ["raw/07/a"`, `{"inputs": ["raw/./07/a"]}`, `{"inputs": ["a"]}`),
  )
  expect complaint().starts_with("out/h.note.json: ")
}

fn save_note_with(members: Str) { io.save("p/out/h.note.json", "\{\"inputs\": [], {members}}") }

table Separator | text: Str {
  underscore    | "_"
  hyphen        | "-"
  space         | " "
}

test "however sent_to is spelled, its recipients are read or the note is refused" (
  is_capital: [Bool; 6],
  gaps: [List<Separator>; 7],
) {
  fillers = gaps.map(gap => gap.map(separator => separator.text).join(""))
  var field = copy fillers[0]
  for at, letter in ["s", "e", "n", "t", "t", "o"] {
    field.add(if is_capital[at] { letter.upper_ascii() } else { letter })
    field.add(fillers[at + 1])
  }

  if each(false, true) { field = "sent_to" }  // It's too rare to be drawn.
  save_note_with("\"{field}\": [\"billing\"]")
  if field == "sent_to" {
    expect survey().notes["out/h"].sent_to == ["billing"]
  } else {
    expect complaint() == "out/h.note.json: the field \"{field}\" must be spelled sent_to"
  }
}

test "a misspelling is refused whatever it holds, and whatever is beside it" {
  save_note_with(each(`"sentTo": null`, `"sent_to": ["a"], "sentTo": []`, `"sent\u0054o": 1`))
  expect complaint() == `out/h.note.json: the field "sentTo" must be spelled sent_to`
}

test "other unknown fields are skipped" {
  save_note_with(
    each(
      `"sent.to": ["a"], "sent_too": ["a"], "resent_to": ["a"]`,
      `"extra": {"sentTo": ["a"]}, "remark": "sentTo"`,
      `"rows": 1, "rows": 2`,
      "\"deep\": {"[".repeat(120)}{"]".repeat(120)}",
    )
  )
  expect survey().notes["out/h"] == Note { inputs: [] }
}

test "a note of a note stops the survey" {
  io.save("p/out/h.note.json.note.json", `{"inputs": []}`)
  expect complaint() == "out/h.note.json.note.json can't be a result's note"
}

test "a missing folder stops the survey" {
  io.remove_tree("p/out")
  expect complaint().ends_with("no such file or folder")
}

test "a link stops the survey" {
  file_details.make_symlink("h", "p/out/latest")
  expect complaint() == "out/latest is a link or a special file"
}

test "a folder on another disk stops the survey" {
  folder = each("raw", "raw/07")
  Fs.mount("p/{folder}")
  expect complaint() == "{folder} isn't on the same disk as pipeline.json"
}
