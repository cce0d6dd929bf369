import file_details
import system { FakeDisk }

fn small_disk() -> FakeDisk {
  var disk = FakeDisk.new()
  disk.write_file(
    "p/pipeline.json",
    `{"counters": "raw", "stages": [{"name": "s", "queue": "in", "results": "out", "markers": "ok"}]}`,
  )
  for path in ["raw/07/a", "out/h", "ok/h.done", "in/raw/07/a", "out/.h.tmp", "raw/.new/b"] {
    disk.write_file("p/{path}", "")
  }

  disk.write_file(
    "p/out/h.note.json",
    `{"inputs": ["raw/07/a"], "sent_to": ["billing"], "rows": 4}`,
  )
  disk
}

with Fs, Disk, FileInfo, FileControl = small_disk()

fn survey() -> Pipeline { Pipeline.survey(io.Folder.open_to_read("p")) }

fn complaint() -> Text {
  _ = survey() catch e { return "{e}" }
  "none"
}

test "a survey finds everything but hidden files" {
  pipeline = survey()
  expect pipeline.files.keys() == ["raw/07/a", "out/h"]
  expect pipeline.notes.keys() == ["out/h"]
  expect pipeline.notes["out/h"] == Note { inputs: ["raw/07/a"], sent_to: ["billing"] }
  expect pipeline.markers.keys() == ["ok/h.done"]
  expect pipeline.queued.keys() == [Queued { stage: 0, input: "raw/07/a" }]
}

test "a note that can't be understood stops the survey" {
  io.save(
    "p/out/h.note.json",
    each("", `{}`, `{"inputs": ["raw/07/a"`, `{"inputs": ["raw/./07/a"]}`, `{"inputs": ["a"]}`),
  )
  expect complaint().starts_with("out/h.note.json: ")
}

test "a note of a note stops the survey" {
  io.save("p/out/h.note.json.note.json", `{"inputs": []}`)
  expect complaint() == "out/h.note.json.note.json can't be a result's note"
}

test "a missing folder stops the survey" {
  io.remove_tree("p/out")
  expect complaint().ends_with("no such file or folder")
}

test "a link stops the survey" {
  file_details.make_symlink("h", "p/out/latest")
  expect complaint() == "out/latest is a link or a special file"
}

test "a folder on another disk stops the survey" {
  folder = each("raw", "raw/07")
  Fs.mount("p/{folder}")
  expect complaint() == "{folder} isn't on the same disk as pipeline.json"
}
