// Which files a FOLDER of corrections gives, and which are refused.
import system { FakeDisk }

// Recall 1 withdrew raw/07/a, which had other bytes in a queue, and found raw/b compressed.
fn recalled_disk() -> FakeDisk {
  var disk = FakeDisk.new()
  for (path, contents) in [
    (
      "pipeline.json",
      `{"counters": "raw", "stages": [{"name": "s", "queue": "q/s", "results": "out", "markers": "ok"}]}`,
    ),
    (
      ".recall/1/journal.json",
      `{"fault": {"files": ["raw/07/a", "raw/b"]}, "progress": "finished"}`,
    ),
    (".recall/1/report.txt", "Bad counter files (3)\n  raw/07/a\n  raw/b\n  raw/b.gz\n"),
    (".recall/1/withdrawn/raw/07/a", "bad"),
    (".recall/1/withdrawn/q/s/raw/07/a", "worse"),
    (".recall/1/withdrawn/raw/b.gz", "bad"),
    (".recall/1/withdrawn/out/h.note.json", `{"inputs": ["raw/b"]}`),
    ("new/07/a", "good"),
  ] {
    disk.write_file("p/{path}", contents)
  }

  for folder in ["raw", "q/s", "out", "ok"] { disk.write_file("p/{folder}/.keep", "") }
  disk
}

with Fs, Disk, FileInfo, FileControl = recalled_disk()

fn found(folder: Str = "new") -> List<(Text, Text)> {
  root = io.Folder.open_to_read("p")
  pipeline = Pipeline.survey(root)
  find(root, pipeline, History.read(root, pipeline.layout), folder_named(folder), Set()).into_list()
}

fn complaint(folder: Str = "new") -> Text {
  _ = found(folder) catch e { return "{e}" }
  "none"
}

test "each file that isn't hidden corrects the same path in the counters folder" {
  for path in ["b", ".c.part"] { Fs.write_file("p/new/{path}", "good") }
  expect found(each("new", "./new", "new//", "raw/../new"))
    == [("raw/07/a", "new/07/a"), ("raw/b", "new/b")]
}

test "a FOLDER that's missing, outside or overlapping is refused" {
  expect complaint("old").contains("no such file or folder")
  for outside in ["", ".", "..", "../new", "new/../../new", "/new"] {
    expect complaint(outside).contains("must be a folder inside")
  }

  for overlapping in [
    "raw", "./raw/07", "q", "out/new", "ok/", ".recall", ".recall/1/withdrawn/raw",
  ] {
    expect complaint(overlapping).ends_with("overlap")
  }
}

test "a path that no recall listed as bad can't be corrected" {
  name = each("a", "07/a.gz")
  Fs.write_file("p/new/{name}", "good")
  expect complaint() == "new/{name} can't correct raw/{name}: no recall listed that as bad"
}

test "a correction has to have a name that the notes list, if they list any" {
  Fs.write_file("p/new/b.gz", "good")
  expect complaint() == "new/b.gz can't correct raw/b.gz: the notes only list it as raw/b"
  Fs.write_file("p/out/g.note.json", `{"inputs": ["raw/b.gz"]}`)
  expect complaint() == "none"
}

test "a correction replaces nothing in the counters folder or a queue" {
  Fs.write_file(each("p/raw/07/a", "p/raw/07/a/.keep", "p/q/s/raw/07/a"), "good")
  expect complaint().starts_with("new/07/a can't correct raw/07/a: that's already ")
}

test "no withdrawn copy can come back" {
  Fs.write_file("p/new/07/a", each("bad", "worse"))
  expect complaint()
    .starts_with("new/07/a can't correct raw/07/a: it has the same bytes as .recall/1/")
}
