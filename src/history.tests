// What's read back from the folders that real recalls leave.
import server/scenarios { main_host, remove_file, write_file }
import ./samples { add_file, add_result, apply, bad_file, incident, with_sample }

fn read_history() -> History {
  var disk = main_host().edit_disk(disk => copy disk)
  with Fs, Disk, FileInfo, FileControl = edit disk {
    root = io.Folder.open_to_read("p")
    History.read(root, layout.parse(root.read(layout.file_name)))
  }
}

test "a file was bad if any recall listed it, even one that was already gone" with scenarios {
  with_sample(() => {
    odd = "raw/two\n\nlines"
    add_result("hour/3", [odd])
    apply(incident)
    apply("'{odd}'")
    history = read_history()
    expect [bad_file, odd, "raw/a", "raw/two"].map(path => history.was_bad(path))
      == [true, true, false, false]
  })
}

test "every withdrawn copy of a counter file is found, with the queues that held one"
    with scenarios {
  with_sample(() => {
    apply(incident)
    add_file("q/day/{bad_file}")
    apply(incident)
    history = read_history()
    expect history.copies.keys() == [bad_file]
    expect history.copies[bad_file]
      == [".recall/1/withdrawn/{bad_file}", ".recall/2/withdrawn/q/day/{bad_file}"]
    expect history.pulled.keys() == [Queued { stage: 1, input: bad_file }]
  })
}

test "a result's notes are merged oldest first, and the last gives its healthy inputs"
    with scenarios {
  with_sample(() => {
    apply("raw/b")
    add_result("hour/3", [bad_file])
    add_result("day/1", ["hour/3", "hour/1", bad_file], sent_to: ["press", "billing"])
    apply(incident)
    history = read_history()
    expect history.notes["day/1"].merged == Note {
      inputs: ["hour/1", "hour/2", "hour/3", bad_file],
      sent_to: ["billing", "regulator", "press"],
    }

    expect history.healthy_inputs(history.notes["day/1"]) == ["hour/1"]
  })
}

test "a record that can't be read isn't passed over" with scenarios {
  with_sample(() => {
    apply(incident)
    apply("raw/b")
    match each("report.txt", "journal.json", "withdrawn/day/1.note.json") {
      "report.txt" => remove_file("p/.recall/1/report.txt")
      name => write_file("p/.recall/1/{name}", "[")
    }

    expect read_history() fails _
  })
}
