// What deleting a part of .recall does to later runs.
import server/scenarios { remove_file, run_command, write_file }
import ./main as program
import ./samples {
  add_file, add_result, all_files, apply, correct, cut_short_at, expect_refused, listed, rebuild,
}

fn after_the_usual_start(scene: fn()) {
  scenarios.run(program.main, autostart: false, () => {
    samples.make_the_usual_start()
    scene()
  })
}

// Deletes a file, or all the files in a folder.
fn delete(path: Str) {
  for name, _ in all_files() {
    if name == path or name.starts_with("{path}/") { remove_file("p/{name}") }
  }
}

fn expect_redoes_both() {
  applied = run_command("apply p {correct}")
  expect applied.exit_code == 0
  expect listed(applied.stdout, "For the pipeline to rebuild") == ["day/d", "hour/h"]
  expect applied.stdout.contains("day/d: sent to billing\n")
}

test "a correction is refused if what an earlier recall withdrew has been deleted" with scenarios {
  after_the_usual_start(() => {
    delete(".recall/1/withdrawn")
    expect_refused("resent", ".recall/1/withdrawn/day/d.note.json")
    apply("raw/b")
  })
}

test "it's refused until a missing note is back, but doesn't need the results" with scenarios {
  after_the_usual_start(() => {
    note = ".recall/1/withdrawn/hour/h.note.json"
    contents = all_files()[note]
    for path in [note, ".recall/1/withdrawn/hour/h", ".recall/1/withdrawn/day/d"] { delete(path) }
    add_file("{note}.gz")
    expect_refused("resent", note)

    write_file("p/{note}", contents)
    expect_redoes_both()
  })
}

// The usual start, except that its recall withdrew day/d's note, and was cut short before hour/h's.
fn after_an_interrupted_recall(meanwhile: fn(), scene: fn()) {
  scenarios.run(program.main, autostart: false, () => {
    samples.make_pipeline(["hour", "day"])
    for path in ["raw/a", "raw/b"] { add_file(path) }
    add_result("hour/h", ["raw/a", "raw/b"])
    add_result("day/d", ["hour/h"])
    cut_short_at(".recall/1/withdrawn/hour/h.note.json", "raw/a")
    meanwhile()
    apply("raw/a")
    rebuild("hour/h", ["raw/b"])
    rebuild("day/d", ["hour/h"], sent_to: ["billing"])
    samples.resend("a")
    scene()
  })
}

test "a note that an interrupted recall never withdrew isn't missing" with scenarios {
  after_an_interrupted_recall(
    () => if each(false, true) { delete("hour/h.note.json") },
    () => expect_redoes_both(),
  )
}

test "one that it did withdraw is, as is one that the next run did" with scenarios {
  after_an_interrupted_recall(
    () => {},
    () => {
      note = each(".recall/1/withdrawn/day/d.note.json", ".recall/2/withdrawn/hour/h.note.json")
      delete(note)
      expect_refused("resent", note)
    },
  )
}

test "an old recall's whole folder may be deleted" with scenarios {
  after_an_interrupted_recall(
    () => {},
    () => {
      delete(".recall/1")
      expect_redoes_both()
    },
  )
}

test "a correction that was begun is finished without a note, but takes in no more" with scenarios {
  after_the_usual_start(() => {
    cut_short_at(".recall/2/withdrawn/hour/h", correct)
    delete(".recall/1/withdrawn")
    samples.resend("b")
    expect_refused("resent", ".recall/1/withdrawn/day/d.note.json")

    delete("resent/b")
    expect_redoes_both()
    expect run_command("apply p {correct}").stdout.starts_with("Recall 3 has already")
  })
}

test "a recall of bad files gives the recipients that are still known" with scenarios {
  after_the_usual_start(() => {
    apply(correct)
    rebuild("hour/h", ["raw/a", "raw/b"])
    rebuild("day/d", ["hour/h"], sent_to: ["press"])
    (deleted, known) = each(("1", "billing, press"), ("2", "press"))
    delete(".recall/{deleted}/withdrawn")
    applied = run_command("apply p raw/b")
    expect applied.exit_code == 0 and applied.stdout.contains("day/d: sent to {known}\n")
  })
}
