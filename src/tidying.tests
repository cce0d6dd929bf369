// What deleting a part of .recall does to later runs.
import server/scenarios { remove_file, run_command }
import ./main as program
import ./samples { add_file, all_files, apply, listed }

const correct = "--corrected resent"

fn after_the_usual_start(scene: fn()) {
  scenarios.run(program.main, autostart: false, () => {
    samples.make_the_usual_start()
    scene()
  })
}

// Deletes a file, or all the files in a folder.
fn delete(path: Str) {
  for name, _ in all_files() {
    if name == path or name.starts_with("{path}/") { remove_file("p/{name}") }
  }
}

fn expect_refused_for(note: Str) {
  before = all_files()
  for command in ["plan", "apply", "apply --allow-gaps --allow-untraced"] {
    refused = run_command("{command} p {correct}")
    expect refused.exit_code == 1 and refused.stdout == "" and refused.stderr.contains(note)
  }

  expect all_files() == before
}

fn expect_redoes_both() {
  applied = run_command("apply p {correct}")
  expect applied.exit_code == 0
  expect listed(applied.stdout, "For the pipeline to rebuild") == ["day/d", "hour/h"]
  expect applied.stdout.contains("day/d: sent to billing\n")
}

test "a correction is refused if what an earlier recall withdrew has been deleted" with scenarios {
  after_the_usual_start(() => {
    delete(".recall/1/withdrawn")
    expect_refused_for(".recall/1/withdrawn/day/d.note.json")
    apply("raw/b")
  })
}

test "it's refused until a missing note is back, but doesn't need the results" with scenarios {
  after_the_usual_start(() => {
    note = ".recall/1/withdrawn/hour/h.note.json"
    contents = all_files()[note]
    for path in [note, ".recall/1/withdrawn/hour/h", ".recall/1/withdrawn/day/d"] { delete(path) }
    add_file("{note}.gz")
    expect_refused_for(note)

    scenarios.write_file("p/{note}", contents)
    expect_redoes_both()
  })
}
