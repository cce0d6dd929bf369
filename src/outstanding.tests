// What a later recall makes of the results that the sample's recall withdrew.
import server/scenarios { main_host, remove_file, run_command }
import ./samples { add_file, add_result, bad_file, incident, with_sample }

fn after_the_samples_recall(scene: fn()) {
  with_sample(() => {
    samples.apply(incident)
    scene()
  })
}

test "a result that's been rebuilt is traced by its new note" with scenarios {
  after_the_samples_recall(() => {
    add_file("raw/c")
    add_result("hour/1", ["raw/c"])
    expect not run_command("plan p raw/a").stdout.contains("day/1")
    expect run_command("plan p raw/c").stdout.contains("day/1: sent to billing")
  })
}

test "a withdrawn result that turns up again without a note isn't taken for healthy"
    with scenarios {
  after_the_samples_recall(() => {
    match each("hour/1", "q/day/hour/1", "day/late") {
      "day/late" => add_result("day/late", ["hour/1"])
      path => add_file(path)
    }

    expect run_command("plan p raw/b").stdout
      .contains("Can't be traced (1)\n  hour/1: it has no note\n")
  })
}

test "an input that's deleted with its note is gone, but doesn't stop a recall" with scenarios {
  after_the_samples_recall(() => {
    for path in ["hour/2", "hour/2.note.json", "q/day/hour/2"] { remove_file("p/{path}") }
    second = run_command("apply p raw/a")
    expect second.exit_code == 0 and second.stdout.contains("day/1: it needs hour/2 (gone)")
  })
}

test "the results of a stage that's been dropped are forgotten" with scenarios {
  after_the_samples_recall(() => {
    samples.make_pipeline(["hour"])
    second = run_command("apply p raw/a")
    expect second.exit_code == 0 and not second.stdout.contains("day/1")
  })
}

test "a recall can follow one that an earlier version made" with scenarios {
  after_the_samples_recall(() => {
    remove_file("p/.recall/1/outstanding.json")
    expect run_command("apply p raw/a").exit_code == 0
  })
}

test "a recall that's cut short still hands on what it didn't touch" with scenarios {
  set_time_limit(120s)
  after_the_samples_recall(() => {
    _ = simulate(() => run_command("apply p raw/b"))
    expect run_command("apply p raw/b").exit_code == 0
    expect run_command("plan p raw/a").stdout.contains("""
      Can't be rebuilt (2)
        day/1: it was made from bad data alone
        hour/1: it was made from bad data alone
      """)
  })
}

// Leaves hour/1 to be redone, while day/1, which can't be, still lists it.
fn redo_under_a_kept_result() {
  add_result("hour/1", ["raw/a"])
  add_result("day/1", ["hour/1", "hour/2", "raw/gone"], sent_to: ["billing"])
  samples.resend(bad_file.trim_prefix("raw/"))
  expect run_command("apply p --corrected resent").stdout
    .contains("day/1: it needs raw/gone (gone)")
}

test "damage is traced through a redone result that a kept one still lists" with scenarios {
  after_the_samples_recall(() => {
    redo_under_a_kept_result()
    add_file("q/hour/raw/unrelated")
    expect run_command("apply p raw/unrelated").exit_code == 0

    later = run_command("apply p {each("raw/a", bad_file)}")
    expect later.exit_code == 0 and later.stdout.contains("Withdraw results (1)\n  day/1\n")
  })
}

test "a recall of the kept result still knows the redone one after it's cut short" with scenarios {
  after_the_samples_recall(() => {
    redo_under_a_kept_result()
    main_host().edit_disk(disk => disk.denied = ["p/.recall/3/withdrawn/day"])
    expect run_command("apply p raw/gone").exit_code == 1
    main_host().edit_disk(disk => disk.denied = [])

    resumed = run_command("apply p raw/gone")
    expect resumed.exit_code == 0 and resumed.stdout.contains("Can't be rebuilt (0)")
  })
}
