// Who a report says that a result was sent to, once it has had several versions.
import server/scenarios { main_host, remove_file, run_command, write_file }
import ./main as program
import ./samples { add_file, add_result, apply, cut_short_at, expect_prints, lines_under, rebuild }

// The version of day/d that billing has was redone, and the new one hasn't been sent.
fn after_a_correction(scene: fn()) {
  scenarios.run(program.main, autostart: false, () => {
    samples.make_the_usual_start()
    apply("--corrected resent")
    rebuild("hour/h", ["raw/a", "raw/b"])
    rebuild("day/d", ["hour/h"])
    scene()
  })
}

test "a recall names whoever has an earlier version of a result" with scenarios {
  after_a_correction(
    () => expect_prints(
      "apply p raw/b",
      """
        Bad counter files (1)
          raw/b

        Step 1. Pull from the queues (0)

        Step 2. Clear completion markers (2)
          ok/day/d.done
          ok/hour/h.done

        Step 3. Withdraw results (2)
          day/d
          hour/h

        Step 4. Withdraw their notes (2)
          day/d.note.json
          hour/h.note.json

        Step 5. Withdraw bad counter files (1)
          raw/b

        Step 6. Requeue healthy inputs (1)
          q/hour/raw/a

        For the pipeline to rebuild (2)
          day/d
          hour/h

        Can't be rebuilt (0)

        Already sent elsewhere (1)
          day/d: sent to billing

        Done. The report is .recall/3/report.txt.
        """,
    )
  )
}

test "a healthy result that's made again keeps its recipients, oldest first" with scenarios {
  scenarios.run(program.main, autostart: false, () => {
    samples.make_pipeline(["hour", "day"])
    for name in ["a", "b", "c", "e"] { add_file("raw/{name}") }
    add_result("hour/h", ["raw/a", "raw/b"])
    add_result("hour/g", ["raw/c", "raw/e"], sent_to: ["noc", "audit"])
    add_result("day/d", ["hour/h", "hour/g"], sent_to: ["billing"])
    remove_file("p/hour/g")
    expect run_command("apply p raw/a").stdout.contains("""
        hour/g: healthy, but gone, and a rebuild needs it

      Can't be rebuilt (0)

      Already sent elsewhere (1)
        day/d: sent to billing
      """)

    rebuild("hour/h", ["raw/b"])
    rebuild("hour/g", ["raw/c", "raw/e"], sent_to: ["legal", "audit"])
    rebuild("day/d", ["hour/h", "hour/g"])
    expect run_command("plan p raw/c").stdout.contains("""
      Already sent elsewhere (2)
        day/d: sent to billing
        hour/g: sent to noc, audit, legal
      """)
  })
}

test "a redone result's recipients are handed on, and outlast the recall that withdrew their note"
    with scenarios {
  scenarios.run(program.main, autostart: false, () => {
    samples.make_pipeline(["hour"])
    for path in ["raw/a", "raw/b"] { add_file(path) }
    add_result("hour/h", ["raw/a", "raw/b"], sent_to: ["noc", "tax"])
    apply("raw/a")
    rebuild("hour/h", ["raw/b"], sent_to: ["billing", "noc"])
    samples.resend("a")
    apply("--corrected resent")
    expect samples.all_files()[".recall/2/outstanding.json"]
      .contains(`"sent_to":["noc","tax","billing"]`)

    for path, _ in samples.all_files() {
      if path.starts_with(".recall/1/") { remove_file("p/{path}") }
    }

    expect lines_under(run_command("plan p raw/b").stdout, "Already sent elsewhere")
      == ["hour/h: sent to billing, noc, tax"]
  })
}

test "a note that's overwritten while a recall is cut short keeps its recipients" with scenarios {
  after_a_correction(() => {
    add_result("day/d", ["hour/h"], sent_to: ["tax"])
    cut_short_at(".recall/3/withdrawn/day", "raw/b")
    add_result("day/d", ["hour/h"], sent_to: ["press", "press"])
    apply("raw/b")
    rebuild("hour/h", ["raw/a"])
    rebuild("day/d", ["hour/h"])
    expect lines_under(run_command("plan p raw/a").stdout, "Already sent elsewhere")
      == ["day/d: sent to billing, tax, press"]
  })
}

test "old records that can't be read don't stop a recall of bad files" with scenarios {
  after_a_correction(() => {
    match each(
      "withdrawn/day/d.note.json",
      "journal.json",
      "saved-notes.json",
      "withdrawn/day",
      "withdrawn",
    ) {
      "withdrawn" => main_host().edit_disk(disk => disk.denied = ["p/.recall/1/withdrawn"])
      "withdrawn/day" => main_host().edit_disk(disk => disk.denied = ["p/.recall/1/withdrawn/day"])
      name => write_file("p/.recall/1/{name}", "[")
    }

    applied = run_command("apply p raw/b")
    expect applied.exit_code == 0 and applied.stdout.contains("day/d: sent to billing\n")
  })
}

test "nor does a withdrawn note that's out of reach stop one from being finished" with scenarios {
  after_a_correction(() => {
    cut_short_at(".recall/3/withdrawn/raw", "raw/b")
    main_host().edit_disk(disk => disk.denied = ["p/.recall/1/withdrawn/day/d.note.json"])
    applied = run_command("apply p raw/b")
    expect applied.stderr == "" and applied.stdout.contains("day/d: sent to billing\n")
  })
}

test "saved notes that can't be read stop a correction" with scenarios {
  scenarios.run(program.main, autostart: false, () => {
    samples.make_the_usual_start()
    write_file("p/.recall/1/saved-notes.json", "[")
    refused = run_command("apply p --corrected resent")
    expect refused.exit_code == 1 and refused.stderr.contains("saved-notes.json")
  })
}
