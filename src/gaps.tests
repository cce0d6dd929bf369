// Whole runs with --allow-gaps, by the real main on a simulated machine. Those that are cut short
// are in the interrupted_ files.
import server/scenarios { remove_file, run_command }
import ./main as program
import ./samples {
  add_file, add_result, all_files, apply, expect_prints, lines_under, listed, rebuild, resend,
  with_a_gone_input,
}

test "an input that's gone is only left out with the option, and isn't asked for again"
    with scenarios {
  with_a_gone_input(() => {
    expect run_command("plan p raw/a").stdout.contains("""
      Step 6. Requeue healthy inputs (0)

      For the pipeline to rebuild (0)

      Can't be rebuilt (2)
        day/d: it needs hour/h (can't be rebuilt)
        hour/h: it needs raw/b (gone)
      """)

    expect_prints(
      "apply p raw/a --allow-gaps",
      """
        Bad counter files (1)
          raw/a

        Step 1. Pull from the queues (0)

        Step 2. Clear completion markers (2)
          ok/day/d.done
          ok/hour/h.done

        Step 3. Withdraw results (2)
          day/d
          hour/h

        Step 4. Withdraw their notes (2)
          day/d.note.json
          hour/h.note.json

        Step 5. Withdraw bad counter files (1)
          raw/a

        Step 6. Requeue healthy inputs (2)
          q/day/hour/k
          q/hour/raw/c

        For the pipeline to rebuild (2)
          day/d
          hour/h

        Short of data (2)
          day/d: hour/h (short)
          hour/h: raw/b (left out)

        Can't be rebuilt (0)

        Already sent elsewhere (1)
          day/d: sent to billing

        Done. The report is .recall/1/report.txt.
        """,
    )

    expect_prints(
      "plan p raw/e{each("", " --allow-gaps")}",
      """
        Bad counter files (1)
          raw/e

        Step 1. Pull from the queues (1)
          q/day/hour/k

        Step 2. Clear completion markers (1)
          ok/hour/k.done

        Step 3. Withdraw results (1)
          hour/k

        Step 4. Withdraw their notes (1)
          hour/k.note.json

        Step 5. Withdraw bad counter files (1)
          raw/e

        Step 6. Requeue healthy inputs (1)
          q/hour/raw/f

        Needed, but already in the queue (1)
          q/hour/raw/c

        For the pipeline to rebuild (3)
          day/d
          hour/k
          hour/h: healthy, but gone, and a rebuild needs it

        Can't be rebuilt (0)

        Already sent elsewhere (1)
          day/d: sent to billing

        This is a preview. Nothing was changed.
        """,
    )
  })
}

test "a result with nothing left is left out, as is a healthy one that can't be whole"
    with scenarios {
  scenarios.run(program.main, autostart: false, () => {
    samples.make_pipeline(["hour", "day"])
    for name in ["a", "x", "y", "c", "f", "j"] { add_file("raw/{name}") }
    add_result("hour/h", ["raw/a", "raw/w", "raw/c", "raw/b", "raw/w"])
    add_result("hour/g", ["raw/x", "raw/e"])
    add_result("hour/z", ["raw/y"])
    add_result("hour/m", ["raw/f", "raw/i"])
    add_result("hour/n", ["raw/j"])
    add_result("day/d", ["hour/z", "hour/n", "hour/m", "hour/h", "hour/g"], sent_to: ["billing"])
    for path in ["hour/m", "hour/n"] { remove_file("p/{path}") }
    expect_prints(
      "plan p raw/a raw/x raw/y --allow-gaps",
      """
        Bad counter files (3)
          raw/a
          raw/x
          raw/y

        Step 1. Pull from the queues (0)

        Step 2. Clear completion markers (5)
          ok/day/d.done
          ok/hour/g.done
          ok/hour/h.done
          ok/hour/n.done
          ok/hour/z.done

        Step 3. Withdraw results (4)
          day/d
          hour/g
          hour/h
          hour/z

        Step 4. Withdraw their notes (4)
          day/d.note.json
          hour/g.note.json
          hour/h.note.json
          hour/z.note.json

        Step 5. Withdraw bad counter files (3)
          raw/a
          raw/x
          raw/y

        Step 6. Requeue healthy inputs (2)
          q/hour/raw/c
          q/hour/raw/j

        For the pipeline to rebuild (3)
          day/d
          hour/h
          hour/n: healthy, but gone, and a rebuild needs it

        Short of data (2)
          day/d: hour/g (left out), hour/h (short), hour/m (left out)
          hour/h: raw/b (left out), raw/w (left out)

        Can't be rebuilt (2)
          hour/g: it needs raw/e (gone)
          hour/z: it was made from bad data alone

        Already sent elsewhere (1)
          day/d: sent to billing

        This is a preview. Nothing was changed.
        """,
    )
  })
}

test "adding the option doesn't turn a repeat into a new recall" with scenarios {
  with_a_gone_input(() => {
    apply("raw/a")
    before = all_files()
    expect_prints(
      "apply p raw/a --allow-gaps",
      "Recall 1 has already withdrawn these files.\n\nDone. The report is .recall/1/report.txt.",
    )
    expect all_files() == before
  })
}

test "a correction brings back a result that was given up, without its gone input" with scenarios {
  with_a_gone_input(() => {
    add_file("q/alarm/raw/a")
    apply("raw/a")
    resend("a")
    expect_prints(
      "apply p --corrected resent --allow-gaps",
      """
        Corrected counter files (1)
          raw/a

        Step 1. Pull from the queues (0)

        Step 2. Clear completion markers (0)

        Step 3. Withdraw results (0)

        Step 4. Withdraw their notes (0)

        Step 5. Put corrected files in place (1)
          raw/a

        Step 6. Requeue healthy inputs (4)
          q/alarm/raw/a
          q/day/hour/k
          q/hour/raw/a
          q/hour/raw/c

        For the pipeline to rebuild (2)
          day/d
          hour/h

        Short of data (2)
          day/d: hour/h (short)
          hour/h: raw/b (left out)

        Can't be rebuilt (0)

        Already sent elsewhere (1)
          day/d: sent to billing

        Done. The report is .recall/2/report.txt.
        """,
    )

    expect run_command("apply p --corrected resent").stdout
      .starts_with("Recall 2 has already put these files in place.\n")
    expect run_command("plan p raw/e").stdout.contains("Can't be rebuilt (0)")
  })
}

test "a correction never costs data that's still in a result, even with the option" with scenarios {
  with_a_gone_input(() => {
    apply("raw/a --allow-gaps")
    add_result("hour/h", ["raw/c"])
    add_result("day/d", ["hour/h", "hour/k"])
    for path in ["raw/c", "q/hour/raw/c", "hour/h", "day/d"] { remove_file("p/{path}") }
    resend("a")
    expect run_command("plan p --corrected resent --allow-gaps").stdout
      .contains("hour/h: raw/c (left out)\n")

    add_file(each("hour/h", "q/day/hour/h", "day/d", "q/alarm/day/d"))
    report = run_command("plan p --corrected resent --allow-gaps").stdout
    expect report.contains("Can't be rebuilt (1)\n  hour/h: it needs raw/c (gone)\n")
    expect report == run_command("plan p --corrected resent").stdout
  })
}

test "a correction that reaches a result that was left out brings it back" with scenarios {
  with_a_gone_input(() => {
    expect run_command("apply p raw/a raw/c --allow-gaps").stdout
      .contains("day/d: hour/h (left out)\n")
    add_result("day/d", ["hour/k"])
    resend("a")
    expect run_command("plan p --corrected resent").stdout
      .contains("Can't be rebuilt (1)\n  hour/h: it needs raw/b (gone)\n")
    expect run_command("plan p --corrected resent --allow-gaps").stdout
      .contains("Short of data (2)\n  day/d: hour/h (short)\n  hour/h: raw/b (left out)\n")
  })
}

test "a correction doesn't ask for what was left out, though a withdrawn note lists it"
    with scenarios {
  with_a_gone_input(() => {
    apply("raw/a --allow-gaps")
    match each("not rebuilt", "all bad", "deleted with its note") {
      "not rebuilt" => {}
      "all bad" => apply("raw/c")
      else => {
        add_result("hour/h", ["raw/c"])
        apply("raw/e")
        for path in ["hour/h", "hour/h.note.json", "q/day/hour/h"] { remove_file("p/{path}") }
      }
    }

    resend("a")
    report = run_command("plan p --corrected resent{each("", " --allow-gaps")}").stdout
    expect listed(report, "For the pipeline to rebuild").has("hour/h")
      and not report.contains("raw/b")
  })
}

// hour/h couldn't take the correction of raw/a, which has since been deleted. raw/b is resent.
fn with_a_gone_correction(scene: fn()) {
  scenarios.run(program.main, autostart: false, () => {
    samples.make_pipeline(["hour", "day"])
    for name in ["a", "b", "c", "e"] { add_file("raw/{name}") }
    add_result("hour/h", ["raw/a", "raw/b", "raw/c", "raw/e"])
    add_result("day/d", ["hour/h"], sent_to: ["billing"])
    apply("raw/a raw/b raw/e")
    rebuild("hour/h", ["raw/c"])
    rebuild("day/d", ["hour/h"], sent_to: ["billing"])
    correct_a_in_vain("first")
    resend("b")
    scene()
  })
}

fn correct_a_in_vain(contents: Str) {
  remove_file("p/raw/c")
  resend("a", contents)
  apply("--corrected resent")
  add_file("raw/c")
  remove_file("p/raw/a")
}

test "an earlier correction that's gone counts as gone, and is left out with the option"
    with scenarios {
  with_a_gone_correction(() => {
    expect_prints(
      "plan p --corrected resent",
      """
        Corrected counter files (1)
          raw/b

        Step 1. Pull from the queues (0)

        Step 2. Clear completion markers (0)

        Step 3. Withdraw results (0)

        Step 4. Withdraw their notes (0)

        Step 5. Put corrected files in place (1)
          raw/b

        Step 6. Requeue healthy inputs (0)

        For the pipeline to rebuild (0)

        Can't be rebuilt (1)
          hour/h: it needs raw/a (gone)

        Already sent elsewhere (0)

        This is a preview. Nothing was changed.
        """,
    )

    expect run_command("apply p --corrected resent --allow-gaps").stdout.contains("""
      Step 6. Requeue healthy inputs (2)
        q/hour/raw/b
        q/hour/raw/c

      For the pipeline to rebuild (2)
        day/d
        hour/h

      Short of data (2)
        day/d: hour/h (short)
        hour/h: raw/a (left out)

      Can't be rebuilt (0)

      Already sent elsewhere (1)
        day/d: sent to billing
      """)
  })
}

test "once it's left out, it isn't asked for again unless it's corrected anew" with scenarios {
  with_a_gone_correction(() => {
    apply("--corrected resent --allow-gaps")
    rebuild("hour/h", ["raw/b", "raw/c"])
    rebuild("day/d", ["hour/h"])
    is_corrected_anew = each(false, true)
    if is_corrected_anew { correct_a_in_vain("second") }

    resend("e")
    expect lines_under(run_command("plan p --corrected resent").stdout, "Can't be rebuilt")
      == if is_corrected_anew { ["hour/h: it needs raw/a (gone)"] } else { [] }
  })
}
