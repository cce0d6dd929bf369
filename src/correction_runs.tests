// Whole runs with --corrected, by the real main on a simulated machine.
import server/scenarios { check_concurrent, read_file, run_command }
import ./main as program
import ./samples { add_file, add_result, all_files, apply, expect_prints, expect_refused, resend }

// raw/a and raw/c were bad, so hour/g was given up, and hour/h and day/d are still to be rebuilt.
fn after_recalling_a_and_c(scene: fn()) {
  scenarios.run(program.main, autostart: false, () => {
    samples.make_pipeline(["hour", "day"])
    for name in ["a", "b", "c", "e"] { add_file("raw/{name}") }
    add_result("hour/h", ["raw/a", "raw/b"])
    add_result("hour/g", ["raw/c"])
    add_result("hour/k", ["raw/e"])
    add_result("day/d", ["hour/h", "hour/g", "hour/k"], sent_to: ["noc"])
    apply("raw/a raw/c")
    scene()
  })
}

test "corrections come before and after the rebuild, and can be recalled in turn" with scenarios {
  after_recalling_a_and_c(() => {
    resend("a", contents: "raw/a")
    expect_refused("resent", "resent/a can't correct raw/a: it has the same bytes")

    resend("a")
    expect_prints(
      "apply p --corrected resent",
      """
        Corrected counter files (1)
          raw/a

        Step 1. Pull from the queues (0)

        Step 2. Clear completion markers (0)

        Step 3. Withdraw results (0)

        Step 4. Withdraw their notes (0)

        Step 5. Put corrected files in place (1)
          raw/a

        Step 6. Requeue healthy inputs (1)
          q/hour/raw/a

        Needed, but already in the queue (2)
          q/day/hour/k
          q/hour/raw/b

        For the pipeline to rebuild (2)
          day/d
          hour/h

        Can't be rebuilt (0)

        Already sent elsewhere (1)
          day/d: sent to noc

        Done. The report is .recall/2/report.txt.
        """,
    )

    add_result("hour/h", ["raw/a", "raw/b"])
    add_result("day/d", ["hour/h", "hour/k"], sent_to: ["noc", "billing"])
    resend("c")
    expect_prints(
      "apply p --corrected resent",
      """
        Corrected counter files (1)
          raw/c

        Step 1. Pull from the queues (0)

        Step 2. Clear completion markers (1)
          ok/day/d.done

        Step 3. Withdraw results (1)
          day/d

        Step 4. Withdraw their notes (1)
          day/d.note.json

        Step 5. Put corrected files in place (1)
          raw/c

        Step 6. Requeue healthy inputs (2)
          q/day/hour/h
          q/hour/raw/c

        Needed, but already in the queue (1)
          q/day/hour/k

        For the pipeline to rebuild (2)
          day/d
          hour/g

        Can't be rebuilt (0)

        Already sent elsewhere (1)
          day/d: sent to noc, billing

        Done. The report is .recall/3/report.txt.
        """,
    )

    expect_prints(
      "plan p raw/c",
      """
        Bad counter files (1)
          raw/c

        Step 1. Pull from the queues (1)
          q/hour/raw/c

        Step 2. Clear completion markers (0)

        Step 3. Withdraw results (0)

        Step 4. Withdraw their notes (0)

        Step 5. Withdraw bad counter files (1)
          raw/c

        Step 6. Requeue healthy inputs (0)

        Needed, but already in the queue (2)
          q/day/hour/h
          q/day/hour/k

        For the pipeline to rebuild (1)
          day/d

        Can't be rebuilt (1)
          hour/g: it was made from bad data alone

        Already sent elsewhere (1)
          day/d: sent to noc, billing

        This is a preview. Nothing was changed.
        """,
    )
  })
}

test "a result that can't be rebuilt stays, and an unmerged correction goes back to its queue"
    with scenarios {
  scenarios.run(program.main, autostart: false, () => {
    samples.make_pipeline(["hour", "day"])
    for path in ["raw/a", "raw/b", "raw/c", "raw/e", "raw/q", "q/hour/raw/q"] { add_file(path) }
    add_result("hour/h", ["raw/a", "raw/b"])
    add_result("hour/g", ["raw/c", "raw/e"])
    add_result("day/d", ["hour/h", "hour/g"])
    apply("raw/a raw/c raw/q")

    for name in ["a", "c", "q"] { resend(name) }
    add_file("q/day/hour/g")
    add_result("hour/h", ["raw/b", "raw/late"])
    add_result("hour/g", ["raw/e"])
    add_result("day/d", ["hour/h", "hour/g"])
    before = all_files()
    expect_prints(
      "plan p --corrected resent",
      """
        Corrected counter files (3)
          raw/a
          raw/c
          raw/q

        Step 1. Pull from the queues (1)
          q/day/hour/g

        Step 2. Clear completion markers (2)
          ok/day/d.done
          ok/hour/g.done

        Step 3. Withdraw results (2)
          day/d
          hour/g

        Step 4. Withdraw their notes (2)
          day/d.note.json
          hour/g.note.json

        Step 5. Put corrected files in place (3)
          raw/a
          raw/c
          raw/q

        Step 6. Requeue healthy inputs (3)
          q/day/hour/h
          q/hour/raw/c
          q/hour/raw/q

        Needed, but already in the queue (1)
          q/hour/raw/e

        For the pipeline to rebuild (2)
          day/d
          hour/g

        Can't be rebuilt (1)
          hour/h: it needs raw/late (gone)

        Already sent elsewhere (0)

        This is a preview. Nothing was changed.
        """,
    )
    expect all_files() == before

    resend("late")
    expect_refused("resent", "resent/late")
  })
}

test "a correction goes back to a stage that hasn't merged it, though another has" with scenarios {
  scenarios.run(program.main, autostart: false, () => {
    samples.make_pipeline(["hour", "alarm"])
    for path in ["raw/a", "q/hour/raw/a", "q/alarm/raw/a"] { add_file(path) }
    add_result("hour/h", ["raw/a", "raw/gone"])
    apply("raw/a")

    resend("a")
    apply("--corrected resent")
    expect read_file("p/q/alarm/raw/a") == "corrected" and read_file("p/q/hour/raw/a") is none
  })
}

test "a correction is moved into place, and a copy of it is queued" with scenarios {
  after_recalling_a_and_c(() => {
    resend("a", contents: "mended")
    apply("--corrected resent")
    expect read_file("p/raw/a") == "mended" and read_file("p/q/hour/raw/a") == "mended"
    expect read_file("p/resent/a") is none
  })
}

test "an empty FOLDER is refused, unless the latest recall emptied it" with scenarios {
  after_recalling_a_and_c(() => {
    expect_refused("resent", "no such file or folder")
    for folder in ["resent", "other"] { add_file("{folder}/.keep") }
    expect_refused("resent", "resent is empty")

    resend("a")
    apply("--corrected resent")
    before = all_files()
    expect_prints(
      "apply p --corrected ./resent/",
      "Recall 2 has already put these files in place.\n\nDone. The report is .recall/2/report.txt.",
    )
    expect all_files() == before
    expect_refused("other", "other is empty")
    expect_refused("../resent", "must be a folder inside")

    apply("raw/e")
    expect_refused("resent", "resent is empty")
  })
}

test "a correction that's recalled can be corrected again, but not by either bad version"
    with scenarios {
  after_recalling_a_and_c(() => {
    resend("c", contents: "second")
    apply("--corrected resent")
    apply("raw/c")
    for contents in ["raw/c", "second"] {
      resend("c", contents)
      expect_refused("resent", "same bytes")
    }

    resend("c", contents: "third")
    expect run_command("apply p --corrected resent").stdout
      .contains("For the pipeline to rebuild (3)\n  day/d\n  hour/g\n  hour/h: healthy, but gone")
    expect read_file("p/q/hour/raw/c") == "third"
  })
}

test "an earlier correction that the stage left out is requeued again, unless it was recalled"
    with scenarios {
  after_recalling_a_and_c(() => {
    apply("raw/b")
    resend("a")
    apply("--corrected resent")
    is_recalled = each(true, false)
    if is_recalled {
      apply("raw/a")
      add_file("raw/a")
    }

    add_result("hour/h", ["raw/e"])
    resend("b")
    expect run_command("plan p --corrected resent").stdout.contains("q/hour/raw/a") != is_recalled
  })
}

test "a file that can't be traced stops corrections, and their repeat" with scenarios {
  after_recalling_a_and_c(() => {
    add_file("day/bare")
    resend("a")
    for _ in 0..2 {
      before = all_files()
      refused = run_command("apply p --corrected resent")
      expect refused.exit_code == 1 and refused.stdout.contains("Can't be traced (1)\n  day/bare")
      expect all_files() == before
      apply("--corrected resent --allow-untraced")
    }
  })
}

test "two runs with the same corrections act as if one ran after the other" with scenarios {
  set_time_limit(120s)
  after_recalling_a_and_c(() => {
    resend("a")
    check_concurrent("apply p --corrected resent", "apply p --corrected resent")
  })
}

test "the results of a stage that's been dropped aren't redone" with scenarios {
  scenarios.run(program.main, autostart: false, () => {
    samples.make_sample()
    if each(false, true) { samples.cut_short_at(".recall/1/withdrawn/hour", "raw/a") }
    apply("raw/a")
    samples.make_pipeline(["hour"])
    resend("a")
    report = run_command("apply p --corrected resent").stdout
    expect report.contains("For the pipeline to rebuild (1)\n  hour/1\n")
  })
}
