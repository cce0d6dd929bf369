// Finishing the runs that an earlier build left when it was killed. Their records are spelled out,
// so that a change to what's stored in .recall can't go unnoticed.
import server/scenarios { read_file, run_command, write_file }
import ./main as program
import ./samples { add_file, add_note, all_files, expect_prints }

// The parts that these runs' reports have in common.
const rebuilds_both = """
  For the pipeline to rebuild (2)
    out/daily/d
    out/hourly/h

  Can't be rebuilt (0)

  Already sent elsewhere (1)
    out/daily/d: sent to billing
  """

const withdraws_both = """
  Step 1. Pull from the queues (0)

  Step 2. Clear completion markers (2)
    done/daily/d.done
    done/hourly/h.done

  Step 3. Withdraw results (2)
    out/daily/d
    out/hourly/h

  Step 4. Withdraw their notes (2)
    out/daily/d.note.json
    out/hourly/h.note.json
  """

fn save(path: Str, contents: Str) { write_file("p/.recall/{path}", contents) }

// The records of recall 1, which was of raw/a.
fn save_first_recall(progress: Str, outstanding: Str, requeued: [Text]) {
  save("1/journal.json", `{"fault":{"files":["raw/a"]},"progress":` + progress + "}")
  save("1/outstanding.json", outstanding)
  save(
    "1/report.txt",
    "Bad counter files (1)\n  raw/a\n\n{withdraws_both}\n\n"
      + "Step 5. Withdraw bad counter files (1)\n  raw/a\n\n"
      + "Step 6. Requeue healthy inputs ({requeued.size})\n  {requeued.join("\n  ")}\n\n"
      + "{rebuilds_both}\n",
  )
}

fn save_withdrawn_results() {
  for path in ["daily/d", "hourly/h"] {
    for file in ["out/{path}", "done/{path}.done"] { save("1/withdrawn/{file}", "") }
  }
}

test "a recall that was killed among its withdrawals keeps others out, and is finished"
    with scenarios {
  scenarios.run(program.main, autostart: false, () => {
    samples.make_demo_pipeline()
    save_first_recall(
      `{"withdrawing":{"out/daily/d":{"inputs":["out/hourly/h","out/hourly/k"],"sent_to":["billing"]},`
        + `"out/hourly/h":{"inputs":["raw/a","raw/b"],"sent_to":[]}}}`,
      `{"notes":{"out/hourly/h":{"inputs":["raw/b"],"sent_to":[]},`
        + `"out/daily/d":{"inputs":["out/hourly/h","out/hourly/k"],"sent_to":["billing"]}},`
        + `"still_listed":[]}`,
      ["queue/daily/out/hourly/k", "queue/hourly/raw/b"],
    )
    save_withdrawn_results()
    save("staged/queue/daily/out/hourly/k", "out/hourly/k")
    save("staged/queue/hourly/raw/b", "b")
    for path in ["raw/a", "raw/e", "out/hourly/k", "done/hourly/k.done"] { add_file(path) }
    add_note("out/daily/d", ["out/hourly/h", "out/hourly/k"], sent_to: ["billing"])
    add_note("out/hourly/h", ["raw/a", "raw/b"])
    add_note("out/hourly/k", ["raw/e"])

    before = all_files()
    refused = run_command("apply p raw/e")
    expect refused.exit_code == 1 and refused.stdout == "" and refused.stderr.contains("short")
    expect all_files() == before

    expect_prints(
      "apply p raw/a",
      """
        Bad counter files (1)
          raw/a

        Step 1. Pull from the queues (0)

        Step 2. Clear completion markers (0)

        Step 3. Withdraw results (0)

        Step 4. Withdraw their notes (2)
          out/daily/d.note.json
          out/hourly/h.note.json

        Step 5. Withdraw bad counter files (1)
          raw/a

        Step 6. Requeue healthy inputs (2)
          queue/daily/out/hourly/k
          queue/hourly/raw/b

        {rebuilds_both}

        Done. The report is .recall/2/report.txt.
        """,
    )
    expect read_file("p/queue/hourly/raw/b") == "b"
  })
}

// Before recall 1, out/hourly/h was made from raw/a and raw/b, and out/daily/d from that alone.
fn make_first_recall(progress: Str) {
  samples.make_demo_pipeline()
  save_first_recall(
    progress,
    `{"notes":{"out/hourly/h":{"inputs":["raw/b"],"sent_to":[]},`
      + `"out/daily/d":{"inputs":["out/hourly/h"],"sent_to":["billing"]}},"still_listed":[]}`,
    ["queue/hourly/raw/b"],
  )
}

fn save_all_that_was_withdrawn() {
  save_withdrawn_results()
  add_note(".recall/1/withdrawn/out/daily/d", ["out/hourly/h"], sent_to: ["billing"])
  add_note(".recall/1/withdrawn/out/hourly/h", ["raw/a", "raw/b"])
  save("1/withdrawn/raw/a", "a")
}

test "a recall that was killed before its requeueing only has that left" with scenarios {
  scenarios.run(program.main, autostart: false, () => {
    make_first_recall(`{"requeueing":["queue/hourly/raw/b"]}`)
    save_all_that_was_withdrawn()
    save("staged/queue/hourly/raw/b", "b")
    write_file("p/raw/b", "b")
    expect_prints(
      "apply p raw/a",
      """
        Recall 1 was cut short, and only has its requeueing to finish.

        Done. The report is .recall/1/report.txt.
        """,
    )
    expect read_file("p/queue/hourly/raw/b") == "b"
  })
}

// Both results were rebuilt without raw/a. Its correction has cleared their markers.
fn make_killed_correction() {
  make_first_recall(`"finished"`)
  save("2/corrections.json", `{"paths":["raw/a"]}`)
  save(
    "2/journal.json",
    `{"fault":{"files":[]},"progress":{"withdrawing":{`
      + `"out/daily/d":{"inputs":["out/hourly/h"],"sent_to":["billing"]},`
      + `"out/hourly/h":{"inputs":["raw/b","raw/a"],"sent_to":[]}}},"corrected":"resent"}`,
  )
  save(
    "2/outstanding.json",
    `{"notes":{"out/hourly/h":{"inputs":["raw/b","raw/a"],"sent_to":[]},`
      + `"out/daily/d":{"inputs":["out/hourly/h"],"sent_to":["billing"]}},"still_listed":[]}`,
  )
  save(
    "2/report.txt",
    "Corrected counter files (1)\n  raw/a\n\n{withdraws_both}\n\n"
      + "Step 5. Put corrected files in place (1)\n  raw/a\n\n"
      + "Step 6. Requeue healthy inputs (2)\n  queue/hourly/raw/a\n  queue/hourly/raw/b\n\n"
      + "{rebuilds_both}\n",
  )

  for path in ["daily/d", "hourly/h"] { save("2/withdrawn/done/{path}.done", "") }
  save("staged/queue/hourly/raw/a", "a2")
  samples.resend("a", contents: "a2")
  add_file("out/hourly/h")
  add_note("out/hourly/h", ["raw/b"])
  add_note("out/daily/d", ["out/hourly/h"], sent_to: ["billing"])
}

test "a killed correction whose input is lost puts the markers back" with scenarios {
  scenarios.run(program.main, autostart: false, () => {
    make_killed_correction()
    save_all_that_was_withdrawn()
    add_file("out/daily/d")
    expect_prints(
      "apply p --corrected resent",
      """
        Corrected counter files (1)
          raw/a

        Step 1. Pull from the queues (0)

        Step 2. Clear completion markers (0)

        Step 3. Withdraw results (0)

        Step 4. Withdraw their notes (0)

        Step 5. Put corrected files in place (1)
          raw/a

        Step 6. Requeue healthy inputs (0)

        Put back, for results that now stay (2)
          done/daily/d.done
          done/hourly/h.done

        For the pipeline to rebuild (0)

        Can't be rebuilt (1)
          out/hourly/h: it needs raw/b (gone)

        Already sent elsewhere (0)

        Done. The report is .recall/3/report.txt.
        """,
    )
    expect ["daily/d", "hourly/h"].all(path => read_file("p/done/{path}.done") == "")
  })
}

test "a killed correction is finished though the first recall's notes are missing" with scenarios {
  scenarios.run(program.main, autostart: false, () => {
    make_killed_correction()
    save("2/withdrawn/out/daily/d", "b")
    save("staged/queue/hourly/raw/b", "b")
    write_file("p/raw/b", "b")
    expect_prints(
      "apply p --corrected resent",
      """
        Corrected counter files (1)
          raw/a

        Step 1. Pull from the queues (0)

        Step 2. Clear completion markers (0)

        Step 3. Withdraw results (1)
          out/hourly/h

        Step 4. Withdraw their notes (2)
          out/daily/d.note.json
          out/hourly/h.note.json

        Step 5. Put corrected files in place (1)
          raw/a

        Step 6. Requeue healthy inputs (2)
          queue/hourly/raw/a
          queue/hourly/raw/b

        {rebuilds_both}

        Done. The report is .recall/3/report.txt.
        """,
    )
    expect read_file("p/queue/hourly/raw/b") == "b"
  })
}
