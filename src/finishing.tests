// Finishing a recall that was cut short while it was withdrawing.
import server/scenarios { power_loss, read_file, remove_file, run_command, write_file }
import ./main as program
import ./samples {
  add_file, add_result, apply, correct, cut_short_at, expect_prints, live_files, rebuild,
}

const correct_with_gaps = "--corrected resent --allow-gaps"

// hour/g was given up, since raw/b is gone. The rest was rebuilt without it, and raw/a is resent.
fn with_a_result_given_up(scene: fn()) {
  scenarios.run(program.main, autostart: false, () => {
    samples.make_pipeline(["hour", "region", "day"])
    for path in ["raw/a", "raw/c"] { add_file(path) }
    add_result("hour/g", ["raw/a", "raw/b"])
    add_result("hour/h", ["raw/c"])
    add_result("region/r", ["hour/g", "hour/h"])
    add_result("day/d", ["region/r"], sent_to: ["billing"])
    apply("raw/a --allow-gaps")
    rebuild("region/r", ["hour/h"])
    rebuild("day/d", ["region/r"], sent_to: ["billing"])
    samples.resend("a")
    scene()
  })
}

const rebuilds_with_gaps = """
  Step 6. Requeue healthy inputs (2)
    q/region/hour/h
    q/hour/raw/a

  For the pipeline to rebuild (3)
    day/d
    hour/g
    region/r

  Short of data (3)
    day/d: region/r (short)
    hour/g: raw/b (left out)
    region/r: hour/g (short)

  Can't be rebuilt (0)

  Already sent elsewhere (1)
    day/d: sent to billing
  """

test "a correction with gaps brings back a result that was given up" with scenarios {
  with_a_result_given_up(
    () => expect_prints(
      "apply p {correct_with_gaps}",
      """
        Corrected counter files (1)
          raw/a

        Step 1. Pull from the queues (0)

        Step 2. Clear completion markers (2)
          ok/day/d.done
          ok/region/r.done

        Step 3. Withdraw results (2)
          day/d
          region/r

        Step 4. Withdraw their notes (2)
          day/d.note.json
          region/r.note.json

        Step 5. Put corrected files in place (1)
          raw/a

        {rebuilds_with_gaps}

        Done. The report is .recall/2/report.txt.
        """,
    )
  )
}

test "it does the same wherever it's cut short" with scenarios {
  with_a_result_given_up(() => {
    withdrawn = [
      "ok/day/d.done", "ok/region/r.done", "day/d", "region/r", "day/d.note.json",
      "region/r.note.json",
    ]

    var expected = live_files().filter((path, _) => not withdrawn.has(path) and path != "resent/a")
    for path in ["raw/a", "q/hour/raw/a"] { expected[path] = "corrected" }
    expected["q/region/hour/h"] = "hour/h"

    cut_short_at(".recall/2/withdrawn/{each(withdrawn)}", correct_with_gaps)
    apply(correct_with_gaps)
    expect live_files() == expected
    expect read_file("p/.recall/3/report.txt")?.ends_with("{rebuilds_with_gaps}\n") == true
  })
}

// The correction of the usual start was cut short as it came to withdraw this file.
fn stopped_at(path: Str, scene: fn()) {
  scenarios.run(program.main, autostart: false, () => {
    samples.make_the_usual_start()
    cut_short_at(".recall/2/withdrawn/{path}", correct)
    scene()
  })
}

test "an input that's deleted before a correction is finished is still requeued" with scenarios {
  stopped_at(each("day/d.note.json", "hour/h.note.json"), () => {
    remove_file("p/raw/b")
    expect run_command("apply p {correct}").stdout.contains("""
      Step 6. Requeue healthy inputs (2)
        q/hour/raw/a
        q/hour/raw/b

      For the pipeline to rebuild (2)
        day/d
        hour/h

      Can't be rebuilt (0)
      """)
    expect read_file("p/q/hour/raw/b") == "raw/b" and read_file("p/raw/b") is none
  })
}

test "so is one that's deleted before a recall of bad files is" with scenarios {
  scenarios.run(program.main, autostart: false, () => {
    samples.make_sample()
    cut_short_at(".recall/1/withdrawn/raw")
    for path in ["raw/a", "hour/2"] { remove_file("p/{path}") }
    cut_short_at(".recall/2/withdrawn/raw")
    expect run_command("apply p {samples.incident}").stdout.contains("Can't be rebuilt (0)")
    expect read_file("p/q/hour/raw/a") == "raw/a" and read_file("p/q/day/hour/2") == "hour/2"
  })
}

test "so is a correction, which is put in place too" with scenarios {
  stopped_at("hour/h.note.json", () => {
    remove_file("p/resent/a")
    apply(correct)
    expect read_file("p/q/hour/raw/a") == "corrected" and read_file("p/raw/a") == "corrected"
  })
}

test "a prepared copy isn't requeued once it's damaged, and isn't destroyed either" with scenarios {
  scenarios.run(program.main, autostart: false, () => {
    samples.make_sample()
    cut_short_at(".recall/1/withdrawn/raw")
    add_result("hour/2", ["raw/b", samples.bad_file])
    remove_file("p/hour/2")
    apply(samples.incident)
    expect read_file("p/q/day/hour/2") is none and read_file("p/q/hour/raw/b") == "raw/b"
    expect read_file("p/.recall/2/unused/q/day/hour/2") == "hour/2"
  })
}

test "an input that has changed since it was copied is copied again" with scenarios {
  stopped_at("hour/h", () => {
    contents = each("raw/B", "longer than it was")
    write_file("p/raw/b", contents)
    apply(correct)
    expect read_file("p/q/hour/raw/b") == contents
  })
}

test "an input's last copy survives a kill, a power cut or a failing disk" with scenarios {
  set_time_limit(120s)
  stopped_at("day/d.note.json", () => {
    for path in ["raw/b", "resent/a"] { remove_file("p/{path}") }
    _ = simulate(() => run_command("apply p {correct}"))
    apply(correct)
    expect read_file("p/q/hour/raw/b") == "raw/b" and read_file("p/q/hour/raw/a") == "corrected"
    expect read_file("p/raw/a") == "corrected"
  })
}

fn lose_b() {
  for path in ["raw/b", ".recall/staged/q/hour/raw/b"] { remove_file("p/{path}") }
}

test "if an input is really lost, the withdrawn results are listed with their recipients"
    with scenarios {
  stopped_at(each("day/d.note.json", "hour/h.note.json"), () => {
    lose_b()
    expect run_command("apply p {correct}").stdout.contains("""
      For the pipeline to rebuild (0)

      Can't be rebuilt (2)
        day/d: it needs hour/h (can't be rebuilt)
        hour/h: it needs raw/b (gone)

      Already sent elsewhere (1)
        day/d: sent to billing
      """)
  })
}

test "a withdrawn result is rebuilt from one that has to stay" with scenarios {
  stopped_at("hour/h", () => {
    lose_b()
    expect run_command("apply p {each(correct, correct_with_gaps)}").stdout.contains("""
      For the pipeline to rebuild (1)
        day/d

      Can't be rebuilt (1)
        hour/h: it needs raw/b (gone)

      Already sent elsewhere (1)
        day/d: sent to billing
      """)
    expect read_file("p/hour/h") == "hour/h" and read_file("p/q/day/hour/h") == "hour/h"
  })
}

test "with gaps allowed, the withdrawn results are rebuilt without what's lost" with scenarios {
  stopped_at("hour/h.note.json", () => {
    lose_b()
    expect samples.short_of_data(run_command("apply p {correct_with_gaps}").stdout)
      == ["day/d: hour/h (short)", "hour/h: raw/b (left out)"]
  })
}

test "a result that was given up is still named, however often the finishing is cut short"
    with scenarios {
  set_time_limit(120s)
  stopped_at("hour/h.note.json", () => {
    lose_b()
    _ = simulate(only: [:crash], () => run_command("apply p {correct}"))
    report = samples.saved_report(run_command("apply p {correct}").stdout)
    expect samples.listed(report, "Can't be rebuilt") == ["day/d", "hour/h"]
    expect report.contains("day/d: sent to billing")
  })
}

test "results that have to stay get their markers and waiting copies back" with scenarios {
  set_time_limit(120s)
  scenarios.run(program.main, autostart: false, () => {
    samples.make_the_usual_start()
    add_file("q/day/hour/h")
    var expected = live_files().filter((path, _) => path != "raw/b" and path != "resent/a")
    expected["raw/a"] = "corrected"

    cut_short_at(".recall/2/withdrawn/day/d", correct)
    lose_b()
    expect run_command("plan p {correct}").stdout.contains("""
      Put back, for results that now stay (3)
        ok/day/d.done
        ok/hour/h.done
        q/day/hour/h

      For the pipeline to rebuild (0)

      Can't be rebuilt (1)
        hour/h: it needs raw/b (gone)

      Already sent elsewhere (0)
      """)
    _ = simulate(() => run_command("apply p {correct}"))
    apply(correct)
    power_loss()
    expect live_files() == expected
  })
}
