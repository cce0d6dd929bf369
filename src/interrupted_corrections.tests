// Runs with corrections that are cut short and then finished, by the real main on a simulated
// machine.
import server/scenarios { main_host, power_loss, read_file, remove_file, run_command, write_file }
import ./main as program
import ./samples {
  add_file, add_result, all_files, apply, bad_file, correct, cut_short_at, expect_prints, is_live,
  live_files, rebuild, with_sample,
}

const correct_with_gaps = "{correct} --allow-gaps"

// The sample was rebuilt without raw/a or raw/late/c, and both have been resent.
fn with_corrections(scene: fn()) {
  with_sample(() => {
    for path in ["raw/late/c", "q/hour/raw/late/c"] { add_file(path) }
    expect run_command("apply p raw/a raw/late/c").exit_code == 0
    for entry in ["q/hour/{bad_file}", "q/day/hour/2"] { remove_file("p/{entry}") }
    add_result("hour/1", [bad_file])
    add_result("day/1", ["hour/1", "hour/2"], sent_to: ["press"])
    for name in ["a", "late/c"] { samples.resend(name) }
    scene()
  })
}

// What the pipeline holds once those corrections have been applied.
fn corrected(before: Map<Text, Text>) -> Map<Text, Text> {
  var files =
    before.filter((path, _) => ["resent/", "hour/1", "day/1"].all(part => not path.contains(part)))
  for path in ["raw/a", "raw/late/c"] {
    files[path] = "corrected"
    files["q/hour/{path}"] = "corrected"
  }

  files["q/hour/{bad_file}"] = bad_file
  files["q/day/hour/2"] = "hour/2"
  files
}

test "no correction is lost to a fault, or to a second one, and the same command finishes"
    with scenarios {
  set_time_limit(120s)
  with_corrections(() => {
    expected = corrected(live_files())
    if each(false, true) { cut_short_among_the_corrections() }
    _ = simulate(() => run_command("apply p {correct}"))
    expect ["a", "late/c"].all(name => is_live("resent/{name}") or is_live("raw/{name}"))

    expect run_command("apply p {correct}").exit_code == 0
    power_loss()
    expect live_files() == expected
  })
}

// Leaves raw/a in place and raw/late/c in FOLDER, as a kill between their moves would.
fn cut_short_among_the_corrections() {
  _ = main_host().edit_disk(disk => disk.folders.swap_remove("p/raw/late"))
  add_file("raw/late")
  expect run_command("apply p {correct}").stderr.contains("The recall isn't finished.")
  for path in ["raw/late", "resent/a"] { remove_file("p/{path}") }
  write_file("p/raw/a", "corrected")
}

test "unfinished corrections keep other recalls out, and are kept out by them" with scenarios {
  with_corrections(() => {
    (first, second) = each((correct, "raw/b"), (correct, "--corrected other"), ("raw/b", correct))
    cut_short_at(".recall/2/withdrawn/day", first)
    expect run_command("apply p {second}").stderr
      == "recall: recall 2 was cut short. To finish it, apply {first}\n"
  })
}

test "finishing counts a correction that the pipeline has queued, and names every recipient"
    with scenarios {
  with_corrections(() => {
    cut_short_among_the_corrections()
    write_file("p/q/hour/raw/a", "corrected")
    report = run_command("apply p {correct}").stdout
    expect report.starts_with("Corrected counter files (2)\n  raw/a\n  raw/late/c\n")
    expect report.contains("Needed, but already in the queue (1)\n  q/hour/raw/a\n")
    expect report.contains("day/1: sent to billing, regulator, press\n")
  })
}

test "a correction that's under both names only leaves FOLDER if they hold the same"
    with scenarios {
  with_corrections(() => {
    expected = corrected(live_files())
    cut_short_among_the_corrections()
    samples.resend("a", contents: "newer")
    expect run_command("apply p {correct}").stderr.contains("resent/a can't correct raw/a")
    samples.resend("a")
    expect run_command("apply p {correct}").exit_code == 0
    expect live_files() == expected
  })
}

test "corrections aren't finished without one of them, or with a bad copy in its place"
    with scenarios {
  with_corrections(() => {
    cut_short_at(".recall/2/withdrawn/hour", correct)
    if each(true, false) {
      for path in ["resent/a", ".recall/staged/q/hour/raw/a"] { remove_file("p/{path}") }
    } else {
      samples.resend("a", contents: "raw/a")
    }

    before = all_files()
    refused = run_command("apply p {correct}")
    expect refused.exit_code == 1 and refused.stderr.contains("raw/a")
    expect all_files() == before
  })
}

// hour/g was given up, since raw/b is gone. The rest was rebuilt without it, and raw/a is resent.
fn with_a_result_given_up(scene: fn()) {
  scenarios.run(program.main, autostart: false, () => {
    samples.make_pipeline(["hour", "region", "day"])
    for path in ["raw/a", "raw/c"] { add_file(path) }
    add_result("hour/g", ["raw/a", "raw/b"])
    add_result("hour/h", ["raw/c"])
    add_result("region/r", ["hour/g", "hour/h"])
    add_result("day/d", ["region/r"], sent_to: ["billing"])
    apply("raw/a --allow-gaps")
    rebuild("region/r", ["hour/h"])
    rebuild("day/d", ["region/r"], sent_to: ["billing"])
    samples.resend("a")
    scene()
  })
}

const rebuilds_with_gaps = """
  Step 6. Requeue healthy inputs (2)
    q/region/hour/h
    q/hour/raw/a

  For the pipeline to rebuild (3)
    day/d
    hour/g
    region/r

  Short of data (3)
    day/d: region/r (short)
    hour/g: raw/b (left out)
    region/r: hour/g (short)

  Can't be rebuilt (0)

  Already sent elsewhere (1)
    day/d: sent to billing
  """

test "a correction with gaps brings back a result that was given up" with scenarios {
  with_a_result_given_up(
    () => expect_prints(
      "apply p {correct_with_gaps}",
      """
        Corrected counter files (1)
          raw/a

        Step 1. Pull from the queues (0)

        Step 2. Clear completion markers (2)
          ok/day/d.done
          ok/region/r.done

        Step 3. Withdraw results (2)
          day/d
          region/r

        Step 4. Withdraw their notes (2)
          day/d.note.json
          region/r.note.json

        Step 5. Put corrected files in place (1)
          raw/a

        {rebuilds_with_gaps}

        Done. The report is .recall/2/report.txt.
        """,
    )
  )
}

test "it does the same wherever it's cut short" with scenarios {
  with_a_result_given_up(() => {
    withdrawn = [
      "ok/day/d.done", "ok/region/r.done", "day/d", "region/r", "day/d.note.json",
      "region/r.note.json",
    ]

    var expected = live_files().filter((path, _) => not withdrawn.has(path) and path != "resent/a")
    for path in ["raw/a", "q/hour/raw/a"] { expected[path] = "corrected" }
    expected["q/region/hour/h"] = "hour/h"

    cut_short_at(".recall/2/withdrawn/{each(withdrawn)}", correct_with_gaps)
    apply(correct_with_gaps)
    expect live_files() == expected
    expect read_file("p/.recall/3/report.txt")?.ends_with("{rebuilds_with_gaps}\n") == true
  })
}

// The correction of the usual start was cut short as it came to withdraw this file.
fn stopped_at(path: Str, scene: fn()) {
  scenarios.run(program.main, autostart: false, () => {
    samples.make_the_usual_start()
    cut_short_at(".recall/2/withdrawn/{path}", correct)
    scene()
  })
}

test "an input that's deleted before a correction is finished is still requeued" with scenarios {
  stopped_at(each("day/d.note.json", "hour/h.note.json"), () => {
    remove_file("p/raw/b")
    expect run_command("apply p {correct}").stdout.contains("""
      Step 6. Requeue healthy inputs (2)
        q/hour/raw/a
        q/hour/raw/b

      For the pipeline to rebuild (2)
        day/d
        hour/h

      Can't be rebuilt (0)
      """)
    expect read_file("p/q/hour/raw/b") == "raw/b" and read_file("p/raw/b") is none
  })
}

test "so is a correction, which is put in place too" with scenarios {
  stopped_at("hour/h.note.json", () => {
    remove_file("p/resent/a")
    apply(correct)
    expect read_file("p/q/hour/raw/a") == "corrected" and read_file("p/raw/a") == "corrected"
  })
}

test "an input that has changed since it was copied is copied again" with scenarios {
  stopped_at("hour/h", () => {
    contents = each("raw/B", "longer than it was")
    write_file("p/raw/b", contents)
    apply(correct)
    expect read_file("p/q/hour/raw/b") == contents
  })
}

test "an input's last copy survives a kill, a power cut or a failing disk" with scenarios {
  set_time_limit(120s)
  stopped_at("day/d.note.json", () => {
    for path in ["raw/b", "resent/a"] { remove_file("p/{path}") }
    _ = simulate(() => run_command("apply p {correct}"))
    apply(correct)
    expect read_file("p/q/hour/raw/b") == "raw/b" and read_file("p/q/hour/raw/a") == "corrected"
    expect read_file("p/raw/a") == "corrected"
  })
}

fn lose_b() {
  for path in ["raw/b", ".recall/staged/q/hour/raw/b"] { remove_file("p/{path}") }
}

test "if an input is really lost, the withdrawn results are listed with their recipients"
    with scenarios {
  stopped_at(each("day/d.note.json", "hour/h.note.json"), () => {
    lose_b()
    expect run_command("apply p {correct}").stdout.contains("""
      For the pipeline to rebuild (0)

      Can't be rebuilt (2)
        day/d: it needs hour/h (can't be rebuilt)
        hour/h: it needs raw/b (gone)

      Already sent elsewhere (1)
        day/d: sent to billing
      """)
  })
}

test "a withdrawn result is rebuilt from one that has to stay" with scenarios {
  stopped_at("hour/h", () => {
    lose_b()
    expect run_command("apply p {each(correct, correct_with_gaps)}").stdout.contains("""
      For the pipeline to rebuild (1)
        day/d

      Can't be rebuilt (1)
        hour/h: it needs raw/b (gone)

      Already sent elsewhere (1)
        day/d: sent to billing
      """)
    expect read_file("p/hour/h") == "hour/h" and read_file("p/q/day/hour/h") == "hour/h"
  })
}

test "with gaps allowed, the withdrawn results are rebuilt without what's lost" with scenarios {
  stopped_at("hour/h.note.json", () => {
    lose_b()
    expect samples.short_of_data(run_command("apply p {correct_with_gaps}").stdout)
      == ["day/d: hour/h (short)", "hour/h: raw/b (left out)"]
  })
}

test "a result that was given up is still named, however often the finishing is cut short"
    with scenarios {
  set_time_limit(120s)
  stopped_at("hour/h.note.json", () => {
    lose_b()
    _ = simulate(only: [:crash], () => run_command("apply p {correct}"))
    report = samples.saved_report(run_command("apply p {correct}").stdout)
    expect samples.listed(report, "Can't be rebuilt") == ["day/d", "hour/h"]
    expect report.contains("day/d: sent to billing")
  })
}

test "results that have to stay get their markers and waiting copies back" with scenarios {
  set_time_limit(120s)
  scenarios.run(program.main, autostart: false, () => {
    samples.make_the_usual_start()
    add_file("q/day/hour/h")
    var expected = live_files().filter((path, _) => path != "raw/b" and path != "resent/a")
    expected["raw/a"] = "corrected"

    cut_short_at(".recall/2/withdrawn/day/d", correct)
    lose_b()
    expect run_command("plan p {correct}").stdout.contains("""
      Put back, for results that now stay (3)
        ok/day/d.done
        ok/hour/h.done
        q/day/hour/h

      For the pipeline to rebuild (0)

      Can't be rebuilt (1)
        hour/h: it needs raw/b (gone)

      Already sent elsewhere (0)
      """)
    _ = simulate(() => run_command("apply p {correct}"))
    apply(correct)
    power_loss()
    expect live_files() == expected
  })
}
