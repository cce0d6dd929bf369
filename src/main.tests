// These tests run the real main on a simulated machine.
import server/scenarios {
  CommandResult, check_concurrent, main_host, read_file, remove_file, run_command, write_file,
}
import ./samples { add_file, add_result, all_files, bad_file, incident, live_files, with_sample }

fn refusal(reason: Str) -> CommandResult {
  CommandResult { exit_code: 1, stderr: "recall: {reason}\n" }
}

const sample_report = """
  Bad counter files (1)
    {bad_file}

  Step 1. Pull from the queues (1)
    q/day/hour/1

  Step 2. Clear completion markers (2)
    ok/day/1.done
    ok/hour/1.done

  Step 3. Withdraw results (2)
    day/1
    hour/1

  Step 4. Withdraw their notes (2)
    day/1.note.json
    hour/1.note.json

  Step 5. Withdraw bad counter files (1)
    {bad_file}

  Step 6. Requeue healthy inputs (2)
    q/day/hour/2
    q/hour/raw/a

  For the pipeline to rebuild (2)
    day/1
    hour/1

  Can't be rebuilt (0)

  Already sent elsewhere (1)
    day/1: sent to billing, regulator
  """

test "a preview shows each step, and changes nothing" with scenarios {
  with_sample(() => {
    before = all_files()
    expect run_command("plan p {each(incident, bad_file)}")
      == CommandResult { stdout: "{sample_report}\n\nThis is a preview. Nothing was changed.\n" }
    expect all_files() == before
  })
}

// Of these, only the last is from north1 and within the hour from 06:00 UTC.
const around_an_incident: List<Text> = [
  "raw/A20270107.0545+0000-0600+0000_north1.csv",
  "raw/A20270107.0600+0000-0615+0000_north10.csv",
  "raw/A20270107.0700+0000-0715+0000_north1.csv",
  "raw/A20270107.0745+0100-0800+0100_north1.csv",
]

const north1_report = """
  Bad counter files (1)
    raw/A20270107.0745+0100-0800+0100_north1.csv

  Step 1. Pull from the queues (0)

  Step 2. Clear completion markers (2)
    done/daily/d.done
    done/hourly/h.done

  Step 3. Withdraw results (2)
    out/daily/d
    out/hourly/h

  Step 4. Withdraw their notes (2)
    out/daily/d.note.json
    out/hourly/h.note.json

  Step 5. Withdraw bad counter files (1)
    raw/A20270107.0745+0100-0800+0100_north1.csv

  Step 6. Requeue healthy inputs (4)
    queue/daily/out/hourly/k
    queue/hourly/raw/A20270107.0545+0000-0600+0000_north1.csv
    queue/hourly/raw/A20270107.0600+0000-0615+0000_north10.csv
    queue/hourly/raw/A20270107.0700+0000-0715+0000_north1.csv

  For the pipeline to rebuild (2)
    out/daily/d
    out/hourly/h

  Can't be rebuilt (0)

  Already sent elsewhere (1)
    out/daily/d: sent to billing
  """

test "a node and an hour select just its files, unless there's a doubt or a cycle" with scenarios {
  scenarios.run(main, autostart: false, () => {
    samples.make_demo_pipeline()
    for path in around_an_incident + ["raw/e"] { add_file(path) }
    for path in ["hourly/h", "hourly/k", "daily/d"] {
      for file in ["out/{path}", "done/{path}.done"] { add_file(file) }
    }

    samples.add_note("out/hourly/h", around_an_incident)
    samples.add_note("out/hourly/k", ["raw/e"])
    samples.add_note("out/daily/d", ["out/hourly/h", "out/hourly/k"], sent_to: ["billing"])
    selection = "--node north1 --from 2027-01-07T06:00:00Z --to 2027-01-07T07:00:00Z"
    samples.expect_prints(
      "plan p {selection}",
      "{north1_report}\n\nThis is a preview. Nothing was changed.",
    )

    for path in ["out/daily/bare", "queue/hourly/stray.csv"] { add_file(path) }
    before = all_files()
    refused = run_command("apply p {selection}")
    expect refused.exit_code == 1 and refused.stderr.contains("--allow-untraced")
    expect refused.stdout
      == "{north1_report}\n\nCan't be traced (2)\n"
        + "  out/daily/bare: it has no note\n"
        + "  queue/hourly/stray.csv: it isn't named after a counter file or a result\n\n"
    expect all_files() == before

    samples.add_note("out/hourly/k", ["raw/e", "out/daily/d"])
    cyclic = run_command("plan p raw/e")
    expect cyclic.exit_code == 1 and cyclic.stdout == "" and cyclic.stderr.contains("itself")
  })
}

test "a preview says why a result can't be rebuilt" with scenarios {
  with_sample(() => {
    remove_file("p/raw/a")
    add_result("hour/3", [bad_file])
    expect run_command("plan p {incident}").stdout.contains("""
      Can't be rebuilt (3)
        day/1: it needs hour/1 (can't be rebuilt)
        hour/1: it needs raw/a (gone)
        hour/3: it was made from bad data alone
      """)
  })
}

test "a preview lists what's remade, waiting or untraced" with scenarios {
  with_sample(() => {
    remove_file("p/hour/2")
    add_file("q/hour/raw/a")
    add_file("day/bare")
    report = run_command("plan p {incident}").stdout
    expect report.contains("Needed, but already in the queue (1)\n  q/hour/raw/a\n")
    expect report.contains("  hour/2: healthy, but gone, and a rebuild needs it\n")
    expect report.contains("Can't be traced (1)\n  day/bare: it has no note\n")
  })
}

test "a name can't forge a line of the preview" with scenarios {
  with_sample(() => {
    add_result("day/2", [bad_file], sent_to: ["x\nStep 7"])
    expect not run_command("plan p {incident}").stdout.contains("\nStep 7")
  })
}

test "a selection that matches nothing is refused" with scenarios {
  with_sample(() => {
    expect run_command("plan p raw/a raw/typo")
      == refusal("raw/typo isn't one of the counter files")
    expect run_command("plan p hour/1") == refusal("hour/1 isn't one of the counter files")
    expect run_command("plan p raw/a {incident.replace("n1", "n2")}")
      == refusal("no counter file is named for n2 at that time")
    expect run_command("plan elsewhere raw/a") == refusal(`"elsewhere": no such file or folder`)
  })
}

test "a selection that only matches an unclear name points to it" with scenarios {
  with_sample(() => {
    day = each(
      "raw/A20270107.0000+0200-0000+0100_n2.xml",
      "raw/B20270107.0000+0000-0000+0000_mgr.xml",
    )
    add_file(day)
    expect run_command("plan p {incident.replace("n1", "n2")}") == refusal(
      "no counter file is named for n2 at that time, but {day} may be. "
        + "If it's bad, name it as a FILE instead"
    )
  })
}

test "a wrong command line exits with 2" with scenarios {
  with_sample(() => {
    arguments = each(
      "",
      "plan p",
      "plan p --node n1",
      "plan p --corrected resent raw/a",
      "apply p --corrected resent {incident}",
      "plan p {incident} --node n2",
      "plan p {incident.replace("T12", "T06")}",
      "plan p {incident.replace("Z", "")}",
    )
    expect run_command(arguments).exit_code == 2
  })
}

test "applying does what the preview says, and keeps what it withdraws" with scenarios {
  with_sample(() => {
    var expected = all_files()
    for path in [
      "q/day/hour/1",
      "ok/day/1.done",
      "ok/hour/1.done",
      "day/1",
      "hour/1",
      "day/1.note.json",
      "hour/1.note.json",
      bad_file,
    ] {
      expected[".recall/1/withdrawn/{path}"] =
        expected.swap_remove(path) else panic("it's in the sample")
    }

    expected["q/day/hour/2"] = "hour/2"
    expected["q/hour/raw/a"] = "raw/a"
    expected[".recall/1/report.txt"] = "{sample_report}\n"

    expect run_command("apply p {incident}")
      == CommandResult { stdout: "{sample_report}\n\nDone. The report is .recall/1/report.txt.\n" }

    for path in [".recall/1/journal.json", ".recall/1/outstanding.json"] {
      expected[path] = read_file("p/{path}") else panic("the recall saved it")
    }

    expect all_files() == expected
  })
}

test "applying again requeues nothing more" with scenarios {
  with_sample(() => {
    expect run_command("apply p {incident}").exit_code == 0
    remove_file("p/q/hour/raw/a")
    before = all_files()
    again = run_command("apply p {incident}")
    expect again.exit_code == 0 and again.stdout.starts_with("Recall 1 has already withdrawn")
    expect all_files() == before
  })
}

test "applying again recalls the matching files that have arrived since" with scenarios {
  with_sample(() => {
    expect run_command("apply p {incident}").exit_code == 0
    late = "raw/A20270107.0615+0000-0630+0000_n1.xml"
    add_file(late)
    expect run_command("apply p {incident}").exit_code == 0
    expect read_file("p/{late}") is none and read_file("p/.recall/2/withdrawn/{late}") == late
  })
}

test "applying again recalls a late file, though the named ones are gone" with scenarios {
  with_sample(() => {
    command = "apply p raw/b {incident}"
    expect run_command(command).exit_code == 0
    add_file(bad_file)
    expect run_command(command).stderr == ""
    expect read_file("p/.recall/2/withdrawn/{bad_file}") == bad_file
  })
}

test "applying again doesn't take a damaged result that came late for healthy" with scenarios {
  with_sample(() => {
    expect run_command("apply p {incident}").exit_code == 0
    add_result("day/late", ["hour/1"])
    before = all_files()
    doubt = "Can't be traced (1)\n  hour/1: it has no note\n"
    expect run_command("plan p {incident}").stdout.contains(doubt)
    refused = run_command("apply p {incident}")
    expect refused.exit_code == 1 and refused.stdout.contains(doubt)
    expect run_command("apply p {incident} --allow-untraced").exit_code == 0
    expect all_files() == before
  })
}

test "a mistyped name doesn't pass for a repeat of the latest recall" with scenarios {
  with_sample(() => {
    expect run_command("apply p {incident}").exit_code == 0
    expect run_command("apply p raw/typo") == refusal("raw/typo isn't one of the counter files")
  })
}

test "recalls keep their own folders after the ninth" with scenarios {
  with_sample(() => {
    for number in 1..=11 {
      path = "raw/extra{number}"
      add_file(path)
      add_file("q/hour/{path}")
      expect run_command("apply p {path}").exit_code == 0
      expect read_file("p/.recall/{number}/withdrawn/{path}") == path
    }
  })
}

test "a second recall pulls what the first one requeued, if that turns out bad" with scenarios {
  with_sample(() => {
    expect run_command("apply p {incident}").exit_code == 0
    expect run_command("apply p raw/a").exit_code == 0
    expect read_file("p/q/hour/raw/a") is none
    expect read_file("p/.recall/2/withdrawn/q/hour/raw/a") == "raw/a"
    expect read_file("p/q/day/hour/2") == "hour/2"
  })
}

test "a second recall lists the results that the first withdrew and that aren't rebuilt yet"
    with scenarios {
  with_sample(() => {
    expect run_command("apply p {incident}").exit_code == 0
    expect run_command("apply p raw/a").stdout.contains("""
      Can't be rebuilt (1)
        hour/1: it was made from bad data alone

      Already sent elsewhere (1)
        day/1: sent to billing, regulator
      """)
  })
}

test "files that can't be traced stop a recall, unless they're allowed" with scenarios {
  with_sample(() => {
    add_file("day/bare")
    before = all_files()
    refused = run_command("apply p {incident}")
    expect refused.exit_code == 1 and refused.stderr.contains("--allow-untraced")
    expect refused.stdout.contains("day/bare: it has no note")
    expect all_files() == before

    expect run_command("apply p {incident} --allow-untraced").exit_code == 0
    expect read_file("p/day/bare") is not none and read_file("p/day/1") is none
  })
}

test "a file that's been compressed is recalled under either name" with scenarios {
  with_sample(() => {
    remove_file("p/{bad_file}")
    add_file("{bad_file}.gz")
    report = sample_report
      .replace("Bad counter files (1)\n", "Bad counter files (2)\n  {bad_file}\n")
      .replace("{bad_file}\n\n", "{bad_file}.gz\n\n")
    expect run_command("apply p {bad_file}{each(".gz", "")}")
      == CommandResult { stdout: "{report}\n\nDone. The report is .recall/1/report.txt.\n" }
  })
}

test "a FILE's compressed copies are bad, but not a file with another extension" with scenarios {
  with_sample(() => {
    for path in ["raw/a.xz", "q/hour/raw/a.gz", "raw/a.xml"] { add_file(path) }
    report = run_command("plan p raw/a").stdout
    expect report.starts_with("""
      Bad counter files (3)
        raw/a
        raw/a.gz
        raw/a.xz

      Step 1. Pull from the queues (2)
        q/day/hour/1
        q/hour/raw/a.gz
      """)
    expect report.contains("Withdraw bad counter files (2)\n  raw/a\n  raw/a.xz\n")
    expect run_command("plan p raw/a.zip") == refusal("raw/a.zip isn't one of the counter files")
  })
}

test "a FILE that nothing mentions stops a recall, but not its repeat" with scenarios {
  with_sample(() => {
    remove_file("p/raw/a")
    expected = live_files()
    add_file("raw/old/a")
    before = all_files()
    refused = run_command("apply p raw/old/a")
    expect refused.exit_code == 1 and refused.stderr.contains("can't be traced")
    expect refused.stdout.contains("""
      Can't be traced (1)
        raw/old/a: no note or queue mentions it, so it may have been renamed
      """)
    expect all_files() == before

    expect run_command("apply p raw/old/a --allow-untraced").exit_code == 0
    expect live_files() == expected

    add_file("raw/old/a")
    expect run_command("apply p raw/old/a").exit_code == 0
    expect live_files() == expected
  })
}

test "files that may hold the node's counters stop a recall" with scenarios {
  with_sample(() => {
    for name in [
      "A20270107.0600+0000-0615+0000_N10.csv",
      "A20270107.0615+0000-0630+0000_N1.csv",
      "B20270107.0630+0000-0645+0000_mgr.xml",
      "A20270107.0645+0000-0700+0000.xml",
      "A20270107.1200+0000-1215+0000_N1.csv",
      "B20270107.1200+0000-1215+0000_mgr.xml",
      "A20270107.0545+0000-0600+0000.xml",
      "sites.csv",
    ] {
      add_file("raw/{name}")
    }

    before = all_files()
    refused = run_command("apply p {incident}")
    expect refused.exit_code == 1 and refused.stderr.contains("can't be traced")
    expect refused.stdout
      == "{sample_report}\n\nCan't be traced (3)\n"
        + "  raw/A20270107.0615+0000-0630+0000_N1.csv: "
        + "it mentions the node, but its name doesn't settle whether it's bad\n"
        + "  raw/A20270107.0645+0000-0700+0000.xml: it may hold the node's counters\n"
        + "  raw/B20270107.0630+0000-0645+0000_mgr.xml: it may hold the node's counters\n\n"
    expect all_files() == before
  })
}

test "a note that misspells sent_to is refused" with scenarios {
  with_sample(() => {
    write_file("p/day/1.note.json", `{"inputs": ["hour/1", "hour/2"], "sentTo": ["billing"]}`)
    before = all_files()
    expect run_command("{each("plan", "apply", "apply --allow-untraced")} p {incident}")
      == refusal(`day/1.note.json: the field "sentTo" must be spelled sent_to`)
    expect all_files() == before
  })
}

test "an input that only survives in its stage's queue is at hand" with scenarios {
  with_sample(() => {
    for path in ["raw/a", "hour/2"] { remove_file("p/{path}") }
    for path in ["q/hour/raw/a", "q/day/hour/2"] { add_file(path) }
    applied = run_command("apply p {incident}")
    expect applied.exit_code == 0
    expect applied.stdout.contains("""
      Step 6. Requeue healthy inputs (0)

      Needed, but already in the queue (2)
        q/day/hour/2
        q/hour/raw/a

      For the pipeline to rebuild (2)
        day/1
        hour/1

      Can't be rebuilt (0)
      """)
    expect read_file("p/ok/hour/2.done") is not none
  })
}

test "a copy in another stage's queue isn't at hand" with scenarios {
  with_sample(() => {
    remove_file("p/raw/a")
    add_file("q/day/raw/a")
    expect run_command("plan p {incident}").stdout.contains("hour/1: it needs raw/a (gone)\n")
  })
}

test "an input that only survives compressed is gone, and restoring it later is too late"
    with scenarios {
  with_sample(() => {
    remove_file("p/raw/a")
    add_file(each("raw/a.gz", "q/hour/raw/a.gz"))
    expect run_command("apply p {incident}").stdout.contains("hour/1: it needs raw/a (gone)\n")
    expect read_file("p/ok/hour/1.done") is none

    add_file("raw/a")
    before = all_files()
    expect run_command("apply p {incident}").exit_code == 0
    expect all_files() == before
  })
}

test "a note that lists no inputs is believed" with scenarios {
  with_sample(() => {
    add_result("day/empty", [])
    expect run_command("apply p {incident}").exit_code == 0
    expect read_file("p/day/empty") is not none
  })
}

test "an input that can't be copied stops a recall before anything moves" with scenarios {
  with_sample(() => {
    before = live_files()
    main_host().edit_disk(disk => disk.denied = ["p/raw/a"])
    expect run_command("apply p {incident}").exit_code == 1
    expect live_files() == before
  })
}

test "two commands at once act as if one ran after the other" with scenarios {
  set_time_limit(120s)
  (first, second) = each(
    ("apply p raw/a", "apply p raw/b"),
    ("apply p raw/a", "plan p raw/b"),
    ("plan p raw/b", "apply p raw/a"),
  )
  with_sample(() => check_concurrent(first, second))
}
