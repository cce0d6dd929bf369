// Recalls of bad files that are cut short and then finished, by the real main on a simulated
// machine.
import server/scenarios { main_host, power_loss, read_file, remove_file, run_command, write_file }
import ./samples {
  add_file, add_result, all_files, apply, bad_file, cut_short_at, incident, is_live, live_files,
  resend, with_a_gone_input, with_sample,
}

const damaged: List<Text> = ["q/day/hour/1", "hour/1", "day/1", bad_file]
const requeued: List<Text> = ["q/day/hour/2", "q/hour/raw/a"]

// Checks what has to hold at every moment of a recall.
fn expect_safe(before: Map<Text, Text>) {
  files = all_files()
  for path, contents in before {
    places = [
      path,
      ".recall/1/withdrawn/{path}",
      ".recall/2/withdrawn/{path}",
      ".recall/3/withdrawn/{path}",
    ]
    expect places.any(place => files.get(place) == contents)
  }

  for path in ["hour/1", "day/1"] {
    if is_live("ok/{path}.done") { expect is_live(path) }
    if is_live(path) { expect is_live("{path}.note.json") }
  }

  if requeued.any(entry => is_live(entry)) { expect not damaged.any(path => is_live(path)) }
}

// What the pipeline holds once the sample's recall is over, and the requeued inputs are consumed.
fn survivors(before: Map<Text, Text>) -> Map<Text, Text> {
  var files = copy before
  files.retain(
    (path, _) => path != bad_file and not path.contains("hour/1") and not path.contains("day/1")
  )
  files
}

// Plays the stages taking their requeued inputs, and returns what those held.
fn consume_requeued() -> List<Text> {
  contents = requeued.filter_map(entry => read_file("p/{entry}"))
  for entry in requeued {
    if is_live(entry) { remove_file("p/{entry}") }
  }

  contents
}

// Applies the recall again. `consumed` is what the stages took before that.
fn expect_finishes(before: Map<Text, Text>, consumed: List<Text>) {
  expect run_command("apply p {incident}").exit_code == 0
  power_loss()
  expect_safe(before)
  expect (consumed + consume_requeued()).sorted() == ["hour/2", "raw/a"]
  expect live_files() == survivors(before)
}

test "after a kill, a recall is safe, and finishing it requeues each input once" with scenarios {
  set_time_limit(120s)
  with_sample(() => {
    before = all_files()
    _ = simulate(only: [:crash], () => run_command("apply p {incident}"))
    expect_safe(before)
    expect_finishes(before, consume_requeued())
  })
}

test "the same holds after a power cut or a failing disk" with scenarios {
  set_time_limit(120s)
  with_sample(() => {
    before = all_files()
    first = simulate(() => run_command("apply p {incident}"))
    expect_safe(before)

    // A power cut can leave a moved file under both of its names. If a stage consumed it then, no
    // program could tell that it had been delivered, so in that one case the stages stay paused.
    is_half_moved = requeued.any(entry => is_live(entry) and is_live(".recall/staged/{entry}"))
    if first.exit_code == 0 {
      expect requeued.all(entry => is_live(entry)) and not is_half_moved
    }

    expect_finishes(before, if is_half_moved { [] } else { consume_requeued() })
  })
}

test "a recall that fails twice is still safe, and can be finished" with scenarios {
  set_time_limit(120s)
  with_sample(() => {
    before = all_files()
    cut_short_at(".recall/1/withdrawn/hour")
    _ = simulate(() => run_command("apply p {incident}"))
    expect_safe(before)
    expect_finishes(before, [])
  })
}

test "an unfinished recall keeps others out" with scenarios {
  with_sample(() => {
    cut_short_at(".recall/1/withdrawn/raw")
    before = all_files()
    refused = run_command("{each("plan", "apply")} p raw/b")
    expect refused.exit_code == 1
    expect refused.stderr
      == "recall: recall 1 was cut short. To finish it, apply "
        + "--node n1 --from 2027-01-07T06:00:00.000Z --to 2027-01-07T12:00:00.000Z\n"
    expect all_files() == before
  })
}

test "a resumed recall still knows what it withdrew, and catches what was made meanwhile"
    with scenarios {
  with_sample(() => {
    cut_short_at(".recall/1/withdrawn/raw")
    expect not is_live("day/1.note.json")
    add_result("day/late", ["hour/1"])
    add_file("raw/c")
    add_result("hour/1", ["raw/c"])

    resumed = run_command("apply p {incident}")
    expect resumed.exit_code == 0 and resumed.stdout.contains("day/1: sent to billing")
    expect not is_live("day/late") and not is_live("hour/1") and not is_live(bad_file)
    expect is_live("q/hour/raw/a") and is_live("q/hour/raw/c") and is_live("q/day/hour/2")
  })
}

test "a resumed recall doesn't doubt a FILE whose only mention it has pulled" with scenarios {
  with_sample(() => {
    for path in ["raw/c.gz", "q/hour/raw/c"] { add_file(path) }
    cut_short_at(".recall/1/withdrawn/raw", selection: "raw/c.gz")
    expect not is_live("q/hour/raw/c")
    expect run_command("apply p raw/c.gz").exit_code == 0
    expect not is_live("raw/c.gz")
  })
}

type Phase = not_begun | withdrawing | requeueing | finished

fn recall_as_far_as(phase: Phase) {
  match phase {
    :not_begun => {}
    :withdrawing => cut_short_at(".recall/1/withdrawn/raw")
    :requeueing => cut_short_at("q/hour/raw")
    :finished => expect run_command("apply p {incident}").exit_code == 0
  }
}

test "a counter file in doubt stops a recall, however far it has got" with scenarios {
  with_sample(() => {
    recall_as_far_as(each(Phase.all))
    period = "20270107.0600+0000-0615+0000"
    path = "raw/{each("A{period}_N1", "B{period}_mgr", "A{period}")}.xml"
    add_file(path)
    before = all_files()
    refused = run_command("apply p {incident}")
    expect refused.exit_code == 1 and refused.stdout.contains("Can't be traced (1)\n  {path}: ")
    expect all_files() == before

    expect run_command("apply p {incident} --allow-untraced").exit_code == 0
    expect is_live(path) and consume_requeued() == ["hour/2", "raw/a"]
  })
}

test "a note that misspells sent_to stops a recall, however far it has got" with scenarios {
  with_sample(() => {
    recall_as_far_as(each(Phase.all))
    write_file("p/hour/2.note.json", `{"inputs": ["raw/b"], "Sent-To": []}`)
    before = all_files()
    refused = run_command("{each("plan", "apply --allow-untraced")} p {incident}")
    expect refused.exit_code == 1 and refused.stdout == "" and refused.stderr.contains("Sent-To")
    expect all_files() == before
  })
}

test "a result with no note doesn't hold up the requeueing" with scenarios {
  with_sample(() => {
    recall_as_far_as(:requeueing)
    add_file("day/bare")
    expect run_command("apply p {incident}").exit_code == 0
  })
}

test "a resumed recall lists the recipients of both versions of a result" with scenarios {
  with_sample(() => {
    cut_short_at(".recall/1/withdrawn/raw")
    add_result("day/1", ["hour/2"], sent_to: ["billing", "press"])
    expect run_command("apply p {incident}").stdout
      .contains("day/1: sent to billing, regulator, press\n")
  })
}

test "an input that the pipeline has queued meanwhile is left as it is" with scenarios {
  with_sample(() => {
    cut_short_at("q/hour/raw")
    write_file("p/q/hour/raw/a", "the pipeline's copy")
    expect run_command("plan p {incident}").stdout.contains("only has its requeueing to finish")
    expect run_command("apply p {incident}").exit_code == 0
    expect consume_requeued() == ["hour/2", "the pipeline's copy"]
  })
}

test "a folder in the place of a queue entry doesn't pass for the input" with scenarios {
  with_sample(() => {
    write_file("p/q/hour/raw/a/.keep", "")
    failed = run_command("apply p {incident}")
    expect failed.exit_code == 1 and failed.stderr.contains("q/hour/raw/a: it's a folder")

    remove_file("p/q/hour/raw/a/.keep")
    _ = main_host().edit_disk(disk => disk.folders.swap_remove("p/q/hour/raw/a"))
    expect run_command("apply p {incident}").exit_code == 0
    expect consume_requeued() == ["hour/2", "raw/a"]
  })
}

test "a recall isn't resumed from a damaged journal, or in another layout" with scenarios {
  with_sample(() => {
    cut_short_at(".recall/1/withdrawn/raw")
    is_journal_damaged = each(true, false)
    if is_journal_damaged {
      write_file("p/.recall/1/journal.json", "[")
    } else {
      samples.make_pipeline(["hour"])
    }

    before = all_files()
    refused = run_command("apply p {incident}")
    expect refused.exit_code == 1
    expect refused.stderr.contains(
      if is_journal_damaged { "journal.json" } else { "pipeline.json has changed" }
    )
    expect all_files() == before
  })
}

test "an input that's deleted before a recall is finished is still requeued" with scenarios {
  with_sample(() => {
    cut_short_at(".recall/1/withdrawn/raw")
    for path in ["raw/a", "hour/2"] { remove_file("p/{path}") }
    cut_short_at(".recall/2/withdrawn/raw")
    expect run_command("apply p {incident}").stdout.contains("Can't be rebuilt (0)")
    expect read_file("p/q/hour/raw/a") == "raw/a" and read_file("p/q/day/hour/2") == "hour/2"
  })
}

test "a prepared copy isn't requeued once it's damaged, and isn't destroyed either" with scenarios {
  with_sample(() => {
    cut_short_at(".recall/1/withdrawn/raw")
    add_result("hour/2", ["raw/b", bad_file])
    remove_file("p/hour/2")
    apply(incident)
    expect read_file("p/q/day/hour/2") is none and read_file("p/q/hour/raw/b") == "raw/b"
    expect read_file("p/.recall/2/unused/q/day/hour/2") == "hour/2"
  })
}

test "a run that was cut short left nothing out, if the input was restored to finish it"
    with scenarios {
  with_a_gone_input(() => {
    cut_short_at(".recall/1/withdrawn/raw", "raw/a --allow-gaps")
    add_file("raw/b")
    apply("raw/a --allow-gaps")
    add_result("hour/h", ["raw/b", "raw/c"])
    apply("raw/e")
    for path in ["hour/h", "hour/h.note.json", "q/day/hour/h"] { remove_file("p/{path}") }

    resend("a")
    expect run_command("plan p --corrected resent").stdout.contains("q/hour/raw/b")
  })
}

test "a run that died before its journal leaves nothing out of the one that takes its number"
    with scenarios {
  with_a_gone_input(() => {
    cut_short_at(".recall/1/withdrawn/ok", "raw/a --allow-gaps")
    remove_file("p/.recall/1/journal.json")
    apply("raw/a")
    expect not all_files().has(".recall/1/left-out.json")
  })
}

test "a run that's cut short while it leaves inputs out is only finished with the option"
    with scenarios {
  with_a_gone_input(() => {
    cut_short_at(".recall/1/withdrawn/raw", "raw/a --allow-gaps")
    before = all_files()
    expect run_command("apply p {each("raw/a", "raw/e --allow-gaps")}").stderr
      == "recall: recall 1 was cut short. To finish it, apply raw/a --allow-gaps\n"
    expect all_files() == before
    expect run_command("apply p raw/a --allow-gaps").stdout.contains("hour/h: raw/b (left out)\n")
  })
}

test "the option can be added until the requeueing, when it makes no difference" with scenarios {
  with_a_gone_input(() => {
    cut_short_at(".recall/1/withdrawn/raw", "raw/a")
    cut_short_at("q/hour/raw", "raw/a --allow-gaps")
    apply(each("raw/a", "raw/a --allow-gaps"))
    files = all_files()
    expect files.has("q/hour/raw/c") and files[".recall/2/report.txt"].contains("raw/b (left out)")
  })
}
