// Compares whole recalls of random pipelines with a slow model that's written from the spec: both
// what the report lists, and what the folders hold afterward, even if the recall is cut short.
import random
import server/scenarios { power_loss, read_file, remove_file, run_command }
import ./main as program
import ./plan { Withdrawal }
import ./samples { add_file, add_result, all_files, listed, live_files, short_of_data }

const stages: List<Text> = ["hour", "region", "day"]

// How the command line picks the bad files.
type Choice = by_name | by_time | by_both

// Whole minutes since 2027-01-07 began in UTC. It includes `start`, but not `end`.
data Period { start: Int, end: Int }

// A counter file has no inputs. A result's path begins with its stage.
data Item {
  names: List<Text> = [],  // all the paths of a counter file, compressed or not
  inputs: List<Text> = [],
  is_named: Bool = false,
  is_bad: Bool = false,
  is_present: Bool,
  is_sent: Bool = false,
}

data World { items: Map<Text, Item>, arguments: Text, allow_gaps: Bool }

fn stage_of(path: Str) -> Str { path.cut('/').0 }

// Periods are near midnight, and begin and end on a quarter of an hour, so they often just touch.
fn random_period(edit rng: random.Rng) -> Period {
  start = 23 * 60 + 15 * rng.below(6)
  Period { start, end: start + 15 * (1 + rng.below(3)) }
}

fn Period.shares_a_minute(self, other: Period) -> Bool {
  for minute in @start..@end {
    if other.start <= minute < other.end { return true }
  }

  false
}

// A minute as a clock in some zone shows it, such as ("08", "01", "30", "+01", "00").
fn in_random_zone(edit rng: random.Rng, minute: Int) -> (Text, Text, Text, Text, Text) {
  offset = [0, 60, 330, -210][rng.below(4)]
  local = minute + offset
  (
    (7 + local / 1440).zero_pad(2),
    (local / 60 % 24).zero_pad(2),
    (local % 60).zero_pad(2),
    "{if offset < 0 { "-" } else { "+" }}{(offset.abs() / 60).zero_pad(2)}",
    (offset.abs() % 60).zero_pad(2),
  )
}

fn time_argument(edit rng: random.Rng, minute: Int) -> Text {
  (day, hours, minutes, zone_hours, zone_minutes) = in_random_zone(edit rng, minute)
  "2027-01-{day}T{hours}:{minutes}:00{zone_hours}:{zone_minutes}"
}

fn counter_name(edit rng: random.Rng, node: Str, period: Period, number: Int) -> Text {
  stamps = [period.start, period.end].map(minute => {
    (day, hours, minutes, zone_hours, zone_minutes) = in_random_zone(edit rng, minute)
    "202701{day}.{hours}{minutes}{zone_hours}{zone_minutes}"
  })

  "C{stamps[0]}-{stamps[1]}_{node}_-_{number}.xml"
}

// One or two of the paths that a file may have, as it's compressed or unpacked.
fn random_names(edit rng: random.Rng, path: Str) -> List<Text> {
  var names = ["", ".gz", ".bz2", ".xz", ".zst", ".zip"].map(suffix => "{path}{suffix}")
  if rng.below(2) == 0 { rng.shuffle(edit names) }
  names.truncate(if rng.below(3) == 0 { 2 } else { 1 })
  names
}

// Makes a random pipeline on the machine. A result's inputs are any of the items before it.
// The first counter file is always bad, and with both ways of choosing, the second is too.
fn make_world(seed: u32, choice: Choice, allow_gaps: Bool = false) -> World {
  var rng = random.new(seed), items = Map<Text, Item>(), arguments = List<Text>()
  incident = random_period(edit rng)
  if choice is not :by_name {
    arguments.push("--node n1 --from {time_argument(edit rng, incident.start)}")
    arguments.push("--to {time_argument(edit rng, incident.end)}")
  }

  for number in 0..6 {
    node = if number == 0 { "n1" } else { ["n1", "n1", "n10", "n2"][rng.below(4)] }
    period = if number == 0 { incident } else { random_period(edit rng) }
    original = "raw/{rng.below(2)}/{counter_name(edit rng, node, period, number)}"
    is_in_incident = choice is not :by_name and node == "n1" and period.shares_a_minute(incident)
    is_chosen = match choice {
      :by_name => number == 0 or rng.below(5) == 0
      :by_time => false
      :by_both => number == 1
    }

    names = random_names(edit rng, original)
    if is_chosen { arguments.push(names[0]) }
    for at, path in names {
      items[path] = Item {
        names,
        is_named: is_chosen and at == 0,
        is_bad: is_chosen or is_in_incident,
        is_present: items.is_empty() or rng.below(5) > 0,
      }
    }
  }

  for number in 6..14 {
    earlier = items.keys()
    path = "{stages[rng.below(3)]}/{rng.below(2)}/{number}"
    items[path] = Item {
      inputs: List.filled_by(1 + rng.below(3), _ => earlier[rng.below(earlier.size)]),
      is_present: rng.below(5) > 0,
      is_sent: rng.below(4) == 0,
    }
  }

  if allow_gaps { arguments.push("--allow-gaps") }
  world = World { items, arguments: arguments.join(" "), allow_gaps }
  world.write_files(edit rng)
  world
}

fn World.write_files(self, edit rng: random.Rng) {
  samples.make_pipeline(stages)
  for path, item in @items {
    if item.inputs.is_empty() {
      add_file(path)
    } else {
      add_result(path, item.inputs, if item.is_sent { ["bank"] } else { [] })
      if rng.below(5) == 0 { remove_file("p/ok/{path}.done") }
    }

    if not item.is_present {
      remove_file("p/{path}")
      for stage in stages {
        if rng.below(3) == 0 { add_file("q/{stage}/{path}") }
      }
    }

    // A bad file has to be known somewhere, or naming it would be refused.
    if rng.below(4) == 0 or (item.is_bad and not item.is_present and not @is_merged(path)) {
      add_file("q/{stages[rng.below(3)]}/{path}")
    }
  }
}

fn World.is_merged(self, path: Str) -> Bool { @items.any((_, item) => item.inputs.has(path)) }

fn World.may_be_renamed(self, path: Str, files: Map<Text, Text>) -> Bool {
  @items[path].names.all(name => {
    not @is_merged(name) and not stages.any(stage => files.has("q/{stage}/{name}"))
  })
}

// The files that the first recall can't trace.
fn World.doubts(self, files: Map<Text, Text>) -> List<Text> {
  @items.keys().filter(path => @items[path].is_named and @may_be_renamed(path, files)).sorted()
}

fn apply_command(arguments: Str, is_in_doubt: Bool) -> Text {
  "apply p {arguments}{if is_in_doubt { " --allow-untraced" } else { "" }}"
}

// The command that carries out the first recall.
fn World.command(self) -> Text {
  apply_command(@arguments, not @doubts(live_files()).is_empty())
}

fn World.bad_files(self) -> List<Text> { @items.keys().filter(path => @items[path].is_bad) }

// The counter files that a file was made from, or the file itself if it's one.
fn World.origins(self, path: Str) -> List<Text> {
  inputs = @items[path].inputs
  if inputs.is_empty() { [path] } else { inputs.flat_map(input => @origins(input)) }
}

fn World.is_tainted(self, path: Str) -> Bool { @origins(path).any(origin => @items[origin].is_bad) }

fn World.has_good_data(self, path: Str) -> Bool {
  @origins(path).any(origin => not @items[origin].is_bad)
}

fn World.is_at_hand(self, path: Str, stage: Str, files: Map<Text, Text>) -> Bool {
  not @is_tainted(path) and (@items[path].is_present or files.has("q/{stage}/{path}"))
}

// Whether a result's stage can still get all the good data that went into it.
fn World.is_recoverable(self, path: Str, files: Map<Text, Text>) -> Bool {
  inputs = @items[path].inputs
  not inputs.is_empty() and inputs.all(input => {
    not @has_good_data(input)
      or @is_at_hand(input, stage_of(path), files)
      or @is_recoverable(input, files)
  })
}

// With gaps, a damaged result only needs one input. A healthy one still has to be whole.
fn World.can_be_made(self, path: Str, files: Map<Text, Text>) -> Bool {
  if @allow_gaps and @is_tainted(path) {
    @items[path].inputs.any(
      input => @is_at_hand(input, stage_of(path), files) or @can_be_made(input, files)
    )
  } else {
    @has_good_data(path) and @is_recoverable(path, files)
  }
}

// What a result's line under "Short of data" should give.
fn World.shortfalls(self, path: Str, files: Map<Text, Text>) -> List<Text> {
  Set.of(@items[path].inputs).keys().sorted().filter_map(input => {
    if @is_at_hand(input, stage_of(path), files) or not @has_good_data(input) { return none }
    if not @can_be_made(input, files) { return "{input} (left out)" }
    if @shortfalls(input, files).is_empty() { none } else { "{input} (short)" }
  })
}

fn World.short_lines(self, files: Map<Text, Text>) -> List<Text> {
  @items.keys()
    .sorted()
    .filter(path => @can_be_made(path, files) and not @shortfalls(path, files).is_empty())
    .map(path => "{path}: {@shortfalls(path, files).join(", ")}")
}

// Changes `files` so that the pipeline will make this result again, and adds the queue entries that
// that takes to `needed`.
fn World.ask_for(self, path: Str, edit files: Map<Text, Text>, edit needed: Set<Text>) {
  _ = files.swap_remove("ok/{path}.done")
  for input in @items[path].inputs {
    if @is_at_hand(input, stage_of(path), files) {
      entry = "q/{stage_of(path)}/{input}"
      _ = files.get_or_insert(entry, input)
      _ = needed.add(entry)
    } else if @can_be_made(input, files) {
      @ask_for(input, edit files, edit needed)
    }
  }
}

// What a recall should leave in the folders, and the names that it should list.
data Outcome {
  files: Map<Text, Text>,
  unrebuildable: List<Text>,
  sent: List<Text>,
  waiting: List<Text>,
}

fn World.recall(self, before: Map<Text, Text>) -> Outcome {
  var files = copy before, unrebuildable = List<Text>(), sent = List<Text>(), needed = Set<Text>()
  for path, item in @items {
    if not @is_tainted(path) { continue }
    for each in [path, "{path}.note.json", "ok/{path}.done"] { _ = files.swap_remove(each) }
    for stage in stages { _ = files.swap_remove("q/{stage}/{path}") }
    if item.is_sent { sent.push(path) }
    if @can_be_made(path, before) {
      @ask_for(path, edit files, edit needed)
    } else if not item.is_bad {
      unrebuildable.push(path)
    }
  }

  waiting = needed.keys().filter(entry => before.has(entry)).sorted()
  Outcome { files, unrebuildable: unrebuildable.sorted(), sent: sent.sorted(), waiting }
}

fn paths_only_in(files: Map<Text, Text>, others: Map<Text, Text>) -> List<Text> {
  files.keys().filter(path => not others.has(path)).sorted()
}

test "a recall agrees with the model, and with its own preview" (seed: u32, choice: Choice)
    with scenarios {
  scenarios.run(program.main, autostart: false, () => {
    world = make_world(seed, choice, allow_gaps: each(false, true))
    before = live_files()
    expected = world.recall(before)

    preview = run_command("plan p {world.arguments}").stdout
    expect live_files() == before
    expect listed(preview, "Bad counter files") == world.bad_files().sorted()
    expect listed(preview, "Can't be rebuilt") == expected.unrebuildable
    expect listed(preview, "Already sent elsewhere") == expected.sent
    expect short_of_data(preview) == world.short_lines(before)
    if expected.waiting.is_empty() {
      expect not preview.contains("already in the queue")
    } else {
      expect listed(preview, "Needed, but already in the queue").sorted() == expected.waiting
    }

    doubts = world.doubts(before)
    if not doubts.is_empty() {
      expect listed(preview, "Can't be traced") == doubts
      expect run_command("apply p {world.arguments}").exit_code == 1
      expect all_files() == before
    }

    expect run_command(world.command()).exit_code == 0
    expect live_files() == expected.files
    expect Withdrawal.all.flat_map(kind => listed(preview, kind.title)).sorted()
      == paths_only_in(before, expected.files)
    expect listed(preview, "Requeue healthy inputs").sorted()
      == paths_only_in(expected.files, before)
  })
}

test "a repeat withdraws whichever bad files have come again, and nothing else" (
  seed: u32,
  choice: Choice,
  comes_again: [Bool; 12],
) with scenarios {
  scenarios.run(program.main, autostart: false, () => {
    world = make_world(seed, choice)
    expect run_command(world.command()).exit_code == 0
    expected = live_files()
    for at, path in world.bad_files() {
      if comes_again[at] { add_file(path) }
    }

    expect run_command("apply p {world.arguments}").exit_code == 0
    expect live_files() == expected
  })
}

// The healthy counter files that are there, or that some result was made from.
fn World.healthy_counters(self) -> List<Text> {
  @items.keys().filter(path => {
    item = @items[path]
    item.inputs.is_empty() and not item.is_bad and (item.is_present or @is_merged(path))
  })
}

// The model keeps the whole history, so it doesn't matter to it what earlier recalls took away.
test "each of several recalls before a rebuild lists all that its own bad file went into" (
  seed: u32,
  choice: Choice,
  picks: [u8; 2],
) with scenarios {
  scenarios.run(program.main, autostart: false, () => {
    var world = make_world(seed, choice)
    expect run_command(world.command()).exit_code == 0
    for pick in picks {
      healthy = world.healthy_counters()
      if healthy.is_empty() { return }
      culprit = healthy[Int(pick) % healthy.size]
      names = Set.of(world.items[culprit].names)
      for name in names { world.items[name].is_bad = true }
      expected = world.recall(live_files())

      report =
        run_command(apply_command(culprit, world.may_be_renamed(culprit, live_files()))).stdout
      expect listed(report, "Can't be rebuilt")
        == expected.unrebuildable.filter(path => Set.of(world.origins(path)).has_any(names))
      expect listed(report, "Already sent elsewhere")
        == expected.sent.filter(path => Set.of(world.origins(path)).has_any(names))
      expect live_files() == expected.files
    }
  })
}

// The step of README.md that takes a file out.
fn step_of(path: Str) -> Int {
  match stage_of(path) {
    "q" => 1
    "ok" => 2
    "raw" => 5
    else => if path.ends_with(".note.json") { 4 } else { 3 }
  }
}

// Checks what has to hold at every moment of a recall from `before` to `after`.
fn expect_safe(before: Map<Text, Text>, after: Map<Text, Text>) {
  files = all_files()
  var steps_begun: List<Int> = [0], steps_left: List<Int> = [6]
  for path, contents in before {
    if after.has(path) {
      expect files.get(path) == contents
    } else if files.has(path) {
      expect files[path] == contents
      steps_left.push(step_of(path))
    } else {
      expect [1, 2].any(number => files.get(".recall/{number}/withdrawn/{path}") == contents)
      steps_begun.push(step_of(path))
    }
  }

  live = live_files()
  for path in paths_only_in(live, before) {
    expect after.get(path) == live[path]
    steps_begun.push(6)
  }

  expect steps_begun.all(begun => steps_left.all(left => begun <= left))
}

// Cuts a recall short, lets the stages take what it requeued, and finishes it.
fn expect_survives_a_fault(world: World) {
  before = live_files()
  expected = world.recall(before)
  command = world.command()
  _ = simulate(() => run_command(command))
  expect_safe(before, expected.files)

  // If a stage consumed a file that a power cut had left under both names, no program could tell
  // that it had been delivered. So that one file stays in its queue.
  consumed = paths_only_in(live_files(), before)
    .filter(entry => read_file("p/.recall/staged/{entry}") is none)
  for entry in consumed { remove_file("p/{entry}") }

  finished = run_command(command)
  expect finished.exit_code == 0
  power_loss()
  expect_safe(before, expected.files)
  expect paths_only_in(expected.files, live_files()) == consumed
  expect paths_only_in(live_files(), expected.files).is_empty()

  // The report that the operator is sent to still names what the first run withdrew.
  report = samples.saved_report(finished.stdout)
  expect listed(report, "Can't be rebuilt") == expected.unrebuildable
  expect listed(report, "Already sent elsewhere") == expected.sent
  expect short_of_data(report) == world.short_lines(before)
}

test "a recall of any pipeline survives a kill, a power cut or a failing disk" (
  seed: u32,
  choice: Choice,
) with scenarios {
  set_time_limit(120s)
  scenarios.run(program.main, autostart: false, () => {
    expect_survives_a_fault(make_world(seed, choice))
  })
}

test "so does a recall with gaps" (seed: u32, choice: Choice) with scenarios {
  set_time_limit(120s)
  scenarios.run(program.main, autostart: false, () => {
    expect_survives_a_fault(make_world(seed, choice, allow_gaps: true))
  })
}

test "inputs that are deleted while a recall is cut short change nothing else" (
  seed: u32,
  choice: Choice,
) with scenarios {
  set_time_limit(120s)
  scenarios.run(program.main, autostart: false, () => {
    world = make_world(seed, choice, allow_gaps: seed % 2 == 0)
    expected = world.recall(live_files())
    preview = run_command("plan p {world.arguments}").stdout
    selection = world.command().replace("apply p ", "")
    var rng = random.new(seed), deleted = List<Text>()
    for _ in 0..2 {
      expect samples.stop_partway(selection, edit rng)
      deleted += samples.delete_some_inputs(preview, edit rng)
    }

    report = run_command("apply p {selection}").stdout
    expect live_files() == expected.files.filter((path, _) => not deleted.has(path))
    expect listed(report, "Can't be rebuilt") == expected.unrebuildable
  })
}
