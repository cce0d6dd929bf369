// Plays random runs of recalls, corrections, rebuilds and deletions, and compares each with a slow
// model of the rules in README.md and NOTES.md. The model shares no code with the program. Each
// version of a counter file holds a line of its own, and a result holds its inputs' lines, so the
// tests can follow the data itself.
import random
import server/scenarios { power_loss, read_file, remove_file, run_command, write_file }
import ./main as program
import ./samples { add_result, all_files, is_live, lines_under, listed, live_files, short_of_data }

const stages: List<Text> = ["hour", "region", "day"]
const counters: List<Text> = ["raw/0", "raw/1", "raw/x/2", "raw/x/3", "raw/4"]

data Item {
  recipe: List<Text>,  // what its stage merges, if that's in the queue
  inputs: List<Text> = [],  // those of its present note, or its healthy ones if it's withdrawn
  withdrawn: List<Text> = [],  // those of its withdrawn notes
  recipients: List<Text> = [],  // those of all its versions, oldest first
  left_out: Map<Text, Int> = Map(),  // how many batches there had been when each was last left out
}

data World {
  results: Map<Text, Item> = Map(),
  bad: Set<Text> = Set(),
  corrected: Map<Text, Int> = Map(),  // the batch that each correction came in
  pulled: Set<Text> = Set(),
  batches: Int = 0,
  has_gaps: Bool = false,    // whether some of the commands get --allow-gaps
  allow_gaps: Bool = false,  // whether the next one does
}

fn World.choose_options(edit self, edit rng: random.Rng) {
  @allow_gaps = @has_gaps and rng.below(3) > 0
}

fn World.options(self) -> Str {
  if @allow_gaps { " --allow-gaps" } else { "" }
}

fn entry_for(input: Str, path: Str) -> Text { "q/{path.cut('/').0}/{input}" }

fn make_world(edit rng: random.Rng) -> World {
  samples.make_pipeline(stages)
  var world = World {}
  for number in 0..6 {
    earlier = counters[..4] + world.results.keys()
    recipe = List.filled_by(1 + rng.below(3), _ => earlier[rng.below(earlier.size)])
    world.results["{stages[number / 2]}/{number}"] = Item { recipe: Set.of(recipe).keys() }
  }

  for path in counters {
    write_file("p/{path}", path)
    for stage in stages { write_file("p/q/{stage}/{path}", path) }
  }

  world.run_stages(edit rng)
  for _ in 0..2 { write_file("p/q/{stages[rng.below(3)]}/raw/4", "raw/4") }
  world
}

// Makes each result that has no marker from what's in its queue, and passes it on. Most of what's
// in the queues is then consumed.
fn World.run_stages(edit self, edit rng: random.Rng) {
  for path in @results.keys() {
    edit item = @results[path]
    inputs = item.recipe.filter(input => is_live(entry_for(input, path)))
    if is_live("ok/{path}.done") or inputs.is_empty() { continue }

    // A note only says where its own version went, which may be nowhere.
    sent_to = Set.of(List.filled_by(rng.below(3), _ => "desk{rng.below(6)}")).keys()
    item.recipients = Set.of(item.recipients + sent_to).keys()
    item.inputs = inputs
    add_result(path, inputs, sent_to)

    contents = inputs.filter_map(input => read_file("p/{entry_for(input, path)}")).join("\n")
    write_file("p/{path}", contents)
    for stage in stages { write_file("p/q/{stage}/{path}", contents) }
  }

  for path, _ in live_files() {
    if path.starts_with("q/") and not path.ends_with(".keep") and rng.below(4) > 0 {
      remove_file("p/{path}")
    }
  }
}

// The counter files that a file is made from, or the file itself if it's one.
fn World.origins(self, path: Str) -> List<Text> {
  item = @results.get(path) else return [path]
  item.inputs.flat_map(input => @origins(input))
}

// The lines under "Short of data", given what each result is rebuilt without.
fn World.short_lines(self, left_out: Map<Text, List<Text>>) -> List<Text> {
  var lines = Map<Text, Text>()
  for path, item in @results {
    gaps = left_out.get(path) else continue
    reasons = gaps.map(input => "{input} (left out)")
      + item.inputs.filter(input => lines.has(input)).map(input => "{input} (short)")
    if not reasons.is_empty() { lines[path] = "{path}: {reasons.sorted().join(", ")}" }
  }

  lines.values().sorted()
}

// The lines that these results get under "Already sent elsewhere".
fn World.sent_lines(self, paths: [Text]) -> List<Text> {
  paths.sorted()
    .filter(path => not @results[path].recipients.is_empty())
    .map(path => "{path}: sent to {@results[path].recipients.join(", ")}")
}

// One recall of a bad file with gaps allowed, and all that it starts from.
data Recall { world: World, files: Map<Text, Text>, culprit: Text }

fn Recall.can_get(self, input: Str, path: Str) -> Bool {
  sources = @world.results.get(input)?.inputs else []
  if @world.origins(input).has(@culprit) { return sources.any(source => @can_get(source, input)) }
  @files.has(input)
    or @files.has(entry_for(input, path))
    or (not sources.is_empty() and sources.all(source => @can_get(source, input)))
}

fn World.recall(edit self, culprit: Str) {
  before = live_files()
  earlier = copy self
  recall = Recall { world: earlier, files: before, culprit }
  var left_out = Map<Text, List<Text>>()
  for path in earlier.results.keys().filter(path => earlier.origins(path).has(culprit)) {
    edit item = @results[path]
    item.withdrawn = Set.of(item.withdrawn + item.inputs).keys()
    item.inputs.retain(input => earlier.origins(input).any(origin => origin != culprit))
    if @allow_gaps and item.inputs.any(input => recall.can_get(input, path)) {
      left_out[path] = item.inputs.filter(input => not recall.can_get(input, path))
      item.inputs.retain(input => recall.can_get(input, path))
      for input in left_out[path] { item.left_out[input] = @batches }
    }
  }

  @pulled.extend(stages.map(stage => "q/{stage}/{culprit}").filter(entry => before.has(entry)))
  _ = @bad.add(culprit)
  _ = @corrected.swap_remove(culprit)

  applied = run_command("apply p {culprit} --allow-untraced{@options()}")
  expect short_of_data(applied.stdout) == @short_lines(left_out)
  expect applied.exit_code == 0 and not applied.stdout.contains("it has no note")
  expect lines_under(applied.stdout, "Already sent elsewhere")
    == @sent_lines(@results.keys().filter(path => earlier.origins(path).has(culprit)))
  expect live_files().all((path, contents) => {
    path.starts_with("ok/") or not contents.lines().has(before[culprit])
  })
}

// One run with corrections, and all that it starts from.
data Run { world: World, files: Map<Text, Text>, batch: List<Text> }

fn Run.is_at_hand(self, input: Str, path: Str) -> Bool {
  @batch.has(input)
    or ((@files.has(input) or @files.has(entry_for(input, path))) and not @is_redone(input))
}

fn Run.can_get(self, input: Str, path: Str) -> Bool { @is_at_hand(input, path) or @can_make(input) }

fn Run.can_make(self, path: Str) -> Bool {
  inputs = @inputs(path)
  if @world.allow_gaps and @is_reached(path) {
    return inputs.any(input => @can_get(input, path))
      and (not @survives(path) or @world.results[path].inputs.all(input => @can_get(input, path)))
  }

  not inputs.is_empty() and inputs.all(input => @can_get(input, path))
}

// Whether any file still has a result's data.
fn Run.survives(self, path: Str) -> Bool {
  @files.has(path)
    or stages.any(stage => @files.has("q/{stage}/{path}"))
    or @world.results.any((later, item) => item.inputs.has(path) and @survives(later))
}

fn Run.is_reached(self, path: Str) -> Bool {
  item = @world.results.get(path) else return false
  (item.inputs + item.withdrawn).any(input => @batch.has(input) or @is_redone(input))
}

fn Run.is_redone(self, path: Str) -> Bool { @is_reached(path) and @can_make(path) }

fn Run.inputs(self, path: Str) -> List<Text> {
  item = @world.results.get(path) else return []
  if not @is_reached(path) { return item.inputs }
  item.inputs + item.withdrawn.filter(input => {
    @batch.has(input)
      or @is_redone(input)
      or (@world.origins(input).any(origin => @world.corrected.has(origin))
        and (@can_get(input, path) or @is_asked_for(input, item)))
  })
}

// What was left out is only asked for again if a new correction reaches it.
fn Run.is_asked_for(self, input: Str, item: Item) -> Bool {
  batches = item.left_out.get(input) else return true
  sources = match @world.results.get(input) {
    some(made) => made.inputs + made.withdrawn
    none => ["{input}"]
  }

  @is_reached(input)
    or sources
      .flat_map(source => @world.origins(source))
      .any(origin => @world.corrected.get(origin) is some(batch) and batch > batches)
}

fn Run.ask_for(self, path: Str, edit files: Map<Text, Text>) {
  _ = files.swap_remove("ok/{path}.done")
  for input in @inputs(path).filter(input => @can_get(input, path)) {
    if not @is_at_hand(input, path) {
      @ask_for(input, edit files)
    } else if not files.has(entry_for(input, path)) {
      files[entry_for(input, path)] = files[input]
    }
  }
}

// What the folders should hold afterward.
fn Run.outcome(self, redone: [Text]) -> Map<Text, Text> {
  var files = copy @files
  for path in @batch {
    files[path] = files.swap_remove(path.replace("raw/", "resent/")) else panic("it was resent")
    for entry in @world.pulled {
      was_merged = @world.results.any((made, item) => {
        entry == entry_for(path, made) and (item.inputs + item.withdrawn).has(path)
      })

      if entry.ends_with(path) and not was_merged { files[entry] = files[path] }
    }
  }

  for path in redone {
    for each in [path, "{path}.note.json"] { _ = files.swap_remove(each) }
    for stage in stages { _ = files.swap_remove("q/{stage}/{path}") }
    @ask_for(path, edit files)
  }

  files
}

// What a report says will become of the results.
fn outlook_in(report: Str) -> Text {
  (_, some(rest)) = report.cut_text("For the pipeline to rebuild") else panic("it's a report")
  rest.cut_text("\nThis is a preview.").0
}

type Upset = undisturbed | stopped(times: Int, may_delete: Bool) | any_fault

// Returns what each redone result has to hold once it's rebuilt: all that it held, and the
// corrections among its inputs.
fn World.correct(
  edit self,
  batch: List<Text>,
  upset: Upset,
  edit rng: random.Rng,
) -> Map<Text, List<Text>> {
  @batches += 1
  for path in batch {
    samples.resend(path.trim_prefix("raw/"), "{path} of batch {@batches}")
  }

  run = Run { world: self, files: live_files(), batch }
  reached = @results.keys().filter(path => run.is_reached(path)).sorted()
  redone = reached.filter(path => run.is_redone(path))
  expected = run.outcome(redone)

  selection = "--corrected resent{@options()}"
  preview = run_command("plan p {selection}").stdout
  expect listed(preview, "Can't be rebuilt") == reached.filter(path => not redone.has(path))
  expect lines_under(preview, "Already sent elsewhere") == @sent_lines(redone)
  expect listed(preview, "Requeue healthy inputs").sorted()
    == expected.keys().filter(path => path.starts_with("q/") and not run.files.has(path)).sorted()

  var deleted = List<Text>()
  match upset {
    :undisturbed => {}
    :stopped(times, may_delete) => for _ in 0..times {
      if samples.stop_partway(selection, edit rng) and may_delete {
        deleted += samples.delete_some_inputs(preview, edit rng)
      }
    }
    :any_fault => _ = simulate(() => run_command("apply p {selection}"))
  }

  finished = run_command("apply p {selection}")
  expect finished.exit_code == 0
  if upset is :any_fault { power_loss() }
  expect live_files() == expected.filter((path, _) => not deleted.has(path))
  expect outlook_in(samples.saved_report(finished.stdout)) == outlook_in(preview)

  @bad.remove_all(Set.of(batch))
  for path in batch { @corrected[path] = @batches }
  var owed = Map<Text, List<Text>>(), left_out = Map<Text, List<Text>>()
  for path in redone {
    edit item = @results[path]
    item.withdrawn = Set.of(item.withdrawn + item.inputs).keys()
    inputs = Set.of(run.inputs(path)).keys()
    item.inputs = inputs.filter(input => run.can_get(input, path))
    left_out[path] = inputs.filter(input => not run.can_get(input, path))
    for input in left_out[path] { item.left_out[input] = @batches }
    owed[path] = item.inputs.filter(input => batch.has(input)).map(input => expected[input])
    if run.files.get(path) is some(held) { owed[path] += held.lines().map(line => "{line}") }
  }

  expect short_of_data(preview) == @short_lines(left_out)
  owed
}

// Recalls a few files. The stages may then run, and some files may be deleted.
fn World.have_an_incident(edit self, edit rng: random.Rng, may_delete: Bool) {
  for path in counters {
    @choose_options(edit rng)
    if is_live(path) and rng.below(3) == 0 { @recall(path) }
  }

  if rng.below(3) > 0 { @run_stages(edit rng) }
  for path in counters + @results.keys() {
    if may_delete and is_live(path) and rng.below(5) == 0 { remove_file("p/{path}") }
  }
}

// Corrects some of the bad files. The stages may then run, which has to bring back what's owed.
fn World.correct_some(edit self, edit rng: random.Rng, may_delete: Bool) {
  batch = @bad.keys().filter(_ => rng.below(3) > 0)
  if batch.is_empty() { return }
  @choose_options(edit rng)
  owed = @correct(batch, :stopped(rng.below(3), may_delete), edit rng)
  if rng.below(2) == 0 { return }

  @run_stages(edit rng)
  files = live_files()
  for path, lines in owed { expect lines.all(line => files[path].lines().has(line)) }
}

// Corrects one file while the others are away, so that some results can't take the correction. It
// may then be deleted.
fn World.correct_one_in_vain(edit self, edit rng: random.Rng) {
  path = copy rng.choice(@bad.keys()) else return
  away = live_files().filter((name, _) => counters.any(counter => name.ends_with(counter)))
  for name, _ in away { remove_file("p/{name}") }
  @allow_gaps = false
  _ = @correct([path], :undisturbed, edit rng)
  for name, contents in away { write_file("p/{name}", contents) }

  if rng.below(4) == 0 { return }
  for name, _ in live_files() {
    if name.ends_with(path) { remove_file("p/{name}") }
  }
}

fn World.play(edit self, edit rng: random.Rng, rounds: Int, may_delete: Bool) {
  for _ in 0..rounds {
    @have_an_incident(edit rng, may_delete)
    @correct_some(edit rng, may_delete)
  }
}

test "corrections agree with the model, and cost no result any of its data" (seed: u32)
    with scenarios {
  set_time_limit(120s)
  scenarios.run(program.main, autostart: false, () => {
    var rng = random.new(seed), world = make_world(edit rng)
    world.play(edit rng, rounds: 4, may_delete: true)
  })
}

test "once every bad file is corrected, each result has just the data that it should" (seed: u32)
    with scenarios {
  set_time_limit(120s)
  scenarios.run(program.main, autostart: false, () => {
    var rng = random.new(seed), world = make_world(edit rng)
    whole = copy world
    world.play(edit rng, rounds: 3, may_delete: false)
    if not world.bad.is_empty() { _ = world.correct(world.bad.keys(), :undisturbed, edit rng) }
    world.run_stages(edit rng)

    files = live_files()
    for path, _ in whole.results {
      expect files[path] == whole.origins(path).map(origin => files[origin]).join("\n")
    }
  })
}

test "corrections of any pipeline survive a kill, a power cut or a failing disk" (seed: u32)
    with scenarios {
  set_time_limit(120s)
  scenarios.run(program.main, autostart: false, () => {
    var rng = random.new(seed), world = make_world(edit rng)
    world.play(edit rng, rounds: 1, may_delete: true)
    world.have_an_incident(edit rng, may_delete: true)
    if not world.bad.is_empty() { _ = world.correct(world.bad.keys(), :any_fault, edit rng) }
  })
}

// One counter file is gone from the start, so that most runs have something to leave out.
fn make_world_with_gaps(edit rng: random.Rng) -> World {
  world = make_world(edit rng)
  remove_file("p/{counters[rng.below(4)]}")
  World { ..world, has_gaps: true }
}

test "runs with and without gaps agree with the model, and no correction costs any data" (seed: u32)
    with scenarios {
  set_time_limit(120s)
  scenarios.run(program.main, autostart: false, () => {
    var rng = random.new(seed), world = make_world_with_gaps(edit rng)
    world.play(edit rng, rounds: 4, may_delete: true)
  })
}

test "corrections with gaps survive a kill, a power cut or a failing disk" (seed: u32)
    with scenarios {
  set_time_limit(120s)
  scenarios.run(program.main, autostart: false, () => {
    var rng = random.new(seed), world = make_world_with_gaps(edit rng)
    world.have_an_incident(edit rng, may_delete: true)
    world.allow_gaps = true
    if not world.bad.is_empty() { _ = world.correct(world.bad.keys(), :any_fault, edit rng) }
  })
}

// Deletes every copy of some of the inputs that a report counts on, apart from the corrections.
fn lose_some_inputs(report: Str, batch: [Text], edit rng: random.Rng) {
  for input in counters.filter(path => not batch.has(path) and report.contains(path)) {
    if rng.below(2) == 0 { continue }
    for path, _ in all_files() {
      if path.ends_with(input) and not path.contains("/withdrawn/") { remove_file("p/{path}") }
    }
  }
}

test "whatever is lost meanwhile, finishing destroys nothing and accounts for every result" (
  seed: u32,
) with scenarios {
  set_time_limit(120s)
  scenarios.run(program.main, autostart: false, () => {
    var rng = random.new(seed), world = make_world(edit rng)
    world.have_an_incident(edit rng, may_delete: false)
    if world.bad.is_empty() { return }
    for path in world.bad {
      samples.resend(path.trim_prefix("raw/"), "{path}, corrected")
    }

    selection = "--corrected resent{each("", " --allow-gaps")}"
    before = live_files()
    preview = run_command("plan p {selection}").stdout
    for _ in 0..2 {
      if not samples.stop_partway(selection, edit rng) { break }
      _ = samples.delete_some_inputs(preview, edit rng)
      lose_some_inputs(preview, world.bad.keys(), edit rng)
    }

    left =
      all_files().filter((path, _) => not path.contains(".json") and not path.ends_with(".txt"))
    finished = run_command("apply p {selection}")
    expect finished.exit_code == 0
    expect Set.of(all_files().values()).has_all(Set.of(left.values()))

    report = finished.stdout
    files = live_files()
    sent = world.sent_lines(world.results.keys())
    world.run_stages(edit rng)
    for path in listed(preview, "For the pipeline to rebuild").filter(path => before.has(path)) {
      if listed(report, "For the pipeline to rebuild").has(path) {
        expect is_live(path)
      } else if files.has(path) {
        // It stays as it was, with its marker and its waiting copies.
        expect before.all(
          (name, contents) => not name.contains(path) or files.get(name) == contents
        )
      } else {
        expect listed(report, "Can't be rebuilt").has(path)
        expect sent.all(line => not line.starts_with("{path}:") or report.contains(line))
      }
    }
  })
}

test "whichever withdrawn results and notes are deleted, a correction is right or is refused" (
  seed: u32,
) with scenarios {
  set_time_limit(120s)
  scenarios.run(program.main, autostart: false, () => {
    var rng = random.new(seed), world = make_world(edit rng)
    world.play(edit rng, rounds: 2, may_delete: false)
    world.have_an_incident(edit rng, may_delete: false)
    if world.bad.is_empty() { return }

    deleted = all_files().keys().filter(path => {
      stages.any(stage => path.contains("/withdrawn/{stage}/"))
        and rng.below(if path.ends_with(".note.json") { 16 } else { 2 }) == 0
    })

    for path in deleted { remove_file("p/{path}") }
    notes = deleted.filter(path => path.ends_with(".note.json"))
    if notes.is_empty() {
      _ = world.correct(world.bad.keys(), :undisturbed, edit rng)
      return
    }

    for path in world.bad {
      samples.resend(path.trim_prefix("raw/"), "{path}, corrected")
    }

    before = all_files()
    refused = run_command("apply p --corrected resent")
    expect refused.exit_code == 1 and notes.any(note => refused.stderr.contains(note))
    expect all_files() == before
    if counters.first_where(path => is_live(path)) is some(path) {
      samples.apply("{path} --allow-untraced")
    }
  })
}

test "a redone result gets each earlier correction that it missed, or the report names it" (
  seed: u32,
) with scenarios {
  set_time_limit(120s)
  scenarios.run(program.main, autostart: false, () => {
    var rng = random.new(seed), world = make_world(edit rng)
    world.has_gaps = true
    for path in counters.filter(_ => rng.below(4) > 0) { world.recall(path) }
    world.run_stages(edit rng)
    for _ in 0..2 {
      world.correct_one_in_vain(edit rng)
      path = copy rng.choice(world.bad.keys()) else return
      world.choose_options(edit rng)
      _ = world.correct([path], :stopped(rng.below(2), false), edit rng)
      if rng.below(2) == 0 { world.run_stages(edit rng) }
    }

    world.play(edit rng, rounds: 1, may_delete: true)
  })
}
