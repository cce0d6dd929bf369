// Works forward from the corrections, to choose the results that are redone and their new inputs.
import ./history { History }
import ./layout { PlainPath }
import ./linking
import ./pipeline { Note, Pipeline, Queued, includes }
import ./unfinished { Unfinished }

// An input that a result would be redone with, and that it didn't have.
pub data Gain { path: Text, input: Text }

pub data Redo {
  pipeline: Pipeline,  // with the corrections in place, and a new note for each redone result
  allow_gaps: Bool,
  surviving: Set<Text>,  // if gaps are allowed, the results whose data is still somewhere
  redone: Set<Text> = Set(),
  gains: Set<Gain> = Set(),
  kept: Map<Text, List<Text>> = Map(),  // the results that can't be rebuilt, and what each lacks
  can_be_made: Set<Text> = Set(),  // the results whose stages can get the inputs that they need
}

// Even with gaps allowed, a correction never costs a result any data that it still has.
pub fn Redo.may_lack(self, path: Text, input: Text) -> Bool {
  @allow_gaps and (not @surviving.has(path) or @gains.has(Gain { path, input }))
}

// The files that hold corrected data.
data Corrected {
  now: Set<Text>,
  earlier: Map<Text, Int>,  // with the latest recall that any of it came from
}

fn Corrected.latest_in(self, paths: [Text]) -> Int? {
  paths.filter_map(path => @earlier.get(path)).max()
}

// Whether an input is there for the stage that makes `path`, or is among `others`.
pub spec fn can_reach(pipeline: Pipeline, others: Set<Text>, input: Text, path: Str) -> Bool {
  pipeline.can_copy(input)
    or others.has(input)
    or (pipeline.layout.maker_of(path) is some(stage)
      and pipeline.queued.has(Queued { stage, input }))
}

// All that a plan relies on. What can be made gets some input, and all of them apart from those
// that a redone result may lack.
pub spec fn Redo.is_feasible(self) -> Bool {
  (every path in @redone { @can_be_made.has(path) }) and every path in @can_be_made {
    @pipeline.notes.get(path) is some(note)
      and (any input in note.inputs { can_reach(@pipeline, @can_be_made, input, path) })
      and every input in note.inputs {
        can_reach(@pipeline, @can_be_made, input, path)
          or (@redone.has(path) and @may_lack(path, input))
      }
  }
}

// Whether `results` has each one that's in its folder or a queue, and each that went into those.
pub spec fn has_all_that_survives(pipeline: Pipeline, results: Set<Text>) -> Bool {
  (every path in pipeline.files { pipeline.layout.is_counter(path) or results.has(path) })
    and (every queued in pipeline.queued {
      pipeline.layout.is_counter(queued.input) or results.has(queued.input)
    })
    and every path in results { has_the_sources_of(pipeline, results, path) }
}

pub spec fn has_the_sources_of(pipeline: Pipeline, results: Set<Text>, path: Str) -> Bool {
  every input in pipeline.inputs_of(path) {
    pipeline.layout.is_counter(input) or results.has(input)
  }
}

pub fn Redo.of(
  take pipeline: Pipeline,
  history: History,
  unfinished: Unfinished,
  corrections: [Text],
  allow_gaps: Bool = false,
) -> Redo {
  claim if succeeds { result.is_feasible() and result.allow_gaps == allow_gaps }
  claim if succeeds and allow_gaps { has_all_that_survives(old pipeline, result.surviving) }

  claim if succeeds {
    every gain in result.gains { not (old pipeline).inputs_of(gain.path).has(gain.input) }
  }

  // No result loses an input or a recipient.
  claim if succeeds {
    every path, note in old pipeline.notes { includes(result.pipeline.notes, path, note) }
  }

  results = results_in_order(pipeline, history)
  surviving = if allow_gaps { surviving_results(pipeline) } else { Set() }
  pipeline.files.extend(corrections)
  var redo = Redo { pipeline, allow_gaps, surviving }
  var corrected = Corrected { now: Set.of(corrections), earlier: history.corrected }
  for path in results {
    invariant redo.is_feasible()
    invariant every known, note in old pipeline.notes { includes(redo.pipeline.notes, known, note) }
    invariant every gain in redo.gains { not (old pipeline).inputs_of(gain.path).has(gain.input) }

    if redo.latest_correction_in(history, corrected, path) is some(number) {
      corrected.earlier[path] = number
    }

    match take redo.new_note(history, unfinished, corrected, path) {
      some(note) => redo.redo_or_keep(path, note, had: Set.of(redo.own_inputs(history, path)))
      none => redo.leave(path)
    }

    if redo.redone.has(path) { _ = corrected.now.add(path) }
  }

  redo
}

// The latest of the earlier recalls whose corrections a result holds, or held until it was deleted.
fn Redo.latest_correction_in(self, history: History, corrected: Corrected, path: Text) -> Int? {
  if not @has_lost_its_note(path) or @is_there(path) {
    return corrected.latest_in(@pipeline.inputs_of(path))
  }

  number = try corrected.latest_in(history.inputs_of(path))
  if history.was_bad_since(path, number) { none } else { number }
}

// The note that a result would be redone by, or none if this run's corrections don't reach it. One
// that an interrupted run has taken out has to be redone, even if they no longer do.
fn Redo.new_note(
  self,
  history: History,
  unfinished: Unfinished,
  corrected: Corrected,
  path: Text,
) -> Note? {
  claim if result is some(note) and not unfinished.has_taken_out(@pipeline, path) {
    any input in note.inputs { corrected.now.has(input) }
  }

  claim if unfinished.has_taken_out(@pipeline, path) and @pipeline.notes.has(path) {
    result is not none
  }

  // Whatever corrected data a withdrawn note lists goes in, unless the result can't be traced.
  claim if history.notes.get(path) is some(withdrawn) and not @is_there_without_a_note(path) {
    every input in withdrawn.merged.inputs {
      if corrected.now.has(input) { result is some(note) and note.inputs.has(input) }
    }
  }

  // So does that of an earlier correction, even if it's gone, unless it has been left out.
  claim if result is some(note) and history.notes.get(path) is some(withdrawn) {
    every input in withdrawn.merged.inputs {
      if corrected.earlier.has(input) and not history.last_left_out.has((path, input)) {
        note.inputs.has(input)
      }
    }
  }

  claim if result is some(note) and @pipeline.notes.get(path) is some(had) { note.includes(had) }

  unwritten = Note { inputs: [] }
  former = history.notes.get(path)?.merged else unwritten
  is_reached = (@pipeline.inputs_of(path) + former.inputs).any(input => corrected.now.has(input))
  if not is_reached and not unfinished.has_taken_out(@pipeline, path) { return none }

  // Without its note, there's no telling what healthy data would be withdrawn with it.
  if @is_there_without_a_note(path) { return none }

  present = @pipeline.notes.get(path) else unwritten
  added = former.inputs.filter(input => {
    corrected.now.has(input)
      or (corrected.earlier.has(input)
        and (@can_supply(input, path) or @asks_for(history, corrected, input, path)))
  })

  Note {
    inputs: Set.of(@own_inputs(history, path) + added + unfinished.inputs_of(path)).keys(),
    sent_to: present.sent_to,
  }
}

// Once an input has been left out of a result, it's only asked for if a new correction reaches it.
fn Redo.asks_for(self, history: History, corrected: Corrected, input: Text, path: Text) -> Bool {
  left_out = history.last_left_out.get((path, input)) else return true
  @kept.has(input)
    or (corrected.latest_in([input] + history.inputs_of(input)) is some(number)
      and number > left_out)
}

// The inputs that a result has before it's redone.
fn Redo.own_inputs(self, history: History, path: Text) -> List<PlainPath> {
  claim if @pipeline.notes.get(path) is some(note) {
    every input in note.inputs { result.has(input) }
  }

  if @has_lost_its_note(path) and history.notes.get(path) is some(withdrawn) {
    return history.healthy_inputs(withdrawn)
  }

  @pipeline.notes.get(path)?.inputs else []
}

// No note is handed on for a result of bad data alone, or for one that's deleted with its note.
fn Redo.has_lost_its_note(self, path: Text) -> Bool {
  @pipeline.inputs_of(path).is_empty() and not @pipeline.has_note_file(path)
}

fn Redo.is_there(self, path: Text) -> Bool { @pipeline.can_copy(path) or @pipeline.is_queued(path) }

fn Redo.is_there_without_a_note(self, path: Text) -> Bool {
  not @pipeline.notes.has(path) and @is_there(path)
}

fn Redo.redo_or_keep(edit self, path: Str, take note: Note, had: Set<Text>) {
  claim if (old self).is_feasible() { @is_feasible() }
  claim every gain in @gains {
    (old @gains).has(gain) or (gain.path == path and not had.has(gain.input))
  }

  gained = note.inputs.filter(input => not had.has(input))
  @gains.extend(gained.map(input => Gain { path, input }))
  gaps = note.inputs.filter(input => not @can_supply(input, path))
  if note.inputs.any(input => @can_supply(input, path))
      and gaps.all(input => @may_lack(path, input)) {
    @pipeline.notes[path] = note
    _ = @redone.add(path)
    _ = @can_be_made.add(path)
  } else {
    @kept[path] = gaps
  }
}

fn Redo.leave(edit self, path: Str) {
  claim if (old self).is_feasible() { @is_feasible() }

  inputs = @pipeline.inputs_of(path)
  if not inputs.is_empty() and inputs.all(input => @can_supply(input, path)) {
    _ = @can_be_made.add(path)
  }
}

// Whether the stage that makes `path` can get this input.
fn Redo.can_supply(self, input: Text, path: Str) -> Bool {
  @pipeline.can_copy(input)
    or @can_be_made.has(input)
    or (@pipeline.layout.maker_of(path) is some(stage)
      and @pipeline.queued.has(Queued { stage, input }))
}

// The results whose data is still somewhere: in their folder, in a queue or in another such result.
fn surviving_results(pipeline: Pipeline) -> Set<Text> {
  claim has_all_that_survives(pipeline, result)

  var surviving = pipeline.files.filter(path => not pipeline.layout.is_counter(path))
  waiting = pipeline.queued.map(queued => queued.input) + pipeline.staged.keys()
  surviving.extend(waiting.filter(path => not pipeline.layout.is_counter(path)))

  var unvisited = surviving.keys()
  while unvisited.pop() is some(path) {
    invariant every found in surviving {
      unvisited.has(found) or has_the_sources_of(pipeline, surviving, found)
    }

    sources = pipeline.inputs_of(path)
      .filter(input => not pipeline.layout.is_counter(input) and not surviving.has(input))
    surviving.extend(sources)
    unvisited.extend(sources)
  }

  surviving
}

// Each result comes after those that any of its notes lists, present or withdrawn.
fn results_in_order(pipeline: Pipeline, history: History) -> List<Text> {
  var edges = List<(Text, Text)>()
  history.each_listed_input(pipeline, (path, input) => {
    if not pipeline.layout.is_counter(input) { edges.push((path, input)) }
  })

  linking.in_order(pipeline.notes.keys() + history.notes.keys(), edges)
}
