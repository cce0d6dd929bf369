// Works forward from the corrections, to find the results that can be redone and those that stay.
import ./history { History }
import ./linking
import ./pipeline { Note, Pipeline, Queued, includes }
import ./redo_inputs { Chooser, Inputs }
import ./unfinished { Unfinished }

// An input that a result would be redone with, and that it didn't have.
pub data Gain { path: Text, input: Text }

pub data Redo {
  pipeline: Pipeline,  // with the corrections in place, and a new note for each redone result
  allow_gaps: Bool,
  surviving: Set<Text>,  // if gaps are allowed, the results whose data is still somewhere
  redone: Set<Text> = Set(),
  gains: Set<Gain> = Set(),
  kept: Map<Text, List<Text>> = Map(),  // the results that can't be rebuilt, and what each lacks
  can_be_made: Set<Text> = Set(),  // the results whose stages can get the inputs that they need
}

// Even with gaps allowed, a correction never costs a result any data that it still has.
pub fn Redo.may_lack(self, path: Text, input: Text) -> Bool {
  @allow_gaps and (not @surviving.has(path) or @gains.has(Gain { path, input }))
}

// Whether an input is there for the stage that makes `path`, or is among `others`.
pub spec fn can_reach(pipeline: Pipeline, others: Set<Text>, input: Text, path: Str) -> Bool {
  pipeline.can_copy(input)
    or others.has(input)
    or (pipeline.layout.maker_of(path) is some(stage)
      and pipeline.queued.has(Queued { stage, input }))
}

// All that a plan relies on. What can be made gets some input, and all of them apart from those
// that a redone result may lack.
pub spec fn Redo.is_feasible(self) -> Bool {
  (every path in @redone { @can_be_made.has(path) }) and every path in @can_be_made {
    @pipeline.notes.get(path) is some(note)
      and (any input in note.inputs { can_reach(@pipeline, @can_be_made, input, path) })
      and every input in note.inputs {
        can_reach(@pipeline, @can_be_made, input, path)
          or (@redone.has(path) and @may_lack(path, input))
      }
  }
}

// Whether `results` has each one that's in its folder or a queue, and each that went into those.
pub spec fn has_all_that_survives(pipeline: Pipeline, results: Set<Text>) -> Bool {
  (every path in pipeline.files { pipeline.layout.is_counter(path) or results.has(path) })
    and (every queued in pipeline.queued {
      pipeline.layout.is_counter(queued.input) or results.has(queued.input)
    })
    and every path in results { has_the_sources_of(pipeline, results, path) }
}

pub spec fn has_the_sources_of(pipeline: Pipeline, results: Set<Text>, path: Str) -> Bool {
  every input in pipeline.inputs_of(path) {
    pipeline.layout.is_counter(input) or results.has(input)
  }
}

pub fn Redo.of(
  take pipeline: Pipeline,
  history: History,
  unfinished: Unfinished,
  corrections: [Text],
  allow_gaps: Bool = false,
) -> Redo {
  claim if succeeds { result.is_feasible() and result.allow_gaps == allow_gaps }
  claim if succeeds { identical(result.pipeline.staged, old pipeline.staged) }
  claim if succeeds and allow_gaps { has_all_that_survives(old pipeline, result.surviving) }

  claim if succeeds {
    every gain in result.gains { not (old pipeline).inputs_of(gain.path).has(gain.input) }
  }

  // No result loses an input or a recipient.
  claim if succeeds {
    every path, note in old pipeline.notes { includes(result.pipeline.notes, path, note) }
  }

  results = results_in_order(pipeline, history)
  surviving = if allow_gaps { surviving_results(pipeline) } else { Set() }
  pipeline.files.extend(corrections)
  var redo = Redo { pipeline, allow_gaps, surviving }
  var chooser = Chooser.new(history, unfinished, corrections)
  for path in results {
    invariant redo.is_feasible()
    invariant every known, note in old pipeline.notes { includes(redo.pipeline.notes, known, note) }
    invariant every gain in redo.gains { not (old pipeline).inputs_of(gain.path).has(gain.input) }

    chooser.trace_earlier_corrections(redo.pipeline, path)
    match take chooser.choose(redo, path) {
      some(inputs) => redo.redo_or_keep(path, inputs)
      none => redo.leave(path)
    }

    if redo.redone.has(path) { _ = chooser.corrected_now.add(path) }
  }

  redo
}

fn Redo.redo_or_keep(edit self, path: Str, take chosen: Inputs) {
  claim if (old self).is_feasible() { @is_feasible() }
  claim if (old chosen).keeps_the_inputs_of(old @pipeline, path) {
    every known, note in old @pipeline.notes { includes(@pipeline.notes, known, note) }
  }

  claim if @redone.has(path) and not (old @redone).has(path) {
    @pipeline.notes.get(path) is some(note)
      and note.inputs == (old chosen).own + (old chosen).gained
  }

  claim every gain in @gains {
    (old @gains).has(gain) or (gain.path == path and (old chosen).gained.has(gain.input))
  }

  @gains.extend(chosen.gained.map(input => Gain { path, input }))
  inputs = chosen.own + chosen.gained
  gaps = inputs.filter(input => not @can_supply(input, path))
  if inputs.any(input => @can_supply(input, path)) and gaps.all(input => @may_lack(path, input)) {
    sent_to = @pipeline.notes.get(path)?.sent_to else []
    @pipeline.notes[path] = Note { inputs, sent_to }
    _ = @redone.add(path)
    _ = @can_be_made.add(path)
  } else {
    @kept[path] = gaps
  }
}

fn Redo.leave(edit self, path: Str) {
  claim if (old self).is_feasible() { @is_feasible() }

  inputs = @pipeline.inputs_of(path)
  if not inputs.is_empty() and inputs.all(input => @can_supply(input, path)) {
    _ = @can_be_made.add(path)
  }
}

// Whether the stage that makes `path` can get this input.
pub fn Redo.can_supply(self, input: Text, path: Str) -> Bool {
  @pipeline.can_copy(input)
    or @can_be_made.has(input)
    or (@pipeline.layout.maker_of(path) is some(stage)
      and @pipeline.queued.has(Queued { stage, input }))
}

// The results whose data is still somewhere: in their folder, in a queue or in another such result.
fn surviving_results(pipeline: Pipeline) -> Set<Text> {
  claim has_all_that_survives(pipeline, result)

  var surviving = pipeline.files.filter(path => not pipeline.layout.is_counter(path))
  waiting = pipeline.queued.map(queued => queued.input) + pipeline.staged.keys()
  surviving.extend(waiting.filter(path => not pipeline.layout.is_counter(path)))

  var unvisited = surviving.keys()
  while unvisited.pop() is some(path) {
    invariant every found in surviving {
      unvisited.has(found) or has_the_sources_of(pipeline, surviving, found)
    }

    sources = pipeline.inputs_of(path)
      .filter(input => not pipeline.layout.is_counter(input) and not surviving.has(input))
    surviving.extend(sources)
    unvisited.extend(sources)
  }

  surviving
}

// Each result comes after those that any of its notes lists, present or withdrawn.
fn results_in_order(pipeline: Pipeline, history: History) -> List<Text> {
  var edges = List<(Text, Text)>()
  history.each_listed_input(pipeline, (path, input) => {
    if not pipeline.layout.is_counter(input) { edges.push((path, input)) }
  })

  linking.in_order(pipeline.notes.keys() + history.notes.keys(), edges)
}
