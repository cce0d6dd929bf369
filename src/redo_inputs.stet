// Chooses the inputs that a result is redone with. It keeps all of its own, and gains those of its
// withdrawn notes that hold corrected data.
import ./history { History }
import ./layout { PlainPath }
import ./pipeline { Pipeline }
import ./redo { Redo }
import ./unfinished { Unfinished }

pub data Inputs { own: List<PlainPath>, gained: List<PlainPath> }

pub spec fn Inputs.has(self, input: PlainPath) -> Bool { @own.has(input) or @gained.has(input) }

// Whether each input of a result's present note stays, and none of those passes for a gain.
pub spec fn Inputs.keeps_the_inputs_of(self, pipeline: Pipeline, path: Str) -> Bool {
  if pipeline.notes.get(path) is some(note) {
    every input in note.inputs { @own.has(input) and not @gained.has(input) }
  }
}

fn Inputs.of(own: [PlainPath], wanted: [PlainPath]) -> Inputs {
  claim every input: PlainPath {
    result.own.has(input) == own.has(input)
      and result.gained.has(input) == (wanted.has(input) and not own.has(input))
  }

  distinct = Set.of(own)
  Inputs { own: distinct.keys(), gained: Set.of(wanted).difference(distinct).keys() }
}

// Follows the corrected data from file to file, so it has to be given each result after its inputs.
pub data Chooser {
  history: read History,
  unfinished: read Unfinished,
  // This run's corrections, and the results that it redoes.
  corrected_now: Set<Text>,
  // The files that hold an earlier run's corrections, each with the latest such run.
  corrected_earlier: Map<Text, Int>,
}

pub fn Chooser.new(history: History, unfinished: Unfinished, corrections: [Text]) -> Chooser {
  Chooser {
    history,
    unfinished,
    corrected_now: Set.of(corrections),
    corrected_earlier: history.corrected,
  }
}

// Returns none if the result isn't to be redone.
pub fn Chooser.choose(self, redo: Redo, path: Text) -> Inputs? {
  // Only this run's corrections start a redo, but one that an interrupted run began always goes on.
  claim if result is some(inputs) and not @unfinished.has_taken_out(redo.pipeline, path) {
    any input in inputs.own + inputs.gained { @corrected_now.has(input) }
  }

  claim if @unfinished.has_taken_out(redo.pipeline, path) and redo.pipeline.notes.has(path) {
    result is not none
  }

  // Whatever corrected data a withdrawn note lists goes in, unless the result can't be traced.
  claim if @history.notes.get(path) is some(withdrawn)
      and not redo.pipeline.holds_without_a_note(path) {
    every input in withdrawn.merged.inputs {
      if @corrected_now.has(input) { result is some(inputs) and inputs.has(input) }
    }
  }

  // So does that of an earlier correction, even if it's gone, unless it has been left out.
  claim if result is some(inputs) and @history.notes.get(path) is some(withdrawn) {
    every input in withdrawn.merged.inputs {
      if @corrected_earlier.has(input) and not @history.last_left_out.has((path, input)) {
        inputs.has(input)
      }
    }
  }

  claim if result is some(inputs) { inputs.keeps_the_inputs_of(redo.pipeline, path) }

  if not @must_redo(redo.pipeline, path) { return none }
  own = @own_inputs(redo.pipeline, path)
  wanted = @history.inputs_of(path).filter(input => @should_gain(redo, path, input))
    + @unfinished.inputs_of(path)
  Inputs.of(own, wanted)
}

fn Chooser.must_redo(self, pipeline: Pipeline, path: Text) -> Bool {
  // Without its note, there's no telling what healthy data would be withdrawn with it.
  if pipeline.holds_without_a_note(path) { return false }

  pipeline.inputs_of(path).any(input => @corrected_now.has(input))
    or @history.inputs_of(path).any(input => @corrected_now.has(input))
    or @unfinished.has_taken_out(pipeline, path)
}

// The inputs that a result has before it's redone.
fn Chooser.own_inputs(self, pipeline: Pipeline, path: Text) -> List<PlainPath> {
  claim if pipeline.notes.get(path) is some(note) {
    every input in note.inputs { result.has(input) }
  }

  if pipeline.has_lost_its_note(path) and @history.notes.get(path) is some(withdrawn) {
    return @history.healthy_inputs(withdrawn)
  }

  pipeline.notes.get(path)?.inputs else []
}

// Whether a result should get an input that one of its withdrawn notes lists.
fn Chooser.should_gain(self, redo: Redo, path: Text, input: Text) -> Bool {
  if @corrected_now.has(input) { return true }
  if not @corrected_earlier.has(input) { return false }
  if redo.can_supply(input, path) { return true }

  // It's gone. Once it has been left out, it's only asked for if a new correction reaches it.
  left_out_in = @history.last_left_out.get((path, input)) else return true
  redo.kept.has(input)
    or (@latest_correction_in([input] + @history.inputs_of(input)) is some(number)
      and number > left_out_in)
}

// Notes whether a result holds earlier corrections, or did until it was deleted with its note.
pub fn Chooser.trace_earlier_corrections(edit self, pipeline: Pipeline, path: Text) {
  is_deleted = pipeline.has_lost_its_note(path) and not pipeline.holds(path)
  inputs: [Text] = if is_deleted { @history.inputs_of(path) } else { pipeline.inputs_of(path) }
  number = @latest_correction_in(inputs) else return
  if is_deleted and @history.was_bad_since(path, number) { return }
  @corrected_earlier[path] = number
}

fn Chooser.latest_correction_in(self, paths: [Text]) -> Int? {
  paths.filter_map(path => @corrected_earlier.get(path)).max()
}
