// What a run with corrections had begun when it was cut short, along with the runs that it took
// over from.
import ./layout { PlainPath }
import ./pipeline { Note, Pipeline }

pub data Unfinished {
  notes: Map<Text, Note> = Map(),          // those that results were being redone by
  left_out: Map<Text, Set<Text>> = Map(),  // the inputs in those that they were to do without
}

pub fn Unfinished.add_run(edit self, notes: Map<Text, Note>, left_out: Map<Text, Set<Text>>) {
  for path, note in notes { @notes.get_or_insert(path, Note { inputs: [] }).merge(note) }
  for path, inputs in left_out { @left_out.get_or_insert(path, Set()).add_all(inputs) }
}

// Gives each of these results the inputs that it was going to get. The rest were already found to
// cost it no data, which can't be told again once some of the results and notes are withdrawn.
pub fn Unfinished.add_to(self, edit pipeline: Pipeline) {
  pipeline.remember(@notes)
  for path, inputs in @left_out {
    if edit pipeline.notes.get(path) is some(note) {
      note.inputs.retain(input => not inputs.has(input))
    }
  }
}

pub fn Unfinished.inputs_of(self, path: Str) -> [PlainPath] {
  note = @notes.get(path) else return []
  note.inputs
}

// Whether a result was being redone, and no version of it is left.
pub fn Unfinished.has_taken_out(self, pipeline: Pipeline, path: Text) -> Bool {
  @notes.has(path) and not pipeline.files.has(path) and not pipeline.is_queued(path)
}
