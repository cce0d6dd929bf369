// What a run with corrections had begun when it was cut short, along with the runs that it took
// over from.
import io
import ./layout { PlainPath }
import ./pipeline { Note, Pipeline, Queued }
import ./records { Record }

pub data Unfinished {
  notes: Map<Text, Note> = Map(),          // those that results were being redone by
  left_out: Map<Text, Set<Text>> = Map(),  // the inputs in those that they were to do without
  archived: Map<Text, Text> = Map(),       // where each file is that they took out
}

pub fn Unfinished.read(root: io.Folder) -> Unfinished {
  var unfinished = Unfinished {}, run = records.latest(root)
  while run is some(record) and record.journal.progress is :withdrawing(notes) {
    unfinished.add_run(root, record, notes)
    run = records.read(root, record.number - 1)
  }

  unfinished
}

fn Unfinished.add_run(edit self, root: io.Folder, record: Record, notes: Map<Text, Note>) {
  for path, note in notes { @notes.get_or_insert(path, Note { inputs: [] }).merge(note) }
  for path, inputs in record.read_left_out(root) {
    @left_out.get_or_insert(path, Set()).add_all(inputs)
  }

  for path in record.list_archive(root) {
    _ = @archived.get_or_insert(path, "{records.archive_of(record.number)}/{path}")
  }
}

// Gives each of these results the inputs that it was going to get. The rest were already found to
// cost it no data, which can't be told again once some of the results and notes are withdrawn.
pub fn Unfinished.add_to(self, edit pipeline: Pipeline) {
  pipeline.remember(@notes)
  for path, inputs in @left_out {
    if edit pipeline.notes.get(path) is some(note) {
      note.inputs.retain(input => not inputs.has(input))
    }
  }
}

pub fn Unfinished.inputs_of(self, path: Str) -> [PlainPath] {
  note = @notes.get(path) else return []
  note.inputs
}

// Whether a result was being redone, and no version of it is left.
pub fn Unfinished.has_taken_out(self, pipeline: Pipeline, path: Text) -> Bool {
  @notes.has(path) and not pipeline.files.has(path) and not pipeline.is_queued(path)
}

// The markers and waiting copies that were taken from results that now stay after all, with where
// each one is. Without its marker, a stage could overwrite such a result with a part of its data.
pub fn Unfinished.to_put_back(self, pipeline: Pipeline, redone: Set<Text>) -> Map<Text, Text> {
  var places = List<Text>()
  for path, _ in @notes {
    if redone.has(path) or @has_taken_out(pipeline, path) { continue }
    maker = pipeline.layout.maker_of(path) else panic("add_to refuses any other path")
    marker = pipeline.layout.stages[maker].marker_of(path)
    if not pipeline.markers.has(marker) {
      places.push(marker)
    } else if @archived.has(path) {
      continue  // A stage has made it again, and passed that version on.
    }

    for number, stage in pipeline.layout.stages {
      if not pipeline.queued.has(Queued { stage: number, input: path }) {
        places.push(stage.queue_entry_of(path))
      }
    }
  }

  places.retain(place => @archived.has(place))
  Map.of(places.sorted(), place => (place, @archived[place]))
}
