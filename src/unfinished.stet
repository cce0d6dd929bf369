// All that finishing a recall takes over from a run that was cut short while it was withdrawing.
// Such a recall is planned again and not replayed, which also catches what stages made meanwhile.
import io
import ./layout { PlainPath }
import ./moves
import ./pipeline { Note, Pipeline, Queued }
import ./records { Record }
import ./refusal { Refusal }
import ./request { Request }

// This is empty if there's no such run.
pub data Unfinished {
  is_resumed: Bool = false,
  notes: Map<Text, Note> = Map(),          // those of the results that it was withdrawing
  deleted_notes: Map<Text, Note> = Map(),  // those that are in neither the pipeline nor its archive
  staged: Map<Text, Text> = Map(),         // where its copy is of each input that's gone since

  // Only a run with corrections has the rest.
  corrections: Set<Text> = Set(),          // the paths that it was correcting
  left_out: Map<Text, Set<Text>> = Map(),  // the inputs that each result was to do without
  archived: Map<Text, Text> = Map(),       // where each file is that it took out
}

// Refuses any command but the one that finishes the latest recall, if that was cut short.
pub fn check_resumes(root: io.Folder, latest: Record, request: Request, allow_gaps: Bool) {
  Record { number, journal } = latest
  if journal.progress is :finished { return }

  // Planning a recall again without its gaps could give up results that it has already withdrawn.
  needs_gaps = journal.progress is :withdrawing(_) and not latest.read_left_out(root).is_empty()
  if journal.request() == request and (allow_gaps or not needs_gaps) { return }

  arguments = "{journal.request().arguments()}{if needs_gaps { " --allow-gaps" } else { "" }}"
  fail Refusal { reason: "recall {number} was cut short. To finish it, apply {arguments}" }
}

pub fn Unfinished.read(root: io.Folder, latest: Record?, pipeline: Pipeline) -> Unfinished {
  record = latest else return Unfinished {}
  :withdrawing(notes) = record.journal.progress else return Unfinished {}
  var unfinished = Unfinished {
    is_resumed: true,
    notes,
    corrections: Set.of(record.read_corrections(root)),
    staged: moves.find_staged(root, pipeline),
  }

  if record.journal.corrected is none {
    // An archive that can't be read mustn't stop a recall of bad files.
    unfinished.find_deleted_notes(pipeline, record.list_archive(root) catch _ { [] })
  } else {
    archived = record.list_archive(root)
    unfinished.find_deleted_notes(pipeline, archived)
    unfinished.add_progress(root, record, archived)
    unfinished.add_runs_before(root, record.number)
  }

  unfinished
}

fn Unfinished.find_deleted_notes(edit self, pipeline: Pipeline, archived: [Text]) {
  withdrawn = Set.of(archived)
  @deleted_notes = @notes.filter(
    (path, _) => not pipeline.has_note_file(path) and not withdrawn.has(layout.note_of(path))
  )
}

// Adds what a run with corrections had decided to leave out, and had taken out.
fn Unfinished.add_progress(edit self, root: io.Folder, record: Record, archived: [Text]) {
  for path, inputs in record.read_left_out(root) {
    @left_out.get_or_insert(path, Set()).add_all(inputs)
  }

  for path in archived {
    _ = @archived.get_or_insert(path, "{records.archive_of(record.number)}/{path}")
  }
}

// A run with corrections may have taken over from others that were cut short. Its journal doesn't
// have those of their results that it found it couldn't redo.
fn Unfinished.add_runs_before(edit self, root: io.Folder, number: Int) {
  var run = records.read(root, number - 1)
  while run is some(record) and record.journal.progress is :withdrawing(notes) {
    for path, note in notes { @notes.get_or_insert(path, Note { inputs: [] }).merge(note) }
    @add_progress(root, record, record.list_archive(root))
    run = records.read(root, record.number - 1)
  }
}

// Gives the pipeline the notes and the copies that the run was going by.
pub fn Unfinished.add_to(self, edit pipeline: Pipeline) {
  pipeline.remember(@notes)
  pipeline.staged = @staged

  // These were already found to cost their results no data, which can't be told again once some of
  // the results and notes are withdrawn.
  for path, inputs in @left_out {
    if edit pipeline.notes.get(path) is some(note) {
      note.inputs.retain(input => not inputs.has(input))
    }
  }
}

pub fn Unfinished.inputs_of(self, path: Str) -> [PlainPath] {
  note = @notes.get(path) else return []
  note.inputs
}

// Whether a result was being redone, and no version of it is left.
pub fn Unfinished.has_taken_out(self, pipeline: Pipeline, path: Text) -> Bool {
  @notes.has(path) and not pipeline.files.has(path) and not pipeline.is_queued(path)
}

// The markers and waiting copies that were taken from results that now stay after all, with where
// each one is. Without its marker, a stage could overwrite such a result with a part of its data.
pub fn Unfinished.to_put_back(self, pipeline: Pipeline, redone: Set<Text>) -> Map<Text, Text> {
  var places = List<Text>()
  for path, _ in @notes {
    if redone.has(path) or @has_taken_out(pipeline, path) { continue }
    maker = pipeline.layout.maker_of(path) else panic("add_to refuses any other path")
    marker = pipeline.layout.stages[maker].marker_of(path)
    if not pipeline.markers.has(marker) {
      places.push(marker)
    } else if @archived.has(path) {
      continue  // A stage has made it again, and passed that version on.
    }

    for number, stage in pipeline.layout.stages {
      if not pipeline.queued.has(Queued { stage: number, input: path }) {
        places.push(stage.queue_entry_of(path))
      }
    }
  }

  places.retain(place => @archived.has(place))
  Map.of(places.sorted(), place => (place, @archived[place]))
}
