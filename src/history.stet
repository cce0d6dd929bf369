// What the recalls so far have found bad and taken out, as their folders below .recall tell it.
// Only corrections need all this, so other recalls don't have to read it.
import io
import ./layout { Layout }
import ./missing_notes
import ./pipeline { Note, Pipeline, Queued }
import ./records { OldNotes, Record }
import ./refusal { Refusal }
import ./report

// The notes of one result that recalls have withdrawn.
pub data WithdrawnNotes {
  merged: Note,  // every input and recipient once, oldest first
  last: Note,    // without the inputs that have been left out, then or since
  last_recall: Int,
}

pub data History {
  notes: Map<Text, WithdrawnNotes> = Map(),  // by the path of the result
  copies: Map<Text, List<Text>> = Map(),     // where each counter file's withdrawn copies are
  pulled: Set<Queued> = Set(),               // the counter files that were pulled from queues
  // The recall that made each correction, unless that's been recalled since.
  corrected: Map<Text, Int> = Map(),
  // The last recall to call each file bad, or made from bad data alone, by its name in the report.
  last_all_bad: Map<Text, Int> = Map(),
  // The last recall to leave an input out, by the paths of the result and the input.
  last_left_out: Map<(Text, Text), Int> = Map(),
  missing_notes: List<Text> = [],  // where each withdrawn note was that's no longer there
}

pub fn History.read(root: io.Folder, folders: Layout) -> History {
  var history = History {}
  for number in records.numbers(root) {
    record = records.read(root, number) else continue
    saved_report = record.read_report(root)
    for name in report.all_bad_names(saved_report) { history.last_all_bad[name] = number }

    archived = record.list_archive(root)
    history.add_notes(root, folders, record, archived)
    history.add_copies(folders, number, archived)
    history.missing_notes += missing_notes.find(root, record, saved_report, archived)
    history.corrected.retain((path, _) => record.journal.fault.judge(path) is not :bad)
    if record.journal.progress is :finished {
      for path in record.read_corrections(root) { history.corrected[path] = number }
      for path, inputs in record.read_left_out(root) { history.leave_out(path, inputs, number) }
    }
  }

  history
}

pub fn History.was_bad(self, path: Str) -> Bool { @last_all_bad.has(report.name_of(path)) }

// Whether that recall, or a later one, called a file bad or made from bad data alone.
pub fn History.was_bad_since(self, path: Str, number: Int) -> Bool {
  @last_all_bad.get(report.name_of(path)) is some(last) and last >= number
}

// The inputs of all of a result's withdrawn notes.
pub fn History.inputs_of(self, path: Str) -> [layout.PlainPath] {
  withdrawn = @notes.get(path) else return []
  withdrawn.merged.inputs
}

// The inputs of a result's last withdrawn note that haven't been found bad, then or since.
pub fn History.healthy_inputs(self, withdrawn: WithdrawnNotes) -> List<layout.PlainPath> {
  withdrawn.last.inputs.filter(input => not @was_bad_since(input, withdrawn.last_recall))
}

// Passes on each result with each input of its notes, present or withdrawn.
pub fn History.each_listed_input(self, pipeline: Pipeline, visit: fn(Str, Str)) {
  for path, note in pipeline.notes {
    for input in note.inputs { visit(path, input) }
  }

  for path, withdrawn in @notes {
    for input in withdrawn.merged.inputs { visit(path, input) }
  }
}

// The queues that these files were pulled from, unless a note of that stage has ever listed them.
pub fn History.unmerged(self, pipeline: Pipeline, paths: Set<Text>) -> Set<Queued> {
  claim every queued: Queued {
    result.has(queued)
      == (@pulled.has(queued)
        and paths.has(queued.input)
        and not pipeline.lists(queued.stage, queued.input)
        and not @lists(pipeline.layout, queued.stage, queued.input))
  }

  var unlisted = @pulled.filter(queued => paths.has(queued.input))
  for path, note in pipeline.notes {
    invariant every queued: Queued {
      unlisted.has(queued)
        == (@pulled.has(queued) and paths.has(queued.input) and every made, each in pipeline.notes {
          _rest.has(made)
            or pipeline.layout.maker_of(made) != queued.stage
            or not each.lists(queued.input)
        })
    }

    cross_off(edit unlisted, pipeline.layout.maker_of(path), note.inputs)
  }

  spec unlisted_now = unlisted
  for path, withdrawn in @notes {
    invariant every queued: Queued {
      unlisted.has(queued)
        == (unlisted_now.has(queued) and every made, each in @notes {
          _rest.has(made)
            or pipeline.layout.maker_of(made) != queued.stage
            or not each.merged.lists(queued.input)
        })
    }

    cross_off(edit unlisted, pipeline.layout.maker_of(path), withdrawn.merged.inputs)
  }

  unlisted
}

// Whether a withdrawn note of that stage lists this input.
pub spec fn History.lists(self, folders: Layout, stage: Size, input: Str) -> Bool {
  any path, withdrawn in @notes {
    folders.maker_of(path) == stage and withdrawn.merged.lists(input)
  }
}

fn cross_off(edit entries: Set<Queued>, maker: Size?, inputs: [Text]) {
  claim every queued: Queued {
    entries.has(queued)
      == ((old entries).has(queued) and not (maker == queued.stage and inputs.has(queued.input)))
  }

  stage = maker else return
  for input in inputs { _ = entries.swap_remove(Queued { stage, input }) }
}

fn History.add_notes(
  edit self,
  root: io.Folder,
  folders: Layout,
  record: Record,
  archived: [Text],
) {
  Record { number, journal } = record
  found = OldNotes.read(root, number, journal, archived, path => folders.maker_of(path) is not none)
  if found.problems.first() is some(reason) { fail Refusal { reason } }

  for (path, note) in take found.versions {
    var merged = copy note
    if @notes.get(path) is some(earlier) { merged.merge(earlier.merged) }
    @notes[path] = WithdrawnNotes { merged, last: note, last_recall: number }
  }
}

// Adds the counter files that a recall withdrew, from their folder or from a queue.
fn History.add_copies(edit self, folders: Layout, number: Int, archived: [Text]) {
  for name in archived {
    path = "{records.archive_of(number)}/{name}"
    if folders.is_counter(name) { @copies.get_or_insert(name, []).push(path) }

    for at, stage in folders.stages {
      if name.strip_prefix("{stage.queue}/") is some(input) and folders.is_counter(input) {
        @copies.get_or_insert(input, []).push(path)
        _ = @pulled.add(Queued { stage: at, input })
      }
    }
  }
}

fn History.leave_out(edit self, path: Str, inputs: Set<Text>, number: Int) {
  for input in inputs { @last_left_out[(path, input)] = number }
  if edit @notes.get(path) is some(withdrawn) {
    withdrawn.last.inputs.retain(input => not inputs.has(input))
  }
}
