// Who has the earlier versions of some results, as the notes below .recall tell it.
import io
import json
import ./layout { Layout }
import ./pipeline { Note }
import ./records

pub data Recipients {
  earlier: Map<Text, Set<Text>> = Map(),  // by the path of the result, oldest first
  problems: List<Text> = [],              // why some of the notes couldn't be read
}

// This goes on past whatever it can't read, so that old records never keep bad data in. It only
// opens the withdrawn notes of these results.
pub fn Recipients.read(root: io.Folder, folders: Layout, results: [Text]) -> Recipients {
  var recipients = Recipients { earlier: Map.of(results, path => (path, Set<Text>())) }
  for number in records.numbers(root) {
    recipients.add_journal(root, number) catch e { recipients.problems.push("{e}") }
    recipients.add_archive(root, folders, number) catch e { recipients.problems.push("{e}") }
    recipients.add_all(records.read_saved_notes(root, number)) catch e {
      recipients.problems.push("{e}")
    }
  }

  recipients
}

// The recipients of all of a result's notes, given those of its latest.
pub fn Recipients.of(self, path: Str, latest: [Text]) -> List<Text> {
  claim every name: Text {
    result.has(name) == (latest.has(name) or @had_a_version(path, name))
  }

  claim result.all_distinct(name => name)

  var names = @earlier.get(path) else Set()
  names.extend(latest)
  names.keys()
}

pub spec fn Recipients.had_a_version(self, path: Str, name: Text) -> Bool {
  @earlier.get(path) is some(names) and names.has(name)
}

// A stage may have overwritten one of these notes before the recall was finished.
fn Recipients.add_journal(edit self, root: io.Folder, number: Int) {
  record = records.read(root, number) else return
  if record.journal.progress is :withdrawing(notes) { @add_all(notes) }
}

fn Recipients.add_archive(edit self, root: io.Folder, folders: Layout, number: Int) {
  archive = records.archive_of(number)
  if not root.exists(archive) { return }
  entries = root.walk(
    archive,
    below => folders.stages.any(stage => layout.overlap(below, stage.results)),
    on_failure: (_, failure) => @problems.push("{failure}"),
  )

  for entry in entries {
    result_path = entry.name.strip_suffix(layout.note_suffix) else continue
    if entry.stat.kind is not :file or not @earlier.has(result_path) { continue }
    path = "{archive}/{entry.name}"
    note = json.decode<Note>(root.read(path)) catch e {
      @problems.push("{path}: {e}")
      continue
    }

    @earlier[result_path].extend(note.sent_to)
  }
}

fn Recipients.add_all(edit self, notes: Map<Text, Note>) {
  for path, note in notes {
    if edit @earlier.get(path) is some(names) { names.extend(note.sent_to) }
  }
}
