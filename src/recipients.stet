// Who has the earlier versions of some results, as the notes below .recall tell it, and what a
// recall keeps so that later ones still know.
import io
import ./history { History }
import ./layout { Layout }
import ./pipeline { Note, Pipeline, includes }
import ./records { OldNotes }

pub data Recipients {
  earlier: Map<Text, Set<Text>> = Map(),  // by the path of the result, oldest first
  problems: List<Text> = [],              // why some of the notes couldn't be read
}

// This goes on past whatever it can't read, so that old records never keep bad data in. It only
// opens the withdrawn notes of these results.
pub fn Recipients.read(root: io.Folder, folders: Layout, results: [Text]) -> Recipients {
  var recipients = Recipients { earlier: Map.of(results, path => (path, Set<Text>())) }
  for number in records.numbers(root) { recipients.add_recall(root, folders, number) }
  recipients
}

// The recipients of all of a result's notes, given those of its latest.
pub fn Recipients.of(self, path: Str, latest: [Text]) -> List<Text> {
  claim every name: Text {
    result.has(name) == (latest.has(name) or @had_a_version(path, name))
  }

  claim result.all_distinct(name => name)

  var names = @earlier.get(path) else Set()
  names.extend(latest)
  names.keys()
}

pub spec fn Recipients.had_a_version(self, path: Str, name: Text) -> Bool {
  @earlier.get(path) is some(names) and names.has(name)
}

fn Recipients.add_recall(edit self, root: io.Folder, folders: Layout, number: Int) {
  record = records.read(root, number) catch e {
    @problems.push("{e}")
    none
  }

  archived = @list_withdrawn_results(root, folders, number) catch e {
    @problems.push("{e}")
    []
  }

  found = OldNotes.read(root, number, record?.journal, archived, path => @earlier.has(path))
  @problems += found.problems
  saved = records.read_saved_notes(root, number) catch e {
    @problems.push("{e}")
    Map()
  }

  for (path, note) in found.versions + saved.into_list() {
    if edit @earlier.get(path) is some(names) { names.extend(note.sent_to) }
  }
}

// This passes over the counter files, which are most of an archive, and any folder that it can't
// read.
fn Recipients.list_withdrawn_results(
  edit self,
  root: io.Folder,
  folders: Layout,
  number: Int,
) -> List<Text> {
  archive = records.archive_of(number)
  if not root.exists(archive) { return [] }
  entries = root.walk(
    archive,
    below => folders.stages.any(stage => layout.overlap(below, stage.results)),
    on_failure: (_, failure) => @problems.push("{failure}"),
  )

  entries.filter(entry => entry.stat.kind is :file).map(entry => entry.name)
}

// A healthy result that's made again gets a new note, which needn't give the old recipients. This
// returns the present notes of those that have any.
pub fn notes_to_save(pipeline: Pipeline, remade: [Text]) -> Map<Text, Note> {
  sent = remade.filter(path => not pipeline.notes[path].sent_to.is_empty())
  Map.of(sent, path => (path, pipeline.notes[path]))
}

// Adds the recipients of their withdrawn notes to the new notes of these results. Those are handed
// on until the rebuild, so a recall names them even if an older one's folder has been deleted.
pub fn carry_over(edit pipeline: Pipeline, history: History, redone: Set<Text>) {
  claim every path, note in old pipeline.notes { includes(pipeline.notes, path, note) }

  for path in redone {
    earlier = history.notes.get(path)?.merged.sent_to else []
    edit note = pipeline.notes[path]
    note.sent_to = Set.of(earlier + note.sent_to).keys()
  }
}
