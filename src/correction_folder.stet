// Finds the corrected counter files in a FOLDER, and refuses any that can't safely be put in place.
import io
import ./fault { uncompressed }
import ./history { History }
import ./layout
import ./pipeline { Pipeline, list_files }
import ./records
import ./refusal { Refusal }

// Gives a FOLDER its one spelling, so that it can be compared with other paths as text.
pub fn folder_named(given: Str) -> Text {
  var names = List<Str>(), is_outside = given.starts_with("/")
  for name in given.split('/') {
    match name {
      "" | "." => {}
      ".." => if names.pop() is none { is_outside = true }
      else => names.push(name)
    }
  }

  if is_outside or names.is_empty() {
    fail Refusal { reason: "{given} must be a folder inside the pipeline's, and relative to it" }
  }

  names.join("/")
}

// Returns where each correction is, by the path that it corrects, in the order of those paths.
// `begun` has the corrections of a run that was cut short, which may be in place already, or may
// only be left as the copies that it prepared.
pub fn find(
  root: io.Folder,
  pipeline: Pipeline,
  history: History,
  folder: Str,
  begun: Set<Text>,
) -> Map<Text, Text> {
  claim if succeeds {
    every path, source in result {
      history.was_bad(path)
        and any Correction.check_bytes(checked, _, _) returned _ {
          checked.path == path and checked.source == source
        }
    }
  }

  claim if succeeds and not history.missing_notes.is_empty() {
    every path, _ in result { begun.has(path) }
  }

  for other in pipeline.layout.folders() + [records.records] {
    if layout.overlap(folder, other) {
      fail Refusal { reason: "the folders {other} and {folder} overlap" }
    }
  }

  waiting = Map.of(
    list_files(root, folder),
    name => ("{pipeline.layout.counters}/{name}", "{folder}/{name}"),
  )

  // Results may have been withdrawn on the strength of these.
  for path in begun {
    if not waiting.has(path) and not pipeline.can_copy(path) {
      fail Refusal {
        reason: "the recall can't be finished until {folder} has the correction of {path} again",
      }
    }
  }

  paths = Set.of(waiting.keys() + begun.keys()).keys().sorted()

  // Those that were begun need no withdrawn note, since the journal has the results that they redo.
  if history.missing_notes.first() is some(note) and paths.any(path => not begun.has(path)) {
    fail Refusal { reason: "{note} is missing, so there's no telling what the corrections reach" }
  }

  sources =
    Map.of(paths, path => (path, waiting.get(path) else pipeline.staged.get(path) else path))
  listed = listed_names(pipeline, history, paths)
  for path, source in sources {
    correction = Correction { path, source }
    correction.check_name(history, listed[uncompressed(path)])
    if not (begun.has(path) and correction.is_in_place(root, pipeline)) {
      correction.check_room(root, pipeline)
    }

    correction.check_bytes(root, history)
  }

  sources
}

data Correction { path: Text, source: Text }

fn Correction.refusal(self, reason: Str) -> Refusal {
  Refusal { reason: "{@source} can't correct {@path}: {reason}" }
}

fn Correction.check_name(self, history: History, listed: Set<Text>) {
  if not history.was_bad(@path) { fail @refusal("no recall listed that as bad") }
  if not listed.is_empty() and not listed.has(@path) {
    fail @refusal("the notes only list it as {listed.keys().join(" and ")}")
  }
}

// A power cut can leave a moved file under both of its names.
fn Correction.is_in_place(self, root: io.Folder, pipeline: Pipeline) -> Bool {
  pipeline.files.has(@path) and root.read(@path) == root.read(@source)
}

fn Correction.check_room(self, root: io.Folder, pipeline: Pipeline) {
  if root.exists(@path) { fail @refusal("that's already there") }
  if pipeline.is_queued(@path) { fail @refusal("that's already in a queue") }
}

spec fn were_read_unalike(path: Str, other: Str) -> Bool {
  any io.Folder.read(_, first, _) returned ours {
    first == path
      and any io.Folder.read(_, second, _) returned theirs { second == other and theirs != ours }
  }
}

fn Correction.check_bytes(self, root: io.Folder, history: History) {
  claim if succeeds and history.copies.get(@path) is some(withdrawn) {
    every other in withdrawn { were_read_unalike(@source, other) }
  }

  copies = history.copies.get(@path) else return
  contents = root.read(@source)
  for withdrawn in copies {
    if root.read(withdrawn) == contents { fail @refusal("it has the same bytes as {withdrawn}") }
  }
}

// The names under which any note, present or withdrawn, lists these files, by uncompressed path.
fn listed_names(pipeline: Pipeline, history: History, paths: [Text]) -> Map<Text, Set<Text>> {
  var listed = Map.of(paths, path => ("{uncompressed(path)}", Set<Text>()))
  history.each_listed_input(pipeline, (_, input) => {
    if edit listed.get(uncompressed(input)) is some(names) { _ = names.add(input) }
  })

  listed
}
