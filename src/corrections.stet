// Finds the corrected counter files in a FOLDER, and refuses any that can't safely be put in place.
import io
import ./fault { uncompressed }
import ./history { History }
import ./layout
import ./pipeline { Pipeline, list_files }
import ./records
import ./refusal { Refusal }

// Gives a FOLDER its one spelling, so that it can be compared with other paths as text.
pub fn folder_named(given: Str) -> Text {
  var names = List<Str>(), is_outside = given.starts_with("/")
  for name in given.split('/') {
    match name {
      "" | "." => {}
      ".." => if names.pop() is none { is_outside = true }
      else => names.push(name)
    }
  }

  if is_outside or names.is_empty() {
    fail Refusal { reason: "{given} must be a folder inside the pipeline's, and relative to it" }
  }

  names.join("/")
}

// Returns where each correction is, by the path that it corrects, in the order of those paths.
pub fn find(root: io.Folder, pipeline: Pipeline, history: History, folder: Str) -> Map<Text, Text> {
  for other in pipeline.layout.folders() + [records.records] {
    if layout.overlap(folder, other) {
      fail Refusal { reason: "the folders {other} and {folder} overlap" }
    }
  }

  names = list_files(root, folder).sorted()
  sources = Map.of(names, name => ("{pipeline.layout.counters}/{name}", "{folder}/{name}"))
  listed = listed_names(pipeline, history, sources.keys())
  for path, source in sources {
    if objection(root, pipeline, history, path, source, listed[uncompressed(path)])
        is some(reason) {
      fail Refusal { reason: "{source} can't correct {path}: {reason}" }
    }
  }

  sources
}

fn objection(
  root: io.Folder,
  pipeline: Pipeline,
  history: History,
  path: Text,
  source: Str,
  listed: Set<Text>,
) -> Text? {
  if not history.was_bad(path) { return "no recall listed that as bad" }
  if not listed.is_empty() and not listed.has(path) {
    return "the notes only list it as {listed.keys().join(" and ")}"
  }

  if root.exists(path) { return "that's already there" }
  if pipeline.is_queued(path) { return "that's already in a queue" }
  copies = history.copies.get(path) else return none
  contents = root.read(source)
  same = try copies.first_where(withdrawn => root.read(withdrawn) == contents)
  "it has the same bytes as {same}"
}

// The names under which any note, present or withdrawn, lists these files, by uncompressed path.
fn listed_names(pipeline: Pipeline, history: History, paths: [Text]) -> Map<Text, Set<Text>> {
  var listed = Map.of(paths, path => ("{uncompressed(path)}", Set<Text>()))
  history.each_listed_input(pipeline, (_, input) => {
    if edit listed.get(uncompressed(input)) is some(names) { _ = names.add(input) }
  })

  listed
}
