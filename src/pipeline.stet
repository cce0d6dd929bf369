// What a pipeline's folders hold at one moment.
import io
import json { Json }
import ./layout { Layout, PlainPath }
import ./refusal { Refusal }

// What a stage writes beside each result.
pub data Note { inputs: List<PlainPath>, sent_to: List<Text> = [] }

pub Note is Json

// A copy of `input` that's waiting in a stage's queue.
pub data Queued { stage: Size, input: Text }

pub data Pipeline {
  layout: Layout,
  files: Set<Text> = Set(),        // the counter files and results that are there
  notes: Map<Text, Note> = Map(),  // by the path of the result, which may be gone
  note_files: Set<Text> = Set(),   // a remembered note may no longer have one
  markers: Set<Text> = Set(),
  queued: Set<Queued> = Set(),
  // Where an unfinished recall has a copy of each input that's gone from its folder since.
  staged: Map<Text, Text> = Map(),
}

// Reads the names of all the files, and the notes. It fails on anything that it can't read, since
// that could hide some of the damage.
pub fn Pipeline.survey(root: io.Folder) -> Pipeline {
  folders = layout.parse(root.read(layout.file_name))
  var pipeline = Pipeline { layout: folders }
  for name in list_files(root, folders.counters) {
    _ = pipeline.files.add("{folders.counters}/{name}")
  }

  for number, stage in folders.stages {
    for name in list_files(root, stage.results) {
      path = "{stage.results}/{name}"
      match path.strip_suffix(layout.note_suffix) {
        some(result_path) => {
          pipeline.notes[result_path] = read_note(root, folders, result_path)
          _ = pipeline.note_files.add(path)
        }
        none => _ = pipeline.files.add(path)
      }
    }

    for name in list_files(root, stage.markers) {
      _ = pipeline.markers.add("{stage.markers}/{name}")
    }

    for input in list_files(root, stage.queue) {
      _ = pipeline.queued.add(Queued { stage: number, input })
    }
  }

  pipeline
}

// Whether there's a file to copy, if a stage needs this input.
pub fn Pipeline.can_copy(self, path: Text) -> Bool { @files.has(path) or @staged.has(path) }

pub fn Pipeline.inputs_of(self, path: Str) -> [Text] {
  note = @notes.get(path) else return []
  note.inputs
}

pub spec fn Note.lists(self, path: Str) -> Bool {
  any input in @inputs { input == path }
}

// Whether a note of that stage lists this input.
pub spec fn Pipeline.lists(self, stage: Size, input: Str) -> Bool {
  any path, note in @notes { @layout.maker_of(path) == stage and note.lists(input) }
}

pub fn Pipeline.has_note_file(self, path: Str) -> Bool { @note_files.has(layout.note_of(path)) }

// Says that a result was deleted along with its note, unless its inputs are known. It gets a note
// with none, so that it counts as gone for good and not as one that can't be traced. That's also
// how a recall hands it on to the next.
pub fn Pipeline.mark_note_as_lost(edit self, path: Text) {
  claim if not (old @notes).has(path) and not @has_note_file(path) { @has_lost_its_note(path) }

  _ = @notes.get_or_insert(path, Note { inputs: [] })
}

// Whether nothing here gives a result's inputs. Either its note was marked as lost, or none was
// handed on, as for a result of bad data alone. A note file that lists no inputs is believed.
pub fn Pipeline.has_lost_its_note(self, path: Str) -> Bool {
  @inputs_of(path).is_empty() and not @has_note_file(path)
}

// Whether a file is in its folder, in a queue or among an unfinished recall's copies.
pub fn Pipeline.holds(self, path: Text) -> Bool { @can_copy(path) or @is_queued(path) }

pub fn Pipeline.holds_without_a_note(self, path: Text) -> Bool {
  not @notes.has(path) and @holds(path)
}

pub fn Pipeline.is_queued(self, input: Text) -> Bool {
  for stage, _ in @layout.stages {
    if @queued.has(Queued { stage, input }) { return true }
  }

  false
}

// Whether a note gives all the inputs and recipients that `other` does.
pub spec fn Note.includes(self, other: Note) -> Bool {
  (every input in other.inputs { @inputs.has(input) })
    and every recipient in other.sent_to { @sent_to.has(recipient) }
}

pub spec fn includes(notes: Map<Text, Note>, path: Str, other: Note) -> Bool {
  notes.get(path) is some(note) and note.includes(other)
}

pub fn Note.merge(edit self, earlier: Note) {
  claim @includes(earlier) and @includes(old self)

  @inputs = Set.of(earlier.inputs + @inputs).keys()
  @sent_to = Set.of(earlier.sent_to + @sent_to).keys()
}

// Adds the notes that an unfinished recall saved. If a stage has written one of them again since,
// perhaps from just a few inputs, what both versions say counts.
pub fn Pipeline.remember(edit self, saved: Map<Text, Note>) {
  claim if succeeds {
    every path, note in saved { includes(@notes, path, note) }
  }

  claim if succeeds {
    every path, note in old @notes { includes(@notes, path, note) }
  }

  for path, earlier in saved {
    invariant every known, note in old @notes { includes(@notes, known, note) }
    invariant every known, note in saved { _rest.has(known) or includes(@notes, known, note) }

    if @layout.maker_of(path) is none
        or not earlier.inputs.all(input => @layout.can_be_input(input)) {
      fail Refusal {
        reason: "{layout.file_name} has changed since a recall of {path} was cut short",
      }
    }

    @notes.get_or_insert(path, Note { inputs: [] }).merge(earlier)
  }
}

fn read_note(root: io.Folder, folders: Layout, result_path: Str) -> Note {
  path = layout.note_of(result_path)
  if folders.maker_of(result_path) is none {
    fail Refusal { reason: "{path} can't be a result's note" }
  }

  contents = root.read(path)
  (note, fields) = (json.decode<Note>(contents), field_names(contents)) catch e {
    fail Refusal { reason: "{path}: {e}" }
  }

  if fields.first_where(name => misspells_sent_to(name)) is some(name) {
    fail Refusal { reason: "{path}: the field \"{name}\" must be spelled sent_to" }
  }

  if note.inputs.first_where(input => not folders.can_be_input(input)) is some(input) {
    fail Refusal { reason: "{path}: {input} is neither a counter file nor a result" }
  }

  note
}

// A field that's skipped may be repeated, or nested to any depth.
fn field_names(contents: [u8]) -> List<Text> {
  document =
    json.parse_with(contents, json.Options { allow_duplicates: true, keep_deeper_raw: true })
  document.root().entries().map(member => "{member.name}")
}

// Skipping such a field would pass a sent result off as unsent.
fn misspells_sent_to(name: Str) -> Bool {
  name != "sent_to"
    and name.bytes.filter(byte => byte is not '_' | '-' | ' ').equals_no_case_ascii("sentto")
}

// Returns the files anywhere below `folder` that aren't hidden, relative to it.
pub fn list_files(root: io.Folder, folder: Str) -> List<Text> {
  disk = root.stat()?.device
  if root.stat(folder) is some(stat) and stat.device != disk { fail on_another_disk(folder) }

  var names = List<Text>()
  for entry in root.walk(folder, below => not is_hidden(below)) {
    if is_hidden(entry.name) { continue }
    match entry.stat.kind {
      :file => names.push(entry.name)
      :folder => if entry.stat.device != disk { fail on_another_disk("{folder}/{entry.name}") }
      else => fail Refusal { reason: "{folder}/{entry.name} is a link or a special file" }
    }
  }

  names
}

pub fn is_hidden(path: Str) -> Bool { path.starts_with(".") or path.contains("/.") }

// A recall moves files by renaming them, which can't cross disks.
fn on_another_disk(folder: Str) -> Refusal {
  Refusal { reason: "{folder} isn't on the same disk as {layout.file_name}" }
}
