// What each recall leaves in its numbered folder below .recall. Only the latest one's progress
// counts: a recall that was cut short while withdrawing is taken over by the next number.
import io
import json { Json }
import ./fault { Fault }
import ./layout
import ./outstanding { Outstanding }
import ./pipeline { Note }
import ./refusal { Refusal }
import ./request { Request }

pub const records = ".recall"

pub type Progress =
  // The damaged results' notes are kept here, since the damage can't be traced again without them.
  | withdrawing(notes: Map<Text, Note>)
  // All the bad data is out. These queue entries are each either staged or delivered.
  | requeueing(entries: List<Text>)
  | finished

pub data Journal {
  fault: Fault,
  progress: Progress,
  corrected: Text? = none,  // the FOLDER of a run with corrections
}

Journal is Json { is_saved = true }

pub fn Journal.request(self) -> Request {
  if @corrected is some(folder) { :correct(folder) } else { :withdraw(@fault) }
}

pub data Record { number: Int, journal: Journal }

// The paths in the counters folder that a run corrects.
data Corrections { paths: List<Text> }

Corrections is Json { is_saved = true }

// The healthy inputs that a recall leaves out, by the path of the result.
data LeftOut { inputs: Map<Text, Set<Text>> }

LeftOut is Json { is_saved = true }

// The copies that a recall keeps of notes that it doesn't withdraw.
pub data NoteCopies {
  deleted: Map<Text, Note>,  // so that these aren't later taken for notes that .recall has lost
  remade: Map<Text, Note>,   // so that these results' recipients aren't forgotten
}

// Both kinds are stored as one map, which doesn't say which is which.
data SavedNotes { notes: Map<Text, Note> }

SavedNotes is Json { is_saved = true }

fn folder_of(number: Int) -> Text { "{records}/{number}" }
pub fn archive_of(number: Int) -> Text { "{folder_of(number)}/withdrawn" }
pub fn unused_of(number: Int) -> Text { "{folder_of(number)}/unused" }
pub fn report_of(number: Int) -> Text { "{folder_of(number)}/report.txt" }
fn journal_of(number: Int) -> Text { "{folder_of(number)}/journal.json" }
fn outstanding_of(number: Int) -> Text { "{folder_of(number)}/outstanding.json" }
fn corrections_of(number: Int) -> Text { "{folder_of(number)}/corrections.json" }
fn left_out_of(number: Int) -> Text { "{folder_of(number)}/left-out.json" }
fn saved_notes_of(number: Int) -> Text { "{folder_of(number)}/saved-notes.json" }

// Returns the numbers of the recalls' folders, oldest first.
pub fn numbers(root: io.Folder) -> List<Int> {
  names = root.list_names(records) catch io.Error { reason: :missing, .. } { return [] }
  names.filter_map(name => name.to_int()).sorted()
}

// Returns none if there's no such file.
fn read_file<T: Owned>(root: io.Folder, path: Str, decode: fn([u8]) -> T fails json.Error) -> T? {
  contents = root.read(path) catch io.Error { reason: :missing, .. } { return none }
  decode(contents) catch e { fail Refusal { reason: "{path}: {e}" } }
}

// This refuses a field that it doesn't know, which a newer version may have saved.
fn read_saved<T: Json + Owned>(root: io.Folder, path: Str) -> T? {
  read_file(root, path, contents => json.decode_saved<T>(contents))
}

// A recall that has no journal moved nothing, so it's passed over.
pub fn read(root: io.Folder, number: Int) -> Record? {
  journal = try read_file(root, journal_of(number), contents => json.decode<Journal>(contents))
  Record { number, journal }
}

pub fn latest(root: io.Folder) -> Record? {
  for number in reverse numbers(root) {
    if read(root, number) is some(record) { return record }
  }

  none
}

pub fn Record.read_report(self, root: io.Folder) -> Text { root.read_text(report_of(@number)) }

// A recall that an earlier version made has no such file.
pub fn Record.read_outstanding(self, root: io.Folder) -> Outstanding {
  read_saved<Outstanding>(root, outstanding_of(@number)) else Outstanding {}
}

pub fn Record.read_corrections(self, root: io.Folder) -> List<Text> {
  if @journal.corrected is none { return [] }
  path = corrections_of(@number)
  read_saved<Corrections>(root, path)?.paths else fail root.error(path, :missing)
}

// A recall that left nothing out has no such file.
pub fn Record.read_left_out(self, root: io.Folder) -> Map<Text, Set<Text>> {
  read_saved<LeftOut>(root, left_out_of(@number))?.inputs else Map()
}

// Returns the paths that the withdrawn files had in the pipeline.
pub fn Record.list_archive(self, root: io.Folder) -> List<Text> {
  archive = archive_of(@number)
  if not root.exists(archive) { return [] }
  root
    .walk(archive, _ => true)
    .filter(entry => entry.stat.kind is not :folder)
    .map(entry => entry.name)
}

// The notes that one recall withdrew, by the paths of their results. Its journal's come first if it
// was cut short, since a stage may have overwritten those before they were withdrawn.
pub data OldNotes {
  versions: List<(Text, Note)> = [],
  problems: List<Text> = [],  // why the rest couldn't be read
}

// Reads the notes of just the wanted results. `archived` has the paths of the withdrawn files.
pub fn OldNotes.read(
  root: io.Folder,
  number: Int,
  journal: Journal?,
  archived: [Text],
  is_wanted: fn(Str) -> Bool,
) -> OldNotes {
  var found = OldNotes {}
  if journal?.progress is some(:withdrawing(notes)) {
    for result_path, note in notes {
      if is_wanted(result_path) { found.versions.push((result_path, note)) }
    }
  }

  for name in archived {
    result_path = name.strip_suffix(layout.note_suffix) else continue
    if not is_wanted(result_path) { continue }
    path = "{archive_of(number)}/{name}"
    note = json.decode<Note>(root.read(path)) catch e {
      found.problems.push("{path}: {e}")
      continue
    }

    found.versions.push((result_path, note))
  }

  found
}

// A recall that had none to save has no such file.
pub fn read_saved_notes(root: io.Folder, number: Int) -> Map<Text, Note> {
  read_saved<SavedNotes>(root, saved_notes_of(number))?.notes else Map()
}

// A run that was killed may have left changes that look done, but aren't on the disk yet.
pub fn Record.sync_its_work(self, root: io.Folder) {
  if @journal.progress is :finished { root.sync(folder_of(@number)) } else { root.sync_tree() }
}

pub fn save_report(root: io.Folder, number: Int, report: Str) {
  root.make_folders(records)
  root.make_folders(folder_of(number))
  root.save(report_of(number), report)
}

pub fn save_outstanding(root: io.Folder, number: Int, outstanding: Outstanding) {
  root.save(outstanding_of(number), json.encode(outstanding))
}

pub fn save_corrections(root: io.Folder, number: Int, take paths: List<Text>) {
  if not paths.is_empty() {
    root.save(corrections_of(number), json.encode(Corrections { paths }))
  }
}

pub fn save_left_out(root: io.Folder, number: Int, take inputs: Map<Text, Set<Text>>) {
  if inputs.is_empty() {
    root.remove(left_out_of(number))  // A run that died before its journal may have left one.
  } else {
    root.save(left_out_of(number), json.encode(LeftOut { inputs }))
  }
}

pub fn save_notes(root: io.Folder, number: Int, copies: NoteCopies) {
  var notes = copy copies.deleted
  for path, note in copies.remade { notes[path] = note }
  if notes.is_empty() {
    root.remove(saved_notes_of(number))  // A run that died before its journal may have left one.
  } else {
    root.save(saved_notes_of(number), json.encode(SavedNotes { notes }))
  }
}

pub fn save_progress(root: io.Folder, number: Int, request: Request, take progress: Progress) {
  journal = Journal { fault: request.fault(), progress, corrected: request.folder() }
  root.save(journal_of(number), json.encode(journal))
}
