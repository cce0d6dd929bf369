// Finds the notes that a recall withdrew, and that are no longer in its archive. They're compared
// by their names in its report, which is the only list of them.
import io
import ./layout
import ./records { Record }
import ./report

// Returns where each one was. `archived` has the paths of the files that are still there.
pub fn find(root: io.Folder, record: Record, saved_report: Str, archived: [Text]) -> List<Text> {
  still_there = Set.of(archived.map(path => report.name_of(path)))
  var missing = report.note_names(saved_report).filter(name => not still_there.has(name))

  // A run that's cut short doesn't say how far it got, so only the one that took over can tell.
  if record.journal.progress is :withdrawing(_) and not missing.is_empty() {
    takeover = Takeover.read(root, record.number + 1) else return []
    missing.retain(name => takeover.found_withdrawn(name))
  }

  missing.map(name => "{records.archive_of(record.number)}/{name}")
}

// What a run found of the notes that the interrupted one before it was going to withdraw.
data Takeover {
  known: Set<Text>,        // those of the results that it handed on, or found wholly bad
  in_pipeline: Set<Text>,  // those that it had to withdraw itself
  copied: Set<Text>,       // those that it saved a copy of, as it does of any that it finds deleted
}

fn Takeover.read(root: io.Folder, number: Int) -> Takeover? {
  record = try records.read(root, number)
  saved_report = record.read_report(root)
  Takeover {
    known: names_of_notes(
      record.read_outstanding(root).notes.keys() + report.all_bad_names(saved_report)
    ),
    in_pipeline: Set.of(report.note_names(saved_report)),
    copied: names_of_notes(records.read_saved_notes(root, number).keys()),
  }
}

// A note that was neither in the pipeline nor deleted can only have been in the archive.
fn Takeover.found_withdrawn(self, name: Text) -> Bool {
  @known.has(name) and not @in_pipeline.has(name) and not @copied.has(name)
}

fn names_of_notes(results: [Text]) -> Set<Text> {
  Set.of(results.map(path => report.name_of(layout.note_of(path))))
}
