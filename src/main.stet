// The command line, and the exit codes.
import cli
import io
import system
import ./commands
import ./correction_folder
import ./fault { Fault, Incident }
import ./request { Request }

// Pulls everything that was made from bad counter files out of a pipeline's folders, and requeues
// the healthy inputs that are needed to rebuild it.
type Command =
  | plan(Selection)   // preview a recall, and change nothing
  | apply(Selection)  // show the same preview, and carry it out

data Selection {
  pipeline: cli.File,    // the folder that has pipeline.json
  files: List<Text>,     // a bad counter file, by its path inside that folder
  node: Text?,           // the node that sent bad counters
  from: Moment?,         // when they began, as in 2027-01-07T06:00:00Z
  to: Moment?,           // when they were right again
  corrected: Text?,      // rebuild with the corrected counter files in this folder of PIPELINE
  allow_untraced: Bool,  // take files that can't be traced for healthy, unless they're FILEs
  allow_gaps: Bool,      // rebuild results without their inputs that are gone, and list those
}
  where (node is none) == (from is none) and (from is none) == (to is none),
    "--node, --from and --to go together",
    node is not none or not files.is_empty() or corrected is not none,
    "name the bad files, or give --node, --from and --to",
    corrected is none or (node is none and files.is_empty()),
    "--corrected can't go with a FILE or --node",
    if from is some(start) and to is some(end) { start < end } else { true },
    "--from must be before --to"

Command is cli.Cli

Selection is cli.Cli {
  pipeline as "PIPELINE",
  files as "FILE",
  node as "--node NAME",
  from as "--from TIME",
  to as "--to TIME",
  corrected as "--corrected FOLDER"
}

fn Selection.incident(self) -> Incident? {
  Incident { node: try @node, from: try @from, to: try @to }
}

fn Selection.request(self) -> Request {
  if @corrected is some(folder) { return :correct(correction_folder.folder_named(folder)) }
  :withdraw(Fault { incident: @incident(), files: Set.of(@files) })
}

fn run(command: Command) {
  match command {
    :plan(selection) =>
      commands.preview(selection.pipeline.path(), selection.request(), selection.allow_gaps)
    :apply(selection) => commands.apply(
      selection.pipeline.path(),
      selection.request(),
      allow_untraced: selection.allow_untraced,
      allow_gaps: selection.allow_gaps,
    )
  }
}

fn main() -> u8 {
  command = cli.read<Command>("recall", reject_repeats: true) catch e { return cli.report(e) }
  run(command) catch e {
    message = "{e}"
    return io.report(1, "recall: {system.unquoted_line(message)}")
  }

  0
}
