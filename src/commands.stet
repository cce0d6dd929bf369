// What each command does with a pipeline's folder.
import io
import ./fault { Fault }
import ./moves
import ./pipeline { Pipeline }
import ./plan { Plan, Withdrawal }
import ./records
import ./refusal { Refusal }
import ./report

pub fn preview(folder: Path, fault: Fault) {
  root = io.Folder.open_to_read(folder)
  _lock = root.lock(shared: true)
  plan = Plan.of(Pipeline.survey(root), fault)
  check_matches(plan, fault)
  io.write_stdout("{report.describe(plan)}\nThis is a preview. Nothing was changed.\n")
}

pub fn apply(folder: Path, fault: Fault, allow_untraced: Bool) {
  root = io.Folder.open_to_edit(folder)
  _lock = root.lock()
  plan = Plan.of(Pipeline.survey(root), fault)
  check_matches(plan, fault)
  description = report.describe(plan)
  io.write_stdout("{description}\n")
  if not plan.untraced.is_empty() and not allow_untraced {
    fail Refusal {
      reason: "nothing was changed, since some files can't be traced. To take them for healthy, add --allow-untraced",
    }
  }

  // Copying comes first, so that a full disk or an unreadable input shows before anything moves.
  moves.stage_copies(root, plan.deliveries)
  number = records.begin(root, description)
  for kind in Withdrawal.all {
    moves.withdraw(root, plan.to_withdraw(kind), records.archive_of(number))
  }

  moves.requeue(root, plan.deliveries.map(delivery => delivery.entry))
  io.write_stdout("Done. The report and the withdrawn files are in {records.folder_of(number)}.\n")
}

// A mistyped name mustn't pass for a recall that found no damage.
fn check_matches(plan: Plan, fault: Fault) {
  bad_files = Set.of(plan.bad_files)
  for path in fault.files {
    if not bad_files.has(path) {
      fail Refusal { reason: "{path} isn't one of the counter files" }
    }
  }

  if fault.incident is some(incident) {
    by_time = Fault { incident }
    if not plan.bad_files.any(path => by_time.judge(path) is :bad) {
      fail Refusal { reason: "no counter file is named for {incident.node} at that time" }
    }
  }
}
