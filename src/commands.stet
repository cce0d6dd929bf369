// What each command does with a pipeline's folder.
import io
import ./fault { Fault }
import ./pipeline { Pipeline }
import ./plan { Plan }
import ./refusal { Refusal }
import ./report

pub fn preview(folder: Path, fault: Fault) {
  root = io.Folder.open_to_read(folder)
  plan = Plan.of(Pipeline.survey(root), fault)
  check_matches(plan, fault)
  io.write_stdout("{report.describe(plan)}\nThis is a preview. Nothing was changed.\n")
}

// A mistyped name mustn't pass for a recall that found no damage.
fn check_matches(plan: Plan, fault: Fault) {
  bad_files = Set.of(plan.bad_files)
  for path in fault.files {
    if not bad_files.has(path) {
      fail Refusal { reason: "{path} isn't one of the counter files" }
    }
  }

  if fault.incident is some(incident) {
    by_time = Fault { incident }
    if not plan.bad_files.any(path => by_time.judge(path) is :bad) {
      fail Refusal { reason: "no counter file is named for {incident.node} at that time" }
    }
  }
}
