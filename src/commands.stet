// What each command does with a pipeline's folder.
import io
import ./bad_file_planner
import ./correction_folder
import ./correction_planner
import ./fault { Fault }
import ./history { History }
import ./linking { Untraced }
import ./moves
import ./outstanding { Outstanding }
import ./pipeline { Note, Pipeline }
import ./plan { Plan, Withdrawal }
import ./recipients { Recipients }
import ./records { NoteCopies, Record }
import ./redo { Redo }
import ./refusal { Refusal }
import ./report
import ./request { Request }
import ./unfinished { Unfinished, check_resumes }

// A plan, and the pipeline that it goes by. For corrections, that has them in place, and has the
// notes that results are redone by.
data Planned { plan: Plan, pipeline: Pipeline }

// What passes between a run and those before and after it.
data Handover {
  is_resumed: Bool,  // whether it takes over from a run that was cut short
  affected_notes: Map<Text, Note>,
  copies: NoteCopies,
  outstanding: Outstanding,
}

// What's left to do about a fault.
type Work =
  | recall(number: Int, plan: Plan, recipients: Recipients, handover: Handover)
  | requeue(number: Int, entries: List<Text>, untraced: List<Untraced>)
  | nothing(number: Int, untraced: List<Untraced>)

fn Work.has_untraced(self) -> Bool {
  match self {
    :recall(_, plan, _, _) => not plan.untraced.is_empty()
    :requeue(_, _, untraced) | :nothing(_, untraced) => not untraced.is_empty()
  }
}

pub fn preview(folder: Path, request: Request, allow_gaps: Bool) {
  claim never uses files except [files.read, io.Folder.lock]

  root = io.Folder.open_to_read(folder)
  _lock = root.lock(shared: true)
  work = find_work(root, request, allow_gaps, records.latest(root))
  io.write_stdout("{describe(work, request)}\nThis is a preview. Nothing was changed.\n")
}

spec fn was_planned_for(plan: Plan, request: Request, allow_gaps: Bool) -> Bool {
  match request {
    :withdraw(fault) => any bad_file_planner.plan_for(_, given, _, gaps) returned planned {
      identical(given, fault) and gaps == allow_gaps and identical(planned, plan)
    }
    :correct(folder) => any plan_corrections(folder: given, allow_gaps: gaps) returned planned {
      given == folder and gaps == allow_gaps and identical(planned.plan, plan)
    }
  }
}

pub fn apply(folder: Path, request: Request, allow_untraced: Bool, allow_gaps: Bool) {
  // What's withdrawn comes from a plan for this request, which traced every file or was let off.
  claim before carry_out(_, _, _, plan, _, _) {
    (allow_untraced or plan.untraced.is_empty()) and was_planned_for(plan, request, allow_gaps)
  }

  // Nor does it succeed in spite of a doubt when there's nothing to withdraw.
  claim if succeeds {
    every bad_file_planner.plan_for(_, _, _, _) returned planned {
      allow_untraced or planned.untraced.is_empty()
    }
  }

  claim if succeeds {
    every plan_corrections returned planned { allow_untraced or planned.plan.untraced.is_empty() }
  }

  // The operator has been shown that very plan.
  claim before carry_out(_, _, _, plan, _, _) {
    any report.describe(shown, _) returned text {
      identical(shown, plan) and io.write_stdout("{text}\n") returned _
    }
  }

  claim never uses moves.withdraw except [carry_out]

  root = io.Folder.open_to_edit(folder)
  _lock = root.lock()
  latest = records.latest(root)
  work = find_work(root, request, allow_gaps, latest)
  io.write_stdout("{describe(work, request)}\n")
  if work.has_untraced() and not allow_untraced {
    fail Refusal {
      reason: "nothing was changed, since some files can't be traced. "
        + "To take them for healthy, add --allow-untraced. A FILE is withdrawn even so",
    }
  }

  if latest is some(record) { record.sync_its_work(root) }
  number = perform(root, request, work) catch e {
    fail Refusal {
      reason: "{e.unquoted()}. The recall isn't finished. Keep the stages paused, and run this again",
    }
  }

  io.write_stdout("Done. The report is {records.report_of(number)}.\n")
}

// Returns the recall's number.
fn perform(root: io.Folder, request: Request, work: Work) -> Int {
  match work {
    :recall(number, plan, recipients, handover) => {
      carry_out(root, number, request, plan, recipients, handover)
      number
    }
    :requeue(number, entries, _) => {
      finish(root, number, request, entries)
      number
    }
    :nothing(number, _) => number
  }
}

spec fn has_withdrawn(kind: Withdrawal) -> Bool { moves.withdraw(kind: kind) returned _ }

fn carry_out(
  root: io.Folder,
  number: Int,
  request: Request,
  plan: Plan,
  recipients: Recipients,
  handover: Handover,
) {
  // Nothing is withdrawn until the recall could be finished after a crash.
  claim before moves.withdraw(_, _, _, _) {
    moves.stage_copies returned _ and records.save_progress returned _
  }

  // Once there's a journal, later recalls take what's outstanding from this one alone.
  claim before records.save_progress(_, _, _, _) { records.save_outstanding returned _ }

  // They also go by its record of what it leaves out.
  claim before records.save_progress(_, _, _, _) { records.save_left_out returned _ }

  // Once a result has lost its marker, a stage may overwrite its note.
  claim before moves.withdraw(_, _, _, _) { records.save_notes returned _ }

  // The steps keep their safe order. This spells it out, so reordering the table would break it.
  claim before moves.withdraw(_, _, kind, _) {
    match kind {
      :queued_copies => true
      :markers => has_withdrawn(:queued_copies)
      :results => has_withdrawn(:markers)
      :notes => has_withdrawn(:results)
      :counter_files => has_withdrawn(:notes)
    }
  }

  // Nothing is requeued until every kind of file has been withdrawn.
  claim before moves.requeue(_, _, _) {
    every kind: Withdrawal { has_withdrawn(kind) }
  }

  // Nor does the journal let a later run skip to the requeueing.
  claim before records.save_progress(_, _, _, progress) {
    progress is :withdrawing(_) or every kind: Withdrawal { has_withdrawn(kind) }
  }

  // Corrections are recorded before the journal, and are put in place between those two phases.
  claim before records.save_progress(_, _, _, progress) {
    plan.kind is :bad_files
      or (records.save_corrections returned _
        and (progress is :withdrawing(_) or moves.put_in_place returned _))
  }

  claim before moves.put_in_place(_, sources) {
    plan.kind is :corrections(parts)
      and identical(sources, parts.sources)
      and every kind: Withdrawal { has_withdrawn(kind) }
  }

  claim before moves.requeue(_, _, _) { plan.kind is :bad_files or moves.put_in_place returned _ }

  // Each step works from this plan, and none is left out.
  claim before moves.stage_copies(_, given, is_resumed) {
    identical(given, plan) and is_resumed == handover.is_resumed
  }

  claim before moves.withdraw(_, given, _, _) { identical(given, plan) }
  claim before moves.requeue(_, entries, _) { entries == plan.deliveries.map(each => each.entry) }
  claim if succeeds { moves.requeue returned _ }

  // Copying comes first, so that a full disk or an unreadable input shows before anything moves.
  moves.stage_copies(root, plan, handover.is_resumed)
  records.save_report(root, number, report.describe(plan, recipients))
  records.save_outstanding(root, number, handover.outstanding)
  records.save_notes(root, number, handover.copies)
  if plan.kind is :corrections(parts) {
    records.save_corrections(root, number, parts.sources.keys())
  }

  records.save_left_out(root, number, plan.left_out())
  records.save_progress(root, number, request, :withdrawing(handover.affected_notes))
  for kind in Withdrawal.all { moves.withdraw(root, plan, kind, records.archive_of(number)) }
  if plan.kind is :corrections(parts) {
    moves.put_in_place(root, parts.sources)
    moves.put_back(root, parts.put_back)
  }

  entries = plan.deliveries.map(delivery => delivery.entry)
  records.save_progress(root, number, request, :requeueing(entries))
  finish(root, number, request, entries)
}

fn finish(root: io.Folder, number: Int, request: Request, entries: [Text]) {
  moves.requeue(root, entries, records.unused_of(number))
  records.save_progress(root, number, request, :finished)
}

fn find_work(root: io.Folder, request: Request, allow_gaps: Bool, latest: Record?) -> Work {
  // A plan only copies from the prepared copies that were found, each under its own input.
  claim if succeeds and result is :recall(_, plan, _, _) {
    plan.staged.is_empty() or any moves.find_staged returned found { identical(plan.staged, found) }
  }

  if latest is some(record) { check_resumes(root, record, request, allow_gaps) }

  var pipeline = survey(root, latest)
  if latest is some(Record { number, journal }) and journal.progress is :requeueing(entries) {
    return :requeue(number, entries, doubtful_counters(pipeline, journal.fault))
  }

  unfinished = Unfinished.read(root, latest, pipeline)
  unfinished.add_to(edit pipeline)
  is_rerun = latest?.journal.request() == request
  planned = match request {
    :withdraw(fault) => Planned {
      plan: bad_file_planner.plan_for(pipeline, fault, is_rerun, allow_gaps),
      pipeline,
    }
    :correct(folder) => plan_corrections(root, pipeline, unfinished, folder, allow_gaps)
  }

  Planned { plan, pipeline: as_planned } = take planned
  last_number = latest?.number else 0
  if is_rerun and is_repeat(plan, unfinished) { return :nothing(last_number, plan.untraced) }

  // A rerun's request matched when it was first made, and its files may be gone since.
  if not is_rerun { check_matches(plan, request) }

  recipients = read_recipients(root, as_planned, plan, request)
  :recall(last_number + 1, plan, recipients, Handover.of(plan, as_planned, unfinished))
}

fn plan_corrections(
  root: io.Folder,
  take pipeline: Pipeline,
  unfinished: Unfinished,
  folder: Str,
  allow_gaps: Bool,
) -> Planned {
  claim if succeeds { allow_gaps or result.plan.short.is_empty() }
  claim if succeeds { identical(result.plan.staged, old pipeline.staged) }

  history = History.read(root, pipeline.layout)
  found = correction_folder.find(root, pipeline, history, folder, unfinished.corrections)
  untraced =
    linking.find_untraced(pipeline, Fault {}, linking.link(pipeline, Fault {}), is_rerun: false)
  redo = Redo.of(pipeline, history, unfinished, found.keys(), allow_gaps)
  plan = correction_planner.plan_for(found, redo, history, unfinished, untraced)
  var planned = Planned { plan, pipeline: take redo.pipeline }
  recipients.carry_over(edit planned.pipeline, history, redo.redone)
  planned
}

// Whether running the latest recall again finds nothing left to do.
fn is_repeat(plan: Plan, unfinished: Unfinished) -> Bool {
  not unfinished.is_resumed and plan.matches_nothing()
}

// Old notes that can't be read stop corrections, but never keep bad data in.
fn read_recipients(
  root: io.Folder,
  pipeline: Pipeline,
  plan: Plan,
  request: Request,
) -> Recipients {
  recipients = Recipients.read(root, pipeline.layout, plan.recalled().map(each => each.path))
  if request is :correct(_) and recipients.problems.first() is some(reason) {
    fail Refusal { reason }
  }

  recipients
}

fn Handover.of(plan: Plan, pipeline: Pipeline, unfinished: Unfinished) -> Handover {
  Handover {
    is_resumed: unfinished.is_resumed,
    affected_notes: Map.of(plan.affected, each => (each.path, pipeline.notes[each.path])),
    copies: NoteCopies {
      deleted: unfinished.deleted_notes,
      remade: recipients.notes_to_save(pipeline, plan.remade),
    },
    outstanding: Outstanding.after(plan, pipeline),
  }
}

fn survey(root: io.Folder, latest: Record?) -> Pipeline {
  var pipeline = Pipeline.survey(root)
  if latest is some(record) { record.read_outstanding(root).add_to(edit pipeline) }
  pipeline
}

// These stop even a recall that only has its requeueing left, since they may be among its inputs.
fn doubtful_counters(pipeline: Pipeline, fault: Fault) -> List<Untraced> {
  untraced = linking.find_untraced(pipeline, fault, linking.link(pipeline, fault), is_rerun: true)
  untraced.filter(each => pipeline.layout.is_counter(each.path))
}

fn describe(work: Work, request: Request) -> Text {
  match work {
    :recall(_, plan, recipients, _) => report.describe(plan, recipients)
    :requeue(number, _, untraced) => report.describe_requeueing(number, untraced)
    :nothing(number, untraced) => report.describe_repeat(number, request, untraced)
  }
}

// A mistyped name mustn't pass for a recall that found no damage.
fn check_matches(plan: Plan, request: Request) {
  if request is :correct(folder) and plan.matches_nothing() {
    fail Refusal { reason: "{folder} is empty" }
  }

  :withdraw(fault) = request else return
  bad_files = Set.of(plan.bad_files)
  for path in fault.files {
    if not bad_files.has(path) {
      fail Refusal { reason: "{path} isn't one of the counter files" }
    }
  }

  if fault.incident is some(incident) {
    by_time = Fault { incident }
    if not plan.bad_files.any(path => by_time.judge(path) is :bad) {
      var reason = "no counter file is named for {incident.node} at that time"
      if plan.untraced.first_where(each => each.doubt is :unclear_name | :unattributed)
          is some(unclear) {
        reason.add(", but {unclear.path} may be. If it's bad, name it as a FILE instead")
      }

      fail Refusal { reason }
    }
  }
}
