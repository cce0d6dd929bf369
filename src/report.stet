// Words a plan for the operator. What needs their attention comes last, where a long list of
// requeued files can't push it off the screen.
import printf
import ./linking { Untraced }
import ./plan { AffectedResult, Gap, Plan, ShortResult, Withdrawal }
import ./recipients { Recipients }
import ./request { Request }

pub fn describe(plan: Plan, recipients: Recipients) -> Text {
  claim result.contains(section("Can't be rebuilt", unrebuildable_lines(plan)))
  claim result.contains(section("Already sent elsewhere", sent_lines(plan, recipients)))
  claim plan.short.is_empty() or result.contains(section("Short of data", short_lines(plan)))

  // It shows every file that will be moved, under its step.
  claim every at, kind in Withdrawal.all { result.contains(step_section(plan, at + 1, kind)) }

  claim result.contains(
    section(
      "Step {Withdrawal.all.size + 1}. Requeue healthy inputs",
      plan.deliveries.map(delivery => delivery.entry),
    )
  )

  var text = ""
  match plan.kind {
    :bad_files => add_section(edit text, "Bad counter files", plan.bad_files)
    :corrections(parts) => add_section(edit text, "Corrected counter files", parts.sources.keys())
  }

  for at, kind in Withdrawal.all {
    invariant every earlier, done in Withdrawal.all[..at] {
      text.contains(step_section(plan, earlier + 1, done))
    }

    append(edit text, "\n")
    append(edit text, step_section(plan, at + 1, kind))
  }

  requeued = plan.deliveries.map(delivery => delivery.entry)
  add_section(edit text, "Step {Withdrawal.all.size + 1}. Requeue healthy inputs", requeued)

  add_outlook(edit text, plan, recipients)
  text
}

// Corrections are put in place at the step where bad counter files would be withdrawn.
fn step_section(plan: Plan, number: Int, kind: Withdrawal) -> Text {
  claim if kind is :counter_files and plan.kind is :corrections(parts) {
    result == section("Step {number}. Put corrected files in place", parts.sources.keys())
  } else {
    result == section("Step {number}. {kind.title}", plan.to_withdraw(kind))
  }

  match (kind, plan.kind) {
    (:counter_files, :corrections(parts)) =>
      section("Step {number}. Put corrected files in place", parts.sources.keys())
    else => section("Step {number}. {kind.title}", plan.to_withdraw(kind))
  }
}

// Adds what becomes of the results.
fn add_outlook(edit text: Text, plan: Plan, recipients: Recipients) {
  claim text.contains(section("Can't be rebuilt", unrebuildable_lines(plan)))
  claim text.contains(section("Already sent elsewhere", sent_lines(plan, recipients)))
  claim plan.short.is_empty() or text.contains(section("Short of data", short_lines(plan)))
  claim every part: Text {
    if (old text).contains(part) { text.contains(part) }
  }

  waiting = plan.already_waiting.map(delivery => delivery.entry)
  if not waiting.is_empty() {
    add_section(edit text, "Needed, but already in the queue", waiting)
  }

  if plan.kind is :corrections(parts) and not parts.put_back.is_empty() {
    add_section(edit text, "Put back, for results that now stay", parts.put_back.keys())
  }

  rebuilt = plan.affected.filter(each => each.outlook is :rebuilt).map(each => each.path)
  remade = plan.remade.map(path => "{path}: healthy, but gone, and a rebuild needs it")
  add_section(edit text, "For the pipeline to rebuild", rebuilt + remade)
  if not plan.short.is_empty() { add_section(edit text, "Short of data", short_lines(plan)) }
  add_section(edit text, "Can't be rebuilt", unrebuildable_lines(plan))
  add_section(edit text, "Already sent elsewhere", sent_lines(plan, recipients))
  if not plan.untraced.is_empty() { add_untraced(edit text, plan.untraced) }
}

// Words a recall that's run again, and finds no more bad files or corrections.
pub fn describe_repeat(number: Int, request: Request, untraced: [Untraced]) -> Text {
  var text = match request {
    :withdraw(_) => "Recall {number} has already withdrawn these files.\n"
    :correct(_) => "Recall {number} has already put these files in place.\n"
  }

  if not untraced.is_empty() { add_untraced(edit text, untraced) }
  text
}

pub fn describe_requeueing(number: Int, untraced: [Untraced]) -> Text {
  var text = "Recall {number} was cut short, and only has its requeueing to finish.\n"
  if not untraced.is_empty() { add_untraced(edit text, untraced) }
  text
}

fn add_untraced(edit text: Text, untraced: [Untraced]) {
  claim every part: Text {
    if (old text).contains(part) { text.contains(part) }
  }

  lines = untraced.map(each => "{each.path}: {each.doubt.explanation}")
  add_section(edit text, "Can't be traced", lines)
}

fn add_section(edit text: Text, title: Str, lines: [Text]) {
  claim text.contains(section(title, lines))
  claim every part: Text {
    if (old text).contains(part) { text.contains(part) }
  }

  if not text.is_empty() { text.add("\n") }
  append(edit text, section(title, lines))
}

fn section(title: Str, lines: [Text]) -> Text {
  claim result.starts_with(title)
  claim every line in lines { result.contains("  {printf.replace_control_chars(line)}\n") }

  var text = "{title} ({lines.size})\n"
  for line in lines {
    // Names come from other programs, so none may add a line or drive the terminal.
    append(edit text, "  {printf.replace_control_chars(line)}\n")
  }

  text
}

fn append(edit text: Text, more: Str) {
  claim text == old text + more
  claim text.contains(more)
  claim every part: Text {
    if (old text).contains(part) { text.contains(part) }
  }

  text.add(more)
}

spec fn names(line: Str, affected: AffectedResult) -> Bool { line.starts_with("{affected.path}: ") }

spec fn explains(line: Str, short: ShortResult) -> Bool {
  line.starts_with("{short.path}: ")
    and (every input in short.left_out { line.contains("{input} (left out)") })
    and every input in short.short_inputs { line.contains("{input} (short)") }
}

fn short_lines(plan: Plan) -> List<Text> {
  claim result.size == plan.short.size
  claim every at, each in plan.short { explains(result[at], each) }

  plan.short.map(each => why_short(each))
}

fn why_short(short: ShortResult) -> Text {
  claim explains(result, short)

  inputs = short.left_out.map(input => (input, "left out"))
    + short.short_inputs.map(input => (input, "short"))
  in_order = inputs.sorted()
  var line = "{short.path}: "
  for at, (input, reason) in in_order {
    invariant line.starts_with("{short.path}: ")
    invariant every earlier in in_order[..at] { line.contains("{earlier.0} ({earlier.1})") }

    if at > 0 { append(edit line, ", ") }
    append(edit line, "{input} ({reason})")
  }

  line
}

fn unrebuildable_lines(plan: Plan) -> List<Text> {
  claim every each in plan.recalled() + plan.kept() {
    if each.outlook is not :rebuilt {
      any line in result { names(line, each) }
    }
  }

  claim every line in result {
    any each in plan.recalled() + plan.kept() { each.outlook is not :rebuilt and names(line, each) }
  }

  (plan.recalled() + plan.kept())
    .sorted_by(each => each.path[..])
    .filter_map(each => why_not_rebuilt(each))
}

spec fn was_sent(affected: AffectedResult, recipients: Recipients) -> Bool {
  affected.sent_to.size > 0 or any name: Text { recipients.had_a_version(affected.path, name) }
}

fn sent_lines(plan: Plan, recipients: Recipients) -> List<Text> {
  claim every each in plan.recalled() {
    if was_sent(each, recipients) {
      any line in result { names(line, each) }
    }
  }

  claim every line in result {
    any each in plan.recalled() { was_sent(each, recipients) and names(line, each) }
  }

  plan.recalled().filter_map(each => where_sent(each, recipients))
}

fn why_not_rebuilt(affected: AffectedResult) -> Text? {
  claim (result is none) == (affected.outlook is :rebuilt)
  claim if result is some(line) { names(line, affected) }

  match affected.outlook {
    :rebuilt => none
    :all_bad => "{affected.path}: it was made from bad data alone"
    :lacks(gaps) => "{affected.path}: it needs {gaps.map(gap => describe_gap(gap)).join(", ")}"
  }
}

fn describe_gap(gap: Gap) -> Text {
  "{gap.input} ({if gap.is_damaged { "can't be rebuilt" } else { "gone" }})"
}

fn where_sent(affected: AffectedResult, recipients: Recipients) -> Text? {
  claim (result is not none) == was_sent(affected, recipients)
  claim if result is some(line) { names(line, affected) }

  sent_to = recipients.of(affected.path, affected.sent_to)
  if sent_to.is_empty() { return none }
  "{affected.path}: sent to {sent_to.join(", ")}"
}

// A file's name as a report shows it.
pub fn name_of(path: Str) -> Text { printf.replace_control_chars(path) }

// Reads back the bad counter files that a saved report lists, and the results that were made from
// those alone. Nothing else records the ones that were already gone.
pub fn all_bad_names(report: Str) -> List<Text> {
  results = lines_under(report, "Can't be rebuilt").filter_map(
    line => line.strip_suffix(": it was made from bad data alone").map(name => "{name}")
  )
  lines_under(report, "Bad counter files") + results
}

// Reads back the notes that a saved report was going to withdraw.
pub fn note_names(report: Str) -> List<Text> { lines_under(report, "Step 4. Withdraw their notes") }

// The callers spell the words out again, since they have to go on matching the reports that earlier
// versions saved.
fn lines_under(report: Str, title: Str) -> List<Text> {
  var lines = List<Text>(), is_under_it = false
  for line in report.split('\n') {
    match line.strip_prefix("  ") {
      some(item) => if is_under_it { lines.push(item) }
      none => is_under_it = line.starts_with("{title} (")
    }
  }

  lines
}
