// Words a plan for the operator. What needs their attention comes last, where a long list of
// requeued files can't push it off the screen.
import printf
import ./plan { DamagedResult, Gap, Plan, Withdrawal }

pub fn describe(plan: Plan) -> Text {
  var text = ""
  add_section(edit text, "Bad counter files", plan.bad_files)
  for at, kind in Withdrawal.all {
    add_section(edit text, "Step {at + 1}. {kind.title}", plan.to_withdraw(kind))
  }

  requeued = plan.deliveries.map(delivery => delivery.entry)
  add_section(edit text, "Step {Withdrawal.all.size + 1}. Requeue healthy inputs", requeued)

  waiting = plan.already_waiting.map(delivery => delivery.entry)
  if not waiting.is_empty() {
    add_section(edit text, "Needed, but already in the queue", waiting)
  }

  rebuilt = plan.damaged.filter(each => each.outlook is :rebuilt).map(each => each.path)
  remade = plan.remade.map(path => "{path}: healthy, but gone, and a rebuild needs it")
  add_section(edit text, "For the pipeline to rebuild", rebuilt + remade)
  add_section(edit text, "Can't be rebuilt", plan.damaged.filter_map(each => why_not_rebuilt(each)))
  add_section(
    edit text,
    "Already sent elsewhere",
    plan.damaged.filter_map(each => where_sent(each)),
  )

  untraced = plan.untraced.map(each => "{each.path}: {each.doubt.explanation}")
  if not untraced.is_empty() { add_section(edit text, "Can't be traced", untraced) }

  text
}

// Names come from other programs, so none may add a line or drive the terminal.
fn add_section(edit text: Text, title: Str, lines: [Text]) {
  if not text.is_empty() { text.add("\n") }
  text.add("{title} ({lines.size})\n")
  for line in lines { text.add("  {printf.replace_control_chars(line)}\n") }
}

fn why_not_rebuilt(damaged: DamagedResult) -> Text? {
  match damaged.outlook {
    :rebuilt => none
    :all_bad => "{damaged.path}: it was made from bad data alone"
    :lacks(gaps) => "{damaged.path}: it needs {gaps.map(gap => describe_gap(gap)).join(", ")}"
  }
}

fn describe_gap(gap: Gap) -> Text {
  "{gap.input} ({if gap.is_damaged { "can't be rebuilt" } else { "gone" }})"
}

fn where_sent(damaged: DamagedResult) -> Text? {
  if damaged.sent_to.is_empty() { return none }
  "{damaged.path}: sent to {damaged.sent_to.join(", ")}"
}
