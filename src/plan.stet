// The files that a recall moves, and the names that it tells the operator. bad_file_planner and
// correction_planner each make one kind of plan.
import ./linking { Untraced }
import ./pipeline { Pipeline, Queued }

// What's taken out of the pipeline, in the safe order. Waiting copies go first, so that the damage
// stops spreading. No marker outlasts its result, and no result is left without its note.
pub table Withdrawal | title: Str {
  queued_copies      | "Pull from the queues"
  markers            | "Clear completion markers"
  results            | "Withdraw results"
  notes              | "Withdraw their notes"
  counter_files      | "Withdraw bad counter files"
}

// A healthy input, and the path in a stage's queue that it's copied to.
pub data Delivery { input: Text, stage: Size, entry: Text }

// An input that a rebuild would have to do without.
pub data Gap { input: Text, is_damaged: Bool }

pub type Outlook = rebuilt | all_bad | lacks(List<Gap>)

// A result that's damaged, or that a correction reaches.
pub data AffectedResult { path: Text, outlook: Outlook, sent_to: List<Text> }

// A result that's rebuilt without some healthy inputs, or from others that are.
pub data ShortResult { path: Text, left_out: List<Text>, short_inputs: List<Text> }

// What only a plan for corrections has.
pub data Corrections {
  sources: Map<Text, Text>,        // where each one is, by the path that it corrects
  kept: List<AffectedResult>,      // the results that would be redone, but can't be rebuilt
  given_up: List<AffectedResult>,  // the same, if an interrupted run has taken them out
  // Where each marker or waiting copy is that such a run took from a result that now stays.
  put_back: Map<Text, Text>,
}

pub type Kind = bad_files | corrections(Corrections)

pub data Plan {
  kind: Kind = :bad_files,
  bad_files: List<Text>,
  affected: List<AffectedResult>,  // the damaged or redone results, even if they're gone
  remade: List<Text>,              // healthy results that are gone, and that a rebuild needs
  short: List<ShortResult>,
  untraced: List<Untraced>,
  queued_copies: List<Text>,
  markers: List<Text>,
  results: List<Text>,
  notes: List<Text>,
  counter_files: List<Text>,
  deliveries: List<Delivery>,
  already_waiting: List<Delivery>,
  staged: Map<Text, Text>,  // where the last copies are of inputs that were deleted
}

// Whether it found no bad file, or no correction.
pub fn Plan.matches_nothing(self) -> Bool {
  match @kind {
    :bad_files => @bad_files.is_empty()
    :corrections(corrections) => corrections.sources.is_empty()
  }
}

// The results whose recipients have to be told. One that's kept will have no new version to send.
pub fn Plan.recalled(self) -> List<AffectedResult> {
  claim every each: AffectedResult {
    result.has(each)
      == (@affected.has(each) or (@kind is :corrections(parts) and parts.given_up.has(each)))
  }

  results = match @kind {
    :bad_files => copy @affected
    :corrections(corrections) => @affected + corrections.given_up
  }

  results.sorted_by(each => each.path[..])
}

// The results that stay as they are, because they can't be redone.
pub fn Plan.kept(self) -> [AffectedResult] {
  claim every each: AffectedResult {
    result.has(each) == (@kind is :corrections(parts) and parts.kept.has(each))
  }

  :corrections(corrections) = @kind else return []
  corrections.kept
}

pub fn Plan.to_withdraw(self, kind: Withdrawal) -> [Text] {
  match kind {
    :queued_copies => @queued_copies
    :markers => @markers
    :results => @results
    :notes => @notes
    :counter_files => @counter_files
  }
}

// Where an input is copied from. A correction isn't in place yet.
pub fn Plan.source_of(self, input: Text) -> Text {
  if @kind is :corrections(corrections) and corrections.sources.get(input) is some(source) {
    return source
  }

  @staged.get(input) else input
}

// The healthy inputs that results are rebuilt without, by the path of the result.
pub fn Plan.left_out(self) -> Map<Text, Set<Text>> {
  Map.of(@short, each => (each.path, Set.of(each.left_out)))
}

// Later stages come first, so that their healthy inputs are waiting before a rebuilt one arrives.
pub fn in_delivery_order(deliveries: [Delivery]) -> List<Delivery> {
  deliveries.sorted_by(delivery => (-delivery.stage, delivery.input[..]))
}

pub fn Delivery.of(pipeline: Pipeline, input: Str, stage: Size) -> Delivery {
  Delivery { input, stage, entry: pipeline.layout.stages[stage].queue_entry_of(input) }
}

pub fn Delivery.is_waiting(self, pipeline: Pipeline) -> Bool {
  pipeline.queued.has(Queued { stage: @stage, input: @input })
}
