// Turns the damage and the rebuild into the files to move, and the names to tell the operator.
import ./fault { Fault }
import ./history { History }
import ./layout
import ./lineage { File, Lineage }
import ./linking { Untraced }
import ./pipeline { Pipeline, Queued }
import ./plan_rules as rules
import ./rebuild {
  Rebuild, Requeue, can_use, is_all_bad, is_asked_for, is_at_hand, is_intact, is_lost,
  is_short_of_data, is_to_rebuild,
}
import ./redo { Redo }
import ./unfinished { Unfinished }

// What's taken out of the pipeline, in the safe order. Waiting copies go first, so that the damage
// stops spreading. No marker outlasts its result, and no result is left without its note.
pub table Withdrawal | title: Str {
  queued_copies      | "Pull from the queues"
  markers            | "Clear completion markers"
  results            | "Withdraw results"
  notes              | "Withdraw their notes"
  counter_files      | "Withdraw bad counter files"
}

// A healthy input, and the path in a stage's queue that it's copied to.
pub data Delivery { input: Text, stage: Size, entry: Text }

// An input that a rebuild would have to do without.
pub data Gap { input: Text, is_damaged: Bool }

pub type Outlook = rebuilt | all_bad | lacks(List<Gap>)

pub data DamagedResult { path: Text, outlook: Outlook, sent_to: List<Text> }

// A result that's rebuilt without some healthy inputs, or from others that are.
pub data ShortResult { path: Text, left_out: List<Text>, short_inputs: List<Text> }

pub data Plan {
  bad_files: List<Text>,
  damaged: List<DamagedResult>,
  remade: List<Text>,  // healthy results that are gone, and that a rebuild needs
  short: List<ShortResult>,
  untraced: List<Untraced>,
  queued_copies: List<Text>,
  markers: List<Text>,
  results: List<Text>,
  notes: List<Text>,
  counter_files: List<Text>,
  deliveries: List<Delivery>,
  already_waiting: List<Delivery>,
  staged: Map<Text, Text>,               // where the last copies are of inputs that were deleted
  corrections: Map<Text, Text> = Map(),  // where each one is, by the path that it corrects
  kept: List<DamagedResult> = [],        // the results that would be redone, but can't be rebuilt
  given_up: List<DamagedResult> = [],    // the same, if an interrupted run has taken them out
  // Where each marker or waiting copy is that such a run took from a result that now stays.
  put_back: Map<Text, Text> = Map(),
}

// The results whose recipients have to be told.
pub fn Plan.recalled(self) -> List<DamagedResult> {
  (@damaged + @given_up).sorted_by(each => each.path[..])
}

pub fn Plan.to_withdraw(self, kind: Withdrawal) -> [Text] {
  match kind {
    :queued_copies => @queued_copies
    :markers => @markers
    :results => @results
    :notes => @notes
    :counter_files => @counter_files
  }
}

// Where an input is copied from. A correction isn't in place yet.
pub fn Plan.source_of(self, input: Text) -> Text {
  @corrections.get(input) else @staged.get(input) else input
}

// The healthy inputs that results are rebuilt without, by the path of the result.
pub fn Plan.left_out(self) -> Map<Text, Set<Text>> {
  Map.of(@short, each => (each.path, Set.of(each.left_out)))
}

pub fn Plan.of(pipeline: Pipeline, fault: Fault, is_rerun: Bool, allow_gaps: Bool) -> Plan {
  claim if linking.link(pipeline, fault, allow_gaps: allow_gaps) returns lineage {
    succeeds and rules.is_right(result, pipeline, lineage)
  }

  claim if linking.link(pipeline, fault, allow_gaps: allow_gaps) returns lineage {
    succeeds and result.untraced == linking.find_untraced(pipeline, fault, lineage, is_rerun)
  }

  claim if succeeds { rules.is_for_bad_files(result) }

  // The harms that must never happen, in terms of the folders and notes alone.
  claim if succeeds { rules.leaves_no_damage(result, pipeline, fault) }
  claim if succeeds { rules.withdraws_nothing_unrelated(result, pipeline, fault) }
  claim if succeeds { rules.requeues_nothing_bad(result, pipeline, fault) }
  claim if succeeds { rules.leaves_no_stale_marker(result, pipeline) }
  claim if succeeds { rules.trusts_no_result_without_a_note(result, pipeline) }
  claim if succeeds { rules.lacks_nothing_at_hand(result, pipeline, fault) }
  claim if succeeds { rules.counts_on_no_bad_copy(result, pipeline, fault) }
  claim if succeeds { rules.leaves_nothing_out_silently(result, pipeline) }
  claim if succeeds { rules.leaves_out_nothing_at_hand(result, pipeline, fault) }
  claim if succeeds { allow_gaps or result.short.is_empty() }

  lineage = linking.link(pipeline, fault, allow_gaps: allow_gaps)
  plan =
    plan_for_lineage(pipeline, lineage, linking.find_untraced(pipeline, fault, lineage, is_rerun))
  prove every number, file in lineage.files {
    lineage.is_damaged(number)
      == (file.is_bad or any input in file.inputs { lineage.is_damaged(input) })
  }

  prove every number, file in lineage.files {
    lineage.is_damaged(number) == rules.is_recalled(plan, pipeline, fault, file.path)
  }

  prove every number, file in lineage.files {
    if rules.is_damaged_result(lineage, number) {
      rules.has_a_recalled_input(plan, pipeline, fault, file.path)
    }
  }

  prove every file in lineage.files {
    every input in file.inputs {
      if rules.can_go_into(plan, pipeline, fault, lineage.files[input].path, file.path) {
        is_at_hand(lineage, input, file.stage)
      }
    }
  }

  proof every_input_is_accounted_for(plan, pipeline, fault, lineage)
  plan
}

proof fn every_input_is_accounted_for(
  plan: Plan,
  pipeline: Pipeline,
  fault: Fault,
  lineage: Lineage,
) {
  require rules.is_right(plan, pipeline, lineage)
  require every file in lineage.files { linking.is_true_to(pipeline, fault, lineage.files, file) }
  claim rules.leaves_nothing_out_silently(plan, pipeline)

  prove every number, file in lineage.files {
    if is_to_rebuild(lineage, number) and file.stage is some(stage) {
      every input in file.inputs {
        rules.accounts_for(plan, stage, lineage.files[input].path, file.path)
      }
    }
  } by {
    rebuild.every_input_has_a_fate(lineage, number)
  }
}

pub fn Plan.of_corrections(
  corrections: Map<Text, Text>,
  redo: Redo,
  history: History,
  unfinished: Unfinished,
  take untraced: List<Untraced>,
) -> Plan {
  proved require redo.is_feasible()
  claim if succeeds { rules.withdraws_just_whats_redone(result, redo) }
  claim if succeeds { rules.costs_no_result(result, redo) }
  claim if succeeds { rules.counts_on_nothing_redone(result, redo) }
  claim if succeeds { rules.delivers_nothing_twice(result, redo.pipeline) }
  claim if succeeds { rules.returns_whats_unmerged(result, redo.pipeline, history) }
  claim if succeeds { rules.leaves_nothing_out_silently(result, redo.pipeline) }
  claim if succeeds { redo.allow_gaps or result.short.is_empty() }
  claim if succeeds { rules.names_whats_given_up(result, redo, unfinished) }
  claim if succeeds {
    identical(result.corrections, corrections) and result.untraced == untraced
  }

  pipeline = redo.pipeline
  var plan = plan_for_redo(redo, untraced)
  unmerged = history.unmerged(pipeline, Set.of(corrections.keys()))
  plan.deliveries = along_with(plan.deliveries, pipeline, unmerged.difference(pipeline.queued))
  plan.already_waiting =
    along_with(plan.already_waiting, pipeline, unmerged.intersection(pipeline.queued))
  plan.corrections = corrections
  requeued = Set.of(plan.deliveries.map(delivery => delivery.entry))
  plan.put_back =
    unfinished.to_put_back(pipeline, redo.redone).filter((place, _) => not requeued.has(place))
  unrebuildable = unrebuildable_results(redo)
  plan.kept = unrebuildable.filter(each => not unfinished.has_taken_out(pipeline, each.path))
  plan.given_up = unrebuildable.filter(each => unfinished.has_taken_out(pipeline, each.path))
  plan
}

fn along_with(deliveries: [Delivery], pipeline: Pipeline, more: Set<Queued>) -> List<Delivery> {
  claim every delivery in deliveries { result.has(delivery) }
  claim every queued in more { rules.delivers(result, queued.stage, queued.input) }
  claim every delivery in result {
    deliveries.has(delivery) or more.has(Queued { stage: delivery.stage, input: delivery.input })
  }

  claim if rules.delivers_each_once(deliveries)
      and (every queued in more { not rules.delivers(deliveries, queued.stage, queued.input) }) {
    rules.delivers_each_once(result)
  }

  in_delivery_order(
    deliveries + more.map(queued => Delivery.of(pipeline, queued.input, queued.stage))
  )
}

fn plan_for_redo(redo: Redo, take untraced: List<Untraced>) -> Plan {
  proved require redo.is_feasible()
  claim if succeeds { rules.withdraws_just_whats_redone(result, redo) }
  claim if succeeds { rules.costs_no_result(result, redo) }
  claim if succeeds { rules.counts_on_nothing_redone(result, redo) }
  claim if succeeds { rules.delivers_nothing_twice(result, redo.pipeline) }
  claim if succeeds { rules.leaves_nothing_out_silently(result, redo.pipeline) }
  claim if succeeds { redo.allow_gaps or result.short.is_empty() }
  claim if succeeds {
    every delivery in result.deliveries { redo.pipeline.lists(delivery.stage, delivery.input) }
  }

  claim if succeeds { result.untraced == untraced }

  lineage = linking.link(redo.pipeline, Fault {}, redo.redone, redo.allow_gaps)
  prove every file in lineage.files { not file.is_bad } by { unfold (Fault {}).covers(file.path) }
  prove every number, file in lineage.files {
    not lineage.has_bad_data(number)
      and not is_all_bad(lineage, number)
      and not (redo.can_be_made.has(file.path) and is_lost(lineage, number))
  } by {
    nothing_redone_is_lost(redo, lineage, number)
  }

  plan = plan_for_lineage(redo.pipeline, lineage, untraced)
  prove every number in 0..lineage.files.size {
    if lineage.is_damaged(number) { is_to_rebuild(lineage, number) }
  }

  prove every number, file in lineage.files {
    rules.will_be_made(plan, file.path) == is_to_rebuild(lineage, number)
  }

  prove every number, file in lineage.files {
    if is_to_rebuild(lineage, number) {
      every input in file.inputs {
        is_at_hand(lineage, input, file.stage)
          or is_to_rebuild(lineage, input)
          or redo.may_lack(file.path, lineage.files[input].path)
      }
    }
  } by {
    rebuild.every_input_has_a_fate(lineage, number)
    only_what_may_be_lacked_is_lost(redo, lineage, number)
  }

  prove every number, file in lineage.files {
    if is_to_rebuild(lineage, number) { rules.is_supplied(plan, redo, file.path) }
  }

  proof every_input_is_accounted_for(plan, redo.pipeline, Fault {}, lineage)
  plan
}

proof fn nothing_redone_is_lost(redo: Redo, lineage: Lineage, number: Size) {
  require redo.is_feasible(), number < lineage.files.size, lineage.allow_gaps == redo.allow_gaps
  require every file in lineage.files {
    linking.is_true_to(redo.pipeline, Fault {}, lineage.files, file)
      and not file.is_bad
      and file.is_redone == redo.redone.has(file.path)
  }

  claim not lineage.has_bad_data(number) and not is_all_bad(lineage, number)
  claim not (redo.can_be_made.has(lineage.files[number].path) and is_lost(lineage, number))
  decreases number

  prove every input in lineage.files[number].inputs {
    not lineage.has_bad_data(input)
      and not is_all_bad(lineage, input)
      and not (redo.can_be_made.has(lineage.files[input].path) and is_lost(lineage, input))
  } by {
    nothing_redone_is_lost(redo, lineage, input)
  }
}

proof fn only_what_may_be_lacked_is_lost(redo: Redo, lineage: Lineage, number: Size) {
  require redo.is_feasible(), number < lineage.files.size
  require every at, file in lineage.files {
    linking.is_true_to(redo.pipeline, Fault {}, lineage.files, file)
      and lineage.is_damaged(at) == redo.redone.has(file.path)
      and not (redo.can_be_made.has(file.path) and is_lost(lineage, at))
  }

  claim if lineage.is_damaged(number) {
    every input in lineage.files[number].inputs {
      not is_lost(lineage, input)
        or is_at_hand(lineage, input, lineage.files[number].stage)
        or redo.may_lack(lineage.files[number].path, lineage.files[input].path)
    }
  }
}

fn unrebuildable_results(redo: Redo) -> List<DamagedResult> {
  results = redo.kept.map((path, lacked) => {
    gaps = lacked.map(input => Gap { input, is_damaged: redo.kept.has(input) })
    DamagedResult {
      path,
      outlook: :lacks(gaps),
      sent_to: redo.pipeline.notes.get(path)?.sent_to else [],
    }
  })

  results.sorted_by(each => each.path[..])
}

spec fn names_an_intact_file(lineage: Lineage, path: Str) -> Bool {
  any number, file in lineage.files { file.path == path and is_intact(lineage, number) }
}

fn plan_for_lineage(pipeline: Pipeline, lineage: Lineage, take untraced: List<Untraced>) -> Plan {
  proved require lineage.files.all_distinct(file => file.path)
  proved require every file in lineage.files {
    linking.are_last_holders(pipeline, file.path, file.survives_for)
  }

  claim result.untraced == untraced
  claim rules.is_for_bad_files(result)
  claim rules.withdraws_just_the_damage(result, pipeline, lineage)
  claim rules.requeues_just_whats_needed(result, pipeline, lineage)
  claim rules.lists_whats_waiting(result, pipeline, lineage)
  claim rules.lists_the_damage(result.damaged, pipeline, lineage)
  claim rules.lists_whats_short(result.short, lineage)
  claim lineage.allow_gaps or result.short.is_empty()
  claim rules.withdraws_the_bad_files(result, pipeline, lineage)
  claim rules.withdraws_their_notes(result, pipeline, lineage)
  claim rules.pulls_the_damaged_copies(result, pipeline, lineage)
  claim rules.clears_just_their_markers(result, pipeline, lineage)

  // Only healthy files are requeued, and never beside a copy that's already waiting.
  claim every delivery in result.deliveries {
    names_an_intact_file(lineage, delivery.input)
      and not pipeline.queued.has(Queued { stage: delivery.stage, input: delivery.input })
  }

  rebuild = Rebuild.of(lineage)
  damaged = damaged_results(pipeline, lineage, rebuild)
  bad_files = lineage.files.filter(file => file.is_bad).map(file => file.path).sorted()
  remade = remade_results(lineage, rebuild)
  needed = needed_deliveries(pipeline, lineage, rebuild)
  damaged_paths = damaged.map(each => each.path)
  prove every path: Text {
    damaged_paths.has(path) == rules.names_a_damaged_result(lineage, path)
  }

  prove every path: Text { bad_files.has(path) == rules.names_a_bad_file(lineage, path) }
  prove every path: Text {
    (bad_files + damaged_paths).has(path) == rules.names_a_damaged_file(lineage, path)
  }

  Plan {
    bad_files,
    damaged,
    remade,
    short: short_results(lineage, rebuild),
    untraced,
    queued_copies: queued_copies_of(pipeline, Set.of(bad_files + damaged_paths)),
    markers: markers_of(pipeline, damaged_paths + remade),
    results: damaged_paths.filter(path => pipeline.files.has(path)),
    notes: notes_of(pipeline, damaged_paths),
    counter_files: bad_files.filter(path => pipeline.files.has(path)),
    deliveries: needed.filter(delivery => not delivery.is_waiting(pipeline)),
    already_waiting: needed.filter(delivery => delivery.is_waiting(pipeline)),
    staged: pipeline.staged,
  }
}

fn damaged_results(pipeline: Pipeline, lineage: Lineage, rebuild: Rebuild) -> List<DamagedResult> {
  proved require rebuild.is_right_for(lineage)
  claim rules.lists_the_damage(result, pipeline, lineage)
  claim every each in result { rules.names_a_damaged_result(lineage, each.path) }
  claim every number, file in lineage.files {
    if lineage.is_damaged(number) and not file.is_bad {
      any each in result { each.path == file.path }
    }
  }

  var damaged = List<DamagedResult>()
  for number, file in lineage.files {
    invariant every earlier in 0..number {
      if rules.is_damaged_result(lineage, earlier) {
        any listed in damaged { rules.describes(pipeline, lineage, earlier, listed) }
      }
    }

    // Nothing else has been listed.
    invariant every listed in damaged {
      any earlier in 0..number { rules.describes(pipeline, lineage, earlier, listed) }
    }

    if rebuild.is_damaged[number] and not file.is_bad {
      note = pipeline.notes.get(file.path) else panic("damage is only traced through notes")
      outlook = outlook_of(lineage, rebuild, number)
      damaged.push(DamagedResult { path: file.path, outlook, sent_to: note.sent_to })
    }
  }

  damaged.sorted_by(each => each.path[..])
}

fn outlook_of(lineage: Lineage, rebuild: Rebuild, number: Size) -> Outlook {
  proved require rebuild.is_right_for(lineage), lineage.is_damaged(number)
  claim rules.is_outlook_of(lineage, number, result)

  match rebuild.fates[number] {
    :rebuildable => :rebuilt
    :all_bad => :all_bad
    :intact => panic("a damaged result isn't intact")
    :lost => :lacks(gaps_of(lineage, rebuild, lineage.files[number]))
  }
}

fn gaps_of(lineage: Lineage, rebuild: Rebuild, file: File) -> List<Gap> {
  proved require rebuild.is_right_for(lineage)
  claim rules.are_gaps_of(lineage, file, result)

  lost = file.inputs.filter(input => {
    rebuild.fates[input] is :lost and not can_use(lineage, rebuild.is_damaged, input, file.stage)
  })

  Set.of(lost)
    .map(input => Gap { input: lineage.files[input].path, is_damaged: rebuild.is_damaged[input] })
}

fn remade_results(lineage: Lineage, rebuild: Rebuild) -> List<Text> {
  proved require rebuild.is_right_for(lineage)
  claim every path: Text {
    result.has(path) == rules.names_a_remade_result(lineage, path)
  }

  var remade = List<Text>()
  for number, file in lineage.files {
    if rebuild.is_rebuilt[number] and not rebuild.is_damaged[number] { remade.push(file.path) }
  }

  remade.sorted()
}

fn short_results(lineage: Lineage, rebuild: Rebuild) -> List<ShortResult> {
  proved require rebuild.is_right_for(lineage)
  claim rules.lists_whats_short(result, lineage)
  claim lineage.allow_gaps or result.is_empty()

  var short = List<ShortResult>()
  for number, file in lineage.files {
    invariant every earlier in 0..number {
      if is_short_of_data(lineage, earlier) {
        any listed in short {
          rules.gives_the_shortfall(lineage, lineage.files[earlier], listed)
        }
      }
    }

    invariant every listed in short {
      any earlier in 0..number {
        is_short_of_data(lineage, earlier)
          and rules.gives_the_shortfall(lineage, lineage.files[earlier], listed)
      }
    }

    if rebuild.is_short[number] { short.push(ShortResult.of(lineage, rebuild, file)) }
  }

  short.sorted_by(each => each.path[..])
}

fn ShortResult.of(lineage: Lineage, rebuild: Rebuild, file: File) -> ShortResult {
  proved require rebuild.is_right_for(lineage)
  claim rules.gives_the_shortfall(lineage, file, result)

  short_inputs = Set.of(file.inputs.filter(input => rebuild.is_short[input]))
  ShortResult {
    path: file.path,
    left_out: gaps_of(lineage, rebuild, file).map(gap => gap.input),
    short_inputs: short_inputs.map(input => lineage.files[input].path),
  }
}

fn needed_deliveries(pipeline: Pipeline, lineage: Lineage, rebuild: Rebuild) -> List<Delivery> {
  proved require lineage.files.all_distinct(file => file.path)
  proved require rebuild.is_right_for(lineage)
  claim every delivery in result { rules.is_right_delivery(pipeline, lineage, delivery) }
  claim rules.delivers_each_once(result)
  claim every stage: Size, input: Text {
    if rules.is_needed(lineage, stage, input) { rules.delivers(result, stage, input) }
  }

  deliveries = rebuild.requeues.map(
    requeue => Delivery.of(pipeline, lineage.files[requeue.file].path, requeue.stage)
  )

  prove every stage: Size, input: Text {
    if rules.is_needed(lineage, stage, input) { rules.delivers(deliveries, stage, input) }
  } by {
    prove every file: Size {
      if is_at_hand(lineage, file, stage)
          and is_asked_for(lineage, rebuild.is_rebuilt, Requeue { stage, file }) {
        rules.delivers(deliveries, stage, lineage.files[file].path)
      }
    }
  }

  in_delivery_order(deliveries)
}

// Later stages come first, so that their healthy inputs are waiting before a rebuilt one arrives.
fn in_delivery_order(deliveries: [Delivery]) -> List<Delivery> {
  deliveries.sorted_by(delivery => (-delivery.stage, delivery.input[..]))
}

fn Delivery.of(pipeline: Pipeline, input: Str, stage: Size) -> Delivery {
  Delivery { input, stage, entry: pipeline.layout.stages[stage].queue_entry_of(input) }
}

fn Delivery.is_waiting(self, pipeline: Pipeline) -> Bool {
  pipeline.queued.has(Queued { stage: @stage, input: @input })
}

fn queued_copies_of(pipeline: Pipeline, inputs: Set<Text>) -> List<Text> {
  claim every queued in pipeline.queued {
    if inputs.has(queued.input) {
      any entry in result { rules.is_entry_of(pipeline, queued, entry) }
    }
  }

  claim every entry in result {
    any queued in pipeline.queued {
      inputs.has(queued.input) and rules.is_entry_of(pipeline, queued, entry)
    }
  }

  pipeline.queued
    .filter(queued => inputs.has(queued.input))
    .map(queued => pipeline.layout.stages[queued.stage].queue_entry_of(queued.input))
    .sorted()
}

fn markers_of(pipeline: Pipeline, results: [Text]) -> List<Text> {
  claim every marker: Text {
    result.has(marker)
      == (pipeline.markers.has(marker)
        and any path in results { rules.is_marker_of(pipeline, path, marker) })
  }

  markers = results.map(path => {
    stage = pipeline.layout.maker_of(path) else panic("only a result has a marker")
    pipeline.layout.stages[stage].marker_of(path)
  })

  markers.filter(marker => pipeline.markers.has(marker)).sorted()
}

fn notes_of(pipeline: Pipeline, results: [Text]) -> List<Text> {
  claim every note: Text {
    result.has(note)
      == (pipeline.note_files.has(note) and any path in results { rules.is_note_of(path, note) })
  }

  results.map(path => layout.note_of(path)).filter(note => pipeline.note_files.has(note))
}
