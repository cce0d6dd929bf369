// What both planners share: it turns a lineage's damage and its rebuild into a plan.
import ./fault { Fault }
import ./layout
import ./lineage { File, Lineage }
import ./linking { Untraced }
import ./pipeline { Pipeline, Queued }
import ./plan { AffectedResult, Delivery, Gap, Outlook, Plan, ShortResult, in_delivery_order }
import ./plan_rules as rules
import ./rebuild {
  Rebuild, Requeue, can_use, is_asked_for, is_at_hand, is_intact, is_short_of_data, is_to_rebuild,
}

spec fn names_an_intact_file(lineage: Lineage, path: Str) -> Bool {
  any number, file in lineage.files { file.path == path and is_intact(lineage, number) }
}

pub fn plan_for(pipeline: Pipeline, lineage: Lineage, take untraced: List<Untraced>) -> Plan {
  proved require lineage.files.all_distinct(file => file.path)
  proved require every file in lineage.files {
    linking.are_last_holders(pipeline, file.path, file.survives_for)
  }

  claim result.untraced == untraced
  claim result.kind is :bad_files
  claim identical(result.staged, pipeline.staged)
  claim rules.withdraws_just_the_damage(result, pipeline, lineage)
  claim rules.requeues_just_whats_needed(result, pipeline, lineage)
  claim rules.lists_whats_waiting(result, pipeline, lineage)
  claim rules.lists_the_damage(result.affected, pipeline, lineage)
  claim rules.lists_whats_short(result.short, lineage)
  claim lineage.allow_gaps or result.short.is_empty()
  claim rules.withdraws_the_bad_files(result, pipeline, lineage)
  claim rules.withdraws_their_notes(result, pipeline, lineage)
  claim rules.pulls_the_damaged_copies(result, pipeline, lineage)
  claim rules.clears_just_their_markers(result, pipeline, lineage)

  // Only healthy files are requeued, and never beside a copy that's already waiting.
  claim every delivery in result.deliveries {
    names_an_intact_file(lineage, delivery.input)
      and not pipeline.queued.has(Queued { stage: delivery.stage, input: delivery.input })
  }

  rebuild = Rebuild.of(lineage)
  damaged = damaged_results(pipeline, lineage, rebuild)
  bad_files = lineage.files.filter(file => file.is_bad).map(file => file.path).sorted()
  remade = remade_results(lineage, rebuild)
  needed = needed_deliveries(pipeline, lineage, rebuild)
  damaged_paths = damaged.map(each => each.path)
  prove every path: Text {
    damaged_paths.has(path) == rules.names_a_damaged_result(lineage, path)
  }

  prove every path: Text { bad_files.has(path) == rules.names_a_bad_file(lineage, path) }
  prove every path: Text {
    (bad_files + damaged_paths).has(path) == rules.names_a_damaged_file(lineage, path)
  }

  Plan {
    bad_files,
    affected: damaged,
    remade,
    short: short_results(lineage, rebuild),
    untraced,
    queued_copies: queued_copies_of(pipeline, Set.of(bad_files + damaged_paths)),
    markers: markers_of(pipeline, damaged_paths + remade),
    results: damaged_paths.filter(path => pipeline.files.has(path)),
    notes: notes_of(pipeline, damaged_paths),
    counter_files: bad_files.filter(path => pipeline.files.has(path)),
    deliveries: needed.filter(delivery => not delivery.is_waiting(pipeline)),
    already_waiting: needed.filter(delivery => delivery.is_waiting(pipeline)),
    staged: pipeline.staged,
  }
}

pub proof fn every_input_is_accounted_for(
  plan: Plan,
  pipeline: Pipeline,
  fault: Fault,
  lineage: Lineage,
) {
  require rules.is_right(plan, pipeline, lineage)
  require every file in lineage.files { linking.is_true_to(pipeline, fault, lineage.files, file) }
  claim rules.leaves_nothing_out_silently(plan, pipeline)

  prove every number, file in lineage.files {
    if is_to_rebuild(lineage, number) and file.stage is some(stage) {
      every input in file.inputs {
        rules.accounts_for(plan, stage, lineage.files[input].path, file.path)
      }
    }
  } by {
    rebuild.every_input_has_a_fate(lineage, number)
  }
}

fn damaged_results(pipeline: Pipeline, lineage: Lineage, rebuild: Rebuild) -> List<AffectedResult> {
  proved require rebuild.is_right_for(lineage)
  claim rules.lists_the_damage(result, pipeline, lineage)
  claim every each in result { rules.names_a_damaged_result(lineage, each.path) }
  claim every number, file in lineage.files {
    if lineage.is_damaged(number) and not file.is_bad {
      any each in result { each.path == file.path }
    }
  }

  var damaged = List<AffectedResult>()
  for number, file in lineage.files {
    invariant every earlier in 0..number {
      if rules.is_damaged_result(lineage, earlier) {
        any listed in damaged { rules.describes(pipeline, lineage, earlier, listed) }
      }
    }

    // Nothing else has been listed.
    invariant every listed in damaged {
      any earlier in 0..number { rules.describes(pipeline, lineage, earlier, listed) }
    }

    if rebuild.is_damaged[number] and not file.is_bad {
      note = pipeline.notes.get(file.path) else panic("damage is only traced through notes")
      outlook = outlook_of(lineage, rebuild, number)
      damaged.push(AffectedResult { path: file.path, outlook, sent_to: note.sent_to })
    }
  }

  damaged.sorted_by(each => each.path[..])
}

fn outlook_of(lineage: Lineage, rebuild: Rebuild, number: Size) -> Outlook {
  proved require rebuild.is_right_for(lineage), lineage.is_damaged(number)
  claim rules.is_outlook_of(lineage, number, result)

  match rebuild.fates[number] {
    :rebuildable => :rebuilt
    :all_bad => :all_bad
    :intact => panic("a damaged result isn't intact")
    :lost => :lacks(gaps_of(lineage, rebuild, lineage.files[number]))
  }
}

fn gaps_of(lineage: Lineage, rebuild: Rebuild, file: File) -> List<Gap> {
  proved require rebuild.is_right_for(lineage)
  claim rules.are_gaps_of(lineage, file, result)

  lost = file.inputs.filter(input => {
    rebuild.fates[input] is :lost and not can_use(lineage, rebuild.is_damaged, input, file.stage)
  })

  Set.of(lost)
    .map(input => Gap { input: lineage.files[input].path, is_damaged: rebuild.is_damaged[input] })
}

fn remade_results(lineage: Lineage, rebuild: Rebuild) -> List<Text> {
  proved require rebuild.is_right_for(lineage)
  claim every path: Text {
    result.has(path) == rules.names_a_remade_result(lineage, path)
  }

  var remade = List<Text>()
  for number, file in lineage.files {
    if rebuild.is_rebuilt[number] and not rebuild.is_damaged[number] { remade.push(file.path) }
  }

  remade.sorted()
}

fn short_results(lineage: Lineage, rebuild: Rebuild) -> List<ShortResult> {
  proved require rebuild.is_right_for(lineage)
  claim rules.lists_whats_short(result, lineage)
  claim lineage.allow_gaps or result.is_empty()

  var short = List<ShortResult>()
  for number, file in lineage.files {
    invariant every earlier in 0..number {
      if is_short_of_data(lineage, earlier) {
        any listed in short {
          rules.gives_the_shortfall(lineage, lineage.files[earlier], listed)
        }
      }
    }

    invariant every listed in short {
      any earlier in 0..number {
        is_short_of_data(lineage, earlier)
          and rules.gives_the_shortfall(lineage, lineage.files[earlier], listed)
      }
    }

    if rebuild.is_short[number] { short.push(short_result(lineage, rebuild, file)) }
  }

  short.sorted_by(each => each.path[..])
}

fn short_result(lineage: Lineage, rebuild: Rebuild, file: File) -> ShortResult {
  proved require rebuild.is_right_for(lineage)
  claim rules.gives_the_shortfall(lineage, file, result)

  short_inputs = Set.of(file.inputs.filter(input => rebuild.is_short[input]))
  ShortResult {
    path: file.path,
    left_out: gaps_of(lineage, rebuild, file).map(gap => gap.input),
    short_inputs: short_inputs.map(input => lineage.files[input].path),
  }
}

fn needed_deliveries(pipeline: Pipeline, lineage: Lineage, rebuild: Rebuild) -> List<Delivery> {
  proved require lineage.files.all_distinct(file => file.path)
  proved require rebuild.is_right_for(lineage)
  claim every delivery in result { rules.is_right_delivery(pipeline, lineage, delivery) }
  claim rules.delivers_each_once(result)
  claim every stage: Size, input: Text {
    if rules.is_needed(lineage, stage, input) { rules.delivers(result, stage, input) }
  }

  deliveries = rebuild.requeues.map(
    requeue => Delivery.of(pipeline, lineage.files[requeue.file].path, requeue.stage)
  )

  prove every stage: Size, input: Text {
    if rules.is_needed(lineage, stage, input) { rules.delivers(deliveries, stage, input) }
  } by {
    prove every file: Size {
      if is_at_hand(lineage, file, stage)
          and is_asked_for(lineage, rebuild.is_rebuilt, Requeue { stage, file }) {
        rules.delivers(deliveries, stage, lineage.files[file].path)
      }
    }
  }

  in_delivery_order(deliveries)
}

fn queued_copies_of(pipeline: Pipeline, inputs: Set<Text>) -> List<Text> {
  claim every queued in pipeline.queued {
    if inputs.has(queued.input) {
      any entry in result { rules.is_entry_of(pipeline, queued, entry) }
    }
  }

  claim every entry in result {
    any queued in pipeline.queued {
      inputs.has(queued.input) and rules.is_entry_of(pipeline, queued, entry)
    }
  }

  pipeline.queued
    .filter(queued => inputs.has(queued.input))
    .map(queued => pipeline.layout.stages[queued.stage].queue_entry_of(queued.input))
    .sorted()
}

fn markers_of(pipeline: Pipeline, results: [Text]) -> List<Text> {
  claim every marker: Text {
    result.has(marker)
      == (pipeline.markers.has(marker)
        and any path in results { rules.is_marker_of(pipeline, path, marker) })
  }

  markers = results.map(path => {
    stage = pipeline.layout.maker_of(path) else panic("only a result has a marker")
    pipeline.layout.stages[stage].marker_of(path)
  })

  markers.filter(marker => pipeline.markers.has(marker)).sorted()
}

fn notes_of(pipeline: Pipeline, results: [Text]) -> List<Text> {
  claim every note: Text {
    result.has(note)
      == (pipeline.note_files.has(note) and any path in results { rules.is_note_of(path, note) })
  }

  results.map(path => layout.note_of(path)).filter(note => pipeline.note_files.has(note))
}
