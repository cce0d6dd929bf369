// What makes either kind of plan right for its lineage, for claims to use. None of this is built.
// bad_file_rules and correction_rules have the harms that each kind must never do.
import ./lineage { File, Lineage }
import ./pipeline { Pipeline, Queued }
import ./plan { AffectedResult, Delivery, Gap, Outlook, Plan, ShortResult }
import ./rebuild { is_all_bad, is_at_hand, is_lost, is_short_of_data, is_to_rebuild }

pub spec fn is_right(plan: Plan, pipeline: Pipeline, lineage: Lineage) -> Bool {
  withdraws_just_the_damage(plan, pipeline, lineage)
    and requeues_just_whats_needed(plan, pipeline, lineage)
    and lists_whats_waiting(plan, pipeline, lineage)
    and lists_the_damage(plan.affected, pipeline, lineage)
    and lists_whats_short(plan.short, lineage)
    and withdraws_the_bad_files(plan, pipeline, lineage)
    and withdraws_their_notes(plan, pipeline, lineage)
    and pulls_the_damaged_copies(plan, pipeline, lineage)
    and clears_just_their_markers(plan, pipeline, lineage)
}

pub spec fn is_damaged_result(lineage: Lineage, number: Int) -> Bool {
  lineage.is_damaged(number) and not lineage.files[number].is_bad
}

pub spec fn names_a_damaged_result(lineage: Lineage, path: Str) -> Bool {
  any number, file in lineage.files {
    file.path == path and lineage.is_damaged(number) and not file.is_bad
  }
}

// Every result that descends from a bad file is withdrawn, and no other.
pub spec fn withdraws_just_the_damage(plan: Plan, pipeline: Pipeline, lineage: Lineage) -> Bool {
  (every number, file in lineage.files {
    if lineage.is_damaged(number) and not file.is_bad and pipeline.files.has(file.path) {
      plan.results.has(file.path)
    }
  }) and every path in plan.results { names_a_damaged_result(lineage, path) }
}

// Whether `input` is at hand for that stage, which has to rebuild something from it.
pub spec fn is_needed(lineage: Lineage, stage: Int, input: Str) -> Bool {
  any number, file in lineage.files {
    is_to_rebuild(lineage, number) and file.stage == stage and any each in file.inputs {
      is_at_hand(lineage, each, file.stage) and lineage.files[each].path == input
    }
  }
}

// Whether it's a needed input, on its way to the queue of the stage that needs it.
pub spec fn is_right_delivery(pipeline: Pipeline, lineage: Lineage, delivery: Delivery) -> Bool {
  is_needed(lineage, delivery.stage, delivery.input)
    and pipeline.layout.stages.get(delivery.stage) is some(stage)
    and delivery.entry == "{stage.queue}/{delivery.input}"
}

pub spec fn delivers(deliveries: [Delivery], stage: Int, input: Str) -> Bool {
  any delivery in deliveries { delivery.stage == stage and delivery.input == input }
}

pub spec fn delivers_each_once(deliveries: [Delivery]) -> Bool {
  deliveries.all_distinct(delivery => (delivery.stage, delivery.input))
}

// A stage gets each input that it needs once, unless a copy is already waiting, and nothing else.
pub spec fn requeues_just_whats_needed(plan: Plan, pipeline: Pipeline, lineage: Lineage) -> Bool {
  (every delivery in plan.deliveries {
    is_right_delivery(pipeline, lineage, delivery)
      and not pipeline.queued.has(Queued { stage: delivery.stage, input: delivery.input })
  })
    and delivers_each_once(plan.deliveries)
    and every stage: Size, input: Text {
      if is_needed(lineage, stage, input) {
        delivers(plan.deliveries, stage, input) or pipeline.queued.has(Queued { stage, input })
      }
    }
}

// Just the needed inputs that are in their stages' queues are listed as waiting.
pub spec fn lists_whats_waiting(plan: Plan, pipeline: Pipeline, lineage: Lineage) -> Bool {
  (every delivery in plan.already_waiting {
    is_right_delivery(pipeline, lineage, delivery)
      and pipeline.queued.has(Queued { stage: delivery.stage, input: delivery.input })
  })
    and every queued in pipeline.queued {
      if is_needed(lineage, queued.stage, queued.input) {
        delivers(plan.already_waiting, queued.stage, queued.input)
      }
    }
}

// Whether the gaps are just the file's inputs that can't be had.
pub spec fn are_gaps_of(lineage: Lineage, file: File, gaps: [Gap]) -> Bool {
  (every gap in gaps {
    any input in file.inputs {
      is_lost(lineage, input)
        and not is_at_hand(lineage, input, file.stage)
        and gap.input == lineage.files[input].path
        and gap.is_damaged == lineage.is_damaged(input)
    }
  })
    and every input in file.inputs {
      if is_lost(lineage, input) and not is_at_hand(lineage, input, file.stage) {
        any gap in gaps { gap.input == lineage.files[input].path }
      }
    }
}

pub spec fn is_outlook_of(lineage: Lineage, number: Int, outlook: Outlook) -> Bool {
  0 <= number < lineage.files.size
    and (outlook is :rebuilt) == is_to_rebuild(lineage, number)
    and match outlook {
      :rebuilt => true
      :all_bad => is_all_bad(lineage, number)
      :lacks(gaps) => is_lost(lineage, number) and are_gaps_of(lineage, lineage.files[number], gaps)
    }
}

// Whether `listed` gives that file's name, whether it will be rebuilt, and where it was sent.
pub spec fn describes(
  pipeline: Pipeline,
  lineage: Lineage,
  number: Int,
  listed: AffectedResult,
) -> Bool {
  is_damaged_result(lineage, number)
    and listed.path == lineage.files[number].path
    and is_outlook_of(lineage, number, listed.outlook)
    and pipeline.notes.get(listed.path) is some(note)
    and listed.sent_to == note.sent_to
}

// Every damaged result is listed truly, even if it's gone, and nothing else is.
pub spec fn lists_the_damage(
  damaged: [AffectedResult],
  pipeline: Pipeline,
  lineage: Lineage,
) -> Bool {
  (every number in 0..lineage.files.size {
    if is_damaged_result(lineage, number) {
      any listed in damaged { describes(pipeline, lineage, number, listed) }
    }
  })
    and every listed in damaged {
      any number in 0..lineage.files.size { describes(pipeline, lineage, number, listed) }
    }
}

// Whether `listed` gives a result's name, and just its inputs that are left out or are short.
pub spec fn gives_the_shortfall(lineage: Lineage, file: File, listed: ShortResult) -> Bool {
  listed.path == file.path
    and (every path: Text {
      listed.left_out.has(path) == any input in file.inputs {
        lineage.files[input].path == path
          and is_lost(lineage, input)
          and not is_at_hand(lineage, input, file.stage)
      }
    })
    and every path: Text {
      listed.short_inputs.has(path) == any input in file.inputs {
        lineage.files[input].path == path and is_short_of_data(lineage, input)
      }
    }
}

// Every result that's short of data is listed truly, and nothing else is.
pub spec fn lists_whats_short(short: [ShortResult], lineage: Lineage) -> Bool {
  (every number, file in lineage.files {
    if is_short_of_data(lineage, number) {
      any listed in short { gives_the_shortfall(lineage, file, listed) }
    }
  })
    and every listed in short {
      any number, file in lineage.files {
        is_short_of_data(lineage, number) and gives_the_shortfall(lineage, file, listed)
      }
    }
}

pub spec fn names_a_bad_file(lineage: Lineage, path: Str) -> Bool {
  any file in lineage.files { file.path == path and file.is_bad }
}

// The bad files are all listed, and those that are still there are withdrawn.
pub spec fn withdraws_the_bad_files(plan: Plan, pipeline: Pipeline, lineage: Lineage) -> Bool {
  every path: Text {
    plan.bad_files.has(path) == names_a_bad_file(lineage, path)
      and plan.counter_files.has(path)
        == (names_a_bad_file(lineage, path) and pipeline.files.has(path))
  }
}

pub spec fn is_note_of(result_path: Str, note: Str) -> Bool { note == "{result_path}.note.json" }

// The notes of the damaged results are withdrawn, and no others.
pub spec fn withdraws_their_notes(plan: Plan, pipeline: Pipeline, lineage: Lineage) -> Bool {
  every note: Text {
    plan.notes.has(note)
      == (pipeline.note_files.has(note) and any path: Text {
        names_a_damaged_result(lineage, path) and is_note_of(path, note)
      })
  }
}

pub spec fn is_entry_of(pipeline: Pipeline, queued: Queued, entry: Str) -> Bool {
  pipeline.layout.stages.get(queued.stage) is some(stage)
    and entry == "{stage.queue}/{queued.input}"
}

pub spec fn names_a_damaged_file(lineage: Lineage, path: Str) -> Bool {
  any number, file in lineage.files { file.path == path and lineage.is_damaged(number) }
}

// Every waiting copy of a bad file or a damaged result is pulled, and no other.
pub spec fn pulls_the_damaged_copies(plan: Plan, pipeline: Pipeline, lineage: Lineage) -> Bool {
  (every queued in pipeline.queued {
    if names_a_damaged_file(lineage, queued.input) {
      any entry in plan.queued_copies { is_entry_of(pipeline, queued, entry) }
    }
  })
    and every entry in plan.queued_copies {
      any queued in pipeline.queued {
        names_a_damaged_file(lineage, queued.input) and is_entry_of(pipeline, queued, entry)
      }
    }
}

// Whether it's a healthy result that's gone, and that has to be made again.
pub spec fn names_a_remade_result(lineage: Lineage, path: Str) -> Bool {
  any number, file in lineage.files {
    file.path == path and is_to_rebuild(lineage, number) and not lineage.is_damaged(number)
  }
}

pub spec fn is_marker_of(pipeline: Pipeline, result_path: Str, marker: Str) -> Bool {
  pipeline.layout.maker_of(result_path) is some(number)
    and pipeline.layout.stages.get(number) is some(stage)
    and result_path.strip_prefix(stage.results) is some(below)
    and marker == "{stage.markers}{below}.done"
}

// A marker is cleared just if its result is damaged or has to be made again.
pub spec fn clears_just_their_markers(plan: Plan, pipeline: Pipeline, lineage: Lineage) -> Bool {
  (every path: Text {
    plan.remade.has(path) == names_a_remade_result(lineage, path)
  })
    and every marker: Text {
      plan.markers.has(marker)
        == (pipeline.markers.has(marker) and any path: Text {
          (names_a_damaged_result(lineage, path) or names_a_remade_result(lineage, path))
            and is_marker_of(pipeline, path, marker)
        })
    }
}

// The rest build up the one harm that's ruled out for both kinds of plan, which is to leave an
// input out silently. They don't mention the lineage, so a mistake in it can't hide from them.

pub spec fn will_be_made(plan: Plan, path: Text) -> Bool {
  plan.remade.has(path)
    or any listed in plan.affected { listed.path == path and listed.outlook is :rebuilt }
}

pub spec fn lists_as_all_bad(plan: Plan, path: Text) -> Bool {
  plan.bad_files.has(path)
    or any listed in plan.affected { listed.path == path and listed.outlook is :all_bad }
}

pub spec fn lists_as_left_out(plan: Plan, input: Text, path: Str) -> Bool {
  any listed in plan.short { listed.path == path and listed.left_out.has(input) }
}

// Whether an input goes into a rebuilt result, is nothing but bad data, or is listed as left out.
pub spec fn accounts_for(plan: Plan, stage: Size, input: Text, path: Str) -> Bool {
  delivers(plan.deliveries, stage, input)
    or delivers(plan.already_waiting, stage, input)
    or will_be_made(plan, input)
    or lists_as_all_bad(plan, input)
    or lists_as_left_out(plan, input, path)
}

pub spec fn leaves_nothing_out_silently(plan: Plan, pipeline: Pipeline) -> Bool {
  every path, note in pipeline.notes {
    if will_be_made(plan, path) and pipeline.layout.maker_of(path) is some(stage) {
      every input in note.inputs { accounts_for(plan, stage, input, path) }
    }
  }
}
