// The harms that a plan for bad files must never do, for claims to use. These go by the folders and
// notes, and don't mention the lineage, so a mistake in it can't hide from them.
import ./fault { Fault }
import ./linking { Untraced }
import ./pipeline { Pipeline, Queued }
import ./plan { Plan }
import ./plan_rules { is_marker_of }

pub spec fn is_faulty(pipeline: Pipeline, fault: Fault, path: Str) -> Bool {
  pipeline.layout.maker_of(path) is none and fault.covers(path)
}

pub spec fn is_recalled(plan: Plan, pipeline: Pipeline, fault: Fault, path: Str) -> Bool {
  is_faulty(pipeline, fault, path) or any listed in plan.affected { listed.path == path }
}

// Whatever was made from a recalled file is recalled too, and nothing that's recalled stays.
pub spec fn leaves_no_damage(plan: Plan, pipeline: Pipeline, fault: Fault) -> Bool {
  (every path, note in pipeline.notes {
    every input in note.inputs {
      if is_recalled(plan, pipeline, fault, input) { is_recalled(plan, pipeline, fault, path) }
    }
  })
    and every path in pipeline.files {
      if is_recalled(plan, pipeline, fault, path) {
        plan.results.has(path) or plan.counter_files.has(path)
      }
    }
}

pub spec fn has_a_recalled_input(plan: Plan, pipeline: Pipeline, fault: Fault, path: Str) -> Bool {
  pipeline.notes.get(path) is some(note)
    and any input in note.inputs { is_recalled(plan, pipeline, fault, input) }
}

pub spec fn withdraws_nothing_unrelated(plan: Plan, pipeline: Pipeline, fault: Fault) -> Bool {
  (every path in plan.counter_files { is_faulty(pipeline, fault, path) })
    and (every path in plan.results {
      any listed in plan.affected { listed.path == path }
    })
    and every listed in plan.affected { has_a_recalled_input(plan, pipeline, fault, listed.path) }
}

pub spec fn requeues_nothing_bad(plan: Plan, pipeline: Pipeline, fault: Fault) -> Bool {
  every delivery in plan.deliveries {
    pipeline.can_copy(delivery.input) and not is_recalled(plan, pipeline, fault, delivery.input)
  }
}

pub spec fn leaves_no_stale_marker(plan: Plan, pipeline: Pipeline) -> Bool {
  every path in plan.results {
    every marker in pipeline.markers {
      if is_marker_of(pipeline, path, marker) { plan.markers.has(marker) }
    }
  }
}

pub spec fn trusts_no_result_without_a_note(plan: Plan, pipeline: Pipeline) -> Bool {
  every path in pipeline.files {
    if pipeline.layout.maker_of(path) is not none and not pipeline.notes.has(path) {
      plan.untraced.has(Untraced { path, doubt: :no_note })
    }
  }
}

// Whether `input` is healthy, and can be copied or is in the queue of the stage that makes `path`.
pub spec fn can_go_into(
  plan: Plan,
  pipeline: Pipeline,
  fault: Fault,
  input: Text,
  path: Str,
) -> Bool {
  not is_recalled(plan, pipeline, fault, input)
    and (pipeline.can_copy(input)
      or (pipeline.layout.maker_of(path) is some(stage)
        and pipeline.queued.has(Queued { stage, input })))
}

pub spec fn lacks_nothing_at_hand(plan: Plan, pipeline: Pipeline, fault: Fault) -> Bool {
  every listed in plan.affected {
    if listed.outlook is :lacks(gaps) {
      every gap in gaps {
        not can_go_into(plan, pipeline, fault, gap.input, listed.path)
      }
    }
  }
}

pub spec fn counts_on_no_bad_copy(plan: Plan, pipeline: Pipeline, fault: Fault) -> Bool {
  every delivery in plan.already_waiting {
    pipeline.queued.has(Queued { stage: delivery.stage, input: delivery.input })
      and not is_recalled(plan, pipeline, fault, delivery.input)
  }
}

pub spec fn leaves_out_nothing_at_hand(plan: Plan, pipeline: Pipeline, fault: Fault) -> Bool {
  every listed in plan.short {
    every input in listed.left_out { not can_go_into(plan, pipeline, fault, input, listed.path) }
  }
}
