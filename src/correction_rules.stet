// The harms that a plan for corrections must never do, for claims to use. These go by the folders
// and notes, and don't mention the lineage, so a mistake in it can't hide from them.
import ./history { History }
import ./pipeline { Pipeline, Queued }
import ./plan { Plan }
import ./plan_rules { delivers, delivers_each_once, will_be_made }
import ./redo { Redo }
import ./unfinished { Unfinished }

// A run with corrections withdraws the redone results, and no other result or counter file.
pub spec fn withdraws_just_whats_redone(plan: Plan, redo: Redo) -> Bool {
  (every path in plan.results { redo.redone.has(path) })
    and (every path in redo.redone {
      if redo.pipeline.files.has(path) { plan.results.has(path) }
    })
    and every path: Text { not plan.counter_files.has(path) }
}

// Whether each input in a result's note is requeued or waiting for its stage, or will be made too,
// apart from those that it may lack.
pub spec fn is_supplied(plan: Plan, redo: Redo, path: Text) -> Bool {
  if redo.pipeline.layout.maker_of(path) is some(stage)
      and redo.pipeline.notes.get(path) is some(note) {
    every input in note.inputs {
      delivers(plan.deliveries, stage, input)
        or delivers(plan.already_waiting, stage, input)
        or will_be_made(plan, input)
        or redo.may_lack(path, input)
    }
  }
}

pub spec fn costs_no_result(plan: Plan, redo: Redo) -> Bool {
  (every path in plan.results { will_be_made(plan, path) }) and every path: Text {
    if will_be_made(plan, path) { is_supplied(plan, redo, path) }
  }
}

// A result that an interrupted run took out, and that can't be rebuilt any more, is listed.
pub spec fn names_whats_given_up(plan: Plan, redo: Redo, unfinished: Unfinished) -> Bool {
  every path, _ in redo.kept {
    if unfinished.has_taken_out(redo.pipeline, path) {
      plan.kind is :corrections(corrections) and any listed in corrections.given_up {
        listed.path == path and listed.outlook is not :rebuilt
      }
    }
  }
}

pub spec fn delivers_nothing_twice(plan: Plan, pipeline: Pipeline) -> Bool {
  delivers_each_once(plan.deliveries) and every delivery in plan.deliveries {
    not pipeline.queued.has(Queued { stage: delivery.stage, input: delivery.input })
  }
}

// A correction goes back to each queue that it was pulled from, unless that stage has merged it.
pub spec fn returns_whats_unmerged(plan: Plan, pipeline: Pipeline, history: History) -> Bool {
  every queued in history.pulled {
    if plan.kind is :corrections(corrections)
        and corrections.sources.has(queued.input)
        and not pipeline.lists(queued.stage, queued.input)
        and not history.lists(pipeline.layout, queued.stage, queued.input) {
      delivers(plan.deliveries, queued.stage, queued.input) or pipeline.queued.has(queued)
    }
  }
}

// An input that's copied is there, one that's counted as waiting is, and neither is withdrawn.
pub spec fn counts_on_nothing_redone(plan: Plan, redo: Redo) -> Bool {
  (every delivery in plan.deliveries {
    if redo.pipeline.lists(delivery.stage, delivery.input) {
      redo.pipeline.can_copy(delivery.input) and not redo.redone.has(delivery.input)
    }
  })
    and every delivery in plan.already_waiting {
      if redo.pipeline.lists(delivery.stage, delivery.input) {
        redo.pipeline.queued.has(Queued { stage: delivery.stage, input: delivery.input })
          and not redo.redone.has(delivery.input)
      }
    }
}
