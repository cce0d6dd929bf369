// Plans a run with corrections, once the results to redo have been chosen.
import ./correction_rules as rules
import ./fault { Fault }
import ./history { History }
import ./lineage { Lineage }
import ./lineage_planner
import ./linking { Untraced }
import ./pipeline { Pipeline, Queued }
import ./plan { AffectedResult, Corrections, Delivery, Gap, Plan, in_delivery_order }
import ./plan_rules
import ./rebuild { is_all_bad, is_at_hand, is_lost, is_to_rebuild }
import ./redo { Redo }
import ./unfinished { Unfinished }

pub fn plan_for(
  corrections: Map<Text, Text>,
  redo: Redo,
  history: History,
  unfinished: Unfinished,
  take untraced: List<Untraced>,
) -> Plan {
  proved require redo.is_feasible()
  claim if succeeds { rules.withdraws_just_whats_redone(result, redo) }
  claim if succeeds { rules.costs_no_result(result, redo) }
  claim if succeeds { rules.counts_on_nothing_redone(result, redo) }
  claim if succeeds { rules.delivers_nothing_twice(result, redo.pipeline) }
  claim if succeeds { rules.returns_whats_unmerged(result, redo.pipeline, history) }
  claim if succeeds {
    plan_rules.leaves_nothing_out_silently(result, redo.pipeline)
  }

  claim if succeeds { redo.allow_gaps or result.short.is_empty() }
  claim if succeeds { identical(result.staged, redo.pipeline.staged) }
  claim if succeeds { rules.names_whats_given_up(result, redo, unfinished) }
  claim if succeeds {
    result.kind is :corrections(parts)
      and identical(parts.sources, corrections)
      and result.untraced == untraced
  }

  pipeline = redo.pipeline
  var plan = plan_for_redo(redo, untraced)
  unmerged = history.unmerged(pipeline, Set.of(corrections.keys()))
  plan.deliveries = along_with(plan.deliveries, pipeline, unmerged.difference(pipeline.queued))
  plan.already_waiting =
    along_with(plan.already_waiting, pipeline, unmerged.intersection(pipeline.queued))
  requeued = Set.of(plan.deliveries.map(delivery => delivery.entry))
  unrebuildable = unrebuildable_results(redo)
  plan.kind = :corrections(Corrections {
    sources: corrections,
    kept: unrebuildable.filter(each => not unfinished.has_taken_out(pipeline, each.path)),
    given_up: unrebuildable.filter(each => unfinished.has_taken_out(pipeline, each.path)),
    put_back: unfinished.to_put_back(pipeline, redo.redone)
      .filter((place, _) => not requeued.has(place)),
  })

  plan
}

fn along_with(deliveries: [Delivery], pipeline: Pipeline, more: Set<Queued>) -> List<Delivery> {
  claim every delivery in deliveries { result.has(delivery) }
  claim every queued in more { plan_rules.delivers(result, queued.stage, queued.input) }
  claim every delivery in result {
    deliveries.has(delivery) or more.has(Queued { stage: delivery.stage, input: delivery.input })
  }

  claim if plan_rules.delivers_each_once(deliveries)
      and (every queued in more {
        not plan_rules.delivers(deliveries, queued.stage, queued.input)
      }) {
    plan_rules.delivers_each_once(result)
  }

  in_delivery_order(
    deliveries + more.map(queued => Delivery.of(pipeline, queued.input, queued.stage))
  )
}

fn plan_for_redo(redo: Redo, take untraced: List<Untraced>) -> Plan {
  proved require redo.is_feasible()
  claim if succeeds { rules.withdraws_just_whats_redone(result, redo) }
  claim if succeeds { rules.costs_no_result(result, redo) }
  claim if succeeds { rules.counts_on_nothing_redone(result, redo) }
  claim if succeeds { rules.delivers_nothing_twice(result, redo.pipeline) }
  claim if succeeds {
    plan_rules.leaves_nothing_out_silently(result, redo.pipeline)
  }

  claim if succeeds { redo.allow_gaps or result.short.is_empty() }
  claim if succeeds { identical(result.staged, redo.pipeline.staged) }
  claim if succeeds {
    every delivery in result.deliveries { redo.pipeline.lists(delivery.stage, delivery.input) }
  }

  claim if succeeds { result.untraced == untraced }

  lineage = linking.link(redo.pipeline, Fault {}, redo.redone, redo.allow_gaps)
  prove every file in lineage.files { not file.is_bad } by { unfold (Fault {}).covers(file.path) }
  prove every number, file in lineage.files {
    not lineage.has_bad_data(number)
      and not is_all_bad(lineage, number)
      and not (redo.can_be_made.has(file.path) and is_lost(lineage, number))
  } by {
    nothing_redone_is_lost(redo, lineage, number)
  }

  plan = lineage_planner.plan_for(redo.pipeline, lineage, untraced)
  prove every number in 0..lineage.files.size {
    if lineage.is_damaged(number) { is_to_rebuild(lineage, number) }
  }

  prove every number, file in lineage.files {
    plan_rules.will_be_made(plan, file.path) == is_to_rebuild(lineage, number)
  }

  prove every number, file in lineage.files {
    if is_to_rebuild(lineage, number) {
      every input in file.inputs {
        is_at_hand(lineage, input, file.stage)
          or is_to_rebuild(lineage, input)
          or redo.may_lack(file.path, lineage.files[input].path)
      }
    }
  } by {
    rebuild.every_input_has_a_fate(lineage, number)
    only_what_may_be_lacked_is_lost(redo, lineage, number)
  }

  prove every number, file in lineage.files {
    if is_to_rebuild(lineage, number) { rules.is_supplied(plan, redo, file.path) }
  }

  proof lineage_planner.every_input_is_accounted_for(plan, redo.pipeline, Fault {}, lineage)
  plan
}

proof fn nothing_redone_is_lost(redo: Redo, lineage: Lineage, number: Size) {
  require redo.is_feasible(), number < lineage.files.size, lineage.allow_gaps == redo.allow_gaps
  require every file in lineage.files {
    linking.is_true_to(redo.pipeline, Fault {}, lineage.files, file)
      and not file.is_bad
      and file.is_redone == redo.redone.has(file.path)
  }

  claim not lineage.has_bad_data(number) and not is_all_bad(lineage, number)
  claim not (redo.can_be_made.has(lineage.files[number].path) and is_lost(lineage, number))
  decreases number

  prove every input in lineage.files[number].inputs {
    not lineage.has_bad_data(input)
      and not is_all_bad(lineage, input)
      and not (redo.can_be_made.has(lineage.files[input].path) and is_lost(lineage, input))
  } by {
    nothing_redone_is_lost(redo, lineage, input)
  }
}

proof fn only_what_may_be_lacked_is_lost(redo: Redo, lineage: Lineage, number: Size) {
  require redo.is_feasible(), number < lineage.files.size
  require every at, file in lineage.files {
    linking.is_true_to(redo.pipeline, Fault {}, lineage.files, file)
      and lineage.is_damaged(at) == redo.redone.has(file.path)
      and not (redo.can_be_made.has(file.path) and is_lost(lineage, at))
  }

  claim if lineage.is_damaged(number) {
    every input in lineage.files[number].inputs {
      not is_lost(lineage, input)
        or is_at_hand(lineage, input, lineage.files[number].stage)
        or redo.may_lack(lineage.files[number].path, lineage.files[input].path)
    }
  }
}

fn unrebuildable_results(redo: Redo) -> List<AffectedResult> {
  results = redo.kept.map((path, lacked) => {
    gaps = lacked.map(input => Gap { input, is_damaged: redo.kept.has(input) })
    AffectedResult {
      path,
      outlook: :lacks(gaps),
      sent_to: redo.pipeline.notes.get(path)?.sent_to else [],
    }
  })

  results.sorted_by(each => each.path[..])
}
