// Plans a recall of bad counter files.
import ./bad_file_rules as rules
import ./fault { Fault }
import ./lineage_planner
import ./linking
import ./pipeline { Pipeline }
import ./plan { Plan }
import ./plan_rules
import ./rebuild { is_at_hand }

pub fn plan_for(pipeline: Pipeline, fault: Fault, is_rerun: Bool, allow_gaps: Bool) -> Plan {
  claim if linking.link(pipeline, fault, allow_gaps: allow_gaps) returns lineage {
    succeeds and plan_rules.is_right(result, pipeline, lineage)
  }

  claim if linking.link(pipeline, fault, allow_gaps: allow_gaps) returns lineage {
    succeeds and result.untraced == linking.find_untraced(pipeline, fault, lineage, is_rerun)
  }

  claim if succeeds { result.kind is :bad_files }
  claim if succeeds { identical(result.staged, pipeline.staged) }

  // The harms that must never happen, in terms of the folders and notes alone.
  claim if succeeds { rules.leaves_no_damage(result, pipeline, fault) }
  claim if succeeds { rules.withdraws_nothing_unrelated(result, pipeline, fault) }
  claim if succeeds { rules.requeues_nothing_bad(result, pipeline, fault) }
  claim if succeeds { rules.leaves_no_stale_marker(result, pipeline) }
  claim if succeeds { rules.trusts_no_result_without_a_note(result, pipeline) }
  claim if succeeds { rules.lacks_nothing_at_hand(result, pipeline, fault) }
  claim if succeeds { rules.counts_on_no_bad_copy(result, pipeline, fault) }
  claim if succeeds { plan_rules.leaves_nothing_out_silently(result, pipeline) }
  claim if succeeds { rules.leaves_out_nothing_at_hand(result, pipeline, fault) }
  claim if succeeds { allow_gaps or result.short.is_empty() }

  lineage = linking.link(pipeline, fault, allow_gaps: allow_gaps)
  plan = lineage_planner.plan_for(
    pipeline,
    lineage,
    linking.find_untraced(pipeline, fault, lineage, is_rerun),
  )
  prove every number, file in lineage.files {
    lineage.is_damaged(number)
      == (file.is_bad or any input in file.inputs { lineage.is_damaged(input) })
  }

  prove every number, file in lineage.files {
    lineage.is_damaged(number) == rules.is_recalled(plan, pipeline, fault, file.path)
  }

  prove every number, file in lineage.files {
    if plan_rules.is_damaged_result(lineage, number) {
      rules.has_a_recalled_input(plan, pipeline, fault, file.path)
    }
  }

  prove every file in lineage.files {
    every input in file.inputs {
      if rules.can_go_into(plan, pipeline, fault, lineage.files[input].path, file.path) {
        is_at_hand(lineage, input, file.stage)
      }
    }
  }

  proof lineage_planner.every_input_is_accounted_for(plan, pipeline, fault, lineage)
  plan
}
