// The results that recalls have withdrawn, and that the pipeline hasn't made again. Their notes
// left with them, so each recall hands those on to the next.
import json { Json }
import ./pipeline { Note, Pipeline }
import ./plan { Plan }

pub data Outstanding {
  notes: Map<Text, Note> = Map(),   // with just the inputs that a rebuild would use
  still_listed: Set<Text> = Set(),  // those that a result that couldn't be redone was made from
}

pub Outstanding is Json { is_saved = true }

// What will be outstanding once the plan has been carried out.
pub fn Outstanding.after(plan: Plan, pipeline: Pipeline) -> Outstanding {
  affected = Set.of(plan.affected.map(each => each.path))
  all_bad = Set.of(
    plan.bad_files + plan.affected.filter(each => each.outlook is :all_bad).map(each => each.path)
  )

  var notes = Map<Text, Note>()
  for path, note in pipeline.notes {
    keeps_its_note = pipeline.has_note_file(path) and not affected.has(path)
    if keeps_its_note or all_bad.has(path) { continue }
    notes[path] = Note { ..note, inputs: note.inputs.filter(input => not all_bad.has(input)) }
  }

  for path, left_out in plan.left_out() {
    notes[path].inputs.retain(input => not left_out.has(input))
  }

  // A note that's about to be withdrawn counts too, since it's still there if the recall is cut
  // short. The journal only makes up for that if the input is being withdrawn with it.
  var still_listed = Set<Text>()
  for path, note in pipeline.notes {
    if not pipeline.has_note_file(path) { continue }
    still_listed.extend(
      note.inputs.filter(
        input => notes.has(input) and not (affected.has(path) and affected.has(input))
      )
    )
  }

  Outstanding { notes, still_listed }
}

// Adds these results to the pipeline, as ones that are gone. One that its folders mention again is
// left as they have it: it's either been rebuilt, or it may be the damaged version and is in doubt.
pub fn Outstanding.add_to(self, edit pipeline: Pipeline) {
  mentioned = @mentioned_results(pipeline)
  for path, note in @notes {
    if mentioned.has(path) or pipeline.layout.maker_of(path) is none { continue }
    pipeline.notes[path] = note

    // An input that has since been deleted along with its note is gone for good, and hides nothing.
    for input in note.inputs {
      if pipeline.layout.maker_of(input) is not none and not mentioned.has(input) {
        pipeline.mark_note_as_lost(input)
      }
    }
  }
}

// The results that are there, have a note, are newly listed in one or are waiting in a queue.
fn Outstanding.mentioned_results(self, pipeline: Pipeline) -> Set<Text> {
  var results = pipeline.files.filter(path => not pipeline.layout.is_counter(path))
  for queued in pipeline.queued { _ = results.add(queued.input) }
  for path, note in pipeline.notes {
    _ = results.add(path)
    results.extend(
      note.inputs.filter(
        input => not pipeline.layout.is_counter(input) and not @still_listed.has(input)
      )
    )
  }

  results
}
