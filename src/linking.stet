// Links a pipeline's files into a lineage by their notes, and finds those that can't be traced.
import graph
import ./fault { Fault }
import ./lineage { File, Lineage }
import ./pipeline { Pipeline }
import ./refusal { Refusal }

// Why there's no telling whether a file holds bad data.
pub table Doubt  | explanation: Str {
  no_note        | "it has no note"
  unclear_name   | "it mentions the node, but not in the standard form"
  stray_in_queue | "it isn't named after a counter file or a result"
}

pub data Untraced { path: Text, doubt: Doubt }

// The lineage has every counter file and result that's there, that has a note, or that a note or a
// queue mentions.
pub fn link(pipeline: Pipeline, fault: Fault) -> Lineage {
  paths = inputs_first(pipeline)
  var numbers = Map<Text, Size>(), files = List<File>()
  for number, path in paths {
    stage = pipeline.layout.maker_of(path)
    files.push(File {
      path,
      stage,
      inputs: inputs_of(pipeline, path).map(input => numbers[input]),
      is_present: pipeline.files.has(path),
      is_bad: stage is none and fault.judge(path) is :bad,
    })

    numbers[path] = number
  }

  Lineage { files }
}

fn inputs_of(pipeline: Pipeline, path: Str) -> [Text] {
  note = pipeline.notes.get(path) else return []
  note.inputs
}

fn inputs_first(pipeline: Pipeline) -> List<Text> {
  var paths = pipeline.files.keys() + pipeline.notes.keys()
  for queued in pipeline.queued {
    if pipeline.layout.can_be_input(queued.input) { paths.push(queued.input) }
  }

  var edges = List<(Text, Text)>()
  for path, note in pipeline.notes {
    for input in note.inputs { edges.push((path, input)) }
  }

  match take graph.dependency_order(paths, edges) {
    :sorted(sorted) => sorted
    :cycle(ring) => fail Refusal {
      reason: "the notes say that a result was made from itself: {ring.join(" <- ")} <- {ring[0]}",
    }
  }
}

pub fn find_untraced(pipeline: Pipeline, fault: Fault, lineage: Lineage) -> List<Untraced> {
  var untraced = List<Untraced>()
  for file in lineage.files {
    if file.stage is not none and not pipeline.notes.has(file.path) {
      untraced.push(Untraced { path: file.path, doubt: :no_note })
    } else if file.stage is none and fault.judge(file.path) is :unclear {
      untraced.push(Untraced { path: file.path, doubt: :unclear_name })
    }
  }

  for queued in pipeline.queued {
    if not pipeline.layout.can_be_input(queued.input) {
      path = pipeline.layout.stages[queued.stage].queue_entry_of(queued.input)
      untraced.push(Untraced { path, doubt: :stray_in_queue })
    }
  }

  untraced.sorted_by(each => each.path[..])
}
