// Links a pipeline's files into a lineage by their notes, and finds those that can't be traced.
import graph
import ./fault { Fault, Verdict, stem_of, uncompressed }
import ./lineage { File, Lineage }
import ./pipeline { Pipeline, Queued }
import ./refusal { Refusal }

// Why there's no telling whether a file holds bad data.
pub table Doubt  | explanation: Str {
  no_note        | "it has no note"
  unclear_name   | "it mentions the node, but its name doesn't settle whether it's bad"
  unattributed   | "it may hold the node's counters"
  stray_in_queue | "it isn't named after a counter file or a result"
  maybe_renamed  | "no note or queue mentions it, so it may have been renamed"
}

pub data Untraced { path: Text, doubt: Doubt }

pub table doubt_of(verdict: Verdict) -> Doubt? {
  :healthy or :bad => none
  :unclear         => :unclear_name
  :unattributed    => :unattributed
}

claim every verdict: Verdict { (doubt_of(verdict) is none) == (verdict is :healthy | :bad) }

pub spec fn has_path(files: [File], path: Str) -> Bool {
  any file in files { file.path == path }
}

// Whether `file` is as the folders and the fault say, and has just the inputs that its note gives.
pub spec fn is_true_to(pipeline: Pipeline, fault: Fault, files: [File], file: File) -> Bool {
  file.stage == pipeline.layout.maker_of(file.path)
    and file.is_present == pipeline.can_copy(file.path)
    and are_last_holders(pipeline, file.path, file.survives_for)
    and file.is_bad == (file.stage is none and fault.covers(file.path))
    and match pipeline.notes.get(file.path) {
      some(note) => are_numbers_of(files, file.inputs, note.inputs)
      none => file.inputs.size == 0
    }
}

// Whether these are just the stages whose queues hold a file that's gone from its own folder.
pub spec fn are_last_holders(pipeline: Pipeline, path: Text, stages: [Size]) -> Bool {
  every stage: Size {
    stages.has(stage)
      == (stage < pipeline.layout.stages.size
        and not pipeline.files.has(path)
        and pipeline.queued.has(Queued { stage, input: path }))
  }
}

pub spec fn are_numbers_of(files: [File], numbers: [Size], paths: [Text]) -> Bool {
  numbers.size == paths.size
    and every at, number in numbers { number < files.size and files[number].path == paths[at] }
}

// The lineage has every counter file and result that's there, that has a note, or that a note or a
// queue mentions.
pub fn link(
  pipeline: Pipeline,
  fault: Fault,
  redone: Set<Text> = Set(),
  allow_gaps: Bool = false,
) -> Lineage {
  claim if succeeds {
    every file in result.files { is_true_to(pipeline, fault, result.files, file) }
  }

  claim if succeeds {
    every file in result.files { file.is_redone == redone.has(file.path) }
  }

  claim if succeeds { result.allow_gaps == allow_gaps }

  // Nothing is known about the order that the graph library returns, so these rest on checks below.
  claim if succeeds { result.files.all_distinct(file => file.path) }
  claim if succeeds {
    (every path in pipeline.files { has_path(result.files, path) })
      and (every path, _ in pipeline.notes { has_path(result.files, path) })
      and every queued in pipeline.queued {
        if pipeline.layout.can_be_input(queued.input) { has_path(result.files, queued.input) }
      }
  }

  paths = inputs_first(pipeline)
  var numbers = Map<Text, Size>(), files = List<File>()
  for number, path in paths {
    invariant files.size == number
    invariant every known, at in numbers { at < files.size and files[at].path == known }
    invariant every at, file in files { numbers.get(file.path) == at }
    invariant every file in files { is_true_to(pipeline, fault, files, file) }

    if numbers.has(path) { panic("the order has each path once") }
    stage = pipeline.layout.maker_of(path)
    files.push(File {
      path,
      stage,
      inputs: pipeline.inputs_of(path).map(input => numbers[input]),
      is_present: pipeline.can_copy(path),
      is_bad: stage is none and fault.judge(path) is :bad,
      is_redone: redone.has(path),
      survives_for: last_holders(pipeline, path),
    })

    numbers[path] = number
  }

  if not numbers_everything(pipeline, numbers) { panic("the order leaves out no path") }
  Lineage { files, allow_gaps }
}

fn numbers_everything(pipeline: Pipeline, numbers: Map<Text, Size>) -> Bool {
  pipeline.files.all(path => numbers.has(path))
    and pipeline.notes.all((path, _) => numbers.has(path))
    and pipeline.queued.all(
      queued => numbers.has(queued.input) or not pipeline.layout.can_be_input(queued.input)
    )
}

fn last_holders(pipeline: Pipeline, path: Text) -> List<Size> {
  claim are_last_holders(pipeline, path, result)

  if pipeline.files.has(path) { return [] }
  var stages = List<Size>()
  for stage, _ in pipeline.layout.stages {
    if pipeline.queued.has(Queued { stage, input: path }) { stages.push(stage) }
  }

  stages
}

fn inputs_first(pipeline: Pipeline) -> List<Text> {
  var paths = pipeline.files.keys() + pipeline.notes.keys()
  for queued in pipeline.queued {
    if pipeline.layout.can_be_input(queued.input) { paths.push(queued.input) }
  }

  var edges = List<(Text, Text)>()
  for path, note in pipeline.notes {
    for input in note.inputs { edges.push((path, input)) }
  }

  in_order(paths, edges)
}

// Each edge goes from a result to one of its inputs, which is put before it.
pub fn in_order(paths: [Text], edges: [(Text, Text)]) -> List<Text> {
  match take graph.dependency_order(paths, edges) {
    :sorted(sorted) => sorted
    :cycle(ring) => fail Refusal {
      reason: "the notes say that a result was made from itself: {ring.join(" <- ")} <- {ring[0]}",
    }
  }
}

// `is_rerun` is set when the latest recall is being finished or repeated. That recall may have
// taken away the very notes and queue entries that mentioned its FILEs.
pub fn find_untraced(
  pipeline: Pipeline,
  fault: Fault,
  lineage: Lineage,
  is_rerun: Bool,
) -> List<Untraced> {
  // Whatever could hide damage is listed.
  claim every file in lineage.files {
    if file.stage is not none and not pipeline.notes.has(file.path) {
      result.has(Untraced { path: file.path, doubt: :no_note })
    }
  }

  claim every file in lineage.files {
    if file.stage is none and doubt_of(fault.judge(file.path)) is some(doubt) {
      result.has(Untraced { path: file.path, doubt })
    }
  }

  claim every queued in pipeline.queued {
    if not pipeline.layout.can_be_input(queued.input) {
      any each in result {
        each.doubt is :stray_in_queue and each.path.ends_with(queued.input)
      }
    }
  }

  claim every path in fault.files {
    if not is_rerun and not is_mentioned(pipeline, stem_of(path)) {
      result.has(Untraced { path, doubt: :maybe_renamed })
    }
  }

  renamed = if is_rerun { [] } else { unmentioned(pipeline, fault.files.keys()) }
  var untraced = renamed.map(path => Untraced { path, doubt: :maybe_renamed })
  for at, file in lineage.files {
    invariant every earlier in lineage.files[..at] {
      if earlier.stage is none and doubt_of(fault.judge(earlier.path)) is some(doubt) {
        untraced.has(Untraced { path: earlier.path, doubt })
      }
    }

    if file.stage is not none and not pipeline.notes.has(file.path) {
      untraced.push(Untraced { path: file.path, doubt: :no_note })
    } else if file.stage is none and doubt_of(fault.judge(file.path)) is some(doubt) {
      untraced.push(Untraced { path: file.path, doubt })
    }
  }

  for queued in pipeline.queued {
    if not pipeline.layout.can_be_input(queued.input) {
      path = pipeline.layout.stages[queued.stage].queue_entry_of(queued.input)
      untraced.push(Untraced { path, doubt: :stray_in_queue })
    }
  }

  untraced.sorted_by(each => each.path[..])
}

pub spec fn has_stem(paths: [Text], stem: Str) -> Bool {
  any path in paths { stem_of(path) == stem }
}

// Whether a note lists, or a queue holds, a file with this stem.
pub spec fn is_mentioned(pipeline: Pipeline, stem: Str) -> Bool {
  (any _, note in pipeline.notes { has_stem(note.inputs, stem) })
    or any queued in pipeline.queued { stem_of(queued.input) == stem }
}

fn unmentioned(pipeline: Pipeline, paths: [Text]) -> List<Text> {
  claim every path: Text {
    result.has(path) == (paths.has(path) and not is_mentioned(pipeline, stem_of(path)))
  }

  stems = paths.map(path => "{uncompressed(path)}")
  var unseen = Set.of(stems)
  for _, note in pipeline.notes {
    invariant every stem: Text {
      unseen.has(stem)
        == (stems.has(stem) and every path, each in pipeline.notes {
          _rest.has(path) or not has_stem(each.inputs, stem)
        })
    }

    cross_off(edit unseen, note.inputs)
  }

  cross_off(edit unseen, pipeline.queued.map(queued => queued.input))
  paths.filter(path => unseen.has(uncompressed(path)))
}

fn cross_off(edit stems: Set<Text>, paths: [Text]) {
  claim every stem: Text {
    stems.has(stem) == ((old stems).has(stem) and not has_stem(paths, stem))
  }

  for path in paths { _ = stems.swap_remove(uncompressed(path)) }
}
