import ./history { WithdrawnNotes }
import ./layout { Layout, PlainPath, Stage }
import ./refusal { Refusal }

data Scene { pipeline: Pipeline, history: History }

// Recall 1 found raw/a and raw/c bad. It gave hour/g up, and left hour/h and day/d to be rebuilt.
fn recalled() -> Scene {
  stages = ["hour", "day"].map(name => Stage {
    name,
    queue: "q/{name}",
    results: name,
    markers: "ok/{name}",
  })

  var scene = Scene {
    pipeline: Pipeline { layout: Layout { counters: "raw", stages }, files: Set.of(["raw/b"]) },
    history: History { last_all_bad: Map.of_pairs([("raw/a", 1), ("raw/c", 1), ("hour/g", 1)]) },
  }

  scene.withdraw("hour/h", Note { inputs: ["raw/a", "raw/b"] })
  scene.withdraw("hour/g", Note { inputs: ["raw/c"] })
  scene.withdraw("day/d", Note { inputs: ["hour/h", "hour/g"], sent_to: ["noc", "tax"] })
  scene.pipeline.notes["hour/h"] = Note { inputs: ["raw/b"] }
  scene.pipeline.notes["day/d"] = Note { inputs: ["hour/h"], sent_to: ["noc", "tax"] }
  scene
}

fn Scene.withdraw(edit self, path: Str, note: Note) {
  @history.notes[path] = WithdrawnNotes { merged: note, last: note, last_recall: 1 }
}

fn Scene.make(edit self, path: Str, inputs: List<PlainPath>, sent_to: List<Text> = []) {
  _ = @pipeline.files.add(path)
  _ = @pipeline.note_files.add(layout.note_of(path))
  @pipeline.notes[path] = Note { inputs, sent_to }
}

fn Scene.correct(self, path: Text) -> Redo { Redo.of(@pipeline, @history, Unfinished {}, [path]) }

// Each redone result, with its new inputs.
fn Redo.summary(self) -> List<Text> {
  @redone.map(path => "{path}: {@pipeline.inputs_of(path).join(" ")}")
}

test "a correction joins the healthy inputs, and what's still bad stays out" {
  expect recalled().correct("raw/a").summary() == ["hour/h: raw/b raw/a", "day/d: hour/h"]
}

test "a result that was given up is redone, and joins the result that was rebuilt without it" {
  var scene = recalled()
  scene.make("hour/h", ["raw/b"])
  scene.make("day/d", ["hour/h"], sent_to: ["billing", "noc"])
  redo = scene.correct("raw/c")
  expect redo.summary() == ["hour/g: raw/c", "day/d: hour/h hour/g"]
  expect redo.pipeline.notes["day/d"].sent_to == ["billing", "noc"]
}

test "a healthy input that the present note has dropped isn't brought back" {
  var scene = recalled()
  scene.make("hour/h", [])
  expect scene.correct("raw/a").summary() == ["hour/h: raw/a", "day/d: hour/h"]
}

test "a result that can't be rebuilt is kept, and nothing is redone on its account" {
  var scene = recalled()
  scene.make("hour/h", ["raw/b", "raw/late"])
  _ = scene.pipeline.queued.add(Queued { stage: 1, input: "raw/late" })
  redo = scene.correct("raw/a")
  expect redo.redone.is_empty() and redo.pipeline.notes == scene.pipeline.notes
  expect redo.kept.keys() == ["hour/h"] and redo.kept["hour/h"] == ["raw/late"]

  _ = scene.pipeline.queued.add(Queued { stage: 0, input: "raw/late" })
  expect scene.correct("raw/a").redone.size == 2
}

test "an earlier correction's data is added too, and is missed if it's gone for good" {
  var scene = recalled()
  scene.history.corrected["raw/c"] = 2
  scene.make("hour/g", ["raw/c"])
  expect scene.correct("raw/a").summary().has("day/d: hour/h hour/g")

  _ = scene.pipeline.files.swap_remove("hour/g")
  expect scene.correct("raw/a").kept.into_list() == [("day/d", ["hour/g"])]

  _ = scene.pipeline.files.add("raw/c")
  expect scene.correct("raw/a").summary().has("day/d: hour/h hour/g")
}

test "a result that was deleted with its note is missed too, unless it had nothing but bad data" {
  var scene = recalled()
  scene.history.corrected["raw/c"] = 2
  expect scene.correct("raw/a").kept.into_list() == [("day/d", ["hour/g"])]

  scene.history.last_all_bad["hour/g"] = 3
  expect scene.correct("raw/a").summary().has("day/d: hour/h")
}

test "a result that was left out is only missed if a new correction reaches it" {
  var scene = recalled()
  scene.history.corrected["raw/c"] = 2
  scene.pipeline.notes["hour/g"] = Note { inputs: ["raw/c"] }
  scene.history.last_left_out[("day/d", "hour/g")] = 3
  expect scene.correct("raw/a").summary().has("day/d: hour/h")

  (source, number) = each(("raw/a", 2), ("raw/e", 4))
  scene.withdraw("hour/g", Note { inputs: ["raw/c", source] })
  scene.history.corrected["raw/e"] = number
  expect scene.correct("raw/a").kept["day/d"] == ["hour/g"]
}

test "a bad file that was put back by hand isn't a correction" {
  var scene = recalled()
  scene.withdraw("hour/g", Note { inputs: ["raw/a", "raw/c"] })
  _ = scene.pipeline.files.add("raw/a")
  expect scene.correct("raw/c").summary().has("hour/g: raw/c")
}

test "a result that was deleted with its note keeps its healthy inputs" {
  var scene = recalled()
  _ = scene.pipeline.notes.swap_remove("hour/h")
  if each(true, false) { scene.pipeline.mark_note_as_lost("hour/h") }
  expect scene.correct("raw/a").summary().has("hour/h: raw/b raw/a")
}

test "a result that's there with no note is left alone" {
  var scene = recalled()
  if each(true, false) {
    _ = scene.pipeline.files.add("hour/g")
  } else {
    _ = scene.pipeline.queued.add(Queued { stage: 1, input: "hour/g" })
  }

  expect scene.correct("raw/c").redone.is_empty()
}

test "a cycle through a withdrawn note is refused" {
  var scene = recalled()
  scene.make("hour/g", ["day/d"])
  expect scene.correct("raw/c") fails Refusal { .. }
}
