import ./bad_file_planner
import ./correction_planner
import ./fault { Fault }
import ./history { History, WithdrawnNotes }
import ./layout { Layout, Stage }
import ./pipeline { Note }
import ./recipients { Recipients }
import ./redo { Redo }
import ./report
import ./unfinished { Unfinished }

// raw/bad and raw/a make hour/1, raw/b makes hour/2, and those two make day/1, which was sent on.
fn sample() -> Pipeline {
  stages = ["hour", "day"].map(name => Stage {
    name,
    queue: "q/{name}",
    results: name,
    markers: "ok/{name}",
  })

  Pipeline {
    layout: Layout { counters: "raw", stages },
    files: Set.of(["raw/bad", "raw/a", "raw/b", "hour/1", "hour/2", "day/1"]),
    notes: Map.of_pairs([
      ("hour/1", Note { inputs: ["raw/bad", "raw/a"] }),
      ("hour/2", Note { inputs: ["raw/b"], sent_to: ["archive"] }),
      ("day/1", Note { inputs: ["hour/1", "hour/2"], sent_to: ["billing"] }),
    ]),
    note_files: Set.of(["hour/1.note.json", "hour/2.note.json", "day/1.note.json"]),
    markers: Set.of(["ok/hour/1.done", "ok/hour/2.done", "ok/day/1.done"]),
  }
}

fn plan_for(pipeline: Pipeline, allow_gaps: Bool = false) -> Plan {
  bad_file_planner.plan_for(
    pipeline,
    Fault { files: Set.of(["raw/bad"]) },
    is_rerun: false,
    allow_gaps: allow_gaps,
  )
}

fn Plan.entries(self) -> List<Text> { @deliveries.map(delivery => delivery.entry) }

test "the damage is withdrawn, and the last stage's inputs are requeued first" {
  plan = plan_for(sample())
  expect plan.markers == ["ok/day/1.done", "ok/hour/1.done"]
  expect plan.results == ["day/1", "hour/1"]
  expect plan.notes == ["day/1.note.json", "hour/1.note.json"]
  expect plan.counter_files == ["raw/bad"]
  expect plan.entries() == ["q/day/hour/2", "q/hour/raw/a"]
  expect plan.affected == [
    AffectedResult { path: "day/1", outlook: :rebuilt, sent_to: ["billing"] },
    AffectedResult { path: "hour/1", outlook: :rebuilt, sent_to: [] },
  ]
}

test "damaged copies leave the queues, and a healthy one isn't requeued beside itself" {
  var pipeline = sample()
  pipeline.queued.extend([
    Queued { stage: 0, input: "raw/bad" },
    Queued { stage: 0, input: "raw/a" },
    Queued { stage: 1, input: "hour/1" },
  ])
  plan = plan_for(pipeline)
  expect plan.queued_copies == ["q/day/hour/1", "q/hour/raw/bad"]
  expect plan.entries() == ["q/day/hour/2"]
  expect plan.already_waiting.map(delivery => delivery.entry) == ["q/hour/raw/a"]
}

test "a healthy result that's made again loses its marker, but keeps its note" {
  var pipeline = sample()
  _ = pipeline.files.swap_remove("hour/2")
  plan = plan_for(pipeline)
  expect plan.remade == ["hour/2"]
  expect plan.markers.has("ok/hour/2.done")
  expect not plan.notes.has("hour/2.note.json")
  expect plan.entries() == ["q/hour/raw/a", "q/hour/raw/b"]
}

test "a result that can't be rebuilt is still withdrawn, and says what it lacks" {
  var pipeline = sample()
  _ = pipeline.files.swap_remove("raw/a")
  plan = plan_for(pipeline)
  expect plan.results == ["day/1", "hour/1"]
  expect plan.deliveries.is_empty()
  expect plan.affected[0].outlook == :lacks([Gap { input: "hour/1", is_damaged: true }])
  expect plan.affected[1].outlook == :lacks([Gap { input: "raw/a", is_damaged: false }])
}

test "short results and their inputs are listed in the order of their paths, each once" {
  var pipeline = sample()
  expect not report.describe(plan_for(pipeline, allow_gaps: true), Recipients {})
    .contains("Short of data")

  pipeline.notes["hour/1"].inputs.extend(["raw/w (1)", "raw/w", "raw/w"])
  pipeline.notes["day/1"].inputs = ["raw/v", "hour/1", "hour/1"]
  expect report.describe(plan_for(pipeline, allow_gaps: true), Recipients {}).contains("""
    Short of data (2)
      day/1: hour/1 (short), raw/v (left out)
      hour/1: raw/w (left out), raw/w (1) (left out)

    Can't be rebuilt (0)
    """)
}

// Corrects raw/new, which a withdrawn note of each of these results lists, and raw/early, which
// nothing has merged. Both were pulled from the day's queue, and raw/early from the hour's too.
fn correction_plan(pipeline: Pipeline, results: [Text]) -> Plan {
  note = Note { inputs: ["raw/new"] }
  history = History {
    notes: Map.of(
      results,
      path => (path, WithdrawnNotes { merged: note, last: note, last_recall: 1 }),
    ),
    pulled: Set.of([
      Queued { stage: 0, input: "raw/early" },
      Queued { stage: 1, input: "raw/early" },
      Queued { stage: 1, input: "raw/new" },
    ]),
  }

  corrections = Map.of(["early", "new"], name => ("raw/{name}", "resent/{name}"))
  redo = Redo.of(pipeline, history, Unfinished {}, corrections.keys())
  correction_planner.plan_for(corrections, redo, history, Unfinished {}, [])
}

test "redone results are withdrawn, and the corrections are requeued among their other inputs" {
  plan = correction_plan(sample(), ["hour/2"])
  expect plan.results == ["day/1", "hour/2"] and plan.counter_files.is_empty()
  expect plan.entries() == [
    "q/day/hour/1", "q/day/raw/early", "q/day/raw/new", "q/hour/raw/b", "q/hour/raw/early",
    "q/hour/raw/new",
  ]
}

test "a result that can't be redone stays, and serves as a healthy input" {
  var pipeline = sample()
  _ = pipeline.files.swap_remove("raw/a")
  plan = correction_plan(pipeline, ["hour/1", "hour/2"])
  expect plan.markers == ["ok/day/1.done", "ok/hour/2.done"] and plan.entries().has("q/day/hour/1")
  expect plan.kept().map(each => (each.path, each.outlook))
    == [("hour/1", :lacks([Gap { input: "raw/a", is_damaged: false }]))]

  _ = pipeline.files.swap_remove("hour/1")
  without = correction_plan(pipeline, ["hour/1", "hour/2"])
  expect without.results == ["hour/2"]
  expect without.kept()[0].outlook == :lacks([Gap { input: "hour/1", is_damaged: true }])
}
