import ./fault { Incident }
import ./layout { Layout, PlainPath, Stage }
import ./pipeline { Note, Queued }

fn pipeline_with(files: [Text], notes: [(Text, List<PlainPath>)]) -> Pipeline {
  stage = Stage { name: "s", queue: "in", results: "out", markers: "ok" }
  Pipeline {
    layout: Layout { counters: "raw", stages: [stage] },
    files: Set.of(files),
    notes: Map.of(notes, ((path, inputs)) => (path, Note { inputs })),
  }
}

test "files come after their inputs, including those that only a note or a queue knows" {
  var pipeline = pipeline_with(["out/a"], [("out/a", ["out/b"]), ("out/b", ["raw/x"])])
  _ = pipeline.queued.add(Queued { stage: 0, input: "raw/y" })
  expect link(pipeline, Fault { files: Set.of(["raw/x"]) }).files == [
    File { path: "raw/x", is_present: false, is_bad: true },
    File { path: "out/b", stage: 0, inputs: [0], is_present: false },
    File { path: "out/a", stage: 0, inputs: [1] },
    File { path: "raw/y", is_present: false, survives_for: [0] },
  ]
}

test "a cycle of notes is refused" {
  expect link(
    pipeline_with([], [("out/a", ["out/b"]), ("out/b", ["out/a"])]),
    Fault {},
  ) fails Refusal {
    reason: "the notes say that a result was made from itself: out/a <- out/b <- out/a",
  }

  expect link(pipeline_with([], [("out/a", ["out/a"])]), Fault {}) fails Refusal { .. }
}

test "whatever could hide damage is found" {
  var pipeline = pipeline_with(
    ["out/a", "out/bare", "raw/n1.csv", "raw/cells.csv"],
    [("out/a", ["out/forgotten", "raw/cells.csv"])],
  )
  _ = pipeline.queued.add(Queued { stage: 0, input: "flat.xml" })
  fault = Fault { incident: Incident { node: "n1", from: Moment.epoch(), to: Moment.epoch() + 6h } }
  expect find_untraced(pipeline, fault, link(pipeline, fault), is_rerun: false) == [
    Untraced { path: "in/flat.xml", doubt: :stray_in_queue },
    Untraced { path: "out/bare", doubt: :no_note },
    Untraced { path: "out/forgotten", doubt: :no_note },
    Untraced { path: "raw/n1.csv", doubt: :unclear_name },
  ]
}
