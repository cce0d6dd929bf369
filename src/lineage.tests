fn counter(is_bad: Bool) -> File { File { path: "counter", is_bad } }
fn made_from(take inputs: List<Size>) -> File { File { path: "result", stage: 0, inputs } }

test "damage reaches every descendant, and nothing beside them" {
  lineage = Lineage {
    files: [counter(true), counter(false), made_from([0, 1]), made_from([1]), made_from([2, 3])],
  }

  expect lineage.trace_damage() == [true, false, true, false, true]
}

test "damage passes through a result that's only known from its note" {
  expired = File { ..made_from([0]), is_present: false }
  expect Lineage { files: [counter(true), expired, made_from([1])] }.trace_damage()
    == [true, true, true]
}

test "an empty pipeline has no damage" { expect Lineage { files: [] }.trace_damage().is_empty() }

test "a redone result counts as damaged, but what was made from it doesn't" {
  redone = File { ..made_from([0]), is_redone: true }
  expect Lineage { files: [counter(false), redone, made_from([1])] }.trace_damage()
    == [false, true, false]
}
