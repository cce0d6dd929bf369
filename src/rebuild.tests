import ./lineage { File }

fn bad() -> File { File { path: "bad", is_bad: true } }
fn healthy() -> File { File { path: "healthy" } }
fn made(stage: Size, take inputs: List<Size>) -> File { File { path: "result", stage, inputs } }
fn gone(take file: File) -> File { File { ..file, is_present: false } }
fn waiting(stage: Size, take file: File) -> File { File { ..gone(file), survives_for: [stage] } }

fn rebuild_of(take files: List<File>) -> Rebuild { Rebuild.of(Lineage { files }) }

// Each requeue as a stage and a file.
fn Rebuild.pairs(self) -> List<(Int, Int)> {
  @requeues.map(requeue => (Int(requeue.stage), Int(requeue.file))).sorted()
}

test "each stage gets its healthy inputs back, and not those that are rebuilt" {
  rebuild =
    rebuild_of([bad(), healthy(), healthy(), made(0, [0, 1]), made(0, [2]), made(1, [3, 4])])
  expect rebuild.is_rebuilt == [false, false, false, true, false, true]
  expect rebuild.pairs() == [(0, 1), (1, 4)]
}

test "a shared input is requeued once for each stage" {
  rebuild = rebuild_of([bad(), healthy(), made(0, [0, 1, 1]), made(0, [1, 0]), made(1, [0, 1])])
  expect rebuild.pairs() == [(0, 1), (1, 1)]
}

test "a result of bad files alone is dropped, and the next stage does without it" {
  rebuild = rebuild_of([bad(), healthy(), made(0, [0]), made(1, [2, 1])])
  expect rebuild.fates == [:all_bad, :intact, :all_bad, :rebuildable]
  expect rebuild.pairs() == [(1, 1)]
}

test "a healthy input that's gone stops every rebuild that depends on it" {
  rebuild = rebuild_of([bad(), gone(healthy()), healthy(), made(0, [0, 1, 2]), made(1, [3, 2])])
  expect rebuild.fates[3..] == [:lost, :lost]
  expect rebuild.requeues.is_empty()
}

test "a bad file that's gone stops no rebuild" {
  expect rebuild_of([gone(bad()), healthy(), made(0, [0, 1])]).pairs() == [(0, 1)]
}

test "a healthy result that's gone is made again, but only if it's needed" {
  rebuild = rebuild_of([
    bad(),
    healthy(),
    healthy(),
    gone(made(0, [1])),
    gone(made(0, [2])),
    made(1, [0, 3]),
  ])
  expect rebuild.is_rebuilt == [false, false, false, true, false, true]
  expect rebuild.pairs() == [(0, 1)]
}

test "an intact result is used as it is, even if its own inputs are gone" {
  expect rebuild_of([bad(), gone(healthy()), made(0, [1]), made(1, [0, 2])]).pairs() == [(1, 2)]
}

test "a result that's waiting for one stage is only made again for another" {
  files: List<File> = [bad(), healthy(), waiting(1, made(0, [1])), made(1, [0, 2])]
  expect rebuild_of(files).pairs() == [(1, 2)]
  expect rebuild_of(files + [made(2, [0, 2])]).pairs() == [(0, 1), (1, 2)]
}

test "a waiting copy of a damaged result doesn't stand in for it" {
  rebuild = rebuild_of([bad(), gone(healthy()), waiting(1, made(0, [0, 1])), made(1, [2])])
  expect rebuild.fates[2..] == [:lost, :lost]
  expect rebuild.requeues.is_empty()
}

fn with_gaps(take files: List<File>) -> Rebuild { Rebuild.of(Lineage { files, allow_gaps: true }) }

test "with gaps, a result is rebuilt from the rest, as are those made from it" {
  rebuild = with_gaps([bad(), gone(healthy()), healthy(), made(0, [0, 1, 2]), made(1, [3, 1])])
  expect rebuild.is_rebuilt == [false, false, false, true, true]
  expect rebuild.pairs() == [(0, 2)]
}

test "with gaps, a healthy result is still only made again if it can be whole" {
  rebuild =
    with_gaps([bad(), gone(healthy()), healthy(), gone(made(0, [1, 2])), made(1, [0, 2, 3])])
  expect rebuild.fates[3..] == [:lost, :rebuildable]
  expect rebuild.pairs() == [(1, 2)]
}

test "with gaps, a result with nothing left is lost, and the next stage does without it" {
  rebuild = with_gaps([bad(), waiting(1, healthy()), made(0, [0, 1]), made(1, [2, 1])])
  expect rebuild.fates[2..] == [:lost, :rebuildable]
  expect rebuild.pairs() == [(1, 1)]
}
