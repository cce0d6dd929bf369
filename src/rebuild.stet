// Works backward from the damage, to find what can be rebuilt and the inputs that that needs.
import ./lineage { Lineage }

pub type Fate =
  | intact       // It's healthy and still there.
  | rebuildable  // It's damaged or gone, and can be made again, with gaps if it may have them.
  | all_bad      // It's a bad file, or was made from nothing else. Rebuilds do without it.
  | lost         // It's damaged or gone, and can't be made again. A queue may still hold a copy.

// An input that has to be in a stage's queue.
pub data Requeue { stage: Size, file: Size }

// The lists have an item for each file of the lineage.
pub data Rebuild {
  is_damaged: List<Bool>,
  fates: List<Fate>,
  is_rebuilt: List<Bool>,
  is_short: List<Bool>,
  requeues: Set<Requeue>,
}

pub spec fn is_intact(lineage: Lineage, number: Int) -> Bool {
  0 <= number < lineage.files.size
    and lineage.files[number].is_present
    and not lineage.is_damaged(number)
}

// Whether a file is healthy, and is in its own folder or that stage's queue.
pub spec fn is_at_hand(lineage: Lineage, number: Int, stage: Size?) -> Bool {
  0 <= number < lineage.files.size
    and lineage.files[number].is_there_for(stage)
    and not lineage.is_damaged(number)
}

pub spec fn is_all_bad(lineage: Lineage, number: Int) -> Bool {
  decreases max(number, 0)

  if not (0 <= number < lineage.files.size) { return false }
  file = lineage.files[number]
  file.is_bad
    or (file.inputs.size > 0 and every input in file.inputs { is_all_bad(lineage, input) })
}

pub spec fn is_lost(lineage: Lineage, number: Int) -> Bool {
  decreases max(number, 0)

  if not (0 <= number < lineage.files.size) { return false }
  file = lineage.files[number]
  not file.is_bad
    and not is_intact(lineage, number)
    and (file.inputs.size == 0 or any input in file.inputs {
      is_lost(lineage, input) and not is_at_hand(lineage, input, file.stage)
    })
    and not (lineage.allow_gaps and lineage.is_damaged(number) and any input in file.inputs {
      is_at_hand(lineage, input, file.stage)
        or not (is_lost(lineage, input) or is_all_bad(lineage, input))
    })
}

pub spec fn is_rebuildable(lineage: Lineage, number: Int) -> Bool {
  not is_intact(lineage, number)
    and not is_all_bad(lineage, number)
    and not is_lost(lineage, number)
}

// What's damaged is rebuilt if it can be. A healthy result only is if it's gone and is needed.
pub spec fn is_to_rebuild(lineage: Lineage, number: Int) -> Bool {
  decreases max(lineage.files.size - number, 0)

  0 <= number < lineage.files.size
    and is_rebuildable(lineage, number)
    and (lineage.is_damaged(number) or any later in number + 1..lineage.files.size {
      lineage.files[later].inputs.has(number)
        and is_to_rebuild(lineage, later)
        and not is_at_hand(lineage, number, lineage.files[later].stage)
    })
}

// Whether a result is rebuilt without a healthy input, or from another that's short.
pub spec fn is_short_of_data(lineage: Lineage, number: Int) -> Bool {
  claim if result { lineage.allow_gaps }
  decreases max(number, 0)

  if not (0 <= number < lineage.files.size) { return false }
  file = lineage.files[number]
  is_to_rebuild(lineage, number) and any input in file.inputs {
    is_short_of_data(lineage, input)
      or (is_lost(lineage, input) and not is_at_hand(lineage, input, file.stage))
  }
}

// Whether a file is an input of a result that's flagged in `is_rebuilt`, and isn't at hand for it.
pub spec fn feeds_a_rebuild(lineage: Lineage, is_rebuilt: [Bool], number: Int) -> Bool {
  any at, file in lineage.files {
    is_rebuilt.get(at) == true
      and not is_at_hand(lineage, number, file.stage)
      and any input in file.inputs { input == number }
  }
}

// Whether a result that's flagged in `is_rebuilt` is made by that stage, from that file.
pub spec fn is_asked_for(lineage: Lineage, is_rebuilt: [Bool], requeue: Requeue) -> Bool {
  any at, file in lineage.files {
    is_rebuilt.get(at) == true and file.stage == requeue.stage and file.inputs.has(requeue.file)
  }
}

// All that a plan relies on.
pub spec fn Rebuild.is_right_for(self, lineage: Lineage) -> Bool {
  size = lineage.files.size
  @is_damaged.size == size
    and @fates.size == size
    and @is_rebuilt.size == size
    and @is_short.size == size
    and (every number, flag in @is_damaged { flag == lineage.is_damaged(number) })
    and (every number, fate in @fates { is_fate_of(lineage, number, fate) })
    and (every number, flag in @is_rebuilt { flag == is_to_rebuild(lineage, number) })
    and (every number, flag in @is_short { flag == is_short_of_data(lineage, number) })
    and every requeue: Requeue {
      @requeues.has(requeue)
        == (is_at_hand(lineage, requeue.file, requeue.stage)
          and is_asked_for(lineage, @is_rebuilt, requeue))
    }
}

pub fn Rebuild.of(lineage: Lineage) -> Rebuild {
  claim result.is_damaged.size == lineage.files.size
  claim result.fates.size == lineage.files.size
  claim result.is_rebuilt.size == lineage.files.size
  claim every number, is_damaged in result.is_damaged { is_damaged == lineage.is_damaged(number) }
  claim every number, fate in result.fates { is_fate_of(lineage, number, fate) }

  // What's damaged is rebuilt if it can be. A healthy result only is if it's gone and is needed.
  claim every number, is_rebuilt in result.is_rebuilt {
    is_rebuilt
      == (is_rebuildable(lineage, number)
        and (lineage.is_damaged(number) or feeds_a_rebuild(lineage, result.is_rebuilt, number)))
  }

  claim every number, is_rebuilt in result.is_rebuilt {
    is_rebuilt == is_to_rebuild(lineage, number)
  }

  claim result.is_short.size == lineage.files.size
  claim every number, flag in result.is_short { flag == is_short_of_data(lineage, number) }

  // A stage gets just those inputs of what it rebuilds that are at hand for it.
  claim every requeue: Requeue {
    result.requeues.has(requeue)
      == (is_at_hand(lineage, requeue.file, requeue.stage)
        and is_asked_for(lineage, result.is_rebuilt, requeue))
  }

  // With gaps allowed, a damaged result is never given up while it has anything left.
  claim every number, file in lineage.files {
    if lineage.allow_gaps and lineage.is_damaged(number) and not result.is_rebuilt[number] {
      is_all_bad(lineage, number) or every input in file.inputs {
        not is_at_hand(lineage, input, file.stage) and not result.is_rebuilt[input]
      }
    }
  }

  // Bad data never goes back in.
  claim every requeue in result.requeues { not lineage.is_damaged(requeue.file) }

  // No rebuild silently lacks healthy data: each input is requeued, rebuilt first or wholly bad.
  // Only where gaps are allowed may a damaged result do without one that's lost.
  claim every number, file in lineage.files {
    if result.is_rebuilt[number] and file.stage is some(stage) {
      every input in file.inputs {
        result.requeues.has(Requeue { stage, file: input })
          or result.is_rebuilt[input]
          or is_all_bad(lineage, input)
          or (lineage.allow_gaps and lineage.is_damaged(number) and is_lost(lineage, input))
      }
    }
  }

  is_damaged = lineage.trace_damage()
  fates = decide_fates(lineage, is_damaged)
  is_rebuilt = choose_rebuilds(lineage, is_damaged, fates)
  proof rebuilds_are_settled(lineage, is_rebuilt, 0)
  requeues = gather_inputs(lineage, is_damaged, is_rebuilt)
  short = trace_gaps(lineage, is_damaged, fates, is_rebuilt)
  Rebuild { is_damaged, fates, is_rebuilt, is_short: short, requeues }
}

pub spec fn is_fate_of(lineage: Lineage, number: Int, fate: Fate) -> Bool {
  (fate is :intact) == is_intact(lineage, number)
    and (fate is :all_bad) == is_all_bad(lineage, number)
    and (fate is :lost) == is_lost(lineage, number)
}

proof fn all_bad_is_damaged(lineage: Lineage, number: Size) {
  require number < lineage.files.size
  claim if is_all_bad(lineage, number) {
    lineage.has_bad_data(number) and not is_lost(lineage, number)
  }

  decreases number

  inputs = lineage.files[number].inputs
  prove every input in inputs {
    if is_all_bad(lineage, input) { lineage.has_bad_data(input) and not is_lost(lineage, input) }
  } by {
    all_bad_is_damaged(lineage, input)
  }
}

pub proof fn every_input_has_a_fate(lineage: Lineage, number: Size) {
  require number < lineage.files.size
  claim if is_to_rebuild(lineage, number) {
    every input in lineage.files[number].inputs {
      is_at_hand(lineage, input, lineage.files[number].stage)
        or is_to_rebuild(lineage, input)
        or (is_all_bad(lineage, input) and lineage.is_damaged(input))
        or is_lost(lineage, input)
    }
  }

  prove every input in lineage.files[number].inputs {
    if is_all_bad(lineage, input) { lineage.is_damaged(input) }
  } by {
    all_bad_is_damaged(lineage, input)
  }
}

// Only one choice of rebuilds meets the rule, since each depends on later files alone.
proof fn rebuilds_are_settled(lineage: Lineage, is_rebuilt: [Bool], first: Int) {
  require is_rebuilt.size == lineage.files.size, first >= 0
  require every number, flag in is_rebuilt {
    flag
      == (is_rebuildable(lineage, number)
        and (lineage.is_damaged(number) or feeds_a_rebuild(lineage, is_rebuilt, number)))
  }

  claim every number in first..is_rebuilt.size {
    is_rebuilt[number] == is_to_rebuild(lineage, number)
  }

  decreases max(is_rebuilt.size - first, 0)

  if first < is_rebuilt.size { rebuilds_are_settled(lineage, is_rebuilt, first + 1) }
}

pub spec fn flags_the_damage(lineage: Lineage, is_damaged: [Bool]) -> Bool {
  is_damaged.size == lineage.files.size
    and every number, flag in is_damaged { flag == lineage.is_damaged(number) }
}

pub fn can_use(lineage: Lineage, is_damaged: [Bool], input: Size, stage: Size?) -> Bool {
  claim if flags_the_damage(lineage, is_damaged) { result == is_at_hand(lineage, input, stage) }

  not is_damaged[input] and lineage.files[input].is_there_for(stage)
}

fn decide_fates(lineage: Lineage, is_damaged: [Bool]) -> List<Fate> {
  proved require flags_the_damage(lineage, is_damaged)
  claim result.size == lineage.files.size
  claim every number, fate in result { is_fate_of(lineage, number, fate) }

  var fates = List<Fate>()
  for number, file in lineage.files {
    invariant fates.size == number

    // A fate only depends on those of earlier files, which are settled.
    invariant every earlier, fate in fates { is_fate_of(lineage, earlier, fate) }

    proof all_bad_is_damaged(lineage, number)
    lacks_an_input = file.inputs.any(input => {
      fates[input] is :lost and not can_use(lineage, is_damaged, input, file.stage)
    })

    can_do_without = lineage.allow_gaps and is_damaged[number] and file.inputs.any(input => {
      fates[input] is :rebuildable or can_use(lineage, is_damaged, input, file.stage)
    })

    fates.push(
      if file.is_bad {
        :all_bad
      } else if file.is_present and not is_damaged[number] {
        :intact
      } else if file.inputs.is_empty() or (lacks_an_input and not can_do_without) {
        :lost
      } else if file.inputs.all(input => fates[input] is :all_bad) {
        :all_bad
      } else {
        :rebuildable
      }
    )
  }

  fates
}

fn choose_rebuilds(lineage: Lineage, is_damaged: [Bool], fates: [Fate]) -> List<Bool> {
  proved require flags_the_damage(lineage, is_damaged), fates.size == lineage.files.size
  claim result.size == lineage.files.size
  claim every number, flag in result {
    flag
      == (fates[number] is :rebuildable
        and (is_damaged[number] or feeds_a_rebuild(lineage, result, number)))
  }

  var is_rebuilt = List.filled(lineage.files.size, false)
  var is_needed = List.filled(lineage.files.size, false)
  for number, file in reverse lineage.files {
    invariant every at, flag in is_needed { flag == feeds_a_rebuild(lineage, is_rebuilt, at) }

    if fates[number] is :rebuildable and (is_damaged[number] or is_needed[number]) {
      is_rebuilt[number] = true
      spec earlier = is_needed
      for done, input in file.inputs {
        invariant every at, flag in is_needed {
          flag
            == (earlier[at]
              or (not is_at_hand(lineage, at, file.stage) and file.inputs[..done].has(at)))
        }

        if not can_use(lineage, is_damaged, input, file.stage) { is_needed[input] = true }
      }
    }
  }

  is_rebuilt
}

fn trace_gaps(
  lineage: Lineage,
  is_damaged: [Bool],
  fates: [Fate],
  is_rebuilt: [Bool],
) -> List<Bool> {
  proved require flags_the_damage(lineage, is_damaged)
  proved require every number, fate in fates { is_fate_of(lineage, number, fate) }
  proved require every number, flag in is_rebuilt { flag == is_to_rebuild(lineage, number) }
  claim result.size == lineage.files.size
  claim every number, flag in result { flag == is_short_of_data(lineage, number) }

  var short = List<Bool>()
  for number, file in lineage.files {
    short.push(
      is_rebuilt[number] and file.inputs.any(input => {
        short[input]
          or (fates[input] is :lost and not can_use(lineage, is_damaged, input, file.stage))
      })
    )
  }

  short
}

fn gather_inputs(lineage: Lineage, is_damaged: [Bool], is_rebuilt: [Bool]) -> Set<Requeue> {
  proved require flags_the_damage(lineage, is_damaged), is_rebuilt.size == lineage.files.size
  claim every requeue: Requeue {
    result.has(requeue)
      == (is_at_hand(lineage, requeue.file, requeue.stage)
        and is_asked_for(lineage, is_rebuilt, requeue))
  }

  var requeues = Set<Requeue>()
  for number, file in lineage.files {
    // So far it has just the inputs of the earlier results.
    invariant every requeue: Requeue {
      requeues.has(requeue)
        == (is_at_hand(lineage, requeue.file, requeue.stage)
          and is_asked_for(lineage, is_rebuilt[..number], requeue))
    }

    if is_rebuilt[number] and file.stage is some(stage) {
      spec earlier = requeues
      for at, input in file.inputs {
        invariant every requeue: Requeue {
          requeues.has(requeue)
            == (earlier.has(requeue)
              or (is_at_hand(lineage, requeue.file, requeue.stage)
                and requeue.stage == stage
                and file.inputs[..at].has(requeue.file)))
        }

        if can_use(lineage, is_damaged, input, stage) {
          _ = requeues.add(Requeue { stage, file: input })
        }
      }
    }
  }

  requeues
}
