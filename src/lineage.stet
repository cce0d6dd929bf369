// Which files were made from which, and how far the damage from the bad ones reaches.
//
// Files are numbered so that each comes after its inputs. That rules out cycles, and lets one pass
// over the files trace the damage.

// A counter file or a result.
pub data File {
  path: Text,
  stage: Size? = none,            // the stage that makes it, or none for a counter file
  inputs: List<Size> = [],        // the numbers of the files that it was made from
  is_present: Bool = true,        // false if it's gone, and a recall has no copy ready
  is_bad: Bool = false,           // one of the faulty counter files
  is_redone: Bool = false,        // a result that's to be made again with corrected data
  survives_for: List<Size> = [],  // if it's gone, the stages whose queues still hold a copy
}

pub fn File.is_there_for(self, stage: Size?) -> Bool {
  @is_present or (stage is some(number) and @survives_for.has(number))
}

pub data Lineage {
  files: List<File>,
  allow_gaps: Bool = false,  // whether a damaged result can do without the inputs that are gone
}
  where every number, file in files {
    every input in file.inputs { input < number }
  }

// Whether a file is bad, or descends from one that is.
pub spec fn Lineage.has_bad_data(self, number: Int) -> Bool {
  decreases max(number, 0)

  0 <= number < @files.size
    and (@files[number].is_bad or any input in @files[number].inputs { @has_bad_data(input) })
}

// A redone result counts as damaged too. It holds nothing bad, so what was made from it may stay.
pub spec fn Lineage.is_damaged(self, number: Int) -> Bool {
  0 <= number < @files.size and (@has_bad_data(number) or @files[number].is_redone)
}

// Returns a flag for each file, which is set if it's bad, descends from a bad file or is redone.
pub fn Lineage.trace_damage(self) -> List<Bool> {
  claim result.size == @files.size
  claim every number in 0..@files.size { result[number] == @is_damaged(number) }

  var has_bad_data = List<Bool>()
  for number, file in @files {
    invariant has_bad_data.size == number
    invariant every earlier, flag in has_bad_data { flag == @has_bad_data(earlier) }

    has_bad_data.push(file.is_bad or file.inputs.any(input => has_bad_data[input]))
  }

  List.filled_by(@files.size, number => has_bad_data[number] or @files[number].is_redone)
}

// Whether each file in `chain` is an input of the next.
pub spec fn Lineage.is_chain(self, chain: [Size]) -> Bool {
  (every number in chain { number < @files.size })
    and every at in 1..chain.size { @files[chain[at]].inputs.has(chain[at - 1]) }
}

// No chain of merges, however long, hides a bad file.
pub proof fn damage_follows_every_chain(lineage: Lineage, chain: [Size]) {
  require chain.size > 0, lineage.is_chain(chain), lineage.files[chain[0]].is_bad
  claim lineage.has_bad_data(chain[chain.size - 1])
  claim lineage.is_damaged(chain[chain.size - 1])

  if chain.size > 1 { damage_follows_every_chain(lineage, chain[..chain.size - 1]) }
}
