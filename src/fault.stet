// What the operator reports as faulty, and which counter files that covers.
import shlex
import time
import ./counter_name

// A time during which one node's counters were wrong. It includes `from`, but not `to`.
pub data Incident { node: Text, from: Moment, to: Moment }

pub data Fault { incident: Incident? = none, files: Set<Text> = Set() }

// The words of a command line that selects this fault.
pub fn Fault.arguments(self) -> Text {
  var words = @files.keys()
  if @incident is some(Incident { node, from, to }) {
    words.extend(["--node", node, "--from", time.format(from), "--to", time.format(to)])
  }

  shlex.join(words.map(word => word[..]))
}

pub type Verdict =
  | healthy
  | bad
  | unclear       // Its path mentions the node, but doesn't settle whether it's from the incident.
  | unattributed  // It may be from that time, and its name doesn't say which nodes it covers.

// Whether the file's name says that it's from that node, and that some moment of its period is in
// the incident.
pub spec fn Incident.covers(self, path: Str) -> Bool {
  counter_name.parse(name_of(path)) is some(counter)
    and counter.node == @node
    and @overlaps(counter.start, counter.end)
}

// What's left of a path once one final suffix of a compressed file is taken off.
pub spec fn stem_of(path: Str) -> Str {
  opaque

  path.strip_suffix(".gz")
    else path.strip_suffix(".bz2")
    else path.strip_suffix(".xz")
    else path.strip_suffix(".zst")
    else path.strip_suffix(".zip")
    else path
}

// Whether a FILE names this file, as it is or compressed in some other way.
pub spec fn Fault.names(self, path: Str) -> Bool {
  any file in @files { stem_of(file) == stem_of(path) }
}

pub spec fn Fault.covers(self, path: Str) -> Bool {
  opaque

  @names(path) or (@incident is some(incident) and incident.covers(path))
}

pub fn Fault.judge(self, path: Str) -> Verdict {
  claim (result is :bad) == @covers(path)
  claim if @files.has(path) { result is :bad }
  claim if @incident is none and not @names(path) { result is :healthy }

  // A file that mentions the node only passes for healthy if its name gives another time.
  claim if @incident is some(incident) and result is :healthy and mentions(path, incident.node) {
    counter_name.parse(name_of(path)) is some(counter)
      and (counter.latest_end <= incident.from or incident.to <= counter.start)
  }

  // A file from that time only passes for healthy if its name gives it to one other node.
  claim if @incident is some(incident)
      and counter_name.parse(name_of(path)) is some(counter)
      and incident.overlaps(counter.start, counter.latest_end)
      and result is :healthy {
    counter.node is not none and not counter.is_for_many_nodes and not mentions(path, incident.node)
  }

  if @has_a_name_of(path) { return :bad }
  incident = @incident else return :healthy
  var unless_mentioned = Verdict.healthy
  if counter_name.parse(name_of(path)) is some(counter) {
    may_touch = incident.overlaps(counter.start, counter.latest_end)
    if counter.node is some(node) {
      if not may_touch { return :healthy }
      if node == incident.node and incident.overlaps(counter.start, counter.end) { return :bad }
    }

    if may_touch and (counter.node is none or counter.is_for_many_nodes) {
      unless_mentioned = :unattributed
    }
  }

  if mentions(path, incident.node) { :unclear } else { unless_mentioned }
}

// Looking each name up takes no longer for thousands of FILEs than for one.
fn Fault.has_a_name_of(self, path: Str) -> Bool {
  claim result == @names(path)

  if @files.is_empty() { return false }
  stem = uncompressed(path)
  (@files.has(stem) and uncompressed(stem) == stem)
    or compressed_suffixes.any(suffix => @files.has(stem + suffix))
}

const compressed_suffixes: [Str] = [".gz", ".bz2", ".xz", ".zst", ".zip"]

pub fn uncompressed(path: Str) -> Str {
  claim result == stem_of(path)

  for suffix in compressed_suffixes {
    if path.strip_suffix(suffix) is some(stem) { return stem }
  }

  path
}

// The last part of a path.
fn name_of(path: Str) -> Str {
  claim not result.has('/') and (result == path or path.ends_with("/{result}"))

  (folder, name) = path.cut_last('/')
  name else folder
}

// A file is bad even if only a part of its period is.
fn Incident.overlaps(self, start: Moment, end: Moment) -> Bool {
  claim if @from < @to and start < end {
    result == any moment: Moment { start <= moment < end and @from <= moment < @to }
  }

  start < @to and @from < end
}

// Whether `word` is in `text` with no letter or digit next to it, so n1 isn't found in n10.
// The capitals A to Z match their small letters.
fn mentions(text: [u8], word: [u8]) -> Bool {
  for at in 0..text.size {
    if text[at..].first_items(word.size).equals_no_case_ascii(word)
        and not is_letter_or_digit(text.get(at - 1))
        and not is_letter_or_digit(text.get(at + word.size)) {
      return true
    }
  }

  false
}

fn is_letter_or_digit(byte: u8?) -> Bool { byte is some(b) and (b.is_letter() or b.is_digit()) }
