// What the operator reports as faulty, and which counter files that covers.
import shlex
import time
import ./counter_name

// A time during which one node's counters were wrong. It includes `from`, but not `to`.
pub data Incident { node: Text, from: Moment, to: Moment }

pub data Fault { incident: Incident? = none, files: Set<Text> = Set() }

// The words of a command line that selects this fault.
pub fn Fault.arguments(self) -> Text {
  var words = @files.keys()
  if @incident is some(Incident { node, from, to }) {
    words.extend(["--node", node, "--from", time.format(from), "--to", time.format(to)])
  }

  shlex.join(words.map(word => word[..]))
}

pub type Verdict =
  | healthy
  | bad
  | unclear  // Its path mentions the node, but doesn't settle whether it's from the incident.

pub fn Fault.judge(self, path: Str) -> Verdict {
  claim if @files.has(path) { result is :bad }
  claim if @incident is none and not @files.has(path) { result is :healthy }

  if @files.has(path) { return :bad }
  incident = @incident else return :healthy
  (folder, name) = path.cut_last('/')
  if counter_name.parse(name else folder) is some(counter) {
    if not incident.overlaps(counter.start, counter.end) { return :healthy }
    if counter.node == incident.node { return :bad }
  }

  if mentions(path, incident.node) { :unclear } else { :healthy }
}

// A file is bad even if only a part of its period is.
fn Incident.overlaps(self, start: Moment, end: Moment) -> Bool { start < @to and @from < end }

// Whether `word` is in `text` with no letter or digit next to it, so n1 isn't found in n10.
fn mentions(text: [u8], word: [u8]) -> Bool {
  for at in 0..text.size {
    if text[at..].starts_with(word)
        and not is_letter_or_digit(text.get(at - 1))
        and not is_letter_or_digit(text.get(at + word.size)) {
      return true
    }
  }

  false
}

fn is_letter_or_digit(byte: u8?) -> Bool { byte is some(b) and (b.is_letter() or b.is_digit()) }
