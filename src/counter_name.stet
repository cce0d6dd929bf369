// Reads the node and the period from a counter file's name, in the form of 3GPP TS 32.432:
//
//     A20270107.0600+0100-0615+0100_enb042.xml
//     TYPE DATE.TIME-[DATE.]TIME[_-JOB][_NODE][_-_COUNT][.EXTENSION]
import time

pub data CounterName {
  node: Str?,               // none if it names no sender
  is_for_many_nodes: Bool,  // of type B or D
  start: Moment,
  end: Moment,
  latest_end: Moment,  // after `end` only if the name can be read in two ways
}

// A node's name may have dots in it, so only these count as extensions.
const extensions: [Str] = [
  "xml", "csv", "json", "txt", "asn1", "bin", "gz", "bz2", "xz", "zst", "zip",
]

const date_size = 8  // 20270107
const time_size = 9  // 0600+0100
const ending_at = "A20270107.0600+0100-".size

// Returns none if the name has another form.
pub fn parse(name: Str) -> CounterName? {
  claim if result is some(counter) { counter.start < counter.end <= counter.latest_end }

  kind = try name.get(0)
  if kind is not 'A'..='D' { return none }
  has_end_date = name.get(ending_at + date_size) == '.'
  period_end = ending_at + time_size + if has_end_date { date_size + 1 } else { 0 }
  (start, end, latest_end) = try parse_period(try name.slice(1, period_end))
  node = parse_sender(try name.slice(period_end, name.size))
  CounterName { node, is_for_many_nodes: kind is 'B' | 'D', start, end, latest_end }
}

// Reads what follows the period.
fn parse_sender(text: Str) -> Str? {
  fields = try text.cut_text("_-_").0.strip_prefix("_")
  after_job = if fields.starts_with("-") { try fields.cut('_').1 } else { fields }
  if after_job.is_empty() or after_job.starts_with(".") { return none }
  without_extensions(after_job)
}

fn without_extensions(name: Str) -> Str {
  var stem = name
  while stem.cut_last('.') is (before, some(extension)) and extensions.has(extension) {
    stem = before
  }

  stem
}

// Returns the start, the end and the latest end.
fn parse_period(text: [u8]) -> (Moment, Moment, Moment)? {
  (date, some(times)) = text.cut('.') else return none
  if times.get(time_size) != '-' { return none }
  start = try parse_moment(date, times[..time_size])
  ending = times[time_size + 1..]
  end = match ending.cut('.') {
    (end_date, some(end_time)) => try parse_moment(end_date, end_time)
    (end_time, none) => {
      // With no date of its own, a period such as 2345-0000 ends on the next day.
      same_day = try parse_moment(date, end_time)
      if same_day > start { same_day } else { same_day + 24h }
    }
  }

  if end <= start { return none }

  // When the clocks go back, 0000+0200-0000+0100 is either an hour, or a day of 25 hours.
  // No zone's clocks change by more than two hours.
  is_midnight_to_midnight =
    times.starts_with("0000") and ending.size == time_size and ending.starts_with("0000")
  (start, end, if is_midnight_to_midnight and end - start <= 2h { end + 24h } else { end })
}

fn parse_moment(date: [u8], clock: [u8]) -> Moment? {
  if date.size != date_size or clock.size != time_size { return none }
  day = try time.Date.of(try digits(date[..4]), try digits(date[4..6]), try digits(date[6..]))
  local = day.start_of_day() + try parse_hours_and_minutes(clock[..4])
  offset = try parse_hours_and_minutes(clock[5..])
  match clock[4] {
    '+' => local - offset
    '-' => local + offset
    else => none
  }
}

// Reads 0000 to 2400.
fn parse_hours_and_minutes(text: [u8]) -> Duration? {
  number = try digits(text)
  if number > 2400 or number % 100 >= 60 { return none }
  1h * (number / 100) + 1m * (number % 100)
}

fn digits(text: [u8]) -> Int? { Int.of(try text.parse_digits(10)) }
