import time

fn at(clock: Str) -> Moment {
  time.parse("2027-01-07T{clock}:00Z") else panic("a valid time")
}

fn morning() -> Fault {
  Fault { incident: Incident { node: "n1", from: at("06:00"), to: at("12:00") } }
}

fn verdict(start: Str, end: Str, node: Str) -> Verdict {
  morning().judge("raw/A20270107.{start}+0000-{end}+0000_{node}.xml")
}

test "a file is bad if any of its period is in the incident" {
  expect verdict("0600", "0615", "n1") == :bad
  expect verdict("1145", "1200", "n1") == :bad
  expect verdict("0530", "0630", "n1") == :bad
  expect verdict("0000", "0000", "n1") == :bad
}

test "a file that only touches the incident is healthy" {
  expect verdict("0545", "0600", "n1") == :healthy
  expect verdict("1200", "1215", "n1") == :healthy
}

test "another node's file is healthy, even if its name is alike" {
  expect verdict("0600", "0615", each("n2", "n10", "nn1")) == :healthy
  expect morning().judge(each("raw/cells.csv", "raw/n10.csv")) == :healthy
}

test "a file that may be the node's isn't taken for healthy" {
  expect verdict("0600", "0615", "MeContext=n1_stats") == :unclear
  expect morning().judge(each("raw/n1-0600.csv", "raw/n1/0600.csv", "raw/N1")) == :unclear
  expect morning().judge("raw/n1/A20270107.0100+0000-0115+0000.xml") == :unclear
}

test "a standard name from the time of the incident is only healthy if it's one other node's" {
  kind = each("A", "B", "C", "D")
  sender = each("", "node1", "NODE1", "nOde1", "node10", "NODE10", "mgr")
  (start, end, touches) = each(
    ("0545", "0600", false),
    ("0545", "0601", true),
    ("1159", "1215", true),
    ("1200", "1215", false),
  )
  period = "20270107.{start}+0000-{if kind is "C" | "D" { "20270107." } else { "" }}{end}+0000"
  sender_part = if sender.is_empty() { "{each("", "_")}" } else { "_{sender}" }
  ending = "{each("", "_-_2")}{each("", ".xml", ".csv.gz")}"
  path = "raw/{kind}{period}{each("", "_-7")}{sender_part}{ending}"

  node = each("node1", "NODE1")
  expected: Verdict = if not touches {
    :healthy
  } else if sender == node {
    :bad
  } else if sender is "node1" | "NODE1" | "nOde1" {
    :unclear
  } else if sender.is_empty() or kind is "B" | "D" {
    :unattributed
  } else {
    :healthy
  }

  expect Fault { incident: Incident { node, from: at("06:00"), to: at("12:00") } }.judge(path)
    == expected
}

test "only the capitals A to Z are ignored" {
  fault = Fault { incident: Incident { node: "malmö", from: at("06:00"), to: at("12:00") } }
  expect fault.judge("raw/MALMö.csv") == :unclear
  expect fault.judge("raw/MALMÖ.csv") == :healthy
}

test "a file can be named as bad" {
  fault = Fault { ..morning(), files: Set.of(["raw/n1-0600.csv"]) }
  expect fault.judge("raw/n1-0600.csv") == :bad
  expect Fault { ..fault, incident: none }.judge("raw/n1-0700.csv") == :healthy
}

test "just one final suffix is taken off each name" {
  fault = Fault { files: Set.of([each("raw/a", "raw/a.gz")]) }
  expect fault.judge("raw/a{each("", ".gz", ".bz2", ".xz", ".zst", ".zip")}") == :bad
  expect fault.judge(each("raw/a.gz.gz", "raw/a.GZ", "raw/a.gz.csv", "raw/b/a", "raw/agz"))
    == :healthy
  expect Fault { files: Set.of(["raw/a.zip.gz"]) }.judge("raw/a.zip") == :healthy
}

test "a whole day's file isn't taken for healthy on the day that the clocks go back" {
  from = time.parse("2027-10-31T20:00:00+01:00") else panic("a valid time")
  evening = Fault { incident: Incident { node: "n1", from, to: from + 6h } }
  expect evening.judge("raw/A20271031.0000+0200-0000+0100_n1.xml") != :healthy
}

type QuarterHour = Int where 0 <= it < 96
type ClockChange = Int where -1 <= it <= 1

// Minutes since midnight, as a name gives them.
fn clock_of(minutes: Int, zone_hours: Int) -> Text {
  "{(minutes / 60 % 24).zero_pad(2)}{(minutes % 60).zero_pad(2)}+{zone_hours.zero_pad(2)}00"
}

test "a file is never misjudged, whatever its period and however the clocks change during it" (
  quarter: QuarterHour,
  change: ClockChange,
  probe: u8,
) {
  // Periods are counted from midnight. A short one keeps its length when the clocks change, and a
  // long one keeps its times of day.
  length = each(15, 60, 720, 1440)
  start = quarter * 15 / length * length
  elapsed = if length <= 60 { length } else { length - 60 * change }
  end = start + elapsed + 60 * change
  if end < 0 { return }  // No zone's clocks go back between 00:00 and 01:00.
  path = "raw/A20270107.{clock_of(start, 2)}-{clock_of(end, 2 + change)}_n1.xml"

  // The incident is a quarter of an hour, from a little before the period to well after it.
  minute = 15 * (Int(probe) % 112 - 4)
  from = at("00:00") - 2h + 1m * (start + minute)
  judged = Fault { incident: Incident { node: "n1", from, to: from + 15m } }.judge(path)

  // An hour and a day can have the same name, and only then may there be doubt.
  is_shared = path.contains("0000+0200-0000+0100")
  if is_shared and 60 <= minute < 1500 {
    expect judged == :unclear
  } else {
    expect judged == if 0 <= minute < elapsed { :bad } else { :healthy }
  }
}
