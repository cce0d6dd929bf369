fn describe(name: Str) -> Text {
  parsed = parse(name) else return "unreadable"
  "{parsed.node else "nobody"} {time.format(parsed.start)[..16]} {time.format(parsed.end)[..16]}"
}

test "a period is read in UTC" {
  expect describe("A20270107.0600+0100-0615+0100_n1.xml") == "n1 2027-01-07T05:00 2027-01-07T05:15"
  expect describe("A20270107.2200-0330-2215-0330_n1") == "n1 2027-01-08T01:30 2027-01-08T01:45"
  expect describe("C20270107.0600+0000-20270109.0600+0000_n1")
    == "n1 2027-01-07T06:00 2027-01-09T06:00"
}

test "a period can end at midnight" {
  expect describe("A20271231.2345+0000-{each("0000", "2400")}+0000_n1")
    == "n1 2027-12-31T23:45 2028-01-01T00:00"
}

test "a period can end as the clocks go back" {
  expect describe("A20271031.0245+0200-0200+0100_n1") == "n1 2027-10-31T00:45 2027-10-31T01:00"
}

type Minute = Int where 0 <= it < 1440
type Offset = Int where -720 <= it <= 840

fn hours_and_minutes(minutes: Int) -> Text {
  "{(minutes / 60).zero_pad(2)}{(minutes % 60).zero_pad(2)}"
}

test "any period of up to a day reads back, in any zone" (
  start: Minute,
  extra: Minute,
  offset: Offset,
) {
  end = start + 1 + extra
  zone = "{if offset < 0 { "-" } else { "+" }}{hours_and_minutes(offset.abs())}"
  name = "A20280229.{hours_and_minutes(start)}{zone}-{hours_and_minutes(end % 1440)}{zone}_n1.xml"
  midnight = time.parse("2028-02-29T00:00:00Z") else panic("a valid time")
  parsed = parse(name) else panic("it's in the standard form")
  expect parsed.start == midnight + 1m * (start - offset)
  expect parsed.end == midnight + 1m * (end - offset)
}

test "the job, the count and the extensions aren't part of the node" {
  name = "A20270107.0600+0000-0615+0000{each("", "_-7")}_rnc_1.north{each("", "_-_2")}"
  expect parse("{name}{each("", ".csv", ".xml.gz")}")?.node == "rnc_1.north"
}

test "a name with no sender still gives its period" {
  rest = "{each("", "_", "_-7", "_-_2", "_-7_-_2")}{each("", ".xml", ".dat")}"
  expect describe("A20270107.0600+0000-0615+0000{rest}")
    == "nobody 2027-01-07T06:00 2027-01-07T06:15"
}

test "a name in another form isn't read" {
  name = each(
    "",
    "cells.csv",
    "_n1",
    "E20270107.0600+0000-0615+0000_n1",
    "A20270230.0600+0000-0615+0000_n1",
    "A20270107.0660+0000-0715+0000_n1",
    "A20270107.2500+0000-0615+0000_n1",
    "A20270107.0600-0615_n1",
    "C20270107.0600+0000-20270106.0600+0000_n1",
  )
  expect parse(name) is none
}

test "a damaged name never gives an empty period" (position: u8, replacement: Char, is_cut: Bool) {
  name = "C20270107.0600+0100-20270107.0615+0100_-7_n1_-_2.xml"
  at = Int(position) % name.size
  damaged = "{name[..at]}{replacement}{if is_cut { "" } else { name[at + 1..] }}"
  if parse(damaged) is some(parsed) { expect parsed.start < parsed.end }
}
