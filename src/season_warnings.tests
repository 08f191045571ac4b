// Worked examples of when an intake is warned, and of what can move or hide a warning.

import time
import ./ring { Capacity }
import ./samples { network_of, one_canal }
import ./schedule { time_text }
import ./season { Seconds, Settings }
import ./season_run { Run }

// README.md's canal. At 1,000 L/s, water takes 20 days to pass through it.
const long_canal = "water river 150\njunction end\ncanal cut river end 1728000 150\nintake farm end"

const beside_shut_lock = """
  water lake 100
  junction end
  canal cut lake end 1080 100
  pump lock lake end 1 9000
  intake farm end
  """

fn verdict_of(
  network_text: Str,
  lines: Str,
  capacity: Capacity = 64,
  longest_step: Seconds = 300,
  row_interval: Seconds = 7200,
) -> Text {
  settings = Settings { capacity, longest_step, row_interval }
  Run.of(network_of(network_text), settings, lines).summary().lines()[0]
}

// README.md's example. The river swings with the tide as it slowly turns brackish.
fn verdict_on_tidal_river(days: Int, capacity: Capacity, salty_first_hours: Int = 0) -> Text {
  start = time.parse("2027-04-01T00:00:00Z") else panic("that's a time")
  var lines = "2027-04-01 intake farm 1000\n"
  for hour in 0..min(days, 120) * 24 {
    tidal = 150.0 + 0.2 * F64(hour) + 150.0 * (0.506 * F64(hour)).sin()
    salinity = if hour < salty_first_hours { 900.0 } else { tidal }
    lines += "{time_text(start + 1h * hour)} water river {salinity.round()}\n"
  }

  lines += "{time_text(start + 24h * days)} end"
  verdict_of(long_canal, lines, capacity)
}

test "the summary gives the first of two short pulses, and the time that both lasted" {
  verdict = verdict_of(one_canal, """
    2027-04-01 intake farm 100
    2027-04-01T00:10:00Z water sea 100
    2027-04-01T07:00:00Z water sea 501
    2027-04-01T07:20:00Z water sea 100
    2027-04-02 end
    """)
  expect verdict
    == "farm: first over 500 mg/L at 2027-04-01T03:00:00Z, 0.5 hours in all, peak 9000.0 mg/L"
}

test "water that's just at an intake's limit isn't over it" {
  day = "2027-04-01 intake farm 100\n2027-04-02 end"
  expect verdict_of(one_canal + " 9000", day) == "farm: never over 9000 mg/L, peak 9000.0 mg/L"
  expect verdict_of(one_canal + " 8999", day).starts_with("farm: first over 8999 mg/L")
}

test "an intake that's off is still warned of the water at its junction" {
  day = "2027-04-01 intake other 100\n2027-04-02 end"
  expect verdict_of(one_canal + "\nintake other end", day)
    .starts_with("farm: first over 500 mg/L at 2027-04-01T03:00:00Z")
}

test "standing water only counts once it has flowed" {
  brackish = one_canal + " 99"
  expect verdict_of(brackish, each("2027-04-01 intake farm 0\n2027-04-02 end", "2027-04-01 end"))
    == "farm: no water flowed, standing at 100.0 mg/L"
  verdict = verdict_of(brackish, """
    2027-04-01 intake farm 0
    2027-04-01T04:00:00Z intake farm 1
    2027-04-01T04:00:01Z intake farm 0
    2027-04-02 end
    """)
  expect verdict
    == "farm: first over 99 mg/L at 2027-04-01T04:00:00Z, 20.0 hours in all, peak 100.0 mg/L"
}

test "a shut lock doesn't count toward the peak" {
  expect verdict_of(beside_shut_lock, "2027-04-01 intake farm 100\n2027-04-02 end")
    == "farm: never over 500 mg/L, peak 100.0 mg/L"
}

test "a shut lock doesn't take the warning's date, even if the junction is still at first" {
  salt_comes = "2027-04-20 water lake 900\n2027-05-01 end"
  expect verdict_of(beside_shut_lock, "2027-04-01 intake farm 100\n" + salt_comes)
    .starts_with("farm: first over 500 mg/L at 2027-04-20T03:00:00Z")
  a_second_late = "2027-04-01 intake farm 0\n2027-04-01T00:00:01Z intake farm 100\n"
  expect verdict_of(beside_shut_lock, a_second_late + salt_comes)
    .starts_with("farm: first over 500 mg/L at 2027-04-20T03:00:00Z")
}

// Ten like canals feed the farm, so a tenth of its water comes from the sea.
test "salt reaches an intake by one of many ways, whichever water is declared first" {
  var network = each("water sea 30000\nwater lake 150\n", "water lake 150\nwater sea 30000\n")
  network += "junction end\nintake farm end\ncanal gap sea end 100 150\n"
  for k in 0..9 { network += "canal ditch{k} lake end 100 150\n" }
  expect verdict_of(network, "2027-04-01 intake farm 45\n2027-04-02 end")
    .starts_with("farm: first over 500 mg/L at 2027-04-01T0")
}

test "merging can put off a warning by a month, and the summary says so" {
  expect verdict_on_tidal_river(122, 100_000)
    == "farm: first over 500 mg/L at 2027-06-02T01:00:00Z, 699.0 hours in all, peak 787.0 mg/L"
  expect verdict_on_tidal_river(122, 64)
    == "farm: first over 500 mg/L at 2027-07-02T09:05:00Z, 696.9 hours in all, peak 633.0 mg/L"
      + ", but merging may hide a warning from 2027-05-29T06:05:00Z"
  expect verdict_on_tidal_river(122, 32)
    == "farm: first over 500 mg/L at 2027-07-02T22:05:00Z, 697.9 hours in all, peak 631.0 mg/L"
      + ", but merging may hide a warning from 2027-05-21T00:05:00Z"
}

test "merging can hide a warning altogether, and the summary says so" {
  expect verdict_on_tidal_river(91, 100_000)
    == "farm: first over 500 mg/L at 2027-06-02T01:00:00Z, 215.0 hours in all, peak 638.0 mg/L"
  expect verdict_on_tidal_river(91, 64)
    == "farm: never over 500 mg/L, peak 494.2 mg/L"
      + ", but merging may hide a warning from 2027-05-29T06:05:00Z"
}

test "merging can hide a warning long after the first, and the summary says so" {
  first_over = "farm: first over 500 mg/L at 2027-04-21T00:00:00Z"
  expect verdict_on_tidal_river(91, 100_000, salty_first_hours: 2)
    == "{first_over}, 217.0 hours in all, peak 900.0 mg/L"
  expect verdict_on_tidal_river(91, 64, salty_first_hours: 2)
    == "{first_over}, 2.0 hours in all, peak 900.0 mg/L"
      + ", but merging may hide a warning from 2027-05-29T06:05:00Z"
}

test "merging can bring a warning forward" {
  lines = "2027-04-01 intake farm 100\n2027-04-01T02:00:00Z end"
  expect verdict_of(one_canal, lines) == "farm: never over 500 mg/L, peak 100.0 mg/L"
  expect verdict_of(one_canal, lines, capacity: 1)
    .starts_with("farm: first over 500 mg/L at 2027-04-01T00:10:00Z")
}

// The water that arrives then came in 20 days earlier, just after the intake had started again.
test "merging blurs ages in water of one salinity, and the summary gives no sign" {
  network = network_of(long_canal)
  lines = """
    2027-04-01 intake farm 1000
    2027-05-01 intake farm 0
    2027-07-01 intake farm 1000
    2027-07-21T05:00:00Z end
    """
  (capacity, hours) = each((64, "1228.5"), (100_000, "480.0"))
  run = Run.of(network, Settings { capacity, longest_step: 300, row_interval: 3600 }, lines)
  expect run.output.lines().last() == "2027-07-21T05:00:00Z,farm,150.0,150.0,{hours}"
  expect run.summary().lines()[0] == "farm: never over 500 mg/L, peak 150.0 mg/L"
}

test "many junctions can hide a pulse that's longer than a step, and a shorter step shows it" {
  var network = "water j0 150\n"
  for k in 1..=40 {
    network += "junction j{k}\ncanal c{k} j{k - 1} j{k} 3150 150\n"
  }

  network += "intake farm j40"
  lines = """
    2027-04-01 intake farm 1000
    2027-04-01T01:00:00Z water j0 800
    2027-04-01T01:20:00Z water j0 150
    2027-04-03 end
    """
  expect verdict_of(network, lines, capacity: each(64, 1000))
    == "farm: never over 500 mg/L, peak 453.7 mg/L"
  expect verdict_of(network, lines, longest_step: 60)
    == "farm: first over 500 mg/L at 2027-04-02T12:00:00Z, 0.3 hours in all, peak 799.1 mg/L"

  // Rows cut steps short too.
  expect verdict_of(network, lines, row_interval: 3600)
    == "farm: never over 500 mg/L, peak 453.7 mg/L"
  expect verdict_of(network, lines, row_interval: 360)
    == "farm: first over 500 mg/L at 2027-04-02T12:06:00Z, 0.1 hours in all, peak 504.1 mg/L"
}

// The sea's share is 1 part in 61, which would make 639 mg/L.
test "whole litres a second can hide a small seep, or nearly double it" {
  network = """
    water lake 150
    water sea 30000
    junction end
    canal ditch lake end 10 150
    canal seep sea end 10 150 60
    intake farm end
    """
  expect verdict_of(network, "2027-04-01 intake farm 30\n2027-04-02 end")
    == "farm: never over 500 mg/L, peak 150.0 mg/L"
  expect verdict_of(network, "2027-04-01 intake farm 31\n2027-04-02 end")
    .ends_with("peak 1112.9 mg/L")
}

// The sea's share is just half a litre a second, which would make 647.5 mg/L.
test "the order of a network's lines can decide whether a small intake is warned" {
  (sea, lake) = ("water sea 30000\n", "water lake 150\n")
  rest = """
    junction end
    canal seep sea end 1000 30000 59
    canal ditch lake end 1000 150 1
    intake farm end
    """
  april = "2027-04-01 intake farm 30\n2027-05-01 end"
  expect verdict_of(sea + lake + rest, april) == "farm: never over 500 mg/L, peak 150.0 mg/L"
  expect verdict_of(lake + sea + rest, april)
    == "farm: first over 500 mg/L at 2027-04-01T00:00:00Z, 720.0 hours in all, peak 1145.0 mg/L"
}
