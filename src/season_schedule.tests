// Worked examples of how a season follows its schedule: its rows, its refusals and its orders.

import ./ring { Capacity }
import ./samples { network_of, one_canal }
import ./season { ImpossibleFlow, Settings }
import ./season_run { Run, two_hourly }
import ./syntax { Mistake }

// No water there is salty enough to turn it on.
const idle_rule = "\nrule idle sea 9000 0 0 farm 0"

const as_run = Settings { ..two_hourly, output: :as_run }

const closed_polder = "water lake 100\njunction low\npump inlet lake low 9 100\nintake farm low"

fn rows_of(network_text: Str, lines: Str, capacity: Capacity = 64) -> List<Text> {
  run = Run.of(network_of(network_text), Settings { ..two_hourly, capacity }, lines)
  run.output.lines()[1..].map(row => row.trim_prefix("2027-04-01T"))
}

test "there are rows at the start, at each interval and at the end" {
  expect rows_of(one_canal, "2027-04-01 intake farm 100\n2027-04-01T05:00:00Z end") == [
    "00:00:00Z,farm,100.0,100.0,0.0",
    "02:00:00Z,farm,100.0,100.0,2.0",
    "04:00:00Z,farm,9000.0,9000.0,3.0",
    "05:00:00Z,farm,9000.0,9000.0,3.0",
  ]
  expect rows_of(one_canal, "2027-04-01 end") == ["00:00:00Z,farm,100.0,100.0,0.0"]
}

test "a small ring keeps a front sharp, but blurs the ages behind it" {
  rows = rows_of(one_canal, "2027-04-01 intake farm 100\n2027-04-01T05:00:00Z end", capacity: 8)
  expect rows[1..] == [
    "02:00:00Z,farm,100.0,100.0,2.0",
    "04:00:00Z,farm,9000.0,9000.0,3.1",
    "05:00:00Z,farm,9000.0,9000.0,3.3",
  ]
}

test "a pulse between two rows shows in the peak" {
  rows = rows_of(one_canal, """
    2027-04-01 intake farm 100
    2027-04-01T00:10:00Z water sea 100
    2027-04-01T06:00:00Z end
    """)
  expect rows[2..] == ["04:00:00Z,farm,100.0,9000.0,3.0", "06:00:00Z,farm,100.0,100.0,3.0"]
}

test "still water keeps its salinity, and grows older" {
  rows = rows_of(one_canal, """
    2027-04-01 intake farm 100
    2027-04-01T04:00:00Z intake farm 0
    2027-04-01T06:00:00Z end
    """)
  expect rows.last() == "06:00:00Z,farm,9000.0,9000.0,5.0"
}

test "rates only have to balance after all the lines for one time" {
  inlet = "2027-04-01 pump inlet 5\n"
  expect rows_of(closed_polder, inlet + "2027-04-01 intake farm 5\n2027-04-02 end").size == 13
  expect rows_of(closed_polder, inlet + "2027-04-02 end") fails ImpossibleFlow {
    message: "at 2027-04-01T00:00:00Z, the area around 'low' would gain 5 L/s, and no free canal joins it to open water",
  }
}

test "an area that only pumps can reach can't be drawn dry" {
  expect rows_of(closed_polder, "2027-04-01 intake farm 5\n2027-04-02 end") fails ImpossibleFlow {
    message: "at 2027-04-01T00:00:00Z, the area around 'low' would lose 5 L/s, and no free canal joins it to open water",
  }
}

test "a junction takes a billion cubic metres a second of the saltiest water, and no more" {
  var network = "water sea 1000000\njunction hub\n", lines = ""
  for k in 0..=1000 {
    network += "pump p{k} sea hub 1000000000 1000000\nintake i{k} hub\n"
  }

  for k in 0..1000 {
    lines += "2027-04-01 pump p{k} 1000000000\n2027-04-01 intake i{k} 1000000000\n"
  }

  end = "2027-04-01T00:00:10Z end"
  expect Run.of(network_of(network), two_hourly, lines + end).summary().lines().last()
    == "salt (mg): 1001000000000000000000 at start + 10000000000000000000 in - 0 out "
      + "- 10000000000000000000 drawn = 1001000000000000000000 at end"
  lines += "2027-04-01 pump p1000 1\n2027-04-01 intake i1000 1\n"
  expect rows_of(network, lines + end) fails ImpossibleFlow {
    message: "at 2027-04-01T00:00:00Z, more water would reach 'hub' in a second than a parcel can hold",
  }
}

test "a canal has to hold a second of its flow" {
  expect rows_of(one_canal, "2027-04-01 intake farm 1080001\n2027-04-02 end") fails ImpossibleFlow {
    message: "at 2027-04-01T00:00:00Z, the flow would empty 'cut' in less than a second",
  }
}

test "a short stretch isn't named unless a step starts at its rate" {
  var run =
    Run(network_of(one_canal), Settings { capacity: 1, longest_step: 300, row_interval: 300 })
  (rate, end) = each((1_080_000, "2027-04-01"), (1_080_001, "2027-04-02"))
  run.follow("2027-04-01 intake farm {rate}\n{end} end") catch ImpossibleFlow(_) {}
  expect run.notices.is_empty()
}

test "only the rates in force have to be possible" {
  network = one_canal + "\nrule ration sea 500 500 0 farm 100"
  too_fast = "2027-04-01 intake farm 1080001\n"
  expect rows_of(network, too_fast + "2027-04-02 end")
    == rows_of(one_canal, "2027-04-01 intake farm 100\n2027-04-02 end")
  expect rows_of(
    network,
    too_fast + "2027-04-02 water sea 0\n2027-04-03 end",
  ) fails ImpossibleFlow {
    message: "at 2027-04-02T00:00:00Z, the flow would empty 'cut' in less than a second",
  }
}

test "a rule can be refused between two lines of the schedule" {
  network = one_canal + "\nrule idle end 9000 0 0 farm 0\nrule gulp end 500 500 0 farm 1080001"
  expect rows_of(network, "2027-04-01 intake farm 100\n2027-04-02 end") fails ImpossibleFlow {
    message: "at 2027-04-01T03:05:00Z, the flow would empty 'cut' in less than a second (rules on: gulp)",
  }
}

test "a flow that a suspended rule no longer overrules can be refused" {
  network = one_canal + "\nrule ration sea 500 500 0 farm 100"
  lines = "2027-04-01 intake farm 1080001\n2027-04-01T00:47:00Z suspend ration\n2027-04-02 end"
  expect rows_of(network, lines) fails ImpossibleFlow {
    message: "at 2027-04-01T00:47:00Z, the flow would empty 'cut' in less than a second",
  }
}

test "an as-run schedule has nothing that wasn't carried out" {
  expect Run.of(network_of(one_canal), as_run, "2027-04-01 intake farm 1\n2027-04-01 end").output
    == "2027-04-01T00:00:00Z end\n"
  var run = Run(network_of(one_canal), as_run)
  lines = "2027-04-01 intake farm 0\n2027-04-02 intake farm 1080001\n2027-04-03 end"
  expect run.follow(lines) fails ImpossibleFlow { .. }
  expect run.output == "2027-04-01T00:00:00Z intake farm 0\n"
}

test "an as-run schedule repeats a rate just where nothing else would begin a step" {
  lines = """
    2027-04-01 resume idle
    2027-04-01T00:10:00Z intake farm 100
    2027-04-01T00:20:00Z suspend idle  # A step ends here anyway.
    2027-04-01T00:33:00Z suspend idle
    2027-04-01T00:47:00Z resume idle
    2027-04-01T01:01:00Z suspend idle
    2027-04-01T01:01:00Z water sea 100
    2027-04-01T02:00:00Z end
    """
  output = Run.of(network_of(one_canal + idle_rule), as_run, lines).output
  expect output.lines() == [
    "2027-04-01T00:10:00Z intake farm 100",
    "2027-04-01T00:47:00Z intake farm 100",
    "2027-04-01T01:01:00Z water sea 100",
    "2027-04-01T02:00:00Z end",
  ]
  expect rows_of(one_canal, output, capacity: 1)
    == rows_of(one_canal + idle_rule, lines, capacity: 1)
}

test "a schedule has to be in order, and to stop at its end" {
  expect rows_of(one_canal, "2027-04-02 intake farm 1\n2027-04-01 end") fails Mistake {
    message: "the time goes back from 2027-04-02T00:00:00Z to 2027-04-01T00:00:00Z",
  }

  expect rows_of(one_canal, "2027-04-01 end\n2027-04-02 end") fails Mistake {
    message: "only suspend and resume may follow the end of the season",
  }

  expect rows_of(one_canal, each("", "2027-04-01 intake farm 1")) fails Mistake {
    message: "the last line has to be a time and the word 'end'",
  }
}

test "an order takes its place in time, even if it changes nothing" {
  lines = "2027-04-01 intake farm 100\n2027-04-01T02:47:00Z resume idle\n2027-04-01T02:46:00Z end"
  var run = Run(network_of(one_canal + idle_rule), two_hourly)
  expect run.follow(lines) fails Mistake {
    message: "the time goes back from 2027-04-01T02:47:00Z to 2027-04-01T02:46:00Z",
  }

  expect run.output.ends_with("2027-04-01T02:00:00Z,farm,100.0,100.0,2.0\n")
}

test "a season with nothing but orders before its end begins at its end" {
  expect rows_of(one_canal + idle_rule, "2027-03-31 suspend idle\n2027-04-01 end")
    == ["00:00:00Z,farm,100.0,100.0,0.0"]
}

test "orders outside the season have to name a rule, and be in order of time" {
  network = one_canal + idle_rule
  expect rows_of(network, each("", "2027-04-02 end\n") + "2027-04-03 resume farm") fails Mistake {
    message: "'farm' isn't a rule",
  }

  lines = each(
    "2027-04-02 suspend idle\n2027-04-01 resume idle\n2027-05-01 end",
    "2027-04-02 suspend idle\n2027-04-01 intake farm 1\n2027-05-01 end",
    "2027-04-02 suspend idle\n2027-04-01 end",
    "2027-04-02 end\n2027-04-01 resume idle",
    "2027-03-01 end\n2027-04-02 suspend idle\n2027-04-01 resume idle",
  )
  expect rows_of(network, lines) fails Mistake {
    message: "the time goes back from 2027-04-02T00:00:00Z to 2027-04-01T00:00:00Z",
  }
}

test "orders alone make no season" {
  expect rows_of(one_canal + idle_rule, "2027-04-01 suspend idle") fails Mistake {
    message: "the last line has to be a time and the word 'end'",
  }
}

// With one parcel, the rows show wherever a step is cut short.
test "an order cuts a step short just if it suspends or resumes its rule" {
  (first, orders, is_cut) = each(
    ("resume", "suspend", true),
    ("resume", "resume suspend", true),
    ("resume", "resume", false),
    ("resume", "suspend resume", false),
    ("suspend", "resume", true),
    ("suspend", "suspend", false),
    ("suspend", "resume suspend", false),
  )
  start = "2027-04-01 intake farm 100\n"
  end = "2027-04-01T02:00:00Z end"
  cut = rows_of(one_canal, start + "2027-04-01T00:47:00Z intake farm 100\n" + end, capacity: 1)
  uncut = rows_of(one_canal, start + end, capacity: 1)
  expect cut != uncut

  var lines = start + "2027-04-01 {first} idle\n"
  for order in orders.words() { lines += "2027-04-01T00:47:00Z {order} idle\n" }
  expect rows_of(one_canal + idle_rule, lines + end, capacity: 1)
    == if is_cut { cut } else { uncut }
}

test "the litres that were scheduled can be more than an Int holds" {
  ages = 1 << 40
  settings = Settings { capacity: 1, longest_step: ages, row_interval: ages }
  network = network_of(one_canal + "\nrule shut sea 0 0 0 farm 0")
  run = Run.of(network, settings, "2000-01-01 intake farm 1000000000\n2400-01-01 end")
  expect run.summary().lines()[2] == "farm: moved 0 L, scheduled 12622780800000000000 L"
}
