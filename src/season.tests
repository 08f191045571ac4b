import random
import tasks
import time
import ./plain_season { Order, Period, PlainSeason, Row, april_time }
import ./samples { network_of, possible_rates, random_network, random_rule }
import ./season_run { Run }
import ./syntax { Mistake }

// At 100 L/s, water takes three hours to pass through the cut.
const one_canal = "water sea 9000\njunction end\ncanal cut sea end 1080 100\nintake farm end"

// No water there is salty enough to turn it on.
const idle_rule = "\nrule idle sea 9000 0 0 farm 0"

const two_hourly = Settings { capacity: 64, longest_step: 300, row_interval: 7200 }
const as_run = Settings { ..two_hourly, output: :as_run }

fn rows_of(network_text: Str, lines: Str, capacity: Capacity = 64) -> List<Text> {
  run = Run.of(network_of(network_text), Settings { ..two_hourly, capacity }, lines)
  run.output.lines()[1..].map(row => row.trim_prefix("2027-04-01T"))
}

test "there are rows at the start, at each interval and at the end" {
  expect rows_of(one_canal, "2027-04-01 intake farm 100\n2027-04-01T05:00:00Z end") == [
    "00:00:00Z,farm,100.0,100.0,0.0",
    "02:00:00Z,farm,100.0,100.0,2.0",
    "04:00:00Z,farm,9000.0,9000.0,3.0",
    "05:00:00Z,farm,9000.0,9000.0,3.0",
  ]
  expect rows_of(one_canal, "2027-04-01 end") == ["00:00:00Z,farm,100.0,100.0,0.0"]
}

test "a small ring keeps a front sharp, but blurs the ages behind it" {
  rows = rows_of(one_canal, "2027-04-01 intake farm 100\n2027-04-01T05:00:00Z end", capacity: 8)
  expect rows[1..] == [
    "02:00:00Z,farm,100.0,100.0,2.0",
    "04:00:00Z,farm,9000.0,9000.0,3.1",
    "05:00:00Z,farm,9000.0,9000.0,3.3",
  ]
}

test "a pulse between two rows shows in the peak" {
  rows = rows_of(one_canal, """
    2027-04-01 intake farm 100
    2027-04-01T00:10:00Z water sea 100
    2027-04-01T06:00:00Z end
    """)
  expect rows[2..] == ["04:00:00Z,farm,100.0,9000.0,3.0", "06:00:00Z,farm,100.0,100.0,3.0"]
}

test "still water keeps its salinity, and grows older" {
  rows = rows_of(one_canal, """
    2027-04-01 intake farm 100
    2027-04-01T04:00:00Z intake farm 0
    2027-04-01T06:00:00Z end
    """)
  expect rows.last() == "06:00:00Z,farm,9000.0,9000.0,5.0"
}

const closed_polder = "water lake 100\njunction low\npump inlet lake low 9 100\nintake farm low"

test "rates only have to balance after all the lines for one time" {
  inlet = "2027-04-01 pump inlet 5\n"
  expect rows_of(closed_polder, inlet + "2027-04-01 intake farm 5\n2027-04-02 end").size == 13
  expect rows_of(closed_polder, inlet + "2027-04-02 end") fails ImpossibleFlow {
    message: "at 2027-04-01T00:00:00Z, the area around 'low' would gain 5 L/s, and no free canal joins it to open water",
  }
}

test "an area that only pumps can reach can't be drawn dry" {
  expect rows_of(closed_polder, "2027-04-01 intake farm 5\n2027-04-02 end") fails ImpossibleFlow {
    message: "at 2027-04-01T00:00:00Z, the area around 'low' would lose 5 L/s, and no free canal joins it to open water",
  }
}

test "a junction takes a billion cubic metres a second of the saltiest water, and no more" {
  var network = "water sea 1000000\njunction hub\n", lines = ""
  for k in 0..=1000 {
    network += "pump p{k} sea hub 1000000000 1000000\nintake i{k} hub\n"
  }

  for k in 0..1000 {
    lines += "2027-04-01 pump p{k} 1000000000\n2027-04-01 intake i{k} 1000000000\n"
  }

  end = "2027-04-01T00:00:10Z end"
  expect Run.of(network_of(network), two_hourly, lines + end).summary().lines().last()
    == "salt (mg): 1001000000000000000000 at start + 10000000000000000000 in - 0 out "
      + "- 10000000000000000000 drawn = 1001000000000000000000 at end"
  lines += "2027-04-01 pump p1000 1\n2027-04-01 intake i1000 1\n"
  expect rows_of(network, lines + end) fails ImpossibleFlow {
    message: "at 2027-04-01T00:00:00Z, more water would reach 'hub' in a second than a parcel can hold",
  }
}

test "a canal has to hold a second of its flow" {
  expect rows_of(one_canal, "2027-04-01 intake farm 1080001\n2027-04-02 end") fails ImpossibleFlow {
    message: "at 2027-04-01T00:00:00Z, the flow would empty 'cut' in less than a second",
  }
}

test "a short stretch isn't named unless a step starts at its rate" {
  var run =
    Run(network_of(one_canal), Settings { capacity: 1, longest_step: 300, row_interval: 300 })
  (rate, end) = each((1_080_000, "2027-04-01"), (1_080_001, "2027-04-02"))
  run.follow("2027-04-01 intake farm {rate}\n{end} end") catch ImpossibleFlow(_) {}
  expect run.notices.is_empty()
}

test "only the rates in force have to be possible" {
  network = one_canal + "\nrule ration sea 500 500 0 farm 100"
  too_fast = "2027-04-01 intake farm 1080001\n"
  expect rows_of(network, too_fast + "2027-04-02 end")
    == rows_of(one_canal, "2027-04-01 intake farm 100\n2027-04-02 end")
  expect rows_of(
    network,
    too_fast + "2027-04-02 water sea 0\n2027-04-03 end",
  ) fails ImpossibleFlow {
    message: "at 2027-04-02T00:00:00Z, the flow would empty 'cut' in less than a second",
  }
}

test "a rule can be refused between two lines of the schedule" {
  network = one_canal + "\nrule idle end 9000 0 0 farm 0\nrule gulp end 500 500 0 farm 1080001"
  expect rows_of(network, "2027-04-01 intake farm 100\n2027-04-02 end") fails ImpossibleFlow {
    message: "at 2027-04-01T03:05:00Z, the flow would empty 'cut' in less than a second (rules on: gulp)",
  }
}

test "a flow that a suspended rule no longer overrules can be refused" {
  network = one_canal + "\nrule ration sea 500 500 0 farm 100"
  lines = "2027-04-01 intake farm 1080001\n2027-04-01T00:47:00Z suspend ration\n2027-04-02 end"
  expect rows_of(network, lines) fails ImpossibleFlow {
    message: "at 2027-04-01T00:47:00Z, the flow would empty 'cut' in less than a second",
  }
}

test "an as-run schedule has nothing that wasn't carried out" {
  expect Run.of(network_of(one_canal), as_run, "2027-04-01 intake farm 1\n2027-04-01 end").output
    == "2027-04-01T00:00:00Z end\n"
  var run = Run(network_of(one_canal), as_run)
  lines = "2027-04-01 intake farm 0\n2027-04-02 intake farm 1080001\n2027-04-03 end"
  expect run.follow(lines) fails ImpossibleFlow { .. }
  expect run.output == "2027-04-01T00:00:00Z intake farm 0\n"
}

test "an as-run schedule repeats a rate just where nothing else would begin a step" {
  lines = """
    2027-04-01 resume idle
    2027-04-01T00:10:00Z intake farm 100
    2027-04-01T00:20:00Z suspend idle  # A step ends here anyway.
    2027-04-01T00:33:00Z suspend idle
    2027-04-01T00:47:00Z resume idle
    2027-04-01T01:01:00Z suspend idle
    2027-04-01T01:01:00Z water sea 100
    2027-04-01T02:00:00Z end
    """
  output = Run.of(network_of(one_canal + idle_rule), as_run, lines).output
  expect output.lines() == [
    "2027-04-01T00:10:00Z intake farm 100",
    "2027-04-01T00:47:00Z intake farm 100",
    "2027-04-01T01:01:00Z water sea 100",
    "2027-04-01T02:00:00Z end",
  ]
  expect rows_of(one_canal, output, capacity: 1)
    == rows_of(one_canal + idle_rule, lines, capacity: 1)
}

test "a schedule has to be in order, and to stop at its end" {
  expect rows_of(one_canal, "2027-04-02 intake farm 1\n2027-04-01 end") fails Mistake {
    message: "the time goes back from 2027-04-02T00:00:00Z to 2027-04-01T00:00:00Z",
  }

  expect rows_of(one_canal, "2027-04-01 end\n2027-04-02 end") fails Mistake {
    message: "only suspend and resume may follow the end of the season",
  }

  expect rows_of(one_canal, each("", "2027-04-01 intake farm 1")) fails Mistake {
    message: "the last line has to be a time and the word 'end'",
  }
}

test "an order takes its place in time, even if it changes nothing" {
  lines = "2027-04-01 intake farm 100\n2027-04-01T02:47:00Z resume idle\n2027-04-01T02:46:00Z end"
  var run = Run(network_of(one_canal + idle_rule), two_hourly)
  expect run.follow(lines) fails Mistake {
    message: "the time goes back from 2027-04-01T02:47:00Z to 2027-04-01T02:46:00Z",
  }

  expect run.output.ends_with("2027-04-01T02:00:00Z,farm,100.0,100.0,2.0\n")
}

test "a season with nothing but orders before its end begins at its end" {
  expect rows_of(one_canal + idle_rule, "2027-03-31 suspend idle\n2027-04-01 end")
    == ["00:00:00Z,farm,100.0,100.0,0.0"]
}

test "orders outside the season have to name a rule, and be in order of time" {
  network = one_canal + idle_rule
  expect rows_of(network, each("", "2027-04-02 end\n") + "2027-04-03 resume farm") fails Mistake {
    message: "'farm' isn't a rule",
  }

  lines = each(
    "2027-04-02 suspend idle\n2027-04-01 resume idle\n2027-05-01 end",
    "2027-04-02 suspend idle\n2027-04-01 intake farm 1\n2027-05-01 end",
    "2027-04-02 suspend idle\n2027-04-01 end",
    "2027-04-02 end\n2027-04-01 resume idle",
    "2027-03-01 end\n2027-04-02 suspend idle\n2027-04-01 resume idle",
  )
  expect rows_of(network, lines) fails Mistake {
    message: "the time goes back from 2027-04-02T00:00:00Z to 2027-04-01T00:00:00Z",
  }
}

test "orders alone make no season" {
  expect rows_of(one_canal + idle_rule, "2027-04-01 suspend idle") fails Mistake {
    message: "the last line has to be a time and the word 'end'",
  }
}

// With one parcel, the rows show wherever a step is cut short.
test "an order cuts a step short just if it suspends or resumes its rule" {
  (first, orders, is_cut) = each(
    ("resume", "suspend", true),
    ("resume", "resume suspend", true),
    ("resume", "resume", false),
    ("resume", "suspend resume", false),
    ("suspend", "resume", true),
    ("suspend", "suspend", false),
    ("suspend", "resume suspend", false),
  )
  start = "2027-04-01 intake farm 100\n"
  end = "2027-04-01T02:00:00Z end"
  cut = rows_of(one_canal, start + "2027-04-01T00:47:00Z intake farm 100\n" + end, capacity: 1)
  uncut = rows_of(one_canal, start + end, capacity: 1)
  expect cut != uncut

  var lines = start + "2027-04-01 {first} idle\n"
  for order in orders.words() { lines += "2027-04-01T00:47:00Z {order} idle\n" }
  expect rows_of(one_canal + idle_rule, lines + end, capacity: 1)
    == if is_cut { cut } else { uncut }
}

fn verdict_of(
  network_text: Str,
  lines: Str,
  capacity: Capacity = 64,
  longest_step: Seconds = 300,
) -> Text {
  settings = Settings { ..two_hourly, capacity, longest_step }
  Run.of(network_of(network_text), settings, lines).summary().lines()[0]
}

test "the summary gives the first of two short pulses, and the time that both lasted" {
  verdict = verdict_of(one_canal, """
    2027-04-01 intake farm 100
    2027-04-01T00:10:00Z water sea 100
    2027-04-01T07:00:00Z water sea 501
    2027-04-01T07:20:00Z water sea 100
    2027-04-02 end
    """)
  expect verdict
    == "farm: first over 500 mg/L at 2027-04-01T03:00:00Z, 0.5 hours in all, peak 9000.0 mg/L"
}

test "the litres that were scheduled can be more than an Int holds" {
  ages = 1 << 40
  settings = Settings { capacity: 1, longest_step: ages, row_interval: ages }
  network = network_of(one_canal + "\nrule shut sea 0 0 0 farm 0")
  run = Run.of(network, settings, "2000-01-01 intake farm 1000000000\n2400-01-01 end")
  expect run.summary().lines()[2] == "farm: moved 0 L, scheduled 12622780800000000000 L"
}

test "water that's just at an intake's limit isn't over it" {
  day = "2027-04-01 intake farm 100\n2027-04-02 end"
  expect verdict_of(one_canal + " 9000", day) == "farm: never over 9000 mg/L, peak 9000.0 mg/L"
  expect verdict_of(one_canal + " 8999", day).starts_with("farm: first over 8999 mg/L")
}

test "an intake that's off is still warned of the water at its junction" {
  day = "2027-04-01 intake other 100\n2027-04-02 end"
  expect verdict_of(one_canal + "\nintake other end", day)
    .starts_with("farm: first over 500 mg/L at 2027-04-01T03:00:00Z")
}

test "standing water only counts once it has flowed" {
  brackish = one_canal + " 99"
  expect verdict_of(brackish, each("2027-04-01 intake farm 0\n2027-04-02 end", "2027-04-01 end"))
    == "farm: no water flowed, standing at 100.0 mg/L"
  verdict = verdict_of(brackish, """
    2027-04-01 intake farm 0
    2027-04-01T04:00:00Z intake farm 1
    2027-04-01T04:00:01Z intake farm 0
    2027-04-02 end
    """)
  expect verdict
    == "farm: first over 99 mg/L at 2027-04-01T04:00:00Z, 20.0 hours in all, peak 100.0 mg/L"
}

const beside_shut_lock = """
  water lake 100
  junction end
  canal cut lake end 1080 100
  pump lock lake end 1 9000
  intake farm end
  """

test "a shut lock doesn't count toward the peak" {
  expect verdict_of(beside_shut_lock, "2027-04-01 intake farm 100\n2027-04-02 end")
    == "farm: never over 500 mg/L, peak 100.0 mg/L"
}

test "a shut lock doesn't take the warning's date, even if the junction is still at first" {
  salt_comes = "2027-04-20 water lake 900\n2027-05-01 end"
  expect verdict_of(beside_shut_lock, "2027-04-01 intake farm 100\n" + salt_comes)
    .starts_with("farm: first over 500 mg/L at 2027-04-20T03:00:00Z")
  a_second_late = "2027-04-01 intake farm 0\n2027-04-01T00:00:01Z intake farm 100\n"
  expect verdict_of(beside_shut_lock, a_second_late + salt_comes)
    .starts_with("farm: first over 500 mg/L at 2027-04-20T03:00:00Z")
}

// Ten like canals feed the farm, so a tenth of its water comes from the sea.
test "salt reaches an intake by one of many ways, whichever water is declared first" {
  var network = each("water sea 30000\nwater lake 150\n", "water lake 150\nwater sea 30000\n")
  network += "junction end\nintake farm end\ncanal gap sea end 100 150\n"
  for k in 0..9 { network += "canal ditch{k} lake end 100 150\n" }
  expect verdict_of(network, "2027-04-01 intake farm 45\n2027-04-02 end")
    .starts_with("farm: first over 500 mg/L at 2027-04-01T0")
}

// README.md's example. The river swings with the tide as it slowly turns brackish, and its water
// takes 20 days to reach the farm.
fn verdict_on_tidal_river(days: Int, capacity: Capacity, salty_first_hours: Int = 0) -> Text {
  start = time.parse("2027-04-01T00:00:00Z") else panic("that's a time")
  var lines = "2027-04-01 intake farm 1000\n"
  for hour in 0..min(days, 120) * 24 {
    tidal = 150.0 + 0.2 * F64(hour) + 150.0 * (0.506 * F64(hour)).sin()
    salinity = if hour < salty_first_hours { 900.0 } else { tidal }
    lines += "{time_text(start + 1h * hour)} water river {salinity.round()}\n"
  }

  lines += "{time_text(start + 24h * days)} end"
  network = "water river 150\njunction end\ncanal cut river end 1728000 150\nintake farm end"
  verdict_of(network, lines, capacity)
}

test "merging can put off a warning by a month, and the summary says so" {
  expect verdict_on_tidal_river(122, 100_000)
    == "farm: first over 500 mg/L at 2027-06-02T01:00:00Z, 699.0 hours in all, peak 787.0 mg/L"
  expect verdict_on_tidal_river(122, 64)
    == "farm: first over 500 mg/L at 2027-07-02T09:05:00Z, 696.9 hours in all, peak 633.0 mg/L"
      + ", but merging may hide a warning from 2027-05-29T06:05:00Z"
  expect verdict_on_tidal_river(122, 32)
    == "farm: first over 500 mg/L at 2027-07-02T22:05:00Z, 697.9 hours in all, peak 631.0 mg/L"
      + ", but merging may hide a warning from 2027-05-21T00:05:00Z"
}

test "merging can hide a warning altogether, and the summary says so" {
  expect verdict_on_tidal_river(91, 100_000)
    == "farm: first over 500 mg/L at 2027-06-02T01:00:00Z, 215.0 hours in all, peak 638.0 mg/L"
  expect verdict_on_tidal_river(91, 64)
    == "farm: never over 500 mg/L, peak 494.2 mg/L"
      + ", but merging may hide a warning from 2027-05-29T06:05:00Z"
}

test "merging can hide a warning long after the first, and the summary says so" {
  first_over = "farm: first over 500 mg/L at 2027-04-21T00:00:00Z"
  expect verdict_on_tidal_river(91, 100_000, salty_first_hours: 2)
    == "{first_over}, 217.0 hours in all, peak 900.0 mg/L"
  expect verdict_on_tidal_river(91, 64, salty_first_hours: 2)
    == "{first_over}, 2.0 hours in all, peak 900.0 mg/L"
      + ", but merging may hide a warning from 2027-05-29T06:05:00Z"
}

test "merging can bring a warning forward" {
  lines = "2027-04-01 intake farm 100\n2027-04-01T02:00:00Z end"
  expect verdict_of(one_canal, lines) == "farm: never over 500 mg/L, peak 100.0 mg/L"
  expect verdict_of(one_canal, lines, capacity: 1)
    .starts_with("farm: first over 500 mg/L at 2027-04-01T00:10:00Z")
}

test "many junctions can hide a pulse that's longer than a step, and a shorter step shows it" {
  var network = "water j0 150\n"
  for k in 1..=40 {
    network += "junction j{k}\ncanal c{k} j{k - 1} j{k} 3150 150\n"
  }

  network += "intake farm j40"
  lines = """
    2027-04-01 intake farm 1000
    2027-04-01T01:00:00Z water j0 800
    2027-04-01T01:20:00Z water j0 150
    2027-04-03 end
    """
  expect verdict_of(network, lines, capacity: each(64, 1000))
    == "farm: never over 500 mg/L, peak 453.7 mg/L"
  expect verdict_of(network, lines, longest_step: 60)
    == "farm: first over 500 mg/L at 2027-04-02T12:00:00Z, 0.3 hours in all, peak 799.1 mg/L"
}

// The sea's share is 1 part in 61, which would make 639 mg/L.
test "whole litres a second can hide a small seep, or nearly double it" {
  network = """
    water lake 150
    water sea 30000
    junction end
    canal ditch lake end 10 150
    canal seep sea end 10 150 60
    intake farm end
    """
  expect verdict_of(network, "2027-04-01 intake farm 30\n2027-04-02 end")
    == "farm: never over 500 mg/L, peak 150.0 mg/L"
  expect verdict_of(network, "2027-04-01 intake farm 31\n2027-04-02 end")
    .ends_with("peak 1112.9 mg/L")
}

test "a season's schedule and rows can be far larger than its memory" {
  written = tasks.isolated(limits: tasks.Limits { memory: 128 << 10 }, () => {
    settings = Settings { capacity: 8, longest_step: 300, row_interval: 600 }
    var run = Run(network_of(one_canal), settings, keeps_output: false)
    for tick in 0..20_000 {
      time = time_text(Moment.from_seconds(tick * 600))
      run.follow("{time} intake farm {tick % 200}")
    }

    run.bytes_written
  })

  expect written > 800_000
}

test "a schedule's orders can be far larger than its memory" {
  summary = tasks.isolated(limits: tasks.Limits { memory: 128 << 10 }, () => {
    settings = Settings { capacity: 8, longest_step: 300, row_interval: 600, output: :as_run }
    network = network_of(one_canal + "\nrule draw sea 0 0 0 farm 100")
    var run = Run(network, settings, keeps_output: false)
    run.follow("1970-01-01 intake farm 0")
    for tick in 0..=20_000 {
      time = time_text(Moment.from_seconds(tick * 360))
      run.follow("{time} {["resume", "suspend"][tick % 2]} draw")
    }

    run.summary()
  })

  expect summary.lines()[1]
    == "draw: first on at 1970-01-01T00:00:00Z, 1000.0 hours in all, starts 10000, suspended 1000.0 hours"
}

// Water of 9000 and 0 mg/L goes round in a circle, so the rule switches at every step.
test "a rule can switch far more often than its memory could note" {
  network = """
    junction a
    junction b
    pump there a b 30 9000
    pump back b a 30 0
    water sea 0
    water lake 0
    pump mill lake sea 30 0
    rule flip b 500 500 0 mill 1
    """
  settings = Settings {
    capacity: 8,
    longest_step: 300,
    row_interval: 600,
    output: each(Output.all),
  }

  summary = tasks.isolated(limits: tasks.Limits { memory: 128 << 10 }, () => {
    var run = Run(network_of(network), settings, keeps_output: false)
    run.follow("2027-01-01 pump there 100\n2027-01-01 pump back 100\n2027-07-01 end")
    run.summary()
  })

  expect summary.lines()[..2] == [
    "flip: first on at 2027-01-01T00:05:00Z, 2172.0 hours in all, starts 26064",
    "mill: moved 7819200 L, scheduled 0 L",
  ]
}

fn before_the_season(network: Network) -> Period {
  Period {
    seconds: 0,
    rates: Rates { pumping: network.canals.map(_ => 0), draws: network.intakes.map(_ => 0) },
    salinities: network.nodes.map(node => if node.kind is :open_water(level) {
      Int(level)
    } else {
      0
    }),
  }
}

// Some periods take no time, so that a later line for the same time overrules an earlier one.
fn random_period(edit rng: random.Rng, network: Network, last: Period, saltiest: Int) -> Period {
  Period {
    seconds: [0, 1, 3600, 7200, rng.below(20_000), rng.below(20_000)][rng.below(6)],
    rates: if rng.below(4) == 0 { last.rates } else { possible_rates(edit rng, network, 30) },
    salinities: last.salinities.map(level => if rng.below(2) == 0 {
      level
    } else {
      rng.below(saltiest + 1)
    }),
  }
}

// When orders are given. Those before or after the season may also be just at its start or its end.
type Timing = before | during | after

// They're in order of time. Many share theirs with another order, another line or a step's start.
fn RandomSeason.random_orders(
  self,
  edit rng: random.Rng,
  timing: Timing,
  count: Int,
) -> List<Order> {
  if @network.rules.is_empty() { return [] }
  var orders = List<Order>(), time = 0
  for _ in 0..count {
    period_start = @periods[..rng.below(@periods.size + 1)].sum(period => period.seconds)
    any_time = rng.below(@seconds() + 1)
    distance = [0, 1, rng.below(10_000_000)][rng.below(3)]
    time = match timing {
      :before => -distance
      :during => [time, period_start, any_time, any_time / 300 * 300][rng.below(4)]
      :after => @seconds() + distance
    }

    orders.push(Order {
      time,
      rule: rng.below(@network.rules.size),
      is_suspended: rng.below(2) == 0,
    })
  }

  orders.sorted_by(order => order.time)
}

fn RandomSeason.line_for(self, order: Order) -> Text {
  verb = if order.is_suspended { "suspend" } else { "resume" }
  "{schedule_time(order.time)} {verb} {@network.rules[order.rule].name}"
}

// The time that's so many seconds after a drawn season's start, or before it if they're negative.
fn schedule_time(seconds: Int) -> Text {
  start = time.parse(april_time(0)) else panic("that's a time")
  time_text(start + Duration.from_seconds(seconds))
}

// What a schedule has to say, after the time, to get from one period to the next.
fn changes_between(network: Network, last: Period, next: Period) -> List<Text> {
  var changes = List<Text>()
  for id, rate in next.rates.pumping {
    if rate != last.rates.pumping[id] { changes.push("pump {network.canals[id].name} {rate}") }
  }

  for id, rate in next.rates.draws {
    if rate != last.rates.draws[id] { changes.push("intake {network.intakes[id].name} {rate}") }
  }

  for id, level in next.salinities {
    if network.is_open(id) and level != last.salinities[id] {
      changes.push("water {network.nodes[id].name} {level}")
    }
  }

  changes
}

// The two versions add up ages in different ways, so one that's halfway may round either way.
fn expect_same_rows(printed: [Str], rows: [Row]) {
  expect printed.size == rows.size
  for i, row in rows {
    (rest, hours) = printed[i].cut_last(',')
    expect rest
      == "{april_time(row.time)},{row.intake},{row.water.salinity().to_fixed(1)},{row.peak.to_fixed(1)}"
    expect [-1e-9, 1e-9].any(error => hours == (row.water.age / 3600.0 + error).abs().to_fixed(1))
  }
}

// The lines are the periods and the orders written as a schedule.
data RandomSeason {
  network: Network,
  without_rules: Network,
  rule_lines: List<Text>,
  settings: Settings,
  periods: List<Period>,
  orders: List<Order>,
  lines: List<Text>,
}

// Its salinities go up to one of the ceilings. With 2, gaps tie and water is at its limit.
fn RandomSeason.new(
  edit rng: random.Rng,
  ceilings: [Int] = [2, 30_000, 1_000_000],
  rule_count: Int = 0,
  order_count: Int = 0,
) -> RandomSeason {
  saltiest = ceilings[rng.below(ceilings.size)]
  without_rules = random_network(edit rng, 0, saltiest)
  var network = without_rules, rule_lines = List<Text>()
  for _ in 0..rule_count {
    line = random_rule(edit rng, network, saltiest) else continue
    network.read_line(line)
    rule_lines.push(line)
  }

  settings = Settings {
    capacity: [1, 2, 3, 8, 64][rng.below(5)],
    longest_step: [300, 200 + rng.below(2000), 86_400][rng.below(3)],
    row_interval: [3600, 500 + rng.below(9000), 86_400][rng.below(3)],
  }

  var last = before_the_season(network), now = 0, periods = List<Period>(), lines = List<Text>()
  for _ in 0..rng.below(12) {
    period = random_period(edit rng, network, last, saltiest)
    var changes = changes_between(network, last, period)
    rng.shuffle(edit changes)
    for change in changes { lines.push("{schedule_time(now)} {change}") }
    if changes.is_empty() { continue }  // It takes a line to begin a period.
    periods.push(period)
    now += period.seconds
    last = period
  }

  var drawn = RandomSeason {
    network,
    without_rules,
    rule_lines,
    settings,
    periods,
    orders: [],
    lines: [],
  }

  drawn.orders = drawn.random_orders(edit rng, :during, order_count)
  order_lines = drawn.orders.map(order => drawn.line_for(order))

  // The sort is stable, so at any one time the orders come all before or all after the other lines.
  drawn.lines = if rng.below(2) == 0 { order_lines + lines } else { lines + order_lines }
  drawn.lines.sort_by(line => line.cut(' ').0)
  drawn.lines.push("{schedule_time(now)} end")
  drawn
}

fn RandomSeason.seconds(self) -> Int { @periods.sum(period => period.seconds) }

fn RandomSeason.run(self) -> Run { Run.of(@network, @settings, @lines.join("\n")) }

// Each intake's line of the summary.
fn RandomSeason.verdicts(self) -> List<Text> {
  @run().summary().lines()[..@network.intakes.size].map(line => "{line}")
}

fn RandomSeason.run_plain(self, capacity: Capacity) -> PlainSeason {
  Settings { longest_step, row_interval, .. } = @settings
  var plain = PlainSeason(@network, capacity, longest_step, row_interval, @orders)
  for period in @periods { plain.run(period) }
  plain
}

fn expect_same_as_plain(drawn: RandomSeason) {
  plain = drawn.run_plain(drawn.settings.capacity)
  run = drawn.run()
  expect_same_rows(run.output.lines()[1..], plain.rows())
  expect run.summary() == plain.summary().join("\n")

  // A row only gives an age to within six minutes.
  for id, intake in drawn.network.intakes {
    age = F64(drawn.seconds()) - run.season.waterways.sample(id).water.entered
    expect (age - plain.seen[intake.junction].age).abs() < 1e-6
  }
}

test "a season agrees with a plain one, in every row and in its summary" (seed: u32) {
  var rng = random.new(seed)
  expect_same_as_plain(RandomSeason(edit rng))
}

test "a season with rules agrees with a plain one too" (seed: u32) {
  var rng = random.new(seed)
  expect_same_as_plain(RandomSeason(edit rng, rule_count: 4, order_count: each(0, 12)))
}

test "a season names the same short stretches as a plain one" (seed: u32) {
  var rng = random.new(seed)
  var drawn = RandomSeason(edit rng, rule_count: 4, order_count: 6)
  drawn.settings.output = Output.all[rng.below(2)]

  // Water takes some minutes to pass through a drawn stretch, so these have to be hours.
  drawn.settings.longest_step = 5000 + rng.below(50_000)
  drawn.settings.row_interval = 5000 + rng.below(50_000)
  expect drawn.run().notices == drawn.run_plain(drawn.settings.capacity).notices()
}

test "locks that stay shut change no warning and no peak" (seed: u32) {
  var rng = random.new(seed), drawn = RandomSeason(edit rng)
  without_locks = drawn.verdicts()
  for node in 1..drawn.network.nodes.size {
    drawn.network.read_line("pump lock{node} n0 n{node} 1 {rng.below(1_000_001)}")
  }

  for id, verdict in drawn.verdicts() {
    expect verdict.cut_text(", standing at").0 == without_locks[id].cut_text(", standing at").0
  }
}

test "a wait before any water flows changes no warning and no peak" (seed: u32) {
  var rng = random.new(seed), drawn = RandomSeason(edit rng)
  intake = drawn.network.intakes.first() else return
  without_wait = drawn.verdicts()

  // It's as long as a row, so that the later steps are cut at the same times.
  earlier = schedule_time(-drawn.settings.row_interval)
  drawn.lines.insert(0, "{earlier} intake {intake.name} 0")
  expect drawn.verdicts() == without_wait
}

// A random season has fewer steps than this.
const room_for_every_parcel = 10_000

fn earliest_time_in(verdict: Str) -> Moment? {
  verdict.words().filter_map(word => time.parse(word.trim_suffix(","))).min()
}

fn expect_no_later(merged: [Text], unmerged: [Text]) {
  for id, verdict in unmerged {
    arrival = earliest_time_in(verdict) else continue
    expect earliest_time_in(merged[id]) is some(told) and told <= arrival
  }
}

// The rule leaves aside the rounding of milligrams, which can decide for water of 0 to 2 mg/L.
test "an intake is told of salt no later than it would be without merging" (seed: u32) {
  var rng = random.new(seed), drawn = RandomSeason(edit rng, [30_000, 1_000_000])
  merged = drawn.verdicts()
  drawn.settings.capacity = room_for_every_parcel
  expect_no_later(merged, drawn.verdicts())
}

test "a season in which nothing merges never blames merging" (seed: u32) {
  var rng = random.new(seed)
  (rule_count, order_count) = each((0, 0), (4, 0), (4, 12))
  var drawn = RandomSeason(edit rng, rule_count: rule_count, order_count: order_count)
  drawn.settings.capacity = room_for_every_parcel
  expect not drawn.run().summary().contains("merging")
}

fn RandomSeason.as_run(take self) -> List<Text> {
  @settings.output = :as_run
  @run().output.lines().map(line => "{line}")
}

fn RandomSeason.intakes_and_accounts(self, run: Run) -> Text {
  summary = run.summary()
  lines = summary.lines()
  (lines[..@network.intakes.size] + lines.last_items(2)).join("\n")
}

test "the as-run schedule gives the same season without the rules" (seed: u32) {
  var rng = random.new(seed)
  var drawn = RandomSeason(edit rng, rule_count: 4, order_count: each(0, 12))

  // Some schedules begin with an order from before the season.
  if not drawn.orders.is_empty() and rng.below(2) == 0 {
    drawn.lines.insert(0, "2027-03-31T23:13:00Z {["suspend", "resume"][rng.below(2)]} r0")
  }

  replay = RandomSeason { ..drawn, network: drawn.without_rules, lines: drawn.as_run() }
  (run, replayed) = (drawn.run(), replay.run())
  expect replayed.summary() == drawn.intakes_and_accounts(run)
  expect replayed.output == run.output
  expect replay.as_run() == replay.lines
}

test "a rule that's suspended all season might as well be left out" (seed: u32) {
  var rng = random.new(seed)
  var drawn = RandomSeason(edit rng, rule_count: 4, order_count: 12)
  name = rng.choice(drawn.network.rules)?.name else return
  var without = RandomSeason { ..drawn, network: drawn.without_rules }
  without.lines.retain(line => not line.ends_with(" {name}"))
  for line in drawn.rule_lines {
    if not line.starts_with("rule {name} ") { without.network.read_line(line) }
  }

  // Its other orders stay, but each `resume` is undone at once.
  drawn.lines = ["{schedule_time(0)} suspend {name}"] + drawn.lines.flat_map(line => {
    if line.ends_with("resume {name}") {
      ["{line}", line.replace("resume", "suspend")]
    } else {
      ["{line}"]
    }
  })

  (run, run_without) = (drawn.run(), without.run())
  expect run.output == run_without.output
  expect drawn.intakes_and_accounts(run) == drawn.intakes_and_accounts(run_without)
}

// All that it prints, with either output.
fn RandomSeason.results(take self) -> Text {
  var results = ""
  for kind in Output.all {
    @settings.output = kind
    run = @run()
    results += run.output + run.summary()
  }

  results
}

test "orders before the season might as well be dated at its start" (seed: u32) {
  var rng = random.new(seed)
  drawn = RandomSeason(edit rng, rule_count: 4, order_count: 6)
  var early = copy drawn, on_time = copy drawn
  count = 1 + rng.below(6)
  for at, order in drawn.random_orders(edit rng, :before, count) {
    early.lines.insert(at, drawn.line_for(order))
    on_time.lines.insert(at, drawn.line_for(Order { ..order, time: 0 }))
  }

  expect early.results() == on_time.results()
}

test "orders after the end might as well be left out" (seed: u32) {
  var rng = random.new(seed), drawn = RandomSeason(edit rng, rule_count: 4, order_count: 6)
  without = drawn.results()
  count = 1 + rng.below(6)
  for order in drawn.random_orders(edit rng, :after, count) {
    drawn.lines.push(drawn.line_for(order))
  }

  expect drawn.results() == without
}

test "the summary is the same for either output" (seed: u32) {
  var rng = random.new(seed)
  var drawn = RandomSeason(edit rng, rule_count: 4, order_count: each(0, 12))
  with_rows = drawn.run().summary()
  drawn.settings.output = :as_run
  expect drawn.run().summary() == with_rows
}

// The earliest time from which its summary says that a switch may have moved.
fn RandomSeason.first_doubt(self) -> Text? {
  summary = @run().summary()
  summary.lines().filter_map(line => line.cut_text("may move a switch from ").1).min()
}

fn RandomSeason.end_at_first_doubt(edit self) {
  earliest = @first_doubt() else return
  @lines.retain(line => line < earliest)
  @lines.push("{earliest} end")
}

// As above, the salinities are high enough that the rounding of milligrams doesn't decide.
test "until a switch is in doubt, merging moves none, and puts off no warning" (seed: u32) {
  var rng = random.new(seed)
  var drawn = RandomSeason(edit rng, [30_000, 1_000_000], rule_count: 3, order_count: each(0, 12))
  drawn.end_at_first_doubt()
  var roomy = copy drawn
  roomy.settings.capacity = room_for_every_parcel
  expect drawn.run().season.switches == roomy.run().season.switches
  expect drawn.as_run() == roomy.as_run()
  expect_no_later(drawn.verdicts(), roomy.verdicts())
}

test "every step that's over a limit without merging is counted, or is in doubt" (seed: u32) {
  var rng = random.new(seed)
  drawn = RandomSeason(edit rng, [30_000, 1_000_000], rule_count: each(0, 3), order_count: 6)
  first_doubt = drawn.first_doubt()
  var run = Run(drawn.network, drawn.settings), lines = drawn.lines[..]
  for step in drawn.run_plain(room_for_every_parcel).steps {
    if first_doubt == april_time(step.start) { break }
    counted = run.season.gauges.map(gauge => gauge.seconds_over)
    while lines.first() is some(line) and line.cut(' ').0 <= april_time(step.end) {
      run.follow(line)
      lines = lines[1..]
    }

    run.season.run_until(step.end, _ => {}, _ => {})
    run.season.carry_out_orders()  // They would otherwise wait for a later line.
    expect run.season.now == step.end
    for id, intake in drawn.network.intakes {
      water = step.seen[intake.junction]
      if step.has_flowed[intake.junction] and water.salt > intake.limit * water.volume {
        gauge = run.season.gauges[id]
        expect gauge.seconds_over == counted[id] + step.end - step.start
          or (gauge.hidden_from is some(from) and from <= step.start)
      }
    }
  }
}
