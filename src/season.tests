// What has to hold of every season, tried on generated ones. The worked examples are in
// season_schedule.tests and season_warnings.tests, and season_memory.tests has the long seasons.

import random
import time
import ./plain_season { Order, Row, april_time }
import ./random_season { RandomSeason, schedule_time }
import ./season_run { Run }

// A random season has fewer steps than this.
const room_for_every_parcel = 10_000

// The two versions add up ages in different ways, so one that's halfway may round either way.
fn expect_same_rows(printed: [Str], rows: [Row]) {
  expect printed.size == rows.size
  for i, row in rows {
    (rest, hours) = printed[i].cut_last(',')
    expect rest
      == "{april_time(row.time)},{row.intake},{row.water.salinity().to_fixed(1)},{row.peak.to_fixed(1)}"
    expect [-1e-9, 1e-9].any(error => hours == (row.water.age / 3600.0 + error).abs().to_fixed(1))
  }
}

// Each intake's line of the summary.
fn RandomSeason.verdicts(self) -> List<Text> {
  @run().summary().lines()[..@network.intakes.size].map(line => "{line}")
}

fn expect_same_as_plain(drawn: RandomSeason) {
  plain = drawn.run_plain(drawn.settings.capacity)
  run = drawn.run()
  expect_same_rows(run.output.lines()[1..], plain.rows())
  expect run.summary() == plain.summary().join("\n")

  // A row only gives an age to within six minutes.
  for id, intake in drawn.network.intakes {
    age = F64(drawn.seconds()) - run.season.simulation.waterways.sample(id).water.entered
    expect (age - plain.seen[intake.junction].age).abs() < 1e-6
  }
}

fn earliest_time_in(verdict: Str) -> Moment? {
  verdict.words().filter_map(word => time.parse(word.trim_suffix(","))).min()
}

fn expect_no_later(merged: [Text], unmerged: [Text]) {
  for id, verdict in unmerged {
    arrival = earliest_time_in(verdict) else continue
    expect earliest_time_in(merged[id]) is some(told) and told <= arrival
  }
}

fn RandomSeason.as_run(take self) -> List<Text> {
  @settings.output = :as_run
  @run().output.lines().map(line => "{line}")
}

fn RandomSeason.intakes_and_accounts(self, run: Run) -> Text {
  summary = run.summary()
  lines = summary.lines()
  (lines[..@network.intakes.size] + lines.last_items(2)).join("\n")
}

// All that it prints, with either output.
fn RandomSeason.results(take self) -> Text {
  var results = ""
  for kind in Output.all {
    @settings.output = kind
    run = @run()
    results += run.output + run.summary()
  }

  results
}

// The earliest time from which its summary says that a switch may have moved.
fn RandomSeason.first_doubt(self) -> Text? {
  summary = @run().summary()
  summary.lines().filter_map(line => line.cut_text("may move a switch from ").1).min()
}

fn RandomSeason.end_at_first_doubt(edit self) {
  earliest = @first_doubt() else return
  @lines.retain(line => line < earliest)
  @lines.push("{earliest} end")
}

test "a season agrees with a plain one, in every row and in its summary" (seed: u32) {
  var rng = random.new(seed)
  expect_same_as_plain(RandomSeason(edit rng))
}

test "a season with rules agrees with a plain one too" (seed: u32) {
  var rng = random.new(seed)
  expect_same_as_plain(RandomSeason(edit rng, rule_count: 4, order_count: each(0, 12)))
}

test "a season names the same short stretches as a plain one" (seed: u32) {
  var rng = random.new(seed)
  var drawn = RandomSeason(edit rng, rule_count: 4, order_count: 6)
  drawn.settings.output = Output.all[rng.below(2)]

  // Water takes some minutes to pass through a drawn stretch, so these have to be hours.
  drawn.settings.longest_step = 5000 + rng.below(50_000)
  drawn.settings.row_interval = 5000 + rng.below(50_000)
  expect drawn.run().notices == drawn.run_plain(drawn.settings.capacity).notices()
}

test "locks that stay shut change no warning and no peak" (seed: u32) {
  var rng = random.new(seed), drawn = RandomSeason(edit rng)
  without_locks = drawn.verdicts()
  for node in 1..drawn.network.nodes.size {
    drawn.network.read_line("pump lock{node} n0 n{node} 1 {rng.below(1_000_001)}")
  }

  for id, verdict in drawn.verdicts() {
    expect verdict.cut_text(", standing at").0 == without_locks[id].cut_text(", standing at").0
  }
}

test "a wait before any water flows changes no warning and no peak" (seed: u32) {
  var rng = random.new(seed), drawn = RandomSeason(edit rng)
  intake = drawn.network.intakes.first() else return
  without_wait = drawn.verdicts()

  // It's as long as a row, so that the later steps are cut at the same times.
  earlier = schedule_time(-drawn.settings.row_interval)
  drawn.lines.insert(0, "{earlier} intake {intake.name} 0")
  expect drawn.verdicts() == without_wait
}

// The rule leaves aside the rounding of milligrams, which can decide for water of 0 to 2 mg/L.
test "an intake is told of salt no later than it would be without merging" (seed: u32) {
  var rng = random.new(seed), drawn = RandomSeason(edit rng, [30_000, 1_000_000])
  merged = drawn.verdicts()
  drawn.settings.capacity = room_for_every_parcel
  expect_no_later(merged, drawn.verdicts())
}

test "a season in which nothing merges never blames merging" (seed: u32) {
  var rng = random.new(seed)
  (rule_count, order_count) = each((0, 0), (4, 0), (4, 12))
  var drawn = RandomSeason(edit rng, rule_count: rule_count, order_count: order_count)
  drawn.settings.capacity = room_for_every_parcel
  expect not drawn.run().summary().contains("merging")
}

test "the as-run schedule gives the same season without the rules" (seed: u32) {
  var rng = random.new(seed)
  var drawn = RandomSeason(edit rng, rule_count: 4, order_count: each(0, 12))

  // Some schedules begin with an order from before the season.
  if not drawn.orders.is_empty() and rng.below(2) == 0 {
    drawn.lines.insert(0, "2027-03-31T23:13:00Z {["suspend", "resume"][rng.below(2)]} r0")
  }

  replay = RandomSeason { ..drawn, network: drawn.without_rules, lines: drawn.as_run() }
  (run, replayed) = (drawn.run(), replay.run())
  expect replayed.summary() == drawn.intakes_and_accounts(run)
  expect replayed.output == run.output
  expect replay.as_run() == replay.lines
}

test "a rule that's suspended all season might as well be left out" (seed: u32) {
  var rng = random.new(seed)
  var drawn = RandomSeason(edit rng, rule_count: 4, order_count: 12)
  name = rng.choice(drawn.network.rules)?.name else return
  var without = RandomSeason { ..drawn, network: drawn.without_rules }
  without.lines.retain(line => not line.ends_with(" {name}"))
  for line in drawn.rule_lines {
    if not line.starts_with("rule {name} ") { without.network.read_line(line) }
  }

  // Its other orders stay, but each `resume` is undone at once.
  drawn.lines = ["{schedule_time(0)} suspend {name}"] + drawn.lines.flat_map(line => {
    if line.ends_with("resume {name}") {
      ["{line}", line.replace("resume", "suspend")]
    } else {
      ["{line}"]
    }
  })

  (run, run_without) = (drawn.run(), without.run())
  expect run.output == run_without.output
  expect drawn.intakes_and_accounts(run) == drawn.intakes_and_accounts(run_without)
}

test "orders before the season might as well be dated at its start" (seed: u32) {
  var rng = random.new(seed)
  drawn = RandomSeason(edit rng, rule_count: 4, order_count: 6)
  var early = copy drawn, on_time = copy drawn
  count = 1 + rng.below(6)
  for at, order in drawn.random_orders(edit rng, :before, count) {
    early.lines.insert(at, drawn.line_for(order))
    on_time.lines.insert(at, drawn.line_for(Order { ..order, time: 0 }))
  }

  expect early.results() == on_time.results()
}

test "orders after the end might as well be left out" (seed: u32) {
  var rng = random.new(seed), drawn = RandomSeason(edit rng, rule_count: 4, order_count: 6)
  without = drawn.results()
  count = 1 + rng.below(6)
  for order in drawn.random_orders(edit rng, :after, count) {
    drawn.lines.push(drawn.line_for(order))
  }

  expect drawn.results() == without
}

test "the summary is the same for either output" (seed: u32) {
  var rng = random.new(seed)
  var drawn = RandomSeason(edit rng, rule_count: 4, order_count: each(0, 12))
  with_rows = drawn.run().summary()
  drawn.settings.output = :as_run
  expect drawn.run().summary() == with_rows
}

// As above, the salinities are high enough that the rounding of milligrams doesn't decide.
test "until a switch is in doubt, merging moves none, and puts off no warning" (seed: u32) {
  var rng = random.new(seed)
  var drawn = RandomSeason(edit rng, [30_000, 1_000_000], rule_count: 3, order_count: each(0, 12))
  drawn.end_at_first_doubt()
  var roomy = copy drawn
  roomy.settings.capacity = room_for_every_parcel
  expect drawn.run().season.simulation.switches == roomy.run().season.simulation.switches
  expect drawn.as_run() == roomy.as_run()
  expect_no_later(drawn.verdicts(), roomy.verdicts())
}

test "every step that's over a limit without merging is counted, or is in doubt" (seed: u32) {
  var rng = random.new(seed)
  drawn = RandomSeason(edit rng, [30_000, 1_000_000], rule_count: each(0, 3), order_count: 6)
  first_doubt = drawn.first_doubt()
  var run = Run(drawn.network, drawn.settings), lines = drawn.lines[..]
  for step in drawn.run_plain(room_for_every_parcel).steps {
    if first_doubt == april_time(step.start) { break }
    counted = run.season.simulation.gauges.map(gauge => gauge.seconds_over)
    while lines.first() is some(line) and line.cut(' ').0 <= april_time(step.end) {
      run.follow(line)
      lines = lines[1..]
    }

    run.season.run_toward(run.season.timeline.time_at(step.end), _ => {}, _ => {})
    run.season.carry_out_orders()  // They would otherwise wait for a later line.
    expect run.season.simulation.now == step.end
    for id, intake in drawn.network.intakes {
      water = step.seen[intake.junction]
      if step.has_flowed[intake.junction] and water.salt > intake.limit * water.volume {
        gauge = run.season.simulation.gauges[id]
        expect gauge.seconds_over == counted[id] + step.end - step.start
          or (gauge.hidden_from is some(from) and from <= step.start)
      }
    }
  }
}
