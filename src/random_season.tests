// Draws seasons at random, in a form that both the real season and the plain one can run.

import random
import time
import ./network { Network }
import ./plain_season { Order, Period, PlainSeason, april_time }
import ./rates { Rates }
import ./ring { Capacity }
import ./samples { possible_rates, random_network, random_rule }
import ./schedule { time_text }
import ./season { Settings }
import ./season_run { Run }

// The lines are the periods and the orders written as a schedule.
pub data RandomSeason {
  network: Network,
  without_rules: Network,
  rule_lines: List<Text>,
  settings: Settings,
  periods: List<Period>,
  orders: List<Order>,
  lines: List<Text>,
}

// When orders are given. Those before or after the season may also be just at its start or its end.
pub type Timing = before | during | after

// Its salinities go up to one of the ceilings. With 2, gaps tie and water is at its limit.
pub fn RandomSeason.new(
  edit rng: random.Rng,
  ceilings: [Int] = [2, 30_000, 1_000_000],
  rule_count: Int = 0,
  order_count: Int = 0,
) -> RandomSeason {
  saltiest = ceilings[rng.below(ceilings.size)]
  without_rules = random_network(edit rng, 0, saltiest)
  var network = without_rules, rule_lines = List<Text>()
  for _ in 0..rule_count {
    line = random_rule(edit rng, network, saltiest) else continue
    network.read_line(line)
    rule_lines.push(line)
  }

  settings = Settings {
    capacity: [1, 2, 3, 8, 64][rng.below(5)],
    longest_step: [300, 200 + rng.below(2000), 86_400][rng.below(3)],
    row_interval: [3600, 500 + rng.below(9000), 86_400][rng.below(3)],
  }

  var last = before_the_season(network), now = 0, periods = List<Period>(), lines = List<Text>()
  for _ in 0..rng.below(12) {
    period = random_period(edit rng, network, last, saltiest)
    var changes = changes_between(network, last, period)
    rng.shuffle(edit changes)
    for change in changes { lines.push("{schedule_time(now)} {change}") }
    if changes.is_empty() { continue }  // It takes a line to begin a period.
    periods.push(period)
    now += period.seconds
    last = period
  }

  var drawn = RandomSeason {
    network,
    without_rules,
    rule_lines,
    settings,
    periods,
    orders: [],
    lines: [],
  }

  drawn.orders = drawn.random_orders(edit rng, :during, order_count)
  order_lines = drawn.orders.map(order => drawn.line_for(order))

  // The sort is stable, so at any one time the orders come all before or all after the other lines.
  drawn.lines = if rng.below(2) == 0 { order_lines + lines } else { lines + order_lines }
  drawn.lines.sort_by(line => line.cut(' ').0)
  drawn.lines.push("{schedule_time(now)} end")
  drawn
}

pub fn RandomSeason.seconds(self) -> Int { @periods.sum(period => period.seconds) }

pub fn RandomSeason.run(self) -> Run { Run.of(@network, @settings, @lines.join("\n")) }

pub fn RandomSeason.run_plain(self, capacity: Capacity) -> PlainSeason {
  Settings { longest_step, row_interval, .. } = @settings
  var plain = PlainSeason(@network, capacity, longest_step, row_interval, @orders)
  for period in @periods { plain.run(period) }
  plain
}

// They're in order of time. Many share theirs with another order, another line or a step's start.
pub fn RandomSeason.random_orders(
  self,
  edit rng: random.Rng,
  timing: Timing,
  count: Int,
) -> List<Order> {
  if @network.rules.is_empty() { return [] }
  var orders = List<Order>(), time = 0
  for _ in 0..count {
    period_start = @periods[..rng.below(@periods.size + 1)].sum(period => period.seconds)
    any_time = rng.below(@seconds() + 1)
    distance = [0, 1, rng.below(10_000_000)][rng.below(3)]
    time = match timing {
      :before => -distance
      :during => [time, period_start, any_time, any_time / 300 * 300][rng.below(4)]
      :after => @seconds() + distance
    }

    orders.push(Order {
      time,
      rule: rng.below(@network.rules.size),
      is_suspended: rng.below(2) == 0,
    })
  }

  orders.sorted_by(order => order.time)
}

pub fn RandomSeason.line_for(self, order: Order) -> Text {
  verb = if order.is_suspended { "suspend" } else { "resume" }
  "{schedule_time(order.time)} {verb} {@network.rules[order.rule].name}"
}

// The time that's so many seconds after a drawn season's start, or before it if they're negative.
pub fn schedule_time(seconds: Int) -> Text {
  start = time.parse(april_time(0)) else panic("that's a time")
  time_text(start + Duration.from_seconds(seconds))
}

fn before_the_season(network: Network) -> Period {
  Period {
    seconds: 0,
    rates: Rates { pumping: network.canals.map(_ => 0), draws: network.intakes.map(_ => 0) },
    salinities: network.nodes.map(node => if node.kind is :open_water(level) {
      Int(level)
    } else {
      0
    }),
  }
}

// Some periods take no time, so that a later line for the same time overrules an earlier one.
fn random_period(edit rng: random.Rng, network: Network, last: Period, saltiest: Int) -> Period {
  Period {
    seconds: [0, 1, 3600, 7200, rng.below(20_000), rng.below(20_000)][rng.below(6)],
    rates: if rng.below(4) == 0 { last.rates } else { possible_rates(edit rng, network, 30) },
    salinities: last.salinities.map(level => if rng.below(2) == 0 {
      level
    } else {
      rng.below(saltiest + 1)
    }),
  }
}

// What a schedule has to say, after the time, to get from one period to the next.
fn changes_between(network: Network, last: Period, next: Period) -> List<Text> {
  var changes = List<Text>()
  for id, rate in next.rates.pumping {
    if rate != last.rates.pumping[id] { changes.push("pump {network.canals[id].name} {rate}") }
  }

  for id, rate in next.rates.draws {
    if rate != last.rates.draws[id] { changes.push("intake {network.intakes[id].name} {rate}") }
  }

  for id, level in next.salinities {
    if network.is_open(id) and level != last.salinities[id] {
      changes.push("water {network.nodes[id].name} {level}")
    }
  }

  changes
}
