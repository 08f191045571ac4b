// The plain version of a season, written from README.md and NOTES.md. It keeps every step, and
// works out the rows and the summary from those at the end. The flows are the real ones, which have
// a plain version of their own.

import ./flows { Routes }
import ./network { Network, Target }
import ./plain_canal { PlainCanal, Water, mix }
import ./rates { Rates }

// A stretch of time in which the schedule changes nothing, orders aside. Each node has a salinity,
// which only matters for open water.
pub data Period { seconds: Int, rates: Rates, salinities: List<Int> }

// A line that suspends or resumes a rule.
pub data Order { time: Int, rule: Size, is_suspended: Bool }

pub data Step {
  start: Int,
  end: Int,
  judgments: List<Judgment>,
  scheduled: Rates,
  in_force: Rates,
  flows: List<Int>,

  // The water at each node by the end of the step, and whether any has flowed there yet.
  seen: List<Water>,
  has_flowed: List<Bool>,
}

// Whether a rule is on, and whether the worst or the best salinity would have decided otherwise.
pub data Judgment { is_on: Bool, is_doubtful: Bool }

pub data Row { time: Int, intake: Text, water: Water, peak: F64 }

pub type PlainSeason {
  network: Network,
  longest_step: Int,
  row_interval: Int,
  orders: List<Order>,
  canals: List<PlainCanal>,
  now: Int = 0,
  first_seen: List<Water>,
  pub readonly seen: List<Water>,
  has_flowed: List<Bool>,
  pub readonly steps: List<Step> = [],
  let_in: List<Water> = [],
  let_out: List<Water> = [],
  drawn: List<Water> = [],
}

fn new_water(volume: Int, salinity: Int) -> Water {
  Water { volume, salt: volume * salinity, worst: volume * salinity, best: volume * salinity }
}

pub fn PlainSeason.new(
  network: Network,
  capacity: Int,
  longest_step: Int,
  row_interval: Int,
  orders: [Order],
) -> PlainSeason {
  canals = network.canals.map(canal => PlainCanal {
    capacity,
    waters: [new_water(canal.volume, canal.salinity)],
  })

  seen = List.filled_by(network.nodes.size, node => {
    meeting = network.canals.filter(canal => canal.from == node or canal.to == node)
    free = meeting.filter(canal => canal.drive is :free(_))
    mixed = if free.is_empty() { meeting } else { free }
    mix(mixed.map(canal => new_water(1, canal.salinity)))
  })

  has_flowed = List.filled(network.nodes.size, false)
  PlainSeason {
    network,
    longest_step,
    row_interval,
    orders,
    canals,
    first_seen: seen,
    seen,
    has_flowed,
  }
}

pub fn PlainSeason.run(edit self, period: Period) {
  routes = Routes(@network)
  until = @now + period.seconds
  while @now < until {
    judgments = List.filled_by(@network.rules.size, id => @judge(id, period))
    in_force = @rates_in_force(period.rates, judgments)
    rates = routes.flows(@network, in_force)
    next_row = (@now / @row_interval + 1) * @row_interval
    var end = min(@now + @longest_step, min(next_row, until))
    for id, canal in @network.canals {
      if rates[id] != 0 { end = min(end, @now + canal.volume / rates[id].abs()) }
    }

    for Order { time, rule, .. } in @orders {
      is_change = @is_suspended(rule, time) != @is_suspended(rule, time - 1)
      if time > @now and is_change { end = min(end, time) }
    }

    @grow_older(end - @now)
    @move_water(period, rates, in_force.draws, end - @now)
    @steps.push(Step {
      start: @now,
      end,
      judgments,
      scheduled: period.rates,
      in_force,
      flows: rates,
      seen: @seen,
      has_flowed: @has_flowed,
    })

    @now = end
  }
}

fn PlainSeason.is_suspended(self, id: Int, time: Int) -> Bool {
  @orders.last_where(order => order.rule == id and order.time <= time)?.is_suspended else false
}

fn PlainSeason.judge(self, id: Int, period: Period) -> Judgment {
  at = @network.rules[id].node
  if @is_suspended(id, @now) or (not @network.is_open(at) and not @has_flowed[at]) {
    return Judgment { is_on: false, is_doubtful: false }
  }

  water = if @network.is_open(at) { new_water(1, period.salinities[at]) } else { @seen[at] }
  answers = [water.salt, water.worst, water.best].map(salt => @is_on_at(id, salt, water.volume))
  Judgment { is_on: answers[0], is_doubtful: answers.has(true) and answers.has(false) }
}

fn PlainSeason.is_on_at(self, id: Int, salt: Int, volume: Int) -> Bool {
  rule = @network.rules[id]
  if salt > rule.high * volume { return true }
  was_on = @steps.last() is some(last) and last.judgments[id].is_on
  if not was_on or salt > rule.low * volume { return was_on }
  turned_on = @steps.last_where(step => not step.judgments[id].is_on)?.end else 0
  @now < turned_on + rule.wait
}

fn PlainSeason.rates_in_force(self, scheduled: Rates, judgments: [Judgment]) -> Rates {
  Rates { pumping, draws } = scheduled
  Rates {
    pumping: List.filled_by(pumping.size, id => @ruled(:pump(id), judgments) else pumping[id]),
    draws: List.filled_by(draws.size, id => @ruled(:intake(id), judgments) else draws[id]),
  }
}

fn PlainSeason.ruled(self, target: Target, judgments: [Judgment]) -> Int? {
  for id, rule in @network.rules {
    if judgments[id].is_on and rule.rates.get(target) is some(rate) { return rate }
  }

  none
}

fn PlainSeason.grow_older(edit self, seconds: Int) {
  for edit water in @seen { water.age += F64(seconds) }
  for edit canal in @canals {
    for edit water in canal.waters { water.age += F64(seconds) }
  }
}

fn PlainSeason.move_water(edit self, period: Period, rates: [Int], draws: [Int], seconds: Int) {
  var arrivals = List.filled(@network.nodes.size, List<Water>())
  for id, canal in @network.canals {
    litres = rates[id] * seconds
    if litres > 0 { arrivals[canal.to].push(@canals[id].drain(:back, litres)) }
    if litres < 0 {
      arrivals[canal.from].push(@canals[id].drain(:front, -litres))
    }
  }

  for node, waters in arrivals {
    var pool = mix(waters)
    if @network.is_open(node) { @let_out.push(pool) }
    if pool.volume > 0 {
      @seen[node] = pool
      @has_flowed[node] = true
    }

    for id, intake in @network.intakes {
      if intake.junction == node { @drawn.push(pool.scoop(draws[id] * seconds)) }
    }

    for id, canal in @network.canals {
      leaves = (canal.from == node and rates[id] > 0) or (canal.to == node and rates[id] < 0)
      if not leaves { continue }
      litres = rates[id].abs() * seconds
      if @network.is_open(node) {
        pool = new_water(litres, period.salinities[node])
        @let_in.push(pool)
      }

      @canals[id].pour(if canal.from == node { :front } else { :back }, pool.scoop(litres))
    }
  }
}

pub fn PlainSeason.rows(self) -> List<Row> {
  var rows = @network.intakes.map(intake => {
    water = @first_seen[intake.junction]
    Row { time: 0, intake: intake.name, water, peak: water.salinity() }
  })

  for steps in @steps.chunks_by(step => step.start / @row_interval) {
    last = steps[steps.size - 1]
    for intake in @network.intakes {
      at = intake.junction
      flowed = steps.filter(step => step.has_flowed[at]).map(step => step.seen[at])
      peak = if flowed.is_empty() { @first_seen[at].salinity() } else { peak_of(flowed) }
      rows.push(Row { time: last.end, intake: intake.name, water: last.seen[at], peak })
    }
  }

  rows
}

fn peak_of(waters: [Water]) -> F64 {
  var peak = 0.0
  for water in waters { peak = max(peak, water.salinity()) }
  peak
}

pub fn PlainSeason.notices(self) -> List<Text> {
  var notices = List<(Int, Text)>()
  for id, canal in @network.canals {
    for step in @steps {
      if step.flows[id] == 0 { continue }
      seconds = canal.volume / step.flows[id].abs()
      if 10 * seconds < @longest_step and 10 * seconds < @row_interval {
        cause = "'{canal.name}' limits steps to {seconds} s"
        notices.push((step.start, "at {april_time(step.start)}, {cause}, which slows the run"))
        break
      }
    }
  }

  notices.sorted_by(notice => notice.0).map(notice => notice.1)
}

pub fn PlainSeason.summary(self) -> List<Text> {
  var lines = List<Text>()
  for intake in @network.intakes {
    at = intake.junction
    steps = @steps.filter(step => step.has_flowed[at])
    if steps.is_empty() {
      standing = @first_seen[at].salinity().to_fixed(1)
      lines.push("{intake.name}: no water flowed, standing at {standing} mg/L")
      continue
    }

    over = steps.filter(step => step.seen[at].salt > intake.limit * step.seen[at].volume)
    hours = F64(over.sum(step => step.end - step.start)) / 3600.0
    verdict = if over.first() is some(first) {
      "first over {intake.limit} mg/L at {april_time(first.start)}, {hours.to_fixed(1)} hours in all"
    } else {
      "never over {intake.limit} mg/L"
    }

    peak = peak_of(steps.map(step => step.seen[at]))
    var line = "{intake.name}: {verdict}, peak {peak.to_fixed(1)} mg/L"
    suspect = steps.filter(step => {
      water = step.seen[at]
      water.salt <= intake.limit * water.volume < water.worst
    })

    if suspect.first() is some(first) {
      line += ", but merging may hide a warning from {april_time(first.start)}"
    }

    lines.push(line)
  }

  for id, rule in @network.rules { lines.push("{rule.name}: {@history(id)}") }
  for id, canal in @network.canals {
    if @is_named(:pump(id)) {
      lines.push("{canal.name}: {@totals(rates => rates.pumping[id])}")
    }
  }

  for id, intake in @network.intakes {
    if @is_named(:intake(id)) {
      lines.push("{intake.name}: {@totals(rates => rates.draws[id])}")
    }
  }

  lines.push("water (L): {@account(water => water.volume)}")
  lines.push("salt (mg): {@account(water => water.salt)}")
  lines
}

fn PlainSeason.history(self, id: Int) -> Text {
  var spells = List<(Int, Int)>(), line = "never on"
  for steps in @steps.chunks_by(step => step.judgments[id].is_on) {
    if steps[0].judgments[id].is_on { spells.push((steps[0].start, steps[steps.size - 1].end)) }
  }

  if spells.first() is some((first, _)) {
    hours = F64(spells.sum(((start, end)) => end - start)) / 3600.0
    line = "first on at {april_time(first)}, {hours.to_fixed(1)} hours in all, starts {spells.size}"
  }

  suspended = @steps.filter(step => @is_suspended(id, step.start))
  if not suspended.is_empty() {
    hours = F64(suspended.sum(step => step.end - step.start)) / 3600.0
    line += ", suspended {hours.to_fixed(1)} hours"
  }

  doubted = @steps.first_where(step => step.judgments[id].is_doubtful) else return line
  "{line}, but merging may move a switch from {april_time(doubted.start)}"
}

fn PlainSeason.is_named(self, target: Target) -> Bool {
  @network.rules.any(rule => rule.rates.has(target))
}

fn PlainSeason.totals(self, rate_in: fn(Rates) -> Int) -> Text {
  moved = @steps.sum(step => rate_in(step.in_force).abs() * (step.end - step.start))
  scheduled = @steps.sum(step => rate_in(step.scheduled).abs() * (step.end - step.start))
  "moved {moved} L, scheduled {scheduled} L"
}

fn PlainSeason.account(self, part: fn(Water) -> Int) -> Text {
  at_start = @network.canals.map(canal => new_water(canal.volume, canal.salinity))
  at_end = @canals.flat_map(canal => canal.waters)
  "{at_start.sum(part)} at start + {@let_in.sum(part)} in - {@let_out.sum(part)} out "
    + "- {@drawn.sum(part)} drawn = {at_end.sum(part)} at end"
}

// Every plain season begins on 1 April 2027, and ends within that month.
pub fn april_time(seconds: Int) -> Text {
  clock = [seconds / 3600 % 24, seconds / 60 % 60, seconds % 60].map(part => part.zero_pad(2))
  "2027-04-{(1 + seconds / 86_400).zero_pad(2)}T{clock.join(":")}Z"
}
