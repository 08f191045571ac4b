// The plain version of a season, written from README.md and NOTES.md. It keeps every step, and
// works out the rows and the summary from those at the end. The flows are the real ones, which have
// a plain version of their own.

import ./flows { Routes }
import ./network { Network }
import ./plain_canal { PlainCanal, Water, mix }
import ./rates { Rates }

// A stretch of time in which nothing is changed. Each node has a salinity, which only matters for
// open water.
pub data Period { seconds: Int, rates: Rates, salinities: List<Int> }

// The water at each node by the end of a step, and whether any has flowed there yet.
data Step { start: Int, end: Int, seen: List<Water>, has_flowed: List<Bool> }

pub data Row { time: Int, intake: Text, water: Water, peak: F64 }

pub type PlainSeason {
  network: Network,
  longest_step: Int,
  row_interval: Int,
  canals: List<PlainCanal>,
  now: Int = 0,
  first_seen: List<Water>,
  pub readonly seen: List<Water>,
  has_flowed: List<Bool>,
  steps: List<Step> = [],
  let_in: List<Water> = [],
  let_out: List<Water> = [],
  drawn: List<Water> = [],
}

fn new_water(volume: Int, salinity: Int) -> Water {
  Water { volume, salt: volume * salinity, worst: volume * salinity, best: volume * salinity }
}

pub fn PlainSeason.new(
  network: Network,
  capacity: Int,
  longest_step: Int,
  row_interval: Int,
) -> PlainSeason {
  canals = network.canals.map(canal => PlainCanal {
    capacity,
    waters: [new_water(canal.volume, canal.salinity)],
  })

  seen = List.filled_by(network.nodes.size, node => {
    meeting = network.canals.filter(canal => canal.from == node or canal.to == node)
    free = meeting.filter(canal => canal.drive is :free(_))
    mixed = if free.is_empty() { meeting } else { free }
    mix(mixed.map(canal => new_water(1, canal.salinity)))
  })

  has_flowed = List.filled(network.nodes.size, false)
  PlainSeason { network, longest_step, row_interval, canals, first_seen: seen, seen, has_flowed }
}

pub fn PlainSeason.run(edit self, period: Period) {
  rates = Routes(@network).flows(@network, period.rates.pumping, period.rates.draws)
  until = @now + period.seconds
  while @now < until {
    next_row = (@now / @row_interval + 1) * @row_interval
    var end = min(@now + @longest_step, min(next_row, until))
    for id, canal in @network.canals {
      if rates[id] != 0 { end = min(end, @now + canal.volume / rates[id].abs()) }
    }

    @grow_older(end - @now)
    @move_water(period, rates, end - @now)
    @steps.push(Step { start: @now, end, seen: @seen, has_flowed: @has_flowed })
    @now = end
  }
}

fn PlainSeason.grow_older(edit self, seconds: Int) {
  for edit water in @seen { water.age += F64(seconds) }
  for edit canal in @canals {
    for edit water in canal.waters { water.age += F64(seconds) }
  }
}

fn PlainSeason.move_water(edit self, period: Period, rates: [Int], seconds: Int) {
  var arrivals = List.filled(@network.nodes.size, List<Water>())
  for id, canal in @network.canals {
    litres = rates[id] * seconds
    if litres > 0 { arrivals[canal.to].push(@canals[id].drain(:back, litres)) }
    if litres < 0 {
      arrivals[canal.from].push(@canals[id].drain(:front, -litres))
    }
  }

  for node, waters in arrivals {
    var pool = mix(waters)
    if @network.is_open(node) { @let_out.push(pool) }
    if pool.volume > 0 {
      @seen[node] = pool
      @has_flowed[node] = true
    }

    for id, intake in @network.intakes {
      if intake.junction == node { @drawn.push(pool.scoop(period.rates.draws[id] * seconds)) }
    }

    for id, canal in @network.canals {
      leaves = (canal.from == node and rates[id] > 0) or (canal.to == node and rates[id] < 0)
      if not leaves { continue }
      litres = rates[id].abs() * seconds
      if @network.is_open(node) {
        pool = new_water(litres, period.salinities[node])
        @let_in.push(pool)
      }

      @canals[id].pour(if canal.from == node { :front } else { :back }, pool.scoop(litres))
    }
  }
}

pub fn PlainSeason.rows(self) -> List<Row> {
  var rows = @network.intakes.map(intake => {
    water = @first_seen[intake.junction]
    Row { time: 0, intake: intake.name, water, peak: water.salinity() }
  })

  for steps in @steps.chunks_by(step => step.start / @row_interval) {
    last = steps[steps.size - 1]
    for intake in @network.intakes {
      at = intake.junction
      flowed = steps.filter(step => step.has_flowed[at]).map(step => step.seen[at])
      peak = if flowed.is_empty() { @first_seen[at].salinity() } else { peak_of(flowed) }
      rows.push(Row { time: last.end, intake: intake.name, water: last.seen[at], peak })
    }
  }

  rows
}

fn peak_of(waters: [Water]) -> F64 {
  var peak = 0.0
  for water in waters { peak = max(peak, water.salinity()) }
  peak
}

pub fn PlainSeason.summary(self) -> List<Text> {
  var lines = List<Text>()
  for intake in @network.intakes {
    at = intake.junction
    steps = @steps.filter(step => step.has_flowed[at])
    if steps.is_empty() {
      standing = @first_seen[at].salinity().to_fixed(1)
      lines.push("{intake.name}: no water flowed, standing at {standing} mg/L")
      continue
    }

    over = steps.filter(step => step.seen[at].salt > intake.limit * step.seen[at].volume)
    hours = F64(over.sum(step => step.end - step.start)) / 3600.0
    verdict = if over.first() is some(first) {
      "first over {intake.limit} mg/L at {april_time(first.start)}, {hours.to_fixed(1)} hours in all"
    } else {
      "never over {intake.limit} mg/L"
    }

    peak = peak_of(steps.map(step => step.seen[at]))
    var line = "{intake.name}: {verdict}, peak {peak.to_fixed(1)} mg/L"
    suspect = steps.filter(step => step.seen[at].worst > intake.limit * step.seen[at].volume)
    if suspect.first() is some(first) and over.all(step => first.start < step.start) {
      line += ", but merging may hide a warning from {april_time(first.start)}"
    }

    lines.push(line)
  }

  lines.push("water (L): {@account(water => water.volume)}")
  lines.push("salt (mg): {@account(water => water.salt)}")
  lines
}

fn PlainSeason.account(self, part: fn(Water) -> Int) -> Text {
  at_start = @network.canals.map(canal => new_water(canal.volume, canal.salinity))
  at_end = @canals.flat_map(canal => canal.waters)
  "{at_start.sum(part)} at start + {@let_in.sum(part)} in - {@let_out.sum(part)} out "
    + "- {@drawn.sum(part)} drawn = {at_end.sum(part)} at end"
}

// Every plain season begins on 1 April 2027, and ends within that month.
pub fn april_time(seconds: Int) -> Text {
  clock = [seconds / 3600 % 24, seconds / 60 % 60, seconds % 60].map(part => part.zero_pad(2))
  "2027-04-{(1 + seconds / 86_400).zero_pad(2)}T{clock.join(":")}Z"
}
