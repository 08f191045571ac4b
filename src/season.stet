// Follows a schedule through time, and writes what the intakes see as CSV, or else the schedule as
// it was carried out. It keeps nothing of the schedule or the output, so its memory doesn't grow
// with the length of the season.

import ./flows { Routes, Unbalanced }
import ./gauge { Gauge }
import ./logbook { Logbook }
import ./meter { Meter, meters_for }
import ./network { Network }
import ./rates { Rates }
import ./ring { Capacity }
import ./schedule { Entry, time_text }
import ./switch { Switch }
import ./syntax { mistake }
import ./waterways { Amount, TooFast, Waterways }

pub type Seconds = Int where it >= 1

pub type Output = rows | as_run

pub data Settings {
  capacity: Capacity,
  longest_step: Seconds,
  row_interval: Seconds,
  output: Output = :rows,
}

// The schedule asks for flows that the network can't carry. No one line is at fault.
pub data ImpossibleFlow { message: Text }

const header = "time,intake,salinity_mg_per_l,peak_mg_per_l,age_hours\n"

type Stage = not_begun | running | ended

pub type Season {
  network: Network,
  routes: Routes,
  settings: Settings,
  waterways: Waterways,
  gauges: List<Gauge>,
  switches: List<Switch>,
  meters: List<Meter>,
  logbook: Logbook,
  stage: Stage = :not_begun,
  start: Moment = Moment.epoch(),

  // The time of the last line, which may be an order outside the season.
  latest_time: Moment? = none,

  // Seconds since the start. The water is behind the schedule while a step has been begun, and it
  // isn't yet known whether the last line's time cuts it short.
  now: Int = 0,
  last_line_at: Int = 0,
  has_begun_step: Bool = false,

  // The rates that the schedule has set, those that the water follows, and whether a line or a
  // switch has put the latter out of date. They only have to balance once time moves on.
  scheduled: Rates,
  in_force: Rates,
  has_new_rates: Bool = false,

  // By rule, whether the last `suspend` or `resume` at `last_line_at` was a `suspend`. They too
  // wait until time moves on, since a later line may undo one.
  orders: Map<Size, Bool> = Map(),

  // The canals that the user has been told slow the run.
  named_short: Set<Size> = Set(),
}
  claim @routes.fits(@network) and @waterways.fits(@network)
  claim @has_new_rates or @follows_rules()
  claim not (@has_begun_step and @has_new_rates)

// The water is set to move at the schedule's rates, as overruled by the rules that are on.
spec fn Season.follows_rules(self) -> Bool {
  @in_force.are_in_force(@scheduled, @network.rules, @switches)
    and has_rates(@waterways, @network, @in_force)
}

// Every pump and every intake is set to move just this much.
spec fn has_rates(waterways: Waterways, network: Network, rates: Rates) -> Bool {
  waterways.supplies(rates.draws)
    and rates.pumping.size == network.canals.size
    and every id, canal in network.canals {
      if canal.drive is :pumped { waterways.carries(id, canal, rates.pumping[id]) }
    }
}

pub fn Season.new(take network: Network, settings: Settings) -> Season {
  Season {
    routes: Routes(network),
    settings,
    waterways: Waterways(network, settings.capacity),
    scheduled: Rates.all_off(network),
    in_force: Rates.all_off(network),
    gauges: network.intakes.map(intake => Gauge(intake.limit)),
    switches: List.filled(network.rules.size, Switch()),
    meters: meters_for(network),
    logbook: Logbook(network),
    network,
  }
}

// Runs up to the time on a line of the schedule, and then does what the line says. What the user
// should know before the summary goes to `notify`.
pub fn Season.follow<E>(edit self, line: [u8], write: fn([u8]) fails E, notify: fn(Str)) {
  // Water only ever moves at the rates that the earlier lines have set, as the rules overrule them.
  claim never uses Waterways.step except [Season.step]
  claim before Season.step(season, _) {
    season.follows_rules()
      and identical(season.network, old @network)
      and season.scheduled == old @scheduled
  }

  entry = schedule.read_entry(@network, line) else return
  is_order = entry.event is :order(_, _)
  if @stage is :ended and not is_order {
    fail mistake("only suspend and resume may follow the end of the season")
  }

  if @latest_time is some(latest) and entry.time < latest {
    fail mistake("the time goes back from {time_text(latest)} to {time_text(entry.time)}")
  }

  @latest_time = entry.time
  match @stage {
    // Earlier orders wait in `orders`, as if they were dated at the start.
    :not_begun => if not is_order {
      @stage = :running
      @start = entry.time
      if @settings.output is :rows { write(header + @take_rows()) }
    }
    :running => @run_until((entry.time - @start).seconds(), write, notify)
    :ended => return
  }

  if not is_order { @cut_step_short() }
  @logbook.note(entry.event)
  match entry.event {
    :rate(target, rate) => {
      @scheduled.set(target, rate)
      @has_new_rates = true
    }
    :water(node, salinity) => @waterways.set_salinity(node, salinity)
    :order(rule, is_suspended) => @orders[rule] = is_suspended
    :end => {
      @stage = :ended
      match @settings.output {
        :rows => if @now % @settings.row_interval != 0 { write(@take_rows()) }
        :as_run => write(entry.line(@network))
      }
    }
  }
}

// A schedule that was cut short mustn't pass for a season in which the salt never came.
pub fn Season.check_ended(self) {
  if @stage != :ended {
    fail mistake("the last line has to be a time and the word 'end'")
  }
}

// Takes every step that ends by that time. One that would end later is only begun.
fn Season.run_until<E>(edit self, until: Int, write: fn([u8]) fails E, notify: fn(Str)) {
  if until > @last_line_at { @carry_out_orders() }
  @last_line_at = until
  while @now < until {
    if not @has_begun_step { @begin_step(write, notify) }

    // Rows cut a step short even if they aren't printed, so that both outputs are of the same run.
    until_row = @settings.row_interval - @now % @settings.row_interval
    seconds = min(min(@settings.longest_step, @waterways.longest_step), until_row)
    if seconds > until - @now { return }
    @step(seconds)
    if seconds == until_row and @settings.output is :rows { write(@take_rows()) }
  }
}

fn Season.begin_step<E>(edit self, write: fn([u8]) fails E, notify: fn(Str)) {
  require not @has_begun_step
  claim if succeeds { @has_begun_step }

  @judge_rules()
  if @has_new_rates {
    @apply_rates()
    @name_short_stretches(notify)
  }

  if @settings.output is :as_run { write(@take_as_run_lines()) }
  @has_begun_step = true
}

fn Season.cut_step_short(edit self) {
  claim not @has_begun_step

  if @has_begun_step { @step(@last_line_at - @now) }
}

// An order that leaves its rule as it is cuts no step short, so repeating one changes no result.
fn Season.carry_out_orders(edit self) {
  for id, is_suspended in replace(edit @orders, Map()) {
    if is_suspended == @switches[id].is_suspended { continue }
    if @has_begun_step { @logbook.need_line(@network.rules[id]) }
    @cut_step_short()
    @has_new_rates = true
    @switches[id].set_suspended(is_suspended)
  }
}

fn Season.judge_rules(edit self) {
  require not @has_begun_step

  for id, rule in @network.rules {
    invariant @has_new_rates or @in_force.are_in_force(@scheduled, @network.rules, @switches)

    was_on = @switches[id].is_on()
    @switches[id].judge(rule, @waterways.reading(rule.node), @now)
    if @switches[id].is_on() != was_on { @has_new_rates = true }
  }
}

fn Season.step(edit self, seconds: Int) {
  claim before Waterways.step(moved, _, _) { identical(moved, old @waterways) }

  @has_begun_step = false
  @now += seconds
  @waterways.step(seconds, @now)
  @record_step(seconds)
}

fn Season.record_step(edit self, seconds: Int) {
  for intake in 0..@gauges.size {
    @gauges[intake].observe(@waterways.sample(intake), @now - seconds, seconds)
  }

  for edit switch in @switches { switch.count_step(seconds) }
  for edit meter in @meters { meter.count_step(@in_force, @scheduled, seconds) }
}

fn Season.apply_rates(edit self) {
  require @has_new_rates

  @in_force = @scheduled.overruled(@network.rules, @switches)
  @waterways.set_flows(@network, @routes.flows(@network, @in_force), @in_force.draws) catch e {
    reason = match e {
      Unbalanced(unbalanced) => @explain_unbalanced(unbalanced)
      TooFast(:canal(id)) =>
        "the flow would empty '{@network.canals[id].name}' in less than a second"
      TooFast(:junction(id)) =>
        "more water would reach '{@network.nodes[id].name}' in a second than a parcel can hold"
    }

    fail ImpossibleFlow { message: "at {@time_at(@now)}, {reason}{@note_of_rules_on()}" }
  }

  @has_new_rates = false
}

// Says which stretches first cut the steps to less than a tenth of what the options allow.
fn Season.name_short_stretches(edit self, notify: fn(Str)) {
  usual_step = min(@settings.longest_step, @settings.row_interval)
  for (id, seconds) in @waterways.crossed_in_under(usual_step.ceil_div(10)) {
    if @named_short.has(id) { continue }
    @named_short.add(id)
    name = @network.canals[id].name
    notify("at {@time_at(@now)}, '{name}' limits steps to {seconds} s, which slows the run")
  }
}

fn Season.explain_unbalanced(self, unbalanced: Unbalanced) -> Text {
  change = if unbalanced.surplus > 0 { "gain" } else { "lose" }
  "the area around '{@network.nodes[unbalanced.junction].name}' would {change} "
    + "{unbalanced.surplus.abs()} L/s, and no free canal joins it to open water"
}

fn Season.note_of_rules_on(self) -> Text {
  var names = List<Text>()
  for id, rule in @network.rules {
    if @switches[id].is_on() { names.push(rule.name) }
  }

  if names.is_empty() { "" } else { " (rules on: {names.join(", ")})" }
}

fn Season.take_as_run_lines(edit self) -> Text {
  time = @start + Duration.from_seconds(@now)
  events = @logbook.begin_step(@in_force)
  events.map(event => Entry { time, event }.line(@network)).join("")
}

// Returns a row for each intake, and starts their peaks afresh.
fn Season.take_rows(edit self) -> Text {
  time = @time_at(@now)
  var rows = ""
  for id, intake in @network.intakes {
    water = @waterways.sample(id).water
    salinity = water.salinity()
    peak = @gauges[id].finish_row(water)
    hours = (F64(@now) - water.entered) / 3600.0
    rows.add("{time},{intake.name},{salinity.to_fixed(1)},{peak.to_fixed(1)},{hours.to_fixed(1)}\n")
  }

  rows
}

// Says when brackish water reached each intake and what the rules did, and accounts for all the
// water and salt.
pub fn Season.summary(self) -> Text {
  if not @waterways.is_conserved() { panic("water or salt has been made or lost") }
  var lines = List<Text>()
  for id, intake in @network.intakes { lines.push("{intake.name}: {@verdict(id)}") }
  for id, rule in @network.rules { lines.push("{rule.name}: {@history(@switches[id])}") }
  for meter in @meters {
    name = @network.name_of(meter.target)
    lines.push("{name}: moved {meter.moved} L, scheduled {meter.scheduled} L")
  }

  lines.push(@account("water (L)", amount => amount.litres))
  lines.push(@account("salt (mg)", amount => amount.milligrams))
  lines.join("\n")
}

fn Season.verdict(self, intake: Size) -> Text {
  sample = @waterways.sample(intake)
  if not sample.has_flowed {
    return "no water flowed, standing at {sample.water.salinity().to_fixed(1)} mg/L"
  }

  gauge = @gauges[intake]
  limit = @network.intakes[intake].limit
  warning = if gauge.first_over is some(first) {
    "first over {limit} mg/L at {@time_at(first)}, {hours_text(gauge.seconds_over)} in all"
  } else {
    "never over {limit} mg/L"
  }

  verdict = "{warning}, peak {gauge.season_peak.to_fixed(1)} mg/L"
  hidden_from = gauge.hidden_from else return verdict
  "{verdict}, but merging may hide a warning from {@time_at(hidden_from)}"
}

fn Season.history(self, switch: Switch) -> Text {
  var history = if switch.first_on is some(first) {
    "first on at {@time_at(first)}, {hours_text(switch.seconds_on)} in all, starts {switch.starts}"
  } else {
    "never on"
  }

  if switch.seconds_suspended > 0 {
    history += ", suspended {hours_text(switch.seconds_suspended)}"
  }

  doubtful_from = switch.doubtful_from else return history
  "{history}, but merging may move a switch from {@time_at(doubtful_from)}"
}

fn hours_text(seconds: Int) -> Text { "{(F64(seconds) / 3600.0).to_fixed(1)} hours" }

fn Season.account(self, title: Str, part: fn(Amount) -> i128) -> Text {
  ledger = @waterways.ledger
  "{title}: {part(ledger.at_start)} at start + {part(ledger.let_in)} in - {part(ledger.let_out)} out "
    + "- {part(ledger.drawn)} drawn = {part(@waterways.stored())} at end"
}

fn Season.time_at(self, seconds: Int) -> Text { time_text(@start + Duration.from_seconds(seconds)) }
