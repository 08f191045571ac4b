// Follows a schedule through time, and writes what the intakes see as CSV, or else the schedule as
// it was carried out. It keeps nothing of the schedule or the output, so its memory doesn't grow
// with the length of the season.

import ./flows { Unbalanced }
import ./logbook { Logbook }
import ./network { Network }
import ./ring { Capacity }
import ./schedule { Entry, time_text }
import ./simulation { Simulation }
import ./switch { Switch }
import ./syntax { mistake }
import ./waterways { Amount, TooFast, Waterways }

pub type Seconds = Int where it >= 1

pub type Output = rows | as_run

pub data Settings {
  capacity: Capacity,
  longest_step: Seconds,
  row_interval: Seconds,
  output: Output = :rows,
}

// The schedule asks for flows that the network can't carry. No one line is at fault.
pub data ImpossibleFlow { message: Text }

const header = "time,intake,salinity_mg_per_l,peak_mg_per_l,age_hours\n"

type Stage = not_begun | running | ended

pub type Season {
  settings: Settings,
  simulation: Simulation,
  logbook: Logbook,
  stage: Stage = :not_begun,
  start: Moment = Moment.epoch(),

  // The time of the last line, which may be an order outside the season.
  latest_time: Moment? = none,

  // Seconds since the start. The water is behind the schedule while a step has been begun, and it
  // isn't yet known whether the last line's time cuts it short.
  last_line_at: Int = 0,
  has_begun_step: Bool = false,

  // By rule, whether the last `suspend` or `resume` at `last_line_at` was a `suspend`. They too
  // wait until time moves on, since a later line may undo one.
  orders: Map<Size, Bool> = Map(),

  // The canals that the user has been told slow the run.
  named_short: Set<Size> = Set(),
}
  claim not (@has_begun_step and @simulation.has_new_rates)

pub fn Season.new(take network: Network, settings: Settings) -> Season {
  Season { settings, logbook: Logbook(network), simulation: Simulation(network, settings.capacity) }
}

// Runs up to the time on a line of the schedule, and then does what the line says. What the user
// should know before the summary goes to `notify`.
pub fn Season.follow<E>(edit self, line: [u8], write: fn([u8]) fails E, notify: fn(Str)) {
  // Water only ever moves at the rates that the earlier lines have set, as the rules overrule them.
  claim never uses Waterways.step except [Simulation.step]
  claim before Simulation.step(stepped, _) {
    stepped.follows_rules()
      and identical(stepped.network, old @simulation.network)
      and stepped.scheduled == old @simulation.scheduled
  }

  entry = schedule.read_entry(@simulation.network, line) else return
  is_order = entry.event is :order(_, _)
  if @stage is :ended and not is_order {
    fail mistake("only suspend and resume may follow the end of the season")
  }

  if @latest_time is some(latest) and entry.time < latest {
    fail mistake("the time goes back from {time_text(latest)} to {time_text(entry.time)}")
  }

  @latest_time = entry.time
  match @stage {
    // Earlier orders wait in `orders`, as if they were dated at the start.
    :not_begun => if not is_order {
      @stage = :running
      @start = entry.time
      if @settings.output is :rows { write(header + @take_rows()) }
    }
    :running => @run_until((entry.time - @start).seconds(), write, notify)
    :ended => return
  }

  if not is_order { @cut_step_short() }
  @logbook.note(entry.event)
  match entry.event {
    :rate(target, rate) => @simulation.set_scheduled_rate(target, rate)
    :water(node, salinity) => @simulation.set_salinity(node, salinity)
    :order(rule, is_suspended) => @orders[rule] = is_suspended
    :end => {
      @stage = :ended
      match @settings.output {
        :rows => if @simulation.now % @settings.row_interval != 0 { write(@take_rows()) }
        :as_run => write(entry.line(@simulation.network))
      }
    }
  }
}

// A schedule that was cut short mustn't pass for a season in which the salt never came.
pub fn Season.check_ended(self) {
  if @stage != :ended {
    fail mistake("the last line has to be a time and the word 'end'")
  }
}

// Takes every step that ends by that time. One that would end later is only begun.
fn Season.run_until<E>(edit self, until: Int, write: fn([u8]) fails E, notify: fn(Str)) {
  if until > @last_line_at { @carry_out_orders() }
  @last_line_at = until
  while @simulation.now < until {
    if not @has_begun_step { @begin_step(write, notify) }

    // Rows cut a step short even if they aren't printed, so that both outputs are of the same run.
    until_row = @settings.row_interval - @simulation.now % @settings.row_interval
    seconds = min(min(@settings.longest_step, @simulation.waterways.longest_step), until_row)
    if seconds > until - @simulation.now { return }
    @step(seconds)
    if seconds == until_row and @settings.output is :rows { write(@take_rows()) }
  }
}

fn Season.begin_step<E>(edit self, write: fn([u8]) fails E, notify: fn(Str)) {
  require not @has_begun_step
  claim if succeeds { @has_begun_step }

  @simulation.judge_rules()
  if @simulation.has_new_rates {
    @apply_rates()
    @name_short_stretches(notify)
  }

  if @settings.output is :as_run { write(@take_as_run_lines()) }
  @has_begun_step = true
}

fn Season.cut_step_short(edit self) {
  claim not @has_begun_step

  if @has_begun_step { @step(@last_line_at - @simulation.now) }
}

// An order that leaves its rule as it is cuts no step short, so repeating one changes no result.
fn Season.carry_out_orders(edit self) {
  for id, is_suspended in replace(edit @orders, Map()) {
    if is_suspended == @simulation.switches[id].is_suspended { continue }
    if @has_begun_step { @logbook.need_line(@simulation.network.rules[id]) }
    @cut_step_short()
    @simulation.set_suspended(id, is_suspended)
  }
}

fn Season.step(edit self, seconds: Int) {
  @has_begun_step = false
  @simulation.step(seconds)
}

fn Season.apply_rates(edit self) {
  @simulation.apply_rates() catch e {
    reason = match e {
      Unbalanced(unbalanced) => @explain_unbalanced(unbalanced)
      TooFast(:canal(id)) =>
        "the flow would empty '{@simulation.network.canals[id].name}' in less than a second"
      TooFast(:junction(id)) => "more water would reach '{@simulation.network.nodes[id].name}' in a second than a parcel can hold"
    }

    fail ImpossibleFlow { message: "at {@time_at(@simulation.now)}, {reason}{@note_of_rules_on()}" }
  }
}

// Says which stretches first cut the steps to less than a tenth of what the options allow.
fn Season.name_short_stretches(edit self, notify: fn(Str)) {
  usual_step = min(@settings.longest_step, @settings.row_interval)
  for (id, seconds) in @simulation.waterways.crossed_in_under(usual_step.ceil_div(10)) {
    if @named_short.has(id) { continue }
    @named_short.add(id)
    name = @simulation.network.canals[id].name
    notify(
      "at {@time_at(@simulation.now)}, '{name}' limits steps to {seconds} s, which slows the run"
    )
  }
}

fn Season.explain_unbalanced(self, unbalanced: Unbalanced) -> Text {
  change = if unbalanced.surplus > 0 { "gain" } else { "lose" }
  "the area around '{@simulation.network.nodes[unbalanced.junction].name}' would {change} "
    + "{unbalanced.surplus.abs()} L/s, and no free canal joins it to open water"
}

fn Season.note_of_rules_on(self) -> Text {
  var names = List<Text>()
  for id, rule in @simulation.network.rules {
    if @simulation.switches[id].is_on() { names.push(rule.name) }
  }

  if names.is_empty() { "" } else { " (rules on: {names.join(", ")})" }
}

fn Season.take_as_run_lines(edit self) -> Text {
  time = @start + Duration.from_seconds(@simulation.now)
  events = @logbook.begin_step(@simulation.in_force)
  events.map(event => Entry { time, event }.line(@simulation.network)).join("")
}

// Returns a row for each intake, and starts their peaks afresh.
fn Season.take_rows(edit self) -> Text {
  time = @time_at(@simulation.now)
  var rows = ""
  for id, intake in @simulation.network.intakes {
    water = @simulation.waterways.sample(id).water
    salinity = water.salinity()
    peak = @simulation.gauges[id].peak_for_row(water)
    hours = (F64(@simulation.now) - water.entered) / 3600.0
    rows.add("{time},{intake.name},{salinity.to_fixed(1)},{peak.to_fixed(1)},{hours.to_fixed(1)}\n")
  }

  @simulation.start_next_row()
  rows
}

// Says when brackish water reached each intake and what the rules did, and accounts for all the
// water and salt.
pub fn Season.summary(self) -> Text {
  if not @simulation.waterways.is_conserved() { panic("water or salt has been made or lost") }
  var lines = List<Text>()
  for id, intake in @simulation.network.intakes { lines.push("{intake.name}: {@verdict(id)}") }
  for id, rule in @simulation.network.rules {
    lines.push("{rule.name}: {@history(@simulation.switches[id])}")
  }

  for meter in @simulation.meters {
    name = @simulation.network.name_of(meter.target)
    lines.push("{name}: moved {meter.moved} L, scheduled {meter.scheduled} L")
  }

  lines.push(@account("water (L)", amount => amount.litres))
  lines.push(@account("salt (mg)", amount => amount.milligrams))
  lines.join("\n")
}

fn Season.verdict(self, intake: Size) -> Text {
  sample = @simulation.waterways.sample(intake)
  if not sample.has_flowed {
    return "no water flowed, standing at {sample.water.salinity().to_fixed(1)} mg/L"
  }

  gauge = @simulation.gauges[intake]
  limit = @simulation.network.intakes[intake].limit
  warning = if gauge.first_over is some(first) {
    "first over {limit} mg/L at {@time_at(first)}, {hours_text(gauge.seconds_over)} in all"
  } else {
    "never over {limit} mg/L"
  }

  verdict = "{warning}, peak {gauge.season_peak.to_fixed(1)} mg/L"
  hidden_from = gauge.hidden_from else return verdict
  "{verdict}, but merging may hide a warning from {@time_at(hidden_from)}"
}

fn Season.history(self, switch: Switch) -> Text {
  var history = if switch.first_on is some(first) {
    "first on at {@time_at(first)}, {hours_text(switch.seconds_on)} in all, starts {switch.starts}"
  } else {
    "never on"
  }

  if switch.seconds_suspended > 0 {
    history += ", suspended {hours_text(switch.seconds_suspended)}"
  }

  doubtful_from = switch.doubtful_from else return history
  "{history}, but merging may move a switch from {@time_at(doubtful_from)}"
}

fn hours_text(seconds: Int) -> Text { "{(F64(seconds) / 3600.0).to_fixed(1)} hours" }

fn Season.account(self, title: Str, part: fn(Amount) -> i128) -> Text {
  ledger = @simulation.waterways.ledger
  "{title}: {part(ledger.at_start)} at start + {part(ledger.let_in)} in - {part(ledger.let_out)} out "
    + "- {part(ledger.drawn)} drawn = {part(@simulation.waterways.stored())} at end"
}

fn Season.time_at(self, seconds: Int) -> Text { time_text(@start + Duration.from_seconds(seconds)) }
