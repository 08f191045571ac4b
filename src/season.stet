// Follows a schedule through time, and writes what the intakes see as CSV, or else the schedule as
// it was carried out. It keeps nothing of the schedule or the output, so its memory doesn't grow
// with the length of the season.

import ./flows { Unbalanced }
import ./logbook { Logbook }
import ./network { Network }
import ./ring { Capacity }
import ./schedule { Entry }
import ./simulation { Simulation }
import ./switch { Switch }
import ./timeline { Timeline }
import ./waterways { Amount, TooFast, Waterways }

pub type Seconds = Int where it >= 1

pub type Output = rows | as_run

pub data Settings {
  capacity: Capacity,
  longest_step: Seconds,
  row_interval: Seconds,
  output: Output = :rows,
}

// The schedule asks for flows that the network can't carry. No one line is at fault.
pub data ImpossibleFlow { message: Text }

const header = "time,intake,salinity_mg_per_l,peak_mg_per_l,age_hours\n"

pub type Season {
  settings: Settings,
  simulation: Simulation,
  logbook: Logbook,
  timeline: Timeline = Timeline(),

  // By rule, whether its last order was a `suspend`. Orders wait here until the season's time moves
  // on, since a later line may undo one. So those before the season act at its start, and those
  // after its end never do.
  orders: Map<Size, Bool> = Map(),

  // The canals that the user has been told slow the run.
  named_short: Set<Size> = Set(),
}
  claim not (@seconds_into_step() > 0 and @simulation.has_new_rates)

pub fn Season.new(take network: Network, settings: Settings) -> Season {
  Season { settings, logbook: Logbook(network), simulation: Simulation(network, settings.capacity) }
}

// Runs up to the time on a line of the schedule, and then does what the line says. What the user
// should know before the summary goes to `notify`.
pub fn Season.follow<E>(edit self, line: [u8], write: fn([u8]) fails E, notify: fn(Str)) {
  // Water only ever moves at the rates that the earlier lines have set, as the rules overrule them.
  claim never uses Waterways.step except [Simulation.step]
  claim before Simulation.step(stepped, _) {
    stepped.follows_rules()
      and identical(stepped.network, old @simulation.network)
      and stepped.scheduled == old @simulation.scheduled
  }

  entry = schedule.read_entry(@simulation.network, line) else return
  match entry.event {
    :order(rule, is_suspended) => {
      @run_toward(entry.time, write, notify)
      @orders[rule] = is_suspended
    }
    :rate(target, rate) => {
      @stop_at(entry.time, write, notify)
      @simulation.set_scheduled_rate(target, rate)
    }
    :water(node, salinity) => {
      @stop_at(entry.time, write, notify)
      @simulation.set_salinity(node, salinity)
    }
    :end => {
      @stop_at(entry.time, write, notify)
      @timeline.end()
      match @settings.output {
        :rows => if @simulation.now % @settings.row_interval != 0 { write(@take_rows()) }
        :as_run => write(entry.line(@simulation.network))
      }
    }
  }

  if @settings.output is :as_run { @logbook.note(entry.event) }
}

// A schedule that was cut short mustn't pass for a season in which the salt never came.
pub fn Season.check_ended(self) { @timeline.check_ended() }

// Brings the water to exactly the time of a line that isn't an order. The first begins the season.
fn Season.stop_at<E>(edit self, time: Moment, write: fn([u8]) fails E, notify: fn(Str)) {
  claim if succeeds { @seconds_into_step() == 0 }

  @timeline.check_not_ended()
  if @timeline.stage is :not_begun {
    @timeline.begin_at(time)
    if @settings.output is :rows { write(header + @take_rows()) }
  } else {
    @run_toward(time, write, notify)
    _ = @cut_step_short()
  }
}

// Takes every step that ends by this time. One that would end later is only begun, since an order
// may or may not cut it short. It ends in one of two ways: `cut_step_short` ends it at this time,
// or else a later call takes it whole.
fn Season.run_toward<E>(edit self, time: Moment, write: fn([u8]) fails E, notify: fn(Str)) {
  if @timeline.is_running_before(time) {
    @carry_out_orders()
    until = @timeline.seconds_at(time)
    while @simulation.now < until {
      // The timeline is still at the line before, which may have left the first step begun.
      if @seconds_into_step() == 0 { @begin_step(write, notify) }

      // Rows cut a step short even if they aren't printed, so that both outputs are of the same
      // run.
      until_row = @settings.row_interval - @simulation.now % @settings.row_interval
      seconds = min(min(@settings.longest_step, @simulation.waterways.longest_step), until_row)
      if seconds > until - @simulation.now { break }
      @simulation.step(seconds)
      if seconds == until_row and @settings.output is :rows { write(@take_rows()) }
    }
  }

  @timeline.move_to(time)
}

// How far the water is behind the latest line, which it only is while a step is half done.
fn Season.seconds_into_step(self) -> Int {
  if @timeline.latest_seconds() is some(latest) and latest > @simulation.now {
    latest - @simulation.now
  } else {
    0
  }
}

// Ends a step that has only been begun, at the latest line's time. Returns whether there was one.
fn Season.cut_step_short(edit self) -> Bool {
  claim @seconds_into_step() == 0

  seconds = @seconds_into_step()
  if seconds > 0 { @simulation.step(seconds) }
  seconds > 0
}

// An order that leaves its rule as it is cuts no step short, so repeating one changes no result.
fn Season.carry_out_orders(edit self) {
  for rule, is_suspended in replace(edit @orders, Map()) {
    if is_suspended == @simulation.switches[rule].is_suspended { continue }
    if @cut_step_short() { @logbook.need_line(@simulation.network.rules[rule]) }
    @simulation.set_suspended(rule, is_suspended)
  }
}

// Settles the rates for the next step, and says what's new about them.
fn Season.begin_step<E>(edit self, write: fn([u8]) fails E, notify: fn(Str)) {
  require @seconds_into_step() == 0
  claim if succeeds { not @simulation.has_new_rates }

  @simulation.judge_rules()
  if @simulation.has_new_rates {
    @apply_rates()
    @name_short_stretches(notify)
  }

  if @settings.output is :as_run {
    for event in @logbook.begin_step(@simulation.in_force) {
      write(Entry { time: @timeline.time_at(@simulation.now), event }.line(@simulation.network))
    }
  }
}

fn Season.apply_rates(edit self) {
  @simulation.apply_rates() catch e {
    reason = match e {
      Unbalanced(unbalanced) => @explain_unbalanced(unbalanced)
      TooFast(:canal(id)) =>
        "the flow would empty '{@simulation.network.canals[id].name}' in less than a second"
      TooFast(:junction(id)) => "more water would reach '{@simulation.network.nodes[id].name}' in a second than a parcel can hold"
    }

    fail ImpossibleFlow {
      message: "at {@timeline.text_at(@simulation.now)}, {reason}{@note_of_rules_on()}",
    }
  }
}

// Says which stretches first cut the steps to less than a tenth of what the options allow.
fn Season.name_short_stretches(edit self, notify: fn(Str)) {
  usual_step = min(@settings.longest_step, @settings.row_interval)
  for (id, seconds) in @simulation.waterways.crossed_in_under(usual_step.ceil_div(10)) {
    if @named_short.has(id) { continue }
    @named_short.add(id)
    name = @simulation.network.canals[id].name
    notify(
      "at {@timeline.text_at(@simulation.now)}, '{name}' limits steps to {seconds} s, which slows the run"
    )
  }
}

fn Season.explain_unbalanced(self, unbalanced: Unbalanced) -> Text {
  change = if unbalanced.surplus > 0 { "gain" } else { "lose" }
  "the area around '{@simulation.network.nodes[unbalanced.junction].name}' would {change} "
    + "{unbalanced.surplus.abs()} L/s, and no free canal joins it to open water"
}

fn Season.note_of_rules_on(self) -> Text {
  var names = List<Text>()
  for id, rule in @simulation.network.rules {
    if @simulation.switches[id].is_on() { names.push(rule.name) }
  }

  if names.is_empty() { "" } else { " (rules on: {names.join(", ")})" }
}

// Returns a row for each intake, and starts their peaks afresh.
fn Season.take_rows(edit self) -> Text {
  time = @timeline.text_at(@simulation.now)
  var rows = ""
  for id, intake in @simulation.network.intakes {
    water = @simulation.waterways.sample(id).water
    salinity = water.salinity()
    peak = @simulation.gauges[id].peak_for_row(water)
    hours = (F64(@simulation.now) - water.entered) / 3600.0
    rows.add("{time},{intake.name},{salinity.to_fixed(1)},{peak.to_fixed(1)},{hours.to_fixed(1)}\n")
  }

  @simulation.start_next_row()
  rows
}

// Says when brackish water reached each intake and what the rules did, and accounts for all the
// water and salt.
pub fn Season.summary(self) -> Text {
  if not @simulation.waterways.is_conserved() { panic("water or salt has been made or lost") }
  var lines = List<Text>()
  for id, intake in @simulation.network.intakes { lines.push("{intake.name}: {@verdict(id)}") }
  for id, rule in @simulation.network.rules {
    lines.push("{rule.name}: {@history(@simulation.switches[id])}")
  }

  for meter in @simulation.meters {
    name = @simulation.network.name_of(meter.target)
    lines.push("{name}: moved {meter.moved} L, scheduled {meter.scheduled} L")
  }

  lines.push(@account("water (L)", amount => amount.litres))
  lines.push(@account("salt (mg)", amount => amount.milligrams))
  lines.join("\n")
}

fn Season.verdict(self, intake: Size) -> Text {
  sample = @simulation.waterways.sample(intake)
  if not sample.has_flowed {
    return "no water flowed, standing at {sample.water.salinity().to_fixed(1)} mg/L"
  }

  gauge = @simulation.gauges[intake]
  limit = @simulation.network.intakes[intake].limit
  warning = if gauge.first_over is some(first) {
    "first over {limit} mg/L at {@timeline.text_at(first)}, {hours_text(gauge.seconds_over)} in all"
  } else {
    "never over {limit} mg/L"
  }

  verdict = "{warning}, peak {gauge.season_peak.to_fixed(1)} mg/L"
  hidden_from = gauge.hidden_from else return verdict
  "{verdict}, but merging may hide a warning from {@timeline.text_at(hidden_from)}"
}

fn Season.history(self, switch: Switch) -> Text {
  var history = if switch.first_on is some(first) {
    "first on at {@timeline.text_at(first)}, {hours_text(switch.seconds_on)} in all, starts {switch.starts}"
  } else {
    "never on"
  }

  if switch.seconds_suspended > 0 {
    history += ", suspended {hours_text(switch.seconds_suspended)}"
  }

  doubtful_from = switch.doubtful_from else return history
  "{history}, but merging may move a switch from {@timeline.text_at(doubtful_from)}"
}

fn hours_text(seconds: Int) -> Text { "{(F64(seconds) / 3600.0).to_fixed(1)} hours" }

fn Season.account(self, title: Str, part: fn(Amount) -> i128) -> Text {
  ledger = @simulation.waterways.ledger
  "{title}: {part(ledger.at_start)} at start + {part(ledger.let_in)} in - {part(ledger.let_out)} out "
    + "- {part(ledger.drawn)} drawn = {part(@simulation.waterways.stored())} at end"
}
