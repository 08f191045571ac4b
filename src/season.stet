// Follows a schedule through time, and writes what the intakes see as CSV, or else the schedule as
// it was carried out. It keeps nothing of the schedule or the output, so its memory doesn't grow
// with the length of the season.

import ./flows { Unbalanced }
import ./logbook { Logbook }
import ./network { Network }
import ./report { Report }
import ./ring { Capacity }
import ./schedule { Entry }
import ./simulation { Simulation }
import ./timeline { Timeline }
import ./waterways { TooFast, Waterways }

pub type Seconds = Int where it >= 1

pub type Output = rows | as_run

pub data Settings {
  capacity: Capacity,
  longest_step: Seconds,
  row_interval: Seconds,
  output: Output = :rows,
}

// The schedule asks for flows that the network can't carry. No one line is at fault.
pub data ImpossibleFlow { message: Text }

pub type Season {
  settings: Settings,
  simulation: Simulation,
  logbook: Logbook,
  timeline: Timeline = Timeline(),

  // By rule, whether its last order was a `suspend`. Orders wait here until the season's time moves
  // on, since a later line may undo one. So those before the season act at its start, and those
  // after its end never do.
  orders: Map<Size, Bool> = Map(),

  // The canals that the user has been told slow the run.
  named_short: Set<Size> = Set(),
}
  // Rates never change in the middle of a step.
  claim not (@seconds_into_step() > 0 and @simulation.has_new_rates)

pub fn Season.new(take network: Network, settings: Settings) -> Season {
  Season { settings, logbook: Logbook(network), simulation: Simulation(network, settings.capacity) }
}

// Runs up to the time on a line of the schedule, and then does what the line says. What the user
// should know before the summary goes to `notify`.
pub fn Season.follow<E>(edit self, line: [u8], write: fn([u8]) fails E, notify: fn(Str)) {
  // Water only ever moves at the rates that the earlier lines have set, as the rules overrule them.
  claim never uses Waterways.step except [Simulation.step]
  claim before Simulation.step(stepped, _) {
    stepped.follows_rules()
      and identical(stepped.network, old @simulation.network)
      and stepped.scheduled == old @simulation.scheduled
  }

  entry = schedule.read_entry(@simulation.network, line) else return
  match entry.event {
    :order(rule, is_suspended) => {
      @run_toward(entry.time, write, notify)
      @orders[rule] = is_suspended
    }
    :rate(target, rate) => {
      @stop_at(entry.time, write, notify)
      @simulation.set_scheduled_rate(target, rate)
    }
    :water(node, salinity) => {
      @stop_at(entry.time, write, notify)
      @simulation.set_salinity(node, salinity)
    }
    :end => {
      @stop_at(entry.time, write, notify)
      @timeline.end()
      match @settings.output {
        :rows => if @simulation.now % @settings.row_interval != 0 { write(@take_rows()) }
        :as_run => write(entry.line(@simulation.network))
      }
    }
  }

  if @settings.output is :as_run { @logbook.note(entry.event) }
}

// A schedule that was cut short mustn't pass for a season in which the salt never came.
pub fn Season.check_ended(self) { @timeline.check_ended() }

pub fn Season.summary(self) -> Text { @report().summary() }

// Brings the water to exactly the time of a line that isn't an order. The first begins the season.
fn Season.stop_at<E>(edit self, time: Moment, write: fn([u8]) fails E, notify: fn(Str)) {
  claim if succeeds { @seconds_into_step() == 0 }

  @timeline.check_not_ended()
  if @timeline.stage is :not_begun {
    @timeline.begin_at(time)
    if @settings.output is :rows { write(report.header + @take_rows()) }
  } else {
    @run_toward(time, write, notify)
    _ = @cut_step_short()
  }
}

// Takes every step that ends by this time. One that would end later is only begun, since an order
// may or may not cut it short. It ends in one of two ways: `cut_step_short` ends it at this time,
// or else a later call takes it whole.
fn Season.run_toward<E>(edit self, time: Moment, write: fn([u8]) fails E, notify: fn(Str)) {
  if @timeline.is_running_before(time) {
    if not @orders.is_empty() { @carry_out_orders() }
    until = @timeline.seconds_at(time)
    while @simulation.now < until {
      invariant not (@seconds_into_step() > 0 and @simulation.has_new_rates)

      // The timeline is still at the line before, which may have left the first step begun.
      if @seconds_into_step() == 0 { @begin_step(write, notify) }

      // Rows cut a step short even if they aren't printed, so that both outputs are of the same
      // run.
      until_row = @settings.row_interval - @simulation.now % @settings.row_interval
      seconds = min(min(@settings.longest_step, @simulation.waterways.longest_step), until_row)
      if seconds > until - @simulation.now { break }
      @simulation.step(seconds)
      if seconds == until_row and @settings.output is :rows { write(@take_rows()) }
    }
  }

  @timeline.move_to(time)
}

// How far the water is behind the latest line, which it only is while a step is half done.
fn Season.seconds_into_step(self) -> Int {
  if @timeline.latest_seconds() is some(latest) and latest > @simulation.now {
    latest - @simulation.now
  } else {
    0
  }
}

// Ends a step that has only been begun, at the latest line's time. Returns whether there was one.
fn Season.cut_step_short(edit self) -> Bool {
  claim @seconds_into_step() == 0

  seconds = @seconds_into_step()
  if seconds > 0 { @simulation.step(seconds) }
  seconds > 0
}

// An order that leaves its rule as it is cuts no step short, so repeating one changes no result.
fn Season.carry_out_orders(edit self) {
  for rule, is_suspended in replace(edit @orders, Map()) {
    if is_suspended == @simulation.switches[rule].is_suspended { continue }
    if @cut_step_short() { @logbook.need_line(@simulation.network.rules[rule]) }
    @simulation.set_suspended(rule, is_suspended)
  }
}

// Settles the rates for the next step, and says what's new about them.
fn Season.begin_step<E>(edit self, write: fn([u8]) fails E, notify: fn(Str)) {
  proved require @seconds_into_step() == 0
  claim if succeeds { not @simulation.has_new_rates }

  @simulation.judge_rules()
  if @simulation.has_new_rates {
    @apply_rates()
    @name_short_stretches(notify)
  }

  if @settings.output is :as_run {
    for event in @logbook.begin_step(@simulation.in_force) {
      write(Entry { time: @timeline.time_at(@simulation.now), event }.line(@simulation.network))
    }
  }
}

fn Season.apply_rates(edit self) {
  @simulation.apply_rates() catch refusal {
    message = match refusal {
      Unbalanced(area) => @report().unbalanced_flow(area)
      TooFast(place) => @report().too_fast_flow(place)
    }

    fail ImpossibleFlow { message }
  }
}

// Says which stretches first cut the steps to less than a tenth of what the options allow.
fn Season.name_short_stretches(edit self, notify: fn(Str)) {
  usual_step = min(@settings.longest_step, @settings.row_interval)
  for (id, seconds) in @simulation.waterways.crossed_in_under(usual_step.ceil_div(10)) {
    if @named_short.add(id) { notify(@report().short_stretch(id, seconds)) }
  }
}

// Returns a row for each intake, and starts their peaks afresh.
fn Season.take_rows(edit self) -> Text {
  rows = @report().rows()
  @simulation.start_next_row()
  rows
}

fn Season.report(self) -> Report { Report { simulation: @simulation, timeline: @timeline } }
