// A network in motion: its water, the rates that drive it, and what its intakes and rules have
// seen. The caller decides when each step begins, and how long it is.

import ./flows { Routes }
import ./gauge { Gauge }
import ./meter { Meter, meters_for }
import ./network { Network, Target }
import ./parcel { Salinity }
import ./rates { Rates, only_being_on_matters }
import ./ring { Capacity }
import ./switch { Switch }
import ./waterways { Waterways }

pub type Simulation {
  pub readonly network: Network,
  routes: Routes,
  pub readonly waterways: Waterways,

  // How far the water has moved on, in seconds since the season began.
  pub readonly now: Int = 0,

  // There's a gauge for each intake, a switch for each rule, and a meter for each of their targets.
  pub readonly gauges: List<Gauge>,
  pub readonly switches: List<Switch>,
  pub readonly meters: List<Meter>,

  // The rates that the schedule has set, those that the water follows, and whether a line or a
  // switch has put the latter out of date. They only have to balance once time moves on.
  pub readonly scheduled: Rates,
  pub readonly in_force: Rates,
  pub readonly has_new_rates: Bool = false,
}
  claim @now >= 0
  claim @routes.fits(@network) and @waterways.fits(@network)
  claim @has_new_rates or @follows_rules()
  claim every method { identical(@network, old @network) }
  claim every method except [set_scheduled_rate] { @scheduled == old @scheduled }
  claim every method except [step] { @now == old @now }

pub fn Simulation.new(take network: Network, capacity: Capacity) -> Simulation {
  Simulation {
    routes: Routes(network),
    waterways: Waterways(network, capacity),
    gauges: network.intakes.map(intake => Gauge(intake.limit)),
    switches: List.filled(network.rules.size, Switch()),
    meters: meters_for(network),
    scheduled: Rates.all_off(network),
    in_force: Rates.all_off(network),
    network,
  }
}

pub fn Simulation.set_salinity(edit self, open_water: Size, salinity: Salinity) {
  @waterways.set_salinity(open_water, salinity)
}

pub fn Simulation.set_scheduled_rate(edit self, target: Target, rate: Int) {
  @has_new_rates = true
  @scheduled.set(target, rate)
}

pub fn Simulation.set_suspended(edit self, rule: Size, is_suspended: Bool) {
  @has_new_rates = true
  @switches[rule].set_suspended(is_suspended)
}

pub fn Simulation.judge_rules(edit self) {
  for id, rule in @network.rules {
    invariant @has_new_rates or @in_force.are_in_force(@scheduled, @network.rules, @switches)

    was_on = @switches[id].is_on()
    @switches[id].judge(rule, @waterways.reading(rule.node), @now)
    if @switches[id].is_on() != was_on { @has_new_rates = true }
  }
}

// Works out the rates in force and the flows. It fails if the network can't carry them.
pub fn Simulation.apply_rates(edit self) {
  require @has_new_rates

  @in_force = @scheduled.overruled(@network.rules, @switches)
  @waterways.set_flows(@network, @routes.flows(@network, @in_force), @in_force.draws)
  @has_new_rates = false
}

pub fn Simulation.step(edit self, seconds: Int) {
  claim before Waterways.step(moved, _, _) { identical(moved, old @waterways) }
  claim @now == old @now + seconds and @has_new_rates == old @has_new_rates

  @now += seconds
  @waterways.step(seconds, @now)
  @record_step(seconds)
}

fn Simulation.record_step(edit self, seconds: Int) {
  for intake in 0..@gauges.size {
    @gauges[intake].observe(@waterways.sample(intake), @now - seconds, seconds)
  }

  for edit switch in @switches { switch.count_step(seconds) }
  proof only_being_on_matters(@network.rules, old @switches, @switches, 0)
  for edit meter in @meters { meter.count_step(@in_force, @scheduled, seconds) }
}

pub fn Simulation.start_next_row(edit self) {
  for edit gauge in @gauges { gauge.start_next_row() }
}

// The water is set to move at the schedule's rates, as overruled by the rules that are on.
pub spec fn Simulation.follows_rules(self) -> Bool {
  @in_force.are_in_force(@scheduled, @network.rules, @switches)
    and has_rates(@waterways, @network, @in_force)
}

// Every pump and every intake is set to move just this much.
spec fn has_rates(waterways: Waterways, network: Network, rates: Rates) -> Bool {
  waterways.supplies(rates.draws)
    and rates.pumping.size == network.canals.size
    and every id, canal in network.canals {
      if canal.drive is :pumped { waterways.carries(id, canal, rates.pumping[id]) }
    }
}
