// Picks the lines of the schedule as it was carried out. It remembers just the last step.

import ./network { Network, Rule, Target }
import ./parcel { Salinity }
import ./rates { Rates }
import ./schedule { Event }

// A target's rate in the last step, and whether the schedule has named it since.
type TargetLog { last_rate: Int = 0, is_named: Bool = false }

pub type Logbook {
  // By node, the salinity that the schedule has set since the last step, if it has set one.
  new_salinities: List<Salinity?>,
  targets: Map<Target, TargetLog>,

  // Whose rate to repeat, if the next step needs a line and would have none.
  stand_in: Target? = none,
}

pub fn Logbook.new(network: Network) -> Logbook {
  Logbook {
    new_salinities: List.filled(network.nodes.size, none),
    targets: Map.of(network.targets(), target => (target, TargetLog {})),
  }
}

// Whatever the schedule names gets a line at the next step, even if its value is the same.
pub fn Logbook.note(edit self, event: Event) {
  match event {
    :water(node, salinity) => @new_salinities[node] = salinity
    :rate(target, _) => @targets[target].is_named = true
    :order(_, _) | :end => {}
  }
}

// The next step begins only because of an order for this rule. Orders aren't printed, so it takes
// some other line to make a replay begin a step then too.
pub fn Logbook.need_line(edit self, rule: Rule) { @stand_in = rule.rates.keys().first() }

// Returns the lines for a step that begins with these rates in force.
pub fn Logbook.begin_step(edit self, in_force: Rates) -> List<Event> {
  var events = List<Event>()
  for node, edit salinity in @new_salinities {
    if salinity.take() is some(level) { events.push(:water(node, level)) }
  }

  for target, edit log in @targets {
    rate = in_force.of(target)
    if log.is_named or rate != log.last_rate {
      events.push(:rate(target, rate))
      log = TargetLog { last_rate: rate }
    }
  }

  if @stand_in.take() is some(target) and events.is_empty() {
    events.push(:rate(target, in_force.of(target)))
  }

  events
}
