// Picks the lines of the schedule as it was carried out. It remembers just the last step.

import ./network { Network, Rule, Target }
import ./parcel { Salinity }
import ./rates { Rates }
import ./schedule { Event }

pub type Logbook {
  // By node, the salinity that the schedule has set since the last step.
  salinities: List<Salinity?>,

  // The last step's rates in force, or none where the schedule has named that pump or intake since.
  pumping: List<Int?>,
  draws: List<Int?>,

  // Whose rate to repeat, if the next step needs a line and would have none.
  stand_in: Target? = none,
}

pub fn Logbook.new(network: Network) -> Logbook {
  Logbook {
    salinities: List.filled(network.nodes.size, none),
    pumping: List.filled(network.canals.size, some(0)),
    draws: List.filled(network.intakes.size, some(0)),
  }
}

// Whatever the schedule names gets a line at the next step, even if its value is the same.
pub fn Logbook.note(edit self, event: Event) {
  match event {
    :water(node, salinity) => @salinities[node] = salinity
    :pump(canal, _) => @pumping[canal] = none
    :intake(intake, _) => @draws[intake] = none
    :order(_, _) | :end => {}
  }
}

// The next step begins only because of an order for this rule. Orders aren't printed, so it takes
// some other line to make a replay begin a step then too.
pub fn Logbook.need_line(edit self, rule: Rule) { @stand_in = rule.rates.keys().first() }

// Returns the lines for a step that begins with these rates in force.
pub fn Logbook.begin_step(edit self, in_force: Rates) -> List<Event> {
  var events = List<Event>()
  for node, edit salinity in @salinities {
    if salinity.take() is some(level) { events.push(:water(node, level)) }
  }

  for canal, rate in in_force.pumping {
    if replace(edit @pumping[canal], rate) != rate { events.push(:pump(canal, rate)) }
  }

  for intake, rate in in_force.draws {
    if replace(edit @draws[intake], rate) != rate { events.push(:intake(intake, rate)) }
  }

  if @stand_in.take() is some(target) and events.is_empty() {
    events.push(match target {
      :pump(canal) => :pump(canal, in_force.of(target))
      :intake(intake) => :intake(intake, in_force.of(target))
    })
  }

  events
}
