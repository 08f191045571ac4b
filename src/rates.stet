// What the pumps and the intakes are set to, and how the rules that are on overrule the schedule.

import ./network { Network, Rule, Target }
import ./switch { Switch }

// In litres a second. There's a rate for each canal, which is 0 for a free one, and for each
// intake.
pub data Rates { pumping: List<Int>, draws: List<Int> }

pub fn Rates.all_off(network: Network) -> Rates {
  Rates {
    pumping: List.filled(network.canals.size, 0),
    draws: List.filled(network.intakes.size, 0),
  }
}

pub fn Rates.of(self, target: Target) -> Int {
  match target {
    :pump(canal) => @pumping[canal]
    :intake(intake) => @draws[intake]
  }
}

fn Rates.set(edit self, target: Target, rate: Int) {
  match target {
    :pump(canal) => @pumping[canal] = rate
    :intake(intake) => @draws[intake] = rate
  }
}

// Returns the rates in force, if these are the schedule's. There's a switch for each rule.
pub fn Rates.overruled(self, rules: [Rule], switches: [Switch]) -> Rates {
  require switches.size == rules.size
  claim result.are_in_force(self, rules, switches)

  var rates = copy self
  for id, rule in reverse rules {  // The first rule has the last word.
    if not switches[id].is_on() { continue }
    for target, rate in rule.rates { rates.set(target, rate) }
  }

  rates
}

pub spec fn Rates.are_in_force(self, scheduled: Rates, rules: [Rule], switches: [Switch]) -> Bool {
  @pumping.size == scheduled.pumping.size
    and @draws.size == scheduled.draws.size
    and (every id, rate in @pumping {
      rate == (ruled_rate(rules, switches, :pump(id), 0) else scheduled.pumping[id])
    })
    and every id, rate in @draws {
      rate == (ruled_rate(rules, switches, :intake(id), 0) else scheduled.draws[id])
    }
}

// The rate of the first rule that's on and names the target, from this one on.
spec fn ruled_rate(rules: [Rule], switches: [Switch], target: Target, first: Int) -> Int? {
  decreases rules.size - first

  if first < 0 or first >= rules.size or first >= switches.size { return none }
  if switches[first].is_on() and rules[first].rates.get(target) is some(rate) { return rate }
  ruled_rate(rules, switches, target, first + 1)
}
