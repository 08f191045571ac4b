// What the pumps and the intakes are set to, and how the rules that are on overrule the schedule.

import ./network { Network, Rule, Target }
import ./switch { Switch }

// In litres a second. There's a rate for each canal, which is 0 for a free one, and for each
// intake.
pub data Rates { pumping: List<Int>, draws: List<Int> }

pub fn Rates.all_off(network: Network) -> Rates {
  Rates {
    pumping: List.filled(network.canals.size, 0),
    draws: List.filled(network.intakes.size, 0),
  }
}

pub fn Rates.of(self, target: Target) -> Int {
  match target {
    :pump(canal) => @pumping[canal]
    :intake(intake) => @draws[intake]
  }
}

pub fn Rates.set(edit self, target: Target, rate: Int) {
  match target {
    :pump(canal) => @pumping[canal] = rate
    :intake(intake) => @draws[intake] = rate
  }
}

fn Rates.set_all(edit self, rates: Map<Target, Int>) {
  claim every id, rate in @pumping { rate == (rates.get(:pump(id)) else (old @pumping)[id]) }
  claim every id, rate in @draws { rate == (rates.get(:intake(id)) else (old @draws)[id]) }

  for target, rate in rates {
    invariant every id, set in @pumping {
      _rest.has(:pump(id)) or set == (rates.get(:pump(id)) else (old @pumping)[id])
    }

    invariant every id, set in @draws {
      _rest.has(:intake(id)) or set == (rates.get(:intake(id)) else (old @draws)[id])
    }

    @set(target, rate)
  }
}

// Returns the rates in force, if these are the schedule's. There's a switch for each rule.
pub fn Rates.overruled(self, rules: [Rule], switches: [Switch]) -> Rates {
  require switches.size == rules.size
  claim result.are_in_force(self, rules, switches)

  // It goes backward, so that the first rule has the last word.
  var rates = copy self
  for id, rule in reverse rules {
    invariant rates.are_ruled_from(id, self, rules, switches)

    if switches[id].is_on() { rates.set_all(rule.rates) }
  }

  rates
}

pub spec fn Rates.are_in_force(self, scheduled: Rates, rules: [Rule], switches: [Switch]) -> Bool {
  @are_ruled_from(0, scheduled, rules, switches)
}

spec fn Rates.are_ruled_from(
  self,
  first: Int,
  scheduled: Rates,
  rules: [Rule],
  switches: [Switch],
) -> Bool {
  @pumping.size == scheduled.pumping.size
    and @draws.size == scheduled.draws.size
    and (every id, rate in @pumping {
      rate == (ruled_rate(rules, switches, :pump(id), first) else scheduled.pumping[id])
    })
    and every id, rate in @draws {
      rate == (ruled_rate(rules, switches, :intake(id), first) else scheduled.draws[id])
    }
}

// The rate of the first rule that's on and names the target, of those from position `first`.
spec fn ruled_rate(rules: [Rule], switches: [Switch], target: Target, first: Int) -> Int? {
  decreases rules.size - first
  claim result is none or any switch in switches { switch.is_on() }

  // A suspended rule overrules nothing.
  claim result is none or any id, rule in rules {
    id < switches.size and not switches[id].is_suspended and rule.rates.get(target) == result
  }

  if first < 0 or first >= rules.size or first >= switches.size { return none }
  if switches[first].is_on() and rules[first].rates.get(target) is some(rate) { return rate }
  ruled_rate(rules, switches, target, first + 1)
}

// The rates in force don't depend on what else a switch has counted or noted.
pub proof fn only_being_on_matters(rules: [Rule], before: [Switch], after: [Switch], first: Int) {
  require after.size == before.size
  require every id, switch in after { switch.is_on() == before[id].is_on() }
  decreases rules.size - first
  claim every target: Target {
    ruled_rate(rules, after, target, first) == ruled_rate(rules, before, target, first)
  }

  if first < rules.size { only_being_on_matters(rules, before, after, first + 1) }
}
