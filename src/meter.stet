// Counts the litres that a rule's target moves, and those that the schedule alone would have.

import ./network { Network, Target }
import ./rates { Rates }

pub type Meter {
  pub readonly target: Target,
  pub readonly moved: i128 = 0,
  pub readonly scheduled: i128 = 0,
}

// Returns one for each pump that a rule names, and then for each such intake, in declared order.
pub fn meters_for(network: Network) -> List<Meter> {
  named = Set.of(network.rules.flat_map(rule => rule.rates.keys()))
  network.targets().filter(target => named.has(target)).map(target => Meter { target })
}

pub fn Meter.count_step(edit self, in_force: Rates, scheduled: Rates, seconds: Int) {
  @moved += i128(in_force.of(@target).abs()) * seconds
  @scheduled += i128(scheduled.of(@target).abs()) * seconds
}
