// Networks for the tests of several modules.

import random
import ./network { Network }

pub fn network_of(text: Str) -> Network {
  var network = Network()
  for line in text.lines() { network.read_line(line) }
  network.check_complete()
  network
}

// A connected network with loops, in which n0 and n1 are open water. Every junction has an intake,
// and can be reached by free canals, so any rates can be balanced.
pub fn random_network(edit rng: random.Rng, low_salinity: Int, high_salinity: Int) -> Network {
  var text = "water n0 {low_salinity}\nwater n1 {high_salinity}\n"
  node_count = 3 + rng.below(8)
  for node in 2..node_count { text += "junction n{node}\nintake i{node} n{node}\n" }
  for id in 2..node_count + rng.below(8) {
    one = if id < node_count { id } else { 1 + rng.below(node_count - 1) }
    other = rng.below(one)
    ends = if rng.below(2) == 0 { "n{one} n{other}" } else { "n{other} n{one}" }
    kind = if id >= node_count and rng.below(2) == 0 { "pump" } else { "canal" }
    salinity = low_salinity + rng.below(high_salinity - low_salinity + 1)
    resistance = if kind == "canal" { "{1 + rng.below(5)}" } else { "" }
    text += "{kind} c{id} {ends} {20 + rng.below(100)} {salinity} {resistance}\n"
  }

  network_of(text)
}
