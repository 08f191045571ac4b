// Networks for the tests of several modules.

import random
import ./flows { Routes }
import ./network { Network }
import ./rates { Rates }

// At 100 L/s, water takes three hours to pass through the cut.
pub const one_canal = "water sea 9000\njunction end\ncanal cut sea end 1080 100\nintake farm end"

pub fn network_of(text: Str) -> Network {
  var network = Network()
  for line in text.lines() { network.read_line(line) }
  network.check_complete()
  network
}

const resistances = [1, 1, 2, 3, 5, 999, 999_983, 1_000_000]

// A connected network with loops and up to three open waters. Some of its areas may be reached only
// by pumps, and a junction has up to three intakes. Each extra stretch closes a loop.
pub fn random_network(
  edit rng: random.Rng,
  low_salinity: Int,
  high_salinity: Int,
  most_extra: Int = 7,
) -> Network {
  water_count = [0, 1, 1, 2, 2, 2, 2, 3][rng.below(8)]
  node_count = max(water_count + 1 + rng.below(8), 2)
  var text = ""
  for node in 0..water_count {
    text += "water n{node} {if node == 1 { high_salinity } else { low_salinity }}\n"
  }

  for node in water_count..node_count {
    text += "junction n{node}\n"
    for intake in 0..rng.below(4) {
      limit = low_salinity + rng.below(high_salinity - low_salinity + 1)
      text += "intake i{node}.{intake} n{node} {limit}\n"
    }
  }

  // The first stretches join each junction to an earlier node, and the rest close loops.
  for id in max(water_count, 1)..node_count + rng.below(most_extra + 1) {
    one = if id < node_count { id } else { 1 + rng.below(node_count - 1) }
    other = rng.below(one)
    ends = if rng.below(2) == 0 { "n{one} n{other}" } else { "n{other} n{one}" }
    kind = if rng.below(3) == 0 { "pump" } else { "canal" }
    salinity = low_salinity + rng.below(high_salinity - low_salinity + 1)
    resistance = if kind == "canal" { "{resistances[rng.below(resistances.size)]}" } else { "" }
    text += "{kind} c{id} {ends} {20 + rng.below(100)} {salinity} {resistance}\n"
  }

  network_of(text)
}

// A third of them are off. They needn't balance in an area that only pumps can reach.
pub fn random_rates(edit rng: random.Rng, network: Network, most: Int) -> Rates {
  Rates {
    pumping: network.canals.map(canal => {
      if canal.drive is :pumped { (rng.below(3) - 1) * rng.below(most + 1) } else { 0 }
    }),
    draws: network.intakes.map(_ => min(rng.below(3), 1) * rng.below(most + 1)),
  }
}

// Rates that a network from `random_network` can carry. The stretch that first joined each junction
// makes up its difference, so a pump there may be set to more than `most`.
pub fn possible_rates(edit rng: random.Rng, network: Network, most: Int) -> Rates {
  var rates = random_rates(edit rng, network, most)
  if not network.is_open(0) { rates.draws = network.intakes.map(_ => 0) }
  for node in reverse 1..network.nodes.size {
    if network.is_open(node) { continue }
    feed = network.canals.find_where(canal => max(canal.from, canal.to) == node)
      else panic("every junction is joined to an earlier node")
    gain = gain_at(network, rates.pumping, rates.draws, node)
    rates.pumping[feed] += if network.canals[feed].from == node { gain } else { -gain }
  }

  for id, canal in network.canals {
    if canal.drive is not :pumped { rates.pumping[id] = 0 }
  }

  rates
}

// A rule's line for a network from `random_network`. Of the targets that could unbalance an area by
// themselves it names all or none, so the network can carry whichever rules are on.
pub fn random_rule(edit rng: random.Rng, network: Network, saltiest: Int) -> Text? {
  chosen = possible_rates(edit rng, network, 30)
  names_closed_areas = rng.below(2) == 0
  var pairs = List<Text>()
  for id, canal in network.canals {
    if canal.drive is not :pumped { continue }
    var alone = Rates.all_off(network)
    alone.pumping[id] = 1
    is_named = if can_carry(network, alone) { rng.below(2) == 0 } else { names_closed_areas }
    if is_named { pairs.push("{canal.name} {chosen.pumping[id]}") }
  }

  for id, intake in network.intakes {
    var alone = Rates.all_off(network)
    alone.draws[id] = 1
    is_named = if can_carry(network, alone) { rng.below(2) == 0 } else { names_closed_areas }
    if is_named { pairs.push("{intake.name} {chosen.draws[id]}") }
  }

  if pairs.is_empty() { return none }
  rng.shuffle(edit pairs)
  place = rng.below(network.nodes.size)
  high = rng.below(saltiest + 1)
  low = [high, rng.below(high + 1)][rng.below(2)]
  minutes = [0, 5, rng.below(200)][rng.below(3)]
  "rule r{network.rules.size} n{place} {high} {low} {minutes} {pairs.join(" ")}"
}

fn can_carry(network: Network, rates: Rates) -> Bool {
  _ = Routes(network).flows(network, rates) catch _ { return false }
  true
}

// How much more flows into a node than out of it.
pub fn gain_at(network: Network, flows: [Int], draws: [Int], node: Size) -> Int {
  var gain = 0
  for id, canal in network.canals {
    if canal.to == node { gain += flows[id] }
    if canal.from == node { gain -= flows[id] }
  }

  for id, intake in network.intakes {
    if intake.junction == node { gain -= draws[id] }
  }

  gain
}
