// What it means for flows to balance. One module proves this, and another relies on it.

import ./network { Canal, Network }

// What flows into each junction flows out of it, by its canals and its intakes.
pub spec fn is_balanced(network: Network, flows: [Int], draws: [Int]) -> Bool {
  every id, node in network.nodes {
    if node.kind is :junction {
      carried_to(network, flows, id) == drawn_at(network, draws, id)
    }
  }
}

// What the canals bring to a node, less what they take from it.
pub spec fn carried_to(network: Network, flows: [Int], node: Int) -> Int {
  range_list(0, flows.size).sum(id => if network.canals.get(id) is some(canal) {
    brought(canal, flows[id], node)
  } else {
    0
  })
}

pub spec fn brought(canal: Canal, flow: Int, node: Int) -> Int {
  (if canal.to == node { flow } else { 0 }) - (if canal.from == node { flow } else { 0 })
}

pub spec fn drawn_at(network: Network, draws: [Int], node: Int) -> Int {
  range_list(0, draws.size)
    .sum(id => if network.intakes.get(id) is some(intake) and intake.junction == node {
      draws[id]
    } else {
      0
    })
}
