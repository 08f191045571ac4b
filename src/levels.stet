// Where water has more than one way to go, it divides as a current does among resistors. This
// finds the level at each junction that drives those flows, with open water at level 0.
//
// It's Gaussian elimination. Junctions are taken out one by one, those with the fewest links first,
// which keeps the work small for a network that's nearly flat. That's done once, and each change of
// the pumps then takes just two passes over the links.

import ./network { Canal, Network }

// Up to here, a float holds a level finely enough to give a flow to a millionth of a L/s.
const max_precise_level = 1e9

// A junction as it was when it was taken out. A conductance is the inverse of a resistance.
type Elimination { junction: Size, links: List<(Size, F64)>, total_conductance: F64 }

pub type Levels { eliminations: List<Elimination> }

// The conductance from a junction to each of its neighbors, and to level 0.
type Star { links: Map<Size, F64> = Map(), to_zero: F64 = 0.0 }

// Free canals have to join every node to one that's fixed at level 0.
pub fn Levels.new(network: Network, is_fixed: [Bool]) -> Levels {
  var stars = stars_of(network, is_fixed), is_done = copy is_fixed
  var queue =
    Heap.of(List.filled_by(stars.size, node => (stars[node].links.size, node)), (a, b) => a < b)
  var eliminations = List<Elimination>()
  while queue.pop((a, b) => a < b) is some((link_count, junction)) {
    // A junction is queued again whenever its links change, so an entry may be out of date.
    if is_done[junction] or link_count != stars[junction].links.size { continue }
    is_done[junction] = true
    elimination = eliminate(edit stars, junction)
    for (neighbor, _) in elimination.links {
      queue.push((stars[neighbor].links.size, neighbor), (a, b) => a < b)
    }

    eliminations.push(elimination)
  }

  Levels { eliminations }
}

fn stars_of(network: Network, is_fixed: [Bool]) -> List<Star> {
  var stars = List.filled(network.nodes.size, Star {})
  for canal in network.canals {
    :free(resistance) = canal.drive else continue
    conductance = 1.0 / F64(resistance)
    for (near, far) in [(canal.from, canal.to), (canal.to, canal.from)] {
      if is_fixed[far] {
        stars[near].to_zero += conductance
      } else {
        stars[near].links.get_or_insert(far, 0.0) += conductance
      }
    }
  }

  stars
}

// Replaces a junction with direct links among its neighbors, which carry the same flows.
fn eliminate(edit stars: [Star], junction: Size) -> Elimination {
  star = replace(edit stars[junction], Star {})
  var total_conductance = star.to_zero
  for _, conductance in star.links { total_conductance += conductance }
  for neighbor, conductance in star.links {
    share = conductance / total_conductance
    edit next = stars[neighbor]
    _ = next.links.swap_remove(junction)
    next.to_zero += share * star.to_zero
    for other, onward in star.links {
      if other != neighbor { next.links.get_or_insert(other, 0.0) += share * onward }
    }
  }

  Elimination {
    junction,
    links: star.links.map((node, conductance) => (node, conductance)),
    total_conductance,
  }
}

// Returns what each free canal carries, given how much more is pumped into each node than out of
// it.
pub fn Levels.flows(self, network: Network, surplus: [Int]) -> List<F64> {
  var inflow = surplus.map(litres => F64(litres))
  levels = @solve(inflow)
  var flows = network.canals.map(canal => flow_along(canal, levels))
  if levels.all(level => level.abs() <= max_precise_level) { return flows }

  // Whatever these flows leave unbalanced is small, so solving for that restores the lost digits.
  for id, canal in network.canals {
    inflow[canal.from] -= flows[id]
    inflow[canal.to] += flows[id]
  }

  corrections = @solve(inflow)
  for id, canal in network.canals { flows[id] += flow_along(canal, corrections) }
  flows
}

// Levels move no water through a pump.
fn flow_along(canal: Canal, levels: [F64]) -> F64 {
  :free(resistance) = canal.drive else return 0.0
  (levels[canal.from] - levels[canal.to]) / F64(resistance)
}

// Returns the level of each node.
fn Levels.solve(self, take inflow: List<F64>) -> List<F64> {
  for step in @eliminations {
    rise = inflow[step.junction] / step.total_conductance
    for (neighbor, conductance) in step.links { inflow[neighbor] += rise * conductance }
  }

  var levels = List.filled(inflow.size, 0.0)
  for step in reverse @eliminations {
    var total = inflow[step.junction]
    for (neighbor, conductance) in step.links { total += levels[neighbor] * conductance }
    levels[step.junction] = total / step.total_conductance
  }

  levels
}
