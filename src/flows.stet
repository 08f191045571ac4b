// Works out what the free canals have to carry, given the pumps and the intakes. Canals stay full,
// so what flows into a junction has to flow out of it.
//
// Flows are in whole litres a second. A canal's is negative if it runs toward its `from` end.

part flows_terms

import ./balance { carried_to, drawn_at, is_balanced }
import ./levels { Levels }
import ./network { Network }
import ./rates { Rates }
import ./rounding { Rounding }

// More water is pumped into a junction, and those that free canals join it to, than out of them.
// The surplus is negative if it's the other way around.
pub data Unbalanced { junction: Size, surplus: Int }

// A free canal, which links a junction to a node that's nearer the root of their tree.
type Branch { canal: Size, junction: Size, parent: Size }

// The free canals, as trees that grow out from open water. Levels, which are floats, decide what
// the shortcuts carry. The trees carry the rest, so rounding never unbalances a junction.
pub type Routes {
  // Each comes after the branch that leads to its parent.
  branches: List<Branch>,

  // A junction from each group that only pumps can reach, which is the root of that group's tree.
  closed_roots: List<Size>,

  // The free canals that are in no tree, as they close a loop or give a second way to open water.
  shortcuts: List<Size>,
  levels: Levels,
}

pub fn Routes.new(network: Network) -> Routes {
  claim result.fits(network)

  free_canals = free_canals_by_node(network)
  var is_reached = List.filled_by(network.nodes.size, node => network.is_open(node))
  var branches = List<Branch>(), closed_roots = List<Size>()
  for node in 0..network.nodes.size {
    if network.is_open(node) {
      grow_tree(network, free_canals, node, edit is_reached, edit branches)
    }
  }

  for node in 0..network.nodes.size {
    invariant every id in 0..network.nodes.size {
      if is_reached[id] or id < node {
        network.is_open(id) or has_branch(branches, id) or any root in closed_roots { root == id }
      }
    }

    if is_reached[node] { continue }
    closed_roots.push(node)
    grow_tree(network, free_canals, node, edit is_reached, edit branches)
  }

  var is_root = List.filled(network.nodes.size, true)
  for branch in branches { is_root[branch.junction] = false }
  shortcuts = shortcuts_beside(network, branches)
  Routes { branches, closed_roots, shortcuts, levels: Levels(network, is_root) }
}

fn shortcuts_beside(network: Network, branches: [Branch]) -> List<Size> {
  claim every shortcut in result { is_free(network, shortcut) }

  in_trees = Set.of(branches.map(branch => branch.canal))
  var shortcuts = List<Size>()
  for id, canal in network.canals {
    if canal.drive is :free(_) and not in_trees.has(id) { shortcuts.push(id) }
  }

  shortcuts
}

fn free_canals_by_node(network: Network) -> List<List<Size>> {
  claim are_free_canals(network, result)

  var free_canals = List.filled(network.nodes.size, List<Size>())
  for id, canal in network.canals {
    if canal.drive is :pumped { continue }
    free_canals[canal.from].push(id)
    free_canals[canal.to].push(id)
  }

  free_canals
}

fn grow_tree(
  network: Network,
  free_canals: [List<Size>],
  root: Size,
  edit is_reached: [Bool],
  edit branches: List<Branch>,
) {
  proved require are_free_canals(network, free_canals)
  proved require are_trees(network, branches), are_parents_reached(branches, is_reached)
  claim are_trees(network, branches) and are_parents_reached(branches, is_reached)
  claim has_grown(old branches, old is_reached, root, branches, is_reached)

  is_reached[root] = true
  var waiting: List<Size> = [root]
  while waiting.pop() is some(parent) {
    for id in free_canals[parent] {
      invariant are_trees(network, branches) and are_parents_reached(branches, is_reached)
      invariant every node in waiting { node < is_reached.size and is_reached[node] }
      invariant is_reached[parent]

      canal = network.canals[id]
      junction = if canal.from == parent { canal.to } else { canal.from }
      if is_reached[junction] { continue }
      is_reached[junction] = true
      branches.push(Branch { canal: id, junction, parent })
      waiting.push(junction)
    }
  }
}

// Returns the flow of every canal.
pub fn Routes.flows(self, network: Network, rates: Rates) -> List<Int> {
  require rates.pumping.size == network.canals.size, rates.draws.size == network.intakes.size
  proved require @fits(network)
  claim if succeeds { is_balanced(network, result, rates.draws) }
  claim if succeeds { follows_pumps(network, result, rates.pumping) }

  var flows = copy rates.pumping, surplus = surplus_of(network, rates)
  var rounding = Rounding(network, @levels.flows(network, surplus))
  for branch in @branches { rounding.add_branch(branch.canal, branch.junction) }
  for shortcut in @shortcuts { rounding.close_loop(shortcut) }
  for shortcut in @shortcuts {
    add_flow(network, shortcut, rounding.whole_flow(shortcut), edit flows, edit surplus)
  }

  // From the leaves inward, each junction passes its surplus on to its parent.
  for at, branch in reverse @branches {
    invariant is_surplus(network, flows, rates.draws, surplus)
      and follows_pumps(network, flows, rates.pumping)
    invariant every done in at..@branches.size { surplus.get(@branches[done].junction) == 0 }

    passed = surplus[branch.junction]
    flow = if network.canals[branch.canal].to == branch.parent { passed } else { -passed }
    add_flow(network, branch.canal, flow, edit flows, edit surplus)
  }

  for junction in @closed_roots {
    if surplus[junction] != 0 { fail Unbalanced { junction, surplus: surplus[junction] } }
  }

  flows
}

// How much more is pumped into each node than out of it.
fn surplus_of(network: Network, rates: Rates) -> List<Int> {
  claim is_surplus(network, rates.pumping, rates.draws, result)

  var surplus = List.filled(network.nodes.size, 0)
  for id, draw in rates.draws {
    invariant is_surplus(network, [], rates.draws[..id], surplus)

    surplus[network.intakes[id].junction] -= draw
  }

  for id, rate in rates.pumping {
    invariant is_surplus(network, rates.pumping[..id], rates.draws, surplus)

    surplus[network.canals[id].from] -= rate
    surplus[network.canals[id].to] += rate
  }

  surplus
}

fn add_flow(network: Network, id: Size, flow: Int, edit flows: [Int], edit surplus: [Int]) {
  claim flows == (old flows).with_item_at(id, (old flows)[id] + flow)
  claim every node, litres in surplus {
    gain = balance.brought(network.canals[id], flow, node)
    litres == (old surplus)[node] + gain
      and carried_to(network, flows, node) == carried_to(network, old flows, node) + gain
  }

  flows[id] += flow
  surplus[network.canals[id].from] -= flow
  surplus[network.canals[id].to] += flow
}
