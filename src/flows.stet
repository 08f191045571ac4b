// Works out what the free canals have to carry, given the pumps and the intakes. Canals stay full,
// so what flows into a junction has to flow out of it.
//
// Flows are in whole litres a second. A canal's is negative if it runs toward its `from` end.

import ./levels { Levels }
import ./network { Network }

// More water is pumped into a junction, and those that free canals join it to, than out of them.
// The surplus is negative if it's the other way around.
pub data Unbalanced { junction: Size, surplus: Int }

// A free canal, which links a junction to a node that's nearer the root of their tree.
type Branch { canal: Size, junction: Size, parent: Size }

// A free canal that's in no tree, as it closes a loop or gives a second way to open water.
type Shortcut { canal: Size, resistance: Int }

// The free canals, as trees that grow out from open water. Levels, which are floats, decide what
// the shortcuts carry. The trees carry the rest, so rounding never unbalances a junction.
pub type Routes {
  // Each comes after the branch that leads to its parent.
  branches: List<Branch>,

  // A junction from each group that only pumps can reach, which is the root of that group's tree.
  closed_roots: List<Size>,
  shortcuts: List<Shortcut>,
  levels: Levels,
}

pub fn Routes.new(network: Network) -> Routes {
  free_canals = free_canals_by_node(network)
  var is_reached = List.filled_by(network.nodes.size, node => network.is_open(node))
  var branches = List<Branch>(), closed_roots = List<Size>()
  for node in 0..network.nodes.size {
    if network.is_open(node) {
      grow_tree(network, free_canals, node, edit is_reached, edit branches)
    }
  }

  for node in 0..network.nodes.size {
    if is_reached[node] { continue }
    closed_roots.push(node)
    grow_tree(network, free_canals, node, edit is_reached, edit branches)
  }

  var is_root = List.filled(network.nodes.size, true)
  for branch in branches { is_root[branch.junction] = false }
  shortcuts = shortcuts_beside(network, branches)
  Routes { branches, closed_roots, shortcuts, levels: Levels(network, is_root) }
}

fn shortcuts_beside(network: Network, branches: [Branch]) -> List<Shortcut> {
  in_trees = Set.of(branches.map(branch => branch.canal))
  var shortcuts = List<Shortcut>()
  for id, canal in network.canals {
    if canal.drive is :free(resistance) and not in_trees.has(id) {
      shortcuts.push(Shortcut { canal: id, resistance })
    }
  }

  shortcuts
}

fn free_canals_by_node(network: Network) -> List<List<Size>> {
  var free_canals = List.filled(network.nodes.size, List<Size>())
  for id, canal in network.canals {
    if canal.drive is :pumped { continue }
    free_canals[canal.from].push(id)
    free_canals[canal.to].push(id)
  }

  free_canals
}

fn grow_tree(
  network: Network,
  free_canals: [List<Size>],
  root: Size,
  edit is_reached: [Bool],
  edit branches: List<Branch>,
) {
  is_reached[root] = true
  var waiting: List<Size> = [root]
  while waiting.pop() is some(parent) {
    for id in free_canals[parent] {
      canal = network.canals[id]
      junction = if canal.from == parent { canal.to } else { canal.from }
      if is_reached[junction] { continue }
      is_reached[junction] = true
      branches.push(Branch { canal: id, junction, parent })
      waiting.push(junction)
    }
  }
}

// Returns the flow of every canal. `pumping` has a rate for each canal, which is 0 for a free one,
// and `draws` has one for each intake.
pub fn Routes.flows(self, network: Network, pumping: [Int], draws: [Int]) -> List<Int> {
  var flows = copy pumping
  var surplus = List.filled(network.nodes.size, 0)
  for id, intake in network.intakes { surplus[intake.junction] -= draws[id] }
  for id, canal in network.canals {
    surplus[canal.from] -= pumping[id]
    surplus[canal.to] += pumping[id]
  }

  drops = @levels.drops(network, surplus)
  for shortcut in @shortcuts {
    canal = network.canals[shortcut.canal]
    flow = (drops[shortcut.canal] / F64(shortcut.resistance)).round().to_int()
      else panic("no canal carries more than all the pumps")
    flows[shortcut.canal] = flow
    surplus[canal.from] -= flow
    surplus[canal.to] += flow
  }

  // From the leaves inward, each junction passes its surplus on to its parent.
  for branch in reverse @branches {
    passed = surplus[branch.junction]
    flows[branch.canal] = if network.canals[branch.canal].to == branch.parent {
      passed
    } else {
      -passed
    }

    surplus[branch.parent] += passed
  }

  for junction in @closed_roots {
    if surplus[junction] != 0 { fail Unbalanced { junction, surplus: surplus[junction] } }
  }

  flows
}
