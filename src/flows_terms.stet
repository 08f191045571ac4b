// The terms that the claims about routes are stated in.

part of flows

// These routes take in every junction of this network, and use none of its pumps.
pub spec fn Routes.fits(self, network: Network) -> Bool {
  are_trees(network, @branches)
    and (every shortcut in @shortcuts { is_free(network, shortcut) })
    and every id, node in network.nodes {
      if node.kind is :junction {
        has_branch(@branches, id) or any root in @closed_roots { root == id }
      }
    }
}

// There's a flow for each canal, and every pump moves just what it has been set to.
pub spec fn follows_pumps(network: Network, flows: [Int], pumping: [Int]) -> Bool {
  flows.size == network.canals.size
    and pumping.size == network.canals.size
    and every id, canal in network.canals {
      if canal.drive is :pumped { flows[id] == pumping[id] }
    }
}

spec fn is_surplus(network: Network, flows: [Int], draws: [Int], surplus: [Int]) -> Bool {
  surplus.size == network.nodes.size and every node, litres in surplus {
    litres == carried_to(network, flows, node) - drawn_at(network, draws, node)
  }
}

// Each branch is a free canal from its junction to its parent, and comes before those beyond it.
spec fn are_trees(network: Network, branches: [Branch]) -> Bool {
  every at, branch in branches {
    joins(network, branch.canal, branch.junction, branch.parent)
      and every earlier in 0..=at { branches[earlier].parent != branch.junction }
  }
}

spec fn has_branch(branches: [Branch], junction: Int) -> Bool {
  any branch in branches { branch.junction == junction }
}

spec fn is_free(network: Network, id: Int) -> Bool {
  network.canals.get(id) is some(canal) and canal.drive is :free(_)
}

spec fn joins(network: Network, id: Int, one: Int, other: Int) -> Bool {
  is_free(network, id)
    and ((network.canals[id].from == one and network.canals[id].to == other)
      or (network.canals[id].from == other and network.canals[id].to == one))
}

// Each node's list has only free canals that end there.
spec fn are_free_canals(network: Network, by_node: [List<Size>]) -> Bool {
  every node, ids in by_node {
    every id in ids {
      is_free(network, id) and (network.canals[id].from == node or network.canals[id].to == node)
    }
  }
}

spec fn are_parents_reached(branches: [Branch], is_reached: [Bool]) -> Bool {
  every branch in branches {
    branch.parent < is_reached.size and is_reached[branch.parent]
  }
}

// No junction has lost its branch, and each newly reached one has gained one, apart from the root.
spec fn has_grown(
  before: [Branch],
  was_reached: [Bool],
  root: Int,
  after: [Branch],
  is_reached: [Bool],
) -> Bool {
  is_reached.size == was_reached.size and every node in 0..is_reached.size {
    is_new = is_reached[node] and not was_reached[node] and node != root
    if is_new or has_branch(before, node) { has_branch(after, node) }
  }
}
