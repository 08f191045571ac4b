// Rounds flows to whole litres a second. If each were rounded by itself, the differences would add
// up at the junctions, and some canal would have to carry them all. So each difference is sent
// around a loop, where it unbalances nothing.

import ./network { Network }

// Flows that balance, of which only those along some trees may still have fractions. All open
// waters count as one node, so a way from one to another is a loop too.
pub type Rounding {
  network: read Network,
  flows: List<F64>,

  // For each node but a root, the next canal on its way to its tree's root.
  toward_root: List<Size?>,
}

// A canal in a loop, which enters it at `start`. The sign is 1 if that's its `from` end, or
// else -1.
type Leg { canal: Size, start: Size, sign: F64 }

// Every node starts as a root.
pub fn Rounding.new(network: Network, take flows: List<F64>) -> Rounding {
  Rounding { network, flows, toward_root: List.filled(network.nodes.size + 1, none) }
}

pub fn Rounding.add_branch(edit self, canal: Size, junction: Size) {
  @toward_root[junction] = canal
}

// Takes in a canal whose ends are in one tree. Of the loop that it closes, the canal that's nearest
// to a whole flow is given that flow, and leaves the tree. No other can pass a whole number on the
// way, so each ends up just above or just below where it began.
pub fn Rounding.close_loop(edit self, canal: Size) {
  (start, _) = @ends(canal)
  @lead_tree_to(start, canal)
  var legs = List<Leg>(), node = start
  while legs.is_empty() or node != start {
    id = @toward_root[node] else panic("the canal's ends are in one tree")
    (from, to) = @ends(id)
    legs.push(Leg { canal: id, start: node, sign: if node == from { 1.0 } else { -1.0 } })
    node = if node == from { to } else { from }
  }

  nearest = legs.min_by(leg => @shortfall(leg.canal).abs()) else panic("a loop has a canal")
  shift = nearest.sign * @shortfall(nearest.canal)
  for leg in legs { @flows[leg.canal] += leg.sign * shift }
  @toward_root[nearest.start] = none
}

// Once every loop has been closed, this only drops the floats' own error.
pub fn Rounding.whole_flow(self, canal: Size) -> Int {
  @flows[canal].round().to_int() else panic("no canal carries more than all the pumps")
}

fn Rounding.shortfall(self, canal: Size) -> F64 { @flows[canal].round() - @flows[canal] }

// Makes every way in a node's tree lead to that node, and from there into this canal.
fn Rounding.lead_tree_to(edit self, start: Size, canal: Size) {
  var node = start, way_back = canal
  while replace(edit @toward_root[node], way_back) is some(id) {
    (from, to) = @ends(id)
    node = if node == from { to } else { from }
    way_back = id
  }
}

fn Rounding.ends(self, canal: Size) -> (Size, Size) {
  (@tree_node(@network.canals[canal].from), @tree_node(@network.canals[canal].to))
}

// In the trees, all open waters are one node, which is numbered after the network's own.
fn Rounding.tree_node(self, node: Size) -> Size {
  if @network.is_open(node) { @network.nodes.size } else { node }
}
