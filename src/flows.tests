import big { Integer }
import random
import ./rates { Rates }
import ./samples { gain_at, network_of, possible_rates, random_network, random_rates }

fn flows_in(text: Str, pumping: [Int], draws: [Int]) -> List<Int> {
  network = network_of(text)
  Routes(network).flows(network, Rates { pumping, draws })
}

const flushed_polder = """
  water lake 100
  water sea 30000
  junction weir
  junction farm
  pump inlet lake weir 1 100
  canal main weir sea 1 100
  canal ditch farm weir 1 100
  intake bulbs farm
  """

test "a canal turns around when the intakes take more than the pumps bring" {
  expect flows_in(flushed_polder, [50, 0, 0], [20]) == [50, 30, -20]
  expect flows_in(flushed_polder, [50, 0, 0], [80]) == [50, -30, -80]
}

const closed_polder = """
  water lake 100
  junction high
  junction low
  pump inlet lake high 1 100
  canal ditch high low 1 100
  pump mill low lake 1 100
  """

test "a polder that only pumps can reach has to balance" {
  expect flows_in(closed_polder, [7, 0, 7], []) == [7, 7, 7]
  expect flows_in(closed_polder, [7, 0, 9], []) fails Unbalanced { junction: 1, surplus: -2 }
}

test "every junction balances, and every pump keeps its rate" (seed: u32) {
  var rng = random.new(seed)
  network = random_network(edit rng, 0, 1000)
  rates = possible_rates(edit rng, network, 1000)
  flows = Routes(network).flows(network, rates)
  for id, canal in network.canals {
    if canal.drive is :pumped { expect flows[id] == rates.pumping[id] }
  }

  for node in 0..network.nodes.size {
    expect network.is_open(node) or gain_at(network, flows, rates.draws, node) == 0
  }
}

// For each node, the first node that free canals join it to. In a drawn network, open water is
// declared first, so that's a junction just if only pumps can reach the area.
fn areas_of(network: Network) -> List<Int> {
  var areas = List.filled_by(network.nodes.size, node => Int(node))
  for _ in network.nodes {
    for canal in network.canals {
      if canal.drive is :pumped { continue }
      first = min(areas[canal.from], areas[canal.to])
      for node in [canal.from, canal.to] { areas[node] = first }
    }
  }

  areas
}

test "rates are refused just if an area that only pumps can reach would gain or lose" (seed: u32) {
  var rng = random.new(seed)
  network = random_network(edit rng, 0, 1000)
  rates = random_rates(edit rng, network, 2)
  var gains = List.filled(network.nodes.size, 0)
  for node, area in areas_of(network) {
    if not network.is_open(area) {
      gains[area] += gain_at(network, rates.pumping, rates.draws, node)
    }
  }

  if gains.find_where(gain => gain != 0) is some(area) {
    refusal = Unbalanced { junction: area, surplus: gains[area] }
    expect Routes(network).flows(network, rates) fails refusal
  } else {
    expect Routes(network).flows(network, rates) succeeds
  }
}

test "water divides between two ways in inverse proportion to their resistances" {
  text = """
    water lake 100
    junction bend
    junction farm
    canal direct lake farm 1 100 1
    canal upper lake bend 1 100 1
    canal lower farm bend 1 100 2
    intake bulbs farm
    """
  expect flows_in(text, [0, 0, 0], [400]) == [300, 100, -100]
  expect flows_in(text, [0, 0, 0], [1]) == [1, 0, 0]
}

test "open waters are all at one level" {
  text = """
    water lake 100
    water sea 30000
    junction farm
    canal fresh lake farm 1 100
    canal salt sea farm 1 100 999999
    canal strait lake sea 1 100
    intake bulbs farm
    """
  expect flows_in(text, [0, 0, 0], [1_000_000_000]) == [999_999_000, 1000, 0]
}

test "a canal that's all but shut doesn't carry what the others round off" {
  text = """
    water sea 30000
    water lake 100
    junction farm
    canal seep sea farm 1 100 1000000
    canal north lake farm 1 100
    canal middle lake farm 1 100
    canal south lake farm 1 100
    intake bulbs farm
    """
  expect flows_in(text, [0, 0, 0, 0], [each(1, 40, 41)])[0] == 0
}

test "a loop inside a closed polder divides its water too" {
  expect flows_in(closed_polder + "\ncanal drain low high 1 100 4", [10, 0, 10, 0], [])
    == [10, 8, 10, -2]
}

test "a small flow divides rightly where the level is very far from that of open water" {
  var text = "water j0 100\n"
  for k in 1..=1000 {
    text += "junction j{k}\ncanal c{k} j{k - 1} j{k} 1000000 100 1000000\n"
  }

  text += "junction farm\ncanal wide j1000 farm 1 100 1\ncanal narrow j1000 farm 1 100 3\n"
  text += "intake city j1000\nintake bulbs farm"
  expect flows_in(text, List.filled(1002, 0), [1_000_000_000, 40])[1000..] == [30, 10]
}

// The plain version has an equation for each node's level, as a row of whole coefficients and then
// the right-hand side.
fn level_equations(network: Network, rates: Rates) -> List<List<Integer>> {
  var common_multiple = Integer.from_int(1)
  for canal in network.canals {
    if canal.drive is :free(resistance) { common_multiple = common_multiple.mul_int(resistance) }
  }

  areas = areas_of(network)
  List.filled_by(areas.size, node => {
    var row = List.filled(areas.size + 1, Integer.from_int(0))
    if network.is_open(node) or areas[node] == node {
      row[node] = Integer.from_int(1)
      return row
    }

    for canal in network.canals {
      :free(resistance) = canal.drive else continue
      if canal.from != node and canal.to != node { continue }
      neighbor = canal.from + canal.to - node
      conductance = quotient(common_multiple, Integer.from_int(resistance))
      row[node] = row[node].add(conductance)
      row[neighbor] = row[neighbor].sub(conductance)
    }

    row[areas.size] = common_multiple.mul_int(gain_at(network, rates.pumping, rates.draws, node))
    row
  })
}

fn quotient(a: Integer, b: Integer) -> Integer {
  a.div_rem_floor(b)?.quotient else panic("no resistance or pivot is 0")
}

// Solves those equations by Bareiss's method, in which nothing is rounded until the end.
fn exact_flows(network: Network, rates: Rates) -> List<F64> {
  var rows = level_equations(network, rates), divisor = Integer.from_int(1)
  for node in 0..rows.size {
    pivot = copy rows[node]
    for other in 0..rows.size {
      if other == node { continue }
      row = copy rows[other]
      rows[other] = List.filled_by(row.size, i => {
        quotient(row[i].mul(pivot[node]).sub(pivot[i].mul(row[node])), divisor)
      })
    }

    divisor = pivot[node]
  }

  List.filled_by(network.canals.size, id => {
    canal = network.canals[id]
    :free(resistance) = canal.drive else return F64(rates.pumping[id])
    drop = rows[canal.from][rows.size].sub(rows[canal.to][rows.size])
    drop.divide_to_float(divisor.mul_int(resistance)) else panic("a flow fits in a float")
  })
}

// Within a L/s, no canal can run against the levels, or stand still where it should carry a litre.
// With few loops to round, it has to be nearer still.
fn expect_flows_to_follow_levels(network: Network, rates: Rates) {
  routes = Routes(network)
  flows = routes.flows(network, rates)
  for id, exact in exact_flows(network, rates) {
    error = (F64(flows[id]) - exact).abs()
    expect error < 1.0
    expect error <= 1.0 - 0.5.powi(routes.shortcuts.size) + 0.001
  }
}

test "every canal is within a L/s of its exact flow, however many loops there are" (seed: u32) {
  var rng = random.new(seed)
  for most_extra in [7, 30] {
    network = random_network(edit rng, 0, 1000, most_extra)
    for most in [10, 10_000, 1_000_000_000] {
      expect_flows_to_follow_levels(network, possible_rates(edit rng, network, most))
    }
  }
}
