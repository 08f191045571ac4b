import random
import ./samples { network_of, random_network }

fn flows_in(text: Str, pumping: [Int], draws: [Int]) -> List<Int> {
  network = network_of(text)
  Routes(network).flows(network, pumping, draws)
}

const flushed_polder = """
  water lake 100
  water sea 30000
  junction weir
  junction farm
  pump inlet lake weir 1 100
  canal main weir sea 1 100
  canal ditch farm weir 1 100
  intake bulbs farm
  """

test "a canal turns around when the intakes take more than the pumps bring" {
  expect flows_in(flushed_polder, [50, 0, 0], [20]) == [50, 30, -20]
  expect flows_in(flushed_polder, [50, 0, 0], [80]) == [50, -30, -80]
}

const closed_polder = """
  water lake 100
  junction high
  junction low
  pump inlet lake high 1 100
  canal ditch high low 1 100
  pump mill low lake 1 100
  """

test "a polder that only pumps can reach has to balance" {
  expect flows_in(closed_polder, [7, 0, 7], []) == [7, 7, 7]
  expect flows_in(closed_polder, [7, 0, 9], []) fails Unbalanced { junction: 1, surplus: -2 }
}

test "every junction balances, and every pump keeps its rate" (seed: u32) {
  var rng = random.new(seed)
  network = random_network(edit rng, 0, 1000)
  pumping =
    network.canals.map(canal => if canal.drive is :pumped { rng.below(2001) - 1000 } else { 0 })
  draws = network.intakes.map(_ => Int(rng.below(1000)))
  flows = Routes(network).flows(network, pumping, draws)
  for id, canal in network.canals {
    if canal.drive is :pumped { expect flows[id] == pumping[id] }
  }

  // Every junction here has one intake.
  for intake_id, intake in network.intakes {
    var inflow = 0
    for id, canal in network.canals {
      if canal.to == intake.junction { inflow += flows[id] }
      if canal.from == intake.junction { inflow -= flows[id] }
    }

    expect inflow == draws[intake_id]
  }
}

test "water divides between two ways in inverse proportion to their resistances" {
  text = """
    water lake 100
    junction bend
    junction farm
    canal direct lake farm 1 100 1
    canal upper lake bend 1 100 1
    canal lower farm bend 1 100 2
    intake bulbs farm
    """
  expect flows_in(text, [0, 0, 0], [400]) == [300, 100, -100]
  expect flows_in(text, [0, 0, 0], [1]) == [1, 0, 0]
}

test "open waters are all at one level" {
  text = """
    water lake 100
    water sea 30000
    junction farm
    canal fresh lake farm 1 100
    canal salt sea farm 1 100 999999
    canal strait lake sea 1 100
    intake bulbs farm
    """
  expect flows_in(text, [0, 0, 0], [1_000_000_000]) == [999_999_000, 1000, 0]
}

test "a loop inside a closed polder divides its water too" {
  expect flows_in(closed_polder + "\ncanal drain low high 1 100 4", [10, 0, 10, 0], [])
    == [10, 8, 10, -2]
}

// The plain version: sets each junction to the level that balances it, over and over.
fn relaxed_levels(network: Network, draws: [Int]) -> List<F64> {
  var heights = List.filled(network.nodes.size, 0.0)
  for _ in 0..3000 {
    for id, intake in network.intakes {
      var inflow = -F64(draws[id]), conductance = 0.0
      for canal in network.canals {
        :free(resistance) = canal.drive else continue
        if canal.from != intake.junction and canal.to != intake.junction { continue }
        inflow += heights[canal.from + canal.to - intake.junction] / F64(resistance)
        conductance += 1.0 / F64(resistance)
      }

      heights[intake.junction] = inflow / conductance
    }
  }

  heights
}

test "flows follow the levels, to within the rounding of the shortcuts" (seed: u32) {
  var rng = random.new(seed)
  network = random_network(edit rng, 0, 1000)
  draws = network.intakes.map(_ => Int(rng.below(10_000)))
  routes = Routes(network)
  flows = routes.flows(network, List.filled(network.canals.size, 0), draws)
  heights = relaxed_levels(network, draws)
  for id, canal in network.canals {
    :free(resistance) = canal.drive else continue
    exact = (heights[canal.from] - heights[canal.to]) / F64(resistance)
    expect (F64(flows[id]) - exact).abs() <= 0.5 * F64(routes.shortcuts.size) + 0.01
  }
}
