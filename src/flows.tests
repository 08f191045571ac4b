import random
import ./samples { network_of, random_network }

fn flows_in(text: Str, pumping: [Int], draws: [Int]) -> List<Int> {
  network = network_of(text)
  Routes(network).flows(network, pumping, draws)
}

const flushed_polder = """
  water lake 100
  water sea 30000
  junction weir
  junction farm
  pump inlet lake weir 1 100
  canal main weir sea 1 100
  canal ditch farm weir 1 100
  intake bulbs farm
  """

test "a canal turns around when the intakes take more than the pumps bring" {
  expect flows_in(flushed_polder, [50, 0, 0], [20]) == [50, 30, -20]
  expect flows_in(flushed_polder, [50, 0, 0], [80]) == [50, -30, -80]
}

const closed_polder = """
  water lake 100
  junction high
  junction low
  pump inlet lake high 1 100
  canal ditch high low 1 100
  pump mill low lake 1 100
  """

test "a polder that only pumps can reach has to balance" {
  expect flows_in(closed_polder, [7, 0, 7], []) == [7, 7, 7]
  expect flows_in(closed_polder, [7, 0, 9], []) fails Unbalanced { junction: 1, surplus: -2 }
}

test "every junction balances, and every pump keeps its rate" (seed: u32) {
  var rng = random.new(seed)
  network = random_network(edit rng, 0, 1000)
  pumping =
    network.canals.map(canal => if canal.drive is :pumped { rng.below(2001) - 1000 } else { 0 })
  draws = network.intakes.map(_ => Int(rng.below(1000)))
  flows = Routes(network).flows(network, pumping, draws)
  for id, canal in network.canals {
    if canal.drive is :pumped { expect flows[id] == pumping[id] }
  }

  // Every junction here has one intake.
  for intake_id, intake in network.intakes {
    var inflow = 0
    for id, canal in network.canals {
      if canal.to == intake.junction { inflow += flows[id] }
      if canal.from == intake.junction { inflow -= flows[id] }
    }

    expect inflow == draws[intake_id]
  }
}
