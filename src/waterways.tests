import random
import ./flows { Routes }
import ./samples { network_of, possible_rates, random_network }

fn flowing(text: Str, flows: [Int], draws: [Int]) -> Waterways {
  network = network_of(text)
  var waterways = Waterways(network, 16)
  waterways.set_flows(network, flows, draws)
  waterways
}

// Takes steps of 100 seconds, and returns the salinity at the first intake after each.
fn Waterways.salinities(edit self, steps: Int) -> List<Int> {
  var seen = List<Int>()
  for step in 1..=steps {
    @step(100, step * 100)
    seen.push(@sample(0).water.salt / @sample(0).water.volume)
  }

  seen
}

const one_canal = "water sea 9000\njunction end\ncanal cut sea end 3 100\nintake farm end"

test "a front stays sharp, and arrives when the canal has been flushed once" {
  var waterways = flowing(one_canal, [10], [10])
  expect waterways.salinities(5) == [100, 100, 100, 9000, 9000]
  expect waterways.sample(0).water.entered == 200.0
}

test "open water can be read at once, and a junction with no intake once water has flowed" {
  text = "water sea 9000\njunction bend\npump up sea bend 1 100\ncanal down bend sea 1 700"
  var waterways = flowing(text, [10, 10], [])
  waterways.set_salinity(0, 8000)
  expect waterways.reading(0)?.salinity() == 8000.0 and waterways.reading(1) is none
  waterways.step(100, 100)
  expect waterways.reading(1)?.salinity() == 100.0
  waterways.step(100, 200)
  waterways.set_flows(network_of(text), [0, 0], [])
  waterways.step(100, 300)
  expect waterways.reading(1)?.salinity() == 8000.0
}

test "a junction mixes by flow" {
  text = one_canal + "\nwater lake 1000\npump feed end lake 3 100"
  var waterways = flowing(text, [10, -30], [40])
  expect waterways.salinities(4) == [100, 775, 775, 3000]
}

test "salt that came in from the sea goes back out first when the flow turns" {
  network = network_of(one_canal + "\nwater lake 100\npump feed lake end 9 100")
  var waterways = Waterways(network, 16)
  waterways.set_flows(network, [10, 0], [10])
  expect waterways.salinities(2) == [100, 100]
  waterways.set_flows(network, [-10, 10], [0])
  expect waterways.salinities(2) == [100, 100]
  expect waterways.ledger.let_out == Amount { litres: 2000, milligrams: 2000 * 9000 }
  expect waterways.stored() == Amount { litres: 12_000, milligrams: 12_000 * 100 }
}

test "pumps can drive water in a circle" {
  text = "junction a\njunction b\npump there a b 2 700\npump back b a 1 100\nintake farm b"
  var waterways = flowing(text, [10, 10], [0])
  expect waterways.sample(0).water == Parcel(2, 400, 0.0)
  expect waterways.salinities(6) == [700, 700, 100, 700, 700, 100]
}

test "a step is no longer than water takes to pass through a canal" {
  expect flowing(one_canal, [7], [7]).longest_step == 428
  expect flowing(one_canal, [3000], [3000]).longest_step == 1
  expect flowing(one_canal, [3001], [3001]) fails :canal(0)
}

test "a step is no longer than a junction takes to gather the largest parcel" {
  text = "water sea 1000000\njunction j\nintake farm j\n"
    + "canal a sea j 1000000000 1000000\ncanal b sea j 1000000000 1000000"
  var waterways = flowing(text, [1_000_000, 1_000_000], [2_000_000])
  waterways.step(waterways.longest_step, 500_000)
  expect waterways.sample(0).water == Parcel(max_litres, 1_000_000, 0.0)
  expect flowing(text, [max_litres, 1], [max_litres + 1]) fails :junction(1)
}

test "whatever the pumps do, nothing is made or lost, and salinity and age stay in range" (
  seed: u32,
) {
  var rng = random.new(seed)
  network = random_network(edit rng, 137, 9001)
  routes = Routes(network)
  var waterways = Waterways(network, 1 + rng.below(8)), now = 0, requested = 0
  at_start = waterways.stored()
  for _ in 0..8 {
    rates = possible_rates(edit rng, network, 200)
    waterways.set_flows(network, routes.flows(network, rates), rates.draws)
    for _ in 0..10 {
      seconds = min(1 + rng.below(200), waterways.longest_step)
      now += seconds
      requested += rates.draws.sum() * seconds
      waterways.step(seconds, now)
    }

    Ledger { let_in, let_out, drawn, .. } = waterways.ledger
    stored = waterways.stored()
    expect drawn.litres == requested and waterways.is_conserved()
    expect let_in.litres == let_out.litres + drawn.litres and stored.litres == at_start.litres
    expect at_start.milligrams + let_in.milligrams
      == stored.milligrams + let_out.milligrams + drawn.milligrams
    for water in waterways.rings.flat_map(ring => ring.parcels())
        + waterways.samples.map(sample => sample.water) {
      expect 137 * water.volume <= water.salt <= 9001 * water.volume
      expect 0.0 <= water.entered <= F64(now)
    }
  }
}
