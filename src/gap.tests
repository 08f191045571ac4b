fn gap(volume: parcel.Litres, from: parcel.Salinity, to: parcel.Salinity) -> Gap {
  Gap(Parcel(volume, from, 0.0), Parcel(volume, to, 0.0))
}

// Fresh water, beside a parcel that has this much salt in all.
fn trace_gap(volume: parcel.Litres, salt: parcel.Salinity) -> Gap {
  var water = Parcel(volume - 1, 0, 0.0)
  water.mix(Parcel(1, salt, 0.0))
  Gap(Parcel(max_litres, 0, 0.0), water)
}

test "closeness goes by salinity, and not by the amount of salt" {
  expect gap(1000, 500, 510).merges_before(gap(1, 520, 500))
  expect gap(1000, 500, 510).rank() < gap(1, 520, 500).rank()
}

test "of two equal gaps, the one with less water merges first" {
  expect gap(5, 0, 10).merges_before(gap(6, 30, 20))
  expect not gap(6, 30, 20).merges_before(gap(5, 0, 10))
  expect not gap(5, 0, 10).merges_before(gap(5, 0, 10))
}

test "gaps that differ by 1e-24 mg/L are told apart" {
  narrower = trace_gap(max_litres, 1)
  wider = trace_gap(max_litres - 1, 1)
  expect narrower.rank() == wider.rank()
  expect narrower.merges_before(wider) and not wider.merges_before(narrower)
}

test "the widest gap between the largest parcels fits" {
  widest = gap(max_litres, 0, max_salinity)
  expect gap(max_litres, 1, max_salinity).merges_before(widest)
  expect gap(max_litres, 1, max_salinity).rank() < widest.rank()
}
