test "a split leaves the odd milligram behind" {
  var water = Parcel { volume: 3, salt: 10, worst_salt: 20, best_salt: 5, entered: 5.0 }
  expect water.split_off(1)
    == Parcel { volume: 1, salt: 3, worst_salt: 6, best_salt: 1, entered: 5.0 }
  expect water == Parcel { volume: 2, salt: 7, worst_salt: 14, best_salt: 4, entered: 5.0 }
  expect water.split_off(2).salt == 7 and water.salt == 0
}

test "mixing weighs each age by its volume" {
  var water = Parcel.empty()
  water.mix(Parcel(3, 100, 40.0))
  water.mix(Parcel(1, 500, 80.0))
  expect water == Parcel(4, 200, 50.0)
}

test "a ring's merge keeps the higher worst salinity, even if that's the fresher water's" {
  var water = Parcel(9, 100, 0.0)
  water.merge(Parcel(1, 600, 0.0))
  water.merge(Parcel(10, 250, 0.0))
  expect water.salt == 20 * 200 and water.worst_salt == 20 * 600
  water.mix(Parcel(60, 200, 0.0))
  expect water.salt == 80 * 200 and water.worst_salt == 80 * 300
}

test "a ring's merge keeps the lower best salinity, even if that's the saltier water's" {
  var water = Parcel { volume: 3, salt: 900, worst_salt: 900, best_salt: 302, entered: 0.0 }
  water.merge(Parcel(1, 200, 0.0))
  expect water.salt == 1100 and water.best_salt == 402
  water.mix(Parcel(6, 200, 0.0))
  expect water.salt == 2300 and water.best_salt == 1602
}

test "the largest and saltiest parcel splits and merges again" {
  whole = Parcel(max_litres, max_salinity, 0.0)
  var water = copy whole
  part = water.split_off(max_litres - 1)
  expect water == Parcel(1, max_salinity, 0.0)
  if each(true, false) { water.mix(part) } else { water.merge(part) }
  expect water == whole
}
