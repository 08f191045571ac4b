fn rule_with(wait: Int) -> Rule {
  Rule { name: "shut", node: 0, high: 400, low: 250, wait, rates: Map() }
}

// Takes a step of a minute for each salinity, and returns a 1 for each that it was on for.
fn Switch.states(edit self, rule: Rule, salinities: [Int], start: Int = 0) -> Text {
  var states = ""
  for minute, salinity in salinities {
    @judge(rule, Parcel(10, salinity, 0.0), start + minute * 60)
    @count_step(60)
    states += "{Int(@is_on())}"
  }

  states
}

test "a rule turns on above HIGH, and off at LOW" {
  var switch = Switch()
  expect switch.states(rule_with(0), [400, 401, 251, 250, 400, 900, 0]) == "0110010"
  expect switch.first_on == 60 and switch.seconds_on == 180 and switch.starts == 2
}

test "the wait counts from each start, and not from the last salty water" {
  var switch = Switch()
  expect switch.states(rule_with(each(121, 180)), [900, 0, 900, 0, 900, 0, 0, 0]) == "11101110"
}

test "one milligram decides, however much water there is" {
  var switch = Switch(), water = Parcel(parcel.max_litres - 1, 400, 0.0)
  water.mix(Parcel(1, 401, 0.0))
  switch.judge(rule_with(0), water, 0)
  expect switch.is_on()
}

// Judges water of one salinity, and then twice a full ring's merge of two others.
fn doubt_after(first: Int, fresh: Int, salty: Int, wait: Int = 0) -> Int? {
  var switch = Switch(), merged = Parcel(1, fresh, 0.0)
  merged.merge(Parcel(1, salty, 0.0))
  switch.judge(rule_with(wait), Parcel(1, first, 0.0), 0)
  for now in [60, 120] { switch.judge(rule_with(wait), merged, now) }
  switch.doubtful_from
}

test "a rule that's off doubts water that may be on either side of HIGH" {
  expect doubt_after(0, each(0, 400), 401) == 60
  expect doubt_after(0, 0, 400) is none and doubt_after(0, 401, 900) is none
}

test "a rule that's on doubts water that may be on either side of LOW, once it has waited" {
  expect doubt_after(900, each(0, 250), 251) == 60
  expect doubt_after(900, 0, 250) is none and doubt_after(900, 251, 900) is none
  expect doubt_after(900, 0, 900, wait: 120) == 120
}

test "a suspended rule is off within its wait, and has a new wait once it's resumed" {
  var switch = Switch()
  rule = rule_with(180)
  expect switch.states(rule, [900]) == "1"
  switch.set_suspended(true)
  expect switch.states(rule, [900, 900], start: 60) == "00"
  switch.set_suspended(false)
  expect switch.states(rule, [300, 900, 0, 0, 0], start: 180) == "01110"
  expect switch.starts == 2 and switch.seconds_on == 240 and switch.seconds_suspended == 120
}

test "resuming a rule that isn't suspended leaves it on" {
  var switch = Switch()
  expect switch.states(rule_with(0), [900]) == "1"
  before = switch
  switch.set_suspended(false)
  expect switch == before
}

test "a suspended rule doubts nothing" {
  var switch = Switch(), merged = Parcel(1, 0, 0.0)
  merged.merge(Parcel(1, 900, 0.0))
  switch.set_suspended(true)
  switch.judge(rule_with(0), merged, 0)
  switch.set_suspended(false)
  switch.judge(rule_with(0), merged, 60)
  expect switch.doubtful_from == 60
}
