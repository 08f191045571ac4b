import ./samples { network_of }
import ./syntax { Mistake }

// Returns what's wrong with a line that follows a small, valid network.
fn mistake_in(line: Str) -> Text {
  _ = network_of("water sea 30000\njunction weir\ncanal cut sea weir 5 100\n{line}") catch e {
    return e.message
  }

  "nothing"
}

test "every kind of line is read" {
  network = network_of("""
    # A comment, and then a blank line.

    water Tsjûkemar 150
    junction weir  # Another comment.
    canal cut Tsjûkemar weir 12 200 7
    pump mill weir Tsjûkemar 3 250
    intake bulbs weir 300
    intake grass weir
    """)
  expect network.nodes
    == [Node { name: "Tsjûkemar", kind: :open_water(150) }, Node { name: "weir", kind: :junction }]
  expect network.canals == [
    Canal { name: "cut", from: 0, to: 1, volume: 12_000, salinity: 200, drive: :free(7) },
    Canal { name: "mill", from: 1, to: 0, volume: 3000, salinity: 250, drive: :pumped },
  ]
  expect network.intakes.map(intake => (intake.junction, intake.limit)) == [(1, 300), (1, 500)]
  expect network.find("grass") == :intake(1)
}

test "a mistake is explained" {
  expect mistake_in("ditch a") == "expected water, junction, canal, pump, intake or rule"
  expect mistake_in("pump a sea weir 5") == "expected pump NAME FROM TO VOLUME SALINITY"
  expect mistake_in("junction cut") == "'cut' has already been declared"
  expect mistake_in("junction lost") == "no canal reaches junction 'lost'"
  expect mistake_in("canal a sea lake 5 0") == "nothing named 'lake' has been declared"
  expect mistake_in("canal a sea cut 5 0") == "'cut' isn't a junction or open water"
  expect mistake_in("canal a weir weir 5 0") == "'a' has to join two different places"
  expect mistake_in("intake a sea") == "an intake has to be at a junction, and 'sea' is open water"
  expect network_of("# nothing") fails Mistake { message: "the network has no canals" }
}

test "a name is safe to put in a CSV" {
  name = each("a,b", "a\"b", "=a", "-a", "1a")
  expect mistake_in("water {name} 0").starts_with("'{name}' isn't a name")
}

test "numbers are checked at the ends of their ranges" {
  expect mistake_in("canal a sea weir 1000000000 1000000") == "nothing"
  expect mistake_in("canal a sea weir 1 0") == "nothing"
  expect mistake_in("canal a sea weir 1 0 0").starts_with("a resistance has to be")
  volume = each("0", "1000000001", "1.5", "99999999999999999999")
  expect mistake_in("canal a sea weir {volume} 0")
    == "a volume in m³ has to be a whole number from 1 to 1,000,000,000, and not '{volume}'"
  salinity = each("-1", "1000001")
  expect mistake_in("water a {salinity}")
    == "a salinity in mg/L has to be a whole number from 0 to 1,000,000, and not '{salinity}'"
}

const mill_and_farm = "pump mill weir sea 5 100\nintake farm weir\n"

test "a rule is read, up to the ends of its ranges" {
  network = network_of(
    "water sea 30000\njunction weir\n" + mill_and_farm + """
      rule shut sea 0 0 0 farm 0
      rule flush weir 1000000 500 1000000 farm 1000000000 mill -1000000000
      """
  )
  shut = Map.of_pairs([(Target.intake(0), 0)])
  flush = Map.of_pairs([(Target.intake(0), 1_000_000_000), (Target.pump(0), -1_000_000_000)])
  expect network.rules == [
    Rule { name: "shut", node: 0, high: 0, low: 0, wait: 0, rates: shut },
    Rule { name: "flush", node: 1, high: 1_000_000, low: 500, wait: 60_000_000, rates: flush },
  ]
}

fn mistake_in_rule(rest: Str) -> Text { mistake_in("{mill_and_farm}rule {rest}") }

test "a mistake in a rule is explained" {
  expect mistake_in_rule(each("", "a sea 2 1 0", "a sea 2 1 0 mill", "a sea 2 1 0 mill 0 farm"))
    == "expected rule NAME PLACE HIGH LOW MINUTES TARGET RATE [TARGET RATE ...]"
  expect mistake_in_rule("a farm 2 1 0 mill 0") == "'farm' isn't a junction or open water"
  expect mistake_in_rule("a sea 1 2 0 mill 0") == "'a' has a LOW that's above its HIGH"
  expect mistake_in_rule("a sea 2 1 0 mill 0 farm 0 mill 0") == "the rule names 'mill' twice"
  expect mistake_in_rule("a sea 2 1 0 cut 0") == "'cut' isn't a pump or an intake"
  expect mistake_in_rule("a sea 2 1 0 sea 0") == "'sea' isn't a pump or an intake"
}

test "a rule's numbers are checked" {
  (rest, what) = each(
    ("1000001 1 0 mill 0", "a salinity in mg/L"),
    ("2 -1 0 mill 0", "a salinity in mg/L"),
    ("2 1 -1 mill 0", "a wait in minutes"),
    ("2 1 0.5 mill 0", "a wait in minutes"),
    ("2 1 1000001 mill 0", "a wait in minutes"),
    ("2 1 0 mill -1000000001", "a pump's L/s"),
    ("2 1 0 farm -1", "an intake's L/s"),
  )
  expect mistake_in_rule("a sea {rest}").starts_with("{what} has to be a whole number")
}

test "any kind of name may have 200 bytes, and no more" {
  line = mill_and_farm + each(
    "water NAME 0",
    "junction NAME\ncanal a sea NAME 5 0",
    "canal NAME sea weir 5 0",
    "pump NAME sea weir 5 0",
    "intake NAME weir",
    "rule NAME sea 2 1 0 mill 0",
  )
  longest = each("n".repeat(200), "é".repeat(100))
  expect mistake_in(line.replace("NAME", longest)) == "nothing"
  expect mistake_in(line.replace("NAME", longest + "n")) == "a name can't be longer than 200 bytes"
}

test "a rule's name works like any other" {
  rest = "sea 2 1 0 mill 0"
  expect mistake_in_rule("1a {rest}").starts_with("'1a' isn't a name")
  expect mistake_in_rule("farm {rest}") == "'farm' has already been declared"
  expect mistake_in_rule("a {rest}\nwater a 0") == "'a' has already been declared"
  expect mistake_in_rule("a {rest} b 0\nintake b weir") == "nothing named 'b' has been declared"
  expect mistake_in_rule("a {rest}\nrule b {rest} a 0") == "'a' isn't a pump or an intake"
}
