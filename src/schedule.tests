import ./samples { network_of }

const weir = """
  water sea 30000
  junction weir
  canal cut sea weir 5 100
  pump mill weir sea 5 100
  intake farm weir
  rule shut sea 2 1 0 mill 0
  """

fn entry_in(line: Str) -> Entry? { read_entry(network_of(weir), line) }

fn mistake_in(line: Str) -> Text {
  _ = entry_in(line) catch e { return e.message }
  "nothing"
}

test "every kind of line is read" {
  expect entry_in("  # only a comment") is none
  expect entry_in("2027-04-01 pump mill -1000000000")?.event == :rate(:pump(1), -1_000_000_000)
  expect entry_in("2027-04-01 intake farm 40 # irrigation")?.event == :rate(:intake(0), 40)
  expect entry_in("2027-04-01 water sea 25000")?.event == :water(0, 25_000)
  expect entry_in("2027-04-01 suspend shut")?.event == :order(0, true)
  expect entry_in("2027-04-01 resume shut")?.event == :order(0, false)
  expect entry_in("2027-04-01 end")?.event == :end
}

test "every kind of line is written as it's read" {
  event =
    each("pump mill -7", "intake farm 40", "water sea 9", "suspend shut", "resume shut", "end")
  line = "2027-04-01T06:30:00Z {event}"
  expect entry_in(line)?.line(network_of(weir)) == "{line}\n"
}

test "a date is midnight in UTC, and a time has its own offset" {
  word = each("2027-04-01", "2027-04-01T00:00:00Z", "2027-04-01T02:00:00+02:00")
  expect entry_in("{word} end") is some(entry) and time_text(entry.time) == "2027-04-01T00:00:00Z"
}

test "a time has to be real, whole and unambiguous" {
  word = each("2027-02-29", "2027-04-01T06:00:00", "2027-04-01T06:00:00.5Z", "noon")
  expect mistake_in("{word} end").starts_with("expected a time")
}

test "a mistake is explained" {
  expect mistake_in("2027-04-01 pump cut 5") == "'cut' isn't a pump"
  expect mistake_in("2027-04-01 intake mill 5") == "'mill' isn't an intake"
  expect mistake_in("2027-04-01 water weir 5") == "'weir' isn't open water"
  expect mistake_in("2027-04-01 pump other 5") == "nothing named 'other' has been declared"
  expect mistake_in("2027-04-01 pump mill 1000000001").starts_with("a pump's L/s has to be")
  expect mistake_in("2027-04-01 intake farm -1").starts_with("an intake's L/s has to be")
  expect mistake_in("2027-04-01").starts_with("after the time, expected")
}

test "only a rule can be suspended or resumed" {
  order = "2027-04-01 {each("suspend", "resume")}"
  name = each("sea", "weir", "cut", "mill", "farm")
  expect mistake_in("{order} {name}") == "'{name}' isn't a rule"
  expect mistake_in("{order} other") == "nothing named 'other' has been declared"
  expect mistake_in(order + each("", " shut shut"))
    == "after the time, expected pump NAME RATE, intake NAME RATE, water NAME SALINITY, "
      + "suspend NAME, resume NAME or end"
}
