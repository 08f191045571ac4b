// What the network and the schedule have in common: lines of words, with # before a comment.

import ./parcel { Salinity, max_salinity }

// In litres a second. It's five times the Amazon, and low enough that no sum of rates overflows.
const max_rate = 1_000_000_000

// Something wrong with the input. The caller knows the file and the line, and adds them.
pub data Mistake { message: Text }

pub fn mistake(take message: Text) -> Mistake { Mistake { message } }

pub fn words(line: [u8]) -> List<Str> {
  (content, _) = line.cut('#')
  text = content.utf8() else fail mistake("the line isn't UTF-8")
  text.words().list()
}

pub fn whole_number(word: Str, what: Str, low: Int, high: Int) -> Int {
  claim if succeeds { low <= result <= high }

  if word.to_int() is some(number) and low <= number <= high { return number }
  range = "from {low.with_commas()} to {high.with_commas()}"
  fail mistake("{what} has to be a whole number {range}, and not '{word}'")
}

pub fn salinity(word: Str) -> Salinity { whole_number(word, "a salinity in mg/L", 0, max_salinity) }

pub fn pump_rate(word: Str) -> Int { whole_number(word, "a pump's L/s", -max_rate, max_rate) }

pub fn intake_rate(word: Str) -> Int { whole_number(word, "an intake's L/s", 0, max_rate) }
