// Reads and writes the pumping schedule, a line at a time. README.md describes the format.

import time
import zone
import ./network { Network, Target }
import ./parcel { Salinity }
import ./syntax { mistake }

pub data Entry { time: Moment, event: Event }

pub type Event =
  | rate(target: Target, rate: Int)  // A `pump` or an `intake`.
  | water(node: Size, salinity: Salinity)
  | order(rule: Size, is_suspended: Bool)  // A `suspend` or a `resume`.
  | end

// Returns none for a blank line.
pub fn read_entry(network: Network, line: [u8]) -> Entry? {
  words = syntax.words(line)
  when = try words.first()
  Entry { time: read_time(when), event: read_event(network, words[1..]) }
}

fn read_event(network: Network, words: [Str]) -> Event {
  match words {
    ["pump", name, rate] => {
      if network.find(name) is :canal(id) and network.canals[id].drive is :pumped {
        return :rate(:pump(id), syntax.pump_rate(rate))
      }

      fail mistake("'{name}' isn't a pump")
    }
    ["intake", name, rate] => {
      :intake(id) = network.find(name) else fail mistake("'{name}' isn't an intake")
      :rate(:intake(id), syntax.intake_rate(rate))
    }
    ["water", name, salinity] => {
      if network.find(name) is :node(id) and network.is_open(id) {
        return :water(id, syntax.salinity(salinity))
      }

      fail mistake("'{name}' isn't open water")
    }
    ["suspend", name] => :order(find_rule(network, name), true)
    ["resume", name] => :order(find_rule(network, name), false)
    ["end"] => :end
    else => fail mistake(
      "after the time, expected pump NAME RATE, intake NAME RATE, water NAME SALINITY, "
        + "suspend NAME, resume NAME or end"
    )
  }
}

fn find_rule(network: Network, name: Str) -> Size {
  :rule(id) = network.find(name) else fail mistake("'{name}' isn't a rule")
  id
}

fn read_time(word: Str) -> Moment {
  if time.Date.parse(word) is some(date) { return date.start_of_day() }
  if time.parse(word) is some(moment) and moment.micros() % 1_000_000 == 0 { return moment }
  fail mistake("expected a time such as 2027-04-01 or 2027-04-01T06:30:00+02:00, and not '{word}'")
}

pub fn Entry.line(self, network: Network) -> Text {
  event = match @event {
    :rate(target, rate) => "{keyword_for(target)} {network.name_of(target)} {rate}"
    :water(node, salinity) => "water {network.nodes[node].name} {salinity}"
    :order(rule, true) => "suspend {network.rules[rule].name}"
    :order(rule, false) => "resume {network.rules[rule].name}"
    :end => "end"
  }

  "{time_text(@time)} {event}\n"
}

table keyword_for(target: Target) -> Str {
  :pump(_)   => "pump"
  :intake(_) => "intake"
}

pub fn time_text(moment: Moment) -> Text { zone.format("%Y-%m-%dT%H:%M:%SZ", moment) }
