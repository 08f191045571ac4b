// Turns one rule on and off by the water that it reads, and keeps its record for the summary.

import ./network { Rule }
import ./parcel { Litres, Milligrams, Parcel }

// Its times are in seconds since the season began.
pub type Switch {
  on_since: Int? = none,
  pub readonly first_on: Int? = none,
  pub readonly seconds_on: Int = 0,
  pub readonly starts: Int = 0,
}
  // Nothing but judging turns it on or off.
  claim every method except [judge] { self == Switch { ..old self, seconds_on: @seconds_on } }

pub fn Switch.new() -> Switch {
  claim not result.is_on() and result.first_on is none and result.starts == 0

  Switch {}
}

pub fn Switch.is_on(self) -> Bool { @on_since is not none }

// Decides for the step that begins now. There's no reading until water has flowed.
pub fn Switch.judge(edit self, rule: Rule, reading: Parcel?, now: Int) {
  claim if reading is none { self == old self }

  // It turns on just if the water is above HIGH, and off just if it's at or below LOW after the
  // wait.
  claim if reading is some(read) {
    if old @on_since is some(since) {
      is_released = read.salt <= rule.low * read.volume and since + rule.wait <= now
      if is_released { not @is_on() } else { @on_since == since }
    } else {
      if read.salt > rule.high * read.volume { @on_since == now } else { not @is_on() }
    }
  }

  water = reading else return
  if not @would_be_on(rule, water.salt, water.volume, now) {
    @on_since = none
  } else if not @is_on() {
    @on_since = now
    if @first_on is none { @first_on = now }
    @starts += 1
  }
}

fn Switch.would_be_on(self, rule: Rule, salt: Milligrams, volume: Litres, now: Int) -> Bool {
  since = @on_since else return salt > rule.high * volume
  salt > rule.low * volume or now - since < rule.wait
}

pub fn Switch.count_step(edit self, seconds: Int) {
  if @is_on() { @seconds_on += seconds }
}
