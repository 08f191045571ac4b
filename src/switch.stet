// Turns one rule on and off by the water that it reads, and keeps its record for the summary.

import ./network { Rule }
import ./parcel { Litres, Milligrams, Parcel }

// Its times are in seconds since the season began.
pub type Switch {
  on_since: Int? = none,
  pub readonly first_on: Int? = none,
  pub readonly seconds_on: Int = 0,
  pub readonly starts: Int = 0,

  // The first judging at which the worst or the best salinity would have decided otherwise.
  pub readonly doubtful_from: Int? = none,
}
  // Nothing but judging turns it on or off.
  claim every method except [judge] { self == Switch { ..old self, seconds_on: @seconds_on } }

pub fn Switch.new() -> Switch {
  claim not result.is_on() and result.first_on is none and result.starts == 0
  claim result.doubtful_from is none

  Switch {}
}

pub fn Switch.is_on(self) -> Bool { @on_since is not none }

// Decides for the step that begins now. There's no reading until water has flowed.
pub fn Switch.judge(edit self, rule: Rule, reading: Parcel?, now: Int) {
  claim if reading is none { self == old self }

  // It turns on just if the water is above HIGH, and off just if it's at or below LOW after the
  // wait.
  claim if reading is some(read) {
    if old @on_since is some(since) {
      is_released = read.salt <= rule.low * read.volume and since + rule.wait <= now
      if is_released { not @is_on() } else { @on_since == since }
    } else {
      if read.salt > rule.high * read.volume { @on_since == now } else { not @is_on() }
    }
  }

  // Until a doubt is noted, any salinity from the best to the worst would have decided the same.
  claim if reading is some(read) and @doubtful_from is none {
    every salt in read.best_salt..=read.worst_salt {
      (old self).would_be_on(rule, salt, read.volume, now) == @is_on()
    }
  }

  // Only the first doubt is noted, and never for water whose best and worst are the same.
  claim if @doubtful_from != old @doubtful_from {
    old @doubtful_from is none
      and @doubtful_from == now
      and reading is some(read)
      and read.best_salt < read.worst_salt
  }

  water = reading else return
  will_be_on = @would_be_on(rule, water.salt, water.volume, now)
  is_doubtful = [water.best_salt, water.worst_salt].any(
    salt => @would_be_on(rule, salt, water.volume, now) != will_be_on
  )
  if is_doubtful and @doubtful_from is none { @doubtful_from = now }
  if not will_be_on {
    @on_since = none
  } else if not @is_on() {
    @on_since = now
    if @first_on is none { @first_on = now }
    @starts += 1
  }
}

fn Switch.would_be_on(self, rule: Rule, salt: Milligrams, volume: Litres, now: Int) -> Bool {
  since = @on_since else return salt > rule.high * volume
  salt > rule.low * volume or now - since < rule.wait
}

pub fn Switch.count_step(edit self, seconds: Int) {
  if @is_on() { @seconds_on += seconds }
}
