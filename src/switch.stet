// Turns one rule on and off by the water that it reads, and keeps its record for the summary.

import ./network { Rule }
import ./parcel { Litres, Milligrams, Parcel }

// Its times are in seconds since the season began.
pub type Switch {
  on_since: Int? = none,
  pub readonly first_on: Int? = none,
  pub readonly seconds_on: Int = 0,
  pub readonly starts: Int = 0,
  pub readonly is_suspended: Bool = false,
  pub readonly seconds_suspended: Int = 0,

  // The first judging at which the worst or the best salinity would have decided otherwise.
  pub readonly doubtful_from: Int? = none,
}
  claim not (@is_suspended and @is_on())

  // Nothing but judging and suspending turns it on or off.
  claim every method except [judge, set_suspended] {
    self == Switch { ..old self, seconds_on: @seconds_on, seconds_suspended: @seconds_suspended }
  }

pub fn Switch.new() -> Switch {
  claim not result.is_on() and result.first_on is none and result.starts == 0
  claim result.doubtful_from is none and not result.is_suspended

  Switch {}
}

pub fn Switch.is_on(self) -> Bool { @on_since is not none }

// Suspending turns it off at once, whatever is left of its wait. Resuming leaves the rest to
// judging.
pub fn Switch.set_suspended(edit self, is_suspended: Bool) {
  claim self == Switch { ..old self, is_suspended, on_since: @on_since }
  claim is_suspended or @on_since == old @on_since

  @is_suspended = is_suspended
  if is_suspended { @on_since = none }
}

// Decides for the step that begins now. There's no reading until water has flowed.
pub fn Switch.judge(edit self, rule: Rule, reading: Parcel?, now: Int) {
  claim @is_suspended == old @is_suspended
  claim if reading is some(read) and not @is_suspended {
    @is_on() == (old self).has_to_be_on(rule, read.salt, read.volume, now)
  } else {
    self == old self
  }

  // The wait counts from the judging that turned it on.
  claim if @is_on() { @on_since == (old @on_since else now) }

  // Until a doubt is noted, any salinity from the best to the worst would have decided the same.
  claim if reading is some(read) and not @is_suspended and @doubtful_from is none {
    every salt in read.best_salt..=read.worst_salt {
      (old self).has_to_be_on(rule, salt, read.volume, now) == @is_on()
    }
  }

  // Only the first doubt is noted, and never for water whose best and worst are the same.
  claim if @doubtful_from != old @doubtful_from {
    old @doubtful_from is none
      and @doubtful_from == now
      and reading is some(read)
      and read.best_salt < read.worst_salt
  }

  if @is_suspended { return }
  water = reading else return
  will_be_on = @would_be_on(rule, water.salt, water.volume, now)
  is_doubtful = [water.best_salt, water.worst_salt].any(
    salt => @would_be_on(rule, salt, water.volume, now) != will_be_on
  )
  if is_doubtful and @doubtful_from is none { @doubtful_from = now }
  if not will_be_on {
    @on_since = none
  } else if not @is_on() {
    @on_since = now
    if @first_on is none { @first_on = now }
    @starts += 1
  }
}

fn Switch.would_be_on(self, rule: Rule, salt: Milligrams, volume: Litres, now: Int) -> Bool {
  since = @on_since else return salt > rule.high * volume
  salt > rule.low * volume or now - since < rule.wait
}

pub fn Switch.count_step(edit self, seconds: Int) {
  if @is_on() { @seconds_on += seconds }
  if @is_suspended { @seconds_suspended += seconds }
}

// A rule turns on above HIGH, and turns off at or below LOW once it has waited.
spec fn Switch.has_to_be_on(self, rule: Rule, salt: Int, volume: Int, now: Int) -> Bool {
  turns_on = salt > rule.high * volume
  turns_off = salt <= rule.low * volume and @on_since is some(since) and since + rule.wait <= now
  if @is_on() { not turns_off } else { turns_on }
}
