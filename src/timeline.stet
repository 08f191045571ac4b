// How far a schedule has got. It checks that the lines are in order, and converts between their
// times and the seconds since the season began.

import ./schedule { time_text }
import ./syntax { mistake }

pub type Stage = not_begun | running | ended

pub type Timeline {
  pub readonly stage: Stage = :not_begun,
  start: Moment = Moment.epoch(),

  // The time of the latest line, which may be an order outside the season.
  latest: Moment? = none,
}
  claim if @stage is :running { @latest is not none }

pub fn Timeline.new() -> Timeline { Timeline {} }

// Whether a line at this time moves the season on.
pub fn Timeline.is_running_before(self, time: Moment) -> Bool {
  @stage is :running and @latest is some(latest) and latest < time
}

pub fn Timeline.move_to(edit self, time: Moment) {
  if @latest is some(latest) and time < latest {
    fail mistake("the time goes back from {time_text(latest)} to {time_text(time)}")
  }

  @latest = time
}

pub fn Timeline.begin_at(edit self, time: Moment) {
  claim if succeeds { @latest_seconds() == 0 } else { identical(self, old self) }

  @move_to(time)
  @stage = :running
  @start = time
}

pub fn Timeline.end(edit self) { @stage = :ended }

pub fn Timeline.check_not_ended(self) {
  if @stage is :ended {
    fail mistake("only suspend and resume may follow the end of the season")
  }
}

pub fn Timeline.check_ended(self) {
  if @stage is not :ended {
    fail mistake("the last line has to be a time and the word 'end'")
  }
}

// How far the latest line is into a season that's running.
pub fn Timeline.latest_seconds(self) -> Int? {
  if @stage is :running { @seconds_at(try @latest) } else { none }
}

pub fn Timeline.seconds_at(self, time: Moment) -> Int { (time - @start).seconds() }

pub fn Timeline.time_at(self, seconds: Int) -> Moment { @start + Duration.from_seconds(seconds) }

pub fn Timeline.text_at(self, seconds: Int) -> Text { time_text(@time_at(seconds)) }
