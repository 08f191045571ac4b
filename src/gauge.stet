// Watches one intake at every step, so that a pulse of salt between two rows isn't missed.

import ./parcel { Parcel, Salinity }

pub type Gauge {
  limit: Salinity,

  // The highest salinity since the last row, and in any row so far.
  row_peak: F64 = 0.0,
  pub readonly season_peak: F64 = 0.0,

  // When the first step began whose water was over the limit, in seconds since the season did.
  pub readonly first_over: Int? = none,
  pub readonly seconds_over: Int = 0,
}
  // The limit stays as it was given, and only water can change a warning.
  claim every method { @limit == old @limit }
  claim every method except [observe] {
    @first_over == old @first_over and @seconds_over == old @seconds_over
  }

pub fn Gauge.new(limit: Salinity) -> Gauge {
  claim result.limit == limit and result.first_over is none and result.seconds_over == 0

  Gauge { limit }
}

// Notes the water that was at the intake for some seconds, beginning at `start`.
pub fn Gauge.observe(edit self, water: Parcel, start: Int, seconds: Int) {
  // Water that's over the limit never goes unreported, and the first warning is never put off.
  claim (@first_over is not none)
    == (old @first_over is not none or water.salt > @limit * water.volume)
  claim if old @first_over is not none { @first_over == old @first_over }
  claim if old @first_over is none and @first_over is some(first) { first == start }
  claim @seconds_over
    == old @seconds_over + if water.salt > @limit * water.volume { seconds } else { 0 }

  @row_peak = max(@row_peak, water.salinity())
  if water.salt > @limit * water.volume {
    if @first_over is none { @first_over = start }
    @seconds_over += seconds
  }
}

// Returns the peak for a row that shows this water, and starts on the next row's.
pub fn Gauge.finish_row(edit self, water: Parcel) -> F64 {
  peak = max(replace(edit @row_peak, 0.0), water.salinity())
  @season_peak = max(@season_peak, peak)
  peak
}
