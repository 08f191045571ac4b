// Watches one intake at every step, so that a pulse of salt between two rows isn't missed.

import ./parcel { Parcel, Salinity }
import ./waterways { Sample }

pub type Gauge {
  limit: Salinity,

  // The highest salinity of water that has flowed, since the last row and since the season began.
  row_peak: F64 = 0.0,
  pub readonly season_peak: F64 = 0.0,

  // When the first step began whose water was over the limit, in seconds since the season did.
  pub readonly first_over: Int? = none,
  pub readonly seconds_over: Int = 0,

  // When the first step began whose worst salinity was over the limit while its water wasn't.
  pub readonly hidden_from: Int? = none,
}
  // The limit stays as it was given, and only water can change a warning or the season's peak.
  claim every method { @limit == old @limit }
  claim every method except [observe] {
    @first_over == old @first_over
      and @seconds_over == old @seconds_over
      and @hidden_from == old @hidden_from
      and identical(@season_peak, old @season_peak)
  }

pub fn Gauge.new(limit: Salinity) -> Gauge {
  claim result.limit == limit and result.first_over is none and result.seconds_over == 0
  claim result.hidden_from is none

  Gauge { limit }
}

// Notes the water that was at the intake for some seconds, beginning at `start`.
pub fn Gauge.observe(edit self, sample: Sample, start: Int, seconds: Int) {
  // Only water that has flowed counts for anything.
  claim if not sample.has_flowed { identical(self, old self) }

  // If it's over the limit it never goes unreported, and the first warning is never put off.
  spec is_over = sample.has_flowed and sample.water.salt > (old @limit) * sample.water.volume
  claim (@first_over is not none) == (old @first_over is not none or is_over)
  claim if old @first_over is not none { @first_over == old @first_over }
  claim if old @first_over is none and @first_over is some(first) { first == start }
  claim @seconds_over == old @seconds_over + if is_over { seconds } else { 0 }

  // The first water that's only over it at its worst is reported too.
  spec may_be_over =
    sample.has_flowed and sample.water.worst_salt > (old @limit) * sample.water.volume
  claim if may_be_over and not is_over and old @hidden_from is none {
    @hidden_from == start
  } else {
    @hidden_from == old @hidden_from
  }

  // Whatever the water's salinity would be without merging, a step over the limit is never passed
  // over in silence. It's counted, or else the warning is in doubt from then or an earlier step.
  claim every salt in sample.water.best_salt..=sample.water.worst_salt {
    if sample.has_flowed and salt > @limit * sample.water.volume {
      @seconds_over == old @seconds_over + seconds or @hidden_from == (old @hidden_from else start)
    }
  }

  if not sample.has_flowed { return }
  water = sample.water
  @row_peak = max(@row_peak, water.salinity())
  @season_peak = max(@season_peak, @row_peak)
  if water.salt > @limit * water.volume {
    if @first_over is none { @first_over = start }
    @seconds_over += seconds
  } else if water.worst_salt > @limit * water.volume {
    if @hidden_from is none { @hidden_from = start }
  }
}

// The peak for a row that shows this water.
pub fn Gauge.peak_for_row(self, water: Parcel) -> F64 { max(@row_peak, water.salinity()) }

pub fn Gauge.start_next_row(edit self) { @row_peak = 0.0 }
