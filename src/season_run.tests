// How tests feed a schedule to a season.

import ./network { Network }
import ./season { Season, Settings }

pub const two_hourly = Settings { capacity: 64, longest_step: 300, row_interval: 7200 }

// A season, and what it has printed so far. Tests of memory only count the output.
pub data Run {
  season: Season,
  keeps_output: Bool,
  output: Text = "",
  bytes_written: Int = 0,
  notices: List<Text> = [],
}

pub fn Run.new(network: Network, settings: Settings, keeps_output: Bool = true) -> Run {
  Run { season: Season(network, settings), keeps_output }
}

// Runs a whole schedule, which has to have an end.
pub fn Run.of(network: Network, settings: Settings, lines: Str) -> Run {
  var run = Run(network, settings)
  run.follow(lines)
  run.season.check_ended()
  run
}

pub fn Run.follow(edit self, lines: Str) {
  for line in lines.lines() {
    @season.follow(
      line,
      bytes => {
        @bytes_written += bytes.size
        if @keeps_output { @output.add(bytes.utf8_lossy()) }
      },
      notice => @notices.push(notice),
    )
  }
}

pub fn Run.summary(self) -> Text { @season.summary() }
