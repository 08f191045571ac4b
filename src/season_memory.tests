// Runs long seasons in little memory.

import tasks
import ./samples { network_of, one_canal }
import ./schedule { time_text }
import ./season { Output, Settings }
import ./season_run { Run }

test "a season's schedule and rows can be far larger than its memory" {
  written = tasks.isolated(limits: tasks.Limits { memory: 128 << 10 }, () => {
    settings = Settings { capacity: 8, longest_step: 300, row_interval: 600 }
    var run = Run(network_of(one_canal), settings, keeps_output: false)
    for tick in 0..20_000 {
      time = time_text(Moment.from_seconds(tick * 600))
      run.follow("{time} intake farm {tick % 200}")
    }

    run.bytes_written
  })

  expect written > 800_000
}

test "a schedule's orders can be far larger than its memory" {
  summary = tasks.isolated(limits: tasks.Limits { memory: 128 << 10 }, () => {
    settings = Settings { capacity: 8, longest_step: 300, row_interval: 600, output: :as_run }
    network = network_of(one_canal + "\nrule draw sea 0 0 0 farm 100")
    var run = Run(network, settings, keeps_output: false)
    run.follow("1970-01-01 intake farm 0")
    for tick in 0..=20_000 {
      time = time_text(Moment.from_seconds(tick * 360))
      run.follow("{time} {["resume", "suspend"][tick % 2]} draw")
    }

    run.summary()
  })

  expect summary.lines()[1]
    == "draw: first on at 1970-01-01T00:00:00Z, 1000.0 hours in all, starts 10000, suspended 1000.0 hours"
}

// Water of 9000 and 0 mg/L goes round in a circle, so the rule switches at every step.
test "a rule can switch far more often than its memory could note" {
  network = """
    junction a
    junction b
    pump there a b 30 9000
    pump back b a 30 0
    water sea 0
    water lake 0
    pump mill lake sea 30 0
    rule flip b 500 500 0 mill 1
    """
  settings = Settings {
    capacity: 8,
    longest_step: 300,
    row_interval: 600,
    output: each(Output.all),
  }

  summary = tasks.isolated(limits: tasks.Limits { memory: 128 << 10 }, () => {
    var run = Run(network_of(network), settings, keeps_output: false)
    run.follow("2027-01-01 pump there 100\n2027-01-01 pump back 100\n2027-07-01 end")
    run.summary()
  })

  expect summary.lines()[..2] == [
    "flip: first on at 2027-01-01T00:05:00Z, 2172.0 hours in all, starts 26064",
    "mill: moved 7819200 L, scheduled 0 L",
  ]
}
