// What the command prints when orders suspend and resume rules.

import server/scenarios
import ./main { Outcome, header, run_season }

const salty_inlet = """
  water river 900
  water lake 300
  junction j
  pump inlet river j 60 200
  canal ring lake j 60 300 1
  intake farm j 500

  """

const shut_rule = "rule shut river 400 250 0 inlet 0"

const two_rules = salty_inlet + shut_rule + "\nrule ration river 800 700 0 farm 50"

test "a rule is suspended and resumed at exactly those times" with scenarios {
  lines = [
    "00:00:00Z pump inlet 100",
    "00:00:00Z intake farm 100",
    "00:47:00Z suspend shut",
    "01:13:00Z resume shut",
    "02:00:00Z end",
  ]
  outcome = run_season(salty_inlet + shut_rule, lines, "--every 40m")
  expect outcome == Outcome {
    stdout: [
      header,
      "00:00:00Z,farm,300.0,300.0,0.0",
      "00:40:00Z,farm,300.0,300.0,0.2",
      "01:20:00Z,farm,300.0,900.0,0.6",
      "02:00:00Z,farm,300.0,300.0,0.2",
    ],
    stderr: """
      farm: first over 500 mg/L at 2027-04-01T00:57:00Z, 0.3 hours in all, peak 900.0 mg/L
      shut: first on at 2027-04-01T00:00:00Z, 1.6 hours in all, starts 2, suspended 0.4 hours
      inlet: moved 156000 L, scheduled 720000 L
      water (L): 120000 at start + 720000 in - 0 out - 720000 drawn = 120000 at end
      salt (mg): 30000000 at start + 309600000 in - 0 out - 267600000 drawn = 72000000 at end
      """,
  }

  expect run_season(salty_inlet + shut_rule, lines, "--every 40m --as-run") == Outcome {
    stdout: [
      "00:00:00Z pump inlet 0",
      "00:00:00Z intake farm 100",
      "00:47:00Z pump inlet 100",
      "01:13:00Z pump inlet 0",
      "02:00:00Z end",
    ],
    stderr: outcome.stderr,
  }
}

test "suspending cuts a wait short, and the next start has a new one" with scenarios {
  rule = "rule shut river 400 250 50 inlet 0"
  lines = [
    "00:00:00Z pump inlet 100",
    "00:00:00Z intake farm 100",
    "00:10:00Z water river 300",
    "00:20:00Z suspend shut",
    "00:40:00Z resume shut",
    "01:00:00Z water river 900",
    "01:10:00Z water river 200",
    "02:20:00Z end",
  ]
  expect run_season(salty_inlet + rule, lines, "--every 20m") == Outcome {
    stdout: [
      header,
      "00:00:00Z,farm,300.0,300.0,0.0",
      "00:20:00Z,farm,300.0,300.0,0.2",
      "00:40:00Z,farm,300.0,300.0,0.2",
      "01:00:00Z,farm,300.0,300.0,0.2",
      "01:20:00Z,farm,300.0,300.0,0.2",
      "01:40:00Z,farm,300.0,300.0,0.2",
      "02:00:00Z,farm,300.0,300.0,1.0",
      "02:20:00Z,farm,200.0,200.0,0.2",
    ],
    stderr: """
      farm: never over 500 mg/L, peak 300.0 mg/L
      shut: first on at 2027-04-01T00:00:00Z, 1.2 hours in all, starts 2, suspended 0.3 hours
      inlet: moved 420000 L, scheduled 840000 L
      water (L): 120000 at start + 840000 in - 0 out - 840000 drawn = 120000 at end
      salt (mg): 30000000 at start + 234000000 in - 0 out - 234000000 drawn = 30000000 at end
      """,
  }
}

test "a suspended rule's target follows the next rule, or else the schedule" with scenarios {
  rules = """
    rule shut river 800 700 0 inlet 0
    rule ration river 400 300 0 inlet 20
    """
  lines = [
    "00:00:00Z pump inlet 100",
    "00:00:00Z intake farm 100",
    "00:12:00Z suspend shut",
    "00:24:00Z pump inlet 80",
    "00:36:00Z suspend ration",
    "00:48:00Z resume shut",
    "01:00:00Z end",
  ]
  expect run_season(salty_inlet + rules, lines, "--every 30m --as-run") == Outcome {
    stdout: [
      "00:00:00Z pump inlet 0",
      "00:00:00Z intake farm 100",
      "00:12:00Z pump inlet 20",
      "00:24:00Z pump inlet 20",
      "00:36:00Z pump inlet 80",
      "00:48:00Z pump inlet 0",
      "01:00:00Z end",
    ],
    stderr: """
      farm: first over 500 mg/L at 2027-04-01T00:41:00Z, 0.1 hours in all, peak 780.0 mg/L
      shut: first on at 2027-04-01T00:00:00Z, 0.4 hours in all, starts 2, suspended 0.6 hours
      ration: first on at 2027-04-01T00:00:00Z, 0.6 hours in all, starts 1, suspended 0.4 hours
      inlet: moved 86400 L, scheduled 316800 L
      water (L): 120000 at start + 360000 in - 0 out - 360000 drawn = 120000 at end
      salt (mg): 30000000 at start + 159840000 in - 0 out - 117840000 drawn = 72000000 at end
      """,
  }
}

test "only the last order for one rule at one time counts" with scenarios {
  rules = """
    rule idle river 400 250 0 farm 0
    rule shut river 400 250 0 inlet 0
    """
  lines = [
    "00:00:00Z pump inlet 100",
    "00:00:00Z intake farm 100",
    "00:00:00Z suspend idle",
    "00:00:00Z resume shut",
    "00:40:00Z suspend shut",
    "00:40:00Z resume shut",
    "00:40:00Z suspend idle",
    "01:20:00Z resume idle",
    "01:20:00Z suspend idle",
    "02:00:00Z suspend shut",
    "02:00:00Z end",
  ]
  expect run_season(salty_inlet + rules, lines, "--every 40m") == Outcome {
    stdout: [
      header,
      "00:00:00Z,farm,300.0,300.0,0.0",
      "00:40:00Z,farm,300.0,300.0,0.2",
      "01:20:00Z,farm,300.0,300.0,0.2",
      "02:00:00Z,farm,300.0,300.0,0.2",
    ],
    stderr: """
      farm: never over 500 mg/L, peak 300.0 mg/L
      idle: never on, suspended 2.0 hours
      shut: first on at 2027-04-01T00:00:00Z, 2.0 hours in all, starts 1
      inlet: moved 0 L, scheduled 720000 L
      farm: moved 720000 L, scheduled 720000 L
      water (L): 120000 at start + 720000 in - 0 out - 720000 drawn = 120000 at end
      salt (mg): 30000000 at start + 216000000 in - 0 out - 216000000 drawn = 30000000 at end
      """,
  }
}

test "--as-run repeats a rate where only an order cuts a step short" with scenarios {
  network_text = """
    water river 100
    junction j
    canal cut river j 360 100 1
    intake farm j 500
    rule idle river 9000 0 0 farm 0
    """
  lines = [
    "00:00:00Z intake farm 100",
    "00:00:00Z water river 900",
    "00:20:00Z suspend idle",
    "00:33:00Z suspend idle",
    "00:47:00Z resume idle",
    "01:00:00Z end",
  ]
  expect run_season(network_text, lines, "--parcels 1 --as-run") == Outcome {
    stdout: [
      "00:00:00Z water river 900",
      "00:00:00Z intake farm 100",
      "00:47:00Z intake farm 100",
      "01:00:00Z end",
    ],
    stderr: """
      farm: first over 500 mg/L at 2027-04-01T00:40:00Z, 0.3 hours in all, peak 603.0 mg/L, but merging may hide a warning from 2027-04-01T00:05:00Z
      idle: never on, suspended 0.5 hours
      farm: moved 360000 L, scheduled 360000 L
      water (L): 360000 at start + 360000 in - 0 out - 360000 drawn = 360000 at end
      salt (mg): 36000000 at start + 324000000 in - 0 out - 137559054 drawn = 222440946 at end
      """,
  }
}

test "orders before the season only decide which rules begin suspended" with scenarios {
  lines: List<Str> = [
    "2027-03-01T00:00:00Z suspend shut",
    "2027-03-12T00:00:00Z suspend ration",
    "2027-03-31T23:53:00Z resume ration",
    "00:00:00Z pump inlet 100",
    "00:00:00Z intake farm 100",
    "00:30:00Z resume shut",
    "02:00:00Z end",
  ]
  outcome = run_season(two_rules, lines)
  expect outcome == Outcome {
    stdout: [
      header,
      "00:00:00Z,farm,300.0,300.0,0.0",
      "01:00:00Z,farm,300.0,900.0,0.3",
      "02:00:00Z,farm,300.0,300.0,0.3",
    ],
    stderr: """
      farm: first over 500 mg/L at 2027-04-01T00:10:00Z, 0.7 hours in all, peak 900.0 mg/L
      shut: first on at 2027-04-01T00:30:00Z, 1.5 hours in all, starts 1, suspended 0.5 hours
      ration: first on at 2027-04-01T00:00:00Z, 2.0 hours in all, starts 1
      inlet: moved 180000 L, scheduled 720000 L
      farm: moved 360000 L, scheduled 720000 L
      water (L): 120000 at start + 450000 in - 90000 out - 360000 drawn = 120000 at end
      salt (mg): 30000000 at start + 243000000 in - 24000000 out - 177000000 drawn = 72000000 at end
      """,
  }

  expect run_season(two_rules, lines + ["05:00:00Z suspend shut"], "--as-run") == Outcome {
    stdout: [
      "00:00:00Z pump inlet 100",
      "00:00:00Z intake farm 50",
      "00:30:00Z pump inlet 0",
      "02:00:00Z end",
    ],
    stderr: outcome.stderr,
  }
}

test "orders may follow the end, and change nothing there" with scenarios {
  lines = [
    "00:00:00Z pump inlet 100",
    "00:00:00Z intake farm 100",
    "01:00:00Z suspend shut",
    "02:00:00Z end",
    "02:00:00Z resume shut",
    "2027-05-01T00:00:00Z suspend ration",
  ]
  expect run_season(two_rules, lines) == Outcome {
    stdout: [
      header,
      "00:00:00Z,farm,300.0,300.0,0.0",
      "01:00:00Z,farm,300.0,300.0,0.3",
      "02:00:00Z,farm,900.0,900.0,0.2",
    ],
    stderr: """
      farm: first over 500 mg/L at 2027-04-01T01:10:00Z, 0.8 hours in all, peak 900.0 mg/L
      shut: first on at 2027-04-01T00:00:00Z, 1.0 hours in all, starts 1, suspended 1.0 hours
      ration: first on at 2027-04-01T00:00:00Z, 2.0 hours in all, starts 1
      inlet: moved 360000 L, scheduled 720000 L
      farm: moved 360000 L, scheduled 720000 L
      water (L): 120000 at start + 540000 in - 180000 out - 360000 drawn = 120000 at end
      salt (mg): 30000000 at start + 378000000 in - 105000000 out - 195000000 drawn = 108000000 at end
      """,
  }
}

test "no other line may follow the end" with scenarios {
  lines = [
    "00:00:00Z pump inlet 100",
    "00:00:00Z intake farm 100",
    "01:00:00Z end",
    "01:00:00Z resume shut",
    each(
      "02:00:00Z pump inlet 0",
      "01:00:00Z intake farm 0",
      "00:00:00Z water river 0",
      "02:00:00Z end",
    ),
  ]
  expect run_season(two_rules, lines, "--as-run") == Outcome {
    exit_code: 1,
    stdout: ["00:00:00Z pump inlet 0", "00:00:00Z intake farm 50", "01:00:00Z end"],
    stderr: "parcels: schedule:5: only suspend and resume may follow the end of the season",
  }
}

test "suspending something else says where the mistake is" with scenarios {
  expect run_season(
    salty_inlet + shut_rule,
    ["2027-04-01 suspend inlet", "2027-04-02 end"],
    "--as-run",
  ) == Outcome { exit_code: 1, stderr: "parcels: schedule:1: 'inlet' isn't a rule" }
}
