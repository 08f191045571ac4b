// What the command prints when rules overrule the schedule.

import server/scenarios
import ./main { Outcome, header, run_season }

const guarded_inlet = """
  water river 200
  water lake 300
  junction j
  pump inlet river j 60 200
  canal ring lake j 60 300 1
  intake farm j 500
  rule shut river 400 250 0 inlet 0
  """

const salty_hour: [Str] = [
  "00:00:00Z intake farm 100",
  "00:00:00Z pump inlet 100",
  "00:20:00Z water river 400",
  "00:30:00Z water river 900",
  "00:47:00Z pump inlet 50",
  "01:00:00Z water river 251",
  "01:30:00Z water river 250",
  "02:00:00Z water river 900",
  "02:00:00Z end",
]

const salty_hour_summary = """
  farm: never over 500 mg/L, peak 350.0 mg/L
  shut: first on at 2027-04-01T00:30:00Z, 1.0 hours in all, starts 1
  inlet: moved 270000 L, scheduled 501000 L
  water (L): 120000 at start + 720000 in - 0 out - 720000 drawn = 120000 at end
  salt (mg): 30000000 at start + 205500000 in - 0 out - 202500000 drawn = 33000000 at end
  """

test "a rule shuts an inlet, which reopens at the schedule's latest rate" with scenarios {
  expect run_season(guarded_inlet, salty_hour, "--every 40m") == Outcome {
    stdout: [
      header,
      "00:00:00Z,farm,300.0,300.0,0.0",
      "00:40:00Z,farm,300.0,300.0,0.7",
      "01:20:00Z,farm,300.0,300.0,0.2",
      "02:00:00Z,farm,275.0,350.0,0.3",
    ],
    stderr: salty_hour_summary,
  }
}

test "--as-run prints what was named or changed, and the same summary" with scenarios {
  expect run_season(guarded_inlet, salty_hour, "--every 40m --as-run") == Outcome {
    stdout: [
      "00:00:00Z pump inlet 100",
      "00:00:00Z intake farm 100",
      "00:20:00Z water river 400",
      "00:30:00Z water river 900",
      "00:30:00Z pump inlet 0",
      "00:47:00Z pump inlet 0",
      "01:00:00Z water river 251",
      "01:30:00Z water river 250",
      "01:30:00Z pump inlet 50",
      "02:00:00Z end",
    ],
    stderr: salty_hour_summary,
  }
}

test "a rule waits for water to flow, and standing water then holds it on" with scenarios {
  network_text = """
    water river 100
    junction j
    junction k
    canal c river j 30 900 1
    canal d river k 30 900 1
    intake farm j 500
    rule stop j 500 400 0 farm 0
    rule idle k 500 400 0 farm 7
    """
  lines = ["00:00:00Z water river 100", "00:25:00Z intake farm 100", "01:30:00Z end"]
  expect run_season(network_text, lines, "--every 30m") == Outcome {
    stdout: [
      header,
      "00:00:00Z,farm,900.0,900.0,0.0",
      "00:30:00Z,farm,900.0,900.0,0.5",
      "01:00:00Z,farm,900.0,900.0,1.0",
      "01:30:00Z,farm,900.0,900.0,1.5",
    ],
    stderr: """
      farm: first over 500 mg/L at 2027-04-01T00:25:00Z, 1.1 hours in all, peak 900.0 mg/L
      stop: first on at 2027-04-01T00:30:00Z, 1.0 hours in all, starts 1
      idle: never on
      farm: moved 30000 L, scheduled 390000 L
      water (L): 60000 at start + 30000 in - 0 out - 30000 drawn = 60000 at end
      salt (mg): 54000000 at start + 3000000 in - 0 out - 27000000 drawn = 30000000 at end
      """,
  }
}

test "a rule's wait cuts no step short" with scenarios {
  network_text = """
    water sea 3000
    water lake 100
    junction harbour
    junction fields
    pump lock sea harbour 12 100
    pump outfall harbour sea 60 100
    canal dune harbour fields 30 100 1
    canal ring lake fields 60 100 1
    intake farm fields 500
    rule flush harbour 1000 500 28 outfall 100
    """
  lines = ["00:00:00Z pump lock 10", "00:00:00Z intake farm 20", "02:05:00Z end"]
  expect run_season(network_text, lines, "--every 30m --as-run") == Outcome {
    stdout: [
      "00:00:00Z pump lock 10",
      "00:00:00Z intake farm 20",
      "00:25:00Z pump outfall 100",
      "00:55:00Z pump outfall 0",
      "01:00:00Z pump outfall 100",
      "01:30:00Z pump outfall 0",
      "01:35:00Z pump outfall 100",
      "02:05:00Z end",
    ],
    stderr: """
      farm: never over 500 mg/L, peak 100.0 mg/L
      flush: first on at 2027-04-01T00:25:00Z, 1.5 hours in all, starts 3
      outfall: moved 540000 L, scheduled 0 L
      water (L): 162000 at start + 690000 in - 540000 out - 150000 drawn = 162000 at end
      salt (mg): 16200000 at start + 286500000 in - 219300000 out - 15000000 drawn = 68400000 at end
      """,
  }
}

test "the first rule that's on wins, and pumps are listed before intakes" with scenarios {
  network_text = """
    water river 600
    water lake 100
    junction j
    pump inlet river j 60 100
    canal ring lake j 90 100 1
    intake farm j 500
    rule reverse river 1000 1000 0 inlet -40
    rule ration river 500 500 0 farm 30 inlet 10
    """
  lines = [
    "00:00:00Z intake farm 100",
    "00:12:00Z water river 2000",
    "00:30:00Z water river 600",
    "00:42:00Z water river 5000",
    "00:42:00Z water river 100",
    "01:00:00Z end",
  ]
  expect run_season(network_text, lines, "--every 30m --as-run") == Outcome {
    stdout: [
      "00:00:00Z pump inlet 10",
      "00:00:00Z intake farm 30",
      "00:12:00Z water river 2000",
      "00:12:00Z pump inlet -40",
      "00:30:00Z water river 600",
      "00:30:00Z pump inlet 10",
      "00:42:00Z water river 100",
      "00:42:00Z pump inlet 0",
      "00:42:00Z intake farm 100",
      "01:00:00Z end",
    ],
    stderr: """
      farm: never over 500 mg/L, peak 100.0 mg/L
      reverse: first on at 2027-04-01T00:12:00Z, 0.3 hours in all, starts 1
      ration: first on at 2027-04-01T00:00:00Z, 0.7 hours in all, starts 1
      inlet: moved 57600 L, scheduled 0 L
      farm: moved 183600 L, scheduled 360000 L
      water (L): 150000 at start + 226800 in - 43200 out - 183600 drawn = 150000 at end
      salt (mg): 15000000 at start + 29880000 in - 7920000 out - 18360000 drawn = 18600000 at end
      """,
  }
}

test "a refused flow names the rules that are on" with scenarios {
  network_text = """
    water river 100
    junction j
    pump inlet river j 60 100
    intake farm j 500
    rule shut river 1000 900 0 inlet 0
    rule ration river 400 300 0 inlet 50 farm 50
    """
  lines = [
    "00:00:00Z pump inlet 100",
    "00:00:00Z intake farm 100",
    "00:20:00Z water river 450",
    "00:40:00Z intake farm 70",
    "01:10:00Z water river 2000",
    "02:00:00Z end",
  ]
  expect run_season(network_text, lines, "--every 20m") == Outcome {
    exit_code: 1,
    stdout: [
      header,
      "00:00:00Z,farm,100.0,100.0,0.0",
      "00:20:00Z,farm,100.0,100.0,0.2",
      "00:40:00Z,farm,100.0,100.0,0.3",
      "01:00:00Z,farm,450.0,450.0,0.3",
    ],
    stderr: "parcels: schedule: at 2027-04-01T01:10:00Z, the area around 'j' would lose 50 L/s, "
      + "and no free canal joins it to open water (rules on: shut, ration)",
  }
}
