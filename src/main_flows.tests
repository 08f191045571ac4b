// What the command prints of how water flows and mixes, and of the stretches that slow a run.

import server/scenarios
import ./main { Outcome, header, run_season }

const farm_at_sea_lock = """
  water river 150
  water sea 30000
  junction j
  pump lock sea j 5000 30000
  intake farm j 500

  """

const small_pumps = """
  water river 100
  water sea 900
  junction j
  canal main river j 3600 100 1
  pump edge j sea 30 100
  pump lock sea j 30 100
  pump sluice j sea 10 100
  intake farm j 500
  """

test "water divides among its ways by their resistance" with scenarios {
  network_text = """
    water lake 100
    water sea 9100
    junction bend
    junction j
    canal direct lake j 360 100 1
    canal upper lake bend 360 100 1
    canal lower j bend 360 1000 2
    canal seep sea j 720 100 6
    intake farm j 500
    """
  lines = ["00:00:00Z intake farm 900", "03:00:00Z end"]
  expect run_season(network_text, lines) == Outcome {
    stdout: [
      header,
      "00:00:00Z,farm,400.0,400.0,0.0",
      "01:00:00Z,farm,100.0,300.0,0.4",
      "02:00:00Z,farm,100.0,100.0,0.6",
      "03:00:00Z,farm,1100.0,1100.0,0.6",
    ],
    stderr: """
      farm: first over 500 mg/L at 2027-04-01T02:00:00Z, 1.0 hours in all, peak 1100.0 mg/L
      water (L): 1800000 at start + 9720000 in - 0 out - 9720000 drawn = 1800000 at end
      salt (mg): 504000000 at start + 10692000000 in - 0 out - 4536000000 drawn = 6660000000 at end
      """,
  }
}

test "when the flow turns, the water that went last comes back first" with scenarios {
  network_text = """
    water sea 3000
    water lake 100
    junction j
    pump tide sea j 30 3000
    canal cut j lake 1080 100 1
    intake farm j 500
    """
  lines = [
    "00:00:00Z pump tide 100",
    "00:55:00Z water sea 900",
    "02:00:00Z pump tide -100",
    "05:00:00Z end",
  ]
  expect run_season(network_text, lines) == Outcome {
    stdout: [
      header,
      "00:00:00Z,farm,100.0,100.0,0.0",
      "01:00:00Z,farm,3000.0,3000.0,0.1",
      "02:00:00Z,farm,900.0,900.0,0.1",
      "03:00:00Z,farm,900.0,900.0,2.0",
      "04:00:00Z,farm,3000.0,3000.0,4.0",
      "05:00:00Z,farm,100.0,100.0,5.0",
    ],
    stderr: """
      farm: first over 500 mg/L at 2027-04-01T00:00:00Z, 4.0 hours in all, peak 3000.0 mg/L
      water (L): 1110000 at start + 1800000 in - 1800000 out - 0 drawn = 1110000 at end
      salt (mg): 198000000 at start + 1449000000 in - 1536000000 out - 0 drawn = 111000000 at end
      """,
  }
}

test "a farm that starts late beside a shut lock is warned when the salt arrives" with scenarios {
  lines = ["00:00:00Z water river 900", "00:00:01Z intake farm 1000", "03:00:00Z end"]
  outcome = run_season(farm_at_sea_lock + "canal ditch river j 7200 150 1", lines)
  expect outcome.verdicts()
    == ["farm: first over 500 mg/L at 2027-04-01T02:00:00Z, 1.0 hours in all, peak 900.0 mg/L"]
  expect outcome.stdout == [
    header,
    "00:00:00Z,farm,150.0,150.0,0.0",
    "01:00:00Z,farm,150.0,150.0,1.0",
    "02:00:00Z,farm,150.0,150.0,2.0",
    "03:00:00Z,farm,900.0,900.0,2.0",
  ]
}

test "a junction with only pumps shows their mix until water flows, and no longer" with scenarios {
  outcome = run_season(farm_at_sea_lock + "pump inlet river j 7200 150", [
    "00:00:00Z pump lock 0",
    "01:30:00Z pump inlet 1000",
    "01:30:00Z intake farm 1000",
    "03:00:00Z end",
  ])
  expect outcome.verdicts() == ["farm: never over 500 mg/L, peak 150.0 mg/L"]
  expect outcome.stdout == [
    header,
    "00:00:00Z,farm,15075.0,15075.0,0.0",
    "01:00:00Z,farm,15075.0,15075.0,1.0",
    "02:00:00Z,farm,150.0,150.0,2.0",
    "03:00:00Z,farm,150.0,150.0,3.0",
  ]
}

test "if no water ever flows, the summary gives the mix of the free canals" with scenarios {
  canals = "canal east river j 7200 900 1\ncanal west j river 100 600 1"
  outcome = run_season(farm_at_sea_lock + canals, ["00:00:00Z intake farm 0", "02:00:00Z end"])
  expect outcome.verdicts() == ["farm: no water flowed, standing at 750.0 mg/L"]
  expect outcome.stdout == [
    header,
    "00:00:00Z,farm,750.0,750.0,0.0",
    "01:00:00Z,farm,750.0,750.0,1.0",
    "02:00:00Z,farm,750.0,750.0,2.0",
  ]
}

test "a stretch that makes the steps short is named once, in declared order" with scenarios {
  lines = [
    "00:00:00Z pump edge 1000",
    "00:10:00Z pump sluice 6000",
    "00:10:00Z pump lock -1001",
    "00:20:00Z pump sluice 0",
    "00:30:00Z pump sluice 5000",
    "00:40:00Z pump edge 2000",
    "01:00:00Z end",
  ]
  expect run_season(small_pumps, lines, "--as-run") == Outcome {
    stdout: [
      "00:00:00Z pump edge 1000",
      "00:10:00Z pump lock -1001",
      "00:10:00Z pump sluice 6000",
      "00:20:00Z pump sluice 0",
      "00:30:00Z pump sluice 5000",
      "00:40:00Z pump edge 2000",
      "01:00:00Z end",
    ],
    stderr: """
      parcels: at 2027-04-01T00:10:00Z, 'lock' limits steps to 29 s, which slows the run
      parcels: at 2027-04-01T00:10:00Z, 'sluice' limits steps to 1 s, which slows the run
      parcels: at 2027-04-01T00:40:00Z, 'edge' limits steps to 15 s, which slows the run
      farm: never over 500 mg/L, peak 100.0 mg/L
      water (L): 3670000 at start + 20403000 in - 20403000 out - 0 drawn = 3670000 at end
      salt (mg): 367000000 at start + 2040300000 in - 2040300000 out - 0 drawn = 367000000 at end
      """,
  }
}

test "a stretch is only named if it's under a tenth of the time between rows too" with scenarios {
  lines = [
    "00:00:00Z pump lock -5000",
    "00:00:00Z pump sluice 2000",
    "00:01:00Z pump lock -6000",
    "00:02:00Z end",
  ]
  expect run_season(small_pumps, lines, "--every 1m") == Outcome {
    stdout: [
      header,
      "00:00:00Z,farm,100.0,100.0,0.0",
      "00:01:00Z,farm,100.0,100.0,0.0",
      "00:02:00Z,farm,100.0,100.0,0.0",
    ],
    stderr: """
      parcels: at 2027-04-01T00:00:00Z, 'sluice' limits steps to 5 s, which slows the run
      parcels: at 2027-04-01T00:01:00Z, 'lock' limits steps to 5 s, which slows the run
      farm: never over 500 mg/L, peak 100.0 mg/L
      water (L): 3670000 at start + 900000 in - 900000 out - 0 drawn = 3670000 at end
      salt (mg): 367000000 at start + 90000000 in - 90000000 out - 0 drawn = 367000000 at end
      """,
  }
}
