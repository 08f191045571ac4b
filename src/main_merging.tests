// What the command prints when full rings merge their parcels.

import server/scenarios
import ./main { Outcome, header, run_season }

// An hour of water at 600 mg/L goes into a ditch that takes four hours to pass through.
const brackish_river = """
  water river 600
  junction j
  canal ditch river j 14400 150 1

  """

const pulse: [Str] = [
  "00:00:00Z intake farm 1000",
  "01:00:00Z water river 300",
  "02:00:00Z water river 100",
]

const rows_of_merged_pulse: List<Text> = [
  header,
  "00:00:00Z,farm,150.0,150.0,0.0",
  "01:00:00Z,farm,150.0,150.0,1.0",
  "02:00:00Z,farm,150.0,150.0,2.0",
  "03:00:00Z,farm,150.0,150.0,3.0",
  "04:00:00Z,farm,350.0,350.0,3.0",
  "05:00:00Z,farm,350.0,350.0,4.0",
  "06:00:00Z,farm,350.0,350.0,5.0",
  "07:00:00Z,farm,100.0,100.0,3.0",
]

fn run_pulse(parcels: Int) -> Outcome {
  lines = pulse + ["07:00:00Z end"]
  run_season(brackish_river + "intake farm j 500", lines, "--step 1h --parcels {parcels}")
}

// The two canals differ only in which way they are declared.
test "of pairs that tie, the one nearest the canal's FROM end merges" with scenarios {
  network_text = """
    water river 500
    junction a
    junction b
    canal down river a 1080 100 1
    canal up b river 1080 100 1
    intake east a 500
    intake west b 500
    """
  lines = [
    "00:00:00Z intake east 100",
    "00:00:00Z intake west 100",
    "01:00:00Z water river 900",
    "04:00:00Z end",
  ]
  expect run_season(network_text, lines, "--step 1h --parcels 2") == Outcome {
    stdout: [
      header,
      "00:00:00Z,east,100.0,100.0,0.0",
      "00:00:00Z,west,100.0,100.0,0.0",
      "01:00:00Z,east,100.0,100.0,1.0",
      "01:00:00Z,west,100.0,100.0,1.0",
      "02:00:00Z,east,100.0,100.0,2.0",
      "02:00:00Z,west,100.0,100.0,2.0",
      "03:00:00Z,east,100.0,100.0,3.0",
      "03:00:00Z,west,300.0,300.0,2.5",
      "04:00:00Z,east,700.0,700.0,2.5",
      "04:00:00Z,west,300.0,300.0,3.5",
    ],
    stderr: """
      east: first over 500 mg/L at 2027-04-01T03:00:00Z, 1.0 hours in all, peak 700.0 mg/L
      west: never over 500 mg/L, peak 300.0 mg/L
      water (L): 2160000 at start + 2880000 in - 0 out - 2880000 drawn = 2160000 at end
      salt (mg): 216000000 at start + 2304000000 in - 0 out - 648000000 drawn = 1872000000 at end
      """,
  }
}

test "pairs that tie merge in the same way in a ring of over 512 parcels" with scenarios {
  network_text = """
    water river 100
    junction a
    junction b
    canal down river a 2160000 100 1
    canal up b river 2160000 100 1
    intake east a 500
    intake west b 500
    """
  lines = [
    "00:00:00Z intake east 1000",
    "00:00:00Z intake west 1000",
    "2027-04-02T16:00:00Z water river 900",
    "2027-04-30T04:00:00Z end",
  ]
  expect run_season(network_text, lines, "--every 101h --step 1h --parcels 513") == Outcome {
    stdout: [
      header,
      "00:00:00Z,east,100.0,100.0,0.0",
      "00:00:00Z,west,100.0,100.0,0.0",
      "2027-04-05T05:00:00Z,east,100.0,100.0,101.0",
      "2027-04-05T05:00:00Z,west,100.0,100.0,101.0",
      "2027-04-09T10:00:00Z,east,100.0,100.0,202.0",
      "2027-04-09T10:00:00Z,west,100.0,100.0,202.0",
      "2027-04-13T15:00:00Z,east,100.0,100.0,303.0",
      "2027-04-13T15:00:00Z,west,100.0,100.0,303.0",
      "2027-04-17T20:00:00Z,east,100.0,100.0,404.0",
      "2027-04-17T20:00:00Z,west,100.0,100.0,404.0",
      "2027-04-22T01:00:00Z,east,100.0,100.0,505.0",
      "2027-04-22T01:00:00Z,west,100.0,100.0,505.0",
      "2027-04-26T06:00:00Z,east,100.0,100.0,600.0",
      "2027-04-26T06:00:00Z,west,100.0,100.0,600.5",
      "2027-04-30T04:00:00Z,east,900.0,900.0,600.0",
      "2027-04-30T04:00:00Z,west,900.0,900.0,600.5",
    ],
    stderr: """
      east: first over 500 mg/L at 2027-04-27T16:00:00Z, 60.0 hours in all, peak 900.0 mg/L
      west: first over 500 mg/L at 2027-04-27T16:00:00Z, 60.0 hours in all, peak 900.0 mg/L
      water (L): 4320000000 at start + 5040000000 in - 0 out - 5040000000 drawn = 4320000000 at end
      salt (mg): 432000000000 at start + 4305600000000 in - 0 out - 849600000000 drawn = 3888000000000 at end
      """,
  }
}

test "the summary says when a pulse may have been merged away" with scenarios {
  outcome = run_pulse(2)
  expect outcome.stdout == rows_of_merged_pulse
  expect outcome.verdicts() == [
    "farm: never over 500 mg/L, peak 350.0 mg/L"
      + ", but merging may hide a warning from 2027-04-01T03:00:00Z",
  ]
}

test "with room for every parcel, the pulse arrives and nothing is added" with scenarios {
  outcome = run_pulse(4)
  expect outcome.stdout == [
    header,
    "00:00:00Z,farm,150.0,150.0,0.0",
    "01:00:00Z,farm,150.0,150.0,1.0",
    "02:00:00Z,farm,150.0,150.0,2.0",
    "03:00:00Z,farm,150.0,150.0,3.0",
    "04:00:00Z,farm,150.0,150.0,4.0",
    "05:00:00Z,farm,600.0,600.0,4.0",
    "06:00:00Z,farm,300.0,300.0,4.0",
    "07:00:00Z,farm,100.0,100.0,4.0",
  ]
  expect outcome.verdicts()
    == ["farm: first over 500 mg/L at 2027-04-01T04:00:00Z, 1.0 hours in all, peak 600.0 mg/L"]
}

test "a later warning doesn't cover for one that was merged away" with scenarios {
  backward = brackish_river.replace("river j", "j river") + "intake farm j 500"
  lines = pulse + ["06:00:00Z water river 2000", "11:00:00Z end"]
  outcome = run_season(backward, lines, "--step 1h --parcels 2")
  expect outcome.stdout[..9] == rows_of_merged_pulse
  expect outcome.stdout[9..] == [
    "08:00:00Z,farm,100.0,100.0,3.3",
    "09:00:00Z,farm,100.0,100.0,4.3",
    "10:00:00Z,farm,100.0,100.0,5.3",
    "11:00:00Z,farm,2000.0,2000.0,3.0",
  ]
  expect outcome.verdicts() == [
    "farm: first over 500 mg/L at 2027-04-01T10:00:00Z, 1.0 hours in all, peak 2000.0 mg/L"
      + ", but merging may hide a warning from 2027-04-01T03:00:00Z",
  ]
}

test "an earlier warning doesn't cover for one that was merged away" with scenarios {
  network_text = "water river 100\njunction j\ncanal c river j 1080 100 1\nintake farm j 500"
  lines = [
    "00:00:00Z intake farm 100",
    "00:00:00Z water river 2000",
    "03:00:00Z water river 100",
    "06:00:00Z water river 600",
    "07:00:00Z water river 0",
    "10:00:00Z end",
  ]
  merged = run_season(network_text, lines, "--step 1h --parcels 2")
  expect merged.stdout[10..] == ["09:00:00Z,farm,350.0,350.0,2.9", "10:00:00Z,farm,350.0,350.0,3.9"]
  expect merged.verdicts() == [
    "farm: first over 500 mg/L at 2027-04-01T03:00:00Z, 3.0 hours in all, peak 2000.0 mg/L"
      + ", but merging may hide a warning from 2027-04-01T08:00:00Z",
  ]

  roomy = run_season(network_text, lines, "--step 1h --parcels 4")
  expect roomy.stdout[10..] == ["09:00:00Z,farm,100.0,100.0,3.0", "10:00:00Z,farm,600.0,600.0,3.0"]
  expect roomy.verdicts()
    == ["farm: first over 500 mg/L at 2027-04-01T03:00:00Z, 4.0 hours in all, peak 2000.0 mg/L"]
}

// Equal parts of 600 and 150 mg/L make 375.
test "a junction dilutes the worst salinity, and passes it on" with scenarios {
  network_text = brackish_river + """
    water lake 150
    junction k
    canal feed lake j 3600 150 1
    canal tail j k 7200 150 1
    intake bulbs k 370
    intake grass k 380
    """
  lines = [
    "00:00:00Z intake bulbs 1000",
    "00:00:00Z intake grass 1000",
    "01:00:00Z water river 300",
    "02:00:00Z water river 100",
    "06:00:00Z end",
  ]
  outcome = run_season(network_text, lines, "--step 1h --parcels 2")
  rows = [
    "00:00:00Z,bulbs,150.0,150.0,0.0",
    "01:00:00Z,bulbs,150.0,150.0,1.0",
    "02:00:00Z,bulbs,150.0,150.0,2.0",
    "03:00:00Z,bulbs,150.0,150.0,2.5",
    "04:00:00Z,bulbs,150.0,150.0,3.0",
    "05:00:00Z,bulbs,250.0,250.0,3.0",
    "06:00:00Z,bulbs,250.0,250.0,3.5",
  ]
  expect outcome.stdout[1..] == rows.flat_map(row => ["{row}", row.replace("bulbs", "grass")])
  expect outcome.verdicts() == [
    "bulbs: never over 370 mg/L, peak 250.0 mg/L"
      + ", but merging may hide a warning from 2027-04-01T04:00:00Z",
    "grass: never over 380 mg/L, peak 250.0 mg/L",
  ]
}

test "the summary says when merging may have moved a switch, either way" with scenarios {
  network_text = """
    water river 2100
    junction j
    canal c river j 120 100 1
    intake farm j 3000
    rule ration j 500 400 0 farm 50
    rule stop j 2000 400 0 farm 0
    """
  lines = ["00:00:00Z intake farm 100", "00:40:00Z end"]
  expect run_season(network_text, lines, "--every 20m --parcels 1") == Outcome {
    stdout: [
      header,
      "00:00:00Z,farm,100.0,100.0,0.0",
      "00:20:00Z,farm,1115.6,1115.6,0.3",
      "00:40:00Z,farm,1523.0,1523.0,0.4",
    ],
    stderr: """
      farm: never over 3000 mg/L, peak 1523.0 mg/L
      ration: first on at 2027-04-01T00:10:00Z, 0.5 hours in all, starts 1, but merging may move a switch from 2027-04-01T00:10:00Z
      stop: never on, but merging may move a switch from 2027-04-01T00:10:00Z
      farm: moved 150000 L, scheduled 240000 L
      water (L): 120000 at start + 150000 in - 0 out - 150000 drawn = 120000 at end
      salt (mg): 12000000 at start + 315000000 in - 0 out - 135587366 drawn = 191412634 at end
      """,
  }
}

test "merging can't move a switch while it's suspended" with scenarios {
  network_text = """
    water river 2110
    junction j
    canal c river j 120 100 1
    intake farm j 3000
    rule stop j 2000 400 0 farm 0
    """
  lines = [
    "00:00:00Z intake farm 100",
    "00:00:00Z suspend stop",
    "00:20:00Z resume stop",
    "00:40:00Z end",
  ]
  expect run_season(network_text, lines, "--every 20m --parcels 1") == Outcome {
    stdout: [
      header,
      "00:00:00Z,farm,100.0,100.0,0.0",
      "00:20:00Z,farm,1262.0,1262.0,0.2",
      "00:40:00Z,farm,1841.7,1841.7,0.3",
    ],
    stderr: """
      farm: never over 3000 mg/L, peak 1841.7 mg/L
      stop: never on, suspended 0.3 hours, but merging may move a switch from 2027-04-01T00:20:00Z
      farm: moved 240000 L, scheduled 240000 L
      water (L): 120000 at start + 240000 in - 0 out - 240000 drawn = 120000 at end
      salt (mg): 12000000 at start + 506400000 in - 0 out - 289347234 drawn = 229052766 at end
      """,
  }
}
