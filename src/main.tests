// These tests run the real main on a simulated machine.
import server/scenarios { CommandResult, run_command, start_command, write_file }

const one_canal = "water sea 9000\njunction end\ncanal cut sea end 1080 100\nintake farm end\n"
const one_day = "2027-04-01 intake farm 100\n2027-04-02 end\n"

const half_day_rows = """
  time,intake,salinity_mg_per_l,peak_mg_per_l,age_hours
  2027-04-01T00:00:00Z,farm,100.0,100.0,0.0
  2027-04-01T12:00:00Z,farm,9000.0,9000.0,3.0
  2027-04-02T00:00:00Z,farm,9000.0,9000.0,3.0

  """

const one_day_summary = """
  farm: first over 500 mg/L at 2027-04-01T03:00:00Z, 21.0 hours in all, peak 9000.0 mg/L
  water (L): 1080000 at start + 8640000 in - 0 out - 8640000 drawn = 1080000 at end
  salt (mg): 108000000 at start + 77760000000 in - 0 out - 68148000000 drawn = 9720000000 at end

  """

fn with_tool(scene: fn()) {
  files = [
    ("net", one_canal),
    ("day", one_day),
    ("typo", "water sea 1\n\njunction\n"),
    ("empty", ""),
  ]
  scenarios.run(main, autostart: false, files: files.map(x => (x.0, x.1.bytes)), scene)
}

// Runs a command that has to exit with this code, and returns its message.
fn refusal(exit_code: Int, arguments: Str, input: Str = "") -> Text {
  outcome = run_command(arguments, input: input)
  expect outcome.exit_code == exit_code
  outcome.stderr.trim_end()
}

const header = "time,intake,salinity_mg_per_l,peak_mg_per_l,age_hours"

// The lines of standard output, without the date if it's 1 April 2027, and standard error without
// its last newline.
data Outcome { exit_code: Int = 0, stdout: List<Text> = [], stderr: Text }

// A line of the schedule that begins with just a time of day is on 1 April 2027.
fn run_season(network_text: Str, lines: [Str], options: Str = "") -> Outcome {
  date = "2027-04-01T"
  dated = lines.map(line => if line.get(2) == ':' { "{date}{line}\n" } else { "{line}\n" })
  var ended = CommandResult {}
  with_tool(() => {
    write_file("network", network_text)
    write_file("schedule", dated.join(""))
    ended = run_command("network schedule {options}")
  })

  Outcome {
    exit_code: ended.exit_code,
    stdout: ended.stdout.lines().map(line => line.trim_prefix(date)),
    stderr: ended.stderr.strip_suffix("\n") else panic("every run ends with a whole line"),
  }
}

// The summary of a run that has to have succeeded, without its two accounts.
fn Outcome.verdicts(self) -> List<Text> {
  expect @exit_code == 0
  summary = @stderr.lines()
  summary[..summary.size - 2].map(line => "{line}")
}

test "the schedule comes from a file or from standard input" with scenarios {
  with_tool(() => {
    expected = CommandResult { stdout: half_day_rows, stderr: one_day_summary }
    expect run_command("net day --every 12h") == expected
    expect run_command("net - --every 12h", input: one_day.replace("\n", "\r\n")) == expected
  })
}

test "the options set the step and the size of the rings" with scenarios {
  with_tool(() => {
    // One parcel is a stirred tank, and each step of an hour replaces a third of it.
    expect run_command("net day --parcels 1 --step 1h").stdout.lines()[3]
      == "2027-04-01T02:00:00Z,farm,3066.7,3066.7,1.7"
  })
}

test "a mistake in an input exits with 1, and says where it is" with scenarios {
  with_tool(() => {
    expect refusal(1, "typo day") == "parcels: typo:3: expected junction NAME"
    expect refusal(1, "empty day") == "parcels: empty: the network has no canals"
    expect refusal(1, "net -", "\n2027-04-01 pump cut 1") == "parcels: -:2: 'cut' isn't a pump"
    expect refusal(1, "net empty")
      == "parcels: empty: the last line has to be a time and the word 'end'"
    expect refusal(1, "net -", one_day.replace("100", "2000000"))
      == "parcels: -: at 2027-04-01T00:00:00Z, the flow would empty 'cut' in less than a second"
  })
}

test "a mistake in a rule says where it is" with scenarios {
  expect run_season(one_canal + "rule stop end 400 401 0 farm 0\n", one_day.lines()) == Outcome {
    exit_code: 1,
    stderr: "parcels: network:5: 'stop' has a LOW that's above its HIGH",
  }
}

test "a name that's too long says where it is" with scenarios {
  network_text = """
    water river 100
    junction j
    canal {"c".repeat(200)} river j 60 100
    intake {"f".repeat(201)} j
    """
  expect run_season(network_text, ["2027-04-01 end"])
    == Outcome { exit_code: 1, stderr: "parcels: network:4: a name can't be longer than 200 bytes" }
}

const too_long = "the line is longer than 10,000 bytes"

test "a line may have 10,000 bytes, and no more" with scenarios {
  network_text = "{"#".repeat(10_000)}\n{"#".repeat(10_001)}\n{one_canal}"
  expect run_season(network_text, one_day.lines())
    == Outcome { exit_code: 1, stderr: "parcels: network:2: {too_long}" }
}

// A comment of two-byte letters brings a line up to this many bytes.
fn padded(line: Str, size: Int) -> Text {
  room = size - line.size - 1
  "{line}#{"é".repeat(room / 2)}{"e".repeat(room % 2)}"
}

test "the limit is the same for any line of any input, however it ends" with scenarios {
  (arguments, name, text) =
    each(("long day", "long", one_canal), ("net long", "long", one_day), ("net -", "-", one_day))
  var lines = text.lines().map(line => "{line}")
  at = each(0, lines.size - 1)
  size = each(10_000, 10_001, 20_000)
  lines[at] = padded(lines[at], size)
  ending = each("\n", "\r\n")
  byte_order_mark = each("", "\u{feff}")
  input = byte_order_mark + lines.join(ending) + each("", ending)
  with_tool(() => {
    write_file("long", input)
    if size <= 10_000 {
      expect run_command("{arguments} --every 12h", input: input)
        == CommandResult { stdout: half_day_rows, stderr: one_day_summary }
    } else {
      expect refusal(1, arguments, input) == "parcels: {name}:{at + 1}: {too_long}"
    }
  })
}

test "a missing file or a wrong option exits with 2" with scenarios {
  with_tool(() => {
    expect refusal(2, "net x") == "parcels: \"x\": no such file or folder"
    expect refusal(2, "net day --step 1.5s").contains("a whole number of seconds")
    expect refusal(2, "net day --every 0s").contains("a whole number of seconds")
    expect refusal(2, "net day --parcels 0").contains("--parcels")
  })
}

test "a reader that goes away ends the tool with 141" with scenarios {
  with_tool(() => {
    process = start_command("net day")
    process.close_output()
    expect process.wait_for_exit(1m) == 141
  })
}

const farm_at_sea_lock = """
  water river 150
  water sea 30000
  junction j
  pump lock sea j 5000 30000
  intake farm j 500

  """

test "a farm that starts late beside a shut lock is warned when the salt arrives" with scenarios {
  lines = ["00:00:00Z water river 900", "00:00:01Z intake farm 1000", "03:00:00Z end"]
  outcome = run_season(farm_at_sea_lock + "canal ditch river j 7200 150 1", lines)
  expect outcome.verdicts()
    == ["farm: first over 500 mg/L at 2027-04-01T02:00:00Z, 1.0 hours in all, peak 900.0 mg/L"]
  expect outcome.stdout == [
    header,
    "00:00:00Z,farm,150.0,150.0,0.0",
    "01:00:00Z,farm,150.0,150.0,1.0",
    "02:00:00Z,farm,150.0,150.0,2.0",
    "03:00:00Z,farm,900.0,900.0,2.0",
  ]
}

test "a junction with only pumps shows their mix until water flows, and no longer" with scenarios {
  outcome = run_season(farm_at_sea_lock + "pump inlet river j 7200 150", [
    "00:00:00Z pump lock 0",
    "01:30:00Z pump inlet 1000",
    "01:30:00Z intake farm 1000",
    "03:00:00Z end",
  ])
  expect outcome.verdicts() == ["farm: never over 500 mg/L, peak 150.0 mg/L"]
  expect outcome.stdout == [
    header,
    "00:00:00Z,farm,15075.0,15075.0,0.0",
    "01:00:00Z,farm,15075.0,15075.0,1.0",
    "02:00:00Z,farm,150.0,150.0,2.0",
    "03:00:00Z,farm,150.0,150.0,3.0",
  ]
}

test "if no water ever flows, the summary gives the mix of the free canals" with scenarios {
  canals = "canal east river j 7200 900 1\ncanal west j river 100 600 1"
  outcome = run_season(farm_at_sea_lock + canals, ["00:00:00Z intake farm 0", "02:00:00Z end"])
  expect outcome.verdicts() == ["farm: no water flowed, standing at 750.0 mg/L"]
  expect outcome.stdout == [
    header,
    "00:00:00Z,farm,750.0,750.0,0.0",
    "01:00:00Z,farm,750.0,750.0,1.0",
    "02:00:00Z,farm,750.0,750.0,2.0",
  ]
}

// An hour of water at 600 mg/L goes into a ditch that takes four hours to pass through.
const brackish_river = """
  water river 600
  junction j
  canal ditch river j 14400 150 1

  """

const pulse: [Str] = [
  "00:00:00Z intake farm 1000",
  "01:00:00Z water river 300",
  "02:00:00Z water river 100",
]

fn run_pulse(parcels: Int) -> Outcome {
  lines = pulse + ["07:00:00Z end"]
  run_season(brackish_river + "intake farm j 500", lines, "--step 1h --parcels {parcels}")
}

const rows_of_merged_pulse: List<Text> = [
  header,
  "00:00:00Z,farm,150.0,150.0,0.0",
  "01:00:00Z,farm,150.0,150.0,1.0",
  "02:00:00Z,farm,150.0,150.0,2.0",
  "03:00:00Z,farm,150.0,150.0,3.0",
  "04:00:00Z,farm,350.0,350.0,3.0",
  "05:00:00Z,farm,350.0,350.0,4.0",
  "06:00:00Z,farm,350.0,350.0,5.0",
  "07:00:00Z,farm,100.0,100.0,3.0",
]

test "the summary says when a pulse may have been merged away" with scenarios {
  outcome = run_pulse(2)
  expect outcome.stdout == rows_of_merged_pulse
  expect outcome.verdicts() == [
    "farm: never over 500 mg/L, peak 350.0 mg/L"
      + ", but merging may hide a warning from 2027-04-01T03:00:00Z",
  ]
}

test "with room for every parcel, the pulse arrives and nothing is added" with scenarios {
  outcome = run_pulse(4)
  expect outcome.stdout == [
    header,
    "00:00:00Z,farm,150.0,150.0,0.0",
    "01:00:00Z,farm,150.0,150.0,1.0",
    "02:00:00Z,farm,150.0,150.0,2.0",
    "03:00:00Z,farm,150.0,150.0,3.0",
    "04:00:00Z,farm,150.0,150.0,4.0",
    "05:00:00Z,farm,600.0,600.0,4.0",
    "06:00:00Z,farm,300.0,300.0,4.0",
    "07:00:00Z,farm,100.0,100.0,4.0",
  ]
  expect outcome.verdicts()
    == ["farm: first over 500 mg/L at 2027-04-01T04:00:00Z, 1.0 hours in all, peak 600.0 mg/L"]
}

test "a later warning doesn't cover for one that was merged away" with scenarios {
  backward = brackish_river.replace("river j", "j river") + "intake farm j 500"
  lines = pulse + ["06:00:00Z water river 2000", "11:00:00Z end"]
  outcome = run_season(backward, lines, "--step 1h --parcels 2")
  expect outcome.stdout[..9] == rows_of_merged_pulse
  expect outcome.stdout[9..] == [
    "08:00:00Z,farm,100.0,100.0,3.3",
    "09:00:00Z,farm,100.0,100.0,4.3",
    "10:00:00Z,farm,100.0,100.0,5.3",
    "11:00:00Z,farm,2000.0,2000.0,3.0",
  ]
  expect outcome.verdicts() == [
    "farm: first over 500 mg/L at 2027-04-01T10:00:00Z, 1.0 hours in all, peak 2000.0 mg/L"
      + ", but merging may hide a warning from 2027-04-01T03:00:00Z",
  ]
}

test "an earlier warning doesn't cover for one that was merged away" with scenarios {
  network_text = "water river 100\njunction j\ncanal c river j 1080 100 1\nintake farm j 500"
  lines = [
    "00:00:00Z intake farm 100",
    "00:00:00Z water river 2000",
    "03:00:00Z water river 100",
    "06:00:00Z water river 600",
    "07:00:00Z water river 0",
    "10:00:00Z end",
  ]
  merged = run_season(network_text, lines, "--step 1h --parcels 2")
  expect merged.stdout[10..] == ["09:00:00Z,farm,350.0,350.0,2.9", "10:00:00Z,farm,350.0,350.0,3.9"]
  expect merged.verdicts() == [
    "farm: first over 500 mg/L at 2027-04-01T03:00:00Z, 3.0 hours in all, peak 2000.0 mg/L"
      + ", but merging may hide a warning from 2027-04-01T08:00:00Z",
  ]

  roomy = run_season(network_text, lines, "--step 1h --parcels 4")
  expect roomy.stdout[10..] == ["09:00:00Z,farm,100.0,100.0,3.0", "10:00:00Z,farm,600.0,600.0,3.0"]
  expect roomy.verdicts()
    == ["farm: first over 500 mg/L at 2027-04-01T03:00:00Z, 4.0 hours in all, peak 2000.0 mg/L"]
}

// Equal parts of 600 and 150 mg/L make 375.
test "a junction dilutes the worst salinity, and passes it on" with scenarios {
  network_text = brackish_river + """
    water lake 150
    junction k
    canal feed lake j 3600 150 1
    canal tail j k 7200 150 1
    intake bulbs k 370
    intake grass k 380
    """
  lines = [
    "00:00:00Z intake bulbs 1000",
    "00:00:00Z intake grass 1000",
    "01:00:00Z water river 300",
    "02:00:00Z water river 100",
    "06:00:00Z end",
  ]
  outcome = run_season(network_text, lines, "--step 1h --parcels 2")
  rows = [
    "00:00:00Z,bulbs,150.0,150.0,0.0",
    "01:00:00Z,bulbs,150.0,150.0,1.0",
    "02:00:00Z,bulbs,150.0,150.0,2.0",
    "03:00:00Z,bulbs,150.0,150.0,2.5",
    "04:00:00Z,bulbs,150.0,150.0,3.0",
    "05:00:00Z,bulbs,250.0,250.0,3.0",
    "06:00:00Z,bulbs,250.0,250.0,3.5",
  ]
  expect outcome.stdout[1..] == rows.flat_map(row => ["{row}", row.replace("bulbs", "grass")])
  expect outcome.verdicts() == [
    "bulbs: never over 370 mg/L, peak 250.0 mg/L"
      + ", but merging may hide a warning from 2027-04-01T04:00:00Z",
    "grass: never over 380 mg/L, peak 250.0 mg/L",
  ]
}

test "a refused flow names the rules that are on" with scenarios {
  network_text = """
    water river 100
    junction j
    pump inlet river j 60 100
    intake farm j 500
    rule shut river 1000 900 0 inlet 0
    rule ration river 400 300 0 inlet 50 farm 50
    """
  lines = [
    "00:00:00Z pump inlet 100",
    "00:00:00Z intake farm 100",
    "00:20:00Z water river 450",
    "00:40:00Z intake farm 70",
    "01:10:00Z water river 2000",
    "02:00:00Z end",
  ]
  expect run_season(network_text, lines, "--every 20m") == Outcome {
    exit_code: 1,
    stdout: [
      header,
      "00:00:00Z,farm,100.0,100.0,0.0",
      "00:20:00Z,farm,100.0,100.0,0.2",
      "00:40:00Z,farm,100.0,100.0,0.3",
      "01:00:00Z,farm,450.0,450.0,0.3",
    ],
    stderr: "parcels: schedule: at 2027-04-01T01:10:00Z, the area around 'j' would lose 50 L/s, "
      + "and no free canal joins it to open water (rules on: shut, ration)",
  }
}

const guarded_inlet = """
  water river 200
  water lake 300
  junction j
  pump inlet river j 60 200
  canal ring lake j 60 300 1
  intake farm j 500
  rule shut river 400 250 0 inlet 0
  """

const salty_hour: [Str] = [
  "00:00:00Z intake farm 100",
  "00:00:00Z pump inlet 100",
  "00:20:00Z water river 400",
  "00:30:00Z water river 900",
  "00:47:00Z pump inlet 50",
  "01:00:00Z water river 251",
  "01:30:00Z water river 250",
  "02:00:00Z water river 900",
  "02:00:00Z end",
]

const salty_hour_summary = """
  farm: never over 500 mg/L, peak 350.0 mg/L
  shut: first on at 2027-04-01T00:30:00Z, 1.0 hours in all, starts 1
  inlet: moved 270000 L, scheduled 501000 L
  water (L): 120000 at start + 720000 in - 0 out - 720000 drawn = 120000 at end
  salt (mg): 30000000 at start + 205500000 in - 0 out - 202500000 drawn = 33000000 at end
  """

test "a rule shuts an inlet, which reopens at the schedule's latest rate" with scenarios {
  expect run_season(guarded_inlet, salty_hour, "--every 40m") == Outcome {
    stdout: [
      header,
      "00:00:00Z,farm,300.0,300.0,0.0",
      "00:40:00Z,farm,300.0,300.0,0.7",
      "01:20:00Z,farm,300.0,300.0,0.2",
      "02:00:00Z,farm,275.0,350.0,0.3",
    ],
    stderr: salty_hour_summary,
  }
}

test "a rule waits for water to flow, and standing water then holds it on" with scenarios {
  network_text = """
    water river 100
    junction j
    junction k
    canal c river j 30 900 1
    canal d river k 30 900 1
    intake farm j 500
    rule stop j 500 400 0 farm 0
    rule idle k 500 400 0 farm 7
    """
  lines = ["00:00:00Z water river 100", "00:25:00Z intake farm 100", "01:30:00Z end"]
  expect run_season(network_text, lines, "--every 30m") == Outcome {
    stdout: [
      header,
      "00:00:00Z,farm,900.0,900.0,0.0",
      "00:30:00Z,farm,900.0,900.0,0.5",
      "01:00:00Z,farm,900.0,900.0,1.0",
      "01:30:00Z,farm,900.0,900.0,1.5",
    ],
    stderr: """
      farm: first over 500 mg/L at 2027-04-01T00:25:00Z, 1.1 hours in all, peak 900.0 mg/L
      stop: first on at 2027-04-01T00:30:00Z, 1.0 hours in all, starts 1
      idle: never on
      farm: moved 30000 L, scheduled 390000 L
      water (L): 60000 at start + 30000 in - 0 out - 30000 drawn = 60000 at end
      salt (mg): 54000000 at start + 3000000 in - 0 out - 27000000 drawn = 30000000 at end
      """,
  }
}

test "the summary says when merging may have moved a switch, either way" with scenarios {
  network_text = """
    water river 2100
    junction j
    canal c river j 120 100 1
    intake farm j 3000
    rule ration j 500 400 0 farm 50
    rule stop j 2000 400 0 farm 0
    """
  lines = ["00:00:00Z intake farm 100", "00:40:00Z end"]
  expect run_season(network_text, lines, "--every 20m --parcels 1") == Outcome {
    stdout: [
      header,
      "00:00:00Z,farm,100.0,100.0,0.0",
      "00:20:00Z,farm,1115.6,1115.6,0.3",
      "00:40:00Z,farm,1523.0,1523.0,0.4",
    ],
    stderr: """
      farm: never over 3000 mg/L, peak 1523.0 mg/L
      ration: first on at 2027-04-01T00:10:00Z, 0.5 hours in all, starts 1, but merging may move a switch from 2027-04-01T00:10:00Z
      stop: never on, but merging may move a switch from 2027-04-01T00:10:00Z
      farm: moved 150000 L, scheduled 240000 L
      water (L): 120000 at start + 150000 in - 0 out - 150000 drawn = 120000 at end
      salt (mg): 12000000 at start + 315000000 in - 0 out - 135587366 drawn = 191412634 at end
      """,
  }
}

test "--as-run prints what was named or changed, and the same summary" with scenarios {
  expect run_season(guarded_inlet, salty_hour, "--every 40m --as-run") == Outcome {
    stdout: [
      "00:00:00Z pump inlet 100",
      "00:00:00Z intake farm 100",
      "00:20:00Z water river 400",
      "00:30:00Z water river 900",
      "00:30:00Z pump inlet 0",
      "00:47:00Z pump inlet 0",
      "01:00:00Z water river 251",
      "01:30:00Z water river 250",
      "01:30:00Z pump inlet 50",
      "02:00:00Z end",
    ],
    stderr: salty_hour_summary,
  }
}

test "a rule's wait cuts no step short" with scenarios {
  network_text = """
    water sea 3000
    water lake 100
    junction harbour
    junction fields
    pump lock sea harbour 12 100
    pump outfall harbour sea 60 100
    canal dune harbour fields 30 100 1
    canal ring lake fields 60 100 1
    intake farm fields 500
    rule flush harbour 1000 500 28 outfall 100
    """
  lines = ["00:00:00Z pump lock 10", "00:00:00Z intake farm 20", "02:05:00Z end"]
  expect run_season(network_text, lines, "--every 30m --as-run") == Outcome {
    stdout: [
      "00:00:00Z pump lock 10",
      "00:00:00Z intake farm 20",
      "00:25:00Z pump outfall 100",
      "00:55:00Z pump outfall 0",
      "01:00:00Z pump outfall 100",
      "01:30:00Z pump outfall 0",
      "01:35:00Z pump outfall 100",
      "02:05:00Z end",
    ],
    stderr: """
      farm: never over 500 mg/L, peak 100.0 mg/L
      flush: first on at 2027-04-01T00:25:00Z, 1.5 hours in all, starts 3
      outfall: moved 540000 L, scheduled 0 L
      water (L): 162000 at start + 690000 in - 540000 out - 150000 drawn = 162000 at end
      salt (mg): 16200000 at start + 286500000 in - 219300000 out - 15000000 drawn = 68400000 at end
      """,
  }
}

test "the first rule that's on wins, and pumps are listed before intakes" with scenarios {
  network_text = """
    water river 600
    water lake 100
    junction j
    pump inlet river j 60 100
    canal ring lake j 90 100 1
    intake farm j 500
    rule reverse river 1000 1000 0 inlet -40
    rule ration river 500 500 0 farm 30 inlet 10
    """
  lines = [
    "00:00:00Z intake farm 100",
    "00:12:00Z water river 2000",
    "00:30:00Z water river 600",
    "00:42:00Z water river 5000",
    "00:42:00Z water river 100",
    "01:00:00Z end",
  ]
  expect run_season(network_text, lines, "--every 30m --as-run") == Outcome {
    stdout: [
      "00:00:00Z pump inlet 10",
      "00:00:00Z intake farm 30",
      "00:12:00Z water river 2000",
      "00:12:00Z pump inlet -40",
      "00:30:00Z water river 600",
      "00:30:00Z pump inlet 10",
      "00:42:00Z water river 100",
      "00:42:00Z pump inlet 0",
      "00:42:00Z intake farm 100",
      "01:00:00Z end",
    ],
    stderr: """
      farm: never over 500 mg/L, peak 100.0 mg/L
      reverse: first on at 2027-04-01T00:12:00Z, 0.3 hours in all, starts 1
      ration: first on at 2027-04-01T00:00:00Z, 0.7 hours in all, starts 1
      inlet: moved 57600 L, scheduled 0 L
      farm: moved 183600 L, scheduled 360000 L
      water (L): 150000 at start + 226800 in - 43200 out - 183600 drawn = 150000 at end
      salt (mg): 15000000 at start + 29880000 in - 7920000 out - 18360000 drawn = 18600000 at end
      """,
  }
}

const salty_inlet = """
  water river 900
  water lake 300
  junction j
  pump inlet river j 60 200
  canal ring lake j 60 300 1
  intake farm j 500

  """

const shut_rule = "rule shut river 400 250 0 inlet 0"

test "a rule is suspended and resumed at exactly those times" with scenarios {
  lines = [
    "00:00:00Z pump inlet 100",
    "00:00:00Z intake farm 100",
    "00:47:00Z suspend shut",
    "01:13:00Z resume shut",
    "02:00:00Z end",
  ]
  outcome = run_season(salty_inlet + shut_rule, lines, "--every 40m")
  expect outcome == Outcome {
    stdout: [
      header,
      "00:00:00Z,farm,300.0,300.0,0.0",
      "00:40:00Z,farm,300.0,300.0,0.2",
      "01:20:00Z,farm,300.0,900.0,0.6",
      "02:00:00Z,farm,300.0,300.0,0.2",
    ],
    stderr: """
      farm: first over 500 mg/L at 2027-04-01T00:57:00Z, 0.3 hours in all, peak 900.0 mg/L
      shut: first on at 2027-04-01T00:00:00Z, 1.6 hours in all, starts 2, suspended 0.4 hours
      inlet: moved 156000 L, scheduled 720000 L
      water (L): 120000 at start + 720000 in - 0 out - 720000 drawn = 120000 at end
      salt (mg): 30000000 at start + 309600000 in - 0 out - 267600000 drawn = 72000000 at end
      """,
  }

  expect run_season(salty_inlet + shut_rule, lines, "--every 40m --as-run") == Outcome {
    stdout: [
      "00:00:00Z pump inlet 0",
      "00:00:00Z intake farm 100",
      "00:47:00Z pump inlet 100",
      "01:13:00Z pump inlet 0",
      "02:00:00Z end",
    ],
    stderr: outcome.stderr,
  }
}

test "suspending cuts a wait short, and the next start has a new one" with scenarios {
  rule = "rule shut river 400 250 50 inlet 0"
  lines = [
    "00:00:00Z pump inlet 100",
    "00:00:00Z intake farm 100",
    "00:10:00Z water river 300",
    "00:20:00Z suspend shut",
    "00:40:00Z resume shut",
    "01:00:00Z water river 900",
    "01:10:00Z water river 200",
    "02:20:00Z end",
  ]
  expect run_season(salty_inlet + rule, lines, "--every 20m") == Outcome {
    stdout: [
      header,
      "00:00:00Z,farm,300.0,300.0,0.0",
      "00:20:00Z,farm,300.0,300.0,0.2",
      "00:40:00Z,farm,300.0,300.0,0.2",
      "01:00:00Z,farm,300.0,300.0,0.2",
      "01:20:00Z,farm,300.0,300.0,0.2",
      "01:40:00Z,farm,300.0,300.0,0.2",
      "02:00:00Z,farm,300.0,300.0,1.0",
      "02:20:00Z,farm,200.0,200.0,0.2",
    ],
    stderr: """
      farm: never over 500 mg/L, peak 300.0 mg/L
      shut: first on at 2027-04-01T00:00:00Z, 1.2 hours in all, starts 2, suspended 0.3 hours
      inlet: moved 420000 L, scheduled 840000 L
      water (L): 120000 at start + 840000 in - 0 out - 840000 drawn = 120000 at end
      salt (mg): 30000000 at start + 234000000 in - 0 out - 234000000 drawn = 30000000 at end
      """,
  }
}

test "a suspended rule's target follows the next rule, or else the schedule" with scenarios {
  rules = """
    rule shut river 800 700 0 inlet 0
    rule ration river 400 300 0 inlet 20
    """
  lines = [
    "00:00:00Z pump inlet 100",
    "00:00:00Z intake farm 100",
    "00:12:00Z suspend shut",
    "00:24:00Z pump inlet 80",
    "00:36:00Z suspend ration",
    "00:48:00Z resume shut",
    "01:00:00Z end",
  ]
  expect run_season(salty_inlet + rules, lines, "--every 30m --as-run") == Outcome {
    stdout: [
      "00:00:00Z pump inlet 0",
      "00:00:00Z intake farm 100",
      "00:12:00Z pump inlet 20",
      "00:24:00Z pump inlet 20",
      "00:36:00Z pump inlet 80",
      "00:48:00Z pump inlet 0",
      "01:00:00Z end",
    ],
    stderr: """
      farm: first over 500 mg/L at 2027-04-01T00:41:00Z, 0.1 hours in all, peak 780.0 mg/L
      shut: first on at 2027-04-01T00:00:00Z, 0.4 hours in all, starts 2, suspended 0.6 hours
      ration: first on at 2027-04-01T00:00:00Z, 0.6 hours in all, starts 1, suspended 0.4 hours
      inlet: moved 86400 L, scheduled 316800 L
      water (L): 120000 at start + 360000 in - 0 out - 360000 drawn = 120000 at end
      salt (mg): 30000000 at start + 159840000 in - 0 out - 117840000 drawn = 72000000 at end
      """,
  }
}

test "only the last order for one rule at one time counts" with scenarios {
  rules = """
    rule idle river 400 250 0 farm 0
    rule shut river 400 250 0 inlet 0
    """
  lines = [
    "00:00:00Z pump inlet 100",
    "00:00:00Z intake farm 100",
    "00:00:00Z suspend idle",
    "00:00:00Z resume shut",
    "00:40:00Z suspend shut",
    "00:40:00Z resume shut",
    "00:40:00Z suspend idle",
    "01:20:00Z resume idle",
    "01:20:00Z suspend idle",
    "02:00:00Z suspend shut",
    "02:00:00Z end",
  ]
  expect run_season(salty_inlet + rules, lines, "--every 40m") == Outcome {
    stdout: [
      header,
      "00:00:00Z,farm,300.0,300.0,0.0",
      "00:40:00Z,farm,300.0,300.0,0.2",
      "01:20:00Z,farm,300.0,300.0,0.2",
      "02:00:00Z,farm,300.0,300.0,0.2",
    ],
    stderr: """
      farm: never over 500 mg/L, peak 300.0 mg/L
      idle: never on, suspended 2.0 hours
      shut: first on at 2027-04-01T00:00:00Z, 2.0 hours in all, starts 1
      inlet: moved 0 L, scheduled 720000 L
      farm: moved 720000 L, scheduled 720000 L
      water (L): 120000 at start + 720000 in - 0 out - 720000 drawn = 120000 at end
      salt (mg): 30000000 at start + 216000000 in - 0 out - 216000000 drawn = 30000000 at end
      """,
  }
}

test "merging can't move a switch while it's suspended" with scenarios {
  network_text = """
    water river 2110
    junction j
    canal c river j 120 100 1
    intake farm j 3000
    rule stop j 2000 400 0 farm 0
    """
  lines = [
    "00:00:00Z intake farm 100",
    "00:00:00Z suspend stop",
    "00:20:00Z resume stop",
    "00:40:00Z end",
  ]
  expect run_season(network_text, lines, "--every 20m --parcels 1") == Outcome {
    stdout: [
      header,
      "00:00:00Z,farm,100.0,100.0,0.0",
      "00:20:00Z,farm,1262.0,1262.0,0.2",
      "00:40:00Z,farm,1841.7,1841.7,0.3",
    ],
    stderr: """
      farm: never over 3000 mg/L, peak 1841.7 mg/L
      stop: never on, suspended 0.3 hours, but merging may move a switch from 2027-04-01T00:20:00Z
      farm: moved 240000 L, scheduled 240000 L
      water (L): 120000 at start + 240000 in - 0 out - 240000 drawn = 120000 at end
      salt (mg): 12000000 at start + 506400000 in - 0 out - 289347234 drawn = 229052766 at end
      """,
  }
}

test "suspending something else says where the mistake is" with scenarios {
  expect run_season(
    salty_inlet + shut_rule,
    ["2027-04-01 suspend inlet", "2027-04-02 end"],
    "--as-run",
  ) == Outcome { exit_code: 1, stderr: "parcels: schedule:1: 'inlet' isn't a rule" }
}

const two_rules = salty_inlet + shut_rule + "\nrule ration river 800 700 0 farm 50"

test "orders may follow the end, and change nothing there" with scenarios {
  lines = [
    "00:00:00Z pump inlet 100",
    "00:00:00Z intake farm 100",
    "01:00:00Z suspend shut",
    "02:00:00Z end",
    "02:00:00Z resume shut",
    "2027-05-01T00:00:00Z suspend ration",
  ]
  expect run_season(two_rules, lines) == Outcome {
    stdout: [
      header,
      "00:00:00Z,farm,300.0,300.0,0.0",
      "01:00:00Z,farm,300.0,300.0,0.3",
      "02:00:00Z,farm,900.0,900.0,0.2",
    ],
    stderr: """
      farm: first over 500 mg/L at 2027-04-01T01:10:00Z, 0.8 hours in all, peak 900.0 mg/L
      shut: first on at 2027-04-01T00:00:00Z, 1.0 hours in all, starts 1, suspended 1.0 hours
      ration: first on at 2027-04-01T00:00:00Z, 2.0 hours in all, starts 1
      inlet: moved 360000 L, scheduled 720000 L
      farm: moved 360000 L, scheduled 720000 L
      water (L): 120000 at start + 540000 in - 180000 out - 360000 drawn = 120000 at end
      salt (mg): 30000000 at start + 378000000 in - 105000000 out - 195000000 drawn = 108000000 at end
      """,
  }
}

test "no other line may follow the end" with scenarios {
  lines = [
    "00:00:00Z pump inlet 100",
    "00:00:00Z intake farm 100",
    "01:00:00Z end",
    "01:00:00Z resume shut",
    each(
      "02:00:00Z pump inlet 0",
      "01:00:00Z intake farm 0",
      "00:00:00Z water river 0",
      "02:00:00Z end",
    ),
  ]
  expect run_season(two_rules, lines, "--as-run") == Outcome {
    exit_code: 1,
    stdout: ["00:00:00Z pump inlet 0", "00:00:00Z intake farm 50", "01:00:00Z end"],
    stderr: "parcels: schedule:5: only suspend and resume may follow the end of the season",
  }
}

test "orders before the season only decide which rules begin suspended" with scenarios {
  lines: List<Str> = [
    "2027-03-01T00:00:00Z suspend shut",
    "2027-03-12T00:00:00Z suspend ration",
    "2027-03-31T23:53:00Z resume ration",
    "00:00:00Z pump inlet 100",
    "00:00:00Z intake farm 100",
    "00:30:00Z resume shut",
    "02:00:00Z end",
  ]
  outcome = run_season(two_rules, lines)
  expect outcome == Outcome {
    stdout: [
      header,
      "00:00:00Z,farm,300.0,300.0,0.0",
      "01:00:00Z,farm,300.0,900.0,0.3",
      "02:00:00Z,farm,300.0,300.0,0.3",
    ],
    stderr: """
      farm: first over 500 mg/L at 2027-04-01T00:10:00Z, 0.7 hours in all, peak 900.0 mg/L
      shut: first on at 2027-04-01T00:30:00Z, 1.5 hours in all, starts 1, suspended 0.5 hours
      ration: first on at 2027-04-01T00:00:00Z, 2.0 hours in all, starts 1
      inlet: moved 180000 L, scheduled 720000 L
      farm: moved 360000 L, scheduled 720000 L
      water (L): 120000 at start + 450000 in - 90000 out - 360000 drawn = 120000 at end
      salt (mg): 30000000 at start + 243000000 in - 24000000 out - 177000000 drawn = 72000000 at end
      """,
  }

  expect run_season(two_rules, lines + ["05:00:00Z suspend shut"], "--as-run") == Outcome {
    stdout: [
      "00:00:00Z pump inlet 100",
      "00:00:00Z intake farm 50",
      "00:30:00Z pump inlet 0",
      "02:00:00Z end",
    ],
    stderr: outcome.stderr,
  }
}

const small_pumps = """
  water river 100
  water sea 900
  junction j
  canal main river j 3600 100 1
  pump edge j sea 30 100
  pump lock sea j 30 100
  pump sluice j sea 10 100
  intake farm j 500
  """

test "a stretch that makes the steps short is named once, in declared order" with scenarios {
  lines = [
    "00:00:00Z pump edge 1000",
    "00:10:00Z pump sluice 6000",
    "00:10:00Z pump lock -1001",
    "00:20:00Z pump sluice 0",
    "00:30:00Z pump sluice 5000",
    "00:40:00Z pump edge 2000",
    "01:00:00Z end",
  ]
  expect run_season(small_pumps, lines, "--as-run") == Outcome {
    stdout: [
      "00:00:00Z pump edge 1000",
      "00:10:00Z pump lock -1001",
      "00:10:00Z pump sluice 6000",
      "00:20:00Z pump sluice 0",
      "00:30:00Z pump sluice 5000",
      "00:40:00Z pump edge 2000",
      "01:00:00Z end",
    ],
    stderr: """
      parcels: at 2027-04-01T00:10:00Z, 'lock' limits steps to 29 s, which slows the run
      parcels: at 2027-04-01T00:10:00Z, 'sluice' limits steps to 1 s, which slows the run
      parcels: at 2027-04-01T00:40:00Z, 'edge' limits steps to 15 s, which slows the run
      farm: never over 500 mg/L, peak 100.0 mg/L
      water (L): 3670000 at start + 20403000 in - 20403000 out - 0 drawn = 3670000 at end
      salt (mg): 367000000 at start + 2040300000 in - 2040300000 out - 0 drawn = 367000000 at end
      """,
  }
}

test "a stretch is only named if it's under a tenth of the time between rows too" with scenarios {
  lines = [
    "00:00:00Z pump lock -5000",
    "00:00:00Z pump sluice 2000",
    "00:01:00Z pump lock -6000",
    "00:02:00Z end",
  ]
  expect run_season(small_pumps, lines, "--every 1m") == Outcome {
    stdout: [
      header,
      "00:00:00Z,farm,100.0,100.0,0.0",
      "00:01:00Z,farm,100.0,100.0,0.0",
      "00:02:00Z,farm,100.0,100.0,0.0",
    ],
    stderr: """
      parcels: at 2027-04-01T00:00:00Z, 'sluice' limits steps to 5 s, which slows the run
      parcels: at 2027-04-01T00:01:00Z, 'lock' limits steps to 5 s, which slows the run
      farm: never over 500 mg/L, peak 100.0 mg/L
      water (L): 3670000 at start + 900000 in - 900000 out - 0 drawn = 3670000 at end
      salt (mg): 367000000 at start + 90000000 in - 90000000 out - 0 drawn = 367000000 at end
      """,
  }
}
