// Runs the real main on a simulated machine, to test its inputs, its options and its exit codes.
// The main_*.tests files test what it prints for a season, by way of `run_season`.

import server/scenarios { CommandResult, run_command, start_command, write_file }

pub const header = "time,intake,salinity_mg_per_l,peak_mg_per_l,age_hours"

const one_canal = "water sea 9000\njunction end\ncanal cut sea end 1080 100\nintake farm end\n"
const one_day = "2027-04-01 intake farm 100\n2027-04-02 end\n"

const half_day_rows = """
  time,intake,salinity_mg_per_l,peak_mg_per_l,age_hours
  2027-04-01T00:00:00Z,farm,100.0,100.0,0.0
  2027-04-01T12:00:00Z,farm,9000.0,9000.0,3.0
  2027-04-02T00:00:00Z,farm,9000.0,9000.0,3.0

  """

const one_day_summary = """
  farm: first over 500 mg/L at 2027-04-01T03:00:00Z, 21.0 hours in all, peak 9000.0 mg/L
  water (L): 1080000 at start + 8640000 in - 0 out - 8640000 drawn = 1080000 at end
  salt (mg): 108000000 at start + 77760000000 in - 0 out - 68148000000 drawn = 9720000000 at end

  """

const too_long = "the line is longer than 10,000 bytes"

// The lines of standard output, without the date if it's 1 April 2027, and standard error without
// its last newline.
pub data Outcome { exit_code: Int = 0, stdout: List<Text> = [], stderr: Text }

fn with_tool(scene: fn()) {
  files = [
    ("net", one_canal),
    ("day", one_day),
    ("typo", "water sea 1\n\njunction\n"),
    ("empty", ""),
  ]
  scenarios.run(main, autostart: false, files: files.map(x => (x.0, x.1.bytes)), scene)
}

// Runs a command that has to exit with this code, and returns its message.
fn refusal(exit_code: Int, arguments: Str, input: Str = "") -> Text {
  outcome = run_command(arguments, input: input)
  expect outcome.exit_code == exit_code
  outcome.stderr.trim_end()
}

// A line of the schedule that begins with just a time of day is on 1 April 2027.
pub fn run_season(network_text: Str, lines: [Str], options: Str = "") -> Outcome {
  date = "2027-04-01T"
  dated = lines.map(line => if line.get(2) == ':' { "{date}{line}\n" } else { "{line}\n" })
  var ended = CommandResult {}
  with_tool(() => {
    write_file("network", network_text)
    write_file("schedule", dated.join(""))
    ended = run_command("network schedule {options}")
  })

  Outcome {
    exit_code: ended.exit_code,
    stdout: ended.stdout.lines().map(line => line.trim_prefix(date)),
    stderr: ended.stderr.strip_suffix("\n") else panic("every run ends with a whole line"),
  }
}

// The summary of a run that has to have succeeded, without its two accounts.
pub fn Outcome.verdicts(self) -> List<Text> {
  expect @exit_code == 0
  summary = @stderr.lines()
  summary[..summary.size - 2].map(line => "{line}")
}

// A comment of two-byte letters brings a line up to this many bytes.
fn padded(line: Str, size: Int) -> Text {
  room = size - line.size - 1
  "{line}#{"é".repeat(room / 2)}{"e".repeat(room % 2)}"
}

test "the schedule comes from a file or from standard input" with scenarios {
  with_tool(() => {
    expected = CommandResult { stdout: half_day_rows, stderr: one_day_summary }
    expect run_command("net day --every 12h") == expected
    expect run_command("net - --every 12h", input: one_day.replace("\n", "\r\n")) == expected
  })
}

test "inputs may have a byte-order mark, CR LF, comments and time offsets" with scenarios {
  network_lines = [
    "water river 100",
    "",
    "junction j  # the weir",
    "canal cut river j 360 100",
    "intake farm j",
  ]
  lines = [
    "# Summer time is two hours ahead.",
    "2027-04-01 intake farm 100",
    "2027-04-01T02:30:00+02:00 water river 500",
    "2027-03-31T22:00:00-03:00 water river 501",
    "2027-04-01T04:30:00+02:00 end",
  ]
  with_tool(() => {
    write_file("network", "\u{feff}" + network_lines.join("\r\n") + "\r\n")
    expect run_command("network -", input: "\u{feff}" + lines.join("\r\n")) == CommandResult {
      stdout: """
        time,intake,salinity_mg_per_l,peak_mg_per_l,age_hours
        2027-04-01T00:00:00Z,farm,100.0,100.0,0.0
        2027-04-01T01:00:00Z,farm,100.0,100.0,1.0
        2027-04-01T02:00:00Z,farm,500.0,500.0,1.0
        2027-04-01T02:30:00Z,farm,501.0,501.0,1.0

        """,
      stderr: """
        farm: first over 500 mg/L at 2027-04-01T02:00:00Z, 0.5 hours in all, peak 501.0 mg/L
        water (L): 360000 at start + 900000 in - 0 out - 900000 drawn = 360000 at end
        salt (mg): 36000000 at start + 378540000 in - 0 out - 234180000 drawn = 180360000 at end

        """,
    }
  })
}

test "the options set the step and the size of the rings" with scenarios {
  with_tool(() => {
    // One parcel is a stirred tank, and each step of an hour replaces a third of it.
    expect run_command("net day --parcels 1 --step 1h").stdout.lines()[3]
      == "2027-04-01T02:00:00Z,farm,3066.7,3066.7,1.7"
  })
}

test "a mistake in an input exits with 1, and says where it is" with scenarios {
  with_tool(() => {
    expect refusal(1, "typo day") == "parcels: typo:3: expected junction NAME"
    expect refusal(1, "empty day") == "parcels: empty: the network has no canals"
    expect refusal(1, "net -", "\n2027-04-01 pump cut 1") == "parcels: -:2: 'cut' isn't a pump"
    expect refusal(1, "net empty")
      == "parcels: empty: the last line has to be a time and the word 'end'"
    expect refusal(1, "net -", one_day.replace("100", "2000000"))
      == "parcels: -: at 2027-04-01T00:00:00Z, the flow would empty 'cut' in less than a second"
  })
}

test "a mistake in a rule says where it is" with scenarios {
  expect run_season(one_canal + "rule stop end 400 401 0 farm 0\n", one_day.lines()) == Outcome {
    exit_code: 1,
    stderr: "parcels: network:5: 'stop' has a LOW that's above its HIGH",
  }
}

test "a name that's too long says where it is" with scenarios {
  network_text = """
    water river 100
    junction j
    canal {"c".repeat(200)} river j 60 100
    intake {"f".repeat(201)} j
    """
  expect run_season(network_text, ["2027-04-01 end"])
    == Outcome { exit_code: 1, stderr: "parcels: network:4: a name can't be longer than 200 bytes" }
}

test "a line may have 10,000 bytes, and no more" with scenarios {
  network_text = "{"#".repeat(10_000)}\n{"#".repeat(10_001)}\n{one_canal}"
  expect run_season(network_text, one_day.lines())
    == Outcome { exit_code: 1, stderr: "parcels: network:2: {too_long}" }
}

test "the limit is the same for any line of any input, however it ends" with scenarios {
  (arguments, name, text) =
    each(("long day", "long", one_canal), ("net long", "long", one_day), ("net -", "-", one_day))
  var lines = text.lines().map(line => "{line}")
  at = each(0, lines.size - 1)
  size = each(10_000, 10_001, 20_000)
  lines[at] = padded(lines[at], size)
  ending = each("\n", "\r\n")
  byte_order_mark = each("", "\u{feff}")
  input = byte_order_mark + lines.join(ending) + each("", ending)
  with_tool(() => {
    write_file("long", input)
    if size <= 10_000 {
      expect run_command("{arguments} --every 12h", input: input)
        == CommandResult { stdout: half_day_rows, stderr: one_day_summary }
    } else {
      expect refusal(1, arguments, input) == "parcels: {name}:{at + 1}: {too_long}"
    }
  })
}

test "a flow that's too fast is refused, after the rows before it" with scenarios {
  network_text = """
    water river 100
    junction j
    canal cut river j 360 100 1
    intake farm j 500
    """
  lines = ["00:00:00Z intake farm 100", "01:30:00Z intake farm 360001", "02:00:00Z end"]
  expect run_season(network_text, lines) == Outcome {
    exit_code: 1,
    stdout: [header, "00:00:00Z,farm,100.0,100.0,0.0", "01:00:00Z,farm,100.0,100.0,1.0"],
    stderr: "parcels: schedule: at 2027-04-01T01:30:00Z, the flow would empty 'cut' in less than a second",
  }
}

test "a schedule with no end is refused, after the rows up to its last line" with scenarios {
  network_text = """
    water river 100
    junction j
    canal cut river j 360 100 1
    intake farm j 500
    """
  lines = ["00:00:00Z intake farm 100", "02:00:00Z water river 900"]
  expect run_season(network_text, lines) == Outcome {
    exit_code: 1,
    stdout: [
      header,
      "00:00:00Z,farm,100.0,100.0,0.0",
      "01:00:00Z,farm,100.0,100.0,1.0",
      "02:00:00Z,farm,100.0,100.0,1.0",
    ],
    stderr: "parcels: schedule: the last line has to be a time and the word 'end'",
  }
}

test "a missing file or a wrong option exits with 2" with scenarios {
  with_tool(() => {
    expect refusal(2, "net x") == "parcels: \"x\": no such file or folder"
    expect refusal(2, "net day --step 1.5s").contains("a whole number of seconds")
    expect refusal(2, "net day --every 0s").contains("a whole number of seconds")
    expect refusal(2, "net day --parcels 0").contains("--parcels")
  })
}

test "a reader that goes away ends the tool with 141" with scenarios {
  with_tool(() => {
    process = start_command("net day")
    process.close_output()
    expect process.wait_for_exit(1m) == 141
  })
}
