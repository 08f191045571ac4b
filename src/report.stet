// Puts a season into words: its rows, its summary, its notices and its refusals of a flow.

import ./flows { Unbalanced }
import ./simulation { Simulation }
import ./switch { Switch }
import ./timeline { Timeline }
import ./waterways { Amount, TooFast }

pub const header = "time,intake,salinity_mg_per_l,peak_mg_per_l,age_hours\n"

// A season as it stands.
pub data Report { simulation: read Simulation, timeline: Timeline }

// A row for each intake.
pub fn Report.rows(self) -> Text {
  time = @timeline.text_at(@simulation.now)
  var rows = ""
  for id, intake in @simulation.network.intakes {
    water = @simulation.waterways.sample(id).water
    salinity = water.salinity()
    peak = @simulation.gauges[id].peak_for_row(water)
    hours = (F64(@simulation.now) - water.entered) / 3600.0
    rows.add("{time},{intake.name},{salinity.to_fixed(1)},{peak.to_fixed(1)},{hours.to_fixed(1)}\n")
  }

  rows
}

// Says when brackish water reached each intake and what the rules did, and accounts for all the
// water and salt.
pub fn Report.summary(self) -> Text {
  if not @simulation.waterways.is_conserved() { panic("water or salt has been made or lost") }
  var lines = List<Text>()
  for id, intake in @simulation.network.intakes { lines.push("{intake.name}: {@verdict(id)}") }
  for id, rule in @simulation.network.rules {
    lines.push("{rule.name}: {@history(@simulation.switches[id])}")
  }

  for meter in @simulation.meters {
    name = @simulation.network.name_of(meter.target)
    lines.push("{name}: moved {meter.moved} L, scheduled {meter.scheduled} L")
  }

  lines.push(@account("water (L)", amount => amount.litres))
  lines.push(@account("salt (mg)", amount => amount.milligrams))
  lines.join("\n")
}

fn Report.verdict(self, intake: Size) -> Text {
  sample = @simulation.waterways.sample(intake)
  if not sample.has_flowed {
    return "no water flowed, standing at {sample.water.salinity().to_fixed(1)} mg/L"
  }

  gauge = @simulation.gauges[intake]
  limit = @simulation.network.intakes[intake].limit
  warning = if gauge.first_over is some(first) {
    "first over {limit} mg/L at {@timeline.text_at(first)}, {hours_text(gauge.seconds_over)} in all"
  } else {
    "never over {limit} mg/L"
  }

  verdict = "{warning}, peak {gauge.season_peak.to_fixed(1)} mg/L"
  hidden_from = gauge.hidden_from else return verdict
  "{verdict}, but merging may hide a warning from {@timeline.text_at(hidden_from)}"
}

fn Report.history(self, switch: Switch) -> Text {
  var history = if switch.first_on is some(first) {
    "first on at {@timeline.text_at(first)}, {hours_text(switch.seconds_on)} in all, starts {switch.starts}"
  } else {
    "never on"
  }

  if switch.seconds_suspended > 0 {
    history += ", suspended {hours_text(switch.seconds_suspended)}"
  }

  doubtful_from = switch.doubtful_from else return history
  "{history}, but merging may move a switch from {@timeline.text_at(doubtful_from)}"
}

fn hours_text(seconds: Int) -> Text { "{(F64(seconds) / 3600.0).to_fixed(1)} hours" }

fn Report.account(self, title: Str, part: fn(Amount) -> i128) -> Text {
  ledger = @simulation.waterways.ledger
  "{title}: {part(ledger.at_start)} at start + {part(ledger.let_in)} in - {part(ledger.let_out)} out "
    + "- {part(ledger.drawn)} drawn = {part(@simulation.waterways.stored())} at end"
}

pub fn Report.short_stretch(self, canal: Size, seconds: Int) -> Text {
  name = @simulation.network.canals[canal].name
  @dated("'{name}' limits steps to {seconds} s, which slows the run")
}

pub fn Report.unbalanced_flow(self, area: Unbalanced) -> Text {
  change = if area.surplus > 0 { "gain" } else { "lose" }
  @refusal(
    "the area around '{@simulation.network.nodes[area.junction].name}' would {change} "
      + "{area.surplus.abs()} L/s, and no free canal joins it to open water"
  )
}

pub fn Report.too_fast_flow(self, place: TooFast) -> Text {
  network = @simulation.network
  @refusal(match place {
    :canal(id) => "the flow would empty '{network.canals[id].name}' in less than a second"
    :junction(id) =>
      "more water would reach '{network.nodes[id].name}' in a second than a parcel can hold"
  })
}

fn Report.refusal(self, reason: Str) -> Text { @dated(reason + @note_of_rules_on()) }

fn Report.note_of_rules_on(self) -> Text {
  var names = List<Text>()
  for id, rule in @simulation.network.rules {
    if @simulation.switches[id].is_on() { names.push(rule.name) }
  }

  if names.is_empty() { "" } else { " (rules on: {names.join(", ")})" }
}

fn Report.dated(self, news: Str) -> Text { "at {@timeline.text_at(@simulation.now)}, {news}" }
