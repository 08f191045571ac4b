// The map of the canals, and how it's read. README.md describes the format.

import unicode
import ./parcel { Litres, Salinity, max_litres }
import ./syntax { mistake }

const litres_per_cubic_metre = 1000

// Fresh water ends, and brackish water begins, at half a gram to the litre.
const default_limit = 500

// Only the ratios of resistances matter. With wider ones, floats would lose track of small flows.
const max_resistance = 1_000_000

const max_wait_minutes = 1_000_000

const max_name_bytes = 200

// A place where canals end. Open water gives or takes any amount, and a junction holds none.
pub data Node { name: Text, kind: NodeKind }
pub type NodeKind = junction | open_water(Salinity)

pub data Canal {
  name: Text,
  from: Size,
  to: Size,
  volume: Litres,
  salinity: Salinity,
  drive: Drive,
}

// The schedule sets the flow of a pumped canal. A free one carries what the others need it to.
pub type Drive = pumped | free(resistance: Int)

pub data Intake { name: Text, junction: Size, limit: Salinity }

// Overrules the schedule while the water at a node is salty. It turns on above `high`, and off at
// or below `low`, once it has been on for `wait` seconds.
pub data Rule {
  name: Text,
  node: Size,
  high: Salinity,
  low: Salinity,
  wait: Int,
  rates: Map<Target, Int>,
}

// Something that can be given a rate.
pub type Target = pump(canal: Size) | intake(Size)

// What a name stands for, as a position in one of the network's lists.
pub type Part = node(Size) | canal(Size) | intake(Size) | rule(Size)

pub type Network {
  pub readonly nodes: List<Node> = [],
  pub readonly canals: List<Canal> = [],
  pub readonly intakes: List<Intake> = [],
  pub readonly rules: List<Rule> = [],
  parts: Map<Text, Part> = Map(),
}
  claim every intake in @intakes {
    @nodes.get(intake.junction) is some(node) and node.kind is :junction
  }

pub fn Network.new() -> Network { Network {} }

pub fn Network.find(self, name: Str) -> Part {
  @parts.get(name) else fail mistake("nothing named '{name}' has been declared")
}

pub fn Network.is_open(self, node: Size) -> Bool { @nodes[node].kind is :open_water(_) }

// The pumps and then the intakes, each in declared order.
pub fn Network.targets(self) -> List<Target> {
  var pumps = List<Target>()
  for id, canal in @canals {
    if canal.drive is :pumped { pumps.push(:pump(id)) }
  }

  pumps + List.filled_by(@intakes.size, id => Target.intake(id))
}

pub fn Network.name_of(self, target: Target) -> Str {
  match target {
    :pump(canal) => @canals[canal].name
    :intake(intake) => @intakes[intake].name
  }
}

pub fn Network.read_line(edit self, line: [u8]) {
  words = syntax.words(line)
  match words[..] {
    [] => {}
    ["water", name, salinity] => @add_node(name, :open_water(syntax.salinity(salinity)))
    ["junction", name] => @add_node(name, :junction)
    ["canal", name, from, to, volume, salinity] =>
      @add_canal(name, from, to, volume, salinity, :free(1))
    ["canal", name, from, to, volume, salinity, resistance] => {
      drive = Drive.free(syntax.whole_number(resistance, "a resistance", 1, max_resistance))
      @add_canal(name, from, to, volume, salinity, drive)
    }
    ["pump", name, from, to, volume, salinity] =>
      @add_canal(name, from, to, volume, salinity, :pumped)
    ["intake", name, junction] => @add_intake(name, junction, default_limit)
    ["intake", name, junction, limit] => @add_intake(name, junction, syntax.salinity(limit))
    ["rule", name, place, high, low, minutes, _, _, ..] if words.size % 2 == 0 =>
      @add_rule(name, place, high, low, minutes, words[6..])
    [keyword, ..] => fail mistake("expected {form_of(keyword)}")
  }
}

table form_of(keyword: Str) -> Str {
  "water"    => "water NAME SALINITY"
  "junction" => "junction NAME"
  "canal"    => "canal NAME FROM TO VOLUME SALINITY [RESISTANCE]"
  "pump"     => "pump NAME FROM TO VOLUME SALINITY"
  "intake"   => "intake NAME JUNCTION [LIMIT]"
  "rule"     => "rule NAME PLACE HIGH LOW MINUTES TARGET RATE [TARGET RATE ...]"
  else       => "water, junction, canal, pump, intake or rule"
}

// Checks what can only be known after the last line.
pub fn Network.check_complete(self) {
  if @canals.is_empty() { fail mistake("the network has no canals") }
  reached = Set.of(@canals.flat_map(canal => [canal.from, canal.to]))
  for id, node in @nodes {
    if node.kind is :junction and not reached.has(id) {
      fail mistake("no canal reaches junction '{node.name}'")
    }
  }
}

fn Network.add_node(edit self, name: Str, kind: NodeKind) {
  @declare(name, :node(@nodes.size))
  @nodes.push(Node { name, kind })
}

fn Network.add_canal(
  edit self,
  name: Str,
  from: Str,
  to: Str,
  volume: Str,
  salinity: Str,
  drive: Drive,
) {
  cubic_metres =
    syntax.whole_number(volume, "a volume in m³", 1, max_litres / litres_per_cubic_metre)
  canal = Canal {
    name,
    from: @find_node(from),
    to: @find_node(to),
    volume: cubic_metres * litres_per_cubic_metre,
    salinity: syntax.salinity(salinity),
    drive,
  }

  if canal.from == canal.to { fail mistake("'{name}' has to join two different places") }
  @declare(name, :canal(@canals.size))
  @canals.push(canal)
}

fn Network.add_intake(edit self, name: Str, place: Str, limit: Salinity) {
  junction = @find_node(place)
  if @is_open(junction) {
    fail mistake("an intake has to be at a junction, and '{place}' is open water")
  }

  @declare(name, :intake(@intakes.size))
  @intakes.push(Intake { name, junction, limit })
}

fn Network.add_rule(
  edit self,
  name: Str,
  place: Str,
  high: Str,
  low: Str,
  minutes: Str,
  rates: [Str],
) {
  rule = Rule {
    name,
    node: @find_node(place),
    high: syntax.salinity(high),
    low: syntax.salinity(low),
    wait: syntax.whole_number(minutes, "a wait in minutes", 0, max_wait_minutes) * 60,
    rates: @read_rates(rates),
  }

  if rule.low > rule.high { fail mistake("'{name}' has a LOW that's above its HIGH") }
  @declare(name, :rule(@rules.size))
  @rules.push(rule)
}

// The words are in pairs of a target's name and its rate.
fn Network.read_rates(self, words: [Str]) -> Map<Target, Int> {
  var rates = Map<Target, Int>()
  for pair in words.chunks(2) {
    name = pair[0]
    (target, rate) = match @find(name) {
      :canal(id) if @canals[id].drive is :pumped => (Target.pump(id), syntax.pump_rate(pair[1]))
      :intake(id) => (Target.intake(id), syntax.intake_rate(pair[1]))
      else => fail mistake("'{name}' isn't a pump or an intake")
    }

    if rates.has(target) { fail mistake("the rule names '{name}' twice") }
    rates[target] = rate
  }

  rates
}

fn Network.find_node(self, name: Str) -> Size {
  :node(id) = @find(name) else fail mistake("'{name}' isn't a junction or open water")
  id
}

fn Network.declare(edit self, name: Str, part: Part) {
  if not is_name(name) {
    fail mistake(
      "'{name}' isn't a name, which is a letter and then letters, digits, '-', '_' or '.'"
    )
  }

  if name.size > max_name_bytes {
    fail mistake("a name can't be longer than {max_name_bytes} bytes")
  }

  if @parts.has(name) { fail mistake("'{name}' has already been declared") }
  @parts[name] = part
}

// A name goes into the CSV as it is, so it must need no quotes and can't pass for a formula.
fn is_name(word: Str) -> Bool {
  [first, ..] = word.char_list() else return false
  unicode.is_letter(first)
    and word.chars.all(c => unicode.is_letter(c) or c is '0'..='9' | '-' | '_' | '.')
}
