// Reads a scenario: the machines, their outages and the network's faults. README.md has the format.
import graph { Graph }
import ./battery { Battery, BatteryTime }
import ./network { Effect, Fault, Percent }
import ./node { Id, Machine, News, Outage }
import ./times { Seconds, Span }

const default_margin = 30

pub data Scenario {
  names: List<Text>,        // by id
  machines: List<Machine>,  // by id
  reader: Id,
  needs: Graph,           // from each machine to those that it needs
  links: Graph,           // the same, and back again, which is how messages go
  start_order: List<Id>,  // each machine after all that it needs
  power: List<News>,      // each change, in order of time
  battery: Battery?,      // if it recharges, and machines wait for that
  faults: List<Fault>,
  seed: Int,
}

// A mistake in a scenario. It has no line if it's about the whole.
pub data Mistake { line: Int?, message: Text }

// The words of one line, which are taken from the front.
type Line { number: Int, words: Deque<Text> }

fn Line.mistake(self, take message: Text) -> Mistake { Mistake { line: @number, message } }

fn Line.expected(self, what: Str) -> Mistake {
  word = @words.first() else return @mistake("expected {what} at the end of the line")
  @mistake("expected {what}, but found \"{word}\"")
}

// Takes the next word if it's this one.
fn Line.accept(edit self, word: Str) -> Bool {
  if @words.first() != word { return false }
  _ = @words.pop_front()
  true
}

fn Line.keyword(edit self, word: Str) {
  if not @accept(word) { fail @expected("\"{word}\"") }
}

// Takes the next word, which `parse` has to understand.
fn Line.value<T: Owned>(edit self, what: Str, parse: fn(Str) -> T?) -> T {
  word = @words.first() else fail @expected(what)
  value = parse(word) else fail @expected(what)
  _ = @words.pop_front()
  value
}

fn time_up_to(hours: Int) -> Text { "a time such as 45s or 1h30m ({hours}h at most)" }

fn Line.moment(edit self) -> Seconds {
  @value(time_up_to(times.max_hours), word => times.parse(word))
}

fn Line.span(edit self) -> Span {
  @value(time_up_to(times.max_span_hours), word => Span.of(try times.parse(word)))
}

fn Line.battery_time(edit self) -> BatteryTime {
  what = "a time such as 45s or 1h30m (from 1s to {times.max_span_hours}h)"
  @value(what, word => BatteryTime.of(try times.parse(word)))
}

fn Line.span_after(edit self, word: Str) -> Span {
  @keyword(word)
  @span()
}

fn Line.machine(edit self, ids: Map<Text, Id>) -> Id {
  @value("the name of a machine in this scenario", word => ids.get(word))
}

fn Line.finish(self) {
  if not @words.is_empty() { fail @expected("the end of the line") }
}

fn split_lines(text: Str) -> List<Line> {
  var lines = List<Line>()
  for index, line in text.trim_prefix("\u{feff}").lines() {
    var words = Deque<Text>()
    for word in line.cut('#').0.words() { words.push_back(word) }
    if not words.is_empty() { lines.push(Line { number: index + 1, words }) }
  }

  lines
}

// Numbers the machines first, so that a line can name one that's declared further down.
fn number_machines(lines: [Line]) -> Map<Text, Id> {
  var ids = Map<Text, Id>()
  for line in lines {
    if line.words[0] != "machine" { continue }
    name = line.words.get(1) else fail line.mistake("a machine needs a name")
    if name.chars.any(c => c.is_unsafe_to_print()) {
      fail line.mistake("this name can't be printed")
    }

    if ids.has(name) { fail line.mistake("there's already a machine named {name}") }
    ids[name] = ids.size
  }

  ids
}

// Takes out the battery line first, since a cut that's further up may need it.
fn take_battery(edit lines: List<Line>) -> Battery? {
  var found: Battery? = none
  for edit line in lines {
    if not line.accept("battery") { continue }
    full = line.battery_time()
    line.keyword("recharges")
    line.keyword("in")
    set_once(edit found, Battery { full, recharge_time: line.battery_time() }, line, "battery")
    line.finish()
  }

  lines.retain(line => not line.words.is_empty())
  found
}

// What has been read so far.
data Draft {
  ids: Map<Text, Id>,
  battery: Battery?,
  machines: List<Machine> = [],
  power: List<News> = [],
  faults: List<(Int, Fault)> = [],  // each with its line's number
  seed: Int? = none,
  reader: Id? = none,
  margin: Span? = none,
}

fn Draft.parse_line(edit self, edit line: Line) {
  match line.words.pop_front() else panic("blank lines were dropped") {
    "machine" => @parse_machine(edit line)
    "reader" => set_once(edit @reader, line.machine(@ids), line, "reader")
    "margin" => set_once(edit @margin, line.span(), line, "margin")
    "cut" => @parse_power(edit line, :cut)
    "estimate" => @parse_power(edit line, :estimate)
    "restore" => @parse_power(edit line, :restore)
    "lose" => @parse_fault(edit line, :lose)
    "delay" => @parse_fault(edit line, :delay(line.span()))
    "seed" =>
      set_once(edit @seed, line.value("a whole number", word => word.to_int()), line, "seed")
    other => fail line.mistake("a line can't begin with \"{other}\"")
  }

  line.finish()
}

fn set_once<T>(edit setting: T?, take value: T, line: Line, name: Str) {
  if setting is not none { fail line.mistake("there can only be one {name}") }
  setting = value
}

fn Draft.parse_machine(edit self, edit line: Line) {
  id = line.machine(@ids)
  line.keyword("stops")
  stop_time = line.span_after("in")
  start_time = if line.accept("starts") { line.span_after("in") } else { 0 }
  ride_out_time: Size? = if line.accept("rides") { line.span_after("out") } else { none }
  var needs = Set<Id>()
  if line.accept("needs") {
    needs.add(line.machine(@ids))
    while not line.words.is_empty() { needs.add(line.machine(@ids)) }
  }

  // The margin and the rest may be given further down, so `finish` fills them in.
  @machines.push(Machine {
    id,
    stop_time,
    start_time,
    ride_out_time,
    needs: needs.keys(),
    margin: 0,
    is_reader: false,
  })
}

type PowerLine = cut | estimate | restore

fn Draft.parse_power(edit self, edit line: Line, kind: PowerLine) {
  line.keyword("at")
  at = line.moment()
  if @power.last() is some(last) and at <= last.at {
    fail line.mistake("this has to be later than the last change, at {times.clock(last.at)}")
  }

  current = @power.last()?.outage
  outage: Outage? = match (kind, current) {
    (:cut, none) => Outage { began: at, dark: at + @parse_cut_charge(edit line, at) }
    (:cut, some(_)) => fail line.mistake("the power is already off")
    (:estimate | :restore, none) => fail line.mistake("the power hasn't been cut")
    (:estimate, some(Outage { dark, .. })) if at > dark => {
      fail line.mistake("the battery has already run out, at {times.clock(dark)}")
    }
    (:estimate, some(Outage { began, .. })) => Outage {
      began,
      dark: at + line.span_after("battery"),
    }
    (:restore, some(_)) => none
  }

  @power.push(News { at, outage })
}

// The charge that a cut begins with. A battery that recharges lets the line leave it out.
fn Draft.parse_cut_charge(self, edit line: Line, at: Int) -> Int {
  if @battery is some(battery) and line.words.is_empty() { return battery.charge(@power, at) }
  line.span_after("battery")
}

fn parse_percent(word: Str) -> Percent? {
  Percent.of(try (try word.strip_suffix("%")).parse_digits(10))
}

fn Draft.parse_fault(edit self, edit line: Line, effect: Effect) {
  var fault = Fault { effect }
  if line.words.first() is some(word) and word.ends_with("%") {
    fault.share = line.value("a share from 0% to 100%", parse_percent)
  }

  if line.accept("from") { fault.from = line.machine(@ids) }
  if line.accept("to") { fault.to = line.machine(@ids) }
  if line.accept("at") { fault.at = line.moment() }
  if line.accept("until") {
    until = line.moment()
    if until <= fault.at { fail line.mistake("this has to end after it begins") }
    fault.until = until
  }

  @faults.push((line.number, fault))
}

// A fault between machines that never talk would do nothing, and make a setup look safer than it
// is.
fn Draft.check_fault_links(self, names: [Text]) {
  for (line, fault) in @faults {
    (some(from), some(to)) = (fault.from, fault.to) else continue
    if not @machines[from].needs.has(to) and not @machines[to].needs.has(from) {
      message = "{names[from]} sends nothing to {names[to]}, since neither needs the other"
      fail Mistake { line, message }
    }
  }
}

// Joins each machine to its neighbors, which are those that it needs and those that need it.
fn link_graph(machines: [Machine]) -> Graph {
  var neighbors = List.filled(machines.size, List<Int>())
  for machine in machines {
    for need in machine.needs {
      neighbors[machine.id].push(need)
      neighbors[need].push(machine.id)
    }
  }

  Graph.of_lists(neighbors)
}

// A machine that no reading of the charge can reach while it's fresh would never restart.
fn Draft.check_reach(self, names: [Text], links: Graph, reader: Id) {
  max_links = node.max_charge_age / network.travel_time
  var is_reached = List.filled_by(names.size, id => id == reader)
  for _ in 0..max_links {
    was_reached = copy is_reached
    for id in 0..names.size {
      if not was_reached[id] { continue }
      for neighbor in links.successors(id) { is_reached[neighbor] = true }
    }
  }

  beyond = @machines.filter(machine => not is_reached[machine.id]).map(machine => names[machine.id])
  if beyond.is_empty() { return }
  fail Mistake {
    line: none,
    message: "no path of {max_links} links or fewer takes the charge to {beyond.join(", ")}",
  }
}

fn Draft.finish(take self) -> Scenario {
  names = @ids.keys()
  reader = @reader else fail Mistake {
    line: none,
    message: "no machine reads the battery: add a line such as \"reader nas\"",
  }

  if @machines[reader].ride_out_time is not none {
    message = "{names[reader]} reads the battery, so it can't have \"rides out\""
    fail Mistake { line: none, message }
  }

  needs = Graph.of(@machines, (edges, machine) => edges.add_all(machine.needs))
  order = needs.reverse_toposort() catch cycle {
    circle = (cycle.nodes + cycle.nodes[..1]).map(id => names[id]).join(" needs ")
    fail Mistake { line: none, message: "no order can work, since {circle}" }
  }

  @check_fault_links(names)
  links = link_graph(@machines)
  if @battery is not none { @check_reach(names, links, reader) }
  margin = @margin else default_margin
  waits_for_charge = @battery is not none
  machines = @machines.map(machine => {
    Machine { ..machine, margin, is_reader: machine.id == reader, waits_for_charge }
  })

  Scenario {
    names,
    machines,
    reader,
    needs,
    links,
    start_order: order.map(id => Id(id)),
    power: @power,
    battery: @battery,
    faults: @faults.map(((_, fault)) => fault),
    seed: @seed else 0,
  }
}

pub fn parse(text: Str) -> Scenario {
  var lines = split_lines(text)
  var draft = Draft { ids: number_machines(lines), battery: take_battery(edit lines) }
  for edit line in lines { draft.parse_line(edit line) }
  draft.finish()
}
