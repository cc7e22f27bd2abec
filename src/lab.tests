// Fake rigs for the tests. They read and write the protocol by themselves, from README.md's words,
// and they fail the test as soon as a specimen is cooled under load, or loaded a second time.
import json
import net
import streams
import tasks

pub const rig_count = 3

// What can go wrong with a rig. `hangs` takes requests and never answers, and `mute` also carries
// them out. `jammed` accepts an unload, but the load stays on. `sags` only bears half of its load.
// `frozen` repeats its last sample. `open_thermocouple` and `open_load_cell` send what instruments
// do for a broken wire. `slow` takes 400 ms to reply, `slow_to_cool` takes 10 s over a `cool`, and
// `repeats` replies twice. `closes_when_idle` hangs up on a connection that hasn't been used for 3
// s, and `forgets_when_idle` ignores one after 30 s, as a firewall does. The last two answer once
// on each connection.
pub table Fault {
  hangs
  hangs_up
  babbles
  mute
  frozen
  no_thermocouple
  no_load_cell
  no_extensometer
  open_thermocouple
  open_load_cell
  too_hot
  too_cold
  broken_specimen
  sags
  jammed
  ignores_heat
  ignores_load
  ignores_unload
  ignores_cool
  slow
  slow_to_cool
  repeats
  closes_when_idle
  forgets_when_idle
  closes_after_reply
  resets_after_reply
}

pub data Sample { number: Int = 0, temperature: Int = 20, load: Int = 0, stretch: Int = 0 }

// A furnace and a load frame. Each request takes a new sample and moves them on a little.
pub data FakeRig {
  faults: List<Fault> = [],
  revision: Int = 0,
  setpoint: Int? = none,
  demand: Int = 0,
  temperature: Int = 20,
  load: Int = 0,
  sample: Sample = Sample {},
  has_been_loaded: Bool = false,
  thermocouple_reads: Text? = none,  // in place of the real temperature
  load_cell_reads: Text? = none,     // in place of the real load
  extensometer_reads: Text? = none,  // in place of the real stretch
  to_lose: List<Text> = [],          // for each of these, the next request of that kind is lost
  commands: List<Text> = [],         // all that have arrived, apart from reads
}

// Returns the line to reply with, or none for silence.
pub fn FakeRig.answer(edit self, line: [u8]) -> Text? {
  if @faults.has(:hangs) { return none }
  if @faults.has(:babbles) { return "ERR 17\n" }
  request = json.parse(line)
  if @to_lose.find(request.at("do").text()) is some(index) {
    @to_lose.remove(index)
    return none
  }

  @move()
  @obey(request)
  if @faults.has(:mute) { return none }

  temperature = @thermocouple_reads
    else @sensor(@sample.temperature, quiet: :no_thermocouple, open: :open_thermocouple)
  load = @load_cell_reads else @sensor(@sample.load, quiet: :no_load_cell, open: :open_load_cell)
  stretch = @extensometer_reads
    else if @faults.has(:no_extensometer) { "null" } else { "0.{@sample.stretch.zero_pad(6)}" }
  setpoint = if @setpoint is some(degrees) { "{degrees}" } else { "null" }
  "\{\"id\":{request.at("id").int()},\"revision\":{@revision},\"setpoint_c\":{setpoint},"
    + "\"demand_n\":{@demand},\"sample\":{@sample.number},\"temperature_c\":{temperature},"
    + "\"load_n\":{load},\"stretch_mm\":{stretch}}\n"
}

// Someone at the rig sets its load.
pub fn FakeRig.load_by_hand(edit self, demand: Int) {
  @demand = demand
  @revision += 1
}

// Someone at the rig sets its furnace, or switches it off.
pub fn FakeRig.heat_by_hand(edit self, setpoint: Int?) {
  @setpoint = setpoint
  @revision += 1
}

fn FakeRig.sensor(self, value: Int, quiet: Fault, open: Fault) -> Text {
  if @faults.has(quiet) { "null" } else if @faults.has(open) { "9.9e37" } else { "{value}" }
}

fn FakeRig.obey(edit self, request: json.Doc) {
  command = request.at("do").text()
  if command == "read" { return }
  @commands.push(command)
  is_current = command == "unload" or request.at("revision").int() == @revision
  @revision += 1
  if not is_current or @faults.any(fault => fault.name == "ignores_{command}") { return }

  match command {
    "heat" => @set_furnace(whole(request.at("setpoint_c").float()))
    "cool" => @set_furnace(none)
    "unload" => @demand = 0
    "load" => @apply_load(whole(request.at("demand_n").float()))
    else => panic("there's no such command")
  }
}

fn whole(number: F64) -> Int { number.to_int() else panic("the tests use small numbers") }

fn FakeRig.apply_load(edit self, demand: Int) {
  expect not @has_been_loaded
  @has_been_loaded = true
  @demand = demand
}

fn FakeRig.set_furnace(edit self, setpoint: Int?) {
  if (setpoint else 0) < (@setpoint else 0) { expect @demand == 0 and @load == 0 }
  @setpoint = setpoint
}

fn FakeRig.move(edit self) {
  drift = if @faults.has(:too_hot) { 10 } else if @faults.has(:too_cold) { -10 } else { 0 }
  @temperature += ((@setpoint else 20) + drift - @temperature).clamp(-200, 200)
  if @faults.has(:broken_specimen) {
    @load = 0
  } else if @faults.has(:sags) {
    @load = @demand / 2
  } else if not @faults.has(:jammed) or @demand > @load {
    @load += (@demand - @load).clamp(-6000, 6000)
  }

  if @faults.has(:frozen) { return }
  @sample = Sample {
    number: @sample.number + 1,
    temperature: @temperature,
    load: @load,
    stretch: min(@sample.stretch + @load.sign(), 999_999),
  }
}

pub shared port Lab = FakeLab { rig, put, set_faults, lose_next, answer }

pub type FakeLab { pub rigs: List<FakeRig> = List.filled(rig_count, FakeRig {}) }

pub fn FakeLab.rig(self, index: Int) -> FakeRig { @rigs[index] }
pub fn FakeLab.put(edit self, index: Int, take rig: FakeRig) { @rigs[index] = rig }

pub fn FakeLab.set_faults(edit self, index: Int, take faults: List<Fault>) {
  @rigs[index].faults = faults
}

pub fn FakeLab.lose_next(edit self, index: Int, take kind: Text) { @rigs[index].to_lose.push(kind) }

pub fn FakeLab.answer(edit self, index: Int, take line: List<u8>) -> Text? {
  @rigs[index].answer(line) catch _ { panic("the request is malformed") }
}

// Plays every rig's controller, at ports 7000 and up, until it's canceled.
pub fn serve() {
  tasks.each_index(rig_count, index => {
    number = net.Port.of(7000 + index) else panic("that's a port")
    listener = net.listen("127.0.0.1", number) catch _ { panic("the port is free") }
    tasks.workers(() => listener.next_client(), client => talk(index, client) catch _ {})
  })
}

fn talk(index: Int, client: net.Conn) {
  var lines = streams.LineReader.new(1024)
  loop {
    patience = if Lab.rig(index).faults.has(:closes_when_idle) { 3s } else { forever }
    idle_since = Clock.monotonic()
    if not tasks.limit_waits(patience, () => client.next_line(edit lines)) { return }
    faults = Lab.rig(index).faults
    if faults.has(:hangs_up) { return }
    if faults.has(:forgets_when_idle) and Clock.monotonic() - idle_since > 30s { continue }
    reply = Lab.answer(index, copy lines.line()) else continue
    if faults.has(:slow) { _ = tasks.sleep(400ms) }
    if faults.has(:slow_to_cool) and lines.line().contains("cool") { _ = tasks.sleep(10s) }
    client.add(if faults.has(:repeats) { reply + reply } else { reply })
    if faults.has(:resets_after_reply) {
      _ = client.next_line(edit lines)
      return net.reset(client)
    }

    if faults.has(:closes_after_reply) { return }
  }
}
