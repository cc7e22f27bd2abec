import bytes
import ./lab { FakeRig }
import ./program { Program }
import ./protocol { Millimeters, Request, Status }
import ./report
import ./rig { Reason, Rig }
import ./samples { at, usual }

// A Rig that's wired straight to a fake, with one request each second.
pub data Bench {
  rig: Rig = Rig.new(usual, at(0)),
  fake: FakeRig = FakeRig {},
  seconds: Int = 0,
  is_hold_saved: Bool = true,
}

pub fn Bench.deliver(edit self, request: Request) -> Status? {
  reply = @fake.answer(protocol.request_line(1, request)) catch _ { panic("it's well formed") }
  protocol.parse_reply(1, try reply)
}

pub fn Bench.run(edit self, seconds: Int) {
  for _ in 0..seconds {
    if @rig.is_over() { return }
    @seconds += 1
    request = @rig.next_request(at(@seconds), @is_hold_saved)
    status = @deliver(request)
    @rig.observe(request, at(@seconds), at(@seconds), status)
  }
}

pub fn Bench.run_until(edit self, is_there: fn(Rig) -> Bool) {
  for _ in 0..200 {
    if is_there(@rig) { return }
    @run(1)
  }

  expect is_there(@rig)
}

pub fn Bench.interrupt(edit self) { @rig.interrupt(at(@seconds)) }

// Replaces the Rig with one that was saved, as the run after a crash does.
pub fn Bench.restart_from(edit self, saved: Rig) {
  @rig = bytes.try_decode<Rig>(bytes.encode(saved)) else panic("it was just encoded")
  @rig.resume(at(@seconds))
}

pub fn Bench.finish(edit self) -> Reason? {
  @run_until(rig => rig.is_over())
  @rig.phase.stop()?.reason
}

pub fn counting() -> Bench {
  var bench = Bench {}
  bench.run_until(rig => rig.ledger is some(book) and book.qualified > 0s)
  bench
}

// Returns the request, which hasn't arrived.
pub fn Bench.time_out(edit self) -> Request {
  request = @rig.next_request(at(@seconds + 1), @is_hold_saved)
  @seconds += 3
  @rig.observe(request, at(@seconds - 2), at(@seconds), none)
  request
}

// A healthy fake first measures its whole load at this second. A hold's time t runs from there.
const loaded_at = 20

pub fn t(seconds: Int) -> Moment { at(loaded_at + seconds) }

// Returns a bench whose next reading is the one at t = 0.
pub fn hold_of(program: Program) -> Bench {
  var bench = Bench { rig: Rig.new(program, at(0)) }
  bench.run(loaded_at - 1)
  bench
}

// Runs until it has had the reading at t = `seconds`.
pub fn Bench.run_through(edit self, seconds: Int) { @run(loaded_at + seconds - @seconds) }

// The same, with the stretch at each t in millionths of a millimeter.
pub fn Bench.stretch_through(edit self, seconds: Int, stretch_at: fn(Int) -> Int) {
  for second in (@seconds + 1 - loaded_at)..=seconds {
    @fake.extensometer_reads = Millimeters.units(stretch_at(second)).text()
    @run(1)
  }
}

pub fn Bench.reported(self, label: Str) -> Text { row_of(report.write("a", @rig), label) }

// Returns what a report has after `label`.
pub fn row_of(text: Str, label: Str) -> Text {
  [row] = text.lines().filter_map(line => line.strip_prefix("{label}  "))
    else panic("the report has one such row")
  row.trim()
}
