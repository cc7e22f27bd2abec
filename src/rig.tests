import ./bench { Bench, counting, hold_of, t }
import ./lab { FakeRig, Fault }
import ./program { Newtons }
import ./samples { at, hot_and_loaded, long_test, usual }

test "a test heats, soaks, loads, holds, unloads and then cools" {
  var bench = Bench {}
  expect bench.finish() == :completed

  // The load takes two seconds to come off, and the command is repeated until it has.
  expect bench.fake.commands == ["heat", "load", "unload", "unload", "cool"]

  // The fake is in band from its seventh second.
  expect bench.rig.ledger is some(book) and book.began == at(17) and book.qualified == 30s
  expect bench.rig.alarms.raised == []
}

test "the soak starts again when the temperature leaves the band" {
  var bench = Bench {}
  bench.run(16)
  bench.fake.faults = [:too_hot]
  bench.run(1)
  bench.fake.faults = []
  bench.run(11)
  expect bench.fake.demand == 0
  bench.run(1)
  expect bench.fake.demand == 12000
}

test "the soak starts again after a silence" {
  var bench = Bench {}
  bench.run(16)
  bench.fake.faults = [each(Fault.hangs, :frozen)]
  bench.run(6)
  bench.fake.faults = []
  bench.run(11)
  expect bench.fake.demand == 0
  bench.run(2)
  expect bench.fake.demand == 12000
}

table Trouble      | fault: Fault       | cause: readings.Cause {
  hot              | :too_hot           | :too_hot
  cold             | :too_cold          | :too_cold
  sagging          | :sags              | :wrong_load
  temperature      | :no_thermocouple   | :no_temperature
  load             | :no_load_cell      | :no_load
  stretch          | :no_extensometer   | :no_stretch
  open_temperature | :open_thermocouple | :no_temperature
  open_load        | :open_load_cell    | :no_load
  frozen           | :frozen            | :frozen
  silent           | :hangs             | :controller_silent
}

test "trouble pauses the clock, and the test makes the time up" {
  trouble = each(Trouble.all)
  var bench = counting()
  began = bench.seconds
  bench.fake.faults = [trouble.fault]
  bench.run(60)
  expect bench.rig.ledger?.qualified == 1s
  expect bench.rig.alarms.raised == [Raised { at: at(began + 20), alarm: :standing(:not_counting) }]

  bench.fake.faults = []
  expect bench.finish() == :completed
  expect bench.rig.ledger is some(book)
    and book.qualified == 30s
    and book.gaps() is [_, gap]
    and gap.from == at(began)
    and 66s <= gap.length() <= 67s
    and gap.causes == [trouble.cause]
}

test "a furnace that swings out of its band too often for the clock to restart raises an alarm" {
  var bench = counting()
  for _ in 0..900 {
    bench.fake.faults = [:too_hot]
    bench.run(1)
    bench.fake.faults = []
    bench.run(3)
  }

  expect bench.rig.ledger?.qualified == 1s
  expect bench.rig.alarms.raised.size == 1
}

test "a hold whose samples slow down has its alarm until the clock runs again" {
  var bench = hold_of(long_test)
  bench.run_through(100)
  for poll in 1..=100 {
    bench.fake.faults = if poll % 3 == 0 { [] } else { [:frozen] }
    bench.seconds += 1
    bench.run(1)
  }

  expect bench.rig.alarms.standing == :not_counting
  bench.fake.faults = []
  bench.run_until(rig => rig.is_counting())
  expect bench.rig.alarms.standing is none
  expect bench.rig.alarms.raised is [raised] and t(160) <= raised.at <= t(166)
}

test "good readings that began in time put off the hold's alarm" {
  var bench = hold_of(long_test)
  bench.run_through(100)
  bench.fake.faults = [:too_cold]
  bench.run_through(130)
  bench.fake.faults = []
  bench.run_until(rig => rig.is_counting())
  expect at(bench.seconds) == t(191) and bench.rig.alarms.raised == []
}

data Spell { trouble: Trouble, bad_for: Seconds, good_for: Seconds }

test "trouble that comes and goes raises one alarm for each gap that it makes too long" (
  spells: List<Spell>,
) {
  var bench = counting()
  for spell in spells {
    bench.fake.faults = [spell.trouble.fault]
    bench.run(spell.bad_for)
    if bench.rig.phase is not :holding { return }
    if bench.rig.ledger is some(book)
        and book.pause is some(gap)
        and book.steadiness.streak is none {
      expect (bench.rig.alarms.standing == :not_counting) == (gap.length() >= usual.alarm_after)
    }

    // Good readings never raise it, and they clear it once they count.
    bench.fake.faults = []
    bench.run(1)
    alarm = bench.rig.alarms.standing
    bench.run(spell.good_for - 1)
    if bench.rig.phase is not :holding { return }
    expect bench.rig.alarms.standing == if bench.rig.is_counting() { none } else { alarm }
  }
}

test "a stop at any moment leaves the rig unloaded and off" {
  var bench = Bench { fake: each(FakeRig {}, FakeRig { setpoint: 650, temperature: 650 }) }
  bench.run(each(0..60))
  bench.interrupt()
  expect bench.finish() is some(:interrupted | :completed)
  expect bench.fake.setpoint is none and bench.fake.load == 0
}

test "the furnace stays on until the unloading is confirmed" {
  var bench = counting()
  bench.fake.faults = [
    each(Fault.jammed, :frozen, :no_load_cell, :open_load_cell, :hangs, :mute, :babbles),
  ]
  bench.interrupt()
  bench.run(300)
  expect bench.rig.phase is :unloading(_) and bench.fake.setpoint == 650
  expect bench.rig.alarms.standing == :not_unloaded

  bench.fake.faults = []
  expect bench.finish() == :interrupted and bench.fake.setpoint is none
  expect bench.rig.alarms.standing is none and bench.rig.alarms.raised.size == 1
}

test "a furnace that won't go off raises an alarm" {
  var bench = Bench { fake: FakeRig { faults: [:ignores_cool] } }
  bench.run(100)
  expect bench.rig.phase is :cooling(_, _) and bench.rig.alarms.standing == :not_cooled
}

test "while heating, a quiet sensor raises an alarm and a slow furnace doesn't" {
  fault = each(Fault.too_cold, :frozen, :hangs, :no_thermocouple, :no_load_cell, :no_extensometer)
  var bench = Bench { fake: FakeRig { faults: [:too_cold] } }
  bench.run(5)
  bench.fake.faults.push(fault)
  bench.run(30)
  expect bench.rig.alarms.standing == if fault is :too_cold { none } else { Standing.no_readings }
}

table Thermocouple | reads: Str {
  cold             | "646.999"
  top_of_band      | "653"
  hot              | "653.001"
  quiet            | "null"
}

data Stretch { thermocouple: Thermocouple, lasts: Seconds }

test "until the soak is over, the alarm is the first of those that are due" (
  stretches: List<Stretch>,
  leeway: Seconds,
) {
  var bench = Bench { rig: Rig.new(Program { ..usual, soak_leeway: 3s * leeway }, at(0)) }
  bench.run_until(rig => rig.phase is :heating)
  began = bench.seconds
  var last_heard = began, first_hot: Int? = none
  for stretch in stretches {
    bench.fake.thermocouple_reads = stretch.thermocouple.reads
    for _ in 0..stretch.lasts {
      bench.run(1)
      now = bench.seconds
      if stretch.thermocouple is not :quiet {
        last_heard = now
        first_hot = if stretch.thermocouple is :hot { first_hot else now } else { none }
      }

      expected = if bench.rig.phase is :loading {
        ""
      } else if now - last_heard >= 20 {
        "a sensor or the controller has gone quiet"
      } else if first_hot is some(since) and now - since >= 20 {
        "the furnace is above its band"
      } else if now - began >= 10 + 3 * leeway {
        "the soak has not finished in time"
      } else {
        ""
      }

      expect (bench.rig.alarms.standing?.description else "") == expected
      if bench.rig.phase is :loading { return }
    }
  }
}

test "a soak that has to be done again before the load is never overdue in silence" {
  var bench = Bench { rig: Rig.new(Program { ..usual, soak_leeway: 6s }, at(0)) }
  bench.run_until(rig => rig.phase is :loading)
  bench.restart_from(bench.rig)
  bench.fake.faults = [:too_cold]
  bench.run(15)
  expect bench.rig.alarms.standing is none
  for _ in 0..60 {
    bench.run(1)
    expect bench.rig.alarms.standing is not none
  }

  bench.fake.faults = []
  expect bench.finish() == :completed
}

test "a furnace that goes off under load is switched on again, and one that's up is left up" {
  var bench = counting()
  bench.fake.faults = [:jammed]
  if each(true, false) { bench.interrupt() }
  bench.fake.setpoint = none
  bench.run(3)
  expect bench.fake.setpoint == 650
  bench.fake.setpoint = 700
  bench.run(10)
  expect bench.fake.setpoint == 700
}

fn Bench.reheatings(self) -> List<Raised> {
  @rig.alarms.raised.filter(raised => raised.alarm is :reheated(_))
}

type Setpoint = off | down | up
type Meddling = run(Seconds) | set(Setpoint) | break_down(Fault) | mend | interrupt | restart

test "after the first soak, each new loss of heat under load has one alarm" (
  story: List<Meddling>,
) {
  var bench = hold_of(long_test), expected = List<Raised>(), has_warned = false
  bench.run_through(1)
  for meddling in story {
    match meddling {
      :run(seconds) => for _ in 0..seconds {
        bench.run(1)
        if bench.rig.is_over() { return }
        if bench.rig.latest is some(reply) and reply.at == at(bench.seconds) {
          (setpoint, load) = (reply.status.setpoint_c, reply.status.load_n)
          is_unloaded =
            bench.rig.phase is :cooling(_, _) or (reply.status.demand_n == 0 and load == 0)
          if setpoint == 650 { has_warned = false }
          if (setpoint else 0) < 650 and not is_unloaded and not has_warned {
            expected.push(Raised { at: reply.at, alarm: :reheated(reply.status.temperature_c) })
            has_warned = true
          }
        }

        expect bench.reheatings() == expected
      }
      :set(:off) => bench.fake.heat_by_hand(none)
      :set(:down) => bench.fake.heat_by_hand(649)
      :set(:up) => bench.fake.heat_by_hand(651)
      :break_down(fault) => bench.fake.faults.push(fault)
      :mend => bench.fake.faults = []
      :interrupt => bench.interrupt()
      :restart => {
        bench.restart_from(bench.rig)
        has_warned = false
      }
    }
  }
}

test "heating again neither replaces nor delays the hold's alarm" {
  var bench = counting()
  began = bench.seconds
  bench.fake.faults = [:too_cold, :ignores_heat]
  bench.run(each(10, 30))
  bench.fake.heat_by_hand(none)
  bench.run(30)
  expect bench.reheatings().size == 1 and bench.rig.alarms.standing == :not_counting
  expect bench.rig.alarms.raised.filter(raised => raised.alarm is not :reheated(_))
    == [Raised { at: at(began + 20), alarm: :standing(:not_counting) }]
}

test "a soak that's done again, or that a signal has just ended, has the alarm for heating again" {
  var bench = Bench {}
  if each(false, true) {
    bench.run_until(rig => rig.phase is :loading)
    bench.restart_from(bench.rig)
    bench.fake.setpoint = none
    bench.run(1)
  } else {
    bench.run(10)
    bench.fake = FakeRig { ..bench.fake, setpoint: 600, load: 500, faults: [:jammed] }
    bench.run(1)
    expect bench.reheatings() == []
    bench.interrupt()
    bench.rig.note_time(at(bench.seconds))
  }

  expect bench.reheatings().size == 1
  expect bench.rig.next_request(at(bench.seconds + 1), true) is :heat(_)
}

fn result_of(edit bench: Bench) -> Str { bench.finish()?.description else "" }

const switched_off: Str = "the furnace was switched off at the rig"

// A controller that restarts may not move its revision. A hold that isn't saved delays the load.
test "a furnace that goes off at any time before the load is on isn't heated or loaded" {
  var bench = Bench {
    fake: each(FakeRig {}, FakeRig { setpoint: 650, temperature: 650 }),
    is_hold_saved: each(true, false),
  }

  bench.run(each(1..25))
  if bench.fake.setpoint is none or bench.fake.demand != 0 { return }
  if each(true, false) { bench.fake.heat_by_hand(none) } else { bench.fake.setpoint = none }

  // Such a controller would take a load that's already on its way.
  if bench.rig.next_request(at(bench.seconds + 1), bench.is_hold_saved) is :load(load)
      and load.revision == bench.fake.revision {
    return
  }

  bench.fake.commands = []
  bench.fake.faults = each<List<Fault>>([], [:no_load_cell], [:no_thermocouple], [:frozen], [:mute])
  bench.run(2)
  bench.is_hold_saved = true
  was_unseen = bench.fake.faults == [:mute] and bench.fake.commands.has("load")
  bench.fake.faults = []
  expect result_of(edit bench)
    == if was_unseen { Reason.load_in_doubt.description } else { switched_off }
  expect bench.rig.phase is :ended(_, _)
  expect not bench.fake.commands.has("heat") and not bench.fake.has_been_loaded
}

test "a furnace that was switched off is only heated again if a load shows, even after a restart" {
  var bench = Bench { is_hold_saved: false }
  bench.run(each(10, 20))
  bench.fake.heat_by_hand(none)
  bench.fake.faults = [:no_load_cell]
  bench.run(30)
  if each(false, true) { bench.restart_from(bench.rig) }
  bench.run(30)
  expect bench.fake.setpoint is none

  bench.fake.faults = [:jammed]
  bench.fake.load = 500
  bench.run(3)
  expect bench.fake.setpoint == 650
  bench.fake.faults = []
  expect result_of(edit bench) == switched_off and bench.fake.setpoint is none
}

test "a furnace that only an earlier run saw at its target is heated again" {
  var bench = Bench {}
  bench.run_until(rig => rig.phase is :loading)
  bench.fake.setpoint = none
  bench.restart_from(bench.rig)
  expect bench.finish() == :completed
}

test "a furnace that goes off just as the load goes on is switched on again" {
  var bench = Bench {}
  bench.run_until(rig => rig.phase is :loading)
  bench.fake.setpoint = none
  bench.run(2)
  expect bench.fake.demand == 12000 and bench.fake.setpoint == 650
  expect bench.finish() == :completed
}

test "a furnace that's above the target is turned down while the specimen is unloaded" {
  var bench = Bench { fake: FakeRig { setpoint: 800, temperature: 800 } }
  expect bench.finish() == :completed and bench.fake.commands[0] == "heat"
}

test "a load that's put on by hand is kept hot too, if the specimen had been heated" {
  (seconds, setpoint) = each<(Int, Int?)>((2, none), (10, 650))
  var bench = Bench { fake: FakeRig { faults: [:jammed] } }
  bench.run(seconds)
  bench.fake.load_by_hand(500)
  bench.run(3)
  bench.fake.setpoint = none
  bench.run(30)
  expect bench.fake.setpoint == setpoint and bench.rig.alarms.standing == :not_unloaded

  bench.fake.faults = []
  expect bench.finish() == :load_changed and bench.fake.setpoint is none
}

test "a load that's put on by hand at any moment comes off before the furnace goes off" {
  var bench = Bench {}
  bench.run(each(2..60))
  if bench.rig.is_over() { return }
  reason = bench.rig.phase.stop()?.reason else Reason.load_changed
  bench.fake.load_by_hand(500)
  expect bench.finish() == reason
  expect bench.fake.setpoint is none and bench.fake.demand == 0
}

test "heating and loading are tried five times" {
  (fault, command, reason) =
    each((Fault.ignores_heat, "heat", Reason.heat_refused), (:ignores_load, "load", :load_refused))
  var bench = Bench { fake: FakeRig { faults: [fault] } }
  expect bench.finish() == reason and bench.fake.setpoint is none
  expect bench.fake.commands.count(sent => sent == command) == 5
}

test "another load isn't overruled while the test's own is being asked for" {
  var bench = Bench {}
  bench.run_until(rig => rig.phase is :loading)
  bench.fake.load_by_hand(500)
  bench.run(1)
  expect bench.rig.phase.stop()?.reason == :load_changed
}

test "a load that's changed at the rig ends the test" {
  var bench = counting()
  bench.fake.demand = each(0, 9000)
  expect bench.finish() == :load_changed
  expect bench.fake.commands.count(sent => sent == "load") == 1
}

test "a load that's released isn't put back, even if its reply was lost" {
  var bench = Bench {}
  bench.run_until(rig => rig.phase is :loading)
  bench.fake.faults = [:mute]
  bench.run(60)
  expect bench.fake.load == 12000
  bench.fake.load_by_hand(0)
  bench.fake.faults = []
  expect bench.finish() != :completed
  expect bench.fake.commands.count(sent => sent == "load") == 1
}

// The fake itself fails the test if it's loaded twice.
test "a released load ends the test, however much of the hold went unseen or unsaved" {
  var bench = Bench {}
  bench.run_until(rig => rig.phase is :loading)
  bench.run(each(0..3))
  saved = bench.rig
  bench.fake.faults = each<List<Fault>>([], [:mute], [:frozen], [:no_load_cell])
  bench.run(each(1, 2, 10))
  bench.fake.load_by_hand(0)
  bench.run(each(0, 1, 10))
  if each(false, true) { bench.restart_from(saved) }
  bench.fake.faults = []
  expect bench.finish() != :completed
  expect bench.fake.setpoint is none and bench.fake.demand == 0
}

test "a load that never reached the rig is still applied, even after a restart" {
  var bench = Bench {}
  bench.run_until(rig => rig.phase is :loading)
  for _ in 0..each(0..4) { _ = bench.time_out() }
  if each(false, true) { bench.restart_from(bench.rig) }
  expect bench.finish() == :completed
}

test "a rig that may be under load at the start is left alone" {
  (fake, reason) = each(
    (FakeRig { setpoint: 800, demand: 500, load: 500 }, Reason.found_loaded),
    (FakeRig { setpoint: 800, load: 500, faults: [:jammed] }, Reason.found_loaded),
    (FakeRig { faults: [:no_load_cell] }, Reason.no_readings),
    (FakeRig { faults: [:hangs] }, Reason.no_readings),
  )
  var bench = Bench { fake }
  is_stopped = each(false, true)
  if is_stopped { bench.interrupt() }
  expect bench.finish() == if is_stopped { Reason.interrupted } else { reason }
  expect bench.fake.commands == [] and bench.rig.alarms.standing == :maybe_loaded
}

test "a command that arrives late does no harm, whenever it comes" {
  var bench = Bench {}
  bench.run(each(2, 17))
  late = bench.time_out()
  expect late is :heat(_) | :load(_)
  bench.interrupt()
  bench.run(each(0..8))
  _ = bench.deliver(late)
  expect bench.finish() == :interrupted
  expect bench.fake.setpoint is none and bench.fake.demand == 0
}

test "a killed run's unload that arrives after the restart ends the test safely" {
  var bench = counting()
  bench.restart_from(bench.rig)
  bench.run(1)
  _ = bench.deliver(:unload)
  expect bench.finish() == :load_changed
  expect bench.fake.setpoint is none and bench.fake.demand == 0
}

type Happening = run(Seconds) | break_down(Fault) | mend | time_out | arrive | trip | interrupt
type Seconds = Int where 1 <= it <= 20

// The fake itself fails the test if it's cooled under load.
test "whatever happens, a mended rig ends unloaded and off" (lead: u8, story: List<Happening>) {
  var bench = Bench {}, in_flight = List<Request>()
  bench.run(lead % 60)
  for happening in story {
    match happening {
      :run(seconds) => bench.run(seconds)
      :break_down(fault) => bench.fake.faults.push(fault)
      :mend => bench.fake.faults = []
      :time_out => in_flight.push(bench.time_out())
      :arrive => if in_flight.pop() is some(request) { _ = bench.deliver(request) }
      :trip => bench.fake.setpoint = none
      :interrupt => bench.interrupt()
    }
  }

  bench.fake.faults = []
  reason = bench.finish()
  for request in in_flight { _ = bench.deliver(request) }
  expect bench.fake.setpoint is none and bench.fake.demand == 0
  expect (reason == :completed) == ((bench.rig.ledger?.qualified else 0s) >= 30s)
}

test "a test of 1,000 hours makes up for an excursion each day" {
  set_time_limit(120s)
  program = Program { ..usual, hold: 1000h, steady_for: 10m, quiet_after: 5m, alarm_after: 1h }
  var rig = Rig.new(program, at(0)), minute = 0
  while rig.phase.stop() is none {
    minute += 1
    demand: Newtons = if rig.ledger is none { 0 } else { 12000 }
    status = Status {
      ..hot_and_loaded,
      sample: minute,
      demand_n: demand,
      load_n: demand,
      temperature_c: if minute % (24 * 60) == 0 { 660 } else { 650 },
    }

    rig.observe(:read, at(60 * minute), at(60 * minute), status)
  }

  // Each excursion costs the minute before it, the one after it, and ten more to be steady.
  expect rig.phase.stop()?.reason == :completed
  expect rig.ledger is some(book)
    and book.qualified == 1000h
    and book.gaps().size == 1 + 42
    and book.through - book.began == 1000h + 11m + 42 * 12m
}
