// The alarms for overheating and for heating again, which are given beside the standing one.
import server/scenarios { HostProcess, kill, wait }
import ../alarm_words { has_overheated, heated_again, not_unloaded }
import ../lab { FakeLab, FakeRig, Lab }
import ../main {
  alarms, expect_after, is_safely_off, let_a_read, let_run, listed_alarms, messages, saved,
  start_creep, wait_to_see, with_lab, write_program,
}
import ../program_file { Fields, default_times }

with Lab = FakeLab {}

// Overheats jammed rig a in its hold. The reply that confirms it also shows the furnace off.
fn overheat_and_switch_off() -> HostProcess {
  write_program(0, Fields { ..default_times, hold: "100h", trip_c: 700 })
  creep = start_creep("a.json")
  wait_to_see(creep, "counting")
  Lab.set_faults(0, [:jammed])
  let_a_read("900")
  wait_to_see(creep, "clock paused: above the band")
  let_run(creep, 9500ms)
  Lab.put(0, FakeRig { ..Lab.rig(0), setpoint: none, commands: [] })
  wait_to_see(creep, heated_again)
  creep
}

test "overheating has its own alarm, each minute and on resuming" with scenarios {
  with_lab(() => {
    write_program(0, Fields { ..default_times, hold: "100h", trip_c: 700 })
    creep = start_creep("a.json")
    wait_to_see(creep, "counting")
    Lab.set_faults(0, [:jammed])
    let_a_read("900")
    expect_after(11s, creep, "ALARM: {has_overheated}")
    for _ in 0..2 {
      creep.signal(:int)
      wait(1s)
    }

    for minute in 1..=2 {
      let_run(creep, if minute == 1 { 55s } else { 57s })
      expect alarms(creep).size == 2 * minute - 1
      let_run(creep, 3s)
      expect creep.stdout().count(has_overheated) == minute + 1
      expect creep.stdout().count("ALARM: unloading") == minute
    }

    kill()
    again = start_creep("a.json")
    wait(500ms)
    expect again.stdout().count(has_overheated) == 1 and saved("a.txt").count(has_overheated) == 1
    expect saved("a.txt").count("unloading is not confirmed") == 1
  })
}

test "the overheating's alarm neither waits for a request nor cuts one short" with scenarios {
  with_lab(() => {
    write_program(0, Fields {
      trip_c: 700,
      reply_within: "10m",
      quiet_after: "10m",
      alarm_after: "1h",
    })

    creep = start_creep("a.json")
    wait_to_see(creep, "counting")
    Lab.set_faults(0, [:jammed])
    let_a_read("900")
    wait_to_see(creep, has_overheated)
    Lab.set_faults(0, [:jammed, :mute])
    let_run(creep, 1500ms)
    fake = Lab.rig(0)
    for minute in 1..=3 {
      let_run(creep, 57s)
      expect alarms(creep).size == minute
      let_run(creep, 3s)
      expect alarms(creep).size == minute + 1 and Lab.rig(0) == fake
    }
  })
}

test "the overheating's alarm goes on until the furnace is off, and no longer" with scenarios {
  with_lab(() => {
    write_program(0, Fields { trip_c: 700, alarm_after: "1h" })
    write_program(1, Fields { hold: "100h" })
    creep = start_creep("a.json b.json")
    wait_to_see(creep, "a: counting")
    Lab.set_faults(0, [:ignores_cool])
    let_a_read("900")
    wait_to_see(creep, has_overheated)
    let_a_read("650")
    let_run(creep, 90s)
    expect Lab.rig(0).load == 0 and alarms(creep).size == 2
    Lab.set_faults(0, [])
    let_run(creep, 3m)
    expect is_safely_off(0) and alarms(creep).size == 2
  })
}

test "a completed test that overheats as it unloads has the alarm, and code 0" with scenarios {
  with_lab(() => {
    write_program(0, Fields { ..default_times, hold: "5s", trip_c: 700 })
    Lab.set_faults(0, [:jammed])
    creep = start_creep("a.json")
    wait_to_see(creep, "complete; unloading")
    let_a_read("900")
    wait(15s)
    Lab.set_faults(0, [])
    expect creep.wait_for_exit(10s) == 0 and alarms(creep) == ["a: ALARM: {has_overheated}"]
  })
}

test "each time that a furnace is heated again in the hold, there's one alarm" with scenarios {
  with_lab(() => {
    write_program(0, default_times)
    wait_to_see(start_creep("a.json"), "counting")
    kill()
    Lab.put(0, FakeRig { ..Lab.rig(0), setpoint: none, temperature: 20, faults: [:ignores_heat] })
    creep = start_creep("a.json")
    wait(500ms)
    (cold, warm) = ("{heated_again} from 20 C", "{heated_again} from 649.5 C")
    expect alarms(creep) == ["a: ALARM: {cold}"] and saved("a.txt").contains(cold)
    wait(5s)
    Lab.set_faults(0, [])
    wait_to_see(creep, "counting")
    Lab.put(0, FakeRig { ..Lab.rig(0), setpoint: 600, thermocouple_reads: "649.5" })
    wait(1500ms)
    expect saved("a.txt").contains(warm)
    expect creep.wait_for_exit(3m) == 0
      and alarms(creep) == ["a: ALARM: {cold}", "a: ALARM: {warm}"]
    again = start_creep("a.json")
    expect again.wait_for_exit(1s) == 0 and alarms(again) == []
    expect again.stdout().count(cold) == 1 and again.stdout().count(warm) == 1
  })
}

test "a furnace that's heated again in a shutdown has the alarm, with quiet sensors"
    with scenarios {
  with_lab(() => {
    wait_to_see(start_creep("a.json"), "counting")
    kill()
    Lab.put(0, FakeRig { ..Lab.rig(0), setpoint: none, demand: 0 })
    Lab.set_faults(0, [:no_load_cell, :no_thermocouple])
    creep = start_creep("a.json")
    wait(5s)
    expect Lab.rig(0).setpoint == 650 and alarms(creep) == ["a: ALARM: {heated_again}"]
  })
}

test "alarms from one reply are printed and listed in order, and resuming adds none"
    with scenarios {
  with_lab(() => {
    creep = overheat_and_switch_off()
    reheated = "{heated_again} from 900 C"
    expect messages(creep, "a").last_items(3)
      == ["the furnace overheated; unloading", "ALARM: {has_overheated}", "ALARM: {reheated}"]
    let_run(creep, 69s)
    kill()
    expect Lab.rig(0).commands[0] == "heat"
    listed = listed_alarms()
    at = listed[0].0
    expect listed == [(at, has_overheated), (at, reheated), (at + 1m, not_unloaded)]

    Lab.set_faults(0, [])
    let_a_read("650")
    again = start_creep("a.json")
    expect again.wait_for_exit(10s) == 1 and listed_alarms() == listed
    expect messages(again, "a") == [
      "resuming its test",
      "the furnace overheated; unloading",
      "ALARM: {not_unloaded}",
      "ALARM: {has_overheated}",
      "the furnace overheated; unloaded, switching the furnace off",
      "the alarm has cleared",
      "the furnace overheated; unloaded, furnace off",
    ]
  })
}
