// Stopping a test, by a signal or at the rig, and giving up on a rig that won't shut down.
import unix
import server/scenarios { becomes_true, wait }
import ../alarm_words { above_band, soak_overdue }
import ../lab { FakeLab, Fault, Lab }
import ../main {
  alarms, is_safely_off, let_a_read, messages, saved, start_creep, wait_to_see, with_lab,
  write_program,
}
import ../program_file { Fields }

with Lab = FakeLab {}

test "a signal unloads and then cools every rig, however often it's sent" with scenarios {
  signal = each(unix.SignalKind.int, :term, :hup, :quit)
  with_lab(() => {
    creep = start_creep("a.json b.json")
    wait(30s)
    for _ in 0..3 {
      creep.signal(signal)
      wait(500ms)
    }

    expect creep.wait_for_exit(10s) == 1 and is_safely_off(0) and is_safely_off(1)
    expect creep.stdout().contains("a: stopped by a signal; unloaded, furnace off")
  })
}

test "a signal doesn't wait for a lost request" with scenarios {
  with_lab(() => {
    write_program(0, Fields { reply_within: "60s", quiet_after: "60s", alarm_after: none })
    creep = start_creep("a.json")
    wait(30s)
    Lab.lose_next(0, "read")
    wait(2s)
    creep.signal(:term)
    wait(500ms)
    expect Lab.rig(0).demand == 0 and saved("a.txt").contains("stopped by a signal; unloading")
    expect creep.wait_for_exit(5s) == 1 and is_safely_off(0)
    expect not creep.stdout().contains("no reply")
  })
}

test "a rig that won't unload stays hot, and the others shut down" with scenarios {
  fault = each(Fault.jammed, :hangs, :no_load_cell)
  with_lab(() => {
    creep = start_creep("a.json b.json")
    wait(30s)
    Lab.set_faults(0, [fault])
    creep.signal(:term)
    expect becomes_true(10s, () => is_safely_off(1))
    expect creep.wait_for_exit(90s) is none and Lab.rig(0).setpoint == 650
    expect messages(creep, "a").count(line => line.starts_with("ALARM: unloading")) == 2

    Lab.set_faults(0, [])
    expect creep.wait_for_exit(10s) == 1 and is_safely_off(0)
  })
}

test "a furnace that's switched off in the soak stays off, and one that's changed is put back"
    with scenarios {
  (setpoint, code, result, commands) = each<(Int?, Int, Str, List<Text>)>(
    (none, 1, "the furnace was switched off at the rig", ["heat", "cool"]),
    (600, 0, "complete", ["heat", "heat", "load", "unload", "unload", "cool"]),
  )
  with_lab(() => {
    write_program(0, Fields { soak: "10m", alarm_after: "1m" })
    creep = start_creep("a.json b.json")
    wait_to_see(creep, "a: soaking")
    wait(5m)
    var fake = Lab.rig(0)
    fake.heat_by_hand(setpoint)
    Lab.put(0, fake)
    expect creep.wait_for_exit(15m) == code and Lab.rig(0).commands == commands
    expect alarms(creep) == []
    expect saved("a.txt").contains("  {result}; unloaded, furnace off\n")
    expect saved("b.txt").contains("  complete; unloaded, furnace off\n")
  })
}

test "only a signal after the alarm gives up on a rig, and leaves it hot" with scenarios {
  fault = each(Fault.jammed, :hangs, :ignores_cool)
  with_lab(() => {
    creep = start_creep("a.json")
    wait(30s)
    Lab.set_faults(0, [fault])
    for _ in 0..2 {
      creep.signal(:int)
      wait(5s)
    }

    wait_to_see(creep, "ALARM")
    creep.signal(:hup)
    expect creep.wait_for_exit(10s) is none
    creep.signal(:int)
    expect creep.wait_for_exit(5s) == 4 and Lab.rig(0).setpoint == 650
  })
}

test "a signal from before the alarm doesn't give up, even during a long request" with scenarios {
  with_lab(() => {
    write_program(0, Fields { reply_within: "60s", quiet_after: "20s" })
    creep = start_creep("a.json")
    wait(30s)
    Lab.set_faults(0, [:hangs])
    creep.signal(:int)
    wait(19s)
    creep.signal(:int)
    expect creep.wait_for_exit(2m) is none and creep.stdout().contains("ALARM")
  })
}

test "a stop clears an alarm from the soak, and two quick signals don't give up" with scenarios {
  (temperature, alarm) = each(("950", above_band), ("640", soak_overdue))
  with_lab(() => {
    write_program(0, Fields { soak_within: "30s" })
    let_a_read(temperature)
    creep = start_creep("a.json")
    wait_to_see(creep, "ALARM: {alarm}")
    for _ in 0..2 {
      creep.signal(:int)
      wait(200ms)
    }

    expect creep.stdout().contains("a: the alarm has cleared")
    expect creep.wait_for_exit(5s) == 1 and is_safely_off(0) and saved("a.txt").contains(alarm)
  })
}

test "an alarm from the hold doesn't let two quick signals give up on the unloading"
    with scenarios {
  with_lab(() => {
    creep = start_creep("a.json")
    wait(30s)
    Lab.set_faults(0, [:too_hot])
    wait_to_see(creep, "ALARM")
    for _ in 0..2 {
      creep.signal(:int)
      wait(200ms)
    }

    expect creep.wait_for_exit(5s) == 1 and is_safely_off(0)
  })
}
