// Controllers that are stuck, slow, or that lose requests and connections.
import server/scenarios { wait }
import ../alarm_words { not_counting }
import ../lab { FakeLab, Fault, Lab }
import ../main {
  is_safely_off, let_a_read, let_a_stretch, let_run, listed_alarms, messages, saved, start_creep,
  wait_to_see, with_lab, write_program,
}
import ../program_file { Fields, default_times }

with Lab = FakeLab {}

test "a stuck rig doesn't delay the others, and carries on once it's mended" with scenarios {
  fault = each(Fault.hangs, :hangs_up, :babbles, :frozen)
  with_lab(() => {
    creep = start_creep("a.json b.json")
    wait(30s)
    Lab.set_faults(0, [fault])
    wait(40s)
    expect is_safely_off(1) and creep.stdout().contains("b: complete; unloaded, furnace off")
    expect Lab.rig(0).load == 12000

    Lab.set_faults(0, [])
    expect creep.wait_for_exit(45s) == 0 and is_safely_off(0)
    expect creep.stdout().count(" in 2 gaps\n") == 1 and creep.stdout().count(" in 1 gap\n") == 1
  })
}

test "a lost request costs no more than quiet_after, whatever reply_within is" with scenarios {
  // The silence after a lost load is long enough for the 10 s soak to start again.
  (kind, limit) = each(("read", 70s), ("heat", 70s), ("load", 80s), ("unload", 70s))
  with_lab(() => {
    write_program(0, Fields { reply_within: "10m", alarm_after: none })
    Lab.lose_next(0, kind)
    creep = start_creep("a.json")
    expect creep.wait_for_exit(limit) == 0 and is_safely_off(0) and Lab.rig(0).to_lose == []
  })
}

test "a controller that's slow to switch its furnace off gets all of reply_within" with scenarios {
  with_lab(() => {
    write_program(0, Fields { reply_within: "15s", alarm_after: none })
    Lab.set_faults(0, [:slow_to_cool])
    creep = start_creep("a.json")
    expect creep.wait_for_exit(80s) == 0 and Lab.rig(0).commands.count(sent => sent == "cool") == 1
  })
}

test "a controller that closes idle connections still gets its commands" with scenarios {
  with_lab(() => {
    write_program(0, Fields { poll_every: "4s", quiet_after: "10s", alarm_after: none })
    Lab.set_faults(0, [:closes_when_idle])
    expect start_creep("a.json").wait_for_exit(3m) == 0 and is_safely_off(0)
  })
}

test "however a connection ends between polls, no request is lost or repeated" with scenarios {
  fault = each(Fault.closes_when_idle, :forgets_when_idle, :closes_after_reply, :resets_after_reply)
  seconds = each(1, 4, 20, 60)
  with_lab(() => {
    write_program(0, Fields { poll_every: "{seconds}s", quiet_after: "2m", alarm_after: "10m" })
    Lab.set_faults(0, [fault])
    creep = start_creep("a.json")
    expect creep.wait_for_exit(20m) == 0 and not creep.stdout().contains("no reply")
    expect Lab.rig(0).commands == ["heat", "load", "unload", "unload", "cool"]
  })
}

test "a broken sensor is named in the report, and the load cell alone unloads" with scenarios {
  (fault, cause) = each(
    (Fault.open_thermocouple, "temperature sensor quiet"),
    (:no_thermocouple, "temperature sensor quiet"),
    (:no_extensometer, "stretch sensor quiet"),
  )
  with_lab(() => {
    creep = start_creep("a.json")
    wait(30s)
    Lab.set_faults(0, [fault])
    wait(10s)
    creep.signal(:term)
    expect creep.wait_for_exit(10s) == 1 and is_safely_off(0)
    expect saved("a.txt").ends_with("s  {cause}\n")
  })
}

test "a value that isn't JSON hides the whole reply, even from the trip" with scenarios {
  with_lab(() => {
    write_program(0, Fields { ..default_times, trip_c: 700 })
    creep = start_creep("a.json")
    wait_to_see(creep, "counting")
    let_a_read("900")
    let_a_stretch("nan")
    let_run(creep, 2m)
    let_a_read("650")
    let_a_stretch("0.2")
    expect creep.wait_for_exit(2m) == 0
    expect messages(creep, "a").filter(line => line.starts_with("no reply"))
      == ["no reply from the controller: its reply isn't a status for this request"]
    expect saved("a.txt").contains("s  controller silent\n")
    expect listed_alarms().map(listed => listed.1) == [not_counting]
    expect not creep.stdout().contains("verheated")
  })
}
