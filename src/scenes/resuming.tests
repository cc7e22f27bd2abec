// Running the same command again after a kill or a power cut.
import server/scenarios { kill, move_clock, power_loss, set_disk_fault, wait }
import ../lab { FakeLab, FakeRig, Fault, Lab }
import ../main {
  is_safely_off, kill_during_the_soak, saved, start_creep, wait_to_see, with_lab, write_program,
}
import ../program_file { Fields }

with Lab = FakeLab {}

test "a test resumes after a power cut, with the outage as a gap" with scenarios {
  with_lab(() => {
    _ = start_creep("a.json")
    wait(45s)
    power_loss()
    wait(2m)
    expect Lab.rig(0).setpoint == 650 and Lab.rig(0).load == 12000
    move_clock(each(0s, -24h))

    // It had saved 15 s at most, so it needs another 15 s after the 5 s of steady readings.
    creep = start_creep("a.json")
    expect creep.wait_for_exit(20s) is none and Lab.rig(0).load == 12000
    expect creep.wait_for_exit(15s) == 0 and is_safely_off(0)
    expect saved("a.txt").contains(" in 2 gaps\n") and saved("a.txt").contains("supervisor down")
    expect Lab.rig(0).commands.count(command => command == "load") == 1
    expect not creep.stdout().contains("ALARM")
  })
}

test "a date that's put right after a power cut doesn't add years to the report" with scenarios {
  with_lab(() => {
    _ = start_creep("a.json")
    wait(45s)
    power_loss()
    wait(2m)
    ten_years = 24h * 3653
    move_clock(-ten_years)
    creep = start_creep("a.json")
    wait(3s)
    move_clock(ten_years)
    expect creep.wait_for_exit(1m) == 0
    expect saved("a.txt").contains("confirmed at 2027-")
  })
}

test "a test that was killed before its rig had been checked starts again" with scenarios {
  with_lab(() => {
    Lab.set_faults(0, [:hangs])
    creep = start_creep("a.json")
    wait(1s)
    creep.signal(:term)
    wait(1s)
    kill()
    Lab.set_faults(0, [])
    expect start_creep("a.json").wait_for_exit(70s) == 0
  })
}

test "a stop soon after a restart switches off the furnace that was left on" with scenarios {
  delay = each(200ms, 900ms, 1500ms)
  with_lab(() => {
    kill_during_the_soak()
    creep = start_creep("a.json")
    wait(delay)
    creep.signal(:term)
    expect creep.wait_for_exit(5s) == 1 and is_safely_off(0)
    expect Lab.rig(0).commands == ["heat", "cool"]
  })
}

test "a rig that's stopped before it can be checked needs attention" with scenarios {
  fault = each(Fault.hangs, :frozen, :no_load_cell)
  with_lab(() => {
    kill_during_the_soak()
    Lab.set_faults(0, [fault])
    creep = start_creep("a.json")
    wait(3s)
    creep.signal(:term)
    expect creep.wait_for_exit(9s) == 4 and Lab.rig(0).commands == ["heat"]
    expect creep.stdout().contains("a: ALARM: the rig may be hot or under load")
    expect saved("a.txt").contains("the rig may be hot or under load")

    Lab.set_faults(0, [])
    expect start_creep("a.json").wait_for_exit(70s) == 0 and is_safely_off(0)
  })
}

test "a restart keeps a specimen hot that was loaded by hand during the soak" with scenarios {
  with_lab(() => {
    wait_to_see(start_creep("a.json"), "soaking")
    Lab.put(0, FakeRig { ..Lab.rig(0), demand: 500, faults: [:jammed] })
    wait(5s)
    power_loss()
    Lab.put(0, FakeRig { ..Lab.rig(0), setpoint: none })
    creep = start_creep("a.json")
    wait(5s)
    expect Lab.rig(0).setpoint == 650
    Lab.set_faults(0, [])
    expect creep.wait_for_exit(5s) == 1 and is_safely_off(0)
  })
}

test "a shutdown that was killed is finished by the next run" with scenarios {
  with_lab(() => {
    creep = start_creep("a.json")
    wait(30s)
    Lab.set_faults(0, [:jammed])
    creep.signal(:term)
    wait(30s)
    kill()
    Lab.set_faults(0, [])
    expect start_creep("a.json").wait_for_exit(10s) == 1 and is_safely_off(0)
  })
}

test "an unloading that wasn't saved isn't blamed on the rig, or undone" with scenarios {
  with_lab(() => {
    creep = start_creep("a.json")
    wait(30s)
    set_disk_fault(:full)
    creep.signal(:term)
    expect creep.wait_for_exit(10s) == 3
    set_disk_fault(:ok)
    expect start_creep("a.json").wait_for_exit(10s) == 1 and is_safely_off(0)
    expect saved("a.txt").contains("the load had changed when the test was resumed")
    expect Lab.rig(0).commands.count(command => command is "heat" | "load") == 2
  })
}

test "a test that has ended isn't run again" with scenarios {
  with_lab(() => {
    expect start_creep("a.json").wait_for_exit(70s) == 0
    (report, log, commands) = (saved("a.txt"), saved("a.csv"), Lab.rig(0).commands)
    expect start_creep("a.json").wait_for_exit(1s) == 0
    expect (saved("a.txt"), saved("a.csv"), Lab.rig(0).commands) == (report, log, commands)
  })
}

// The fakes fail the test if a specimen is ever cooled under load.
test "whatever fails, the rigs end unloaded and off, and the reports are honest" with scenarios {
  is_stopped = each(false, true)
  with_lab(() => {
    for rig in 0..2 { write_program(rig, Fields { soak: "1s", hold: "3s" }) }
    simulate(() => {
      creep = start_creep("a.json b.json")
      if creep.wait_for_exit(if is_stopped { 13s } else { 30s }) is none { creep.signal(:term) }
      if creep.wait_for_exit(10s) is some(0 | 1 | 3) {
        expect is_safely_off(0) and is_safely_off(1)
      }
    })

    // This is what the technician does next, whether or not the first run is still there.
    kill()
    is_still_loaded = [Lab.rig(0).demand != 0, Lab.rig(1).demand != 0]
    code = start_creep("a.json b.json").wait_for_exit(2m)
    expect code is some(0 | 1) and is_safely_off(0) and is_safely_off(1)
    reports = [saved("a.txt"), saved("b.txt")]
    expect (code == 0) == reports.all(report => report.contains("complete; unloaded, furnace off"))
    for rig, report in reports {
      expect not report.contains("NOT FINISHED")

      // The killed run's unload may still be on its way, and then looks like a release at the rig.
      is_late_unload = is_stopped and is_still_loaded[rig] and report.contains("at the rig;")
      is_load_gone =
        report.contains("when the test was resumed;") or report.contains("released unseen;")
      expect report.contains("complete;")
        or report.contains("stopped by a signal;")
        or ((is_load_gone or is_late_unload) and report.contains("supervisor down"))
    }
  })
}
