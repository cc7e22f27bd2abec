// Rigs whose progress is damaged, or whose program was left out.
import file_details
import io
import server/scenarios { kill, main_host, read_file_bytes, run_command, write_file }
import ../alarm_words { left_as_it_is }
import ../lab { FakeLab, Lab }
import ../main {
  Stage, alarms, block_record, is_safely_off, kill_b_at, kill_during_the_holds, messages,
  rig_and_files, saved, start_creep, wait_to_see, with_lab, write_program,
}
import ../program_file { Fields, name_of }

with Lab = FakeLab {}

type Damage = emptied | cut_short | added_to | junk | folder | forbidden | broken_link

fn damage_progress(name: Str, damage: Damage) {
  path = "out/{name}.state"
  contents = read_file_bytes(path) else panic("it has been saved")
  match damage {
    :emptied => write_file(path, "")
    :cut_short => write_file(path, contents[..contents.size - 1])
    :added_to => write_file(path, concat([contents, "\n"]))
    :junk => write_file(path, "junk")
    :folder => block_record("{name}.state")
    :forbidden => main_host().run_function(() => file_details.chmod("out/{name}.state", 0))
    :broken_link => main_host().run_function(() => {
      io.remove("out/{name}.state")
      file_details.make_symlink("gone", "out/{name}.state")
    })
  }
}

test "a rig with damaged progress is left as it is, and the other resumes" with scenarios {
  with_lab(() => {
    kill_during_the_holds()
    write_file("out/b.state", "")
    (was, alarm) = (rig_and_files(1), "b: ALARM: its progress is damaged; {left_as_it_is}")
    creep = start_creep("a.json b.json")
    expect creep.wait_for_exit(1s) is none and alarms(creep) == [alarm]
    expect creep.wait_for_exit(1m) == 4 and alarms(creep) == [alarm]
    expect is_safely_off(0) and saved("a.txt").contains("complete; unloaded, furnace off")

    alone = start_creep("b.json")
    expect alone.wait_for_exit(1s) == 4 and alarms(alone) == [alarm]
    expect rig_and_files(1) == was
  })
}

test "whichever rig's progress can't be used, and why, only that rig is left" with scenarios {
  (damage, bad) = (each(Damage.all), each(0, 1))
  with_lab(() => {
    kill_during_the_holds()
    damage_progress(name_of(bad), damage)
    was = rig_and_files(bad)
    creep = start_creep("a.json b.json")
    expect creep.wait_for_exit(1m) == 4 and rig_and_files(bad) == was
    expect alarms(creep) is [alarm]
      and alarm.starts_with("{name_of(bad)}: ALARM: its progress ")
      and alarm.ends_with(left_as_it_is)
    expect is_safely_off(1 - bad) and saved("{name_of(1 - bad)}.txt").contains("complete;")
  })
}

test "damage that still reads as progress doesn't pass for a different program" with scenarios {
  with_lab(() => {
    kill_during_the_holds()
    contents = read_file_bytes("out/b.state") else panic("it has been saved")
    write_file("out/b.state", contents.replace(":7001", ":7003"))
    creep = start_creep("a.json b.json")
    expect creep.wait_for_exit(1m) == 4 and is_safely_off(0)
    expect alarms(creep) == ["b: ALARM: its progress is damaged; {left_as_it_is}"]
  })
}

test "a program that differs from its test is refused, whatever else is damaged" with scenarios {
  programs = each("a.json b.json", "b.json a.json")
  with_lab(() => {
    kill_during_the_holds()
    damage_progress("a", :junk)
    write_program(1, Fields { target_c: 649 })
    was = [rig_and_files(0), rig_and_files(1)]
    outcome = run_command("--out out {programs}")
    expect outcome.exit_code == 2 and outcome.stdout == ""
    expect outcome.stderr.contains("different program")
    expect [rig_and_files(0), rig_and_files(1)] == was
  })
}

test "a rig that's left out of a rerun has an alarm until its test has ended" with scenarios {
  with_lab(() => {
    kill_during_the_holds()
    was = rig_and_files(1)
    without_b = start_creep("a.json")
    expect without_b.wait_for_exit(1m) == 4 and rig_and_files(1) == was
    expect alarms(without_b) == ["b: ALARM: its program wasn't given; {left_as_it_is}"]
    expect is_safely_off(0) and saved("a.txt").contains("complete; unloaded, furnace off")

    both = start_creep("a.json b.json")
    expect both.wait_for_exit(1m) == 0 and alarms(both) == [] and is_safely_off(1)
    expect messages(both, "a").has("its test in this folder has already ended")
    expect messages(both, "b").has("resuming its test")

    again = start_creep("a.json")
    expect again.wait_for_exit(1s) == 0 and alarms(again) == []
  })
}

test "a left-out rig only passes for safe if its progress shows that it ended" with scenarios {
  (stage, is_damaged) = (each(Stage.all), each(false, true))
  with_lab(() => {
    kill_b_at(stage)
    if is_damaged { damage_progress("b", :cut_short) }
    was = rig_and_files(1)
    creep = start_creep("a.json")
    is_safe = stage is :ended_early | :completed and not is_damaged
    expect creep.wait_for_exit(70s) == (if is_safe { 0 } else { 4 }) and rig_and_files(1) == was
    expect alarms(creep).map(alarm => alarm.first_bytes(2)) == if is_safe { [] } else { ["b:"] }
    expect saved("a.txt").contains("complete; unloaded, furnace off")
  })
}

test "each left-out rig has its own alarm, until its progress is taken away" with scenarios {
  damage = each(Damage.all)
  with_lab(() => {
    kill_during_the_holds()
    damage_progress("b", damage)
    for other in ["notes.txt", ".state", "._a.state", "a.state.old"] {
      write_file("out/{other}", "")
    }

    creep = start_creep("c.json")
    expect creep.wait_for_exit(70s) == 4 and is_safely_off(2)
    expect alarms(creep).map(alarm => alarm.first_bytes(2)) == ["a:", "b:"]

    main_host().run_function(() => {
      for name in ["a", "b"] { io.rename("out/{name}.state", "./{name}.state") }
    })

    expect start_creep("c.json").wait_for_exit(1s) == 0
  })
}

test "a name in another case is another rig, unless the disk ignores case" with scenarios {
  ignores_case = each(false, true)
  with_lab(() => {
    main_host().edit_disk(disk => { disk.ignores_case = ignores_case })
    wait_to_see(start_creep("a.json"), "soaking")
    kill()
    write_program(0, Fields { name: "A" })
    expect start_creep("a.json").wait_for_exit(70s) == if ignores_case { 0 } else { 4 }
  })
}
