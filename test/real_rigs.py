#!/usr/bin/env python3
"""Runs the built program against the demo's rigs, with real sockets, signals, pipes and time."""
import fcntl
import os
import re
import signal
import subprocess
import sys

sys.dont_write_bytecode = True
from harness import is_safely_off, report, start, start_rig, wait_until


def a_full_lab_with_stuck_rigs_and_nobody_reading():
    rigs = [start_rig() for _ in range(200)]
    creep = start("lab", rigs, hold="3s", stdout=subprocess.PIPE)
    stuck, working = rigs[:50], rigs[50:]

    def stick_once_loaded():
        for rig in stuck:
            rig.is_silent = rig.demand > 0
        return all(rig.is_silent for rig in stuck)

    wait_until(stick_once_loaded)
    wait_until(lambda: all(rig.seconds_loaded > 3 and is_safely_off(rig) for rig in working))
    assert all(rig.setpoint == 650 for rig in stuck)
    for rig in stuck:
        rig.is_silent = False
    output, _ = creep.communicate(timeout=90)
    assert len(output) > 2 * 65536, "the pipe never filled"
    assert creep.returncode == 0 and all(map(is_safely_off, rigs))
    assert all("complete; unloaded, furnace off" in report("lab", n) for n in range(200))


def a_kill_and_then_a_shutdown_with_a_jammed_rig():
    jammed, free = rigs = [start_rig(), start_rig()]
    creep = start("jam", rigs, hold="1000h")
    wait_until(lambda: all("counting" in report("jam", n) for n in range(2)))
    creep.kill()
    creep.wait()

    # Neither of this run's outputs leads anywhere, as when its terminal has closed.
    creep = start("jam", rigs, hold="1000h", stdout=subprocess.PIPE, stderr=subprocess.STDOUT)
    creep.stdout.close()
    wait_until(lambda: all("supervisor down" in report("jam", n) for n in range(2)))
    jammed.is_jammed = True
    creep.send_signal(signal.SIGTERM)
    wait_until(lambda: is_safely_off(free) and "unloading is not confirmed" in report("jam", 0))
    assert creep.poll() is None
    creep.send_signal(signal.SIGINT)
    assert creep.wait(timeout=90) == 4
    assert jammed.setpoint == 650 and not jammed.is_ruined


def a_restart_with_damaged_and_forgotten_progress():
    healthy, emptied, piped, forgotten, huge = rigs = [start_rig() for _ in range(5)]
    creep = start("mixed", rigs, hold="5s")
    wait_until(lambda: all("counting" in report("mixed", n) for n in range(5)))
    creep.kill()
    creep.wait()
    os.truncate("mixed/r1.state", 0)
    os.remove("mixed/r2.state")
    os.mkfifo("mixed/r2.state")
    os.truncate("mixed/r4.state", 1 << 40)  # It's sparse, so it takes no room.

    creep = start("mixed", [healthy, emptied, piped], hold="5s", stdout=subprocess.PIPE)
    output = creep.communicate(timeout=90)[0].decode()
    os.remove("mixed/r4.state")
    named = [line.split()[1] for line in output.splitlines() if "may be hot or under load" in line]
    assert creep.returncode == 4 and named == ["r1:", "r2:", "r3:", "r4:"], output
    assert is_safely_off(healthy) and "complete; unloaded, furnace off" in report("mixed", 0)
    assert all(rig.setpoint == 650 and rig.demand > 0 for rig in (emptied, piped, forgotten, huge))


def a_shutdown_during_a_lost_request_with_an_open_thermocouple():
    rig = start_rig()
    creep = start("lost", [rig], hold="1000h", reply_within="1h", quiet_after="1h",
                  alarm_after="1h")
    wait_until(lambda: "counting" in report("lost", 0))
    rig.has_open_thermocouple = True
    wait_until(lambda: "temperature sensor quiet" in report("lost", 0))
    rig.requests_to_lose = 1
    wait_until(lambda: rig.requests_to_lose == 0)
    creep.send_signal(signal.SIGTERM)
    assert creep.wait(timeout=90) == 1 and is_safely_off(rig)


def a_rupture_during_a_kill_and_a_strain_limit_with_a_very_long_list():
    broken, strained = rigs = [start_rig(), start_rig()]
    fields = {
        "hold": "1000h", "confirm_for": "500ms", "rate_over": "500ms", "gauge_length_mm": 0.1,
        "report_strains_pct": [n / 1000 for n in range(1, 100_001)], "stop_at_strain_pct": 60,
    }
    creep = start("results", rigs, **fields)
    wait_until(lambda: all("% per hour" in report("results", n) for n in range(2)))
    creep.kill()
    creep.wait()
    zeros = [re.search("Zero .* mm at .*", report("results", n))[0] for n in range(2)]

    broken.is_broken = True
    strained.seconds_loaded += 2000  # That stretches it by over 100%.
    creep = start("results", rigs, **fields)
    assert creep.wait(timeout=90) == 1 and all(map(is_safely_off, rigs))
    for number, result in enumerate(["the specimen ruptured", "the strain limit was reached"]):
        text = report("results", number)
        assert f"{result}; unloaded, furnace off" in text and zeros[number] in text
        assert text.count("\nTime to ") == 100_000


def a_full_lab_where_half_of_the_furnaces_run_away():
    rigs = [start_rig() for _ in range(200)]
    creep = start("trip", rigs, hold="1000h", trip_c=700, confirm_for="500ms")
    wait_until(lambda: all("counting" in report("trip", n) for n in range(200)))
    jammed, free, steady = rigs[0], rigs[1:100], rigs[100:]
    jammed.is_jammed = True
    for rig in [jammed, *free]:
        rig.drift = 250
    wait_until(lambda: all(map(is_safely_off, free)))
    wait_until(lambda: "unloading is not confirmed" in report("trip", 0))
    assert all(rig.setpoint == 650 and rig.load > 50 for rig in [jammed, *steady])

    jammed.is_jammed = False
    creep.send_signal(signal.SIGTERM)
    assert creep.wait(timeout=90) == 1 and all(map(is_safely_off, rigs))
    for number in range(200):
        text = report("trip", number)
        result = "the furnace overheated" if number < 100 else "stopped by a signal"
        assert f"{result}; unloaded, furnace off" in text, text
        assert ("\nOverheated " in text) == (number < 100), text
        assert text.count("the furnace has overheated") == (number < 100), text


def a_full_lab_after_a_power_cut_with_some_logs_locked():
    rigs = [start_rig() for _ in range(200)]
    creep = start("cut", rigs, hold="1000h")
    wait_until(lambda: all("counting" in report("cut", n) for n in range(200)))
    creep.kill()
    creep.wait()
    for rig in rigs:
        rig.setpoint = None
    logs = [open(f"cut/r{number}.csv") for number in range(0, 200, 10)]
    for log in logs:
        fcntl.flock(log, fcntl.LOCK_EX)

    alarm = "the furnace was off or turned down, and is being heated again from "
    with open("cut.out", "w") as output:
        creep = start("cut", rigs, hold="1000h", stdout=output)
    wait_until(lambda: all(alarm in report("cut", n) for n in range(200)))
    wait_until(lambda: all(rig.setpoint == 650 for rig in rigs))
    for log in logs:
        log.close()
    creep.send_signal(signal.SIGTERM)
    assert creep.wait(timeout=90) == 1 and all(map(is_safely_off, rigs))
    with open("cut.out") as output:
        named = [line.split()[1] for line in output if f"ALARM: {alarm}" in line]
    assert sorted(named) == sorted(f"r{number}:" for number in range(200))
    assert all(report("cut", n).count(alarm) == 1 for n in range(200))


a_full_lab_with_stuck_rigs_and_nobody_reading()
a_kill_and_then_a_shutdown_with_a_jammed_rig()
a_restart_with_damaged_and_forgotten_progress()
a_shutdown_during_a_lost_request_with_an_open_thermocouple()
a_rupture_during_a_kill_and_a_strain_limit_with_a_very_long_list()
a_full_lab_where_half_of_the_furnaces_run_away()
a_full_lab_after_a_power_cut_with_some_logs_locked()
