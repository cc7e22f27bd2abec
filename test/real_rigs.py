#!/usr/bin/env python3
"""Runs the built program against the demo's rigs, with real sockets, signals, pipes and time."""
import json
import os
import pathlib
import pty
import signal
import socket
import subprocess
import sys
import termios
import time

sys.dont_write_bytecode = True
sys.path.insert(0, str(pathlib.Path(__file__).resolve().parent.parent / "demo"))
from rigs import start_rig

started = []


def start(folder, rigs, hold, times={}, **streams):
    files = []
    for number, rig in enumerate(rigs):
        files.append(f"{folder}-{number}.json")
        pathlib.Path(files[-1]).write_text(json.dumps({
            "name": f"r{number}", "controller": f"127.0.0.1:{rig.port}",
            "target_c": 650, "band_low_c": 647, "band_high_c": 653, "soak": "300ms",
            "load_n": 12000, "load_tolerance_n": 120, "unloaded_within_n": 50, "hold": hold,
            "steady_for": "300ms", "poll_every": "100ms", "quiet_after": "3s", "alarm_after": "5s",
            **times,
        }))
    streams.setdefault("stdout", subprocess.DEVNULL)
    started.append(subprocess.Popen([os.environ["PROGRAM"], "--out", folder, *files], **streams))
    return started[-1]


def wait_until(condition):
    deadline = time.monotonic() + 90
    while not condition():
        assert time.monotonic() < deadline, "it didn't happen in time"
        time.sleep(0.05)


def report(folder, number):
    path = pathlib.Path(folder, f"r{number}.txt")
    return path.read_text() if path.exists() else ""


def is_safely_off(rig):
    return rig.setpoint is None and rig.demand == 0 and not rig.is_ruined


def a_full_lab_with_stuck_rigs_and_nobody_reading():
    rigs = [start_rig() for _ in range(200)]
    creep = start("lab", rigs, "3s", stdout=subprocess.PIPE)
    stuck, working = rigs[:50], rigs[50:]

    def stick_once_loaded():
        for rig in stuck:
            rig.is_silent = rig.demand > 0
        return all(rig.is_silent for rig in stuck)

    wait_until(stick_once_loaded)
    wait_until(lambda: all(rig.seconds_loaded > 3 and is_safely_off(rig) for rig in working))
    assert all(rig.setpoint == 650 for rig in stuck)
    for rig in stuck:
        rig.is_silent = False
    output, _ = creep.communicate(timeout=90)
    assert len(output) > 2 * 65536, "the pipe never filled"
    assert creep.returncode == 0 and all(map(is_safely_off, rigs))
    assert all("complete; unloaded, furnace off" in report("lab", n) for n in range(200))


def a_kill_and_then_a_shutdown_with_a_jammed_rig():
    jammed, free = rigs = [start_rig(), start_rig()]
    creep = start("jam", rigs, "1000h")
    wait_until(lambda: all("counting" in report("jam", n) for n in range(2)))
    creep.kill()
    creep.wait()

    # Neither of this run's outputs leads anywhere, as when its terminal has closed.
    creep = start("jam", rigs, "1000h", stdout=subprocess.PIPE, stderr=subprocess.STDOUT)
    creep.stdout.close()
    wait_until(lambda: all("supervisor down" in report("jam", n) for n in range(2)))
    jammed.is_jammed = True
    creep.send_signal(signal.SIGTERM)
    wait_until(lambda: is_safely_off(free) and "unloading is not confirmed" in report("jam", 0))
    assert creep.poll() is None
    creep.send_signal(signal.SIGINT)
    assert creep.wait(timeout=90) == 4
    assert jammed.setpoint == 650 and not jammed.is_ruined


def a_shutdown_during_a_lost_request_with_an_open_thermocouple():
    rig = start_rig()
    times = {"reply_within": "1h", "quiet_after": "1h", "alarm_after": "1h"}
    creep = start("lost", [rig], "1000h", times)
    wait_until(lambda: "counting" in report("lost", 0))
    rig.has_open_thermocouple = True
    wait_until(lambda: "temperature sensor quiet" in report("lost", 0))
    rig.requests_to_lose = 1
    wait_until(lambda: rig.requests_to_lose == 0)
    creep.send_signal(signal.SIGTERM)
    assert creep.wait(timeout=90) == 1 and is_safely_off(rig)


def paused_terminal():
    """Returns a terminal where Ctrl-S has been pressed."""
    _, terminal = pty.openpty()
    termios.tcflow(terminal, termios.TCOOFF)
    return terminal


def closed_pipe():
    reader, writer = os.pipe()
    os.close(reader)
    return writer


def a_closed_pipe_and_a_paused_terminal():
    rig = start_rig()
    creep = start("paused", [rig], "1s", stdout=closed_pipe(), stderr=paused_terminal())
    assert creep.wait(timeout=60) == 0 and is_safely_off(rig)


def a_closed_pipe_and_each_kind_of_standard_error():
    file = os.open("errors.txt", os.O_WRONLY | os.O_CREAT)
    sockets = [end.detach() for end in socket.socketpair()]
    streams = [os.pipe(), pty.openpty(), sockets, (os.open("errors.txt", os.O_RDONLY), file)]
    for number, (reader, writer) in enumerate(streams):
        os.write(writer, b"earlier ")
        creep = start(f"closed{number}", [start_rig()], "1s", stdout=closed_pipe(), stderr=writer)
        assert creep.wait(timeout=60) == 0
        printed = os.read(reader, 65536)
        assert printed.startswith(b"earlier "), printed
        assert b"r0: complete; unloaded, furnace off" in printed, printed


def a_pager_that_reads_one_page():
    rigs = [start_rig() for _ in range(100)]
    creep = start("pager", rigs, "1s", stdout=subprocess.PIPE)
    wait_until(lambda: all(rig.seconds_loaded > 1 and is_safely_off(rig) for rig in rigs))
    os.read(creep.stdout.fileno(), 8192)
    assert creep.wait(timeout=60) == 0, f"it exited with {creep.returncode}"


try:
    a_full_lab_with_stuck_rigs_and_nobody_reading()
    a_kill_and_then_a_shutdown_with_a_jammed_rig()
    a_shutdown_during_a_lost_request_with_an_open_thermocouple()
    a_pager_that_reads_one_page()
    a_closed_pipe_and_a_paused_terminal()
    a_closed_pipe_and_each_kind_of_standard_error()
finally:
    for process in started:
        process.kill()
