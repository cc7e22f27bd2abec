"""Starts the built program and the demo's rigs, for the scripts in this folder."""
import atexit
import json
import os
import pathlib
import subprocess
import sys
import time

sys.path.insert(0, str(pathlib.Path(__file__).resolve().parent.parent / "demo"))
from rigs import start_rig


def start(folder, rigs, stdout=subprocess.DEVNULL, stderr=None, **fields):
    """Runs a very quick program on each rig. `fields` replace or add to the program file's."""
    files = []
    for number, rig in enumerate(rigs):
        files.append(f"{folder}-{number}.json")
        pathlib.Path(files[-1]).write_text(json.dumps({
            "name": f"r{number}", "controller": f"127.0.0.1:{rig.port}",
            "target_c": 650, "band_low_c": 647, "band_high_c": 653, "soak": "300ms",
            "load_n": 12000, "load_tolerance_n": 120, "unloaded_within_n": 50, "hold": "1s",
            "steady_for": "300ms", "poll_every": "100ms", "quiet_after": "3s", "alarm_after": "5s",
            **fields,
        }))
    command = [os.environ["PROGRAM"], "--out", folder, *files]
    creep = subprocess.Popen(command, stdout=stdout, stderr=stderr)
    atexit.register(creep.kill)
    return creep


def wait_until(condition):
    deadline = time.monotonic() + 90
    while not condition():
        assert time.monotonic() < deadline, "it didn't happen in time"
        time.sleep(0.05)


def report(folder, number):
    path = pathlib.Path(folder, f"r{number}.txt")
    return path.read_text() if path.exists() else ""


def is_safely_off(rig):
    return rig.setpoint is None and rig.demand == 0 and not rig.is_ruined
