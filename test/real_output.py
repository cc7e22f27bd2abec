#!/usr/bin/env python3
"""Runs the built program with outputs that are closed, paused or left unread."""
import os
import pty
import socket
import subprocess
import sys
import termios

sys.dont_write_bytecode = True
from harness import is_safely_off, start, start_rig, wait_until


def paused_terminal():
    """Returns a terminal where Ctrl-S has been pressed."""
    _, terminal = pty.openpty()
    termios.tcflow(terminal, termios.TCOOFF)
    return terminal


def closed_pipe():
    reader, writer = os.pipe()
    os.close(reader)
    return writer


def a_closed_pipe_and_a_paused_terminal():
    rig = start_rig()
    creep = start("paused", [rig], stdout=closed_pipe(), stderr=paused_terminal())
    assert creep.wait(timeout=60) == 0 and is_safely_off(rig)


def a_closed_pipe_and_each_kind_of_standard_error():
    file = os.open("errors.txt", os.O_WRONLY | os.O_CREAT)
    sockets = [end.detach() for end in socket.socketpair()]
    streams = [os.pipe(), pty.openpty(), sockets, (os.open("errors.txt", os.O_RDONLY), file)]
    for number, (reader, writer) in enumerate(streams):
        os.write(writer, b"earlier ")
        creep = start(f"closed{number}", [start_rig()], stdout=closed_pipe(), stderr=writer)
        assert creep.wait(timeout=60) == 0
        printed = os.read(reader, 65536)
        assert printed.startswith(b"earlier "), printed
        assert b"r0: complete; unloaded, furnace off" in printed, printed


def a_pager_that_reads_one_page():
    rigs = [start_rig() for _ in range(100)]
    creep = start("pager", rigs, stdout=subprocess.PIPE)
    wait_until(lambda: all(rig.seconds_loaded > 1 and is_safely_off(rig) for rig in rigs))
    os.read(creep.stdout.fileno(), 8192)
    assert creep.wait(timeout=60) == 0, f"it exited with {creep.returncode}"


a_pager_that_reads_one_page()
a_closed_pipe_and_a_paused_terminal()
a_closed_pipe_and_each_kind_of_standard_error()
