#!/usr/bin/env python3
"""Plays two very fast rigs for five minutes, at the addresses in a.json and b.json.

Rig b's furnace overshoots for a while during its hold, so its report has a gap.
"""
import asyncio
import json
import math
import threading
import time


class Rig:
    def __init__(self):
        self.revision, self.sample = 0, 0
        self.setpoint, self.demand = None, 0
        self.temperature, self.load, self.seconds_loaded = 20.0, 0.0, 0.0
        self.moved_at = time.monotonic()
        self.drift = 0          # degrees that the furnace is off by
        self.is_silent = False
        self.requests_to_lose = 0
        self.has_open_thermocouple = False
        self.is_jammed = False  # the load won't come off
        self.is_broken = False  # the specimen has ruptured
        self.is_ruined = False  # it was cooled under load

    def move(self):
        now = time.monotonic()
        elapsed, self.moved_at = now - self.moved_at, now
        share = 1 - math.exp(-8 * elapsed)
        self.temperature += ((self.setpoint or 20) + self.drift - self.temperature) * share
        if self.is_broken:
            self.load = 0.0
        elif not self.is_jammed:
            self.load += (self.demand - self.load) * share
        if self.load > 50:
            self.seconds_loaded += elapsed
        self.sample += 1

    def obey(self, request):
        command = request["do"]
        is_current = command == "unload" or request["revision"] == self.revision
        self.revision += 1
        if not is_current:
            return
        if command in ("heat", "cool"):
            setpoint = request.get("setpoint_c")
            if (setpoint or 0) < (self.setpoint or 0) and (self.demand or self.load > 50):
                self.is_ruined = True
            self.setpoint = setpoint
        else:
            self.demand = request.get("demand_n", 0)

    def answer(self, request):
        self.move()
        if request["do"] != "read":
            self.obey(request)
        temperature = 9.9e37 if self.has_open_thermocouple else round(self.temperature, 3)
        return {
            "id": request["id"],
            "revision": self.revision,
            "setpoint_c": self.setpoint,
            "demand_n": self.demand,
            "sample": self.sample,
            "temperature_c": temperature,
            "load_n": round(self.load, 3),
            "stretch_mm": round(self.load * 4e-6 + 0.01 * self.seconds_loaded ** (1 / 3), 6),
        }

    async def talk(self, reader, writer):
        try:
            async for line in reader:
                if self.requests_to_lose > 0:
                    self.requests_to_lose -= 1
                elif not self.is_silent:
                    writer.write(json.dumps(self.answer(json.loads(line))).encode() + b"\n")
        except ConnectionError:
            pass
        writer.close()


loop = asyncio.new_event_loop()
threading.Thread(target=loop.run_forever, daemon=True).start()


def start_rig(port=0):
    """Returns a rig that's listening in the background. Port 0 picks a free one."""
    rig = Rig()
    listening = asyncio.start_server(rig.talk, "127.0.0.1", port)
    rig.server = asyncio.run_coroutine_threadsafe(listening, loop).result()
    rig.port = rig.server.sockets[0].getsockname()[1]
    return rig


if __name__ == "__main__":
    a, b = start_rig(7601), start_rig(7602)
    end = time.monotonic() + 300
    while time.monotonic() < end:
        b.drift = 8 if 8 < b.seconds_loaded < 11 else 0
        time.sleep(0.1)
