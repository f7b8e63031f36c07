#!/usr/bin/env python3
"""Runs the built program, $PROGRAM, and holds it up with SIGSTOP while its heater is on."""
import asyncio
import signal
import sys

sys.dont_write_bytecode = True
from harness import Kiln, check, finish, request

to_hold_up = []  # A worker here is stopped when it next reads a kiln whose heater is on.
read_thermometer = Kiln.thermometer


def hold_up_and_read(kiln, line):
    if to_hold_up and kiln.is_on:
        to_hold_up.pop().send_signal(signal.SIGSTOP)
    return read_thermometer(kiln, line)


async def overheating_in_a_hold_up_is_believed_and_reported(studio, worker):
    worker.stdin.write(request("k0", 95, safe_cooling=18000))
    while studio.kilns[0].celsius < 88:
        await asyncio.sleep(0.1)

    # The heater goes on heating while no turn passes, and the worker has to believe where that led,
    # and say so. The answer that it finds waiting is long out of date.
    to_hold_up.append(worker)
    while to_hold_up:
        await asyncio.sleep(0.1)
    await asyncio.sleep(12)
    worker.send_signal(signal.SIGCONT)
    await asyncio.sleep(3)

    output = await finish(studio, worker, 6000)
    assert "ALARM: the thermometer" not in output, output
    assert "ALARM: the kiln is hotter than its program" in output, output


Kiln.thermometer = hold_up_and_read
asyncio.run(check(overheating_in_a_hold_up_is_believed_and_reported, "held", 6000, 1))
