#!/usr/bin/env python3
"""Runs the built program, $PROGRAM, with a loose thermocouple, and then holds it up."""
import asyncio
import signal
import sys

sys.dont_write_bytecode = True
from run import check, finish, request
from kilns import Kiln

to_hold_up = []  # A worker here is stopped when it next reads a kiln whose heater is on.
read_thermometer = Kiln.thermometer


def hold_up_and_read(kiln, line):
    if to_hold_up and kiln.is_on:
        to_hold_up.pop().send_signal(signal.SIGSTOP)
    return read_thermometer(kiln, line)


async def only_true_readings_are_believed(studio, worker):
    kiln = studio.kilns[0]
    kiln.wrong_reading = "1372"
    worker.stdin.write(request("k0", 95, safe_cooling=18000))
    await worker.stdout.readuntil(b"started at 1372 C")
    kiln.wrong_reading = None
    await worker.stdout.readuntil(b"started at 20 C")
    while kiln.celsius < 88:
        await asyncio.sleep(0.1)

    kiln.wrong_reading = "1372"
    await worker.stdout.readuntil(b"ALARM: the thermometer")
    await asyncio.sleep(3)
    kiln.wrong_reading = None
    await worker.stdout.readuntil(b"alarm over: the thermometer")
    assert kiln.celsius < 130, kiln.celsius

    # The heater goes on heating while no turn passes, and the worker has to believe where that led,
    # and say so. The answer that it finds waiting is long out of date.
    to_hold_up.append(worker)
    while to_hold_up:
        await asyncio.sleep(0.1)
    await asyncio.sleep(12)
    worker.send_signal(signal.SIGCONT)
    await asyncio.sleep(3)

    output = await finish(studio, worker, 6000)
    assert "ALARM: the thermometer" not in output, output
    assert "ALARM: the kiln is hotter than its program" in output, output


Kiln.thermometer = hold_up_and_read
asyncio.run(check(only_true_readings_are_believed, "loose", 6000, 1))
