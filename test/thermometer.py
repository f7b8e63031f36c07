#!/usr/bin/env python3
"""Runs the built program, $PROGRAM, with a loose thermocouple."""
import asyncio
import sys

sys.dont_write_bytecode = True
from harness import check, finish, request


async def only_true_readings_are_believed(studio, worker):
    kiln = studio.kilns[0]
    kiln.wrong_reading = "1372"
    worker.stdin.write(request("k0", 95, safe_cooling=18000))
    await worker.stdout.readuntil(b"started at 1372 C")
    kiln.wrong_reading = None
    await worker.stdout.readuntil(b"started at 20 C")
    while kiln.celsius < 88:
        await asyncio.sleep(0.1)

    kiln.wrong_reading = "1372"
    await worker.stdout.readuntil(b"ALARM: the thermometer")
    await asyncio.sleep(3)
    kiln.wrong_reading = None
    await worker.stdout.readuntil(b"alarm over: the thermometer")
    assert kiln.celsius < 130, kiln.celsius

    await asyncio.sleep(3)
    output = await finish(studio, worker, 6000)
    assert "ALARM: the thermometer" not in output, output


asyncio.run(check(only_true_readings_are_believed, "loose", 6000, 1))
