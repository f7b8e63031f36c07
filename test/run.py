#!/usr/bin/env python3
"""Runs the built program, $PROGRAM, with real sockets, signals and time, in an empty folder."""
import asyncio
import os
import signal
import sys

sys.dont_write_bytecode = True
from harness import PIPE, check, finish, line, request


async def two_kilns_share_one_heaters_power(studio, worker):
    worker.stdin.write(request("k0", 95) + request("k1", 95))
    while min(kiln.celsius for kiln in studio.kilns) < 88:
        await asyncio.sleep(0.1)

    worker.send_signal(signal.SIGTSTP)  # It has to carry on.
    second = await asyncio.create_subprocess_exec(os.environ["PROGRAM"], "two", stderr=PIPE)
    assert b"another worker" in await second.stderr.read() and await second.wait() == 2

    output = await finish(studio, worker, 6000)
    assert output.count("brought down early") == 2, output


async def many_kilns_with_long_programs_and_unread_output(studio, worker):
    worker.stdin.write(request("k0", 40, segment_count=21_000))  # This nearly fills a line.
    for n in range(1, 100):
        worker.stdin.write(request(f"k{n}", 40))

    # The refusals of these fill the output's pipe, which mustn't hold up the kilns.
    worker.stdin.write(b"nonsense\n" * 50_000)
    await asyncio.sleep(3)
    while min(kiln.celsius for kiln in studio.kilns) < 35:
        await asyncio.sleep(0.1)

    output = await finish(studio, worker, 240_000)
    assert output.count("brought down early") == 100, output[-2000:]


async def pieces_go_into_a_long_program(_studio, worker):
    anneal = {"from": 95, "soak_minutes": 60, "to": 80}
    worker.stdin.write(request("k0", 95, segment_count=21_000, anneal=anneal))
    piece = line(kiln="k0", piece_added=True)
    worker.stdin.write(piece)
    while b"k0: piece added" not in (said := await worker.stdout.readline()):
        if b"refused" in said:
            await asyncio.sleep(0.5)
            worker.stdin.write(piece)

    worker.stdin.write(request("k0", 95, segment_count=21_000, piece_added=True))
    await worker.stdout.readuntil(b"isn't allowed here")
    worker.stdin.write(piece * 5000)
    for _ in range(5000):
        await worker.stdout.readuntil(b"k0: piece added")

    # The soak takes a real hour, so this worker is killed once it has begun.
    worker.send_signal(signal.SIGTERM)
    await worker.stdout.readuntil(b"k0: annealing at 95 C for 60 min")


async def unreadable_input_is_reported(_studio, worker):
    output, errors = await worker.communicate()
    assert worker.returncode == 3 and output == b"", (worker.returncode, output)
    assert b"standard input" in errors, errors


asyncio.run(check(two_kilns_share_one_heaters_power, "two", 6000, 2))
asyncio.run(check(many_kilns_with_long_programs_and_unread_output, "many", 240_000, 100))
asyncio.run(check(pieces_go_into_a_long_program, "pieces", 6000, 1))
asyncio.run(check(unreadable_input_is_reported, "deaf", 6000, 1,
                  stdin=os.open(".", os.O_RDONLY), stderr=PIPE))
