#!/usr/bin/env python3
"""Runs the built program, $PROGRAM, from bash on a terminal, and presses Ctrl-Z."""
import asyncio
import fcntl
import os
import random
import signal
import sys
import termios
from pathlib import Path

sys.dont_write_bytecode = True
from harness import close_studio, kiln_entry, open_studio, request

CTRL_Z = b"\x1a"
KEYS = [CTRL_Z, b"ls /nonexist\n", b"fg\n", b"bg\n", b"\n", b"half a line"]

# Scripts that start the worker. The last three are safe however quickly the keys come.
PLAIN = '"$PROGRAM" .\necho "ended with $?"'
EXEC = 'exec "$PROGRAM" .'
TRAPPED = f"trap '' TTIN TTOU\nstty tostop\n{PLAIN}"
PIPED = f"trap '' TTIN TTOU\ncat | {PLAIN}"


class Shop:
    """One pretend kiln, and a terminal from which its worker is started."""

    def __init__(self, number):
        self.folder = Path(f"shop{number}")
        self.entry = kiln_entry("a", number, heating=600, heat_loss=30)
        self.screen = b""
        self.job = None

    async def open(self):
        self.studio = await open_studio(self.folder, 6000, [self.entry])
        self.kiln = self.studio.kilns[0]
        self.terminal, device = os.openpty()
        self.shell = await asyncio.create_subprocess_exec(
            "bash", "--norc", "+o", "history", "-i", cwd=self.folder,
            env={**os.environ, "PS1": "prompt> "},
            stdin=device, stdout=device, stderr=device, start_new_session=True,
            preexec_fn=lambda: fcntl.ioctl(0, termios.TIOCSCTTY, 0))
        self.device = device
        asyncio.get_running_loop().add_reader(self.terminal, self.show)

    def show(self):
        self.screen += os.read(self.terminal, 4096)

    async def close(self):
        try:
            if self.job:
                os.killpg(self.job, signal.SIGKILL)
        except ProcessLookupError:
            pass  # It has ended by itself.
        self.shell.kill()
        await self.shell.wait()
        close_studio(self.studio)

    def type(self, keys):
        os.write(self.terminal, keys)

    async def until(self, what, has_happened):
        for _ in range(600):
            if has_happened():
                return
            await asyncio.sleep(0.05)
        raise AssertionError(f"never saw {what}:\n{self.screen.decode()}")

    async def see(self, words):
        """Waits for these words, and forgets the screen up to their end."""
        await self.until(words, lambda: words in self.screen)
        self.screen = self.screen.split(words, 1)[1]

    async def start_firing(self, script):
        """Runs a script that starts the worker, types a firing, and waits for the heater."""
        path = self.folder / "start.sh"
        path.write_text(f"#!/bin/sh\n{script}\n")
        path.chmod(0o755)
        await self.see(b"prompt> ")
        self.type(b"./start.sh\n")
        await self.until("an order", lambda: self.kiln.last_order)
        self.job = os.tcgetpgrp(self.terminal)
        self.type(request("a", 482))
        await self.until("the heater on", lambda: self.kiln.is_on)

    async def expect_orders(self):
        await asyncio.sleep(0.5)
        for _ in range(3):
            latest = self.kiln.last_order
            await self.until("another order", lambda: self.kiln.last_order > latest)


async def a_command_at_the_prompt_leaves_the_worker_running(shop):
    await shop.start_firing(PLAIN)
    shop.type(CTRL_Z)
    await shop.see(b"prompt> ")
    await asyncio.sleep(0.5)
    shop.type(b"ls /nonexist\n")
    await shop.expect_orders()


def nothing_typed_freezes_it(script, pause, seed):
    async def story(shop):
        await shop.start_firing(script)
        for keys in [CTRL_Z] + random.Random(seed).choices(KEYS, k=12):
            shop.type(keys)
            await asyncio.sleep(pause)
        await shop.expect_orders()

    return story


async def a_worker_that_gives_up_its_input_says_so_and_exits_with_3(shop):
    await shop.start_firing(f"trap : QUIT\n{PLAIN}")  # The script has to outlive the stop.
    shop.type(CTRL_Z)
    await shop.see(b"no more input is read")
    shop.type(b"fg\n")
    await shop.until("the job in front", lambda: os.tcgetpgrp(shop.terminal) == shop.job)
    await shop.expect_orders()
    os.killpg(shop.job, signal.SIGQUIT)
    await shop.see(b"a: brought down early")
    await shop.see(b"annealer: couldn't read standard input")
    await shop.see(b"ended with 3")


async def a_worker_that_leads_its_job_keeps_its_input(shop):
    await shop.start_firing(EXEC)
    shop.type(CTRL_Z)
    await shop.expect_orders()
    shop.type(b"nonsense\n")
    await shop.see(b"line 2 refused")


async def check(number, story):
    shop = Shop(number)
    await shop.open()
    try:
        await story(shop)
    finally:
        await shop.close()


async def main():
    # The worker and the shell race for what's typed, so one try shows little.
    stories = [a_command_at_the_prompt_leaves_the_worker_running] * 20
    for script, pause in [(PLAIN, 0.5), (EXEC, 0.001), (TRAPPED, 0.001), (PIPED, 0.001)]:
        stories += [nothing_typed_freezes_it(script, pause, seed) for seed in range(6)]
    stories += [a_worker_that_gives_up_its_input_says_so_and_exits_with_3,
                a_worker_that_leads_its_job_keeps_its_input]
    checks = [check(number, story) for number, story in enumerate(stories)]
    failures = [e for e in await asyncio.gather(*checks, return_exceptions=True) if e]
    assert not failures, f"{len(failures)} of {len(stories)} failed, such as: {failures[0]!r}"


asyncio.run(main())
