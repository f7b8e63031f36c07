"""Pretend kilns, with the thermometers and switches that a studio.json names.

usage: python3 demo/kilns.py demo/studio.json

They stop by themselves after ten minutes.
"""
import asyncio
import json
import math
import sys
import time


class Kiln:
    def __init__(self, entry, room):
        self.entry = entry
        self.room = room
        self.celsius = room
        self.updated = time.monotonic()
        self.is_on = False
        self.last_order = 0
        self.wrong_reading = None  # what its thermometer says in place of the truth

    def catch_up(self):
        now = time.monotonic()
        loss = self.entry["heat_loss"] / 100
        resting = self.room + (self.entry["heating"] / loss if self.is_on else 0)
        hours = (now - self.updated) / 3600
        self.celsius = resting + (self.celsius - resting) * math.exp(-loss * hours)
        self.updated = now

    def thermometer(self, _line):
        self.catch_up()
        return self.wrong_reading or f"{self.celsius:.2f}"

    def switch(self, line):
        self.catch_up()
        state, number = line.split()
        if int(number) > self.last_order:
            self.last_order = int(number)
            self.is_on = state == "ON"
        return f"{'ON' if self.is_on else 'OFF'} {self.last_order}"


class Studio:
    def __init__(self, config):
        self.kilns = [Kiln(entry, config.get("room", 20)) for entry in config["kilns"]]
        self.peak_watts = 0
        self.servers = []

    def watts(self):
        return sum(kiln.entry["watts"] for kiln in self.kilns if kiln.is_on)

    async def listen(self):
        for kiln in self.kilns:
            await self.serve(kiln.entry["thermometer"], kiln.thermometer)
            await self.serve(kiln.entry["switch"], kiln.switch)

    async def serve(self, address, device):
        async def answer(reader, writer):
            try:
                if line := await reader.readline():
                    writer.write(device(line.decode()).encode() + b"\n")
                    self.peak_watts = max(self.peak_watts, self.watts())
            except ConnectionError:
                pass  # The worker gave up on this call.
            writer.close()

        host, port = address.rsplit(":", 1)
        self.servers.append(await asyncio.start_server(answer, host, int(port)))


async def main(path):
    with open(path) as file:
        studio = Studio(json.load(file))
    await studio.listen()
    for _ in range(600):
        await asyncio.sleep(1)
        kilns = (f"{k.entry['name']} {k.celsius:4.0f} C {'ON ' if k.is_on else '   '}" for k in studio.kilns)
        print(*kilns, f"{studio.watts():6} W", sep=" | ", flush=True)


if __name__ == "__main__":
    asyncio.run(main(sys.argv[1]))
