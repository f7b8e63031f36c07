"""What the scripts in this folder share. It has no #! line, so it isn't run as a test."""
import asyncio
import json
import os
import signal
import sys
from pathlib import Path

sys.path.insert(0, str(Path(__file__).resolve().parent.parent / "demo"))
from kilns import Kiln, Studio

PORT = int(os.environ["PORT"])
PIPE = asyncio.subprocess.PIPE


def kiln_entry(name, number, heating, heat_loss):
    """Describes a 6 kW kiln. Each number has its own loopback address."""
    host = f"127.0.0.{number + 1}"
    return {"name": name, "watts": 6000, "heating": heating, "heat_loss": heat_loss,
            "thermometer": f"{host}:{PORT}", "switch": f"{host}:{PORT + 1}"}


async def open_studio(folder, limit, kilns):
    """Makes a folder with a studio file, and starts the pretend kilns that it names."""
    config = {"limit_watts": limit, "turn_seconds": 1, "kilns": kilns}
    os.mkdir(folder)
    Path(folder, "studio.json").write_text(json.dumps(config))
    studio = Studio(config)
    await studio.listen()
    return studio


def close_studio(studio):
    for server in studio.servers:
        server.close()


def line(**fields):
    return json.dumps(fields).encode() + b"\n"


def request(kiln, peak, segment_count=1, safe_cooling=3600, **more):
    program = [{"rate": 54000, "to": peak, "soak_minutes": 60}] * segment_count
    return line(kiln=kiln, safe_cooling=safe_cooling, program=program, **more)


async def finish(studio, worker, limit):
    """Stops the worker, and returns the rest of its output."""
    worker.send_signal(signal.SIGTERM)
    output = (await worker.stdout.read()).decode()
    assert await worker.wait() == 0, output
    assert studio.watts() == 0 and studio.peak_watts == limit, studio.peak_watts
    return output


async def check(story, folder, limit, kiln_count, stdin=PIPE, stderr=None):
    """Starts a worker on quick pretend kilns, and plays a story with them."""
    kilns = [kiln_entry(f"k{n}", n, heating=54000, heat_loss=5000) for n in range(kiln_count)]
    studio = await open_studio(folder, limit, kilns)
    worker = await asyncio.create_subprocess_exec(
        os.environ["PROGRAM"], folder, stdin=stdin, stdout=PIPE, stderr=stderr)
    try:
        await asyncio.wait_for(story(studio, worker), 120)
    finally:
        if worker.returncode is None:
            worker.kill()
            await worker.wait()
        close_studio(studio)
