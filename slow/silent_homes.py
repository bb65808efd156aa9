#!/usr/bin/env python3
"""Runs the built relay for 75 s on real sockets, while homes go silent in different ways.

Run it from the project's top, on Linux, after `stet build`.
"""
import asyncio
import ctypes
import os
import socket
import struct
import time

PROGRAM = os.environ.get("PROGRAM", "tmp/main")
PORT = int(os.environ.get("PORT", 7000))
NAMES = ["kim", "ann", "bob", "cat", "dan"]
SO_ATTACH_FILTER = 26


def token(name):
    return f"{name}-0123456789abcdef"


class Device:
    """Answers pings until it hangs, and keeps each other line with the time that it came."""

    def __init__(self, name):
        self.name, self.has_hung, self.heard = name, False, {}

    async def connect(self):
        reader, self.writer = await asyncio.open_connection("127.0.0.1", PORT)
        self.reading = asyncio.create_task(self.read(reader))
        self.send(f"HELLO {token(self.name)}")

    async def read(self, reader):
        async for line in reader:
            words = line.decode().split()
            if words[0] != "PING":
                self.heard[" ".join(words)] = time.monotonic()
            elif not self.has_hung:
                self.send(f"PONG {words[1]} {int(time.monotonic() * 1000)}")

    def send(self, line):
        self.writer.write(f"{line}\n".encode())
        self.last_line = time.monotonic()

    def kill_link(self):
        """Drops every packet that comes to this socket, with a filter that only says `return 0`."""
        code = ctypes.create_string_buffer(struct.pack("HBBI", 6, 0, 0, 0))
        program = struct.pack("HP", 1, ctypes.addressof(code))
        link = self.writer.get_extra_info("socket")
        link.setsockopt(socket.SOL_SOCKET, SO_ATTACH_FILTER, program)


async def teach():
    kim, ann, bob, cat, dan = everyone = [Device(name) for name in NAMES]
    for device in everyone:
        await device.connect()
    await asyncio.sleep(2.5)

    # Ann's device hangs, Cat's link dies, and Dan's device hangs partway through a later line.
    ann.has_hung = cat.has_hung = dan.has_hung = True
    cat.kill_link()
    await asyncio.sleep(30)
    dan.writer.write(b"PONG 1")
    await asyncio.sleep(45)

    for device in [ann, cat, dan]:
        assert f"LEFT {device.name}" in kim.heard, f"{device.name} is still here after 75 s"
        assert 60 <= kim.heard[f"LEFT {device.name}"] - device.last_line <= 65
    for device in [ann, dan]:
        assert 60 <= device.heard["BYE silent"] - device.last_line <= 65

    kim.heard.clear()
    kim.send("ROLL\nASK Why?\nCALL ann")
    await asyncio.sleep(1)
    *roll, end, _question, refusal = kim.heard
    assert [line.split()[2] for line in roll] == ["away", "here", "away", "away"], roll
    assert (end, refusal) == ("END", "ERR cannot_call")


async def main():
    tokens = ",".join(f"{name}:{token(name)}" for name in NAMES)
    relay = await asyncio.create_subprocess_exec(
        PROGRAM,
        *f"--listen 127.0.0.1:{PORT} --teacher kim".split(),
        env={**os.environ, "TOKENS": tokens},
        stdout=asyncio.subprocess.PIPE,
    )
    try:
        assert (await relay.stdout.readline()).startswith(b"listening")
        await teach()
    finally:
        relay.terminate()
        code = await relay.wait()
    assert code == 0


asyncio.run(main())
