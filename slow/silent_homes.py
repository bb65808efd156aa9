#!/usr/bin/env python3
"""Runs the built relay for 75 s on real sockets, while homes go silent in different ways.

Run it from the project's top, on Linux, after `stet build`.
"""
import asyncio
import ctypes
import pathlib
import socket
import struct
import sys

sys.path.append(str(pathlib.Path(__file__).resolve().parent.parent / "test"))
from harness import Device, running_relay

PUPILS = ["ann", "bob", "cat", "dan"]
SO_ATTACH_FILTER = 26


def kill_link(device):
    """Drops every packet that comes to its socket, with a filter that only says `return 0`."""
    code = ctypes.create_string_buffer(struct.pack("HBBI", 6, 0, 0, 0))
    program = struct.pack("HP", 1, ctypes.addressof(code))
    device.socket.setsockopt(socket.SOL_SOCKET, SO_ATTACH_FILTER, program)


async def teach():
    kim, ann, bob, cat, dan = everyone = [Device(name) for name in ["kim"] + PUPILS]
    for device in everyone:
        await device.connect()
    await asyncio.sleep(2.5)

    # Ann's device hangs, Cat's link dies, and Dan's device hangs partway through a later line.
    ann.has_hung = cat.has_hung = dan.has_hung = True
    kill_link(cat)
    await asyncio.sleep(30)
    dan.writer.write(b"PONG 1")
    await asyncio.sleep(45)

    for device in [ann, cat, dan]:
        assert f"LEFT {device.name}" in kim.heard_at, f"{device.name} is still here after 75 s"
        assert 60 <= kim.heard_at[f"LEFT {device.name}"] - device.sent_at <= 65
    for device in [ann, dan]:
        assert 60 <= device.heard_at["BYE silent"] - device.sent_at <= 65

    kim.heard_at.clear()
    kim.send("ROLL\nASK Why?\nCALL ann")
    await asyncio.sleep(1)
    *roll, end, _question, refusal = kim.heard_at
    assert [line.split()[2] for line in roll] == ["away", "here", "away", "away"], roll
    assert (end, refusal) == ("END", "ERR cannot_call")


async def main():
    async with running_relay(PUPILS):
        await teach()


asyncio.run(main())
