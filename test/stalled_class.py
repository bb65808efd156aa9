#!/usr/bin/env python3
"""Runs the built relay with 200 pupils, of whom 199 can't keep up with the longest answer."""
import asyncio
import socket

from harness import Device, running_relay

STALLED = [f"pupil{i}" for i in range(199)]


async def connect_and_stall(device):
    # Otherwise the system would hold megabytes for a link on the loopback address.
    device.socket.setsockopt(socket.SOL_SOCKET, socket.SO_RCVBUF, 2048)
    device.socket.setsockopt(socket.IPPROTO_TCP, socket.TCP_MAXSEG, 1400)
    device.has_hung = True
    await device.connect()
    device.writer.transport.pause_reading()


async def teach():
    teacher, ann, *stalled = [Device(name) for name in ["kim", "ann"] + STALLED]
    for device in [teacher, ann]:
        await device.connect()
    for device in stalled:
        await connect_and_stall(device)

    teacher.send("ASK Why?")
    number = (await ann.next("QUESTION")).split()[1]
    await asyncio.sleep(0.2)
    ann.send(f"HAND {number} {ann.clock()}")
    await ann.next("FLOOR")

    answer = "a" * (1024 - len(f"SAY {number} "))
    for _ in range(100):
        ann.send(f"SAY {number} {answer}")
        for device in [teacher, ann]:
            assert await device.next("ANSWER") == f"ANSWER {number} ann {answer}"

    # This leaves each stalled home just short of being disconnected.
    remark = "t" * (1024 - len("TELL "))
    for _ in range(140):
        teacher.send(f"TELL {remark}")
        for device in [teacher, ann]:
            assert await device.next("TEACHER") == f"TEACHER {remark}"

    for device in stalled:
        assert device.shown.empty(), "a stalled home went on reading"
        device.writer.close()


async def main(*flags):
    async with running_relay(["ann"] + STALLED, "--waiting-limit", "100ms", *flags):
        await teach()


asyncio.run(main())
asyncio.run(main("--record", "class"))
