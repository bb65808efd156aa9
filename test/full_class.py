#!/usr/bin/env python3
"""Runs the built relay with 200 pupils on real sockets, with the longest lines, a full turn and calls."""
import asyncio

from harness import Device, running_relay

PUPILS = ["near", "far"] + [f"pupil{i}" for i in range(198)]
QUESTION = "q" * (1024 - len("ASK "))


async def react(device, n, seconds):
    assert await device.next("QUESTION") == f"QUESTION {n} {QUESTION}"
    await asyncio.sleep(seconds)
    raised = device.clock()
    device.send(f"HAND {n} {raised}")
    assert await device.next("RAISED") == f"RAISED {n} {device.name} {raised - device.seen}"


async def teach():
    teacher, near, far = Device("kim"), Device("near"), Device("far", delay=1, clock_error=-3600)
    everyone = [teacher, near, far] + [Device(name) for name in PUPILS[2:]]
    await asyncio.gather(*(device.connect() for device in everyone))

    # The far hand is a second quicker, and arrives a second later.
    teacher.send(f"ASK {QUESTION}")
    n = (await teacher.next("QUESTION")).split()[1]
    await asyncio.gather(react(near, n, 1.2), react(far, n, 0.2))
    for device in everyone:
        assert await device.next("FLOOR") == f"FLOOR {n} far"

    # Everyone pastes the longest line that's only refused, all at once.
    for device in everyone:
        device.send(f"SAY {n} ".ljust(65_536, "a"))
    for device in everyone:
        assert await device.next("ERR") == "ERR too_long"

    near.send(f"SAY {n} Me, me!")
    assert await near.next("ERR") == "ERR not_your_turn"
    answer = "a" * (1024 - len(f"SAY {n} "))
    for _ in range(101):
        far.send(f"SAY {n} {answer}")
    for device in everyone:
        for _ in range(100):
            assert await device.next("ANSWER") == f"ANSWER {n} far {answer}"
    assert await far.next("ERR") == "ERR said_enough"

    teacher.send("ROLL")
    delay, clock_error = map(int, (await teacher.next("PUPIL far here 1 ")).split()[4:])
    assert delay >= 1000 and abs(clock_error + 3_600_000) <= delay, (delay, clock_error)
    return n, everyone


async def call_on_the_rest(n, everyone):
    """After the near hand's turn, the teacher calls on each pupil who didn't raise one."""
    teacher = everyone[0]
    teacher.send("NEXT")
    for device in everyone:
        assert await device.next("FLOOR") == f"FLOOR {n} near"
    for name in PUPILS[2:]:
        teacher.send(f"NEXT\nCALL {name}")
    for device in everyone:
        for name in PUPILS[2:]:
            assert await device.next("FLOOR") == f"FLOOR {n} {name}"
    everyone[-1].send(f"SAY {n} 56")
    for device in everyone:
        assert await device.next("ANSWER") == f"ANSWER {n} {PUPILS[-1]} 56"

    teacher.send("NEXT")
    for name in PUPILS + ["n" * (1024 - len("CALL "))]:
        teacher.send(f"CALL {name}")
        assert await teacher.next("ERR") == "ERR cannot_call"


async def main(*flags, with_calls=False):
    # The limit outlasts this script, so the floor can only be given on the evidence of pongs.
    async with running_relay(PUPILS, "--waiting-limit", "10m", *flags):
        n, everyone = await asyncio.wait_for(teach(), 50)
        if with_calls:
            await asyncio.wait_for(call_on_the_rest(n, everyone), 50)


asyncio.run(main())
asyncio.run(main("--record", "class", with_calls=True))
