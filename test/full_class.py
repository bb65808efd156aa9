#!/usr/bin/env python3
"""Runs the built relay with 200 pupils on real sockets, with the longest lines, a full turn and calls."""
import asyncio
import os
import time

PORT = int(os.environ["PORT"])
PUPILS = ["near", "far"] + [f"pupil{i}" for i in range(198)]
QUESTION = "q" * (1024 - len("ASK "))


def token(name):
    return f"{name}-0123456789abcdef"


class Device:
    """Answers pings and stamps questions, over a link that takes `delay` seconds each way."""

    def __init__(self, name, delay=0, clock_error=0):
        self.name, self.delay, self.clock_error = name, delay, clock_error
        self.down, self.up, self.shown = asyncio.Queue(), asyncio.Queue(), asyncio.Queue()

    async def connect(self):
        reader, self.writer = await asyncio.open_connection("127.0.0.1", PORT)
        work = [self.read(reader), carry(self.down, self.handle), carry(self.up, self.writer.write)]
        self.tasks = [asyncio.create_task(each) for each in work]
        self.send(f"HELLO {token(self.name)}")
        await self.next("WELCOME")

    async def read(self, reader):
        async for line in reader:
            self.down.put_nowait((time.monotonic() + self.delay, line.decode().rstrip("\n")))

    def send(self, line):
        self.up.put_nowait((time.monotonic() + self.delay, f"{line}\n".encode()))

    def clock(self):
        return int((time.time() + self.clock_error) * 1000)

    def handle(self, line):
        words = line.split()
        if words[0] == "PING":
            return self.send(f"PONG {words[1]} {self.clock()}")
        if words[0] == "QUESTION" and self.name in PUPILS:
            self.seen = self.clock()
            self.send(f"SEEN {words[1]} {self.seen}")
        self.shown.put_nowait(line)

    async def next(self, start):
        while not (line := await self.shown.get()).startswith(start):
            assert not line.startswith(("ERR", "BYE", "ANSWER")), f"{self.name} got {line}"
        return line

    async def react(self, n, seconds):
        assert await self.next("QUESTION") == f"QUESTION {n} {QUESTION}"
        await asyncio.sleep(seconds)
        raised = self.clock()
        self.send(f"HAND {n} {raised}")
        assert await self.next("RAISED") == f"RAISED {n} {self.name} {raised - self.seen}"


async def carry(wire, deliver):
    while True:
        due, line = await wire.get()
        await asyncio.sleep(due - time.monotonic())
        deliver(line)


async def teach(relay):
    assert (await relay.stdout.readline()).startswith(b"listening")
    teacher, near, far = Device("kim"), Device("near"), Device("far", delay=1, clock_error=-3600)
    everyone = [teacher, near, far] + [Device(name) for name in PUPILS[2:]]
    await asyncio.gather(*(device.connect() for device in everyone))

    # The far hand is a second quicker, and arrives a second later.
    teacher.send(f"ASK {QUESTION}")
    n = (await teacher.next("QUESTION")).split()[1]
    await asyncio.gather(near.react(n, 1.2), far.react(n, 0.2))
    for device in everyone:
        assert await device.next("FLOOR") == f"FLOOR {n} far"

    # Everyone pastes the longest line that's only refused, all at once.
    for device in everyone:
        device.send(f"SAY {n} ".ljust(65_536, "a"))
    for device in everyone:
        assert await device.next("ERR") == "ERR too_long"

    near.send(f"SAY {n} Me, me!")
    assert await near.next("ERR") == "ERR not_your_turn"
    answer = "a" * (1024 - len(f"SAY {n} "))
    for _ in range(101):
        far.send(f"SAY {n} {answer}")
    for device in everyone:
        for _ in range(100):
            assert await device.next("ANSWER") == f"ANSWER {n} far {answer}"
    assert await far.next("ERR") == "ERR said_enough"

    teacher.send("ROLL")
    delay, clock_error = map(int, (await teacher.next("PUPIL far here 1 ")).split()[4:])
    assert delay >= 1000 and abs(clock_error + 3_600_000) <= delay, (delay, clock_error)
    return n, everyone


async def call_on_the_rest(n, everyone):
    """After the near hand's turn, the teacher calls on each pupil who didn't raise one."""
    teacher = everyone[0]
    teacher.send("NEXT")
    for device in everyone:
        assert await device.next("FLOOR") == f"FLOOR {n} near"
    for name in PUPILS[2:]:
        teacher.send(f"NEXT\nCALL {name}")
    for device in everyone:
        for name in PUPILS[2:]:
            assert await device.next("FLOOR") == f"FLOOR {n} {name}"
    everyone[-1].send(f"SAY {n} 56")
    for device in everyone:
        assert await device.next("ANSWER") == f"ANSWER {n} {PUPILS[-1]} 56"

    teacher.send("NEXT")
    for name in PUPILS + ["n" * (1024 - len("CALL "))]:
        teacher.send(f"CALL {name}")
        assert await teacher.next("ERR") == "ERR cannot_call"


async def main(*flags, with_calls=False):
    tokens = ",".join(f"{name}:{token(name)}" for name in ["kim"] + PUPILS)

    # The limit outlasts this script, so the floor can only be given on the evidence of pongs.
    relay = await asyncio.create_subprocess_exec(
        os.environ["PROGRAM"],
        *f"--listen 127.0.0.1:{PORT} --teacher kim --waiting-limit 10m".split(),
        *flags,
        env={**os.environ, "TOKENS": tokens},
        stdout=asyncio.subprocess.PIPE,
    )
    try:
        n, everyone = await asyncio.wait_for(teach(relay), 50)
        if with_calls:
            await asyncio.wait_for(call_on_the_rest(n, everyone), 50)
    finally:
        relay.terminate()
        code = await relay.wait()
    assert code == 0


asyncio.run(main())
asyncio.run(main("--record", "class", with_calls=True))
