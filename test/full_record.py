#!/usr/bin/env python3
"""Runs the built relay on a real disk, with a full record of the longest lines, and kills it."""
import asyncio
import contextlib
import os
import resource
import signal
from asyncio.subprocess import PIPE

from harness import PORT, Device, launch, running_relay

FLAGS = ["--record", "class"]
TOTAL = 10_205


@contextlib.asynccontextmanager
async def lesson():
    """A relay, and the teacher's device. Leaving the block kills the relay."""
    async with running_relay([], *FLAGS, stop_with=signal.SIGKILL, stderr=PIPE) as relay:
        teacher = Device("kim")
        await teacher.connect()
        yield relay, teacher


async def expect_exit(relay, why):
    try:
        output, log = await asyncio.wait_for(relay.communicate(), 20)
    finally:
        if relay.returncode is None:
            relay.kill()
    outcome = (relay.returncode, output, log)
    assert (relay.returncode, output) == (1, b"") and why in log.decode(), outcome


async def recap(teacher, after):
    teacher.send(f"RECAP {after}")
    lines = []
    while (line := await teacher.next_line()) != "END":
        assert line, "the connection has closed"
        lines.append(line)
    return lines


def remark(number):
    return f"{number} ".ljust(1024 - len("TELL "), "t")


async def fill_record():
    async with lesson() as (_, teacher):
        record_id = (await recap(teacher, 0))[0].split()[1]
        for first in range(1, TOTAL + 1, 100):
            numbers = range(first, min(first + 100, TOTAL + 1))
            teacher.send("\n".join(f"TELL {remark(number)}" for number in numbers))
            for number in numbers:
                assert await teacher.next_line() == f"TEACHER {remark(number)}"
        return record_id


async def check_record(teacher, record_id):
    entries, place = [], 0
    while place < TOTAL:
        heading, *page = await recap(teacher, place)
        assert heading == f"RECORD {record_id} {TOTAL}" and len(page) == 20
        entries += page
        place = int(page[-1].split()[1])
    kept = range(TOTAL - 9_999, TOTAL + 1)
    assert entries == [f"ENTRY {number} TEACHER {remark(number)}" for number in kept]


async def main():
    record_id = await fill_record()
    async with lesson() as (relay, teacher):
        await expect_exit(await launch([], *FLAGS, port=PORT + 1, stderr=PIPE), "another relay")
        await check_record(teacher, record_id)

        # Only Linux can lower another process's limit, which cuts its next save short.
        if hasattr(resource, "prlimit"):
            resource.prlimit(relay.pid, resource.RLIMIT_FSIZE, (100, 100))
            teacher.send("TELL Nobody hears this")
            await expect_exit(relay, "can't save")
            assert await teacher.next_line() is None

    async with lesson() as (_, teacher):
        await check_record(teacher, record_id)

    os.truncate("class/head", os.path.getsize("class/head") - 1)
    await expect_exit(await launch([], *FLAGS, stderr=PIPE), "damaged")


asyncio.run(main())
