#!/usr/bin/env python3
"""Runs the built relay on a real disk, with a full record of the longest lines, and kills it."""
import os
import resource
import socket
import subprocess

PORT = int(os.environ["PORT"])
TOTAL = 10_205


def token(name):
    return f"{name}-0123456789abcdef"


def launch(port=PORT):
    return subprocess.Popen(
        [os.environ["PROGRAM"], *f"--listen 127.0.0.1:{port} --teacher kim --record class".split()],
        env={**os.environ, "TOKENS": f"kim:{token('kim')}"},
        stdout=subprocess.PIPE,
        stderr=subprocess.PIPE,
        text=True,
    )


def expect_exit(relay, why):
    try:
        output, log = relay.communicate(timeout=20)
    finally:
        relay.kill()
    assert (relay.returncode, output) == (1, "") and why in log, (relay.returncode, output, log)


class Lesson:
    """A relay, and the teacher's connection to it. Leaving the block kills the relay."""

    def __enter__(self):
        self.relay = launch()
        assert self.relay.stdout.readline().startswith("listening")
        self.link = socket.create_connection(("127.0.0.1", PORT), timeout=20)
        self.lines = self.link.makefile()
        self.send(f"HELLO {token('kim')}")
        assert self.next() == "WELCOME kim teacher"
        return self

    def __exit__(self, *_):
        self.relay.kill()
        self.relay.wait()

    def send(self, *lines):
        self.link.sendall("".join(f"{line}\n" for line in lines).encode())

    def next(self):
        return self.lines.readline().rstrip("\n")

    def recap(self, after):
        self.send(f"RECAP {after}")
        return list(iter(self.next_in_recap, "END"))

    def next_in_recap(self):
        assert (line := self.next()), "the connection has closed"
        return line


def remark(number):
    return f"{number} ".ljust(1024 - len("TELL "), "t")


def fill_record():
    with Lesson() as lesson:
        record_id = lesson.recap(0)[0].split()[1]
        for first in range(1, TOTAL + 1, 100):
            numbers = range(first, min(first + 100, TOTAL + 1))
            lesson.send(*(f"TELL {remark(number)}" for number in numbers))
            for number in numbers:
                assert lesson.next() == f"TEACHER {remark(number)}"
        return record_id


def check_record(lesson, record_id):
    entries, place = [], 0
    while place < TOTAL:
        heading, *page = lesson.recap(place)
        assert heading == f"RECORD {record_id} {TOTAL}" and len(page) == 20
        entries += page
        place = int(page[-1].split()[1])
    kept = range(TOTAL - 9_999, TOTAL + 1)
    assert entries == [f"ENTRY {number} TEACHER {remark(number)}" for number in kept]


def main():
    record_id = fill_record()
    with Lesson() as lesson:
        expect_exit(launch(PORT + 1), "another relay")
        check_record(lesson, record_id)

        # Only Linux can lower another process's limit, which cuts its next save short.
        if hasattr(resource, "prlimit"):
            resource.prlimit(lesson.relay.pid, resource.RLIMIT_FSIZE, (100, 100))
            lesson.send("TELL Nobody hears this")
            expect_exit(lesson.relay, "can't save")
            assert lesson.next() == ""

    with Lesson() as lesson:
        check_record(lesson, record_id)

    os.truncate("class/head", os.path.getsize("class/head") - 1)
    expect_exit(launch(), "damaged")


main()
