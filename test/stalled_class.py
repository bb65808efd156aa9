#!/usr/bin/env python3
"""Runs the built relay with 200 pupils, of whom 199 can't keep up with the longest answer."""
import os
import socket
import subprocess
import time

PORT = int(os.environ["PORT"])
STALLED = [f"pupil{i}" for i in range(199)]


def token(name):
    return f"{name}-0123456789abcdef"


class Device:
    def __init__(self, name):
        link = socket.socket()
        link.settimeout(20)
        if name in STALLED:
            # Otherwise the system would hold megabytes for a link on the loopback address.
            link.setsockopt(socket.SOL_SOCKET, socket.SO_RCVBUF, 2048)
            link.setsockopt(socket.IPPROTO_TCP, socket.TCP_MAXSEG, 1400)
        link.connect(("127.0.0.1", PORT))
        self.link, self.lines = link, link.makefile()
        self.send(f"HELLO {token(name)}")
        self.next("WELCOME")

    def send(self, line):
        self.link.sendall(f"{line}\n".encode())

    def next(self, start):
        while not (line := self.lines.readline()).startswith(start):
            assert line and not line.startswith(("ERR", "BYE", "LEFT")), f"got {line!r}"
        return line.rstrip("\n")


def teach():
    teacher, ann, *_stalled = [Device(name) for name in ["kim", "ann"] + STALLED]
    teacher.send("ASK Why?")
    number = ann.next("QUESTION").split()[1]
    time.sleep(0.2)
    ann.send(f"SEEN {number} 0\nHAND {number} 200")
    ann.next("FLOOR")

    answer = "a" * (1024 - len(f"SAY {number} "))
    for _ in range(100):
        ann.send(f"SAY {number} {answer}")
        for device in [teacher, ann]:
            assert device.next("ANSWER") == f"ANSWER {number} ann {answer}"

    # This leaves each stalled home just short of being disconnected.
    remark = "t" * (1024 - len("TELL "))
    for _ in range(140):
        teacher.send(f"TELL {remark}")
        for device in [teacher, ann]:
            assert device.next("TEACHER") == f"TEACHER {remark}"


def main(*more_flags):
    tokens = ",".join(f"{name}:{token(name)}" for name in ["kim", "ann"] + STALLED)
    flags = f"--listen 127.0.0.1:{PORT} --teacher kim --waiting-limit 100ms".split()
    relay = subprocess.Popen(
        [os.environ["PROGRAM"], *flags, *more_flags],
        env={**os.environ, "TOKENS": tokens},
        stdout=subprocess.PIPE,
    )
    try:
        assert relay.stdout.readline().startswith(b"listening")
        teach()
    finally:
        relay.terminate()
        code = relay.wait()
    assert code == 0


main()
main("--record", "class")
