"""What the scripts in test/ and slow/ share: the built relay, and the devices that connect to it."""
import asyncio
import contextlib
import os
import signal
import socket
import time

# `stet test --scripts` sets both. The defaults are for a script that's run by hand.
PROGRAM = os.environ.get("PROGRAM", "tmp/main")
PORT = int(os.environ.get("PORT", 7000))
TEACHER = "kim"


def token(name):
    return f"{name}-0123456789abcdef"


async def launch(pupils, *flags, port=PORT, stderr=None):
    tokens = ",".join(f"{name}:{token(name)}" for name in [TEACHER, *pupils])
    return await asyncio.create_subprocess_exec(
        PROGRAM,
        *f"--listen 127.0.0.1:{port} --teacher {TEACHER}".split(),
        *flags,
        env={**os.environ, "TOKENS": tokens},
        stdout=asyncio.subprocess.PIPE,
        stderr=stderr,
    )


@contextlib.asynccontextmanager
async def running_relay(pupils, *flags, stop_with=signal.SIGTERM, stderr=None):
    """The relay listens until the block ends. After SIGTERM, it has to exit with 0."""
    relay = await launch(pupils, *flags, stderr=stderr)
    try:
        assert (await relay.stdout.readline()).startswith(b"listening")
        yield relay
    finally:
        if relay.returncode is None:
            relay.send_signal(stop_with)
        code = await relay.wait()
    assert code == 0 or stop_with != signal.SIGTERM


class Device:
    """Answers pings and stamps questions until it hangs, over a link of `delay` seconds each way."""

    def __init__(self, name, delay=0, clock_error=0):
        self.name, self.delay, self.clock_error = name, delay, clock_error
        self.socket = socket.socket()
        self.has_hung = False
        self.heard_at = {}  # When each line but a ping last came.
        self.down, self.up, self.shown = asyncio.Queue(), asyncio.Queue(), asyncio.Queue()

    async def connect(self):
        self.socket.setblocking(False)
        self.socket.setsockopt(socket.IPPROTO_TCP, socket.TCP_NODELAY, 1)
        await asyncio.get_running_loop().sock_connect(self.socket, ("127.0.0.1", PORT))
        reader, self.writer = await asyncio.open_connection(sock=self.socket)
        work = [self.read(reader), carry(self.down, self.handle), carry(self.up, self.writer.write)]
        self.tasks = [asyncio.create_task(each) for each in work]
        self.send(f"HELLO {token(self.name)}")
        role = "teacher" if self.name == TEACHER else "pupil"
        assert await self.next_line() == f"WELCOME {self.name} {role}"

    async def read(self, reader):
        async for line in reader:
            self.down.put_nowait((time.monotonic() + self.delay, line.decode().rstrip("\n")))
        self.down.put_nowait((time.monotonic() + self.delay, None))

    def send(self, line):
        self.sent_at = time.monotonic()
        self.up.put_nowait((self.sent_at + self.delay, f"{line}\n".encode()))

    def clock(self):
        return int((time.time() + self.clock_error) * 1000)

    def handle(self, line):
        match (line or "").split():
            case ["PING", sent]:
                if not self.has_hung:
                    self.send(f"PONG {sent} {self.clock()}")
                return
            case ["QUESTION", n, *_] if self.name != TEACHER and not self.has_hung:
                self.seen = self.clock()
                self.send(f"SEEN {n} {self.seen}")
        self.heard_at[line] = time.monotonic()
        self.shown.put_nowait(line)

    async def next_line(self):
        """Returns the next line that isn't a ping, or None once the relay has closed the link."""
        if self.shown.empty():
            return await asyncio.wait_for(self.shown.get(), 20)
        return self.shown.get_nowait()

    async def next(self, start):
        """Skips to the next line that begins with `start`, but not past trouble or an answer."""
        while (line := await self.next_line()) and not line.startswith(start):
            assert not line.startswith(("ERR", "BYE", "LEFT", "ANSWER")), f"{self.name} got {line}"
        assert line, f"{self.name}'s connection has closed"
        return line


async def carry(wire, deliver):
    while True:
        due, line = await wire.get()
        await asyncio.sleep(due - time.monotonic())
        deliver(line)
