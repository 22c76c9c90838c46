#!/usr/bin/env python3
"""Runs clients that read slowly against the built relay, on real sockets.

The system's buffers decide what a slow client waits behind, and a simulated network has simpler
ones. Each case has its own teacher and lesson, and they all run at once. With --long it runs the
cases that take minutes, as slow/slow_links.sh does.
"""
import socket
import sys
import threading
import time
from concurrent.futures import ThreadPoolExecutor

from relay import PORT, running_relay, token_of


class Client:
    """A connection that reads `rate` bytes a second, or else at full speed."""

    def __init__(self, first_line, rate=None, pings=True, small_buffer=False):
        self.socket = socket.socket()
        if small_buffer:
            self.socket.setsockopt(socket.SOL_SOCKET, socket.SO_RCVBUF, 8 << 10)
            self.socket.setsockopt(socket.IPPROTO_TCP, socket.TCP_MAXSEG, 1400)
        self.socket.connect(("127.0.0.1", PORT))
        self.rate, self.pings, self.ping_count, self.lines = rate, pings, 0, []
        self.send(first_line)
        for job in (self.listen, self.ping):
            threading.Thread(target=job, daemon=True).start()

    def send(self, line):
        self.socket.sendall(line.encode() + b"\n")

    def listen(self):
        rest = b""
        while True:
            rate = self.rate
            if rate is not None:
                time.sleep(0.1)
            if rate == 0:
                continue
            try:
                data = self.socket.recv(rate // 10 if rate else 1 << 16)
            except OSError:
                return
            if not data:
                return
            *lines, rest = (rest + data).split(b"\n")
            self.lines += [line.decode() for line in lines]

    def ping(self):
        while time.sleep(10) or self.pings:
            try:
                self.send("PING")
            except OSError:
                return
            self.ping_count += 1

    def told(self, start):
        return [line for line in self.lines if line.startswith(start)]

    def expect(self, start, seconds, count=1):
        """Waits until it has read that many lines which start like this, and returns the last."""
        deadline = time.monotonic() + seconds
        while len(self.told(start)) < count:
            assert time.monotonic() < deadline, f"{len(self.told(start))} of {count}: {start}"
            time.sleep(0.005)
        return self.told(start)[count - 1]

    def ask(self, line):
        """Returns the last word of the reply."""
        count = len(self.told("OK")) + 1
        self.send(line)
        return self.expect("OK", 5, count).split()[-1]

    def hang_up(self):
        self.socket.shutdown(socket.SHUT_RDWR)


class LongRoom:
    """Eight devices in room 3, where 1 teaches roots and 2 leaves, and each has said 50 KB."""

    def __init__(self, token):
        self.token = token
        self.teacher = self.sign_in()
        self.teacher.ask("OPEN roots leaves")
        code = self.teacher.ask("LINK oak")
        self.devices, self.keys, self.past = {}, {}, []
        for n in range(1, 9):
            self.devices[n] = Client(f"JOIN {code} en p{n}")
            self.keys[n] = self.devices[n].expect("OK", 5).split()[-1]
        self.teacher.ask("STUDY")
        self.devices[1].ask("READY roots")
        self.devices[2].ask("READY leaves")
        self.teacher.ask("MIX anyway")
        for n in range(400):
            speaker, text = n % 8 + 1, str(n).ljust(1000, "x")
            self.devices[speaker].ask(f"SAY {text}")
            self.past.append(f"PAST {speaker} oak p{speaker} {text}")
        for client in self.devices.values():
            client.expect("SAID", 5, 400)

    def sign_in(self, rate=None, small_buffer=False):
        teacher = Client(f"TEACH {self.token}", rate, pings=False, small_buffer=small_buffer)
        teacher.expect("OK", 5)
        return teacher

    def catch_up(self, rate):
        """Device 1 hangs up and comes back, and the teacher forgets the news so far."""
        self.devices[1].hang_up()
        self.teacher.expect("GAPS 3:roots", 5)
        device = Client(f"RESUME {self.keys[1]}", rate)
        self.teacher.expect("GAPS none", 5, 2)
        self.teacher.lines.clear()
        return device


def is_heard_while_catching_up(room):
    device = room.catch_up(4000)
    time.sleep(5)
    device.send("SAY hello")
    room.devices[2].expect("SAID 1 oak p1 hello", 2)
    time.sleep(10)
    room.teacher.ask("MIX")


def loses_power_while_catching_up(room):
    device = room.catch_up(4000)
    time.sleep(15)
    device.rate, device.pings = 0, False
    time.sleep(22)
    assert room.teacher.lines == []
    room.teacher.expect("GAPS 3:roots", 6)


def catches_up(room, rate=4000):
    device = room.catch_up(rate)
    device.expect("PAST", 460_000 / rate, 400)
    device.expect("PONG", 2, device.ping_count)
    assert device.told("PAST") == room.past
    assert room.teacher.lines == []


def catches_up_at_the_slowest_pace(room):
    catches_up(room, 2000)


def takes_in_nothing(room):
    room.catch_up(0)
    time.sleep(115)
    assert room.teacher.lines == []
    room.teacher.expect("GAPS 3:roots", 35)


def removes_while_watching(room, small_buffer=False):
    teacher = room.sign_in(10_000, small_buffer)
    teacher.send("WATCH 3")
    time.sleep(1)
    teacher.send("REMOVE 8")
    room.devices[1].hang_up()
    room.devices[8].expect("BYE removed", 2)
    return teacher


def gets_news_while_watching(room):
    teacher = removes_while_watching(room, small_buffer=True)
    teacher.expect("GAPS 3:roots", 6)
    teacher.expect("OK", 1, 3)
    teacher.rate = None
    teacher.expect("PAST", 5, 400)
    assert teacher.told("PAST") == room.past


def watches_at_full_speed(room):
    for small_buffer in (False, True):
        teacher = room.sign_in(small_buffer=small_buffer)
        teacher.send("WATCH 3")
        teacher.expect("PAST", 2, 400)
        assert teacher.told("PAST") == room.past


SHORT = [
    is_heard_while_catching_up,
    loses_power_while_catching_up,
    removes_while_watching,
    gets_news_while_watching,
    watches_at_full_speed,
]
LONG = [catches_up, catches_up_at_the_slowest_pace, takes_in_nothing]


def main():
    cases = LONG if "--long" in sys.argv else SHORT
    teachers = [f"t{n}" for n in range(len(cases))]
    with running_relay(teachers), ThreadPoolExecutor(len(cases)) as pool:
        runs = [pool.submit(case, LongRoom(token_of(it))) for case, it in zip(cases, teachers)]
    for case, run in zip(cases, runs):
        print(case.__name__, repr(run.exception() or "passed"))
    for run in runs:
        run.result()


main()
