#!/usr/bin/env python3
"""Runs the largest lesson through the built relay, on real sockets.

20 schools of 100 devices, each with 8 long names, study 16 parts, are mixed, and lose a school.
One school's devices join with one pupil each, and add the rest during study.
The teacher then speaks to every room, removes that school, and merges rooms while watching.
The teacher's report is checked against what the devices themselves were told.
"""
import asyncio
import resource
import time

from relay import PORT, running_relay, token_of

SCHOOLS, DEVICES, PUPILS, PARTS = 20, 100, 8, 16
parts = [f"part{n}".ljust(64, "-") for n in range(PARTS)]


class Client:
    """A connection, and what it has been told."""

    @classmethod
    async def dial(cls):
        self = cls()
        self.reader, self.writer = await asyncio.open_connection("127.0.0.1", PORT, limit=1 << 20)
        self.replies = asyncio.Queue()
        self.room, self.members, self.messages, self.gaps = None, {}, [], None
        self.pupils = {}  # By device, from the HERE or DEVICE lines.
        self.tasks = [asyncio.create_task(self.listen()), asyncio.create_task(self.ping())]
        return self

    async def listen(self):
        while line := await self.reader.readline():
            word, *rest = line.decode().split()
            if word in ("OK", "ERR", "BYE"):
                self.replies.put_nowait([word, *rest])
            elif word == "ROOM":
                self.room, self.topic, self.members, self.messages = rest[0], rest[1:], {}, []
            elif word == "HERE":
                self.members[rest[0]] = rest[4]
                self.pupils[rest[0]] = rest[2]
            elif word == "DEVICE":
                self.pupils[rest[0]] = rest[2]
            elif word == "GONE":
                del self.members[rest[0]]
            elif word in ("PAST", "SAID"):
                self.messages.append(rest[0])
            elif word == "GAPS":
                rooms = [room.split(":") for room in rest if room != "none"]
                self.gaps = {(room, part) for room, names in rooms for part in names.split(",")}

    async def ping(self):
        while True:
            await asyncio.sleep(10)
            self.writer.write(b"PING\n")

    async def ask(self, line):
        self.writer.write(line.encode() + b"\n")
        word, *rest = await self.replies.get()
        assert word == "OK", (line[:20], word, rest)
        return rest

    def hang_up(self):
        for task in self.tasks:
            task.cancel()
        self.writer.transport.abort()


def rooms_of(devices):
    rooms = {}
    for device in devices:
        rooms.setdefault(device.room, []).append(device)
    return rooms


def know_their_rooms(devices):
    return all(
        set(device.members) == numbers
        for room in rooms_of(devices).values()
        for numbers in [{device.number for device in room}]
        for device in room
    )


def gaps_among(devices):
    rooms = rooms_of(devices).items()
    return {(n, part) for n, room in rooms for part in set(parts) - {it.part for it in room}}


async def until(what, condition):
    start = time.monotonic()
    while not condition():
        assert time.monotonic() - start < 90, f"never happened: {what}"
        await asyncio.sleep(0.1)
    print(f"{what}: {time.monotonic() - start:.1f} s")


async def join(code, n, on_time):
    device = await Client.dial()
    device.names = [f"pupil{n}.{k}".ljust(64, "-") for k in range(PUPILS)]
    names, device.latecomers = " ".join(device.names[:on_time]), device.names[on_time:]
    device.number, _ = await device.ask(f"JOIN {code} {'cy' if n < 20 else 'en'} {names}")
    return device


async def add_latecomers(teacher, devices):
    start = time.monotonic()
    await asyncio.gather(*(it.ask(f"ADD {name}") for it in devices for name in it.latecomers))
    print(f"added: {time.monotonic() - start:.1f} s")

    register = {it.number: ",".join(it.names) for it in devices}
    await until("registered", lambda: teacher.pupils == register)
    await until("seen", lambda: all(it.pupils[n] == register[n] for it in devices for n in it.members))


async def step_in(teacher, devices, lost, said):
    into, *others = said
    start = time.monotonic()
    await teacher.ask(f"WATCH {into}")
    await teacher.ask("TELL all " + "x" * 2039)
    await teacher.ask("RELINK school0")
    for device in lost:
        await teacher.ask(f"REMOVE {device.number}")
    for room in others[:10]:
        await teacher.ask(f"MERGE {room} {into}")
    print(f"stepped in: {time.monotonic() - start:.1f} s")

    left = {into, *others[10:]}
    await until("merged", lambda: set(rooms_of(devices)) == left and know_their_rooms(devices))
    await until("told", lambda: all(it.messages == said[it.room] + ["0"] for it in devices))
    await until("watched", lambda: teacher.messages == said[into] + ["0"])


async def run_lesson(server):
    teacher = await Client.dial()
    await teacher.ask(f"TEACH {token_of('kim')}")
    await teacher.ask("OPEN " + " ".join(parts))
    start, devices = time.monotonic(), []
    for school in range(SCHOOLS):
        [code] = await teacher.ask(f"LINK school{school}")
        on_time = 1 if school == 1 else PUPILS
        devices += await asyncio.gather(*(join(code, n, on_time) for n in range(DEVICES)))
    print(f"joined: {time.monotonic() - start:.1f} s")

    await teacher.ask("STUDY")
    await until("in study rooms", lambda: know_their_rooms(devices))
    await add_latecomers(teacher, devices)
    start = time.monotonic()
    for device in devices:
        device.part = device.topic[1]
    await asyncio.gather(*(device.ask(f"READY {device.part}") for device in devices))
    await teacher.ask("MIX")
    print(f"ready and mixed: {time.monotonic() - start:.1f} s")
    await until(
        "in mixed rooms",
        lambda: all(it.topic == ["mixed"] for it in devices) and know_their_rooms(devices),
    )
    assert gaps_among(devices) == set()

    await asyncio.gather(*(device.ask("SAY " + "x" * 2044) for device in devices))
    await until("all heard", lambda: all(len(it.messages) == len(it.members) for it in devices))
    said = {number: list(room[0].messages) for number, room in rooms_of(devices).items()}

    lost, devices = devices[:DEVICES], devices[DEVICES:]
    gaps, old_rooms = gaps_among(devices), [device.room for device in devices]
    assert gaps
    for device in lost:
        device.hang_up()
    await until("gaps reported", lambda: teacher.gaps == gaps)
    await until("repaired", lambda: teacher.gaps == set() == gaps_among(devices))
    await until("caught up", lambda: all(it.messages == said[it.room] for it in devices))
    moves = sum(device.room != room for device, room in zip(devices, old_rooms))
    assert moves == len(gaps), (moves, len(gaps))
    print(f"{moves} moves among {len(said)} rooms")

    await step_in(teacher, devices, lost, said)
    await teacher.ask("END")
    for device in devices:
        assert await device.replies.get() == ["BYE", "ended"]
    server.terminate()
    assert server.wait(10) == 0


def main():
    _, most_files = resource.getrlimit(resource.RLIMIT_NOFILE)
    resource.setrlimit(resource.RLIMIT_NOFILE, (most_files, most_files))
    with running_relay(["kim"]) as server:
        asyncio.run(asyncio.wait_for(run_lesson(server), 240))


main()
