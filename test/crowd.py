#!/usr/bin/env python3
# Runs the built server at its limits: every firm that fits, hundreds of players at once, a full
# garden, a hurdle from every player, sales from that garden, a flood of moves, a crowd with one
# key, and then a kill. The test runner sets PROGRAM and PORT.
import asyncio
import os
import re
import subprocess
import time

PORT = int(os.environ["PORT"])
MAX_FIRMS = 10_000
PLAYERS = 200  # Each has an address of its own, and founds fewer firms than one address may.
MAX_HERD = 24
MAX_TOLD = 30


def start_server(bell, data):
    command = [os.environ["PROGRAM"], "--listen", f"127.0.0.1:{PORT}", "--seed", "1", "--bell", bell]
    server = subprocess.Popen(command, stdout=subprocess.PIPE, env={**os.environ, "DATA": data})
    assert server.stdout.readline().startswith(b"listening"), "the server didn't start"
    return server


class Player:
    async def connect(self, number):
        address = (f"127.0.1.{number + 1}", 0)
        self.reader, self.writer = await asyncio.open_connection("127.0.0.1", PORT, local_addr=address)
        self.news = []
        await self.reply()
        return self

    async def reply(self):
        lines = []
        while (line := await self.reader.readline()) != b"\n":
            assert line, "the server closed the connection"
            (self.news if line.startswith(b"* ") else lines).append(line.decode())
        return "".join(lines)

    async def say(self, line):
        self.writer.write(f"{line}\n".encode())
        return await self.reply()

    async def found_firms(self, number):
        for firm in range(MAX_FIRMS // PLAYERS):
            reply = await self.say(f"found firm-{number}-{firm}")
            assert "open for business" in reply, reply
        self.enter_line = reply.splitlines()[1]
        self.goats = [row.split()[0] for row in reply.splitlines()[4:]]


async def everyone(players, action):
    return await asyncio.gather(*(action(number, player) for number, player in enumerate(players)))


async def connect_all():
    return await asyncio.gather(*(Player().connect(number) for number in range(PLAYERS)))


async def flood_the_news():
    listener, *players = await connect_all()
    await listener.say("found listener")

    async def shuttle(number, player):
        goat = (await player.say(f"found flood-{number}")).splitlines()[4].split()[0]
        moves = 0
        for _ in range(25):
            moves += (await player.say(f"send manor {goat}")).startswith("You let")
            moves += "Out trot" in await player.say("open manor")
        return moves

    moves = sum(await everyone(players, shuttle))
    await listener.say("jobs")
    assert len(listener.news) == MAX_TOLD < moves, listener.news


async def share_a_key():
    owner, rival, *others = await connect_all()
    enter_line = (await owner.say("found acme")).splitlines()[1]
    await rival.say("found rival")
    notice = "* Another connection has entered acme with its key.\n"

    # The owner is told without typing anything.
    await others[0].say(enter_line)
    assert (await owner.reader.readline()).decode() == notice

    for _ in range(5):
        await everyone(others, lambda _, player: player.say(enter_line))
    await everyone([owner, rival, *others], lambda _, player: player.say("yard"))
    assert all(set(player.news) == {notice} for player in [owner, *others])
    assert len(owner.news) <= 5 * len(others) and rival.news == [], rival.news


async def fill_the_village():
    players = await connect_all()
    await everyone(players, lambda number, player: player.found_firms(number))
    assert "no room for another firm" in await players[0].say("found one-more")

    await everyone(players, lambda _, player: player.say(f"send mill {player.goats[0]}"))
    views = await everyone(players, lambda _, player: player.say("look mill"))
    assert all(len(re.findall(r"(\(\d\)|nobody)\n", view)) == MAX_HERD for view in views), views[0]

    async def put_up_hurdle(number, player):
        garden, goats = ("mill", "fig pudding") if number % 2 else ("vicarage", "waffle")
        imagined = await player.say(f"imagine {garden} hurdle {goats}")
        reply = await player.say(f"hurdle {garden} {goats}")
        assert reply.startswith("You put"), reply
        assert reply.splitlines()[-1] == imagined.splitlines()[-1], imagined
        assert "has 20 coins" in await player.say("yard")

    await everyone(players, put_up_hurdle)

    # The goats that got into the mill are sold from there, and the rest from home.
    sales = await everyone(players, lambda _, player: player.say(f"sell {player.goats[0]}"))
    assert all("to a nice farm for 30 coins." in sale for sale in sales), sales
    assert sum("stays in the mill garden" in sale for sale in sales) == MAX_HERD - 2, sales
    await everyone(players, lambda _, player: player.say("league"))
    await everyone(players, lambda _, player: player.say("open mill"))
    yards = await everyone(players, lambda _, player: player.say("yard"))
    return [player.enter_line for player in players], yards


async def come_back(enter_lines):
    players = await connect_all()
    replies = await everyone(players, lambda number, player: player.say(enter_lines[number]))
    return players, [reply.removeprefix("Welcome back.\n") for reply in replies]


async def check_yards(enter_lines, yards):
    players, now = await come_back(enter_lines)
    assert now == yards, "a confirmed change was lost"
    assert "Behind the hurdle for 2 more bells: Waffle." in await players[0].say("look vicarage")
    assert (await players[0].say("look mill")).count("(farm)") == MAX_HERD - 2
    replies = await everyone(players, lambda _, player: player.say("hurdle vicarage ivy"))
    assert all("you've had your hurdle" in reply for reply in replies), replies


async def wait_for_champion(enter_lines):
    players, _ = await come_back(enter_lines)
    for player in players:
        while not any("champion" in item for item in player.news):
            await player.say("jobs")


def run(bell, phase, data="data"):
    began = time.monotonic()
    server = start_server(bell, data)
    try:
        return asyncio.run(asyncio.wait_for(phase, 120))
    finally:
        server.kill()
        server.wait()
        print(f"{phase.__name__}: {time.monotonic() - began:.1f} s")


enter_lines, yards = run("1h", fill_the_village())
run("1h", check_yards(enter_lines, yards))
run("20ms", wait_for_champion(enter_lines))
run("1h", flood_the_news(), data="flooded")
run("1h", share_a_key(), data="shared")
