#!/usr/bin/env python3
"""Runs the built server on real sockets, at its largest sizes. The runner sets PROGRAM and PORT."""
import itertools
import json
import os
import socket
import subprocess
import time

TOKEN = "0123456789abcdef"
ADDRESS = ("127.0.0.1", int(os.environ["PORT"]))
NAMES = [f"zone-with-a-long-name-{at:02}" for at in range(64)]
FLOWS = [*range(1, 64), 1000]
tags = itertools.count()


def command_line(speed):
    options = ["--listen", "%s:%d" % ADDRESS, "--garden", "largest.json", "--speed", str(speed)]
    return [os.environ["PROGRAM"], *options]


def start(speed):
    server = subprocess.Popen(
        command_line(speed),
        env={**os.environ, "GARDEN_TOKEN": TOKEN},
        stdout=subprocess.PIPE,
    )
    assert server.stdout.readline().startswith(b"listening")
    return server


def connect():
    client = socket.socket(socket.AF_INET, socket.SOCK_DGRAM)
    client.connect(ADDRESS)
    client.settimeout(5)
    return client


def ask(client, command):
    """Returns the reply's lines without its tag, and asks again if it's lost."""
    tag = f"{next(tags)} "
    for _ in range(6):
        client.send(f"{TOKEN} {tag}{command}".encode())
        try:
            while not (reply := client.recv(65536).decode()).startswith(tag):
                pass
            return reply.removeprefix(tag).splitlines()
        except socket.timeout:
            continue
    raise AssertionError(f"no reply to {command}")


def shut_off_zones(status):
    return [line.split(":")[0] for line in status if "burst" in line or "blocked" in line]


def check_tokens_that_are_not_utf8():
    for token in ["gartenschlüssel-42".encode("latin-1"), b"\xff" * 4]:
        refused = subprocess.run(
            command_line(speed=0),
            env={**os.environb, b"GARDEN_TOKEN": token},
            capture_output=True,
            timeout=20,
        )
        assert refused.returncode == 2 and not os.path.exists("data")
        assert b"GARDEN_TOKEN" in refused.stderr and b"UTF-8" in refused.stderr


def check_largest_garden(sitter):
    assert len(ask(sitter, "plan")) == 2 + 64
    assert ask(sitter, f"pipe {NAMES[7]} burst") == ["ok"]
    assert ask(sitter, f"pipe {NAMES[40]} blocked") == ["ok"]
    began = time.monotonic()
    assert ask(sitter, "skip 31 00:00") == ["ok", "day 31 00:00"]
    print(f"30 days of 64 zones took {time.monotonic() - began:.2f} s")
    assert shut_off_zones(ask(sitter, "status")) == [NAMES[7], NAMES[40]]


def check_largest_orders(sitter):
    """Gives every zone every order, and checks them 30 days later."""
    sound = [name for name in NAMES if name not in (NAMES[7], NAMES[40])]
    orders = ["hold main 61 00:00"]
    orders += [f"keep {name} 95" for name in NAMES] + [f"water {name} 600" for name in sound]
    for number, order in enumerate(orders, 1):
        assert ask(sitter, f"{order} {number}") == ["ok"]
    in_force = ask(sitter, "orders")
    assert len(in_force) == 2 + 64
    assert in_force[-1] == f"{NAMES[-1]}: owed 600 min, held until day 61 00:00, keep 95%"

    assert ask(sitter, f"hold main 32 00:00 {len(orders) + 1}") == ["ok"]
    began = time.monotonic()
    assert ask(sitter, "skip 61 00:00") == ["ok", "day 61 00:00"]
    print(f"30 days of 64 zones with orders took {time.monotonic() - began:.2f} s")
    assert ask(sitter, "orders")[2:] == [f"{name}: keep 95%" for name in NAMES]


def check_lowest_tap(sitter):
    """Turns the tap down under the open zones, and returns the orders 30 days later."""
    number = int(ask(sitter, "orders")[1].split()[-1])
    assert ask(sitter, "skip 61 12:00")[0] == "ok"
    assert int(ask(sitter, "status")[2].split()[1]) > 1
    for number, flow in enumerate([1000, 100, 1, 30], number + 1):
        assert ask(sitter, f"tap {flow} {number}") == ["ok"]
        status = ask(sitter, "status")
        _, asked, _, supply, *_ = status[2].split()
        assert int(asked) <= int(supply) == flow
        needs = [line.split(", needs ")[1] for line in status if ", needs " in line]
        assert needs == [f"{needed} L/min" for needed in FLOWS if needed > flow]

    began = time.monotonic()
    assert ask(sitter, "skip 91 12:00") == ["ok", "day 91 12:00"]
    print(f"30 days of 64 zones with the tap turned down took {time.monotonic() - began:.2f} s")
    in_force = ask(sitter, "orders")
    assert in_force[2:] == ["tap 30 L/min"] + [f"{name}: keep 95%" for name in NAMES]
    return in_force


def check_flood(sitter):
    with connect() as stranger:
        for size in range(20_000):
            stranger.send(os.urandom(size % 2000))
        assert ask(sitter, "status")[0] == "ok"
        stranger.settimeout(0.2)
        try:
            raise AssertionError(f"a stranger was sent {stranger.recv(65536)}")
        except socket.timeout:
            pass


def check_most_watchers(sitter):
    watchers = [connect() for _ in range(1000)]
    for watcher in watchers:
        assert ask(watcher, "watch 0") == ["ok"]
    assert ask(sitter, "watch 0") == ["error too many sitters are watching"]
    assert ask(watchers[0], "watch 0") == ["ok"]
    for watcher in watchers:
        assert watcher.recv(65536).startswith(b"* alerts\n1 day ")
        watcher.close()


def check_fastest_clock(sitter):
    for _ in range(100):
        status = ask(sitter, "status")
        assert shut_off_zones(status) == [NAMES[7], NAMES[40]]
        if int(status[1].split()[1]) >= 93:
            return
        time.sleep(0.2)
    raise AssertionError("the clock didn't run")


def main():
    sites = itertools.product(
        ["grass", "flowers", "vegetables", "shrubs"],
        ["flat", "gentle", "steep"],
        ["sand", "loam", "clay"],
    )
    zones = [
        dict(name=name, plants=plants, slope=slope, soil=soil, flow=FLOWS[at], area=3 + 3 * at)
        for at, (name, (plants, slope, soil)) in enumerate(zip(NAMES, itertools.cycle(sites)))
    ]
    zones[-1].update(area=10_000)
    hours = {"from": "00:00", "until": "00:00"}
    with open("largest.json", "w") as file:
        json.dump(dict(tap_flow=1000, hours=hours, zones=zones), file)

    check_tokens_that_are_not_utf8()
    server = start(speed=0)
    try:
        sitter = connect()
        check_largest_garden(sitter)
        check_largest_orders(sitter)
        orders = check_lowest_tap(sitter)
        check_flood(sitter)
        check_most_watchers(sitter)

        server.kill()
        server.wait()
        server = start(speed=1440)
        assert ask(sitter, "orders") == orders
        check_fastest_clock(sitter)
        server.terminate()
        assert server.wait(10) == 0
    finally:
        server.kill()


main()
