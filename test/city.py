#!/usr/bin/env python3
"""Runs the built server at the size of Bogotá, with the largest file, over real sockets.

It speaks the protocol from README.md, and shares no code with the server. The test runner sets
PROGRAM and PORT.
"""
import contextlib
import hashlib
import hmac
import itertools
import json
import os
import random
import socket
import subprocess
import time
from concurrent.futures import ThreadPoolExecutor

SECRET = "a secret for the city test"
ADDRESS = ("127.0.0.1", int(os.environ["PORT"]))
PIECE_SIZE, PIECES, CHUNK_SIZE = 16384, 2048, 1024
EVERY_PIECE = (1 << PIECES) - 1
UNITS, ROUTES, STOPS, BUSES_PER_ROUTE = 1500, 400, 60, 25
SLOTS, TRAVEL_SECONDS = 256, 90
RUSH_HOUR_RATE = 300  # requests a second, of which 200 are reports

rng = random.Random(1)


# ## The protocol

def open_socket(host="127.0.0.1", timeout=60):
    opened = socket.socket(socket.AF_INET, socket.SOCK_DGRAM)
    opened.bind((host, 0))
    opened.settimeout(timeout)
    return opened


connection = open_socket()


def now_ms():
    return time.time_ns() // 1_000_000


def sign(key, message):
    return hmac.new(key, message, "sha256").hexdigest().encode()


def send(caller, body, over):
    """Returns the key and the tag that the reply is checked with."""
    key = hmac.digest(SECRET.encode(), caller.encode(), "sha256")
    signed = f"{caller} {now_ms()} {body}".encode()
    request_tag = sign(key, signed)
    over.sendto(request_tag + b" " + signed, ADDRESS)
    return key, request_tag


def receive(key, request_tag, over):
    datagram = over.recv(65536)
    assert len(datagram) <= 1200, "a reply should fit in one packet"
    tag, signed = datagram.split(b" ", 1)
    assert tag == sign(key, request_tag + b" " + signed)
    return signed.split(b" ", 1)[1]


def call(caller, body, over=connection):
    return receive(*send(caller, body, over), over)


def status(bus=""):
    return json.loads(call("operator", f"status {bus}".strip()))


def report(unit, receipts=(), over=connection, version=1):
    """Returns how many pieces the unit is assigned."""
    time.sleep(0.001)  # Each of a unit's reports needs a later stamp than the one before.
    reply = call(unit, "\n".join([f"report {SLOTS * PIECE_SIZE} 0 0 0", *receipts]), over).decode()
    assert reply.startswith(f"stock {version} "), reply
    stock, verdicts = reply.split("\n")
    assert verdicts == "receipts" + " accepted" * len(receipts), verdicts
    return bin(int(stock.split()[3], 16)).count("1")


# ## The city

def make_network():
    """A quarter of the routes share one terminal, which so has 2,500 buses to plan for."""
    units = {f"u{i}": {"bytes_per_second": 131072, "is_terminal": i < 40} for i in range(UNITS)}
    routes = {}
    for route in range(ROUTES):
        terminal = 0 if route % 4 == 0 else rng.randrange(1, 40)
        path = [terminal] + rng.sample(range(40, UNITS), STOPS - 1)
        routes[f"r{route}"] = {
            "stops": [{"unit": f"u{unit}", "travel_seconds": TRAVEL_SECONDS} for unit in path],
            "buses": [f"b{route}-{i}" for i in range(BUSES_PER_ROUTE)],
        }
    return {"units": units, "routes": routes}


def start_server():
    options = "--network network.json --inbox inbox --data data".split()
    server = subprocess.Popen(
        [os.environ["PROGRAM"], "serve", "--listen", "%s:%d" % ADDRESS, *options],
        env={**os.environ, "JUNCTIONS_SECRET": SECRET},
        stdout=subprocess.PIPE,
    )
    assert server.stdout.readline().startswith(b"listening on ")
    return server


class City:
    """Keeps its files in the current folder, and has a server running inside a `with`."""

    def __init__(self):
        self.network = make_network()
        self.contents = rng.randbytes(PIECES * PIECE_SIZE)
        self.digest = hashlib.sha256(self.contents).hexdigest()
        self.held = {}  # each bus's pieces of version 1, as a bitmap
        self.ahead = {}  # the units that each bus will pass next
        self.shared = EVERY_PIECE  # the pieces that version 1 shares with the current one
        with open("network.json", "w") as file:
            json.dump(self.network, file)
        os.mkdir("inbox")
        write_file("inbox/timings", self.contents)

    def __enter__(self):
        self.server = start_server()
        return self

    def __exit__(self, *_):
        self.kill()

    def kill(self):
        self.server.kill()
        self.server.wait()

    def restart(self):
        self.kill()
        self.server = start_server()

    def outstanding(self):
        return sum(PIECES - bin(pieces & self.shared).count("1") for pieces in self.held.values())


def write_file(path, contents):
    with open(path, "wb") as file:
        file.write(contents)


@contextlib.contextmanager
def timed(title):
    began = time.monotonic()
    yield
    print(f"{title}: {time.monotonic() - began:.2f} s")


def random_half():
    return rng.getrandbits(PIECES)


def begin_rollout(city, draw_pieces=random_half):
    """Publishes version 1, has every bus heard, and stocks every unit."""
    with timed("publishing 32 MiB"):
        reply = call("operator", "publish 1 timings").decode()
        assert reply == f"published 1 {len(city.contents)} {city.digest}"
    with timed("receipts from 10,000 buses"):
        report_every_bus(city, draw_pieces)
    with timed("restocking 1,500 units, 500 at once"), ThreadPoolExecutor(500) as pool:
        assert list(pool.map(restock, city.network["units"])) == [SLOTS] * UNITS


def report_every_bus(city, draw_pieces):
    """Each bus is at a random stop. With a random half of the pieces, no two want the same."""
    receipts = {unit: [] for unit in city.network["units"]}
    for route in city.network["routes"].values():
        path = [stop["unit"] for stop in route["stops"]]
        for bus in route["buses"]:
            stop = rng.randrange(STOPS)
            city.ahead[bus] = itertools.cycle(path[stop:] + path[:stop])
            receipts[next(city.ahead[bus])].append(bus)
            city.held[bus] = draw_pieces()
    for unit, buses in receipts.items():
        for first in range(0, len(buses), 12):
            at = now_ms() - TRAVEL_SECONDS * 1000  # It may be at its next stop by now.
            report(unit, [f"left {bus} {at} 9 0 1 {city.held[bus]:0512x}"
                          for bus in buses[first:first + 12]])


def restock(unit):
    """Tries again if a datagram is lost, as a real unit does."""
    for _ in range(5):
        with open_socket(timeout=20) as own, contextlib.suppress(TimeoutError):
            return report(unit, over=own)


def rush_hour(city):
    """Yields a caller, a request and how its reply starts, for as long as it's asked.

    The units report in turn. Between each two, one reports a bus at its next stop, and one fetches.
    """
    units, buses = list(city.network["units"]), rng.sample(list(city.held), len(city.held))
    space, stock = f"report {SLOTS * PIECE_SIZE} 0 0 0", f"stock 1 {PIECES * PIECE_SIZE} "
    for unit, bus in zip(itertools.cycle(units), itertools.cycle(buses)):
        yield unit, space, stock
        receipt = f"left {bus} {now_ms()} 9 0 1 {city.held[bus]:0512x}"
        yield next(city.ahead[bus]), f"{space}\n{receipt}", stock
        offset = rng.randrange(0, PIECES * PIECE_SIZE, CHUNK_SIZE)
        yield rng.choice(units), f"fetch 1 {offset}", f"chunk 1 {offset}\n"


def processor_seconds(process):
    with open(f"/proc/{process.pid}/stat") as file:
        fields = file.read().rpartition(")")[2].split()
    return (int(fields[11]) + int(fields[12])) / os.sysconf("SC_CLK_TCK")  # its own and the kernel's


# ## The checks
# They share one server, since the city takes a while to set up.

def check_refused_files(city):
    write_file("inbox/too-large", city.contents + b"x")
    os.mkdir("inbox/folder")
    os.mkfifo("inbox/pipe")
    os.symlink("loop", "inbox/loop")
    for name in ["folder", "pipe", "loop"]:
        assert call("operator", f"publish 1 {name}") == b"error no_such_file", name
    assert call("operator", "publish 1 too-large") == b"error bad_file_size"
    assert call("operator", "preview too-large") == b"error bad_file_size"


def check_link_out_of_inbox():
    write_file("outside", b"green")
    os.symlink("../outside", "inbox/out")
    assert call("operator", "preview out") == b"error unavailable"
    assert call("operator", "publish 2 out") == b"error unavailable"
    assert status()["version"] == 1


def check_busiest_terminal():
    with timed("restocking the busiest unit"):
        assert restock("u0") == SLOTS
    assert "will_switch" in status("b0-1")


def check_switch_outlasts_kill(city, bus):
    report("u0", [f"here {bus} {now_ms()} 9 0 1 {'f' * 512}"])
    assert call("u0", f"switch {bus} 1 {city.digest}").decode() == f"switch {bus} 1"
    city.held[bus] = EVERY_PIECE

    city.restart()
    assert status(bus)["may_switch_to"] == 1
    assert status() == {
        "version": 1, "collecting": 9999, "complete": 1, "switched": 0,
        "outstanding": city.outstanding()}


def check_fetches(city):
    assert call("u0", "fetch 1 0", open_socket("127.0.0.2")) == b"error report_first"
    with timed("fetching 32 MiB"):
        for offset in range(0, len(city.contents), CHUNK_SIZE):
            expected = f"chunk 1 {offset}\n".encode() + city.contents[offset:offset + CHUNK_SIZE]
            assert call("u0", f"fetch 1 {offset}") == expected


def check_pace(city, seconds=10):
    """Requests take turns on one core, so rush hour has to take less of its time than it lasts.

    Unlike the delays that slow/rush_hour.py measures, that doesn't depend on what else is running.
    """
    before = processor_seconds(city.server)
    for caller, body, expected in itertools.islice(rush_hour(city), RUSH_HOUR_RATE * seconds):
        assert call(caller, body).startswith(expected.encode())
        time.sleep(0.001)  # Each of a unit's reports needs a later stamp than the one before.
    share = (processor_seconds(city.server) - before) / seconds
    print(f"rush hour takes {share:.0%} of a core")
    assert share < 1, "the server would fall behind"


@timed("publishing eight small changes")
def check_small_changes(city):
    """Publishes versions 2 to 9, each of which changes one more piece of version 1."""
    contents = bytearray(city.contents)
    for version in range(2, 10):
        piece = PIECES - version + 1
        contents[(piece + 1) * PIECE_SIZE - 1] ^= 1
        city.shared &= ~(1 << (PIECES - 1 - piece))
        write_file("inbox/timings", contents)

        total = city.outstanding()
        if version == 9:
            time.sleep(1)  # The operator's quota is a burst of eight.
            with timed("previewing 32 MiB"):
                assert call("operator", "preview timings").decode() == f"preview {PIECES} 1 {total}"
        assert call("operator", f"publish {version} timings").startswith(b"published ")
        assert status()["outstanding"] == total


def check_forget_outlasts_kill(city, bus):
    time.sleep(1)  # for the operator's quota
    with timed("forgetting a bus"):
        assert call("operator", f"forget {bus}").decode() == f"forgotten {bus}"
    city.held[bus] = 0

    city.restart()
    assert status(bus) == {
        "route": "r0", "stage": "collecting", "running": 0, "may_switch_to": 0,
        "outstanding": PIECES}
    assert status()["outstanding"] == city.outstanding()


def check_shared_pieces(city, version):
    with timed("restocking the busiest unit again"):
        assert report("u0", version=version) == SLOTS
    same = f"same 1 {version}"
    assert call("u0", same).decode() == f"{same} {city.shared:0512x}".rstrip("0")
    assert call("u0", same, open_socket("127.0.0.2")) == b"error report_first"


def check_clean_stop(city):
    city.server.terminate()
    assert city.server.wait(30) == 0


def main():
    with City() as city:
        check_refused_files(city)
        begin_rollout(city)
        check_link_out_of_inbox()
        check_busiest_terminal()
        check_switch_outlasts_kill(city, "b0-0")
        check_fetches(city)
        check_pace(city)
        check_small_changes(city)
        check_forget_outlasts_kill(city, "b0-0")
        check_shared_pieces(city, version=9)
        check_clean_stop(city)


if __name__ == "__main__":
    main()
