#!/usr/bin/env python3
"""Runs the built server at the size of Bogotá, with the largest file, over real sockets.

It speaks the protocol from README.md, and shares no code with the server. The test runner sets
PROGRAM and PORT.
"""
import contextlib
import hashlib
import hmac
import itertools
import json
import os
import random
import socket
import subprocess
import time
from concurrent.futures import ThreadPoolExecutor

SECRET = "a secret for the city test"
ADDRESS = ("127.0.0.1", int(os.environ["PORT"]))
PIECE_SIZE, PIECES, CHUNK_SIZE = 16384, 2048, 1024
EVERY_PIECE = (1 << PIECES) - 1
UNITS, ROUTES, STOPS, BUSES_PER_ROUTE = 1500, 400, 60, 25
SLOTS, TRAVEL_SECONDS = 256, 90
RUSH_HOUR_RATE = 300  # requests a second, of which 200 are reports

rng = random.Random(1)


def open_socket(host="127.0.0.1", timeout=60):
    opened = socket.socket(socket.AF_INET, socket.SOCK_DGRAM)
    opened.bind((host, 0))
    opened.settimeout(timeout)
    return opened


connection = open_socket()


def now_ms():
    return time.time_ns() // 1_000_000


def sign(key, message):
    return hmac.new(key, message, "sha256").hexdigest().encode()


def send(caller, body, over):
    """Returns the key and the tag that the reply is checked with."""
    key = hmac.digest(SECRET.encode(), caller.encode(), "sha256")
    signed = f"{caller} {now_ms()} {body}".encode()
    request_tag = sign(key, signed)
    over.sendto(request_tag + b" " + signed, ADDRESS)
    return key, request_tag


def receive(key, request_tag, over):
    datagram = over.recv(65536)
    assert len(datagram) <= 1200, "a reply should fit in one packet"
    tag, signed = datagram.split(b" ", 1)
    assert tag == sign(key, request_tag + b" " + signed)
    return signed.split(b" ", 1)[1]


def call(caller, body, over=connection):
    return receive(*send(caller, body, over), over)


def report(unit, receipts=(), over=connection, version=1):
    """Returns how many pieces the unit is assigned."""
    time.sleep(0.001)  # Each of a unit's reports needs a later stamp than the one before.
    reply = call(unit, "\n".join([f"report {SLOTS * PIECE_SIZE} 0 0 0", *receipts]), over).decode()
    assert reply.startswith(f"stock {version} "), reply
    stock, verdicts = reply.split("\n")
    assert verdicts == "receipts" + " accepted" * len(receipts), verdicts
    return bin(int(stock.split()[3], 16)).count("1")


def make_network():
    """A quarter of the routes share one terminal, which so has 2,500 buses to plan for."""
    units = {f"u{i}": {"bytes_per_second": 131072, "is_terminal": i < 40} for i in range(UNITS)}
    routes = {}
    for route in range(ROUTES):
        terminal = 0 if route % 4 == 0 else rng.randrange(1, 40)
        path = [terminal] + rng.sample(range(40, UNITS), STOPS - 1)
        routes[f"r{route}"] = {
            "stops": [{"unit": f"u{unit}", "travel_seconds": TRAVEL_SECONDS} for unit in path],
            "buses": [f"b{route}-{i}" for i in range(BUSES_PER_ROUTE)],
        }
    return {"units": units, "routes": routes}


def start_server():
    options = "--network network.json --inbox inbox --data data".split()
    server = subprocess.Popen(
        [os.environ["PROGRAM"], "serve", "--listen", "%s:%d" % ADDRESS, *options],
        env={**os.environ, "JUNCTIONS_SECRET": SECRET},
        stdout=subprocess.PIPE,
    )
    assert server.stdout.readline().startswith(b"listening on ")
    return server


def timed(title, work):
    began = time.monotonic()
    result = work()
    print(f"{title}: {time.monotonic() - began:.2f} s")
    return result


def publish(contents, digest):
    os.mkdir("inbox")
    for name, data in [("timings", contents), ("too-large", contents + b"x")]:
        with open(f"inbox/{name}", "wb") as file:
            file.write(data)
    os.mkdir("inbox/folder")
    os.mkfifo("inbox/pipe")
    os.symlink("loop", "inbox/loop")
    for name in ["folder", "pipe", "loop"]:
        assert call("operator", f"publish 1 {name}") == b"error no_such_file", name
    assert call("operator", "publish 1 too-large") == b"error bad_file_size"
    assert call("operator", "preview too-large") == b"error bad_file_size"
    assert call("operator", "publish 1 timings").decode() == f"published 1 {len(contents)} {digest}"


def refuse_link_out_of_inbox():
    with open("outside", "w") as file:
        file.write("green")
    os.symlink("../outside", "inbox/out")
    assert call("operator", "preview out") == b"error unavailable"
    assert call("operator", "publish 2 out") == b"error unavailable"
    assert json.loads(call("operator", "status"))["version"] == 1


def random_half():
    return rng.getrandbits(PIECES)


def report_every_bus(network, draw_pieces=random_half):
    """Each bus is at a random stop. With a random half of the pieces, no two want the same.

    Returns each bus's pieces, as a bitmap, and the units that it will pass from there.
    """
    receipts, held, ahead = {unit: [] for unit in network["units"]}, {}, {}
    for route in network["routes"].values():
        path = [stop["unit"] for stop in route["stops"]]
        for bus in route["buses"]:
            stop = rng.randrange(STOPS)
            ahead[bus] = itertools.cycle(path[stop:] + path[:stop])
            receipts[next(ahead[bus])].append(bus)
            held[bus] = draw_pieces()
    for unit, buses in receipts.items():
        for first in range(0, len(buses), 12):
            at = now_ms() - TRAVEL_SECONDS * 1000  # It may be at its next stop by now.
            report(unit, [f"left {bus} {at} 9 0 1 {held[bus]:0512x}"
                          for bus in buses[first:first + 12]])
    return held, ahead


def rush_hour(network, held, ahead):
    """Yields a caller, a request and how its reply starts, for as long as it's asked.

    The units report in turn. Between each two, one reports a bus at its next stop, and one fetches.
    """
    units, buses = list(network["units"]), rng.sample(list(held), len(held))
    space, stock = f"report {SLOTS * PIECE_SIZE} 0 0 0", f"stock 1 {PIECES * PIECE_SIZE} "
    for unit, bus in zip(itertools.cycle(units), itertools.cycle(buses)):
        yield unit, space, stock
        yield next(ahead[bus]), f"{space}\nleft {bus} {now_ms()} 9 0 1 {held[bus]:0512x}", stock
        offset = rng.randrange(0, PIECES * PIECE_SIZE, CHUNK_SIZE)
        yield rng.choice(units), f"fetch 1 {offset}", f"chunk 1 {offset}\n"


def processor_seconds(process):
    with open(f"/proc/{process.pid}/stat") as file:
        fields = file.read().rpartition(")")[2].split()
    return (int(fields[11]) + int(fields[12])) / os.sysconf("SC_CLK_TCK")  # its own and the kernel's


def check_pace(server, requests, seconds=10):
    """Requests take turns on one core, so rush hour has to take less of its time than it lasts.

    Unlike the delays that slow/rush_hour.py measures, that doesn't depend on what else is running.
    """
    before = processor_seconds(server)
    for caller, body, expected in itertools.islice(requests, RUSH_HOUR_RATE * seconds):
        assert call(caller, body).startswith(expected.encode())
        time.sleep(0.001)  # Each of a unit's reports needs a later stamp than the one before.
    share = (processor_seconds(server) - before) / seconds
    print(f"rush hour takes {share:.0%} of a core")
    assert share < 1, "the server would fall behind"


def outstanding(held, shared=EVERY_PIECE):
    return sum(PIECES - bin(pieces & shared).count("1") for pieces in held.values())


def restock(unit):
    """Tries again if a datagram is lost, as a real unit does."""
    for _ in range(5):
        with open_socket(timeout=20) as own, contextlib.suppress(TimeoutError):
            return report(unit, over=own)


def restock_together(units):
    with ThreadPoolExecutor(500) as pool:
        assert list(pool.map(restock, units)) == [SLOTS] * len(units)


def fetch_whole_file(contents):
    for offset in range(0, len(contents), CHUNK_SIZE):
        expected = f"chunk 1 {offset}\n".encode() + contents[offset:offset + CHUNK_SIZE]
        assert call("u0", f"fetch 1 {offset}") == expected


def change_pieces(contents, held):
    """Publishes versions 2 to 9, each of which changes one more piece of version 1."""
    contents, shared = bytearray(contents), EVERY_PIECE
    for version in range(2, 10):
        piece = PIECES - version + 1
        contents[(piece + 1) * PIECE_SIZE - 1] ^= 1
        shared &= ~(1 << (PIECES - 1 - piece))
        with open("inbox/timings", "wb") as file:
            file.write(contents)

        total = outstanding(held, shared)
        if version == 9:
            time.sleep(1)  # The operator's quota is a burst of eight.
            cost = timed("previewing 32 MiB", lambda: call("operator", "preview timings"))
            assert cost.decode() == f"preview {PIECES} 1 {total}"
        assert call("operator", f"publish {version} timings").startswith(b"published ")
        assert json.loads(call("operator", "status"))["outstanding"] == total
    return shared


def main():
    network = make_network()
    with open("network.json", "w") as file:
        json.dump(network, file)
    contents = rng.randbytes(PIECES * PIECE_SIZE)
    digest = hashlib.sha256(contents).hexdigest()

    server = start_server()
    try:
        timed("publishing 32 MiB", lambda: publish(contents, digest))
        refuse_link_out_of_inbox()
        held, ahead = timed("receipts from 10,000 buses", lambda: report_every_bus(network))
        timed("restocking 1,500 units, 500 at once", lambda: restock_together(network["units"]))
        timed("restocking the busiest unit", lambda: restock("u0"))
        assert "will_switch" in json.loads(call("operator", "status b0-1"))
        report("u0", [f"here b0-0 {now_ms()} 9 0 1 {'f' * 512}"])
        assert call("u0", f"switch b0-0 1 {digest}") == b"switch b0-0 1"
        held["b0-0"] = EVERY_PIECE

        server.kill()
        server.wait()
        server = start_server()
        assert json.loads(call("operator", "status b0-0"))["may_switch_to"] == 1
        assert json.loads(call("operator", "status")) == {
            "version": 1, "collecting": 9999, "complete": 1, "switched": 0,
            "outstanding": outstanding(held)}
        assert call("u0", "fetch 1 0", open_socket("127.0.0.2")) == b"error report_first"
        timed("fetching 32 MiB", lambda: fetch_whole_file(contents))
        check_pace(server, rush_hour(network, held, ahead))

        shared = timed("publishing eight small changes", lambda: change_pieces(contents, held))
        time.sleep(1)  # for the operator's quota
        assert timed("forgetting a bus", lambda: call("operator", "forget b0-0")) == b"forgotten b0-0"
        held["b0-0"] = 0
        server.kill()
        server.wait()
        server = start_server()
        assert json.loads(call("operator", "status b0-0")) == {
            "route": "r0", "stage": "collecting", "running": 0, "may_switch_to": 0,
            "outstanding": PIECES}
        assert json.loads(call("operator", "status"))["outstanding"] == outstanding(held, shared)
        assert timed("restocking the busiest unit again", lambda: report("u0", version=9)) == SLOTS
        assert call("u0", "same 1 9").decode() == f"same 1 9 {shared:0512x}".rstrip("0")
        assert call("u0", "same 1 9", open_socket("127.0.0.2")) == b"error report_first"

        server.terminate()
        assert server.wait(30) == 0
    finally:
        server.kill()


if __name__ == "__main__":
    main()
