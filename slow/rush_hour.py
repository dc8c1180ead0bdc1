#!/usr/bin/env python3
"""Sends test/city.py's city a minute of rush hour, with no retries, and times every reply.

    stet build && PROGRAM=$PWD/tmp/main PORT=7400 slow/rush_hour.py [REQUESTS_A_SECOND [SECONDS]]

It does that for buses that have half of the pieces, for buses that have none, and for a server
that has been running long enough to have a full history at every stop.
"""
import contextlib
import os
import resource
import selectors
import sys
import tempfile
import time

sys.path.insert(0, os.path.join(os.path.dirname(os.path.abspath(__file__)), "..", "test"))
import city

RATE = int(sys.argv[1]) if len(sys.argv) > 1 else city.RUSH_HOUR_RATE
SECONDS = int(sys.argv[2]) if len(sys.argv) > 2 else 60
PATIENCE_SECONDS = 30


def time_replies(requests):
    """Sends each request when it's due, whether or not the earlier ones have been answered.

    Returns how many seconds each reply took from then, and the replies that were refusals.
    """
    waiting, delays, refusals = selectors.DefaultSelector(), [], []

    def take_replies(until):
        for ready, _ in waiting.select(until - time.monotonic()):
            due, sent, expected = ready.data
            reply = city.receive(*sent, ready.fileobj)
            if not reply.startswith(expected.encode()):
                refusals.append(reply)
            delays.append(time.monotonic() - due)
            waiting.unregister(ready.fileobj)
            ready.fileobj.close()

    began = time.monotonic()
    for number in range(RATE * SECONDS):
        due = began + number / RATE
        while time.monotonic() < due:
            take_replies(due)
        caller, body, expected = next(requests)
        own = city.open_socket()
        waiting.register(own, selectors.EVENT_READ, (due, city.send(caller, body, own), expected))
        time.sleep(0.001)  # Each of a unit's reports needs a later stamp than the one before.

    deadline = time.monotonic() + PATIENCE_SECONDS
    while waiting.get_map() and time.monotonic() < deadline:
        take_replies(deadline)
    return sorted(delays), refusals


def fill_histories(network):
    """A day ago, a bus passed each stop 16 times, with no drive between that could add a miss."""
    at = city.now_ms() - 86_400_000
    for route in network["routes"].values():
        bus = route["buses"][0]
        for stop in route["stops"]:
            at += 1000
            receipts = [f"left {bus} {at + i} {city.rng.randrange(5, 15)} 0 0 0" for i in range(16)]
            city.report(stop["unit"], receipts, version=0)


def keeps_up(title, draw_pieces, has_histories=False):
    with city.City() as running:
        if has_histories:
            fill_histories(running.network)
        city.begin_rollout(running, draw_pieces)
        delays, refusals = time_replies(city.rush_hour(running))

    lost, slow = RATE * SECONDS - len(delays), sum(delay > 1 for delay in delays)
    typical, most, worst = (1000 * delays[(len(delays) - 1) * n // 100] for n in (50, 99, 100))
    print(f"{title}: {RATE * SECONDS} requests, {lost} unanswered, {len(refusals)} refused",
          *set(refusals))
    print(f"  typical {typical:.0f} ms, 99 in 100 within {most:.0f} ms, slowest {worst:.0f} ms")
    return lost == 0 and not refusals and slow * 100 <= len(delays)


def main():
    # Each request has a socket of its own until it's answered.
    _, most_files = resource.getrlimit(resource.RLIMIT_NOFILE)
    resource.setrlimit(resource.RLIMIT_NOFILE, (most_files, most_files))

    results = []
    for case in [
        ("half of the pieces", city.random_half),
        ("no pieces", lambda: 0),
        ("half of the pieces, and full histories", city.random_half, True),
    ]:
        with tempfile.TemporaryDirectory() as folder, contextlib.chdir(folder):
            results.append(keeps_up(*case))
    assert all(results), "every request should be answered, and 99 in 100 within a second"


main()
