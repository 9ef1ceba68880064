#!/usr/bin/env python3
"""Has crowds read the costliest histories on the built server, in about ten minutes.

Usage: slow/crowds.py tmp/main [moves] [longest] [times]
"""
import sys
import time
from collections import Counter
from concurrent.futures import ThreadPoolExecutor
from pathlib import Path

sys.path.insert(0, str(Path(__file__).resolve().parents[1] / "test"))
from shelf import empty_shelf, fetch_query, get, join, report_all

SHORT = "https://data.gov.tw/short.csv"


def history(address, limit=50):
    return get("/history", address=address, limit=limit)


def join_and_upload(name, captures):
    """Each capture is an address, a number of seconds since 1990, and the bytes."""
    volunteer = join(name)
    report_all([(volunteer, fetch_query(address, second), body) for address, second, body in captures])


def check_crowd(address, readers):
    """A short history is read at once, while a crowd waits for a costly one or is turned away."""
    with ThreadPoolExecutor(readers) as pool:
        crowd = [pool.submit(history, address) for _ in range(readers)]
        time.sleep(1)
        started = time.monotonic()
        for _ in range(10):
            assert history(SHORT)[0] == 200
        took = time.monotonic() - started

    results = [reader.result() for reader in crowd]
    answers = Counter((status, reply.get("error")) for status, reply in results)
    print(f"{readers} readers got {dict(answers)}, and 10 short reads took {took:.3f} s")
    assert took < 1
    assert answers[200, None] > 0 and answers[200, None] + answers[503, "busy"] == readers


def check_many_moves():
    """An address has two captures, and its first file is then found at 100,000 long addresses."""
    address = "https://data.gov.tw/moved.csv"
    join_and_upload("bo", [(address, 0, b"old"), (address, 1, b"new")])
    places = [f"https://a.tw/{number:a>2035}" for number in range(100_000)]
    join_and_upload("eve", [(place, 2, b"old") for place in places])

    status, reply = history(address)
    assert status == 200, reply
    version = reply["periods"][0]["versions"][0]
    assert version["moved_to_count"] == len(places)
    assert [move["address"] for move in version["moved_to"]] == sorted(places)[:20]
    status, listed = get("/changes")
    assert status == 200, listed
    assert listed["changes"][0]["previous"]["versions"][0]["moved_to"] == version["moved_to"]
    for readers in [64, 700]:
        check_crowd(address, readers)


def check_longest_history():
    """Four volunteers with the longest names spend their whole quotas on a feed that stays the same."""
    address = "https://data.gov.tw/feed.csv"
    for letter in "wxyz":
        join_and_upload(letter * 64, [(address, 60 * minute, b"same") for minute in range(100_000)])

    status, reply = history(address)
    assert status == 200, reply
    version = reply["periods"][0]["versions"][0]
    assert (version["sighting_count"], version["witness_count"]) == (400_000, 4)
    check_crowd(address, 64)


def check_read_times():
    """A read may fail if it ends just as it reaches a limit on CPU time, so these aim for 2 s."""
    address = "https://data.gov.tw/flapping.csv"

    # Each version of these 100 conflicts is looked for in every later period. The gaps of over
    # 300 seconds keep the conflicts apart, and keep the others' captures out of them.
    join_and_upload("cy", [(address, n // 20 * 301, b"%d" % n) for n in range(2_000)])
    for name, first in [("di", 31_000), ("ed", 132_000)]:
        seconds = range(first, first + 100_000)
        join_and_upload(name, [(address, second, b"ab"[second % 2 :][:1]) for second in seconds])

    def read_many(_):
        limit = 60
        for _ in range(120):
            started = time.monotonic()
            status, reply = history(address, limit)
            assert status == 200, (status, reply)
            limit = min(limit + 1, 100) if time.monotonic() - started < 2.02 else max(limit - 1, 1)

    with ThreadPoolExecutor(2) as pool:
        list(pool.map(read_many, range(2)))
    print("240 reads of about 2 s all got 200")


CHECKS = {"moves": check_many_moves, "longest": check_longest_history, "times": check_read_times}

with empty_shelf(sys.argv[1]):
    join_and_upload("ann", [(SHORT, 0, b"short")])
    for name in sys.argv[2:] or CHECKS:
        CHECKS[name]()
