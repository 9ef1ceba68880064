#!/usr/bin/env python3
"""Times lists of changes on shelves of 5,000 addresses and 300,000 captures, in about ten minutes.

Usage: slow/changes.py tmp/main [feeds] [outage] [one_feed] [one_conflict] [conflicts]
"""
import sys
import time
from collections import Counter
from concurrent.futures import ThreadPoolExecutor, wait
from pathlib import Path

sys.path.insert(0, str(Path(__file__).resolve().parents[1] / "test"))
from shelf import connect, empty_shelf, fetch_query, get, join, report, report_all

ADDRESSES = 5_000
CAPTURES = 300_000
DAY = 86_400


# Each shape returns its captures, as an address's number, seconds since 1990 and the file.
def feeds():
    """Every capture is a change."""
    return [(n, day * DAY + n, (7 * n + day) % 997) for day in range(60) for n in range(ADDRESSES)]


def outage():
    """Every address has the same error page, and 100 of them recover."""
    return [(n, second, n if n < 100 and second >= DAY else "error") for n, second, _ in feeds()]


def one_feed():
    """One address has 100 conflicts over files that move, and then nearly all of the changes."""
    captures = [(0, n // 20 * 301, n) for n in range(2_000)]
    captures += [(n, DAY, n % 2_000) for n in range(1, ADDRESSES)]
    return captures + [(0, DAY + 301 * n, f"new {n}") for n in range(CAPTURES - len(captures))]


def one_conflict():
    """Nearly every capture is another version in one period."""
    captures = [(n, 0, "old") for n in range(ADDRESSES)] + [(0, 2 * DAY, "settled")]
    return captures + [(0, DAY, n) for n in range(CAPTURES - len(captures))]


def conflicts():
    """100 addresses have three conflicts over 20 files each, which all move to every other."""
    return [
        (n, (file // 20 if n < 100 else 5) * DAY + n, file)
        for n in range(ADDRESSES)
        for file in range(60)
    ]


def address(number):
    return f"https://data.gov.tw/datasets/{number:04}/download.csv"


def fill(captures):
    assert len(captures) == CAPTURES and len({capture[0] for capture in captures}) == ADDRESSES
    volunteers = [join(name) for name in ["ann", "bo", "cy", "di"]]
    report_all([
        (volunteers[index % len(volunteers)], fetch_query(address(number), second), str(file))
        for index, (number, second, file) in enumerate(captures)
    ])


def check_agrees_with_history(change):
    first_seen = (change["previous"] or change["period"])["first_seen"]
    _, history = get("/history", address=change["address"], limit=2, **{"from": first_seen})
    for period in history["periods"]:
        for version in period["versions"]:
            del version["witnesses"], version["sightings"]
    listed = [period for period in [change["previous"], change["period"]] if period]
    assert listed == history["periods"][: len(listed)]


def check_pages():
    """Returns the longest time that a page took."""
    slowest = 0
    early = ["1990-01-01T08:00:00Z", "1990-01-02"]
    for query in [{}, {"latest": "true"}, {"min_witnesses": 2}] + [{"until": end} for end in early]:
        for _ in range(2):
            started = time.monotonic()
            status, page = get("/changes", limit=100, **query)
            slowest = max(slowest, time.monotonic() - started)
            assert status == 200, page
            for change in page["changes"][-1:]:
                check_agrees_with_history(change)
            if page["next"] is None:
                break
            query["from"] = page["next"]

    assert slowest < 2, slowest
    return slowest


def check_crowd(readers):
    """Uploads and other reads go on, while a crowd waits for changes or is turned away."""
    volunteer, number, slowest = join("eve"), ADDRESSES, 0
    with ThreadPoolExecutor(readers) as pool:
        crowd = [pool.submit(get, "/changes") for _ in range(readers)]
        assert get("/history", address=address(0), limit=1)[0] == 200
        while wait(crowd, timeout=0.1).not_done:
            started = time.monotonic()
            report(connect(), volunteer, fetch_query(address(number), 0), "short")
            assert get("/history", address=address(number))[0] == 200
            slowest = max(slowest, time.monotonic() - started)
            number += 1

    results = [reader.result() for reader in crowd]
    answers = Counter((status, reply.get("error")) for status, reply in results)
    print(f"  {readers} readers got {dict(answers)}")
    print(f"  {number - ADDRESSES} times an upload and a short read took {slowest:.3f} s at most")
    assert number > ADDRESSES and slowest < 1
    assert answers[200, None] > 0 and answers[200, None] + answers[503, "busy"] == readers


SHAPES = {shape.__name__: shape for shape in [feeds, outage, one_feed, one_conflict, conflicts]}

for name in sys.argv[2:] or SHAPES:
    with empty_shelf(sys.argv[1]):
        fill(SHAPES[name]())
        print(f"{name}: a page took {check_pages():.2f} s at most")
        check_crowd(700)
