#!/usr/bin/env python3
"""Runs the largest inputs that the limits allow through the built server, and prints the times."""
import glob
import hashlib
import json
import os
import shutil
import sys
import time
from concurrent.futures import ThreadPoolExecutor, as_completed
from urllib.parse import urlencode

from shelf import connect, expect, fetch_query, join, report_all, running, send_name

MAX_CAPTURES = 100_000
MAX_FILE_MIB = 1024
READERS = 64
CHANGE_READERS = 16
SEARCHED = 2_000
ADDRESS = "https://data.gov.tw/air/quality.csv"
LONGEST_ADDRESS = "https://data.gov.tw/" + "/" * 2028


def read(path, **query):
    started = time.monotonic()
    reply = expect(connect(), 200, "GET", f"{path}?{urlencode(query)}")
    print(f"GET {path[:30]}: {time.monotonic() - started:.3f} s")
    return reply


def query_at(address, hour, second=0):
    return fetch_query(address, 3600 * hour + second, year=2010)


def check_largest_file(volunteer):
    path = "/captures?" + query_at(LONGEST_ADDRESS, 0)
    chunks = [os.urandom(1 << 20)] * MAX_FILE_MIB
    size = MAX_FILE_MIB << 20
    capture = expect(connect(), 201, "POST", path, chunks, {**volunteer, "content-length": size})
    expect(connect(), 413, "POST", path, None, {**volunteer, "content-length": size + 1})

    # A duplicate mends a copy whose damage is at its very end.
    [stored] = glob.glob("data/blobs/[0-9a-f]*")
    with open(stored, "r+b") as copy:
        copy.seek(-100, os.SEEK_END)
        copy.write(bytes(16))
    expect(connect(), 200, "POST", path, chunks, {**volunteer, "content-length": size})

    file = read("/dataset", address=LONGEST_ADDRESS, as_of="2010-01-01")["file"]
    assert file == capture["file"] and file["size"] == size
    connection, received = connect(), hashlib.sha256()
    connection.request("GET", file["download"])
    reply = connection.getresponse()
    for chunk in chunks:
        assert reply.read(len(chunk)) == chunk
        received.update(chunk)
    assert received.hexdigest() == file["sha256"]


def check_downloads_during_duplicates(volunteer):
    """Each duplicate replaces the stored copy, and no download may fail for that."""
    path, body = "/captures?" + query_at("https://a.tw/", 0), b"roads,120"
    download = expect(connect(), 201, "POST", path, body, volunteer)["file"]["download"]

    def upload():
        connection = connect()
        for _ in range(200):
            expect(connection, 200, "POST", path, body, volunteer)

    def fetch():
        connection = connect()
        while not all(writer.done() for writer in writers):
            connection.request("GET", download)
            assert connection.getresponse().read() == body

    with ThreadPoolExecutor(12) as pool:
        writers = [pool.submit(upload) for _ in range(4)]
        readers = [pool.submit(fetch) for _ in range(8)]
    for task in writers + readers:
        task.result()


def check_longest_history(volunteer):
    """One volunteer spends their whole quota on one address, whose file goes missing each 50 hours."""
    report_all([
        (volunteer, query_at(ADDRESS, hour), b"pm2.5,12" if hour % 50 == 0 else None)
        for hour in range(MAX_CAPTURES)
    ])
    expect(connect(), 409, "POST", "/absences?" + query_at(ADDRESS, -1), None, volunteer)
    expect(connect(), 200, "POST", "/absences?" + query_at(ADDRESS, 1), None, volunteer)

    assert read("/history", address=ADDRESS, limit=100)["period_count"] == MAX_CAPTURES // 25
    file = read("/dataset", address=ADDRESS, as_of="2010-01-01T00:00:00Z")["file"]
    assert read("/dataset", address=ADDRESS, as_of="2025-01-01")["status"] == "last_seen"
    assert read("/addresses", prefix=ADDRESS)["addresses"][0]["capture_count"] == MAX_CAPTURES
    assert len(read("/captures", address=ADDRESS, limit=100)["captures"]) == 100
    assert len(read("/volunteers/bo/captures", limit=100)["captures"]) == 100
    assert len(read(file["download"] + "/captures", limit=100)["captures"]) == 100


def check_many_conflicts(volunteer):
    """Each time that the longest history has its file, someone finds nothing five minutes later."""
    report_all([(volunteer, query_at(ADDRESS, hour, 300), None) for hour in range(0, MAX_CAPTURES, 50)])

    history = read("/history", address=ADDRESS, limit=100)
    assert history["period_count"] == MAX_CAPTURES // 25
    assert [period["event"] for period in history["periods"]] == ["conflicted", "vanished"] * 50
    assert read("/dataset", address=ADDRESS, as_of="2010-01-01T00:05:00Z")["status"] == "conflicting"


def check_rename(volunteer):
    """The volunteer with the longest history takes the longest name, and their quota stays full."""
    name = "z" * 64
    before = read("/history", address=ADDRESS, limit=100)
    started = time.monotonic()
    reply = send_name("/rename", name, volunteer)
    print(f"POST /rename: {time.monotonic() - started:.3f} s")
    assert reply == {"name": name}

    after = read("/history", address=ADDRESS, limit=100)
    assert json.dumps(after) == json.dumps(before).replace('"bo"', f'"{name}"')
    captures = read(f"/volunteers/{name}/captures", limit=100)["captures"]
    assert [capture["volunteer"] for capture in captures] == [name] * 100
    expect(connect(), 404, "GET", "/volunteers/bo/captures")
    expect(connect(), 409, "POST", "/absences?" + query_at(ADDRESS, -1), None, volunteer)
    expect(connect(), 200, "POST", "/absences?" + query_at(ADDRESS, 1), None, volunteer)


def check_longest_address_with_key(volunteer):
    address = "https://data.gov.tw/?" + "a=1&" * 504 + "api_key=KEY"
    assert len(address) == len(LONGEST_ADDRESS)
    for route, body in [("/captures", b"pm2.5,12"), ("/absences", None)]:
        refused = expect(connect(), 400, "POST", f"{route}?{query_at(address, 0)}", body, volunteer)
        assert refused["error"] == "has_key"


def check_changes(volunteer):
    """The longest history is listed in pages, and so is the longest address, whose `next` is too."""
    page = read("/changes", limit=100, min_witnesses=2)
    assert [change["change_count"] for change in page["changes"]] == [MAX_CAPTURES // 50] * 100

    expect(connect(), 201, "POST", "/absences?" + query_at(LONGEST_ADDRESS, 1), None, volunteer)
    query = {"prefix": LONGEST_ADDRESS, "event": "first_captured,vanished", "limit": 1}
    page = read("/changes", **query, **{"from": read("/changes", **query)["next"]})
    assert page["changes"][0]["period"]["event"] == "first_captured" and page["next"] is None


def check_longest_search(volunteer):
    """A prefix with 500 parameters passes over long addresses that have all but its last."""
    common = "https://p.tw/api?" + "".join(f"{number:03}&" for number in range(500))
    report_all([(volunteer, query_at(f"{common}id={number}", 0), None) for number in range(SEARCHED)])

    last = f"{common}id={SEARCHED - 1}"
    assert [entry["address"] for entry in read("/addresses", prefix=last)["addresses"]] == [last]
    changes = read("/changes", prefix=last, event="not_found")["changes"]
    assert [change["address"] for change in changes] == [last]


def check_crowd_for_changes(volunteer):
    """An upload, a short history and even a long one don't wait in line with a crowd for changes."""
    with ThreadPoolExecutor(CHANGE_READERS) as pool:
        crowd = [pool.submit(expect, connect(), 200, "GET", "/changes") for _ in range(CHANGE_READERS)]
        next(as_completed(crowd))  # By now the crowd has arrived.
        expect(connect(), 201, "POST", "/absences?" + query_at(LONGEST_ADDRESS, 2), None, volunteer)
        for address in [LONGEST_ADDRESS, ADDRESS]:
            read("/history", address=address)
        waiting = sum(not reader.done() for reader in crowd)
    for reader in crowd:
        reader.result()

    print(f"{waiting} lists of changes were left after an upload and two histories")
    assert waiting > CHANGE_READERS // 2


def check_crowd_of_readers():
    """While a crowd reads the longest history, a short one's reader doesn't wait in line with them."""

    def read_quietly(address):
        expect(connect(), 200, "GET", "/history?" + urlencode({"address": address}))

    with ThreadPoolExecutor(READERS) as pool:
        long_reads = [pool.submit(read_quietly, ADDRESS) for _ in range(2 * READERS)]
        next(as_completed(long_reads))  # By now the crowd has arrived.
        for _ in range(10):
            read_quietly(LONGEST_ADDRESS)
        waiting = sum(not long_read.done() for long_read in long_reads)
    for long_read in long_reads:
        long_read.result()

    print(f"{waiting} long reads were left after 10 short ones")
    assert waiting > READERS


if shutil.disk_usage(".").free < 4 << 30:
    with open(os.environ["SKIP_FILE"], "w") as skip:
        skip.write("it needs 4 GiB of free disk")
    sys.exit(0)

with running(os.environ["PROGRAM"], os.environ):
    check_largest_file(join("ann"))
    check_downloads_during_duplicates(join("al"))
    bo = join("bo")
    check_longest_history(bo)
    check_many_conflicts(join("cy"))
    check_rename(bo)
    check_longest_address_with_key(join("di"))
    check_crowd_of_readers()
    check_changes(join("ed"))
    check_crowd_for_changes(join("fay"))
    check_longest_search(join("gus"))
