#!/usr/bin/env python3
"""Fills one volunteer's real quota of 20 GiB on the built server. Usage: slow/quota.py tmp/main"""
import os
import shutil
import sys
import tempfile
from pathlib import Path

sys.path.insert(0, str(Path(__file__).resolve().parents[1] / "test"))
from shelf import call, connect, empty_shelf, fetch_query, join

QUOTA_GIB = 20


def upload(volunteer, second, chunks):
    path = "/captures?" + fetch_query("https://data.gov.tw/", second)
    headers = {**volunteer, "content-length": sum(map(len, chunks))}
    return call(connect(timeout=300), "POST", path, chunks, headers)


def fill_quota(volunteer):
    for second in range(QUOTA_GIB):
        status, reply = upload(volunteer, second, [os.urandom(1 << 20)] * 1024)
        assert status == 201, (second, status, reply)

    status, reply = upload(volunteer, QUOTA_GIB, [b"1"])
    assert (status, reply.get("error")) == (403, "over_quota"), (status, reply)
    print(f"{QUOTA_GIB} GiB were accepted, and one more byte was refused")


if shutil.disk_usage(tempfile.gettempdir()).free < 2 * QUOTA_GIB << 30:
    sys.exit(f"this needs {2 * QUOTA_GIB} GiB of free disk")

with empty_shelf(sys.argv[1]):
    fill_quota(join("ann"))
