#!/usr/bin/env python3
"""Fills one volunteer's real quota of 20 GiB on the built server. Usage: slow/quota.py tmp/main"""
import http.client
import json
import os
import shutil
import socket
import subprocess
import sys
import tempfile

QUOTA_GIB = 20


def post(port, path, body, headers):
    connection = http.client.HTTPConnection("127.0.0.1", port, timeout=300)
    connection.request("POST", path, body, headers)
    reply = connection.getresponse()
    return reply.status, json.loads(reply.read())


def fill_quota(port):
    login = json.dumps({"name": "ann", "password": "a long password"})
    _, joined = post(port, "/join", login, {"content-type": "application/json"})

    def upload(day, chunks):
        path = f"/captures?address=https://data.gov.tw/&fetched_at=2026-01-{day:02}T00:00:00Z"
        size = sum(map(len, chunks))
        return post(port, path, chunks, {"authorization": f"Bearer {joined['token']}", "content-length": size})

    for day in range(1, QUOTA_GIB + 1):
        status, reply = upload(day, [os.urandom(1 << 20)] * 1024)
        assert status == 201, (day, status, reply)

    status, reply = upload(QUOTA_GIB + 1, [b"1"])
    assert (status, reply.get("error")) == (403, "over_quota"), (status, reply)
    print(f"{QUOTA_GIB} GiB were accepted, and one more byte was refused")


with socket.socket() as probe:
    probe.bind(("127.0.0.1", 0))
    port = probe.getsockname()[1]

with tempfile.TemporaryDirectory() as folder:
    if shutil.disk_usage(folder).free < 2 * QUOTA_GIB << 30:
        sys.exit(f"this needs {2 * QUOTA_GIB} GiB of free disk")

    server = subprocess.Popen(
        [os.path.abspath(sys.argv[1])],
        cwd=folder,
        env={"PORT": str(port)},
        stdout=subprocess.PIPE,
        stderr=subprocess.DEVNULL,
    )
    try:
        assert server.stdout.readline(), "the server didn't start"
        fill_quota(port)
    finally:
        server.terminate()
        server.wait()
