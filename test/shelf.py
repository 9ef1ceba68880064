"""Starts the built server and calls it, for largest.py and the scripts in slow/.

This has no #! line, so `stet test --scripts` doesn't run it.
"""
import http.client
import json
import os
import socket
import subprocess
import tempfile
from concurrent.futures import ThreadPoolExecutor
from contextlib import contextmanager
from datetime import datetime, timedelta, timezone
from urllib.parse import urlencode

WRITERS = 16

_port = None  # That of the server that's running.


@contextmanager
def running(program, env, folder="."):
    """Runs the server in `folder`, with those environment variables, which have to include PORT."""
    global _port
    _port = int(env["PORT"])
    server = subprocess.Popen(
        [os.path.abspath(program)], cwd=folder, env=env, stdout=subprocess.PIPE, stderr=subprocess.DEVNULL
    )
    try:
        assert server.stdout.readline(), "the server didn't start"
        yield
    finally:
        server.terminate()
        server.wait()


@contextmanager
def empty_shelf(program):
    """Runs the server in a temporary folder, on a free port."""
    with socket.socket() as probe:
        probe.bind(("127.0.0.1", 0))
        port = probe.getsockname()[1]

    with tempfile.TemporaryDirectory() as folder, running(program, {"PORT": str(port)}, folder):
        yield


def connect(timeout=120):
    return http.client.HTTPConnection("127.0.0.1", _port, timeout=timeout)


def call(connection, method, path, body=None, headers={}):
    """Returns the reply's status and its JSON."""
    connection.request(method, path, body, headers)
    reply = connection.getresponse()
    return reply.status, json.loads(reply.read())


def expect(connection, status, method, path, body=None, headers={}):
    """Returns the JSON of a reply that has to have that status."""
    got, reply = call(connection, method, path, body, headers)
    assert got == status, (path[:80], got, str(reply)[:200])
    return reply


def get(path, **query):
    return call(connect(), "GET", f"{path}?{urlencode(query)}")


def send_name(path, name, member={}):
    """Sends a name, and the password that every member here has."""
    login = json.dumps({"name": name, "password": "a long password"})
    return expect(connect(), 200, "POST", path, login, {**member, "content-type": "application/json"})


def join(name):
    """Returns the headers that sign the new member in."""
    return {"authorization": f"Bearer {send_name('/join', name)['token']}"}


def fetch_query(address, second, year=1990):
    """The query of a report from that many seconds into the year."""
    at = datetime(year, 1, 1, tzinfo=timezone.utc) + timedelta(seconds=second)
    return urlencode({"address": address, "fetched_at": at.isoformat()})


def report(connection, volunteer, query, body):
    """Saves a new capture, or an absence if `body` is None."""
    route = "/absences" if body is None else "/captures"
    return expect(connection, 201, "POST", f"{route}?{query}", body, volunteer)


def report_all(reports):
    """Sends a list of them side by side. Each is a volunteer, a query and a body."""

    def write(first):
        connection = connect()
        for one in reports[first::WRITERS]:
            report(connection, *one)

    with ThreadPoolExecutor(WRITERS) as pool:
        list(pool.map(write, range(WRITERS)))
