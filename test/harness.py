"""Runs the built server and calls it, for the scripts beside this file."""
import http.client
import json
import os
import subprocess
import time
from contextlib import closing, contextmanager

OWNER = "the-owner-token-for-this-script"
DEFAULT_LIMITS = {
    "ignores_case": True,
    "ignores_normalization": False,
    "max_name_length": 255,
    "max_path_length": 230,
}


@contextmanager
def exchange(token, method, target, body=None):
    """Gives the reply before its body has been read."""
    connection = http.client.HTTPConnection("127.0.0.1", int(os.environ["PORT"]), timeout=300)
    headers = {"authorization": f"Bearer {token}", "content-type": "application/json"}
    connection.request(method, target, body, headers)
    with closing(connection):
        yield connection.getresponse()


def send(token, method, target, body=None):
    """Returns the reply's status and body."""
    with exchange(token, method, target, body) as response:
        return response.status, response.read()


def call(token, method, target, body=None):
    status, data = send(token, method, target, body)
    assert status < 300, (method, target, status, data)
    return data


def register(limits=DEFAULT_LIMITS, folders=("/",)):
    """Registers a machine, and returns the reply, which has its id and its token."""
    machine = {"label": "Laptop", "limits": limits, "folders": folders}
    return json.loads(call(OWNER, "POST", "/machines", json.dumps(machine)))


@contextmanager
def server(**more_settings):
    """Runs the server, and ends it without warning."""
    settings = {**os.environ, "OWNER_TOKEN": OWNER, "DATA": "data", **more_settings}
    with open("server.log", "a") as log:
        process = subprocess.Popen([os.environ["PROGRAM"]], env=settings, stderr=log)
    try:
        for _ in range(600):
            try:
                call(OWNER, "GET", "/healthz")
                break
            except ConnectionError:
                time.sleep(0.1)
        yield
    finally:
        process.kill()
        process.wait()
