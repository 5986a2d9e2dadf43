"""Runs the built server and calls it, for the scripts beside this file."""
import http.client
import os
import subprocess
import time
from contextlib import contextmanager

OWNER = "the-owner-token-for-this-script"


def call(token, method, target, body=None):
    connection = http.client.HTTPConnection("127.0.0.1", int(os.environ["PORT"]), timeout=300)
    headers = {"authorization": f"Bearer {token}", "content-type": "application/json"}
    connection.request(method, target, body, headers)
    response = connection.getresponse()
    data = response.read()
    connection.close()
    assert response.status < 300, (method, target, response.status, data)
    return data


@contextmanager
def server():
    """Runs the server, and ends it without warning."""
    settings = {**os.environ, "OWNER_TOKEN": OWNER, "DATA": "data"}
    with open("server.log", "a") as log:
        process = subprocess.Popen([os.environ["PROGRAM"]], env=settings, stderr=log)
    try:
        for _ in range(600):
            try:
                call(OWNER, "GET", "/healthz")
                break
            except ConnectionError:
                time.sleep(0.1)
        yield
    finally:
        process.kill()
        process.wait()
