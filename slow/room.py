#!/usr/bin/env python3
"""Fills the built server with 100,000 files, and its memory with versions, and makes room again.
It takes up to ten minutes. Run it in an empty folder, with PROGRAM and PORT set."""
import itertools
import json
import sys
import time
from concurrent.futures import ThreadPoolExecutor
from hashlib import sha256
from pathlib import Path

sys.path.insert(0, str(Path(__file__).resolve().parent.parent / "test"))
from harness import OWNER, call, send, server


def fill_with_files():
    with ThreadPoolExecutor(8) as pool:
        list(pool.map(lambda path: call(OWNER, "PUT", f"/file?path={path}", b"old"), range(100_000)))

    for path in range(10):
        assert send(OWNER, "PUT", f"/file?path={path}", b"new")[0] == 200

    assert send(OWNER, "DELETE", "/file?path=0")[0] == 204
    status, data = send(OWNER, "PUT", "/file?path=extra", b"")
    assert (status, json.loads(data)["error"]) == (403, "over_quota")
    status, data = send(OWNER, "POST", "/move?path=1&to=extra")
    assert (status, json.loads(data)["error"]) == (403, "over_quota")
    assert send(OWNER, "POST", f"/restore?path=0&sha256={sha256(b'new').hexdigest()}")[0] == 201
    assert send(OWNER, "DELETE", "/file?path=0&purge=true")[0] == 204
    assert send(OWNER, "PUT", "/file?path=extra", b"")[0] == 201

    assert send(OWNER, "DELETE", "/file?path=1")[0] == 204
    assert send(OWNER, "POST", "/move?path=2&to=1")[0] == 201
    assert send(OWNER, "DELETE", "/file?path=2&purge=true")[0] == 204
    assert send(OWNER, "POST", "/move?path=3&to=moved")[0] == 201


def takes_every_version(path):
    for number in range(21):
        status, data = send(OWNER, "PUT", f"/file?path={path}", str(number))
        if status >= 300:
            assert status == 507 and b"memory" in data, (status, data)
            return False
    return True


def fill_with_versions():
    saved = list(itertools.takewhile(takes_every_version, itertools.count()))
    for path in saved[::2]:
        call(OWNER, "DELETE", f"/file?path={path}&purge=true")
    for path in saved[1::2]:
        call(OWNER, "DELETE", f"/versions?path={path}")

    deadline = time.monotonic() + 30
    while not takes_every_version("extra"):
        assert time.monotonic() < deadline, "there's still no room"
        time.sleep(0.2)


with server(DATA="files"):
    fill_with_files()
with server(DATA="versions", STET_MEMORY="64M"):
    fill_with_versions()
