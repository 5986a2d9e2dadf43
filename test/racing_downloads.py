#!/usr/bin/env python3
"""Downloads a file from the built server while it's being replaced."""
import itertools
import threading
import time
from concurrent.futures import ThreadPoolExecutor

from harness import OWNER, call, exchange, register, server

VERSIONS = [bytes([letter]) * 100 for letter in b"abc"]  # so few that the same bytes often come back


def race(routes):
    is_over = threading.Event()

    def replace(token, target):
        for version in itertools.cycle(VERSIONS):
            if is_over.is_set():
                return
            call(token, "PUT", target, version)

    def download(token, target):
        for _ in range(5000):
            assert call(token, "GET", target) in VERSIONS

    with ThreadPoolExecutor(8) as pool:
        writers = [pool.submit(replace, *route) for route in routes * 2]
        readers = [pool.submit(download, *route) for route in routes * 2]
        try:
            for reader in readers:
                reader.result()
        finally:
            is_over.set()
        for writer in writers:
            writer.result()


def interrupt(token, target, method, query, body):
    """Changes a file when a download of it has begun, and is too large to have been buffered."""
    contents = bytes(range(251)) * 250_000
    call(OWNER, "PUT", "/file?path=a", contents)
    with exchange(token, "GET", target) as response:
        start = response.read(1000)
        call(OWNER, method, f"/file?path=a{query}", body)
        call(OWNER, "DELETE", "/versions?path=a")
        time.sleep(1)  # for the old version to be freed
        assert response.status == 200 and start + response.read() == contents


def main():
    with server():
        call(OWNER, "PUT", "/file?path=a", VERSIONS[0])
        laptop = register()["token"]
        call(laptop, "POST", "/manifest")
        routes = [(OWNER, "/file?path=a"), (laptop, "/local?path=a")]
        race(routes)
        changes = [("PUT", "", b"new"), ("DELETE", "", None), ("DELETE", "&purge=true", None)]
        for route, change in itertools.product(routes, changes):
            interrupt(*route, *change)


main()
