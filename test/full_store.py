#!/usr/bin/env python3
"""Fills the built server's memory, and checks that the owner can make room again."""
import itertools
import time
from concurrent.futures import ThreadPoolExecutor
from urllib.parse import quote

from harness import OWNER, call, register, send, server

LIMITS = {
    "ignores_case": True,
    "ignores_normalization": True,
    "max_name_length": 1024,
    "max_path_length": 1024,
}

# Each makes a path of up to 1,024 bytes from one of 6.
SHAPES = {
    "longest": lambda start: start + "ΐ" * 509,  # Folding makes this three times as long.
    "deepest": lambda start: start + "/d" * 509,
    "ordinary": lambda start: start + "/Quarterly reports" * 10,
}


def fill(machine, paths):
    """Uploads files until a whole round is refused, and returns the paths that were saved."""

    def is_saved(path):
        status, data = send(machine["token"], "PUT", f"/local?path={quote(path)}", b"")
        # A full store gives 507, and a request that's stopped for its own memory gets 503 or 500.
        assert status == 201 or (status in (507, 503, 500) and b"memory" in data), (status, data)
        return status == 201

    saved = []
    with ThreadPoolExecutor(4) as pool:
        while True:
            batch = list(itertools.islice(paths, 16))
            added = list(itertools.compress(batch, pool.map(is_saved, batch)))
            if not added:
                return saved
            saved += added


def expect_room(machine, paths, count):
    deadline = time.monotonic() + 30
    while (count := count - len(fill(machine, itertools.islice(paths, count)))) > 0:
        assert time.monotonic() < deadline, f"there's still no room for {count} files"
        time.sleep(0.2)


def retire(machine, _saved):
    call(OWNER, "DELETE", f"/machines/{machine['id']}")


def shut_out_and_clear(machine, saved):
    call(OWNER, "PUT", f"/machines/{machine['id']}/folders", '{"folders": []}')
    call(OWNER, "POST", f"/machines/{machine['id']}/token")
    for path in saved[:20]:
        call(OWNER, "DELETE", f"/file?path={quote(path)}")
    for path in saved[20:40]:
        call(OWNER, "DELETE", f"/file?path={quote(path)}&purge=true")
    for path in saved[:10]:
        call(OWNER, "DELETE", f"/versions?path={quote(path)}")
    for path in saved[10:20]:
        call(OWNER, "DELETE", f"/file?path={quote(path)}&purge=true")
    retire(machine, saved)


def main():
    for (name, shape), make_room in itertools.product(SHAPES.items(), [retire, shut_out_and_clear]):
        print(name, make_room.__name__, flush=True)
        # A full server with under 128 MB can't remove 500 folders in one change, as NOTES.md says.
        memory = "128M" if (name, make_room) == ("deepest", shut_out_and_clear) else "64M"
        with server(STET_MEMORY=memory, DATA=f"{name}-{make_room.__name__}"):
            starts = (f"{number:06}" for number in itertools.count())
            paths = map(shape, starts)
            first, second = register(LIMITS), register(LIMITS)
            versioned = f"/file?path={quote(next(paths))}"
            for number in range(21):
                call(OWNER, "PUT", versioned, str(number))
            saved = fill(first, paths)
            fill(first, map(SHAPES["ordinary"], starts))  # These go on fitting for a while.
            if make_room is shut_out_and_clear:
                call(OWNER, "DELETE", f"{versioned}&purge=true")
                fill(first, map(SHAPES["ordinary"], starts))
            make_room(first, saved)
            expect_room(second, paths, len(saved) // 8)


main()
