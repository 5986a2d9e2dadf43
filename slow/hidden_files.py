#!/usr/bin/env python3
"""Nearly fills a small server with files that a machine can't reach, and asks for its manifest.
It takes a few minutes. Run it in an empty folder, with PROGRAM and PORT set."""
import json
import sys
from concurrent.futures import ThreadPoolExecutor
from pathlib import Path
from urllib.parse import quote

sys.path.insert(0, str(Path(__file__).resolve().parent.parent / "test"))
from harness import OWNER, call, register, server


def store_hidden(number, contents):
    folder = f"Acme/Client project {number // 2000}/Correspondence and meeting notes {number // 20}"
    path = f"{folder}/Minutes of the steering committee {number}.docx"
    call(OWNER, "PUT", f"/file?path={quote(path)}", contents)


with server(STET_MEMORY="128M"):
    call(OWNER, "PUT", "/file?path=Small/a.txt", b"a")
    token = register(folders=["Small"])["token"]
    first = call(token, "POST", "/manifest")
    assert [file["local"] for file in json.loads(first)["files"]] == ["Small/a.txt"]
    for contents in [b"x", b"y"]:
        with ThreadPoolExecutor(8) as pool:
            list(pool.map(lambda number: store_hidden(number, contents), range(94_000)))
        assert call(token, "POST", "/manifest") == first

with server(STET_MEMORY="128M"):
    assert call(token, "POST", "/manifest") == first
