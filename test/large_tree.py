#!/usr/bin/env python3
"""Carries a large, awkward tree through the built server, and judges the names with Python's own
Unicode tables. An argument sets the number of files, which may be up to 98,000."""
import hashlib
import json
import posixpath
import re
import sys
import time
import unicodedata
from concurrent.futures import ThreadPoolExecutor
from urllib.parse import quote

from harness import OWNER, call, register, server

LIMITS = {
    "ignores_case": True,
    "ignores_normalization": True,
    "max_name_length": 255,
    "length_unit": "utf16",
    "forbidden_characters": '<>:"\\|?*',
    "forbidden_last_characters": ". ",
    "reserved_names": ["CON", "NUL"],
}
WITH_SHORT_NAMES = [230]  # Machines are told apart by their limits on paths.
DEEPEST = "d/" * 511 + "ff"


def awkward_path(number):
    folder = ["Café", "Cafe\u0301", "CAFÉ", "con", "end. ", "報告😀" * 30][number % 6]
    cased = "".join("aA"[number >> bit & 1] for bit in range(17))
    longest = "é" * ((1013 - len(folder.encode())) // 2) + f"{number:06}.txt"
    name = [cased, f"why? {number}.", f"NUL.{number}", longest, f"{number % 25}/{cased}"][number % 5]
    return f"{folder}/{name}"


def store(paths):
    with ThreadPoolExecutor(8) as pool:
        list(pool.map(lambda path: call(OWNER, "PUT", f"/file?path={quote(path)}", path.encode()), paths))


def limits_for(max_path):
    return {**LIMITS, "max_path_length": max_path, "has_short_names": max_path in WITH_SHORT_NAMES}


def utf16_length(text):
    return len(text.encode("utf-16-le")) // 2


def checked_names(token, max_path, paths):
    """Returns the local path of each original, once the manifest has passed every check."""
    started = time.monotonic()
    manifest = json.loads(call(token, "POST", "/manifest"))
    print(f"{len(paths)} files within {max_path}: {time.monotonic() - started:.2f} s")

    impossible = [item["original"] for item in manifest["impossible"]]
    assert impossible == ([DEEPEST] if max_path < 1023 else [])
    assert sorted([file["original"] for file in manifest["files"]] + impossible) == sorted(paths)

    meanings = {}
    for file in manifest["files"]:
        local, original = file["local"], file["original"]
        assert file["sha256"] == hashlib.sha256(original.encode()).hexdigest()
        assert utf16_length(local) <= max_path
        while local or original:
            seen_as = unicodedata.normalize("NFD", unicodedata.normalize("NFD", local).casefold())
            assert meanings.setdefault(seen_as, original) == original
            (local, name), original = posixpath.split(local), posixpath.dirname(original)
            assert 1 <= utf16_length(name) <= 255
            assert not re.search(r'[<>:"\\|?*]|[. ]$|^(con|nul) *(\.|$)', name, re.IGNORECASE), name
            if max_path in WITH_SHORT_NAMES:
                assert not re.fullmatch(r"(?![^.]{9})[^.]*~[0-9]+(\.[^.]{0,3})?", name), name

    return {file["original"]: file["local"] for file in manifest["files"]}


def check_moves(token, paths):
    """Moves every file to a path of the greatest length, and the deepest to one that's as deep."""
    moves = {path: f"moved/{number:06}{'é' * 506}" for number, path in enumerate(paths)}
    moves[DEEPEST] = DEEPEST.replace("d", "e")
    targets = [f"/move?path={quote(path)}&to={quote(to)}" for path, to in moves.items()]
    with ThreadPoolExecutor(8) as pool:
        list(pool.map(lambda target: call(OWNER, "POST", target), targets))

    manifest = json.loads(call(token, "POST", "/manifest"))
    assert {item["original"]: item["moved_to"] for item in manifest["removed"]} == moves
    hashes = {to: hashlib.sha256(path.encode()).hexdigest() for path, to in moves.items()}
    assert {file["original"]: file["sha256"] for file in manifest["files"]} == hashes


def main():
    count = int(sys.argv[1]) if len(sys.argv) > 1 else 2000
    paths = [DEEPEST] + [awkward_path(number) for number in range(count)]
    early, late = paths[: count // 2], paths[count // 2 :]
    with server():
        store(early)
        tokens = {max_path: register(limits_for(max_path))["token"] for max_path in [24, 230, 259, 32767]}
        first = {max_path: checked_names(token, max_path, early) for max_path, token in tokens.items()}

    with server():
        store(late)
        for max_path, token in tokens.items():
            names = checked_names(token, max_path, paths)
            assert first[max_path].items() <= names.items()
            for original, local in list(names.items())[:: count // 40]:
                contents = call(token, "GET", f"/local?path={quote(local)}")
                assert contents == original.encode()
                receipt = call(token, "PUT", f"/local?path={quote(local)}", contents)
                assert json.loads(receipt)["original"] == original

        check_moves(tokens[32767], paths)


main()
