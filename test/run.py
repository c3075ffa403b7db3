#!/usr/bin/env python3
"""Runs the built server on a large catalogue, with the largest requests and many clients.

PROGRAM is the server and PORT is a free port. RECORDS sets the size of the catalogue.
"""
import json
import os
import subprocess
import sys
import time
from concurrent.futures import ThreadPoolExecutor
from contextlib import contextmanager

sys.dont_write_bytecode = True
sys.path.insert(0, os.path.join(os.path.dirname(os.path.abspath(__file__)), "..", "examples"))
from client import Refused, Session, element, number

PORT = int(os.environ["PORT"])
RECORDS = int(os.environ.get("RECORDS", 500_000))
MIB = 1 << 20
LARGE_SIZES = [MIB - 200, MIB]


@contextmanager
def timed(what):
    start = time.monotonic()
    yield
    print(f"{what}: {time.monotonic() - start:.2f} s", flush=True)


def refusal(action):
    try:
        action()
    except Refused as reason:
        return str(reason)


def write_catalogue():
    with open("objects.jsonl", "w") as file:
        for n in range(RECORDS):
            entry = {
                "title": f"Object {n:07}",
                "maker": f"Maker m{n % 1000}",
                "date": str(1000 + n % 1000),
                "materials": "oak, onyx, opal" if n % 2 else "oak, gold",
                "location": f"Gallery {n % 50}" if n % 3 else f"Vault {n % 500}",
                "location_is_public": n % 3 != 0,
                "previous_location": f"Room {n % 70}" if n % 5 else f"Vault {n % 500}" if n % 2 else "",
                "previous_location_is_public": n % 10 != 5,
            }
            print(json.dumps(entry), file=file)
        for at, size in enumerate(LARGE_SIZES):
            print(json.dumps({"title": f"Scroll {at} ".ljust(size, "x")}), file=file)


def fetch_everything():
    session = Session("127.0.0.1", PORT, MIB, MIB)
    assert session.search("all", "object") == RECORDS
    titles, position = [], 1
    while position:
        records, position = session.present("all", position, RECORDS)
        assert session.response_size <= MIB and (position == 0 or session.response_size > MIB - 200)
        assert not any("Vault" in record for record in records)
        titles += [record.split("\n")[0] for record in records]
    assert titles == [f"Title: Object {n:07}" for n in range(RECORDS)]


def fetch_largest_records():
    session = Session("127.0.0.1", PORT, 4096, MIB)
    assert session.search("s", "scroll") == 2
    assert session.present("s", 1, 2) == (["diagnostic 16", "diagnostic 17"], 0)
    assert len(session.present("s", 1, 1)[0][0]) == LARGE_SIZES[0] + len("Title: \n")


def search_previous_locations():
    session = Session("127.0.0.1", PORT, MIB, MIB)
    moved = [n for n in range(RECORDS) if n % 5]
    assert session.search("s", "@attr 1=5001 room") == session.search("s", "room") == len(moved)
    assert session.search("s", "@attr 1=5000 room") == session.search("s", "@attr 1=5001 gallery") == 0
    assert session.search("s", "vault") == 0
    expected = [(f"Title: Object {n:07}", "Previously: Room 12") for n in moved if n % 70 == 12]
    assert session.search("s", '@attr 1=5001 "room 12"') == len(expected)
    records = [record.splitlines() for record in session.present("s", 1, 1000)[0]]
    assert [(lines[0], lines[-1]) for lines in records] == expected[:1000]


def heaviest_search():
    """Has the most operators and words, each of which is in every record."""
    terms = ['@attr 5=1 "oak object o"'] * 54 + ['@attr 5=1 "oak 0"'] * 47
    nested = "".join(f"@and {term} " for term in terms[:-1]) + terms[-1]
    assert Session("127.0.0.1", PORT).search("s", nested) == RECORDS


def quick_search_beside_heavy_ones():
    session = Session("127.0.0.1", PORT)
    with ThreadPoolExecutor(8) as pool:
        heavy = [pool.submit(heaviest_search) for _ in range(8)]
        time.sleep(0.05)
        with timed("  the quick one"):
            assert session.search("s", "scroll") == 2
        assert not all(search.done() for search in heavy)
        for search in heavy:
            search.result()


def fill_every_result_set():
    session = Session("127.0.0.1", PORT, MIB, MIB)
    for name in range(256):
        assert session.search(str(name), "oak") == RECORDS
    assert refusal(lambda: session.search("256", "oak")) == "diagnostic 112 256"
    assert session.search("0", "".join(f"@and @set {name} " for name in range(100)) + "gold") == (RECORDS + 1) // 2
    assert session.present("255", 1, RECORDS)[0]


def largest_requests():
    def close_of_size(size):
        padding = element(0x05) * 32_760 + element(0x04, b"x" * (size - 65_533))
        request = element(0xBF30, number(0x9F8153, 0), padding)
        assert len(request) == size
        Session("127.0.0.1", PORT).ask(request)

    assert refusal(lambda: close_of_size(65_536)) is None
    assert refusal(lambda: close_of_size(65_537)) == "the request is too long"
    assert refusal(lambda: Session("127.0.0.1", PORT).search("s", "a-" * 32_000)) == "diagnostic 5 256"


def many_clients():
    def visit(n):
        for _ in range(20):
            assert sessions[n].search("mine", f"@attr 1=1003 m{n}") == len(range(n, RECORDS, 1000))
            assert all(f"Maker m{n}\n" in record for record in sessions[n].present("mine", 1, 10)[0])
        sessions[n].close()

    sessions = [Session("127.0.0.1", PORT) for _ in range(100)]
    with ThreadPoolExecutor(100) as pool:
        list(pool.map(visit, range(100)))


CHECKS = [
    fetch_everything,
    fetch_largest_records,
    search_previous_locations,
    heaviest_search,
    quick_search_beside_heavy_ones,
    fill_every_result_set,
    largest_requests,
    many_clients,
]

write_catalogue()
command = [os.environ["PROGRAM"], "--listen", f"127.0.0.1:{PORT}", "--catalogue", "objects.jsonl"]
server = subprocess.Popen(command, stdout=subprocess.PIPE)
try:
    with timed("start"):
        assert server.stdout.readline().startswith(b"listening on")
    for check in CHECKS:
        with timed(check.__name__):
            check()
    server.terminate()
    assert server.wait(10) == 0
finally:
    server.kill()
