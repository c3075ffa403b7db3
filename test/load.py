#!/usr/bin/env -S python3 -B
"""Runs the built server on a large catalogue, with the largest requests and many clients."""
import time
from concurrent.futures import ThreadPoolExecutor

from harness import RECORDS, Timer, client, open_session, run_checks, serving, write_catalogue

MIB = 1 << 20
LARGE_SIZES = [MIB - 200, MIB]


def refusal(action):
    try:
        action()
    except client.Refused as reason:
        return str(reason)


def entries():
    for n in range(RECORDS):
        yield {
            "title": f"Object {n:07}",
            "maker": f"Maker m{n % 1000}",
            "date": str(1000 + n % 1000),
            "materials": "oak, onyx, opal" if n % 2 else "oak, gold",
            "location": f"Gallery {n % 50}" if n % 3 else f"Vault {n % 500}",
            "location_is_public": n % 3 != 0,
            "previous_location": f"Room {n % 70}" if n % 5 else f"Vault {n % 500}" if n % 2 else "",
            "previous_location_is_public": n % 10 != 5,
        }
    for at, size in enumerate(LARGE_SIZES):
        yield {"title": f"Scroll {at} ".ljust(size, "x")}


def fetch_everything():
    session = open_session(MIB, MIB)
    assert session.search("all", "object") == RECORDS
    titles, position = [], 1
    while position:
        records, position = session.present("all", position, RECORDS)
        assert session.response_size <= MIB and (position == 0 or session.response_size > MIB - 200)
        assert not any("Vault" in record for record in records)
        titles += [record.split("\n")[0] for record in records]
    assert titles == [f"Title: Object {n:07}" for n in range(RECORDS)]


def fetch_largest_records():
    session = open_session(4096, MIB)
    assert session.search("s", "scroll") == 2
    assert session.present("s", 1, 2) == (["diagnostic 16", "diagnostic 17"], 0)
    assert len(session.present("s", 1, 1)[0][0]) == LARGE_SIZES[0] + len("Title: \n")


def search_previous_locations():
    session = open_session(MIB, MIB)
    moved = [n for n in range(RECORDS) if n % 5]
    assert session.search("s", "@attr 1=5001 room") == session.search("s", "room") == len(moved)
    assert session.search("s", "@attr 1=5000 room") == session.search("s", "@attr 1=5001 gallery") == 0
    assert session.search("s", "vault") == 0
    expected = [(f"Title: Object {n:07}", "Previously: Room 12") for n in moved if n % 70 == 12]
    assert session.search("s", '@attr 1=5001 "room 12"') == len(expected)
    records = [record.splitlines() for record in session.present("s", 1, 1000)[0]]
    assert [(lines[0], lines[-1]) for lines in records] == expected[:1000]


def heaviest_search():
    """Has the most operators and words, each of which is in every record."""
    terms = ['@attr 5=1 "oak object o"'] * 54 + ['@attr 5=1 "oak 0"'] * 47
    nested = "".join(f"@and {term} " for term in terms[:-1]) + terms[-1]
    assert open_session().search("s", nested) == RECORDS


def quick_search_beside_heavy_ones():
    session = open_session()
    with ThreadPoolExecutor(8) as pool:
        heavy = [pool.submit(heaviest_search) for _ in range(8)]
        time.sleep(0.05)
        with Timer("  the quick one"):
            assert session.search("s", "scroll") == 2
        assert not all(search.done() for search in heavy)
        for search in heavy:
            search.result()


def fill_every_result_set():
    session = open_session(MIB, MIB)
    for name in range(256):
        assert session.search(str(name), "oak") == RECORDS
    assert refusal(lambda: session.search("256", "oak")) == "diagnostic 112 256"
    assert session.search("0", "".join(f"@and @set {name} " for name in range(100)) + "gold") == (RECORDS + 1) // 2
    assert session.present("255", 1, RECORDS)[0]


def largest_requests():
    def close_of_size(size):
        padding = client.element(0x05) * 32_760 + client.element(0x04, b"x" * (size - 65_533))
        request = client.element(0xBF30, client.number(0x9F8153, 0), padding)
        assert len(request) == size
        open_session().ask(request)

    assert refusal(lambda: close_of_size(65_536)) is None
    assert refusal(lambda: close_of_size(65_537)) == "the request is too long"
    assert refusal(lambda: open_session().search("s", "a-" * 32_000)) == "diagnostic 5 256"


def many_clients():
    def visit(n):
        for _ in range(20):
            assert sessions[n].search("mine", f"@attr 1=1003 m{n}") == len(range(n, RECORDS, 1000))
            assert all(f"Maker m{n}\n" in record for record in sessions[n].present("mine", 1, 10)[0])
        sessions[n].close()

    sessions = [open_session() for _ in range(100)]
    with ThreadPoolExecutor(100) as pool:
        list(pool.map(visit, range(100)))


with serving(write_catalogue(entries())):
    run_checks(
        fetch_everything,
        fetch_largest_records,
        search_previous_locations,
        heaviest_search,
        quick_search_beside_heavy_ones,
        fill_every_result_set,
        largest_requests,
        many_clients,
    )
