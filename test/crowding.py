#!/usr/bin/env -S python3 -B
"""Checks that one machine can't take all of the built server's sessions."""
import resource

from harness import SAMPLE, client, open_session, run_checks, serving

# The server gets few files, so that it fills quickly.
MAX_FILES = 128


def take_every_session(address):
    sessions = []
    for _ in range(MAX_FILES):
        try:
            sessions.append(open_session(source=(address, 0)))
        except client.Refused as reason:
            assert str(reason) == "the server is full"
            return sessions
    raise AssertionError("the server has more sessions than files")


def others_get_in_after_a_greedy_address():
    greedy = take_every_session("127.0.0.2")
    others = [open_session(source=(f"127.0.0.{n}", 0)) for n in range(3, 13)]
    print(f"one address got {len(greedy)} sessions")
    assert len(greedy) > len(others)
    assert all(session.search("s", "bowl") == 3 for session in others + greedy)


with serving(SAMPLE, lambda: resource.setrlimit(resource.RLIMIT_NOFILE, (MAX_FILES, MAX_FILES))):
    run_checks(others_get_in_after_a_greedy_address)
