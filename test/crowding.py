#!/usr/bin/env python3
"""Checks that one machine can't take all of the built server's sessions.

PROGRAM is the server and PORT is a free port. The server gets few files, so that it fills quickly.
"""
import os
import resource
import subprocess
import sys

EXAMPLES = os.path.join(os.path.dirname(os.path.abspath(__file__)), "..", "examples")
sys.dont_write_bytecode = True
sys.path.insert(0, EXAMPLES)
from client import Refused, Session

PORT = int(os.environ["PORT"])
MAX_FILES = 128


def take_every_session(address):
    sessions = []
    for _ in range(MAX_FILES):
        try:
            sessions.append(Session("127.0.0.1", PORT, source=(address, 0)))
        except Refused as reason:
            assert str(reason) == "the server is full"
            return sessions
    raise AssertionError("the server has more sessions than files")


catalogue = os.path.join(EXAMPLES, "objects.jsonl")
server = subprocess.Popen(
    [os.environ["PROGRAM"], "--listen", f"127.0.0.1:{PORT}", "--catalogue", catalogue],
    stdout=subprocess.PIPE,
    preexec_fn=lambda: resource.setrlimit(resource.RLIMIT_NOFILE, (MAX_FILES, MAX_FILES)),
)
try:
    assert server.stdout.readline().startswith(b"listening on")
    greedy = take_every_session("127.0.0.2")
    others = [Session("127.0.0.1", PORT, source=(f"127.0.0.{n}", 0)) for n in range(3, 13)]
    print(f"one address got {len(greedy)} sessions")
    assert len(greedy) > len(others)
    assert all(session.search("s", "bowl") == 3 for session in others + greedy)
finally:
    server.kill()
