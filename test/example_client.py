#!/usr/bin/env python3
"""Checks that the example client asks the built server just what was typed.

PROGRAM is the server and PORT is a free port.
"""
import os
import subprocess
import sys

EXAMPLES = os.path.join(os.path.dirname(os.path.abspath(__file__)), "..", "examples")
ADDRESS = f"127.0.0.1:{os.environ['PORT']}"


def run_client(query):
    command = [sys.executable, os.path.join(EXAMPLES, "client.py"), ADDRESS, query]
    return subprocess.run(command, capture_output=True, text=True, timeout=60)


def check_refused(query):
    ended = run_client(query)
    assert ended.returncode == 1 and ended.stdout == "", (query, ended.stdout)
    assert ended.stderr.startswith("can't read the query"), (query, ended.stderr)


catalogue = os.path.join(EXAMPLES, "objects.jsonl")
server = subprocess.Popen(
    [os.environ["PROGRAM"], "--listen", ADDRESS, "--catalogue", catalogue], stdout=subprocess.PIPE
)
try:
    assert server.stdout.readline().startswith(b"listening on")
    assert run_client('"silver bowl"').stdout.startswith("set 1: 1 found")
    check_refused("silver bowl")

    # These are README.md's searches by period.
    assert "Blue and white bowl" in run_client("@and @attr 1=4 bowl @attr 1=30 @attr 4=4 1700-1750").stdout
    assert run_client('@attr 1=30 @attr 2=104 "18th century"').stdout.startswith("set 1: 3 found")

    # No query in prefix form is the start of another, so each of these is incomplete or too long.
    for query in ["bowl", "@attr 1=4 @attr 5=1 bo", "@or gold @not @attr 1=4 bowl silver"]:
        assert run_client(query).returncode == 0
        words = query.split()
        for size in range(len(words)):
            check_refused(" ".join(words[:size]))
        for extra in ["ink", "@and ink paper", "@attr 1=4", "@set 1"]:
            check_refused(f"{query} {extra}")

    for query in ['"silver bowl', "@attr 1=title bowl", "@attr 4 bowl"]:
        check_refused(query)
finally:
    server.kill()
