#!/usr/bin/env python3
"""Checks that the example client asks the built server just what was typed.

PROGRAM is the server and PORT is a free port.
"""
import os
import subprocess
import sys

EXAMPLES = os.path.join(os.path.dirname(os.path.abspath(__file__)), "..", "examples")
ADDRESS = f"127.0.0.1:{os.environ['PORT']}"


def run_client(query):
    command = [sys.executable, os.path.join(EXAMPLES, "client.py"), ADDRESS, query]
    return subprocess.run(command, capture_output=True, text=True, timeout=60)


def check_refused(query):
    ended = run_client(query)
    assert ended.returncode == 1 and ended.stdout == "", (query, ended.stdout)
    assert ended.stderr.startswith("can't read the query"), (query, ended.stderr)


catalogue = os.path.join(EXAMPLES, "objects.jsonl")
server = subprocess.Popen(
    [os.environ["PROGRAM"], "--listen", ADDRESS, "--catalogue", catalogue], stdout=subprocess.PIPE
)
try:
    assert server.stdout.readline().startswith(b"listening on")
    assert run_client('"silver bowl"').stdout.startswith("set 1: 1 found")
    check_refused("silver bowl")
finally:
    server.kill()
