"""What the scripts in this folder share. It has no #! line, so `stet test` doesn't run it.

PROGRAM is the built server and PORT is a free port. RECORDS sets the size of a large catalogue.
"""
import json
import os
import subprocess
import sys
import time
from contextlib import contextmanager
from pathlib import Path

EXAMPLES = Path(__file__).resolve().parent.parent / "examples"
sys.path.insert(0, str(EXAMPLES))
import client

SAMPLE = EXAMPLES / "objects.jsonl"
PORT = int(os.environ["PORT"])
ADDRESS = f"127.0.0.1:{PORT}"
RECORDS = int(os.environ.get("RECORDS", 500_000))

# Each script starts in an empty folder of its own.
CATALOGUE = Path("objects.jsonl")
LOG = Path("server.log")


def write_catalogue(entries):
    with CATALOGUE.open("w", encoding="utf-8") as file:
        for entry in entries:
            print(json.dumps(entry, ensure_ascii=False), file=file)
    return CATALOGUE


class Timer:
    """Measures the `seconds` that a `with` block takes, and prints them if it's given a name."""

    def __init__(self, name=None):
        self.name = name

    def __enter__(self):
        self.start = time.monotonic()
        return self

    def __exit__(self, *_):
        self.seconds = time.monotonic() - self.start
        if self.name:
            print(f"{self.name}: {self.seconds:.2f} s", flush=True)


@contextmanager
def serving(catalogue, preexec_fn=None):
    """Runs the server during a `with` block, and checks that SIGTERM then stops it cleanly."""
    command = [os.environ["PROGRAM"], "--listen", ADDRESS, "--catalogue", catalogue]
    with LOG.open("w") as log:
        server = subprocess.Popen(command, stdout=subprocess.PIPE, stderr=log, preexec_fn=preexec_fn)
    try:
        with Timer("start"):
            assert server.stdout.readline().startswith(b"listening on")
        yield
        server.terminate()
        assert server.wait(10) == 0
    finally:
        server.kill()
        sys.stderr.write(LOG.read_text())


def open_session(*sizes, source=None):
    return client.Session("127.0.0.1", PORT, *sizes, source=source)


def run_checks(*checks):
    for check in checks:
        with Timer(check.__name__):
            check()
