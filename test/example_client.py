#!/usr/bin/env -S python3 -B
"""Checks that the example client asks the built server just what was typed."""
import subprocess
import sys

from harness import ADDRESS, EXAMPLES, SAMPLE, run_checks, serving


def run_client(*queries):
    command = [sys.executable, EXAMPLES / "client.py", ADDRESS, *queries]
    return subprocess.run(command, capture_output=True, text=True, timeout=60)


def check_refused(query):
    ended = run_client(query)
    assert ended.returncode == 1 and ended.stdout == "", (query, ended.stdout)
    assert ended.stderr.startswith("can't read the query"), (query, ended.stderr)


def several_words_need_quotes():
    assert run_client('"silver bowl"').stdout.startswith("set 1: 1 found")
    check_refused("silver bowl")


def readme_searches():
    sugar_bowl = "Title: Sugar bowl\nMaker: Hester Bateman\nDate: 1784\nMaterials: silver"
    assert run_client("@attr 1=4 bowl", "@and @set 1 silver").stdout.strip().split("\n\n") == [
        "set 1: 3 found",
        "Title: Blue and white bowl\nMaker: Jingdezhen kilns\nDate: c. 1720\n"
        "Materials: porcelain, cobalt\nLocation: Gallery 2",
        "Title: Offering bowl\nMaterials: gold",
        sugar_bowl,
        "set 2: 1 found",
        sugar_bowl,
    ]
    assert run_client("vault").stdout.startswith("set 1: 0 found")
    assert "Blue and white bowl" in run_client("@and @attr 1=4 bowl @attr 1=30 @attr 4=4 1700-1750").stdout
    assert run_client('@attr 1=30 @attr 2=104 "18th century"').stdout.startswith("set 1: 3 found")


def unreadable_queries():
    # No query in prefix form is the start of another, so each of these is incomplete or too long.
    for query in ["bowl", "@attr 1=4 @attr 5=1 bo", "@or gold @not @attr 1=4 bowl silver"]:
        assert run_client(query).returncode == 0
        words = query.split()
        for size in range(len(words)):
            check_refused(" ".join(words[:size]))
        for extra in ["ink", "@and ink paper", "@attr 1=4", "@set 1"]:
            check_refused(f"{query} {extra}")

    for query in ['"silver bowl', "@attr 1=title bowl", "@attr 4 bowl"]:
        check_refused(query)


with serving(SAMPLE):
    run_checks(several_words_need_quotes, readme_searches, unreadable_queries)
