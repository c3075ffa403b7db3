#!/usr/bin/env -S python3 -B
"""Runs the built server on a large Chinese and Japanese catalogue, with the heaviest searches."""
import itertools
import random
import time
from concurrent.futures import ThreadPoolExecutor

from harness import RECORDS, open_session, run_checks, serving, write_catalogue

# As in real text, a few of the letters are very common.
LETTERS = list("の一ー花") + [chr(code) for code in [*range(0x3042, 0x306E), *range(0x5000, 0x6400)]]
WEIGHTS = list(itertools.accumulate(1 / (rank + 3) for rank in range(len(LETTERS))))
LONGEST_WORD = "巻" * 21_000

draw = random.Random(1)


def letters(count):
    return "".join(draw.choices(LETTERS, cum_weights=WEIGHTS, k=count))


titles = [f"青花瓷{letters(draw.randint(6, 18))}第{n}号" for n in range(RECORDS)]


def entries():
    """Each record has about 30 letters, and the last has a title of 1 MiB."""
    for n, title in enumerate(titles):
        yield {
            "title": title,
            "maker": f"{letters(2)} {letters(2)}",
            "date": f"{1000 + n % 1000}年",
            "materials": f"瓷、釉、{letters(2)}",
            "location": f"{n % 50}号陈列室" if n % 3 else f"{n % 500}号藏库",
            "location_is_public": n % 3 != 0,
        }
    yield {"title": "巻" * 349_000 + "終"}


def search(query):
    return open_session().search("s", query)


def finds_what_reading_every_title_would():
    words = ["の", "のの", "花一", "瓷の", "の第1号", "第12号"]
    for title in draw.sample(titles, 20):
        start = draw.randrange(5)
        words.append(title[start:start + draw.randint(1, 5)])
    for word in words:
        assert search(f"@attr 1=4 {word}") == sum(word in title for title in titles), word
    assert search("@attr 5=1 第12") == sum("第12" in title for title in titles)
    assert search("@attr 1=30 1831") == len(range(831, RECORDS, 1000))
    assert search("陈列室") == RECORDS - len(range(0, RECORDS, 3))
    assert search("藏") == search("号藏") == 0


def heaviest_search():
    """Has the most operators and words, each of which has to be checked in every record."""
    terms = ['@attr 5=1 "青花瓷 青花瓷 青花瓷"'] * 54 + ['@attr 5=1 "青花瓷 青花瓷"'] * 47
    assert search("".join(f"@and {term} " for term in terms[:-1]) + terms[-1]) == RECORDS


def longest_words():
    assert search("青花瓷" * 7000) == 0
    assert search(LONGEST_WORD) == search(LONGEST_WORD + "終") == 1
    assert search("終" + LONGEST_WORD) == 0


def quick_search_beside_heavy_ones():
    with ThreadPoolExecutor(4) as pool:
        heavy = [pool.submit(heaviest_search) for _ in range(4)]
        time.sleep(0.05)
        assert search("第0号") == 1
        assert not all(each.done() for each in heavy)
        for each in heavy:
            each.result()


with serving(write_catalogue(entries())):
    run_checks(
        finds_what_reading_every_title_would,
        heaviest_search,
        longest_words,
        quick_search_beside_heavy_ones,
    )
