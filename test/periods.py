#!/usr/bin/env -S python3 -B
"""Runs the built server on a large catalogue with dates of every form, and searches it by period."""
from collections import Counter

from harness import LOG, RECORDS, Timer, client, open_session, run_checks, serving, write_catalogue


def dating(n):
    """Returns the fields that date an object, and its span."""
    year, nth = 1000 + n * 7919 % 997, 4 + n % 17
    decade = year // 100 * 100 + 10 + n % 9 * 10
    return [
        ({"date": f"{year}"}, (year, year)),
        ({"date": f"c. {year}年"}, (year - 5, year + 5)),
        ({"date": f"{year}-03-05"}, (year, year)),
        ({"date": f"{decade}s"}, (decade, decade + 9)),
        ({"date": f"{decade}–99"}, (decade, decade // 100 * 100 + 99)),
        ({"date": f"{year} B.C. to AD 14"}, (-year, 14)),
        ({"date": f"Early {nth}th century BC"}, (1 - 100 * nth, 33 - 100 * nth)),
        ({"date": f"late 3rd-mid-{nth}th century"}, (267, 100 * nth - 34)),
        ({"date": "Edo period", "earliest_year": 1615, "latest_year": 1868}, (1615, 1868)),
        ({"date": f"{year}, restored 1990"}, None),
        ({"location": f"Vault {year}"}, None),
    ][n % 11]


def entries():
    for n in range(RECORDS):
        yield {"title": f"Bowl {n * 7919 % RECORDS}", **dating(n)[0]}
    yield {"title": "Scroll", "date": "1-" * 500_000}


def expected_spans():
    """Returns how many objects have each span, and the lines that have a date but no span."""
    spans, unread = Counter(), []
    for n in range(RECORDS):
        fields, span = dating(n)
        if span:
            spans[span] += 1
        elif "date" in fields:
            unread.append(n + 1)
    return spans, unread + [RECORDS + 1]


def search(query):
    """Returns the hit count or the diagnostic's code."""
    try:
        return session.search("s", query)
    except client.Refused as reason:
        return " ".join(str(reason).split()[:2])


def every_relation():
    times = []
    for term, low, high in [("1720", 1720, 1720), ("18th century", 1700, 1799), ("450 BC-14", -450, 14)]:
        for relation, fits in [
            (1, lambda first, last: first < low),
            (2, lambda first, last: first <= high),
            (3, lambda first, last: max(first, low) <= min(last, high)),
            (4, lambda first, last: last >= low),
            (5, lambda first, last: last > high),
            (103, lambda first, last: True),
            (104, lambda first, last: low <= first and last <= high),
        ]:
            with Timer() as timer:
                hits = search(f'@attr 1=30 @attr 2={relation} @attr 4=4 "{term}"')
            assert hits == sum(count for span, count in spans.items() if fits(*span)), (term, relation)
            times.append(timer.seconds * 1000)
    median = sorted(times)[len(times) // 2]
    print(f"a search by period: {median:.1f} ms, and at most {max(times):.1f} ms")
    assert median < 100


def most_periods():
    always = "@attr 1=30 @attr 2=103 any"
    assert search(f"@and {always} " * 100 + always) == sum(spans.values())


def longest_terms():
    for term in ["1-" * 32_000, "1-" * 16_000 + "9" * 32_000 + "th century", "b" + " " * 64_000]:
        assert search(f'@attr 1=30 @attr 2=1 "{term}"') == "diagnostic 126"


def lists_the_dates_with_no_span():
    lines, log = ", ".join(map(str, unread[:20])), LOG.read_text()
    assert f"{len(unread)} objects have a date but no span, on lines {lines} and others\n" in log


spans, unread = expected_spans()
with serving(write_catalogue(entries())):
    session = open_session()
    run_checks(every_relation, most_periods, longest_terms)
    session.close()
run_checks(lists_the_dates_with_no_span)
