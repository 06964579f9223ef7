#!/usr/bin/env python3
"""Sends the built server the largest uploads, and asks for the largest explanation."""
import itertools
import time
from concurrent.futures import ThreadPoolExecutor

from serving import add_account, call, count, running_server

BATCH = 10_000
NOON, LAST_WEEK = "2027-02-26T12:00:00Z", "2027-02-19T12:00:00Z"
TWO_WEEKS_AGO = "2027-02-12T14:00:00Z"
QUESTION = f"/explanation?from={NOON}&to=2027-03-05T12:00:00Z&weeks=12&limit=10"


def check_largest_upload(collector):
    """Every label and number is as large as it may be. The day is outside QUESTION."""
    counts = [
        count("2020-01-01T00:00:00Z", [str(n).rjust(100, "x")] * 5, 10**9, 10**9)
        for n in range(BATCH + 1)
    ]
    assert call("/counts", collector, {"counts": counts})[0] == 400
    assert call("/counts", collector, {"counts": counts[:BATCH]}) == (200, {"saved": BATCH})


def check_largest_explanation(collector, engineer):
    """500,000 combinations, in which ten banks fail, each a little less than the one before."""
    sizes = {"method": 5, "bank": 50, "region": 10, "version": 4, "merchant": 50}
    cells = list(itertools.product(*([f"{name}-{n}" for n in range(size)] for name, size in sizes.items())))
    extra = {f"bank-{n}": (30 - n) * 10**7 for n in range(10)}

    def upload(minute, failures_at):
        def send(start):
            batch = cells[start : start + BATCH]
            counts = [count(minute, values, 10**9, failures_at(values[1])) for values in batch]
            return call("/counts", collector, {"counts": counts})

        started = time.time()
        with ThreadPoolExecutor(3) as pool:
            for reply in pool.map(send, range(0, len(cells), BATCH)):
                assert reply == (200, {"saved": BATCH}), reply
        print(f"uploaded {len(cells)} counts in {time.time() - started:.1f} s")

    def explain(left_out_attempts=0):
        started = time.time()
        status, report = call(QUESTION, engineer)
        print(f"explained them in {time.time() - started:.1f} s")
        assert status == 200, report
        assert report["history"]["attempts"] == len(cells) * 10**9
        assert report["history"]["left_out_attempts"] == left_out_attempts
        assert report["leftover_failures"] == len(cells) * 10**7
        assert report["explained_failures"] + report["leftover_failures"] == report["failures"]
        return [(each["labels"], each["explained_failures"]) for each in report["slices"]]

    def check_one_more_is_refused(minute):
        call("/counts", collector, {"counts": [count(minute, ["x", "bank-0", "x", "x", "x"], 1, 0)]})
        status, refusal = call(QUESTION, engineer)
        assert (status, refusal["code"]) == (422, "too_many_combinations"), refusal

    upload(LAST_WEEK, lambda bank: 10**7)
    upload(NOON, lambda bank: 10**7 + extra.get(bank, 0))
    listed = explain()
    assert listed == [({"bank": bank}, more * 10_000) for bank, more in extra.items()], listed

    # Then all of them fail alike, which makes every slice a suspect.
    upload(NOON, lambda bank: 10**7 + 10**8)
    listed = explain()
    assert listed == [({}, len(cells) * 10**8)], listed

    # An earlier outage had one combination too many, until 100 incidents leave all of it out.
    upload(TWO_WEEKS_AGO, lambda bank: 10**9)
    check_one_more_is_refused(TWO_WEEKS_AGO)
    for n, (name, value) in enumerate(itertools.product(["merchant", "bank"], range(50))):
        times = {"from": f"2027-02-12T{12 + n // 60}:{n % 60:02}:00Z", "to": LAST_WEEK}
        body = {"title": "An outage", **times, "labels": {name: f"{name}-{value}"}}
        assert call("/incidents", engineer, body)[0] == 201
    assert explain(left_out_attempts=len(cells) * 10**9 + 1) == listed

    check_one_more_is_refused(NOON)
    one_merchant = call(QUESTION + "&merchant=merchant-7", engineer)[1]
    assert one_merchant["attempts"] == 10_000 * 10**9
    others = {"attempts": 490_000 * 10**9 + 1, "failures": 490_000 * (10**7 + 10**8)}
    assert [each["elsewhere"] for each in one_merchant["slices"]] == [others]


with running_server():
    collector, engineer = add_account("collector"), add_account("engineer")
    check_largest_upload(collector)
    check_largest_explanation(collector, engineer)
