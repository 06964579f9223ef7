#!/usr/bin/env python3
"""Times a question about a day of 6,000 combinations a minute, with each length of history.

Storing its 43 million counts takes several minutes and 12 GB, so they're kept for the next run.
Give it a database of its own, and run it from the project's top, after `stet build`:

    DATABASE_URL=postgres://... PROGRAM=tmp/main URL=http://127.0.0.1:8080 slow/busy_day.py
"""
import pathlib
import sys
import time

sys.path.append(str(pathlib.Path(__file__).parent.parent / "test"))
from serving import add_account, call, psql, running_server

QUESTION = "/explanation?from=2027-01-01T00:00:00Z&to=2027-01-02T00:00:00Z"
NUMBERS = ["attempts", "failures", "expected_failures", "explained_failures"]


def store_day(weeks_ago):
    psql(f"""
        insert into minute_count
        select timestamptz '2027-01-01Z' + (nth / 6000 - {weeks_ago} * 168 * 60) * interval '1 minute', 1,
          'method' || n / 7 % 4, 'bank' || n / 11 % 30, 'region' || n / 13 % 20, 'v' || n / 1000,
          'merchant' || n % 1000, 20, case when {weeks_ago} = 0 and n / 11 % 30 = 3 then 8 else 1 end
        from generate_series(0, 1440 * 6000 - 1) nth, lateral (select nth % 6000) combination (n)""")


with running_server():
    add_account("collector")
    engineer = add_account("engineer")
    if not psql("select 1 from minute_count limit 1"):
        for weeks_ago in reversed(range(5)):
            store_day(weeks_ago)
        psql("vacuum analyze minute_count")

    seconds = []
    for weeks in range(1, 5):
        started = time.time()
        status, report = call(f"{QUESTION}&weeks={weeks}", engineer)
        seconds.append(time.time() - started)
        print(f"weeks={weeks} took {seconds[-1]:.1f} s")
        assert status == 200, report
        listed = [(each["labels"], [each[name] for name in NUMBERS]) for each in report["slices"]]
        assert listed == [({"bank": "bank3"}, [6_019_200, 2_407_680, 300_960, 2_106_720])], listed

    assert max(seconds) == seconds[-1], "less history took longer"
