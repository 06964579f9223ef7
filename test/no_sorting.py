#!/usr/bin/env python3
"""Adding up a few combinations takes little memory, however many counts they have.

If Postgres sorts the counts first, it needs temporary files and takes several times as long. Its
choice depends on the weeks and on what else is stored. With little memory, a small table shows it.
"""
import itertools
import os

from serving import add_account, call, psql, require_psql, running_server, statistic

QUESTION = "/explanation?from=2027-02-26T12:00:00Z&to=2027-02-26T13:00:00Z"
TEMPORARY_BYTES = "select temp_bytes from pg_stat_database where datname = current_database()"


def store_counts_in_question():
    """50 combinations, in each minute of that hour and of twelve earlier weeks."""
    psql("""
        insert into minute_count
        select timestamptz '2027-02-26 12:00Z' + (minute - week * 168 * 60) * interval '1 minute', 1,
          'upi', 'b' || bank, 'MH', '5.1', 'acme', 100, 5
        from generate_series(0, 12) week, generate_series(0, 59) minute, generate_series(1, 50) bank""")


def store_other_counts(year, how_many):
    psql(f"""
        insert into minute_count
        select timestamptz '{year}-01-01Z', 1, 'upi', 'b' || n, 'r' || n, '5.1', 'acme', 100, 5
        from generate_series(1, {how_many}) n;
        analyze minute_count""")


def temporary_bytes_for(token, query):
    """Asks several times, since Postgres may change its plan after the fifth."""
    before = statistic(TEMPORARY_BYTES)
    with running_server():
        for _ in range(8):
            status, reply = call(f"{QUESTION}&{query}", token)
            assert status == 200, reply
    return statistic(TEMPORARY_BYTES) - before


require_psql()
os.environ["DATABASE_URL"] += "&" if "?" in os.environ["DATABASE_URL"] else "?"
os.environ["DATABASE_URL"] += "options=-c%20work_mem%3D64kB"
with running_server():
    add_account("collector")
    engineer, merchant = add_account("engineer"), add_account("merchant", merchant="acme")

store_counts_in_question()
callers = [("engineer", engineer, ""), ("comparison", engineer, "acme"), ("merchant", merchant, "")]
sorted_on_disk = []
for year, how_many in [(2020, 0), (2021, 300_000), (2022, 500_000)]:
    store_other_counts(year, how_many)
    for (name, token, about), weeks in itertools.product(callers, [1, 2, 4, 12]):
        if used := temporary_bytes_for(token, f"weeks={weeks}&merchant={about}"):
            sorted_on_disk.append(f"{name}, {weeks} weeks, {how_many} more counts: {used} bytes")

assert not sorted_on_disk, sorted_on_disk
