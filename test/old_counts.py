#!/usr/bin/env python3
"""Counts and incidents are kept for years, so a question mustn't read those outside its hours."""
import itertools

from serving import add_account, call, psql, require_psql, running_server, statistic

QUESTION = "/explanation?from=2027-02-26T12:00:00Z&to=2027-02-26T13:00:00Z"
READ_WHILE_PLANNING = 10
ROWS_READ = """
    select seq_tup_read + (select sum(idx_tup_read) from pg_stat_user_indexes where relid = t.relid)
    from pg_stat_user_tables t where relname = '{table}'"""


def rows_read_so_far(table):
    return statistic(ROWS_READ.format(table=table))


def store_counts(merchants, banks):
    """Each merchant has a count at each bank, every ten minutes for five weeks."""
    psql(f"""
        truncate minute_count;
        insert into minute_count
        select minute, 1, 'upi', 'b' || bank, 'MH', '5.1', 'm' || merchant, 100, 5
        from generate_series(timestamptz '2027-01-23Z', '2027-02-27Z', '10 minutes') minute,
          generate_series(1, {merchants}) merchant, generate_series(1, {banks}) bank
        order by minute;
        analyze minute_count""")


def store_incidents():
    """10,000 of them, in the first ten hours of each day, both before and after the question."""
    psql("""
        insert into incident (title, starts_at, ends_at, bank)
        select 'An outage', starts_at, starts_at + interval '1 hour', 'b1'
        from generate_series(0, 9999) n, lateral (
          select timestamptz '2025-01-01Z' + (n / 10 * 24 + n % 10) * interval '1 hour') t (starts_at)""")


def rows_read_by(token, weeks, table="minute_count", merchant=""):
    """The average of several calls, since Postgres may change its plan after the fifth."""
    calls = 8
    before = rows_read_so_far(table)
    with running_server():
        for _ in range(calls):
            status, reply = call(f"{QUESTION}&weeks={weeks}&merchant={merchant}", token)
            assert status == 200, reply
    return (rows_read_so_far(table) - before) // calls


require_psql()
with running_server():
    add_account("collector")
    tokens = {"engineer": add_account("engineer"), "merchant": add_account("merchant", merchant="m1")}

wasteful = []
for merchants, banks in [(1, 20), (20, 2), (100, 1)]:
    store_counts(merchants, banks)
    for (role, token), weeks in itertools.product(tokens.items(), [1, 4, 12]):
        in_those_hours = (min(weeks, 4) + 1) * 6 * merchants * banks
        read = rows_read_by(token, weeks)
        assert read > 0, "Postgres isn't counting its reads"
        if read > in_those_hours + READ_WHILE_PLANNING:
            wasteful.append(f"{role}, {merchants} merchants, {weeks} weeks: {read} > {in_those_hours}")

    # A comparison reads the window once more.
    read = rows_read_by(tokens["engineer"], 4, merchant="m1")
    if read > (4 + 2) * 6 * merchants * banks + READ_WHILE_PLANNING:
        wasteful.append(f"a comparison, {merchants} merchants: {read}")

store_incidents()
for (role, token), weeks in itertools.product(tokens.items(), [1, 12]):
    read = rows_read_by(token, weeks, "incident")
    if read > READ_WHILE_PLANNING:
        wasteful.append(f"{role}, {weeks} weeks: {read} incidents")

assert not wasteful, wasteful
