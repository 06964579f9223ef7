#!/usr/bin/env python3
"""Counts are never deleted, so a question mustn't read those outside its own hours."""
import time

from serving import add_account, call, psql, require_psql, running_server

ROWS_READ = """
    select seq_tup_read + (select sum(idx_tup_read) from pg_stat_user_indexes where relid = t.relid)
    from pg_stat_user_tables t where relname = 'minute_count'"""
OTHER_SESSIONS = """
    select count(*) from pg_stat_activity
    where datname = current_database() and usename = current_user and pid <> pg_backend_pid()"""


def rows_read_so_far():
    """Postgres adds a session's reads to its totals when the session ends."""
    for _ in range(100):
        if psql(OTHER_SESSIONS) == "0":
            time.sleep(0.2)
            return int(psql(ROWS_READ))
        time.sleep(0.1)
    raise SystemExit("the server's sessions never ended")


def rows_read_by(token, question):
    before = rows_read_so_far()
    with running_server():
        status, reply = call(f"/explanation?{question}", token)
        assert status == 200, reply
    return rows_read_so_far() - before


require_psql()
with running_server():
    add_account("collector")
    merchant = add_account("merchant", merchant="m0")

# Twenty merchants have a count at two banks, every ten minutes for five weeks.
psql("""
    insert into minute_count
    select minute, 1, 'upi', 'b' || bank, 'MH', '5.1', 'm' || merchant, 100, 5
    from generate_series(timestamptz '2027-01-23Z', '2027-02-27Z', '10 minutes') minute,
      generate_series(0, 19) merchant, generate_series(0, 1) bank
    order by minute;
    analyze minute_count""")

read = rows_read_by(merchant, "from=2027-02-26T12:00:00Z&to=2027-02-26T13:00:00Z")
own = 5 * 6 * 2
assert own <= read <= own * 20, f"it read {read} rows, for {own} that it needs"
