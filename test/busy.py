#!/usr/bin/env python3
"""Holds explanations up with a lock, to see that four run at once, and two for one account."""
import subprocess
import time
from concurrent.futures import ThreadPoolExecutor, as_completed
from itertools import islice

from serving import PSQL, add_account, call, count, psql, require_psql, running_server

QUESTION = "/explanation?from=2027-02-26T12:00:00Z&to=2027-02-26T13:00:00Z"


def wait_for_locks(condition, wanted):
    query = f"""select count(*) from pg_locks where relation = 'minute_count'::regclass and {condition}
        and database = (select oid from pg_database where datname = current_database())"""
    for _ in range(200):
        if int(psql(query)) == wanted:
            return
        time.sleep(0.1)
    raise SystemExit(f"there were never {wanted} locks where {condition}")


def outcome(token):
    status, reply = call(QUESTION, token)
    return "answered" if status == 200 else f"{status} {reply['code']}"


require_psql()
with running_server(), ThreadPoolExecutor(6) as pool:
    history = [count("2027-02-19T12:00:00Z", ["x"] * 5, 100, 5)]
    assert call("/counts", add_account("collector"), {"counts": history})[0] == 200
    first, second, third = (add_account("engineer") for _ in range(3))

    # The lock lasts until psql's input is closed.
    with subprocess.Popen(PSQL, stdin=subprocess.PIPE, text=True) as holder:
        print("begin; lock table minute_count;", file=holder.stdin, flush=True)
        wait_for_locks("granted and mode = 'AccessExclusiveLock'", 1)

        asked = []
        for token, times, running in [(first, 3, 2), (second, 2, 4), (third, 1, 4)]:
            asked.append([pool.submit(outcome, token) for _ in range(times)])
            wait_for_locks("not granted", running)

        # Two give up after 30 seconds.
        list(islice(as_completed(sum(asked, []), timeout=60), 2))

    outcomes = [sorted(each.result() for each in calls) for calls in asked]
    assert outcomes == [["503 busy", "answered", "answered"], ["answered"] * 2, ["503 busy"]], outcomes
    assert outcome(third) == "answered"
