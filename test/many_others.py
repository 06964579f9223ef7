#!/usr/bin/env python3
"""Compares a small merchant with others who have twice the limit on combinations."""
import time

from serving import add_account, call, psql, require_psql, running_server

QUESTION = "/explanation?from=2027-02-26T12:00:00Z&to=2027-02-26T13:00:00Z&merchant="
OTHERS = 1_000_000
POOL_SIZE = 16

require_psql()
with running_server():
    add_account("collector")
    engineer = add_account("engineer")

    # SBI fails for acme, and nothing does for bolt. The others' labels are as long as they may be.
    psql(f"""
        insert into minute_count
        select minute, 1, 'upi', bank, 'MH', '5.1', merchant, 1000,
          case when minute > '2027-02-25Z' and (bank, merchant) = ('SBI', 'acme') then 500 else 50 end
        from generate_series(timestamptz '2027-02-19 12:00Z', '2027-02-26 12:00Z', '168 hours') minute,
          unnest(array['SBI', 'HDFC']) bank, unnest(array['acme', 'bolt']) merchant;
        insert into minute_count
        select '2027-02-26 12:00Z', 1, label, 'SBI', label, label, label, 1e9, 1
        from generate_series(1, {OTHERS}) n, lpad(n::text, 100, '0') label;
        analyze minute_count""")

    # These stop reading early, and have to give their connections back.
    for _ in range(POOL_SIZE):
        assert call(QUESTION + "bolt", engineer)[1]["slices"] == []
        assert call(QUESTION + "nobody", engineer)[1]["code"] == "no_history"

    started = time.time()
    status, report = call(QUESTION + "acme", engineer)
    print(f"compared with {OTHERS} combinations in {time.time() - started:.1f} s")
    assert status == 200, report
    listed = [(each["labels"], each["elsewhere"]) for each in report["slices"]]
    assert listed == [({"bank": "SBI"}, {"attempts": OTHERS * 10**9 + 1000, "failures": OTHERS + 50})], listed
