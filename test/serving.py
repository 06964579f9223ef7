"""Starts the built server and calls it, for the scripts in this folder."""
import contextlib
import json
import os
import shutil
import subprocess
import time
import urllib.error
import urllib.request

ADMIN_TOKEN = "the-admin-token-for-this-script"
PSQL = ["psql", "--no-psqlrc", "--quiet", "--tuples-only", os.environ["DATABASE_URL"]]
OTHER_SESSIONS = """
    select count(*) from pg_stat_activity
    where datname = current_database() and usename = current_user and pid <> pg_backend_pid()"""


def call(path, token, body=None):
    request = urllib.request.Request(
        os.environ["URL"] + path,
        data=None if body is None else json.dumps(body).encode(),
        headers={"authorization": f"Bearer {token}", "content-type": "application/json"},
    )
    try:
        with urllib.request.urlopen(request, timeout=150) as reply:
            return reply.status, json.load(reply)
    except urllib.error.HTTPError as refusal:
        return refusal.code, json.load(refusal)


def wait_until_up():
    for _ in range(300):
        try:
            return urllib.request.urlopen(os.environ["URL"] + "/healthz").close()
        except OSError:
            time.sleep(0.1)
    raise SystemExit("the server didn't start")


def add_account(role, **label):
    return call("/accounts", ADMIN_TOKEN, {"name": role, "role": role, **label})[1]["token"]


def count(minute, values, attempts, failures):
    names = ["method", "bank", "region", "app_version", "merchant"]
    labels = dict(zip(names, values))
    return {"minute": minute, "labels": labels, "attempts": attempts, "failures": failures}


@contextlib.contextmanager
def running_server():
    server = subprocess.Popen([os.environ["PROGRAM"]], env={**os.environ, "ADMIN_TOKEN": ADMIN_TOKEN})
    try:
        wait_until_up()
        yield
    finally:
        server.terminate()
        server.wait()


def require_psql():
    if not shutil.which("psql"):
        with open(os.environ["SKIP_FILE"], "w") as reason:
            reason.write("it needs psql")
        raise SystemExit


def psql(command):
    return subprocess.check_output(PSQL + ["--command", command], text=True).strip()


def statistic(query):
    """Postgres adds a session's work to its totals when the session ends."""
    for _ in range(100):
        if psql(OTHER_SESSIONS) == "0":
            time.sleep(0.2)
            return int(psql(query))
        time.sleep(0.1)
    raise SystemExit("the server's sessions never ended")
