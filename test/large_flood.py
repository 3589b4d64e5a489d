#!/usr/bin/env python3
"""Acknowledges floods of 10,000 alarms, which Postgres's statistics and kept plans don't expect."""
import json
import os
import subprocess
import time
import urllib.error
import urllib.request

ADMIN = "the-admin-token-for-this-script"
UPSET = "2026-06-01T10:00:00Z"


def call(token, method, path, body=None):
    request = urllib.request.Request(
        os.environ["URL"].rstrip("/") + path,
        method=method,
        data=None if body is None else json.dumps(body).encode(),
        headers={"authorization": f"Bearer {token}", "content-type": "application/json"},
    )
    with urllib.request.urlopen(request, timeout=60) as reply:
        return json.loads(reply.read())


def sql(statement):
    command = ["psql", "-XqAtc", statement, os.environ["DATABASE_URL"]]
    return subprocess.run(command, check=True, capture_output=True, text=True).stdout.strip()


def wait_for_server():
    deadline = time.monotonic() + 60
    while True:
        try:
            return call(ADMIN, "GET", "/admin/plants")
        except (urllib.error.URLError, ConnectionError):
            assert time.monotonic() < deadline, "gave up waiting"
            time.sleep(0.2)


def acknowledge_flood(name, alarms, tag_size=0, description=""):
    """Trips all the alarms of a new plant at once, and has an operator acknowledge that flood."""
    plant = call(ADMIN, "POST", "/admin/plants", {"name": name, "rule": {"flood_alarms": 3}})["id"]
    path = f"/plants/{plant}"

    def enrol(role, areas=()):
        member = {"plant_id": plant, "name": role, "role": role, "areas": areas}
        return call(ADMIN, "POST", "/admin/members", member)["token"]

    field, operator = enrol("field"), enrol("operator", [1])

    # Defining each alarm by a request would take most of this script's time.
    sql(f"""
        insert into alarm (plant_id, tag, description, area, priority)
        select {plant}, name || repeat('x', {tag_size} - length(name)), '{description}', 1, 'medium'
        from generate_series(0, {alarms - 1}) n, concat('T', n) name
        """)
    tags = [f"T{n}".ljust(tag_size, "x") for n in range(alarms)]
    events = [{"tag": tag, "kind": "active", "at": UPSET} for tag in tags]
    assert call(field, "POST", f"{path}/events", {"events": events})["accepted"] == alarms
    [flood] = call(operator, "GET", f"{path}/floods")["items"]

    began = time.monotonic()
    listed = call(operator, "POST", f"{path}/floods/{flood['id']}/acknowledge")["acknowledged"]
    seconds = time.monotonic() - began
    print(f"{name}: {seconds:.2f} s", flush=True)
    assert listed == sorted(tags) and seconds < 10
    assert sql(f"select distinct state from alarm where plant_id = {plant}") == "acknowledged"
    return listed


def check():
    # Postgres plans for a small plant first.
    acknowledge_flood("Small", 8)
    assert acknowledge_flood("Large", 10_000)[:3] == ["T0", "T1", "T10"]

    # Its statistics now say that the next plant has no alarms.
    sql("analyze")
    acknowledge_flood("Longest names", 10_000, tag_size=100, description="x" * 500)


server = subprocess.Popen(
    [os.environ["PROGRAM"]],
    env={**os.environ, "ADMIN_TOKEN": ADMIN},
    stdout=subprocess.DEVNULL,
    stderr=open("server.log", "w"),
)
try:
    wait_for_server()
    check()
except BaseException:
    print(*open("server.log").readlines()[-10:], sep="")
    raise
finally:
    server.terminate()
    server.wait()
