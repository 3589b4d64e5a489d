#!/usr/bin/env python3
"""Runs two copies of the built server on one database, with the largest batches allowed."""
import json
import os
import subprocess
import time
import urllib.error
import urllib.request
from concurrent.futures import ThreadPoolExecutor
from datetime import datetime, timedelta, timezone

ADMIN = "the-admin-token-for-this-script"
PORTS = [int(os.environ["PORT"]), int(os.environ["PORT"]) + 1]
ALARMS = 2_000
BATCH = 10_000
ORIGIN = datetime.now(timezone.utc) - timedelta(days=30)


def call(token, method, path, body=None, copy=0):
    request = urllib.request.Request(
        f"http://127.0.0.1:{PORTS[copy % 2]}{path}",
        method=method,
        data=None if body is None else json.dumps(body).encode(),
        headers={"authorization": f"Bearer {token}", "content-type": "application/json"},
    )
    with urllib.request.urlopen(request, timeout=60) as reply:
        return json.loads(reply.read())


def wait_until(is_done):
    deadline = time.monotonic() + 60
    while not is_done():
        assert time.monotonic() < deadline, "gave up waiting"
        time.sleep(0.2)


def is_up(copy):
    try:
        call(ADMIN, "GET", "/admin/plants", copy=copy)
        return True
    except (urllib.error.URLError, ConnectionError):
        return False


def timed(what, work):
    began = time.monotonic()
    result = work()
    print(f"{what}: {time.monotonic() - began:.2f} s", flush=True)
    return result


def tag(number):
    return f"T{number:04}".ljust(100, "x")


def reading(number, second, value):
    at = (ORIGIN + timedelta(seconds=second)).isoformat()
    return {"tag": tag(number), "kind": "value", "at": at, "value": value}


def check(pool):
    # The latch waits long enough for a slow machine to take in both halves of the upset.
    plant = call(ADMIN, "POST", "/admin/plants", {"name": "North", "rule": {"latch_seconds": 15}})
    path = f"/plants/{plant['id']}"

    def enrol(role, areas=()):
        member = {"plant_id": plant["id"], "name": role, "role": role, "areas": areas}
        return call(ADMIN, "POST", "/admin/members", member)["token"]

    field, supervisor, operator = enrol("field"), enrol("supervisor"), enrol("operator", [3])

    def define(number):
        limit = {"direction": "high", "setpoint": 100, "deadband": 2}
        priority = "high" if number in (1233, 1503) else "low"
        body = {"area": number % 10, "priority": priority, "limit": limit}
        call(supervisor, "PUT", f"{path}/alarms/{tag(number)}", body, number)

    def post(events, copy=0):
        assert len(events) == BATCH
        assert call(field, "POST", f"{path}/events", {"events": events}, copy)["accepted"] == BATCH

    def floods(copy=0):
        return call(operator, "GET", f"{path}/floods", copy=copy)["items"]

    timed("defining the alarms", lambda: list(pool.map(define, range(ALARMS))))
    assert floods(0) == floods(1) == []

    # Every alarm trips at one instant and then chatters. Each copy is sent half of them.
    def post_half(copy):
        numbers = range(copy, ALARMS, 2)
        post([reading(n, s, 50 if s % 2 else 105) for n in numbers for s in range(10)], copy)

    timed("one upset, in two batches", lambda: list(pool.map(post_half, range(2))))
    wait_until(lambda: floods()[0]["is_latched"])
    for copy in range(2):
        [flood] = floods(copy)
        assert flood["first_out"]["tag"] == tag(1233), flood
        assert (flood["alarm_count"], flood["followed_by"]) == (ALARMS, ALARMS - 1), flood

    # As many floods as one batch can make: a thousand, of ten alarms each.
    many = [reading(n % ALARMS, 600 * (1 + n // 10), 105) for n in range(BATCH)]
    post([reading(n % ALARMS, 600 * (1 + n // 10) + 1, 50) for n in range(BATCH)])
    timed("a thousand floods", lambda: post(many))
    timed("the same batch again", lambda: post(many, copy=1))
    page = timed("rebuilding a page of summaries", lambda: floods(1))
    assert [flood["alarm_count"] for flood in page] == [10] * 100

    # They're more than are read at once, and none is lost between two pages of activations.
    reply, counts = {"next": ""}, []
    while "next" in reply:
        reply = call(supervisor, "GET", f"{path}/floods?after={reply['next']}")
        counts += [flood["alarm_count"] for flood in reply["items"]]
    assert counts == [10] * 1000 + [ALARMS]

    timed("a thousand reloads", lambda: list(pool.map(floods, range(1000))))

    # All but the last of a batch's events are unreadable.
    spoiled = [reading(n % ALARMS, 650_000, "NaN") for n in range(BATCH - 1)]
    batch = {"events": spoiled + [reading(0, 650_000, 50)]}
    reply = timed("unreadable events", lambda: call(field, "POST", f"{path}/events", batch))
    assert reply["accepted"] == 1
    assert [one["index"] for one in reply["rejected"]] == list(range(BATCH - 1))

    # Every alarm goes active while those floods are waiting for their latch.
    timed("another upset", lambda: post([reading(n % ALARMS, 700_000, 105) for n in range(BATCH)]))
    query = "priority high, area 3, unacknowledged"
    search = call(supervisor, "POST", f"{path}/searches", {"name": "Urgent", "query": query})
    found = timed("a search", lambda: call(operator, "GET", f"{path}/searches/{search['id']}/alarms"))
    assert [alarm["tag"] for alarm in found["items"]] == [tag(1233), tag(1503)]
    timed("latching them", lambda: wait_until(lambda: all(flood["is_latched"] for flood in floods())))


servers = [
    subprocess.Popen(
        [os.environ["PROGRAM"]],
        env={**os.environ, "PORT": str(port), "ADMIN_TOKEN": ADMIN},
        stdout=subprocess.DEVNULL,
        stderr=open(f"server-{port}.log", "w"),
    )
    for port in PORTS
]
try:
    wait_until(lambda: is_up(0) and is_up(1))
    with ThreadPoolExecutor(8) as threads:
        check(threads)
except BaseException:
    for port in PORTS:
        print(*open(f"server-{port}.log").readlines()[-10:], sep="")
    raise
finally:
    for server in servers:
        server.terminate()
    for server in servers:
        server.wait()
