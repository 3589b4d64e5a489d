#!/usr/bin/env python3
"""Runs the built server on a plant that has more activations than one request could hold."""
import json
import os
import subprocess
import time
import urllib.error
import urllib.parse
import urllib.request
from datetime import datetime, timedelta, timezone

ADMIN = "the-admin-token-for-this-script"
ORIGIN = datetime.now(timezone.utc).replace(microsecond=0) - timedelta(days=30)
OUTAGE = 500_000  # seconds, which is nearly six days


def call(token, method, path, body=None):
    request = urllib.request.Request(
        os.environ["URL"].rstrip("/") + path,
        method=method,
        data=None if body is None else json.dumps(body).encode(),
        headers={"authorization": f"Bearer {token}", "content-type": "application/json"},
    )
    with urllib.request.urlopen(request, timeout=60) as reply:
        return json.loads(reply.read())


def sql(statement):
    subprocess.run(["psql", "-Xqc", statement, os.environ["DATABASE_URL"]], check=True)


def wait_until(is_done):
    deadline = time.monotonic() + 60
    while not is_done():
        assert time.monotonic() < deadline, "gave up waiting"
        time.sleep(0.2)


def is_up():
    try:
        call(ADMIN, "GET", "/admin/plants")
        return True
    except (urllib.error.URLError, ConnectionError):
        return False


def tag(name):
    return name.ljust(100, "x")


def at(second):
    return (ORIGIN + timedelta(seconds=second)).isoformat()


def check():
    plant = call(ADMIN, "POST", "/admin/plants", {"name": "North", "rule": {"latch_seconds": 3600}})
    path = f"/plants/{plant['id']}"

    def enrol(role, areas=()):
        member = {"plant_id": plant["id"], "name": role, "role": role, "areas": areas}
        return call(ADMIN, "POST", "/admin/members", member)["token"]

    field, supervisor = enrol("field"), enrol("supervisor")

    def post(what, events):
        began = time.monotonic()
        batch = [{"tag": tag(name), "kind": kind, "at": at(second)} for name, kind, second in events]
        assert call(field, "POST", f"{path}/events", {"events": batch})["accepted"] == len(batch)
        print(f"{what}: {time.monotonic() - began:.2f} s", flush=True)

    def floods(token=supervisor):
        return call(token, "GET", f"{path}/floods")["items"]

    def pulses(name, seconds):
        return [(name, kind, s + d) for s in seconds for kind, d in (("active", 0), ("clear", 1))]

    for name in [f"Chatter{n}" for n in range(8)] + ["Late1", "Late2"]:
        call(supervisor, "PUT", f"{path}/alarms/{tag(name)}", {"area": 1, "priority": "low"})

    # Eight alarms chatter for days, which is too few for a flood. Posting that would take minutes,
    # so just its 800,000 activations are written straight to the database.
    sql(f"""
        insert into signal (plant_id, tag, at, is_trip, went_active)
        select plant_id, tag, '{at(0)}'::timestamptz + second * interval '1s', true, true
        from alarm, generate_series(0, {OUTAGE}, 5) second where tag like 'Chatter%'
        """)

    # A field system that was cut off for those days catches up.
    post("days of one alarm", pulses("Late1", range(3, OUTAGE, 100)))
    assert floods() == []

    # A tenth alarm makes all of that one flood. Everything that reads a flood has to cope with it.
    post("days of another", pulses("Late2", range(3, OUTAGE, 100)))
    post("one trip while it waits", pulses("Late2", [2 * OUTAGE]))
    post("one trip within it", pulses("Late2", [OUTAGE // 2 + 50]))
    [flood] = floods()
    span = [datetime.fromisoformat(flood[name].replace("Z", "+00:00")) for name in ("started_at", "ends_at")]
    assert [moment.isoformat() for moment in span] == [at(0), at(OUTAGE - 97 + 60)], flood
    assert (flood["alarm_count"], flood["is_latched"]) == (10, False), flood

    sql("update flood set latch_at = now()")
    wait_until(lambda: floods()[0]["is_latched"])
    post("days more, once it's latched", pulses("Late1", range(53, OUTAGE - 100, 100)))
    [latched] = floods(enrol("operator", [1]))
    assert (latched["id"], latched["ends_at"]) == (flood["id"], flood["ends_at"]), latched
    assert (latched["first_out"]["tag"], latched["followed_by"]) == (tag("Chatter0"), 9), latched
    assert floods(enrol("operator", [2])) == []

    # One alarm last went active within the flood, and the other after it.
    post("two alarms that stay active", [("Late1", "active", OUTAGE - 50), ("Late2", "active", 3 * OUTAGE)])
    began = time.monotonic()
    reply = call(supervisor, "POST", f"{path}/floods/{flood['id']}/acknowledge")
    print(f"acknowledging it: {time.monotonic() - began:.2f} s", flush=True)
    assert reply == {"acknowledged": [tag("Late1")]}, reply


def check_new_plant():
    """Postgres's statistics don't know of this plant yet, and say that it has no alarms."""
    old, new = [call(ADMIN, "POST", "/admin/plants", {"name": name})["id"] for name in ("Old", "New")]
    for plant, then in (old, "analyze alarm, signal"), (new, ""):
        sql(f"""
            insert into alarm (plant_id, tag, description, area, priority)
            select {plant}, rpad('T' || n, 100, 'x'), '', 1, 'low' from generate_series(0, 9999) n;
            {then}
            """)

    field = call(ADMIN, "POST", "/admin/members", {"plant_id": new, "name": "F", "role": "field"})
    batch = [{"tag": tag(f"T{n}"), "kind": "value", "at": at(0), "value": 1} for n in range(10_000)]
    began = time.monotonic()
    assert call(field["token"], "POST", f"/plants/{new}/events", {"events": batch})["accepted"] == 10_000
    print(f"a value for each alarm of a new plant: {time.monotonic() - began:.2f} s", flush=True)

    # Every alarm has gone active and has a period. Lists that join those by scanning take over 10 s.
    sql(f"""
        insert into signal (plant_id, tag, at, is_trip, went_active)
        select plant_id, tag, '{at(0)}', true, true from alarm where plant_id = {new};
        insert into nuisance_period
        select id, plant_id, tag, '{at(0)}', '{at(1)}', 'Loose wire', 'Sue' from alarm where plant_id = {new}
        """)
    member = {"plant_id": new, "name": "O", "role": "operator", "areas": [1]}
    operator = call(ADMIN, "POST", "/admin/members", member)["token"]
    during = urllib.parse.urlencode({"from": at(0), "until": at(1)})
    for route in f"frequent-alarms?{during}", "nuisance-periods":
        began = time.monotonic()
        assert len(call(operator, "GET", f"/plants/{new}/{route}")["items"]) == 100
        assert time.monotonic() - began < 5, route


server = subprocess.Popen(
    [os.environ["PROGRAM"]],
    env={**os.environ, "ADMIN_TOKEN": ADMIN},
    stdout=subprocess.DEVNULL,
    stderr=open("server.log", "w"),
)
try:
    wait_until(is_up)
    check()
    check_new_plant()
except BaseException:
    print(*open("server.log").readlines()[-10:], sep="")
    raise
finally:
    server.terminate()
    server.wait()
