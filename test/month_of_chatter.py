#!/usr/bin/env python3
"""Sets aside 30 days of an alarm that chatters every 30 seconds, with two copies of the server."""
import json
import os
import subprocess
import time
import urllib.error
import urllib.request
from datetime import datetime, timedelta, timezone

ADMIN = "the-admin-token-for-this-script"
PORTS = [int(os.environ["PORT"]), int(os.environ["PORT"]) + 1]
ORIGIN = datetime.now(timezone.utc).replace(microsecond=0) - timedelta(days=31)
MONTH = 30 * 86_400
BATCH = 10_000


def call(token, method, path, body=None, copy=0):
    request = urllib.request.Request(
        f"http://127.0.0.1:{PORTS[copy]}{path}",
        method=method,
        data=None if body is None else json.dumps(body).encode(),
        headers={"authorization": f"Bearer {token}", "content-type": "application/json"},
    )
    with urllib.request.urlopen(request, timeout=60) as reply:
        return json.loads(reply.read() or "null")


def sql(statement):
    command = ["psql", "-XqAtc", statement, os.environ["DATABASE_URL"]]
    return subprocess.run(command, check=True, capture_output=True, text=True).stdout.strip()


def wait_until(is_done):
    deadline = time.monotonic() + 60
    while not is_done():
        assert time.monotonic() < deadline, "gave up waiting"
        time.sleep(0.2)


def is_up(copy):
    try:
        call(ADMIN, "GET", "/admin/plants", copy=copy)
        return True
    except (urllib.error.URLError, ConnectionError):
        return False


def timed(what, work):
    began = time.monotonic()
    result = work()
    print(f"{what}: {time.monotonic() - began:.2f} s", flush=True)
    return result


def tag(name):
    return name.ljust(100, "x")


def at(second):
    return (ORIGIN + timedelta(seconds=second)).strftime("%Y-%m-%dT%H:%M:%S.000Z")


def pulses(name, seconds):
    kinds = ("active", 0), ("clear", 1)
    return [{"tag": tag(name), "kind": kind, "at": at(s + d)} for s in seconds for kind, d in kinds]


def check():
    # Floods wait here until the script lets them latch.
    rule = {"flood_alarms": 3, "latch_seconds": 3600}
    plant = call(ADMIN, "POST", "/admin/plants", {"name": "North", "rule": rule})
    path = f"/plants/{plant['id']}"
    field, supervisor = [
        call(ADMIN, "POST", "/admin/members", {"plant_id": plant["id"], "name": role, "role": role})["token"]
        for role in ("field", "supervisor")
    ]

    def post(events):
        for start in range(0, len(events), BATCH):
            batch = events[start : start + BATCH]
            assert call(field, "POST", f"{path}/events", {"events": batch})["accepted"] == len(batch)

    def mark():
        body = {"from": at(0), "until": at(MONTH), "reason": "Loose wire"}
        made = call(supervisor, "POST", f"{path}/alarms/{tag('N')}/nuisance-periods", body)
        return f"{path}/nuisance-periods/{made['id']}"

    # Changes go to one copy, and the other has the floods cached from before.
    def floods(describe):
        return [describe(flood) for flood in call(supervisor, "GET", f"{path}/floods", copy=1)["items"][::-1]]

    def starts():
        return floods(lambda flood: (flood["started_at"], flood["alarm_count"], flood["nuisance_count"]))

    def first_outs():
        return floods(lambda flood: (flood["first_out"]["tag"][0], flood["first_out"]["is_nuisance"]))

    for name in "NABC":
        call(supervisor, "PUT", f"{path}/alarms/{tag(name)}", {"area": 1, "priority": "low"})

    upsets = range(3_610, MONTH, MONTH // 60)
    timed("a month of chatter", lambda: post(pulses("N", range(0, MONTH, 30))))
    post([event for delay, name in enumerate("ABC") for event in pulses(name, [s + delay for s in upsets])])
    with_chatter, without = [(at(s - 40), 4, 0) for s in upsets], [(at(s), 4, 1) for s in upsets]
    assert starts() == with_chatter

    period = timed("making the period", mark)
    assert starts() == without
    timed("halving it", lambda: call(supervisor, "PUT", period, {"until": at(MONTH // 2)}))
    assert starts() == without[:30] + with_chatter[30:]
    timed("extending it", lambda: call(supervisor, "PUT", period, {"until": at(MONTH)}))
    assert starts() == without

    sql("update flood set latch_at = now()")
    wait_until(lambda: all(floods(lambda flood: flood["is_latched"])))
    assert first_outs() == [("A", False)] * 60
    timed("deleting it", lambda: call(supervisor, "DELETE", period))
    assert starts() == with_chatter and first_outs() == [("A", False)] * 60

    frequent = f"{path}/frequent-alarms?from={at(0)}&until={at(MONTH)}"
    found = timed("the frequent alarms", lambda: call(supervisor, "GET", frequent))["items"]
    assert [(one["tag"][0], one["activations"], one["first_outs"]) for one in found] == [
        ("N", 86_400, 0), ("A", 60, 60), ("B", 60, 0), ("C", 60, 0),
    ]

    # Two more alarms go active every two minutes, so N alone decides whether there are 21,600
    # floods. Those at the upsets join the latched ones.
    period = mark()
    pairs = range(10, MONTH, 120)
    post(pulses("A", pairs) + pulses("B", pairs))
    assert sql("select count(*) from flood") == "60"
    timed("uncovering a flood every two minutes", lambda: call(supervisor, "DELETE", period))
    assert sql("select count(*) from flood") == str(len(pairs))
    timed("one trip while they wait", lambda: post(pulses("C", [MONTH + 600])))
    assert sql("select count(*) from flood") == str(len(pairs))
    period = timed("undoing them", mark)
    assert sql("select count(*) from flood") == "60"

    # A new flood is latched ahead of that backlog, though it's the last to fall due.
    call(supervisor, "DELETE", period)
    post([event for name in "ABC" for event in pulses(name, [MONTH + 900])])
    sql("update flood set latch_at = latch_at - interval '1h' where latch_at is not null")
    wait_until(lambda: floods(lambda flood: flood["is_latched"])[-1])
    assert int(sql("select count(latch_at) from flood")) > len(pairs) // 2


servers = [
    subprocess.Popen(
        [os.environ["PROGRAM"]],
        env={**os.environ, "PORT": str(port), "ADMIN_TOKEN": ADMIN},
        stdout=subprocess.DEVNULL,
        stderr=open(f"server-{port}.log", "w"),
    )
    for port in PORTS
]
try:
    wait_until(lambda: is_up(0) and is_up(1))
    check()
except BaseException:
    for port in PORTS:
        print(*open(f"server-{port}.log").readlines()[-10:], sep="")
    raise
finally:
    for server in servers:
        server.terminate()
    for server in servers:
        server.wait()
