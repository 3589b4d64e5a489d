#!/usr/bin/env python3
"""Sends the alarm that came first to a plant whose writes have queued up past its latch."""
import json
import time
from concurrent.futures import ThreadPoolExecutor

from harness import BATCH, Plant, call, event, servers, sql, timed


def new_plant(name):
    plant = Plant(name, flood_alarms=3)
    plant.define("A", priority="critical")
    for tag in "BCD":
        plant.define(tag)
    return plant


def check(name, small_writes):
    busy, other = new_plant(name), new_plant(f"Beside {name}")
    busy.define("P", limit={"direction": "high", "setpoint": 100, "deadband": 2})
    busy.define_many("T", BATCH)
    sql(f"""
        update alarm set direction = 'high', setpoint = 100, deadband = 2
        where plant_id = {busy.id} and tag like 'T%'
        """)

    def batch(second):
        return json.dumps({"events": [event(f"T{n}", "value", second, value=50) for n in range(BATCH)]}).encode()

    def post_batch(body):
        assert call(busy.field, "POST", f"{busy.path}/events", body)["accepted"] == BATCH

    def list_alarms(plant):
        call(plant.supervisor, "GET", f"{plant.path}/alarms")

    # They take about 8 seconds in all.
    each = min(timed(lambda: post_batch(body))[0] for body in [batch(-1), batch(0)])
    batches = [batch(1 + n) for n in range(1 + int(8 / each))]
    upset = [event(tag, "active", 0) for tag in "BCD"]

    def after(delay, work):
        time.sleep(max(0, began + delay - time.monotonic()))
        return timed(work)[0]

    with ThreadPoolExecutor(len(batches) + small_writes + 5) as pool:
        began = time.monotonic()
        busy.post(upset)
        queued = [pool.submit(post_batch, body) for body in batches]
        first_out = pool.submit(after, 1, lambda: busy.post([event("A", "active", 0)]))
        others = [
            pool.submit(after, 1, lambda: list_alarms(busy)),
            pool.submit(after, 1, lambda: list_alarms(other)),
            pool.submit(after, 1, lambda: other.post(upset)),
            pool.submit(after, 4, lambda: other.post([event("A", "active", -1)])),
        ]
        for _ in range(small_writes):
            queued.append(pool.submit(after, 0.5, lambda: busy.post([event("P", "value", 0, value=50)])))

    for request in queued:
        request.result()
    longest = max(request.result() for request in others)
    latched = busy.latched(), other.latched()
    print(f"{name}: A took {first_out.result():.1f} s, and others {longest:.2f} s, {latched}", flush=True)
    assert latched == ([("A", 4)], [("A", 4)]) and longest < 2


with servers(1):
    check("One copy", small_writes=40)

    # These are more than the server runs at once by default.
    check("A long line", small_writes=800)
with servers(2):
    check("Two copies", small_writes=40)
