#!/usr/bin/env python3
"""Runs two copies of the built server on one database, with the largest batches allowed."""
from concurrent.futures import ThreadPoolExecutor

from harness import BATCH, Plant, call, event, long_tag, print_time, servers, wait_until

ALARMS = 2_000


def tag(number):
    return long_tag(f"T{number:04}")


def reading(number, second, value):
    return event(tag(number), "value", second, value=value)


def check(pool):
    # The latch waits long enough for a slow machine to take in both halves of the upset.
    plant = Plant("North", latch_seconds=15)
    operator = plant.enrol("operator", [3])

    def define(number):
        limit = {"direction": "high", "setpoint": 100, "deadband": 2}
        priority = "high" if number in (1233, 1503) else "low"
        plant.define(tag(number), number % 10, priority, copy=number % 2, limit=limit)

    def post(events, copy=0):
        assert len(events) == BATCH
        plant.post(events, copy)

    def floods(copy=0):
        return plant.floods(operator, copy)

    print_time("defining the alarms", lambda: list(pool.map(define, range(ALARMS))))
    assert floods(0) == floods(1) == []

    # Every alarm trips at one instant and then chatters. Each copy is sent half of them.
    def post_half(copy):
        numbers = range(copy, ALARMS, 2)
        post([reading(n, s, 50 if s % 2 else 105) for n in numbers for s in range(10)], copy)

    print_time("one upset, in two batches", lambda: list(pool.map(post_half, range(2))))
    wait_until(lambda: floods()[0]["is_latched"])
    for copy in range(2):
        [flood] = floods(copy)
        assert flood["first_out"]["tag"] == tag(1233), flood
        assert (flood["alarm_count"], flood["followed_by"]) == (ALARMS, ALARMS - 1), flood

    # As many floods as one batch can make: a thousand, of ten alarms each.
    many = [reading(n % ALARMS, 600 * (1 + n // 10), 105) for n in range(BATCH)]
    post([reading(n % ALARMS, 600 * (1 + n // 10) + 1, 50) for n in range(BATCH)])
    print_time("a thousand floods", lambda: post(many))
    print_time("the same batch again", lambda: post(many, copy=1))
    page = print_time("rebuilding a page of summaries", lambda: floods(1))
    assert [flood["alarm_count"] for flood in page] == [10] * 100

    # They're more than are read at once, and none is lost between two pages of activations.
    reply, counts = {"next": ""}, []
    while "next" in reply:
        reply = call(plant.supervisor, "GET", f"{plant.path}/floods?after={reply['next']}")
        counts += [flood["alarm_count"] for flood in reply["items"]]
    assert counts == [10] * 1000 + [ALARMS]

    print_time("a thousand reloads", lambda: list(pool.map(floods, [0, 1] * 500)))

    # All but the last of a batch's events are unreadable.
    spoiled = [reading(n % ALARMS, 650_000, "NaN") for n in range(BATCH - 1)]
    batch = {"events": spoiled + [reading(0, 650_000, 50)]}
    reply = print_time("unreadable events", lambda: call(plant.field, "POST", f"{plant.path}/events", batch))
    assert reply["accepted"] == 1
    assert [one["index"] for one in reply["rejected"]] == list(range(BATCH - 1))

    # Every alarm goes active while those floods are waiting for their latch.
    print_time("another upset", lambda: post([reading(n % ALARMS, 700_000, 105) for n in range(BATCH)]))
    query = "priority high, area 3, unacknowledged"
    search = call(plant.supervisor, "POST", f"{plant.path}/searches", {"name": "Urgent", "query": query})
    found = print_time("a search", lambda: call(operator, "GET", f"{plant.path}/searches/{search['id']}/alarms"))
    assert [alarm["tag"] for alarm in found["items"]] == [tag(1233), tag(1503)]
    print_time("latching them", lambda: wait_until(lambda: all(flood["is_latched"] for flood in floods())))


with servers(2), ThreadPoolExecutor(8) as threads:
    check(threads)
