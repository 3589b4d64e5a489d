#!/usr/bin/env python3
"""Acknowledges floods of 10,000 alarms, which Postgres's statistics and kept plans don't expect."""
from harness import LONGEST_TAG, Plant, call, event, servers, sql, timed


def acknowledge_flood(name, alarms, tag_size=0, description=""):
    """Trips all the alarms of a new plant at once, and has an operator acknowledge that flood."""
    plant = Plant(name, flood_alarms=3)
    operator = plant.enrol("operator", [1])
    plant.define_many("T", alarms, tag_size=tag_size, description=description)
    tags = [f"T{n}".ljust(tag_size, "x") for n in range(alarms)]
    plant.post([event(tag, "active", 0) for tag in tags])
    [flood] = plant.floods(operator)

    seconds, reply = timed(lambda: call(operator, "POST", f"{plant.path}/floods/{flood['id']}/acknowledge"))
    print(f"{name}: {seconds:.2f} s", flush=True)
    assert reply["acknowledged"] == sorted(tags) and seconds < 10
    assert sql(f"select distinct state from alarm where plant_id = {plant.id}") == "acknowledged"
    return reply["acknowledged"]


def check():
    # Postgres plans for a small plant first.
    acknowledge_flood("Small", 8)
    assert acknowledge_flood("Large", 10_000)[:3] == ["T0", "T1", "T10"]

    # Its statistics now say that the next plant has no alarms.
    sql("set client_min_messages = error; analyze")
    acknowledge_flood("Longest names", 10_000, tag_size=LONGEST_TAG, description="x" * 500)


with servers(1):
    check()
