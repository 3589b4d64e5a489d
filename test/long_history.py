#!/usr/bin/env python3
"""Runs the built server on a plant that has more activations than one request could hold."""
from harness import LONGEST_TAG, Plant, at, call, event, long_tag, print_time
from harness import servers, sql, timed, trip_and_clear, wait_until

OUTAGE = 500_000  # seconds, which is nearly six days
LATE1, LATE2 = long_tag("Late1"), long_tag("Late2")


def check():
    plant = Plant("North", latch_seconds=3600)

    def post(what, events):
        print_time(what, lambda: plant.post(events))

    for tag in [long_tag(f"Chatter{n}") for n in range(8)] + [LATE1, LATE2]:
        plant.define(tag)

    # Eight alarms chatter for days, which is too few for a flood. Posting that would take minutes,
    # so just its 800,000 activations are written straight to the database.
    sql(f"""
        insert into signal (plant_id, tag, at, is_trip, went_active)
        select plant_id, tag, '{at(0)}'::timestamptz + second * interval '1s', true, true
        from alarm, generate_series(0, {OUTAGE}, 5) second where tag like 'Chatter%'
        """)

    # A field system that was cut off for those days catches up.
    post("days of one alarm", trip_and_clear(LATE1, range(3, OUTAGE, 100)))
    assert plant.floods() == []

    # A tenth alarm makes all of that one flood. Everything that reads a flood has to cope with it.
    post("days of another", trip_and_clear(LATE2, range(3, OUTAGE, 100)))
    post("one trip while it waits", trip_and_clear(LATE2, [2 * OUTAGE]))
    post("one trip within it", trip_and_clear(LATE2, [OUTAGE // 2 + 50]))
    [flood] = plant.floods()
    assert (flood["started_at"], flood["ends_at"]) == (at(0), at(OUTAGE - 97 + 60)), flood
    assert (flood["alarm_count"], flood["is_latched"]) == (10, False), flood

    sql("update flood set latch_at = now()")
    wait_until(lambda: plant.floods()[0]["is_latched"])
    post("days more, once it's latched", trip_and_clear(LATE1, range(53, OUTAGE - 100, 100)))
    [latched] = plant.floods(plant.enrol("operator", [1]))
    assert (latched["id"], latched["ends_at"]) == (flood["id"], flood["ends_at"]), latched
    assert (latched["first_out"]["tag"], latched["followed_by"]) == (long_tag("Chatter0"), 9), latched
    assert plant.floods(plant.enrol("operator", [2])) == []

    # One alarm last went active within the flood, and the other after it.
    post("two alarms that stay active", [event(LATE1, "active", OUTAGE - 50), event(LATE2, "active", 3 * OUTAGE)])
    acknowledge = f"{plant.path}/floods/{flood['id']}/acknowledge"
    reply = print_time("acknowledging it", lambda: call(plant.supervisor, "POST", acknowledge))
    assert reply == {"acknowledged": [LATE1]}, reply


def check_new_plant():
    """Postgres's statistics don't know of this plant yet, and say that it has no alarms."""
    old, new = Plant("Old"), Plant("New")
    old.define_many("T", 10_000, tag_size=LONGEST_TAG)
    sql("analyze alarm, signal")
    new.define_many("T", 10_000, tag_size=LONGEST_TAG)

    batch = [event(long_tag(f"T{n}"), "value", 0, value=1) for n in range(10_000)]
    print_time("a value for each alarm of a new plant", lambda: new.post(batch))

    # Every alarm has gone active and has a period. Lists that join those by scanning take over 10 s.
    sql(f"""
        insert into signal (plant_id, tag, at, is_trip, went_active)
        select plant_id, tag, '{at(0)}', true, true from alarm where plant_id = {new.id};
        insert into nuisance_period
        select id, plant_id, tag, '{at(0)}', '{at(1)}', 'Loose wire', 'Sue' from alarm where plant_id = {new.id}
        """)
    operator = new.enrol("operator", [1])
    for route in f"frequent-alarms?from={at(0)}&until={at(1)}", "nuisance-periods":
        seconds, page = timed(lambda: call(operator, "GET", f"{new.path}/{route}"))
        assert len(page["items"]) == 100 and seconds < 5, route


with servers(1):
    check()
    check_new_plant()
