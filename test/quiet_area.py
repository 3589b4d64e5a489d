#!/usr/bin/env python3
"""Lists the floods of areas that have had few or none, beside one with 2 million activations."""
from harness import Plant, at, event, servers, sql, timed, trip_and_clear

UPSETS = 4_000
APART = 4 * 3600


def add_upsets(plant):
    """Posting them would take minutes, so their activations and floods go straight to the database."""
    starts = f"""
        (select '{at(0)}'::timestamptz + n * interval '{APART}s' as starts_at
          from generate_series(0, {UPSETS - 1}) n) upset
        """
    sql(f"""
        insert into signal (plant_id, tag, at, is_trip, went_active)
        select {plant.id}, 'T' || n, starts_at + second * interval '1s', true, true
        from {starts}, generate_series(0, 36, 4) second, generate_series(0, 49) n;
        insert into flood (plant_id, starts_at, ends_at, first_tag, first_priority, first_at)
        select {plant.id}, starts_at, starts_at + interval '96s', 'T0', 'medium', starts_at from {starts}
        """)


def check_list(what, plant, operator, upsets):
    """Takes the best of three, each after the cache has been ended."""
    waits = []
    for _ in range(3):
        plant.define("A")
        seconds, floods = timed(lambda: plant.floods(operator))
        assert [flood["started_at"] for flood in floods] == [at(n * APART) for n in upsets]
        waits.append(seconds)
    print(f"{what}: {min(waits):.2f} s", flush=True)
    return min(waits)


def check():
    plant = Plant("North")
    operator = plant.enrol("operator", [2])
    plant.define_many("T", 50)
    plant.define("A")
    add_upsets(plant)
    plant.post([event("A", "active", (UPSETS - 1) * APART + 86_400)])
    assert check_list("an area with no alarms", plant, operator, []) < 0.5

    plant.define_many("Quiet", 2_000, area=2)
    assert check_list("many alarms that never tripped", plant, operator, []) < 0.5

    plant.post(trip_and_clear("Quiet0", [n * APART + 96 for n in range(UPSETS)]))
    plant.post([one for n in range(1, 2_000) for one in trip_and_clear(f"Quiet{n}", [2 * n * APART + 600])])
    assert check_list("trips between all of the floods", plant, operator, []) < 0.5

    seen = [UPSETS - 1, UPSETS - 101, UPSETS - 102, 1234, 0]
    plant.post(trip_and_clear("Quiet7", [n * APART + 50 for n in seen]))
    assert check_list("a few floods, far apart", plant, operator, seen) < 0.5

    sql("analyze alarm, flood, signal")
    assert check_list("the same, with fresh statistics", plant, operator, seen) < 0.5

    plant.define("T0", area=2)
    check_list("once an alarm has moved there", plant, operator, range(UPSETS - 1, UPSETS - 101, -1))


with servers(1):
    check()
