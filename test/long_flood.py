#!/usr/bin/env python3
"""Posts events one at a time, early and late in a long flood, and compares what they cost."""
from harness import Plant, event, servers, timed


def chatter(seconds, alarms=100):
    """Each alarm goes active every 2 seconds, a hundredth of a second behind the one before."""
    kinds = "active", "clear"
    return [event(f"T{n}", kinds[s % 2], s + n / 100) for s in seconds for n in range(alarms)]


def two_plants(name, **rule):
    plants = [Plant(f"{name}, {age}", **rule) for age in ("young", "old")]
    for plant in plants:
        plant.define_many("T", 100)
    return plants


def compare(name, young, early, old, late):
    """The plants take turns, so that whatever else the machine is doing slows both alike."""
    first = later = 0
    for early_event, late_event in zip(early, late):
        first += timed(lambda: young.post([early_event]))[0]
        later += timed(lambda: old.post([late_event]))[0]
    print(f"{name}: {first:.2f} s at first, and {later:.2f} s later", flush=True)
    assert later <= 3 * first


def check_chatter(name, window):
    young, old = two_plants(name, flood_seconds=window)
    old.post(chatter(range(window)))
    assert old.latched() == [("T0", 100)]
    compare(name, young, chatter(range(10)), old, chatter(range(window, window + 10)))
    assert young.latched() == old.latched() == [("T0", 100)]


def check_shapes(name, latch_seconds):
    """One flood goes through each of these in turn, within its first window."""
    young, old = two_plants(name, flood_seconds=3600, latch_seconds=latch_seconds)
    for plant in young, old:
        plant.define_many("New", 200)
        plant.post(chatter(range(2)))

    def compare_after(shape, history, singles):
        old.post(history)
        compare(f"{name}, {shape}", young, singles, old, singles)

    def rapid(start, count, first=0):
        """Three alarms chatter, which is too few to keep the flood going."""
        kinds = "active", "clear"
        return [event(f"T{first + n // 2 % 3}", kinds[n % 2], start + n / 100) for n in range(count)]

    first_trips = [event(f"New{n}", "active", 802 + n / 100) for n in range(200)]
    compare_after("all chatter", chatter(range(2, 800)), chatter(range(800, 802)))
    compare_after("each is an alarm's first", [], first_trips)
    compare_after("a few chatter", rapid(810, 60_000), rapid(1410, 200))

    for plant in young, old:
        for n in range(3):
            plant.make_period(f"T{n}", 810, 3600)
    compare_after("they're set aside", [], rapid(1420, 200))
    compare_after("others follow those", [], rapid(1430, 200, first=3))
    assert [flood["alarm_count"] for flood in young.floods() + old.floods()] == [300, 300]


if __name__ == "__main__":
    with servers(1):
        check_shapes("Latched", latch_seconds=1)
        check_shapes("Waiting", latch_seconds=3600)
        check_chatter("Ten minutes", 600)
