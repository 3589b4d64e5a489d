#!/usr/bin/env python3
"""Posts events one at a time, early and late in a long flood, and compares what they cost."""
from harness import Plant, event, servers, timed


def chatter(seconds, alarms=100):
    """Each alarm goes active every 2 seconds, a hundredth of a second behind the one before."""
    kinds = "active", "clear"
    return [event(f"T{n}", kinds[s % 2], s + n / 100) for s in seconds for n in range(alarms)]


def two_plants(name, **rule):
    plants = [Plant(f"{name}, {age}", **rule) for age in ("young", "old")]
    for plant in plants:
        plant.define_many("T", 100)
    return plants


def compare(name, young, early, old, late):
    """The plants take turns, so that whatever else the machine is doing slows both alike."""
    first = later = 0
    for early_event, late_event in zip(early, late):
        first += timed(lambda: young.post([early_event]))[0]
        later += timed(lambda: old.post([late_event]))[0]
    print(f"{name}: {first:.2f} s at first, and {later:.2f} s later", flush=True)
    assert later <= 3 * first


def check_chatter(name, window):
    young, old = two_plants(name, flood_seconds=window)
    old.post(chatter(range(window)))
    assert old.latched() == [("T0", 100)]
    compare(name, young, chatter(range(10)), old, chatter(range(window, window + 10)))
    assert young.latched() == old.latched() == [("T0", 100)]


with servers(1):
    check_chatter("Ten minutes", 600)
    check_chatter("An hour", 3600)
