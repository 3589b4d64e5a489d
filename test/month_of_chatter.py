#!/usr/bin/env python3
"""Sets aside 30 days of an alarm that chatters every 30 seconds, with two copies of the server."""
from harness import Plant, at, call, long_tag, print_time, servers, sql, trip_and_clear, wait_until

MONTH = 30 * 86_400
N, A, B, C = map(long_tag, "NABC")


def check():
    # Floods wait here until the script lets them latch.
    plant = Plant("North", flood_alarms=3, latch_seconds=3600)
    supervisor = plant.supervisor

    def mark():
        return plant.make_period(N, 0, MONTH)

    # Changes go to one copy, and the other has the floods cached from before.
    def floods(describe):
        return [describe(flood) for flood in plant.floods(copy=1)[::-1]]

    def starts():
        return floods(lambda flood: (flood["started_at"], flood["alarm_count"], flood["nuisance_count"]))

    def first_outs():
        return floods(lambda flood: (flood["first_out"]["tag"][0], flood["first_out"]["is_nuisance"]))

    for tag in N, A, B, C:
        plant.define(tag)

    upsets = range(3_610, MONTH, MONTH // 60)
    print_time("a month of chatter", lambda: plant.post(trip_and_clear(N, range(0, MONTH, 30))))
    plant.post([one for delay, tag in enumerate([A, B, C]) for one in trip_and_clear(tag, [s + delay for s in upsets])])
    with_chatter, without = [(at(s - 40), 4, 0) for s in upsets], [(at(s), 4, 1) for s in upsets]
    assert starts() == with_chatter

    period = print_time("making the period", mark)
    assert starts() == without
    print_time("halving it", lambda: call(supervisor, "PUT", period, {"until": at(MONTH // 2)}))
    assert starts() == without[:30] + with_chatter[30:]
    print_time("extending it", lambda: call(supervisor, "PUT", period, {"until": at(MONTH)}))
    assert starts() == without

    sql("update flood set latch_at = now()")
    wait_until(lambda: all(floods(lambda flood: flood["is_latched"])))
    assert first_outs() == [("A", False)] * 60
    print_time("deleting it", lambda: call(supervisor, "DELETE", period))
    assert starts() == with_chatter and first_outs() == [("A", False)] * 60

    frequent = f"{plant.path}/frequent-alarms?from={at(0)}&until={at(MONTH)}"
    found = print_time("the frequent alarms", lambda: call(supervisor, "GET", frequent))["items"]
    assert [(one["tag"][0], one["activations"], one["first_outs"]) for one in found] == [
        ("N", 86_400, 0), ("A", 60, 60), ("B", 60, 0), ("C", 60, 0),
    ]

    # Two more alarms go active every two minutes, so N alone decides whether there are 21,600
    # floods. Those at the upsets join the latched ones.
    period = mark()
    pairs = range(10, MONTH, 120)
    plant.post(trip_and_clear(A, pairs) + trip_and_clear(B, pairs))
    assert sql("select count(*) from flood") == "60"
    print_time("uncovering a flood every two minutes", lambda: call(supervisor, "DELETE", period))
    assert sql("select count(*) from flood") == str(len(pairs))
    print_time("one trip while they wait", lambda: plant.post(trip_and_clear(C, [MONTH + 600])))
    assert sql("select count(*) from flood") == str(len(pairs))
    period = print_time("undoing them", mark)
    assert sql("select count(*) from flood") == "60"

    # A new flood is latched ahead of that backlog, though it's the last to fall due.
    call(supervisor, "DELETE", period)
    plant.post([one for tag in [A, B, C] for one in trip_and_clear(tag, [MONTH + 900])])
    sql("update flood set latch_at = latch_at - interval '1h' where latch_at is not null")
    wait_until(lambda: floods(lambda flood: flood["is_latched"])[-1])
    assert int(sql("select count(latch_at) from flood")) > len(pairs) // 2


with servers(2):
    check()
