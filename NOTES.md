# Notes

## Rules that must always hold
1. An alarm moves only along allowed transitions. A shelved one can't be acknowledged until it's unshelved, and a cleared one returns only by going active again.
2. An alarm never clears while its value is inside the deadband around its setpoint.
3. Once a flood's first-out alarm is latched, it never changes.
4. The same events and nuisance periods, received before the latch is due, always latch the same alarm, in whatever order they arrived and however busy any plant is: the earliest, then the highest priority, then the first tag name. An activation that's set aside at the latch is never the first-out. For an event or a period that comes after the latch, rule 3 wins.
5. A flood's alarm count is the number of distinct alarms that went active within it, set aside or not.
6. An operator sees and acts on only the areas that they cover, and nobody reaches another plant. They learn nothing of another area's nuisance periods or frequent alarms, beyond the spans and counts of the floods that they see.
7. An alarm is never shown as acknowledged when its events show that it went active after the last trip that was acknowledged. Nothing else undoes an acknowledgement but clearing or shelving, even if the flood that it came with moves or disappears.
8. A rejected event changes nothing: the rest of its batch has the same effect as if it had been left out.
9. No nuisance period changes an alarm's state.
10. Acknowledging a flood changes no summary, and no alarm that didn't go active within that flood. Its reply lists exactly the alarms whose state it changed, and a request that's refused changes none.
11. An alarm loses its limit only when a supervisor asks for that.
12. An alarm is never shown as cleared while its history has it active, whatever limits it has had and however late its events come.

## Other rules
Alarms
- A tag has one alarm, which can't be deleted. It's 1 to 100 ASCII letters, digits and `_-.:`, and begins with a letter or a digit. Tags are ordered byte by byte, so T10 comes before T9.
- The deadband's edge is inside it. A value that's inside it, and short of the setpoint, neither clears an alarm nor brings a cleared one back, and an alarm that's unshelved with such a value comes back unacknowledged.
- An alarm with a setpoint is cleared by its value alone, whatever the event's kind, unless that's `active`.
- An alarm that's defined again keeps its state and its nuisance periods. Its new limit applies to unshelving, and to events that are newer than any it had by then. Any other event goes into the history under the limit of its own time. It reaches the alarm's state and value if it's a trip under that limit, or means the same under the present one. Either way, an acknowledgement goes by the history.

Events
- Events count in the order of their timestamps, which are kept to the microsecond. Those that tie are taken in the order that they arrive, so the last one's value is shown. Sending one again doesn't count it twice.
- A late event goes into the history, but doesn't undo what a newer one did to the alarm's state. So a late return to normal doesn't clear an alarm whose newest value is inside the deadband, though its next trip counts as going active.
- An event is rejected if its tag isn't defined, it's over a minute ahead of the server's clock or before 1970, its value is beyond ±10¹², or it lacks a value that it needs. A `value` needs one, as does a `clear` of an alarm with a setpoint. Before any of those, it's rejected as `unreadable` if it isn't an object, or has a missing, unknown or repeated field, a tag that isn't text, an unknown `kind`, a time that can't be read or has no zone, or a value that isn't a finite 64-bit float. Its `error` gives the first such fault.
- A batch is refused whole only if it's malformed JSON, isn't an object with just an `events` list, or has over 10,000 events or 4 MiB. A `NaN` without quotes is malformed JSON, as are bytes that aren't UTF-8.
- Values are read as 64-bit floats, which keep 15 digits, and rounded to six decimal places. A limit with more places is refused.

Floods
- A flood includes `started_at`, and not `ends_at`, which is in the future while it goes on. A plant's rule for floods can't be changed.
- A shelved alarm that goes active counts in a flood, and can be its first-out.
- Late events act on the stored history, as does making, changing or deleting a nuisance period. Until a flood is latched, they can move it, join it to another, split it or undo it, so its id may disappear. One that they uncover is latched after the usual wait.
- A latched flood stays, its span only grows, and it's never joined to another latched flood. An earlier alarm that's reported after the latch is counted, and moves the start back.
- A latched flood's count follows the history, so it can fall. A late trip can show that an alarm was active before the flood, even its first-out, and it's then no longer counted. The count can reach 0.
- An operator sees a flood while one of their alarms is counted in it, and otherwise gets a 404 for reading or acknowledging it. They get its span, whether it's latched and the whole plant's counts, but a first-out in another area is withheld.
- A first-out shows the priority that it had at the latch, and the area that it's in now.

Acknowledging a flood
- It works whether or not the flood is latched or over.
- If a late return to normal shows that a trip after the flood was an activation, the alarm is announced again, even if that trip had arrived before the acknowledgement.
- A body of only spaces isn't empty, so it gets a 400.

Nuisance periods
- An activation that's set aside begins no window. It's still acknowledged with its flood, is in that flood's `followed_by`, and shows the flood to its operators.
- A period, like the time that frequent alarms are asked for, includes `from` and not `until`. `until` is later than `from`, by 30 days of 24 hours at most. A period may be in the past or the future, and may touch another of its alarm's.
- A reason has up to 200 characters, isn't blank, and is kept as it was sent.
- Any supervisor may change or delete any period. `marked_by` stays the name of the one who made it, even once they've left.
- A period is shown to the operators of the area that its alarm is in now.
- `nuisance_count` goes by the periods as they are now, and not as they were at the latch.

Frequent alarms
- `activations` includes those that are set aside. `first_outs` goes by the time of the first-out, and not by the flood's start. The area and the priority are the present ones.
- An alarm that a late trip has left with a first-out in that time, but no activation, isn't listed.
- Each page is counted afresh, so an alarm whose count changes between two pages may be on both, or on neither.

Ids
- Alarms, floods and nuisance periods get random ids, below 2⁵³, so that an id tells nothing of other areas. Searches' ids are counted across all plants, so a gap shows that another plant has saved one, and nothing else.

Searches
- Saved searches are shared by the plant's control room, and each has its own name.
- In a list of terms, several about the same thing are alternatives, as in `area 3, area 4`.
- A search isn't saved if it misspells a priority, a state or a direction, or compares one by anything but `=`, `!=` or `in`. `direction = null` finds the alarms with no setpoint, and `!= null` the others.
