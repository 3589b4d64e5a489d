# Notes

## Open questions
- Should acknowledging, shelving and unshelving by tag refuse a body, as acknowledging a flood does? They ignore one, and act only on the alarm in the path.
- Should a member's duty keep their areas if `areas` is left out, as a definition keeps its limit? It leaves them with none.

## Rules that must always hold
1. An alarm moves only along allowed transitions. A shelved one can't be acknowledged until it's unshelved, and a cleared one returns only by going active again.
2. An alarm never clears while its value is inside the deadband around its setpoint.
3. Once a flood's first-out alarm is latched, it never changes.
4. The same events and nuisance periods, received before the latch is due, always latch the same alarm, in whatever order they arrived and however busy any plant is: the earliest, then the highest priority, then the first tag name. An activation that's set aside at the latch is never the first-out. For an event or a period that comes after the latch, rule 3 wins.
5. A flood's alarm count is the number of distinct alarms that went active within it, set aside or not.
6. An operator sees and acts on only the areas that they cover, and nobody reaches another plant. They learn nothing of another area's nuisance periods or frequent alarms, beyond the spans and counts of the floods that they see.
7. An alarm is never shown as acknowledged when its events show that it went active after the last trip that was acknowledged. Nothing else undoes an acknowledgement but clearing or shelving.
8. A rejected event changes nothing: the rest of its batch has the same effect as if it had been left out.
9. No nuisance period changes an alarm's state.
10. The reply to acknowledging a flood lists exactly the alarms whose state it changed, and a request that's refused changes none.
11. Acknowledging a flood changes no flood's summary, and no alarm that didn't go active within that flood.
12. An alarm loses its limit only when a supervisor asks for that.
13. An alarm is never shown as cleared while its history has it active, whatever limits it has had and however late its events come. States that an older build stored aren't repaired.

## Other rules
Alarms
- A tag has one alarm. It's 1 to 100 ASCII letters, digits and `_-.:`, and begins with a letter or a digit. Tags are ordered byte by byte, so T10 comes before T9.
- A high alarm goes active at or above its setpoint, and a low one at or below it. The deadband's edge is inside it.
- An alarm with a setpoint is cleared by its value alone, whatever the event's kind, unless that's `active`. One without a setpoint follows its `active` and `clear` events.
- An alarm clears whether or not it was acknowledged.
- An acknowledgement by tag covers the alarm's trips up to the timestamp of the newest that had arrived by then. An alarm that was acknowledged under an older build is covered up to its newest trip at the upgrade.
- A shelved alarm stays shelved until someone unshelves it, and has to be acknowledged again then. If its value is inside the deadband, it comes back unacknowledged.
- An alarm that's defined again keeps its state. Its new limit applies to unshelving, and to events that are newer than any it had by then. Any other event goes into the history under the limit of its own time. It reaches the alarm's state and value if it's a trip under that limit, or means the same under the present one. Either way, an acknowledgement goes by the history.
- Alarms can't be deleted.
- A cleared alarm stays cleared if its value comes back inside the deadband.
- Supervisors cover every area, and may do all that an operator may.

Events
- Events count in the order of their timestamps. A late one goes into the history, but doesn't undo what a newer one did to the alarm's state. It can show that an acknowledged alarm went active again. Sending one again doesn't count it twice.
- A late return to normal doesn't clear an alarm whose newest value is inside the deadband. If it trips again, that still counts as going active.
- Events with the same timestamp are taken in the order that they arrive, so the last one's value is shown.
- If an alarm has a trip and a return to normal at the same instant, with or without a setpoint, that pulse counts as going active, and it stays active. Its next later trip counts as going active too. History that an older build stored isn't worked out again, except beside an event that arrives now.
- An event is rejected, and the rest of its batch kept, if its tag isn't defined, it's over a minute ahead of the server's clock or before 1970, its value is beyond ±10¹², or it lacks a value that it needs. A `value` needs one, as does a `clear` of an alarm with a setpoint.
- An event is rejected as `unreadable`, before any other reason, if it isn't an object, or has a missing, unknown or repeated field, a tag that isn't text, an unknown `kind`, a time that can't be read or has no zone, or a value that isn't a finite 64-bit float. Its `error` gives the first such fault.
- A batch is refused whole only if it's malformed JSON, isn't an object with just an `events` list, or has over 10,000 events or 4 MiB. A `NaN` without quotes is malformed JSON, as are bytes that aren't UTF-8.
- Values are read as 64-bit floats, which keep 15 digits, and rounded to six decimal places. A limit with more places is refused.
- Timestamps are kept to the microsecond.
- History is kept for ever, with a row for each event apart from values inside the deadband.

Floods
- Any 60 seconds that begin with an alarm going active, and in which at least 10 distinct alarms go active, are part of a flood, and such windows that overlap are one flood. Activations that are set aside are left out of that. A plant can be created with other numbers.
- A flood includes `started_at`, and not `ends_at`, which is in the future while it goes on. A plant's rule for floods can't be changed.
- Shelving sets nothing aside, so a shelved alarm that goes active counts in a flood, and can be its first-out.
- Until it's latched, late events and changes to nuisance periods can move a flood, join it to another, split it or undo it, so its id may disappear. Once it's latched its span only grows, and it's never joined to another latched flood.
- The latch is due 5 seconds from when the flood is first seen. It then waits for every write to the plant that any copy of the server had received in full by that time. Among those, the order of arrival makes no difference. An earlier alarm that's reported after the latch is counted, and moves the flood's start back, but doesn't become its first-out.
- A latched flood's count follows the history, so it can fall. A late trip can show that an alarm was active before the flood, even its first-out, and it's then no longer counted. The count can reach 0, and an operator stops seeing a flood that has none of their alarms left.
- An operator sees the floods that touch their areas, with the whole plant's counts, but a first-out in another area is withheld. So they do learn when such a flood starts and ends, whether it's latched, how many alarms elsewhere are in it, and how many of those were set aside.
- A first-out shows the priority that it had at the latch, and the area that it's in now.

Acknowledging a flood
- It acknowledges the activations within the flood's span at that moment, set aside or not, whether or not the flood is latched or over. Nothing is undone if the flood later moves or disappears.
- An operator acknowledges only the alarms in their own areas, and gets a 404 for a flood that they don't see.
- It passes over an alarm that's cleared, acknowledged or shelved, and one that has gone active again since the flood's end.
- It covers an alarm's trips up to the newest within the span that had arrived. So if a late return to normal shows that a trip after the flood was an activation, the alarm is announced again, even if that trip had arrived already.
- A body of only spaces isn't empty, so it gets a 400. One of over 64 KiB gets a 413, as on other routes.
- An alarm that joins the flood afterwards is announced as usual, and takes another request.

Nuisance periods
- An activation is set aside if its timestamp is within one of its alarm's periods. It begins no window, doesn't count towards the alarms that make a flood, and isn't latched, even in a tie. To everything else it's an ordinary activation: it's announced, it's in a flood's `alarm_count` and `followed_by`, and it shows that flood to its operators.
- A period, like the time that frequent alarms are asked for, includes `from` and not `until`. `until` is later than `from`, by 30 days of 24 hours at most. A period may be in the past or the future.
- Two periods of one alarm may touch, but not overlap.
- A reason has up to 200 characters, isn't blank, and is kept as it was sent.
- Any supervisor may change or delete any period. `marked_by` stays the name of the one who made it, even once they've left.
- Making, changing or deleting a period acts on the stored history as late events do. So a flood that it uncovers is latched after the usual wait, and then stays even if the period is made again.
- A period outlasts its alarm's being defined again, and is shown to the operators of the area that the alarm is in now.
- `nuisance_count` is how many of a flood's counted alarms had all their activations within it set aside, in the whole plant. It and a first-out's `is_nuisance` go by the periods as they are now, and not as they were at the latch.

Frequent alarms
- `activations` includes those that are set aside. `first_outs` goes by the time of the first-out, and not by the flood's start. The area and the priority are the present ones.
- An alarm is listed only if it went active in that time. So one that a late trip has left with a first-out there, but no activation, isn't.
- Each page is counted afresh, so an alarm whose count changes between two pages may be on both, or on neither.

Ids
- New alarms, floods and nuisance periods get random ids, below 2⁵³, so that an id tells nothing of other areas. Those from an older build keep their counted ones.
- Searches' ids are counted across all plants, so a gap shows that another plant has saved one, and nothing else.

Searches
- Saved searches are shared by the plant's control room, and each has its own name.
- In a list of terms, several about the same thing are alternatives, as in `area 3, area 4`.
- A search isn't saved if it misspells a priority, a state or a direction, or compares one by anything but `=`, `!=` or `in`. `direction = null` finds the alarms with no setpoint, and `!= null` the others. A search that's saved already isn't checked again.
