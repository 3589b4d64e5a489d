# Notes

## Open questions
1. **What is a flood?** The spec doesn't say. Here, any 60 seconds that begin with an alarm going active, and in which at least 10 distinct alarms go active, are part of a flood, and such windows that overlap are one flood. A plant can be created with other numbers. So an unrelated alarm just before an upset can be its first-out.
2. **What if the real first alarm is reported late?** "Never changes" and "the same events always latch the same alarm" can't both hold for an event that arrives after the latch. The latch waits 5 seconds from when the flood is first seen, and until then the order of arrival makes no difference. After that, "never changes" wins: the late alarm is counted, and moves the flood's start back, but doesn't become its first-out.
3. **May an operator see a first-out in an area that they don't cover?** Here they may not. They see the floods that touch their areas, with the whole plant's counts, and such a first-out is withheld.
4. **How long is history kept?** For ever, as the spec gives no limit. It grows by a row for each event, apart from values inside the deadband.

## Rules that must always hold
1. An alarm moves only along allowed transitions. A shelved one can't be acknowledged until it's unshelved, and a cleared one returns only by going active again.
2. An alarm never clears while its value is inside the deadband around its setpoint.
3. Once a flood's first-out alarm is latched, it never changes.
4. The same events always latch the same alarm: the earliest, then the highest priority, then the first tag name.
5. A flood's alarm count is the number of distinct alarms that went active within it.
6. An operator sees and acts on only the areas that they cover, and nobody reaches another plant.
