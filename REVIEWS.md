# Reviews

## 2027-01-07, of 700eedb

Two bugs, both seen in the built program. Unless it says otherwise, three alarms in 60 seconds make a flood, all are `medium` and in area 1, and times are on one past day.

### Bugs

**1. An alarm can return from cleared without its flood counting it, and acknowledging an older flood then acknowledges it.** This is rare, since it takes a changed limit and a late reading. A to E have no setpoint. P is a high alarm with a setpoint of 100 and a deadband of 2.

1. Send A and B `active` at 10:00:00, and for P the values 104 at 10:00:00, 90 at 10:00:10 and 99 at 10:00:30.
2. Define P again, with a setpoint of 110.
3. Send the late value 104 for P at 10:00:20. P is shown as `cleared`.
4. Send 115 for P at 11:00:00, and C, D and E `active` at 11:00:01. P is shown as `unacknowledged`.
5. Wait for the latch, and acknowledge the flood of 10:00:00.

*The right answer:* SPEC.md says that a cleared alarm returns only by going active again, so P went active at 11:00:00. The second flood should start then, with an `alarm_count` of 4 and P as its first-out. Step 5 should list A and B, since it passes over an alarm that has gone active again since the flood's end. NOTES.md lets the history differ from the state after a change of limit. But if P has really been active since 10:00:20, it can't also have returned from cleared in step 4.

*What it did:* the second flood starts at 11:00:01, counts 3 and latches C. Step 5 lists A, B and P, so the trip that was announced at 11:00:00 is acknowledged with a flood that ended an hour before.

**2. An operator of a quiet area waits seconds for an empty list of floods, and longer as the history grows.** With ten alarms to a flood, post 4,000 upsets in area 1, four hours apart, in each of which 50 alarms go active 10 times. That's 2 million activations. Then `GET /plants/:plant/floods` as an operator of area 2, which has had none.

*The right answer:* an empty list, at once. README.md puts the cost at about a second for each million activations "in the floods listed", and none is listed. SPEC.md has every screen reloading this list constantly.

*What it did:* it took 0.9 s at half a million activations and 3.7 s at 2 million, while a supervisor's 100 floods took 0.6 s. With one alarm in area 1 going active twice a second, four screens for area 2 waited a median of 3 s for each reload. Twelve screens for six quiet areas waited a median of 7 s and up to 14 s, and the supervisor's list then took up to 6 s. No request failed, and events weren't held up.

### For the owner to decide

Each of these is as README.md or NOTES.md says, and could hurt a user.

- **Acknowledging a flood covers alarms that the operator hasn't seen.** A critical alarm that joined between their reading the flood and their request was acknowledged too. Only the reply tells them.
- **A pulse stays active.** After `active` and `clear` with one timestamp, the alarm is unacknowledged, even after shelving and unshelving. If it has no setpoint, its field system may send nothing more until it next trips.
- **A trip is rejected for a bad extra.** An `active` with the value 3.4e38, as a failed instrument might send, or with a field such as `quality`, raises no alarm. Only the field system's reply says so.
- **Lowering a limit doesn't trip an alarm until its next reading.** With a value of 90 and a new high setpoint of 80, it's shown as cleared.
- **A late return to normal can leave an alarm active.** With a setpoint of 100 and a deadband of 2, the values 104, 90 and 99 clear it. If the 90 arrives last, it stays unacknowledged.
- **A summary doesn't say when its first-out is known to be wrong.** An earlier alarm that arrived after the latch moved the start back, and the first-out stayed. Late trips also left a latched flood with a first-out and an `alarm_count` of 0.

### Tried, and found right

- Odd events beside good ones: half a surrogate pair, NUL, 1e999, 100,000 digits or brackets, 300,000 fields, a leap second, nanoseconds and extreme years. The edges of a setpoint and a deadband, and 10,000 tied values.
- 47 searches, including the longest and deepest, wildcards as plain text, huge numbers and fields that can't be named. Bad cursors and limits, and periods in the years 0 and 9999.
- A stranger, the admin, another plant, another area, and another member's idempotency key. `/plants/01` shares the cache and the lock of plant 1.
- Six shuffled histories of 17,000 activations with ties, repeats and nuisance periods, sent four requests at a time to two copies of the server, one of which was killed and restarted. Spans, counts and states matched a separate model. Six callers then acknowledged one flood at once, and each alarm was in just one reply.
- A kill while a latch was waiting, a batch that makes 2,500 floods (1 s), and acknowledging a flood of 10,000 alarms (1 s).
