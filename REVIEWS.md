# Reviews

## 2027-01-07, of 700eedb

Two bugs, both seen in the built program. Unless it says otherwise, three alarms in 60 seconds make a flood, all are `medium` and in area 1, and times are on one past day.

### Bugs

**1. An alarm can return from cleared without its flood counting it, and acknowledging an older flood then acknowledges it.** This is rare, since it takes a changed limit and a late reading. A to E have no setpoint. P is a high alarm with a setpoint of 100 and a deadband of 2.

1. Send A and B `active` at 10:00:00, and for P the values 104 at 10:00:00, 90 at 10:00:10 and 99 at 10:00:30.
2. Define P again, with a setpoint of 110.
3. Send the late value 104 for P at 10:00:20. P is shown as `cleared`.
4. Send 115 for P at 11:00:00, and C, D and E `active` at 11:00:01. P is shown as `unacknowledged`.
5. Wait for the latch, and acknowledge the flood of 10:00:00.

*The right answer:* SPEC.md says that a cleared alarm returns only by going active again, so P went active at 11:00:00. The second flood should start then, with an `alarm_count` of 4 and P as its first-out. Step 5 should list A and B, since it passes over an alarm that has gone active again since the flood's end. NOTES.md lets the history differ from the state after a change of limit. But if P has really been active since 10:00:20, it can't also have returned from cleared in step 4.

*What it did:* the second flood starts at 11:00:01, counts 3 and latches C. Step 5 lists A, B and P, so the trip that was announced at 11:00:00 is acknowledged with a flood that ended an hour before.

**2. An operator of a quiet area waits seconds for an empty list of floods, and longer as the history grows.** With ten alarms to a flood, post 4,000 upsets in area 1, four hours apart, in each of which 50 alarms go active 10 times. That's 2 million activations. Then `GET /plants/:plant/floods` as an operator of area 2, which has had none.

*The right answer:* an empty list, at once. README.md puts the cost at about a second for each million activations "in the floods listed", and none is listed. SPEC.md has every screen reloading this list constantly.

*What it did:* it took 0.9 s at half a million activations and 3.7 s at 2 million, while a supervisor's 100 floods took 0.6 s. With one alarm in area 1 going active twice a second, four screens for area 2 waited a median of 3 s for each reload. Twelve screens for six quiet areas waited a median of 7 s and up to 14 s, and the supervisor's list then took up to 6 s. No request failed, and events weren't held up.

### For the owner to decide

Each of these is as README.md or NOTES.md says, and could hurt a user.

- **Acknowledging a flood covers alarms that the operator hasn't seen.** A critical alarm that joined between their reading the flood and their request was acknowledged too. Only the reply tells them.
- **A pulse stays active.** After `active` and `clear` with one timestamp, the alarm is unacknowledged, even after shelving and unshelving. If it has no setpoint, its field system may send nothing more until it next trips.
- **A trip is rejected for a bad extra.** An `active` with the value 3.4e38, as a failed instrument might send, or with a field such as `quality`, raises no alarm. Only the field system's reply says so.
- **Lowering a limit doesn't trip an alarm until its next reading.** With a value of 90 and a new high setpoint of 80, it's shown as cleared.
- **A late return to normal can leave an alarm active.** With a setpoint of 100 and a deadband of 2, the values 104, 90 and 99 clear it. If the 90 arrives last, it stays unacknowledged.
- **A summary doesn't say when its first-out is known to be wrong.** An earlier alarm that arrived after the latch moved the start back, and the first-out stayed. Late trips also left a latched flood with a first-out and an `alarm_count` of 0.

### Tried, and found right

- Odd events beside good ones: half a surrogate pair, NUL, 1e999, 100,000 digits or brackets, 300,000 fields, a leap second, nanoseconds and extreme years. The edges of a setpoint and a deadband, and 10,000 tied values.
- 47 searches, including the longest and deepest, wildcards as plain text, huge numbers and fields that can't be named. Bad cursors and limits, and periods in the years 0 and 9999.
- A stranger, the admin, another plant, another area, and another member's idempotency key. `/plants/01` shares the cache and the lock of plant 1.
- Six shuffled histories of 17,000 activations with ties, repeats and nuisance periods, sent four requests at a time to two copies of the server, one of which was killed and restarted. Spans, counts and states matched a separate model. Six callers then acknowledged one flood at once, and each alarm was in just one reply.
- A kill while a latch was waiting, a batch that makes 2,500 floods (1 s), and acknowledging a flood of 10,000 alarms (1 s).

## 2027-01-07, a second review, of 300f7a2

Three more bugs, all seen in the built program, with one copy of the server and its default settings. The code hasn't changed since the review above, and I didn't try its two again. The same defaults apply. The large histories in bugs 1 and 3 were loaded by SQL, and all else went through the API.

### Bugs

**1. When a plant's writes queue up, the wrong first-out is latched, though its event was sent in time. Other plants stall too, and can latch the wrong one.** The latch waits the usual 5 seconds. A is `critical`. A to D have no setpoint, and V and T0 to T9999 have one.

1. Send B, C and D `active` at 10:00:00.
2. Straight away, send six batches at once, each with a normal value for T0 to T9999.
3. Half a second later, send 40 requests at once, each with one normal value for V.
4. One second after step 1, send A `active` at 10:00:00.

*The right answer:* A, which wins the tie by priority. It reached the server four seconds before the latch was due. SPEC.md says that the same events always latch the same alarm, and README.md that the latch counts every batch that arrived within its time. NOTES.md narrows that to batches that have "reached the database", but a field system can neither see nor control that.

*What it did:* it latched B in 8 runs of 8, with an `alarm_count` of 4. Every request got a 200. Without step 3 it latched A in 4 runs of 4, though A's request took about as long, 7 to 9 s.

One slow write is enough. Give a plant with the default rule eight alarms that have gone active every 4 seconds for 30 days, which is 5 million activations. Delete a period over those days, while a field system posts ten values a second without waiting for the replies. The deletion took 12 to 16 s, and in ten runs:

- An earlier alarm, sent 3 s into a latch's wait, was passed over nine times in that plant, and once in **another plant**, which was otherwise idle.
- Both plants' alarm lists, and the other plant's events, waited 9 to 13 s, until the deletion ended. README.md warns only that the same plant's other writes wait.

**2. Events that are posted one at a time fall ever further behind in a long flood, if the plant has a long window.** Ten alarms in 600 seconds make a flood. 100 alarms each go `active` every 2 seconds, and `clear` a second later. Post each event in its own request, one after another. I sent the first and the last 10 seconds that way, and those between in batches.

*The right answer:* it keeps up, as it does at the flood's start, where 10 seconds' events took 5 s. README.md gives a cost for late batches, and none for events that are on time.

*What it did:* ten minutes into the flood, 10 seconds' events took 25 s. At that rate each minute of flood delays new trips by another minute and a half. With a window of 3,600 seconds, an hour in, they took 84 s. As many events in one batch took 0.2 s. With the default window, 50 such alarms kept up.

**3. One reading with an old timestamp can fail its whole batch, once limits have been changed very often.** This is remote. Each of 1,000 alarms has had 2,000 earlier limits, as if a recipe had set them three times a day for 22 months. Send one batch with a new value for each, of which T0's reaches its setpoint. Add a value for another alarm at `1970-01-01T00:00:05Z`, as from an instrument whose clock was reset.

*The right answer:* a 200, with T0 unacknowledged. NOTES.md allows that time, and refuses a batch whole only for its form or its size.

*What it did:* a 500, "this needs more than a request's memory limit", and the same on a retry. T0 stayed cleared. Without the old reading, the batch took 0.2 s and tripped T0. With half as many earlier limits it worked, in 2.7 s.

### For the owner to decide

Each of these follows from README.md or NOTES.md, and could hurt a user.

- **Changing just an alarm's priority switches off its setpoint.** A `PUT` with only `area` and `priority` removes the limit. The value 150 was then accepted for an alarm whose setpoint had been 100, and it stayed cleared.
- **A fast clock can hide a trip.** After a `clear` stamped 55 seconds ahead, an `active` with the true time was accepted, and the alarm stayed cleared.
- **Shelving never ends by itself.** A shelved alarm cleared, tripped 90 days later, and was still shelved.
- **The cause can fall just before its flood.** With A at 10:00:00, B at 10:00:58, C at 10:01:01 and D at 10:01:02, the flood latches B and leaves A out.
- **One upset can stay as two floods.** Three alarms at 10:00:00, one at 10:00:40 and three at 10:01:10 make one flood of 7. If the middle one arrives after the latches, they make floods of 4 and 3, each with a first-out.

### Tried, and found right

- 3,000 random histories of one alarm, with late, tied and repeated batches and operators' actions, and in half of them changes of limit. No request failed, no repeat changed a state, and no action or single event cleared an alarm without a safe latest value.
- 600 events, each followed by a read of the cached floods, while three screens reloaded, an operator acknowledged and the admin changed their areas. Then the same while the database's connections were cut 21 times. No count was stale, and all 30 floods latched rightly each time.
- Upgrading from aa9ac75, with acknowledged and shelved alarms, a saved search, a latched flood and a waiting one.
- Taking away an operator's areas, replacing their token, and repeating or reusing an idempotency key. NUL, emoji and quotes in names and descriptions, the largest setpoints, and periods under a microsecond.
- Acknowledging a flood of 50,000 alarms (7 s), and one of 10,000 with the longest tags and 500 emoji in each description (1.4 s), each repeated under its key.

I didn't try a database whose collation isn't C, since the development role may not create one.
