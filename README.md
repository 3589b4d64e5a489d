# Alarm flood summaries

An HTTP service that tracks a process plant's alarms through the unacknowledged, acknowledged, shelved and cleared states, and latches the first-out alarm of each flood. It keeps its data in Postgres 14 or later, and several copies can share one database. NOTES.md has the finer rules.

## Running it

    stet build
    export ADMIN_TOKEN=$(openssl rand -hex 16)
    DATABASE_URL=postgres://app:secret@localhost/alarms tmp/main &

It creates its tables, and listens on 127.0.0.1:8080 unless `HOST` or `PORT` says otherwise. This sets up a plant where three alarms make a flood, and trips three at the same instant:

```sh
api() { curl -sS -H "Authorization: Bearer $1" -X "$2" "127.0.0.1:${PORT:-8080}$3" ${4:+--json "$4"}; echo; }
enrol() { api $ADMIN_TOKEN POST /admin/members "$1" | jq -r .token; }

api $ADMIN_TOKEN POST /admin/plants '{"name": "North", "rule": {"flood_alarms": 3}}'
dcs=$(enrol '{"plant_id": 1, "name": "DCS", "role": "field"}')
sue=$(enrol '{"plant_id": 1, "name": "Sue", "role": "supervisor"}')
olu=$(enrol '{"plant_id": 1, "name": "Olu", "role": "operator", "areas": [3]}')

api $sue PUT /plants/1/alarms/PT-101 '{"area": 3, "priority": "high",
  "limit": {"direction": "high", "setpoint": 100, "deadband": 2}}'
api $sue PUT /plants/1/alarms/P-7.TRIP '{"area": 3, "priority": "medium"}'
api $sue PUT /plants/1/alarms/XV-2.FAIL '{"area": 4, "priority": "high"}'
api $sue POST /plants/1/searches '{"name": "Urgent", "query": "priority high, area 3, unacknowledged"}'

api $dcs POST /plants/1/events '{"events": [
  {"tag": "XV-2.FAIL", "kind": "active", "at": "2027-01-04T10:00:00Z"},
  {"tag": "P-7.TRIP", "kind": "active", "at": "2027-01-04T10:00:00Z"},
  {"tag": "PT-101", "kind": "value", "at": "2027-01-04T10:00:00Z", "value": 104.2}]}'

api $olu GET /plants/1/searches/1/alarms
api $olu POST /plants/1/alarms/PT-101/acknowledge
sleep 7
api $olu GET /plants/1/floods
```

The last reply has this flood. `first_out` and `followed_by` are null until it's latched.

```json
{"id": 4821907735120416, "started_at": "2027-01-04T10:00:00.000Z", "ends_at": "2027-01-04T10:01:00.000Z",
 "alarm_count": 3, "nuisance_count": 0, "is_latched": true, "followed_by": 2,
 "first_out": {"tag": "PT-101", "priority": "high", "at": "2027-01-04T10:00:00.000Z", "area": 3,
   "is_nuisance": false}}
```

**When you upgrade** a database that doesn't have the migration `create_server_copy` yet, stop the older copies first. They'd latch without waiting for the writes in line. Those from before `check_first_out_is_not_set_aside` would also ignore nuisance periods, and those from before `add_acknowledged_to` would leave new trips acknowledged. The database refuses some of their writes, and they can't start again after it. The first start indexes every activation before it serves.

**History is kept for ever,** and two things slow down as it grows. A late batch keeps its plant's other writes waiting for about 4 seconds for each million activations that it spans, and has to be split if that would pass 30 seconds. And each new activation ends the cached summaries, which take about a second to rebuild for each million activations in the floods listed, once for each set of areas. Finding an operator's floods reads only their own areas' activations, back to about the oldest one listed.

An event that's on time takes a few milliseconds, however long its flood has lasted. It reads back only to its alarm's last activation, or to the start of the flood's last crowded window if that's later. That's long only for a rare alarm among a few that chatter, which takes about 0.1 seconds more for each 100,000 of their activations in the window.

## Routes

| Who | Route | |
|-|-|-|
| The admin | `POST`, `GET /admin/plants` | A plant's `rule` has `flood_alarms` (10), `flood_seconds` (60) and `latch_seconds` (5) |
| | `POST`, `GET /admin/members` | A new member's `token` is shown once |
| | `PUT /admin/members/:id/duty` | Sets their `role` and `areas` |
| | `POST /admin/members/:id/token`, `DELETE /admin/members/:id` | Each ends their token |
| Field systems | `POST /plants/:plant/events` | Up to 10,000 events, of the `kind` `active`, `clear` or `value`. The reply lists any that were `rejected`, by `index` and `reason`. One that's `unreadable` also has an `error`, such as `events[1].value: must be a finite number` |
| Supervisors | `PUT /plants/:plant/alarms/:tag` | Its `area`, its `priority` (`critical`, `high`, `medium` or `low`), and optionally a `description` and a `high` or `low` `limit`. Either stays as it was if it's left out. `"limit": null` and `"description": ""` remove them |
| | `POST /plants/:plant/searches`, `DELETE …/searches/:id` | |
| | `POST /plants/:plant/alarms/:tag/nuisance-periods` | Its `from`, an `until` that's up to 30 days later, and a `reason`. The reply adds an `id`, the `tag` and `marked_by`. 409 if it overlaps another of that alarm's |
| | `PUT`, `DELETE /plants/:plant/nuisance-periods/:id` | `PUT` takes just a new `until` |
| Operators and supervisors | `GET /plants/:plant` | |
| | `GET /plants/:plant/alarms`, `…/alarms/:tag` | In order of tag |
| | `POST …/alarms/:tag/acknowledge`, `/shelve`, `/unshelve` | 409 if the alarm's state doesn't allow it |
| | `GET /plants/:plant/floods`, `…/floods/:id` | Newest first. The list is cached until it changes |
| | `POST /plants/:plant/floods/:id/acknowledge` | Takes no body, or `{}`, and any other gets a 400. The reply lists the tags that it `acknowledged`, in order, and all at once |
| | `GET /plants/:plant/frequent-alarms?from=…&until=…` | The alarms that went active in up to 30 days, with their `activations` and `first_outs`. The most activations come first, and ties go by tag |
| | `GET /plants/:plant/nuisance-periods` | The latest `from` first, and then by tag |
| | `GET /plants/:plant/searches`, `…/searches/:id/alarms` | Lists the searches, or runs one |
| Anyone | `GET /healthz` | |

A list has up to 100 `items`, or fewer with `?limit=`. Pass its `next` as `?after=` for the following page.

A search is a list of terms, as above, or a filter such as `state != "cleared" and (area in (3, 4) or tag starts_with "PT")`. A filter can name `id`, `tag`, `description`, `area`, `priority`, `state`, `value`, `value_at`, `direction`, `setpoint`, `deadband`, `tripped_at` and `normal_at`.

## Transitions

| From | To | When |
|-|-|-|
| cleared | unacknowledged | It goes active |
| unacknowledged | acknowledged | It's acknowledged, by its tag or with the flood in which it last went active |
| acknowledged | unacknowledged | Its events show that it went active later than the newest trip that was acknowledged, and don't clear it |
| unacknowledged, acknowledged | shelved | It's shelved |
| unacknowledged, acknowledged | cleared | It returns to normal |
| shelved | cleared, or else unacknowledged | It's unshelved, and is back to normal, or isn't |

**A pulse shows as active until a later return to normal.** If a trip and a return to normal have the same timestamp, the events can't tell which came first. So the alarm goes active and stays so, and its next trip counts as going active again.

## Latching under load

A plant's writes wait in a line on the copy that received them, and use one of its database connections between them. So they don't hold up reads or other plants. A latch counts every write that any copy had received in full before it was due, and goes on to accept. It comes up to a second after it's due, or after the last of those writes has ended. To track that, each copy writes a row four times a second.

These limits remain:
- **A copy that dies or freezes holds up every plant's latches for about 20 seconds,** and is then taken for dead. One that's stopped by SIGTERM doesn't. If it comes back, the writes that it had received get a 503, as do those of its first second.
- **A request isn't received until the server has read it.** A quarter of a second is allowed for that, so one that's sent just in time to a machine with no CPU or memory to spare can still miss the latch.
- **A write that's received after the latch is due may count too.** That can happen in the first second, while the latch waits for another copy, or when more than four of the plant's floods are due at once.
- A write gets a 503 once it has waited in line for 30 seconds. It has another 30 once its turn comes.
- A copy holds some thousands of waiting writes, by its limits on memory and open files. Any more, of any plant, wait to be received.
- Fourteen plants that are all busy at once take all of a copy's connections for transactions, so reads wait. `SQL_POOL` raises that.

## Acknowledging a flood

An acknowledgement by tag covers all of an alarm's trips that have arrived. Acknowledging a flood covers just those within its span at that moment, in the areas that the caller covers. It passes over an alarm that's cleared, acknowledged or shelved, or that has gone active again since the flood's end. An alarm that joins the flood later is announced as usual, and takes another request.

A flood of 10,000 alarms takes about 2 seconds. It takes about half a second more for each million activations in the plant since the flood began, so an old flood is slower. The plant's other writes wait meanwhile.

## Nuisance alarms

One chattering instrument can be the first-out of every flood. A supervisor can find it among the frequent alarms, and give it a nuisance period until it's repaired. Its activations in that period are set aside: they don't make a flood or become its first-out, but they're still announced and counted. A summary's `nuisance_count` is how many of its alarms had all their activations in it set aside, and a first-out `is_nuisance` while one of that alarm's periods covers its time. No period changes a first-out that's latched already.

There are two limits:
- **An alarm that's set aside is passed over even if it really was the cause.**
- **A stray alarm that nobody has marked can still be the first-out.**

Changing a period over 30 days of an alarm that chatters every 30 seconds takes under a second. It takes longer where a late batch would, and a second more for each 5,000 floods that it uncovers or undoes. If that would pass 30 seconds, move `until` in several steps. Uncovered floods are latched at about 400 a second, the newest first. Undoing tens of thousands that were already due can hold up the plant's next latch for a minute or so. The frequent alarms aren't cached, and a page takes about a second for each million activations in its time.

## What's proved, and what's tested

A proof can't see what a SQL statement reads or writes. So each rule under "Proved" holds of the alarms, events and activations that the code is given. **Finding the right ones, handing each to the proved code, and storing its answer are only tested,** except where a rule says more.

A *trip* is an `active` event, or a value that reaches the setpoint. An *activation* is a trip at which the history shows that the alarm went active, as it wasn't active already.

### Proved

Alarms
- An event or an operator's action moves an alarm only as the table of transitions says. An action by tag is refused just when the table has no row for it.
- An alarm with a setpoint clears only when its latest value is outside the deadband, on the safe side.
- Each change of state that's saved is one that the table has. It clears an alarm only with such a value, and brings a cleared one back only with a newer trip. That's proved of the function that saves states, so a statement that went round it would meet only the database's checks.
- A trip leaves an alarm cleared only if a later event has said that it's normal. A return to normal that's later than the alarm's other events clears it, unless it's shelved.
- Whatever limits an alarm has had, its state hears each event that's a trip in its history, and no return to normal that isn't one there. That the stored state and history then agree is only tested. After a change of limit, a late return to normal may reach just the history, and leave the alarm active.

Acknowledgements
- An acknowledgement by tag covers the alarm's trips up to the newest, and no time after that.
- A batch ends an acknowledgement if it brings a later activation, and otherwise only by clearing the alarm.
- An alarm qualifies to be acknowledged with a flood just when it's unacknowledged, and its newest activation is within that flood. That the request acknowledges all of the caller's alarms that qualify, and no others, is only tested.
- Acknowledging an alarm that qualifies never hides an activation after the flood's end. That relies on the newest trip that it covers being within the flood, which is checked on every call.
- That request saves nothing to an alarm but an acknowledgement. Its reply lists each alarm that it saved, with one tag for each save. Their order, and that none is listed twice, are only tested.

Floods
- A window is *crowded* if it begins at an activation, and enough distinct alarms go active in it. New floods are made of all the crowded windows, with those that overlap joined, and of no other time. So too few alarms never make a flood, however they chatter.
- Fitting new floods among the latched ones loses no time, adds none, and puts none in two floods. A latched flood is never dropped or shrunk, and a new one that overlaps none stays separate. Those last two rely on the database's checks, below.
- The time that's read for a new activation takes in every window that it's in, apart from those that have its alarm's previous activation, or end by the time up to which a flood covers them. Finding that activation and that flood, reading the time in pages, joining the results, and choosing which unlatched floods to replace, are only tested.
- The first-out is never an activation that's set aside. Of the rest it's the earliest, then the highest priority, then the first tag name, whatever their order.
- The first-out is chosen only after taking the plant's lock, or admitting a write's caller. That admitting them takes that lock is only tested.
- Events and periods change floods only during their turn in a line. The time that a latch goes by is that of the slowest copy, among the reports that it read. That those reports are true, and so that the latch waits its time and counts every write that was received within it, is only tested.

Nuisance periods and frequent alarms
- Leaving activations out never makes a window crowded. Which ones are set aside, and that floods leave them out, is only tested.
- The check of a `from` and an `until` passes just when `until` is later, by 30 days at most. That each route uses it is only tested.

Summaries
- The floods are worked out again after a batch that changes any activations, and after a period is made, changed or deleted. Those, a latch and defining an alarm each ask for the cached summaries to be ended. The cache itself is only tested.
- A summary has the span and the counts that its query found. **The counting itself is only tested.** It's left in SQL, since counting in the program took about twice as long, and ran out of memory on a flood of 1.5 million activations.
- A summary withholds its first-out from just those who don't cover that alarm's area. It then shows them nothing of that alarm beyond the flood's span and counts, which do include it. Looking up their areas, and which floods they see, is only tested.

### Checked by the database, whichever program writes

- An alarm moves only as the table says, and a cleared one returns only with a newer trip.
- An acknowledged alarm becomes unacknowledged only if its row says that it went active after the trips that were acknowledged, and can't stay acknowledged then. The row isn't compared with the history.
- An alarm clears only with a value past its deadband, if it has a setpoint, and a return to normal that's later than its last trip.
- A waiting flood is latched only with the right one of all the stored activations at its start, and never with one that's set aside then. So a latch that was given the wrong ones is refused.
- A latched first-out is never changed or deleted, a latched flood never shrinks, and a plant's floods never overlap.
- An alarm's nuisance periods never overlap, and none is empty or over 30 days long.

### Only tested

- Which events are activations, which are set aside, the floods' counts, and loading and saving. After every step of random shifts, the alarms' states and values and the floods' spans, counts and first-outs have to equal a plain model's, for a supervisor and for an operator. A shift has high and low alarms and some with no setpoint, operators' actions, alarms that are defined again, and events that are late, tied, repeated or a microsecond apart. In some, periods are made, changed and deleted too, and the lists of periods and frequent alarms are compared. That's also what shows that no period changes an alarm's state. In some, floods are acknowledged, and the replies are compared.
- That acknowledging a flood changes just the alarms that it lists, and no summary, by what's stored before and after it, over random events. That a refusal changes nothing, and that a crash leaves all of its alarms acknowledged or none.
- That the trip after a pulse counts, in every history of three instants, with its events in random orders.
- That an acknowledgement lasts just until its alarm clears, or the history shows a later activation, over random events and limits. And that one from before the upgrade covers its alarm's newest trip.
- That no alarm is cleared while its history has it active, over random limits and late events. That a definition changes just the fields that it has.
- That a rejected event changes nothing, over batches with events that are spoiled at random.
- That sending a batch again never changes when alarms went active, even after their limits have changed.
- That an operator's replies don't depend on other areas. One small scene is run with and without hidden alarms, a hidden period and a hidden flood, and their replies from every route have to match, though it only gets refusals from the frequent alarms. Larger scenes compare their lists, including that one, and their searches, pages, refusals and shared floods before and after hidden changes. How long a reply takes isn't compared.
- Searches, the cache, and keeping plants and roles apart.
- Callers who act at once, crashes and lost replies, and two copies of the server taking the largest batches.
- That a latch counts each kind of write behind a long line, on either of two copies, and that the line holds up no read or other plant. Slow senders, and copies that die, freeze or stop.
- That single events cost no more than three times as much late in a flood as at its start. slow/hour_of_flood.py has the case of an hour, which the gate doesn't run.
- That a quiet area's floods are listed within half a second, beside 2 million activations.
- That acknowledging a flood refuses any body but an empty one or an empty object.
- Acknowledging a flood of 10,000 alarms within 10 seconds.
- Late batches, a latch, summaries and a flood's acknowledgement on a history of 800,000 activations, and a batch for 10,000 alarms of a new plant.
- Periods over 30 days of an alarm that chatters every 30 seconds, on two copies of the server, including one that uncovers 21,600 floods. Most of the scripts need `psql`.
