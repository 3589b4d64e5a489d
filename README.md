# Alarm flood summaries

An HTTP service that tracks a process plant's alarms through the unacknowledged, acknowledged, shelved and cleared states, and latches the first-out alarm of each flood. It keeps its data in Postgres 14 or later, and several copies can share one database. NOTES.md has the finer rules.

## Running it

    stet build
    export ADMIN_TOKEN=$(openssl rand -hex 16)
    DATABASE_URL=postgres://app:secret@localhost/alarms tmp/main &

It creates its tables, and listens on 127.0.0.1:8080 unless `HOST` or `PORT` says otherwise. This sets up a plant where three alarms make a flood, and trips three at the same instant:

```sh
api() { curl -sS -H "Authorization: Bearer $1" -X "$2" "127.0.0.1:${PORT:-8080}$3" ${4:+--json "$4"}; echo; }
enrol() { api $ADMIN_TOKEN POST /admin/members "$1" | jq -r .token; }

api $ADMIN_TOKEN POST /admin/plants '{"name": "North", "rule": {"flood_alarms": 3}}'
dcs=$(enrol '{"plant_id": 1, "name": "DCS", "role": "field"}')
sue=$(enrol '{"plant_id": 1, "name": "Sue", "role": "supervisor"}')
olu=$(enrol '{"plant_id": 1, "name": "Olu", "role": "operator", "areas": [3]}')

api $sue PUT /plants/1/alarms/PT-101 '{"area": 3, "priority": "high",
  "limit": {"direction": "high", "setpoint": 100, "deadband": 2}}'
api $sue PUT /plants/1/alarms/P-7.TRIP '{"area": 3, "priority": "medium"}'
api $sue PUT /plants/1/alarms/XV-2.FAIL '{"area": 4, "priority": "high"}'
api $sue POST /plants/1/searches '{"name": "Urgent", "query": "priority high, area 3, unacknowledged"}'

api $dcs POST /plants/1/events '{"events": [
  {"tag": "XV-2.FAIL", "kind": "active", "at": "2027-01-04T10:00:00Z"},
  {"tag": "P-7.TRIP", "kind": "active", "at": "2027-01-04T10:00:00Z"},
  {"tag": "PT-101", "kind": "value", "at": "2027-01-04T10:00:00Z", "value": 104.2}]}'

api $olu GET /plants/1/searches/1/alarms
api $olu POST /plants/1/alarms/PT-101/acknowledge
sleep 7
api $olu GET /plants/1/floods
```

The last reply has this flood. `first_out` and `followed_by` are null until it's latched.

```json
{"id": 4821907735120416, "started_at": "2027-01-04T10:00:00.000Z", "ends_at": "2027-01-04T10:01:00.000Z",
 "alarm_count": 3, "nuisance_count": 0, "is_latched": true, "followed_by": 2,
 "first_out": {"tag": "PT-101", "priority": "high", "at": "2027-01-04T10:00:00.000Z", "area": 3,
   "is_nuisance": false}}
```

**When you upgrade** a database that doesn't have the migration `check_first_out_is_not_set_aside` yet, stop the older copies first. They'd ignore nuisance periods, and those from before `add_acknowledged_to` would leave new trips acknowledged. The database refuses some of their writes, and they can't start again after it.

**History is kept for ever,** and two things slow down as it grows. A late batch keeps its plant's other writes waiting for about 4 seconds for each million activations that it spans, and has to be split if that would pass 30 seconds. And each new activation ends the cached summaries, which take about a second to rebuild for each million activations in the floods listed, once for each set of areas.

## Routes

| Who | Route | |
|-|-|-|
| The admin | `POST`, `GET /admin/plants` | A plant's `rule` has `flood_alarms` (10), `flood_seconds` (60) and `latch_seconds` (5) |
| | `POST`, `GET /admin/members` | A new member's `token` is shown once |
| | `PUT /admin/members/:id/duty` | Sets their `role` and `areas` |
| | `POST /admin/members/:id/token`, `DELETE /admin/members/:id` | Each ends their token |
| Field systems | `POST /plants/:plant/events` | Up to 10,000 events, of the `kind` `active`, `clear` or `value`. The reply lists any that were `rejected`, by `index` and `reason`. One that's `unreadable` also has an `error`, such as `events[1].value: must be a finite number` |
| Supervisors | `PUT /plants/:plant/alarms/:tag` | Its `area`, its `priority` (`critical`, `high`, `medium` or `low`), and optionally a `description` and a `high` or `low` `limit` |
| | `POST /plants/:plant/searches`, `DELETE …/searches/:id` | |
| | `POST /plants/:plant/alarms/:tag/nuisance-periods` | Its `from`, an `until` that's up to 30 days later, and a `reason`. The reply adds an `id`, the `tag` and `marked_by`. 409 if it overlaps another of that alarm's |
| | `PUT`, `DELETE /plants/:plant/nuisance-periods/:id` | `PUT` takes just a new `until` |
| Operators and supervisors | `GET /plants/:plant` | |
| | `GET /plants/:plant/alarms`, `…/alarms/:tag` | In order of tag |
| | `POST …/alarms/:tag/acknowledge`, `/shelve`, `/unshelve` | 409 if the alarm's state doesn't allow it |
| | `GET /plants/:plant/floods`, `…/floods/:id` | Newest first. The list is cached until it changes |
| | `POST /plants/:plant/floods/:id/acknowledge` | Takes no body. The reply lists the tags that it `acknowledged`, in order, and all at once |
| | `GET /plants/:plant/frequent-alarms?from=…&until=…` | The alarms that went active in up to 30 days, with their `activations` and `first_outs`. The most activations come first, and ties go by tag |
| | `GET /plants/:plant/nuisance-periods` | The latest `from` first, and then by tag |
| | `GET /plants/:plant/searches`, `…/searches/:id/alarms` | Lists the searches, or runs one |
| Anyone | `GET /healthz` | |

A list has up to 100 `items`, or fewer with `?limit=`. Pass its `next` as `?after=` for the following page.

A search is a list of terms, as above, or a filter such as `state != "cleared" and (area in (3, 4) or tag starts_with "PT")`. A filter can name `id`, `tag`, `description`, `area`, `priority`, `state`, `value`, `value_at`, `direction`, `setpoint`, `deadband`, `tripped_at` and `normal_at`.

## Transitions

| From | To | When |
|-|-|-|
| cleared | unacknowledged | It goes active |
| unacknowledged | acknowledged | It's acknowledged, by its tag or with the flood in which it last went active |
| acknowledged | unacknowledged | Its events show that it went active later than the newest trip that was acknowledged, and don't clear it |
| unacknowledged, acknowledged | shelved | It's shelved |
| unacknowledged, acknowledged | cleared | It returns to normal |
| shelved | cleared, or else unacknowledged | It's unshelved, and is back to normal, or isn't |

**A pulse shows as active until a later return to normal.** If a trip and a return to normal have the same timestamp, the events can't tell which came first. So the alarm goes active and stays so, and its next trip counts as going active again.

## Acknowledging a flood

An acknowledgement by tag covers all of an alarm's trips that have arrived. Acknowledging a flood covers just those within its span at that moment, in the areas that the caller covers. It passes over an alarm that's cleared, acknowledged or shelved, or that has gone active again since the flood's end. An alarm that joins the flood later is announced as usual, and takes another request.

A flood of 10,000 alarms takes about 2 seconds. It takes about half a second more for each million activations in the plant since the flood began, so an old flood is slower. The plant's other writes wait meanwhile.

## Nuisance alarms

One chattering instrument can be the first-out of every flood. A supervisor can find it among the frequent alarms, and give it a nuisance period until it's repaired. Its activations in that period are set aside: they don't make a flood or become its first-out, but they're still announced and counted. A summary's `nuisance_count` is how many of its alarms had all their activations in it set aside, and a first-out `is_nuisance` while one of that alarm's periods covers its time. No period changes a first-out that's latched already.

There are two limits:
- **An alarm that's set aside is passed over even if it really was the cause.**
- **A stray alarm that nobody has marked can still be the first-out.**

Changing a period over 30 days of an alarm that chatters every 30 seconds takes under a second. It takes longer where a late batch would, and a second more for each 5,000 floods that it uncovers or undoes. If that would pass 30 seconds, move `until` in several steps. Uncovered floods are latched at about 400 a second, the newest first. Undoing tens of thousands that were already due can hold up the plant's next latch for a minute or so. The frequent alarms aren't cached, and a page takes about a second for each million activations in its time.

## What's proved, and what's tested

A proof can't see what a SQL statement reads or writes, so each one here is about the code between the statements.

### Proved

Alarms
- An event or an operator's action moves an alarm only as that table says, and an action by tag is refused just when the table has no row for it.
- An alarm with a setpoint clears only when its latest value is outside the deadband, on the safe side.
- Both rules hold of each status that a batch or an action saves, under the limit that was loaded with the alarm. A cleared alarm is saved as active only with a newer trip. That covers every caller of the function that saves a status. A statement that went round it would meet only the database's checks.
- An acknowledgement by tag covers just up to the newest trip that the code knows of. A batch never leaves an alarm acknowledged if it's given a later activation, and otherwise ends an acknowledgement only by clearing the alarm. Finding that trip and that activation in the history, and passing them on, is only tested.
- Of the alarms that it's given, acknowledging a flood changes just those that are unacknowledged, and whose newest activation is within its span. It covers no time after that span, so a batch that's given an activation there never leaves such an alarm acknowledged. Finding the span, the caller's alarms in it, and their newest trips and activations, is only tested.
- That request saves no status but an acknowledgement. Its reply lists each alarm that it saved, and has just as many tags as there were saves. Their order, and that no alarm is found twice, are only tested.
- A trip leaves an alarm cleared only if a later event has said that it's normal, however long the batch. A return to normal that's later than its other events clears it, unless it's shelved. Giving each alarm its own events, in order, and holding back old ones that a new limit would misread, is only tested.

Floods, of the activations that the code is given. Leaving out those that are set aside is only tested.
- Every window in which enough distinct alarms go active is within one span, and spans have no other time in them. Each starts with such a window and ends with one, so too few alarms never make a flood, however they chatter.
- Fitting those spans among the latched floods loses no time, adds none, and puts none in two floods. A latched flood is never dropped or shrunk, and a span that overlaps none is a flood of its own. Those two rely on the stored floods keeping the database's constraints.
- The time that's read again around a new, late or uncovered activation takes in every window that it's in. Leaving activations out never brings a window up to the number. Finding the uncovered ones, reading that time in pages, joining their spans, choosing the waiting floods to work out again, and saving the floods, are only tested.
- The latch never chooses an activation that it's told is set aside. Of the rest it chooses the earliest, then the highest priority, then the first tag name, whatever their order. It does so only once it has the plant's lock. That this puts it behind the batches that arrived in time is only tested.

Nuisance periods and frequent alarms
- The check of a `from` and an `until` passes just when `until` is later, by 30 days at most. That each route uses it is only tested.

Summaries
- A batch that changes any activations has the floods regrouped, as does making, changing or deleting a period. Those, a latch and defining an alarm each ask for the cached summaries to be ended. Finding the changes, and the cache itself, are only tested.
- A summary has the span and the counts that its query found. **The counting itself is only tested.** It's left in SQL, since fetching the activations to count them took about twice as long for a page of floods, and ran out of memory on a flood of 1.5 million.
- A summary withholds its first-out from just those who don't cover its area. Which alarm it is, its priority, its area and its `is_nuisance` then make no difference to that summary. Looking up their areas, and which floods they see, is only tested.

### Checked by the database, whichever program writes

- An alarm moves only as the table says, and a cleared one returns only with a newer trip.
- An acknowledged alarm becomes unacknowledged only if its row says that it went active after the trips that were acknowledged, and can't stay acknowledged then. The row isn't compared with the history.
- An alarm clears only with a value past its deadband, if it has a setpoint, and a return to normal that's later than its last trip.
- A waiting flood is latched only with the right one of all the stored activations at its start, and never with one that's set aside then. So a latch that was given the wrong ones is refused.
- A latched first-out is never changed or deleted, a latched flood never shrinks, and a plant's floods never overlap.
- An alarm's nuisance periods never overlap, and none is empty or over 30 days long.

### Only tested

- Which events are activations, which are set aside, the floods' counts, and loading and saving. After every step of random shifts, the alarms' states and values and the floods' spans, counts and first-outs have to equal a plain model's, for a supervisor and for an operator. A shift has high and low alarms and some with no setpoint, operators' actions, alarms that are defined again, and events that are late, tied, repeated or a microsecond apart. In some, periods are made, changed and deleted too, and the lists of periods and frequent alarms are compared. That's also what shows that no period changes an alarm's state. In some, floods are acknowledged, and the replies are compared.
- That acknowledging a flood changes just the alarms that it lists, and no summary, by what's stored before and after it, over random events. That a refusal changes nothing, and that a crash leaves all of its alarms acknowledged or none.
- That the trip after a pulse counts, in every history of three instants, with its events in random orders.
- That an acknowledgement lasts just until its alarm clears, or the history shows a later activation, over random events and limits. And that one from before the upgrade covers its alarm's newest trip.
- That a rejected event changes nothing, over batches with events that are spoiled at random.
- That sending a batch again never changes when alarms went active, even after their limits have changed.
- That an operator's replies don't depend on other areas. One small scene is run with and without hidden alarms, a hidden period and a hidden flood, and their replies from every route have to match, though it only gets refusals from the frequent alarms. Larger scenes compare their lists, including that one, and their searches, pages, refusals and shared floods before and after hidden changes. How long a reply takes isn't compared.
- Searches, the cache, and keeping plants and roles apart.
- Callers who act at once, crashes and lost replies, and two copies of the server taking the largest batches.
- Acknowledging a flood of 10,000 alarms within 10 seconds.
- Late batches, a latch, summaries and a flood's acknowledgement on a history of 800,000 activations, and a batch for 10,000 alarms of a new plant.
- Periods over 30 days of an alarm that chatters every 30 seconds, on two copies of the server, including one that uncovers 21,600 floods. That script and the two above need `psql`.
