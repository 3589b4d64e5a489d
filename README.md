# Alarm flood summaries

When something goes wrong in a process plant, dozens of alarms can go off within seconds, and the operators need to know which one came first. This HTTP service takes in a plant's alarm events, keeps the state of each alarm, groups each burst of alarms into a flood, and records the alarm that began it. It keeps its data in Postgres 14 or later, and several copies of it can share one database.

## Terms

- An **alarm** is named by its **tag**, such as `PT-101`. It has a priority, and belongs to a numbered **area** of the plant.
- An alarm may have a **limit**, which is a **setpoint** with a **deadband** around it. A high alarm with a setpoint of 100 and a deadband of 2 goes off at 100 or above, and **returns to normal** only below 98. A low alarm works the other way round. An alarm without a limit follows its `active` and `clear` events.
- A **trip** is an `active` event, or a value that reaches the setpoint.
- An **activation** is a trip of an alarm that wasn't active already, so it's when the alarm **goes active**. That's worked out from the **history**, which keeps each trip and return to normal under its own timestamp, however late it arrives.
- A **flood** is a time in which many alarms go active. A **window** is the 60 seconds from an activation, and it's **crowded** if at least 10 distinct alarms go active in it. Each crowded window is part of a flood, and those that overlap are one flood. A plant can be created with other numbers.
- A flood's **first-out** is the alarm that went active first in it. A tie goes to the higher priority, and then to the first tag.
- To **latch** a flood is to fix its first-out for good. The latch is due 5 seconds after the flood is first seen, which gives the other events of that moment time to arrive.
- A **nuisance period** is a time in which a faulty alarm's activations are **set aside**, so that they neither make a flood nor become its first-out.

A plant has three kinds of member. A **field system** posts events. An **operator** acknowledges and shelves the alarms in the areas that they cover. A **supervisor** can do that in every area, and also defines alarms, searches and nuisance periods. The **admin** sets up plants and their members.

## Running it

You need Stet and Postgres installed, and the example uses `curl` and `jq`. This builds the server, starts it on a new development database with its log in server.log, and waits until it's ready:

```sh
stet build
export ADMIN_TOKEN=$(openssl rand -hex 16)
DATA=$(mktemp -d) kit/bin/with-database tmp/main > server.log 2>&1 &
until curl -sfo /dev/null "127.0.0.1:${PORT:-8080}/healthz"; do sleep 1; done
```

To use a database of your own, set `DATABASE_URL` to an address such as `postgres://app:secret@localhost/alarms`, and run `tmp/main` by itself. The server creates its tables, and listens on 127.0.0.1:8080 unless `HOST` or `PORT` says otherwise.

In the same shell, this sets up a plant where three alarms make a flood, trips three at the same instant, and asks which came first:

```sh
api() { curl -sS -H "Authorization: Bearer $1" -X "$2" "127.0.0.1:${PORT:-8080}$3" ${4:+--json "$4"}; echo; }
enrol() { api $ADMIN_TOKEN POST /admin/members "$1" | jq -r .token; }

api $ADMIN_TOKEN POST /admin/plants '{"name": "North", "rule": {"flood_alarms": 3}}'
dcs=$(enrol '{"plant_id": 1, "name": "DCS", "role": "field"}')
sue=$(enrol '{"plant_id": 1, "name": "Sue", "role": "supervisor"}')
olu=$(enrol '{"plant_id": 1, "name": "Olu", "role": "operator", "areas": [3]}')

api $sue PUT /plants/1/alarms/PT-101 '{"area": 3, "priority": "high",
  "limit": {"direction": "high", "setpoint": 100, "deadband": 2}}'
api $sue PUT /plants/1/alarms/P-7.TRIP '{"area": 3, "priority": "medium"}'
api $sue PUT /plants/1/alarms/XV-2.FAIL '{"area": 4, "priority": "high"}'
api $sue POST /plants/1/searches '{"name": "Urgent", "query": "priority high, area 3, unacknowledged"}'

api $dcs POST /plants/1/events '{"events": [
  {"tag": "XV-2.FAIL", "kind": "active", "at": "2027-01-04T10:00:00Z"},
  {"tag": "P-7.TRIP", "kind": "active", "at": "2027-01-04T10:00:00Z"},
  {"tag": "PT-101", "kind": "value", "at": "2027-01-04T10:00:00Z", "value": 104.2}]}'

api $olu GET /plants/1/searches/1/alarms
api $olu POST /plants/1/alarms/PT-101/acknowledge
sleep 7
api $olu GET /plants/1/floods
```

The last reply is this, apart from its spacing and the random `id`. PT-101 wins the tie, since it has a higher priority than P-7.TRIP, and its tag comes before XV-2.FAIL. Until a flood is latched, its `first_out` and `followed_by` are null.

```json
{"items": [{"id": 4821907735120416,
  "started_at": "2027-01-04T10:00:00.000Z", "ends_at": "2027-01-04T10:01:00.000Z",
  "alarm_count": 3, "nuisance_count": 0, "is_latched": true,
  "first_out": {"tag": "PT-101", "priority": "high", "at": "2027-01-04T10:00:00.000Z", "area": 3,
    "is_nuisance": false},
  "followed_by": 2}]}
```

Stop the server with `kill $!`.

## Routes

| Who | Route | What it does |
|-|-|-|
| The admin | `POST`, `GET /admin/plants` | These add and list plants. A plant's `rule` has `flood_alarms` (10), `flood_seconds` (60) and `latch_seconds` (5). |
| | `POST`, `GET /admin/members` | These add and list members. A new member's `token` is shown once. |
| | `PUT /admin/members/:id/duty` | It sets their `role` and `areas`. A duty that leaves out `areas` leaves them with none. |
| | `POST /admin/members/:id/token`, `DELETE /admin/members/:id` | The first replaces their token, and the second removes them. Either way, the old token stops working. |
| Field systems | `POST /plants/:plant/events` | It takes a batch of up to 10,000 events, of the `kind` `active`, `clear` or `value`. The reply lists any that were `rejected`, by `index` and `reason`. One that's `unreadable` also has an `error`, such as `events[1].value: must be a finite number`. |
| Supervisors | `PUT /plants/:plant/alarms/:tag` | It defines an alarm by its `area`, its `priority` (`critical`, `high`, `medium` or `low`), and optionally a `description` and a `high` or `low` `limit`. Either of those stays as it was if it's left out. `"limit": null` and `"description": ""` remove them. |
| | `POST /plants/:plant/searches`, `DELETE …/searches/:id` | These save and delete a search. |
| | `POST /plants/:plant/alarms/:tag/nuisance-periods` | It makes a period from a `from`, an `until` that's up to 30 days later, and a `reason`. The reply adds an `id`, the `tag` and `marked_by`. A period that overlaps another of that alarm's gets a 409. |
| | `PUT`, `DELETE /plants/:plant/nuisance-periods/:id` | These change and delete a period. `PUT` takes just a new `until`. |
| Operators and supervisors | `GET /plants/:plant` | It shows the plant's name and rule. |
| | `GET /plants/:plant/alarms`, `…/alarms/:tag` | These list the alarms in order of tag, or show one. |
| | `POST …/alarms/:tag/acknowledge`, `/shelve`, `/unshelve` | Each acts on just the alarm in the path, and ignores any body. It gets a 409 if the alarm's state doesn't allow it. |
| | `GET /plants/:plant/floods`, `…/floods/:id` | These list the floods' summaries, newest first, or show one. The list is cached until it changes. |
| | `POST /plants/:plant/floods/:id/acknowledge` | It acknowledges the flood's alarms. It takes no body, or `{}`, and any other gets a 400. The reply lists the tags that it `acknowledged`, in order, and all at once. |
| | `GET /plants/:plant/frequent-alarms?from=…&until=…` | It lists the alarms that went active in up to 30 days, with their `activations` and `first_outs`. The most activations come first, and ties go by tag. |
| | `GET /plants/:plant/nuisance-periods` | It lists the periods with the latest `from` first, and then by tag. |
| | `GET /plants/:plant/searches`, `…/searches/:id/alarms` | These list the searches, or run one. |
| Anyone | `GET /healthz` | It says whether the server is ready. |

A list has up to 100 `items`, or fewer with `?limit=`. Pass its `next` as `?after=` for the following page. A body of over 64 KiB gets a 413, except that a batch of events may have 4 MiB.

A search is a list of terms, as in the example, or a filter such as `state != "cleared" and (area in (3, 4) or tag starts_with "PT")`. A filter can name `id`, `tag`, `description`, `area`, `priority`, `state`, `value`, `value_at`, `direction`, `setpoint`, `deadband`, `tripped_at` and `normal_at`.

The next three sections describe the main rules, and NOTES.md has the finer ones.

## An alarm's states

An alarm is cleared, unacknowledged, acknowledged or shelved. It's *announced* when it becomes unacknowledged, and an operator shelves it to put it out of the way. These are its only transitions:

| From | To | When |
|-|-|-|
| cleared | unacknowledged | It goes active. |
| unacknowledged | acknowledged | It's acknowledged, by its tag or with the flood in which it last went active. |
| acknowledged | unacknowledged | Its events show that it went active later than the newest trip that was acknowledged, and don't clear it. |
| unacknowledged, acknowledged | shelved | It's shelved. |
| unacknowledged, acknowledged | cleared | It returns to normal. |
| shelved | cleared, or else unacknowledged | It's unshelved, and is back to normal, or isn't. |

A trip and a return to normal that have the same timestamp are a *pulse*, and the events can't tell which came first. So the alarm goes active and stays so until a later return to normal, and its next trip counts as going active again.

## Acknowledging a flood

An acknowledgement by tag covers an alarm's trips up to the newest that has arrived. Acknowledging a flood covers them only up to the newest within the flood's span at that moment, and only in the areas that the caller covers. It passes over an alarm that's cleared, acknowledged or shelved, or that has gone active again since the flood's end. An alarm that joins the flood later is announced as usual, and takes another request.

## Nuisance alarms

One instrument that chatters, by going active and clearing over and over, can be the first-out of every flood. A supervisor can find it among the frequent alarms, and give it a nuisance period until it's repaired. Its activations whose timestamps are in that period are set aside: they don't count towards making a flood or become its first-out, but they're still announced, and are still in a flood's `alarm_count`.

A summary's `nuisance_count` is how many of its alarms had all their activations in it set aside, and a first-out `is_nuisance` while one of that alarm's periods covers its time. No period changes a first-out that's latched already.

## What's proved, and what's tested

`stet prove` checks the proofs, and `stet test --scripts` runs the tests. Most of the scripts need `psql`.

A proof can't see what a SQL statement reads or writes. So each rule under "Proved" holds of the alarms, events and activations that the code is given. **Finding the right ones, handing each to the proved code, and storing its answer are only tested,** except where a rule says more.

### Proved

Alarms
- An event or an operator's action moves an alarm only as the table of transitions says. An action by tag is refused just when the table has no row for it.
- An alarm with a setpoint clears only when its latest value is outside the deadband, on the safe side.
- Each change of state that's saved is one that the table has. It clears an alarm only with such a value, and brings a cleared one back only with a newer trip. That's proved of the function that saves states, so a statement that went round it would meet only the database's checks.
- A trip leaves an alarm cleared only if a later event has said that it's normal. A return to normal that's later than the alarm's other events clears it, unless it's shelved.
- Whatever limits an alarm has had, its state hears each event that's a trip in its history, and no return to normal that isn't one there. That the stored state and history then agree is only tested. After a change of limit, a late return to normal may reach just the history, and leave the alarm active.

Acknowledgements
- An acknowledgement by tag covers the alarm's trips up to the newest, and no time after that.
- A batch ends an acknowledgement if it brings a later activation, and otherwise only by clearing the alarm.
- An alarm qualifies to be acknowledged with a flood just when it's unacknowledged, and its newest activation is within that flood. That the request acknowledges all of the caller's alarms that qualify, and no others, is only tested.
- Acknowledging an alarm that qualifies never hides an activation after the flood's end. That relies on the newest trip that it covers being within the flood, which is checked on every call.
- That request saves nothing to an alarm but an acknowledgement. Its reply lists each alarm that it saved, with one tag for each save. Their order, and that none is listed twice, are only tested.

Floods
- New floods are made of all the crowded windows, with those that overlap joined, and of no other time. So too few alarms never make a flood, however they chatter.
- Fitting new floods among the latched ones loses no time, adds none, and puts none in two floods. A latched flood is never dropped or shrunk, and a new one that overlaps none stays separate. Those last two rely on the database's checks, below.
- The time that's read for a new activation takes in every window that it's in, apart from those that have its alarm's previous activation, or end by the time up to which a flood covers them. Finding that activation and that flood, reading the time in pages, joining the results, and choosing which unlatched floods to replace, are only tested.
- The first-out is never an activation that's set aside. Of the rest it's the earliest, then the highest priority, then the first tag name, whatever their order.
- The first-out is chosen only after the plant's lock has been taken in the same transaction. That every write holds that lock too, so that no batch is half done then, is only tested.
- A plant's writes wait in a line, and events and periods change floods only during their turn in one. Each copy of the server reports how far it has got with its lines, and a latch goes by the slowest copy among the reports that it read. That those reports are true, and so that the latch waits its time and counts every write that was received within it, is only tested.

Nuisance periods and frequent alarms
- Leaving activations out never makes a window crowded. Which ones are set aside, and that floods leave them out, is only tested.
- The check of a `from` and an `until` passes just when `until` is later, by 30 days at most. That each route uses it is only tested.

Summaries
- The floods are worked out again after a batch that changes any activations, and after a period is made, changed or deleted. Those, a latch and defining an alarm each ask for the cached summaries to be ended. The cache itself is only tested.
- A summary has the span and the counts that its query found. **The counting itself is only tested.** It's left in SQL, since counting in the program took about twice as long, and ran out of memory on a flood of 1.5 million activations.
- A summary withholds its first-out from just those who don't cover that alarm's area. It then shows them nothing of that alarm beyond the flood's span and counts, which do include it. Looking up their areas, and which floods they see, is only tested.

### Checked by the database, whichever program writes

- An alarm moves only as the table says, and a cleared one returns only with a newer trip.
- An acknowledged alarm becomes unacknowledged only if its row says that it went active after the trips that were acknowledged, and can't stay acknowledged then. The row isn't compared with the history.
- An alarm clears only with a value past its deadband, if it has a setpoint, and a return to normal that's later than its last trip.
- A waiting flood is latched only with the right one of all the stored activations at its start, and never with one that's set aside then. So a latch that was given the wrong ones is refused.
- A latched first-out is never changed or deleted, a latched flood never shrinks, and a plant's floods never overlap.
- An alarm's nuisance periods never overlap, and none is empty or over 30 days long.

### Only tested

A plain model checks which events are activations, which are set aside, the floods' counts, and loading and saving. The server and the model go through the same random shifts. After every step, they have to show a supervisor and an operator the same states, values, spans, counts and first-outs. A shift has high and low alarms and some with no setpoint, operators' actions, alarms that are defined again, and events that are late, tied, repeated or a microsecond apart. In some shifts, periods are made, changed and deleted too, and the lists of periods and frequent alarms are compared. That also shows that no period changes an alarm's state. In some, floods are acknowledged, and the replies are compared.

Other tests check these rules:
- Acknowledging a flood changes just the alarms that it lists, and no summary, over random events. A refusal changes nothing, a crash leaves all of its alarms acknowledged or none, and any body but an empty one or an empty object is refused.
- The trip after a pulse counts, in every history of three instants, with its events in random orders.
- An acknowledgement lasts just until its alarm clears, or the history shows a later activation, over random events and limits. One from before an upgrade covers its alarm's newest trip.
- No alarm is cleared while its history has it active, over random limits and late events. A definition changes just the fields that it has.
- A rejected event changes nothing, over batches with events that are spoiled at random.
- Sending a batch again never changes when alarms went active, even after their limits have changed.
- An operator's replies don't depend on other areas. One small scene is run with and without hidden alarms, a hidden period and a hidden flood, and their replies from every route have to match, though it only gets refusals from the frequent alarms. Larger scenes compare their lists, including that one, and their searches, pages, refusals and shared floods before and after hidden changes. How long a reply takes isn't compared.
- Searches find the right alarms, cached summaries end when they change, and plants and roles are kept apart.
- The rules hold when callers act at once, when the server crashes and when replies are lost.
- A latch counts each kind of write behind a long line, on either of two copies, and the line holds up no read or other plant. A plant's writes take turns even when they reach different copies. Those tests include slow senders, and copies that die, freeze or stop.

The scripts in test/ run the built server at full size:
- Two copies take the largest batches, and a new plant takes a batch for 10,000 alarms.
- Single events cost no more than three times as much late in a flood as at its start. slow/hour_of_flood.py checks that an hour in, and is run by hand.
- A quiet area's floods are listed within half a second, beside 2 million activations.
- A flood of 10,000 alarms is acknowledged within 10 seconds.
- Late batches, a latch, summaries and a flood's acknowledgement work on a history of 800,000 activations.
- Periods work over 30 days of an alarm that chatters every 30 seconds, on two copies of the server, including one that uncovers 21,600 floods.

## Upgrading

If the database doesn't have the migration `create_server_copy` yet, stop the older copies first. They'd latch without waiting for the writes in line. Those from before `check_first_out_is_not_set_aside` would also ignore nuisance periods, and those from before `add_acknowledged_to` would leave new trips acknowledged. The database refuses some of their writes, and they can't start again after the upgrade. The first start indexes every activation before it serves.

An upgrade doesn't repair the states that an older build stored, replace its counted ids, or check its saved searches again. Its history is worked out again only beside an event that arrives now. An alarm that it had acknowledged is covered up to its newest trip at the upgrade.

## Timings

**History is kept for ever,** with a row for each event apart from values inside the deadband, and some things slow down as it grows.

- An event that's on time takes a few milliseconds, however long its flood has lasted. It reads back only to its alarm's last activation, or to the start of the flood's last crowded window if that's later. That's long only for a rare alarm among a few that chatter, which takes about 0.1 seconds more for each 100,000 of their activations in the window.
- A late batch keeps its plant's other writes waiting for about 4 seconds for each million activations that it spans, and has to be split if that would pass 30 seconds.
- A latch counts every write that any copy had received in full before it was due, and goes on to accept. It comes up to a second after it's due, or after the last of those writes has ended. To track that, each copy writes a row four times a second.
- Each new activation ends the cached summaries, which take about a second to rebuild for each million activations in the floods listed, once for each set of areas. Finding an operator's floods reads only their own areas' activations, back to about the oldest one listed.
- Acknowledging a flood of 10,000 alarms takes about 2 seconds. It takes about half a second more for each million activations in the plant since the flood began, so an old flood is slower. The plant's other writes wait meanwhile.
- Changing a period over 30 days of an alarm that chatters every 30 seconds takes under a second. It takes longer where a late batch would, and a second more for each 5,000 floods that it uncovers or undoes. If that would pass 30 seconds, move `until` in several steps.
- Floods that a period uncovers are latched at about 400 a second, the newest first. Undoing tens of thousands that were already due can hold up the plant's next latch for a minute or so.
- The frequent alarms aren't cached, and a page takes about a second for each million activations in its time.

## Limits

### Events and alarms

- **A very old reading can fail its batch** with a 500, once a plant has had about 2 million changes of limit.
- **A field clock that's fast can hide a trip for up to a minute.** After a return to normal that's stamped ahead of the true time, a trip with an earlier timestamp goes into the history, but leaves the alarm cleared.
- **A trip with a bad value or an unknown field is rejected.** It raises no alarm, and only the field system's reply says so.
- **Shelving never ends by itself.** An alarm stays shelved until someone unshelves it, however often it clears and trips.
- **A lowered limit waits for the next reading.** An alarm whose last value is past its new setpoint stays cleared until then.

### Nuisance periods

- **An alarm that's set aside is passed over even if it really was the cause.**
- **A stray alarm that nobody has marked can still be the first-out.**

### Latching under load

A plant's writes wait in a line on the copy that received them, and use one of its database connections between them. So they don't hold up reads or other plants, within these limits:
- **A copy that dies or freezes holds up every plant's latches for about 20 seconds,** and is then taken for dead. One that's stopped by SIGTERM doesn't. If it comes back, the writes that it had received get a 503, as do those of its first second.
- **A request isn't received until the server has read it.** A quarter of a second is allowed for that, so one that's sent just in time to a machine with no CPU or memory to spare can still miss the latch.
- **A write that's received after the latch is due may count too.** That can happen in the first second, while the latch waits for another copy, or when more than four of the plant's floods are due at once.
- A write gets a 503 once it has waited in line for 30 seconds. It has another 30 once its turn comes.
- A copy holds some thousands of waiting writes, by its limits on memory and open files. Any more, of any plant, wait to be received.
- Fourteen plants that are all busy at once take all of a copy's connections for transactions, so reads wait. `SQL_POOL` raises that.
