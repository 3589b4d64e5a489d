// What an operator is sent mustn't depend on the areas that they don't cover.
import json
import keys
import server/scenarios { Reply }
import server/two_worlds
import ./scene { Site, add_site, reading, trips, wait_for_latch, with_server }

with scenarios
with Keys, keys.KeyChecks = scene.fake_keys()

// Gives each alarm a period that begins at this time, and lasts a second.
fn mark(site: Site, tags: Str, after_origin: Duration) {
  for tag in tags.words() { _ = site.make_period(tag, after_origin, after_origin + 1s) }
}

// This finds each route by itself. It tries every word of the scene in every input, so the scene
// has to be small. It gets only refusals from the frequent alarms, which the tests below compare.
test "an operator can't tell that another area has alarms or periods, or has had a flood" {
  set_time_limit(10m)
  two_worlds.run(with_server, worlds => {
    site = add_site(rule: `{"flood_alarms":2,"latch_seconds":3600}`)
    _ = worlds.secretly(owner: site.supervisor, outsiders: [site.operator], () => {
      site.define_all("A C", area: 2)
      site.send(trips("A C", 0s))
      mark(site, "A", 1m)
      site.floods()
    })

    site.define_all("B D")
    site.send(trips("B D", 1m))
    flood = site.operator.get("{site.path}/floods").int_at("items.0.id")
    _ = site.operator.post("{site.path}/floods/{flood}/acknowledge", `{}`)
  })
}

// ## Before and after a change to what's hidden

const queries: List<Text> = [
  "true",
  "area 2",
  "unacknowledged, priority critical",
  "not area in (1, 3)",
  `value > 200 or tag starts_with "B"`,
]

fn save_searches(site: Site) -> List<Int> {
  queries.map(query => {
    body = json.object().put("name", query).put("query", query).finish()
    site.supervisor.post("{site.path}/searches", body).int_at("id")
  })
}

fn told(reply: Reply) -> Text { "{reply.status()} {reply.body}" }

// Has the operator page through every list, and ask for alarms that they don't cover in every way.
fn operators_view(site: Site, search_ids: [Int]) -> List<Text> {
  var replies = List<Text>(), lists: List<Text> = ["alarms?", "floods?", "nuisance-periods?"]
  lists.push("frequent-alarms?from={scene.origin - 1h}&until={scene.origin + 1h}&")
  for id in search_ids { lists.push("searches/{id}/alarms?") }
  for list in lists {
    for limit in [1, 2, 100] {
      var after = ""
      for _ in 0..10 {
        page = site.operator.get("{site.path}/{list}limit={limit}&after={after}")
        expect page.status() == 200
        replies.push(told(page))
        if not page.body.contains(`"next"`) { break }
        after = page.text_at("next")
      }
    }
  }

  for tag in ["B", "D", "Z"] {
    replies.push(told(site.operator.get("{site.path}/alarms/{tag}")))
    for action in ["acknowledge", "shelve", "unshelve"] {
      replies.push(told(site.act(tag, action)))
    }
  }

  replies
}

test "an operator's lists, searches, pages and refusals are the same whatever other areas hold" {
  with_server(() => {
    site = add_site()
    searches = save_searches(site)
    site.define_all("C E G")
    site.define_all("H J L", area: 3)
    site.send(trips("C E G", 0s) + trips("H J L", 2m))
    mark(site, "C E J", 5m)
    wait_for_latch()
    before = operators_view(site, searches)

    // These alarms and floods sort before, among and after the operator's own.
    for tag in "A B D F I K X Y Z".words() { site.define(tag, area: 2, priority: :critical) }
    site.send(trips("A B D", -1m) + trips("F I K", 1m) + trips("X Y Z", 3m))
    site.send([reading("B", 4m, 500)])
    for after_origin in [4m, 5m, 6m] { mark(site, "B D Z", after_origin) }
    expect site.supervisor.post("{site.path}/alarms/D/shelve", "").status() == 200

    // Another plant has a flood with the operator's own tags, areas and times.
    other = add_site("South")
    other.define_all("B C E G")
    other.send(trips("B C E G", 1s))
    mark(other, "C G", 0s)
    wait_for_latch()

    expect site.floods().int_at("items.size") == 5
    expect operators_view(site, searches) == before
    expect told(site.operator.get(site.flood_path(0)))
      == told(site.operator.get("{site.path}/floods/0"))
  })
}

test "a shared flood tells an operator only its span and its counts" {
  with_server(() => {
    site = add_site()
    searches = save_searches(site)
    site.define_all("B D", area: 2)
    site.define_all("C E")
    site.send(trips("B", 0s) + trips("C D E", 1s))
    wait_for_latch()
    before = operators_view(site, searches)
    summary = site.operator.get(site.flood_path(0))
    expect summary.int_at("alarm_count") == 4 and summary.json_at("first_out") == "null"

    // This covers the first-out, and one of its two activations, so no count changes.
    mark(site, "B", 0s)
    site.define("B", area: 4, priority: :critical)
    site.send([reading("B", 2s, 50), reading("B", 3s, 500), reading("D", 3s, 50)])
    expect site.supervisor.post("{site.path}/alarms/B/acknowledge", "").status() == 200

    expect operators_view(site, searches) == before
    expect site.operator.get(site.flood_path(0)).body == summary.body
  })
}

test "a cached list of floods doesn't outlast an operator's areas" {
  with_server(() => {
    site = add_site()
    ann = scene.enrol(site.id, "Ann", :operator, [2])
    site.define_all("A B C", area: 2)
    site.send(trips("A B C", 0s))
    expect ann.client.get("{site.path}/floods").int_at("items.size") == 1

    _ = scene.admin().put("/admin/members/{ann.id}/duty", `{"role":"operator","areas":[]}`)
    expect ann.client.get("{site.path}/floods").int_at("items.size") == 0
  })
}
