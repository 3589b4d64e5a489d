// What an operator is sent mustn't depend on the areas that they don't cover.
import keys
import server/scenarios
import server/two_worlds
import ./scene { add_site, trips, with_server }

with scenarios
with Keys, keys.KeyChecks = scene.fake_keys()

// This finds each route by itself. It tries every word of the scene in every input, so the scene
// has to be small.
test "an operator can't tell that another area has alarms, or has had a flood" {
  set_time_limit(10m)
  two_worlds.run(with_server, worlds => {
    site = add_site(rule: `{"flood_alarms":2,"latch_seconds":3600}`)
    _ = worlds.secretly(owner: site.supervisor, outsiders: [site.operator], () => {
      site.define_all("A C", area: 2)
      site.send(trips("A C", 0s))
      site.floods()
    })

    site.define_all("B D")
    site.send(trips("B D", 1m))
  })
}
