// A plant with an alarm that chatters, for the tests of frequent alarms and nuisance periods.
import json
import server/scenarios { TestClient }
import ./scene { Reading, Site, event, listed, origin }

// Three alarms in 60 seconds are a flood. N is high, in area 2. A, B and C are medium, in area 1,
// which is all that the operator covers. None has a setpoint.
pub fn nuisance_site() -> Site {
  site = scene.add_site(rule: `{"flood_alarms":3,"flood_seconds":60}`)
  site.define_plain("A B C")
  define_n(site, area: 2)
  Site { ..site, operator: scene.enrol(site.id, "Olu", :operator, [1]).client }
}

pub fn define_n(site: Site, area: Int) {
  definition = json.object().put("area", area).put("priority", "high").finish()
  expect site.supervisor.put("{site.path}/alarms/N", definition).status() == 200
}

pub fn upset() -> List<Reading> {
  [
    event("N", "active", -30s),
    event("N", "clear", -25s),
    event("N", "active", 10s),
    event("A", "active", 0s),
    event("B", "active", 1s),
    event("C", "active", 2s),
  ]
}

// Each is a tag, its activations and its first-outs.
pub fn frequent(site: Site, client: TestClient, from: Duration, until: Duration) -> List<Text> {
  path = "{site.path}/frequent-alarms?from={origin + from}&until={origin + until}"
  listed(client, path, "tag activations first_outs")
}
