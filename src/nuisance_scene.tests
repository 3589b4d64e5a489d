// A plant with an alarm that chatters, for the tests of frequent alarms and nuisance periods.
import server/scenarios { TestClient }
import ./scene { Reading, Site, event, listed, origin }

// Three alarms in 60 seconds are a flood. N is high, in area 2. A, B and C are medium, in area 1,
// which is all that the operator covers. None has a setpoint.
pub fn nuisance_site() -> Site {
  site = scene.add_site(rule: `{"flood_alarms":3,"flood_seconds":60}`)
  site.define_plain("A B C")
  site.define("N", area: 2, priority: :high, setpoint: none)
  Site { ..site, operator: scene.enrol(site.id, "Olu", :operator, [1]).client }
}

pub fn upset() -> List<Reading> {
  [
    event("N", "active", -30s),
    event("N", "clear", -25s),
    event("N", "active", 10s),
    event("A", "active", 0s),
    event("B", "active", 1s),
    event("C", "active", 2s),
  ]
}

// Each is a tag, its activations and its first-outs.
pub fn frequent(site: Site, client: TestClient, from: Duration, until: Duration) -> List<Text> {
  path = "{site.path}/frequent-alarms?from={origin + from}&until={origin + until}"
  listed(client, path, "tag activations first_outs")
}
