import keys
import server/scenarios { Reply }
import server/test_db
import ./scene { Site, add_site, tags_in, trips, with_server }

with scenarios
with Keys, keys.KeyChecks = scene.fake_keys()

fn post_search(site: Site, name: Str, query: Str) -> Reply {
  body = json.object().put("name", name).put("query", query).finish()
  site.supervisor.post("{site.path}/searches", body)
}

// Saves a search, and returns the path that runs it.
fn saved(site: Site, query: Str) -> Text {
  "{site.path}/searches/{post_search(site, query, query).int_at("id")}/alarms"
}

test "a saved search finds the alarms as they are when it's run" {
  with_server(() => {
    site = add_site()
    for tag in ["A", "B", "Quiet"] { site.define(tag, 3, :high) }
    site.define("Minor", 3, :low)
    site.define("Elsewhere", 1, :high)
    path = saved(site, "priority high, area 3, unacknowledged")
    expect tags_in(site.operator.get(path)).is_empty()

    site.send(trips("A B Minor Elsewhere", 0s))
    first = site.operator.get("{path}?limit=1")
    expect tags_in(first) == ["A"]
    expect tags_in(site.operator.get("{path}?after={first.text_at("next")}")) == ["B"]

    _ = site.act("A", "acknowledge")
    expect tags_in(site.operator.get(path)) == ["B"]
    expect tags_in(site.operator.get(saved(site, `value > 104.5 and tag contains "ELSE"`)))
      == ["Elsewhere"]
  })
}

test "no search takes an operator outside their areas" {
  with_server(() => {
    site = add_site()
    for area in 1..=3 { site.define("A{area}", area) }

    for query in ["true", "cleared", "area = 2 or not area = 2", `tag != "' or true --"`] {
      path = saved(site, query)
      expect tags_in(site.supervisor.get(path)) == ["A1", "A2", "A3"]
      expect tags_in(site.operator.get(path)) == ["A1", "A3"]
    }

    expect tags_in(site.operator.get(saved(site, "area 2"))).is_empty()
  })
}

test "only a supervisor saves or deletes a search, and a bad one isn't saved" {
  with_server(() => {
    site = add_site()
    path = "{site.path}/searches"
    for query in ["priority hihg", "plant_id = 2", `area = "x"`, "member.any()", "(".repeat(2000)] {
      expect post_search(site, "Bad", query).status() == 400
    }

    expect site.operator.post(path, `{"name":"Mine","query":"shelved"}`).status() == 403
    id = post_search(site, "Shelf", "shelved").int_at("id")
    expect post_search(site, "Shelf", "cleared").status() == 409
    expect site.operator.get(path).int_at("items.size") == 1

    expect site.operator.delete("{path}/{id}").status() == 403
    expect site.supervisor.delete("{path}/{id}").status() == 204
    expect site.operator.get("{path}/{id}/alarms").status() == 404
  })
}

test "a search for a direction is saved only if it can find one" {
  with_server(() => {
    site = add_site()
    site.define_plain("P A B")
    site.define("H")
    for query in [
      `direction = "High"`,
      `direction in ("high", "lo")`,
      `direction starts_with "h"`,
    ] {
      expect post_search(site, "Bad", query).status() == 400
    }

    expect tags_in(site.operator.get(saved(site, `direction = "high"`))) == ["H"]
    expect tags_in(site.operator.get(saved(site, "direction = null"))) == ["A", "B", "P"]
    expect tags_in(site.operator.get(saved(site, "direction != null"))) == ["H"]
  })
}

test "a search that was saved before directions were checked still runs" {
  with_server(() => {
    site = add_site()
    site.define("H")
    path = saved(site, "true")
    expect scene.database_accepts("update search set query = {`direction starts_with "h"`}")
    expect tags_in(site.operator.get(path)) == ["H"]
    expect scene.database_accepts("update search set query = {`direction = "High"`}")
    expect tags_in(site.operator.get(path)).is_empty()
  })
}

// The columns come from the database, so one that's added later is tested too.
test "a column that isn't free text is searched only for names that it can hold, by =, != or in" {
  with_server(() => {
    site = add_site()
    site.define("H")
    columns = test_db.rows("""
      select column_name::text, to_jsonb(alarm) ->> column_name::text
      from information_schema.columns, alarm
      where table_name = 'alarm' and data_type = 'text' and column_name not in ('tag', 'description')
      """)
    expect not columns.is_empty()

    for row in columns {
      [some(column), some(name)] = row else panic("H has a value in each")
      for form in ["F = X", "X = F", "F != X", "F in (X)", "area = 1 and (false or F not in (X))"] {
        query = form.replace("F", column)
        expect post_search(site, query, query.replace("X", json.quote(name))).status() == 201
        for wrong in [name.upper_ascii(), name.first_bytes(2), "{name} ", ""] {
          expect post_search(site, "Bad", query.replace("X", json.quote(wrong))).status() == 400
        }
      }

      for comparison in ["<", "<=", ">", ">=", "contains", "starts_with", "like", "not like"] {
        expect post_search(site, "Bad", "{column} {comparison} {json.quote(name)}").status() == 400
      }

      expect post_search(site, "Bad", "{column} = tag").status() == 400
    }
  })
}
