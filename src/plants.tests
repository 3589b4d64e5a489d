import keys
import server/scenarios { anonymous }
import ./scene { enrol, add_site, admin, with_server, with_token }

with scenarios
with Keys, keys.KeyChecks = scene.fake_keys()

test "only the admin adds a plant, and each has its own name" {
  with_server(() => {
    expect anonymous().post("/admin/plants", `{"name":"North"}`).status() == 401
    expect admin().post("/admin/plants", `{"name":"North"}`).text_at("name") == "North"
    expect admin().post("/admin/plants", `{"name":"North"}`).status() == 409
    expect admin().post("/admin/plants", `{"name":""}`).status() == 400
  })
}

test "a plant is seen only by its own control room" {
  with_server(() => {
    (north, south) = (add_site("North"), add_site("South"))
    expect north.operator.get(north.path).text_at("name") == "North"
    expect north.supervisor.get(north.path).status() == 200
    expect north.field.get(north.path).status() == 403
    expect south.supervisor.get(north.path).status() == 404
    expect admin().get(north.path).status() == 404
    expect admin().get("/admin/plants").int_at("items.size") == 2
  })
}

test "only the admin manages members" {
  with_server(() => {
    site = add_site()
    new = `{"plant_id":1,"name":"Eve","role":"supervisor"}`
    expect site.supervisor.post("/admin/members", new).status() == 403
    expect site.operator.put("/admin/members/2/duty", `{"role":"supervisor"}`).status() == 403
    expect site.operator.post("/admin/members/3/token", "").status() == 403
    expect site.supervisor.delete("/admin/members/2").status() == 403
    expect site.supervisor.get("/admin/members").status() == 403
    expect site.supervisor.get("/admin/plants").status() == 403
    expect site.supervisor.post("/admin/plants", `{"name":"Mine"}`).status() == 403

    expect admin().get("/admin/members").json_at("items.1.areas") == "[1,3]"
    expect admin().post("/admin/members", new.replace("1", "9")).status() == 404
    expect admin().put("/admin/members/3/duty", `{"role":"field","areas":[1]}`).status() == 400
  })
}

test "a new token, a new role and a removal each take effect at once" {
  with_server(() => {
    site = add_site()
    ann = enrol(site.id, "Ann", :operator)
    renewed = with_token("Ann", admin().post("/admin/members/{ann.id}/token", "").text_at("token"))
    expect ann.client.get(site.path).status() == 401 and renewed.get(site.path).status() == 200

    expect admin().put("/admin/members/{ann.id}/duty", `{"role":"field"}`).status() == 204
    expect renewed.get(site.path).status() == 403

    expect admin().delete("/admin/members/{ann.id}").status() == 204
    expect renewed.get(site.path).status() == 401
  })
}

test "a duty that leaves out the areas leaves an operator with none" {
  with_server(() => {
    site = scene.site_with_alarms()
    ann = enrol(site.id, "Ann", :operator, [1])
    site.send(scene.active("A B C", 0s))
    (alarms, floods) = ("{site.path}/alarms", "{site.path}/floods")
    expect ann.client.get(alarms).int_at("items.size") == 5
    expect ann.client.get(floods).int_at("items.size") == 1

    expect admin().put("/admin/members/{ann.id}/duty", `{"role": "operator"}`).status() == 204
    expect ann.client.get(alarms).int_at("items.size") == 0
    expect ann.client.get(floods).int_at("items.size") == 0
    expect ann.client.post("{alarms}/A/acknowledge", "").status() == 404
  })
}
