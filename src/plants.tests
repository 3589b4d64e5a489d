import keys
import server/scenarios { anonymous }
import ./scene { admin, with_server }

with scenarios
with Keys, keys.KeyChecks = scene.fake_keys()

test "only the admin adds a plant, and each has its own name" {
  with_server(() => {
    expect anonymous().post("/plants", `{"name":"North"}`).status() == 401
    expect admin().post("/plants", `{"name":"North"}`).text_at("name") == "North"
    expect admin().post("/plants", `{"name":"North"}`).status() == 409
    expect admin().post("/plants", `{"name":""}`).status() == 400
  })
}
