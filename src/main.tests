// These tests run the real server on a simulated network, disk and clock.
import server/scenarios { anonymous, as_user, count_writes_containing, kill, start }
import ./scenes { id_of, new_adopter, refusal, staff, vet }

with scenarios

fn with_server(scene: fn()) {
  scenarios.run(main, settings: scenes.server_settings(), scene)
}

// ## Signing in

test "only staff register an adopter" {
  with_server(() => {
    body = `{"name":"Ann"}`
    forger = anonymous().with_header("authorization", "Bearer [REDACTED]")
    expect anonymous().post("/adopters", body).status() == 401
    expect forger.post("/adopters", body).status() == 401
    expect refusal(vet().post("/adopters", body)) == "403 wrong_role"
    expect staff().post("/adopters", `{"name":" "}`).status() == 400
    expect staff().post("/adopters", body).text_at("name") == "Ann"

    kill()
    start([])
    expect staff().get("/adopters").int_at("adopters.size") == 1
  })
}

test "an adopter signs in by their token, which isn't stored" {
  with_server(() => {
    registered = staff().post("/adopters", `{"name":"Ann"}`)
    ann = as_user("ann").with_login(registered)
    expect ann.get("/me").text_at("name") == "Ann"
    expect refusal(ann.get("/adopters")) == "403 wrong_role"
    expect count_writes_containing(registered.text_at("id")) > 0
    expect count_writes_containing(registered.text_at("token")) == 0
  })
}

test "a new token takes the place of a lost one" {
  with_server(() => {
    lost = new_adopter("ann")
    id = id_of(lost)
    ann = as_user("ann").with_login(staff().post("/adopters/{id}/token", ""))
    expect id_of(ann) == id
    expect lost.get("/me").status() == 401
    expect staff().post("/adopters/nobody/token", "").status() == 404
  })
}
