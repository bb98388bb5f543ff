// Registering adopters, and signing in.
import server/scenarios { anonymous, as_user, count_writes_containing, kill, start, start_command }
import ../main
import ../scenes { id_of, new_adopter, refusal, staff, vet, with_server }

with scenarios

test "only staff register an adopter" {
  with_server(() => {
    body = `{"name":"Ann"}`
    forger = anonymous().with_header("authorization", "Bearer [REDACTED]")
    expect anonymous().post("/adopters", body).status() == 401
    expect forger.post("/adopters", body).status() == 401
    expect refusal(vet().post("/adopters", body)) == "403 wrong_role"
    expect staff().post("/adopters", `{"name":" "}`).status() == 400
    expect staff().post("/adopters", body).text_at("name") == "Ann"

    kill()
    start([])
    expect staff().get("/adopters").int_at("adopters.size") == 1
  })
}

test "an adopter signs in by their token, which isn't stored" {
  with_server(() => {
    registered = staff().post("/adopters", `{"name":"Ann"}`)
    ann = as_user("ann").with_login(registered)
    expect ann.get("/me").text_at("name") == "Ann"
    expect refusal(ann.get("/adopters")) == "403 wrong_role"
    expect count_writes_containing(registered.text_at("id")) > 0
    expect count_writes_containing(registered.text_at("token")) == 0
  })
}

test "a new token takes the place of a lost one" {
  with_server(() => {
    lost = new_adopter("ann")
    id = id_of(lost)
    ann = as_user("ann").with_login(staff().post("/adopters/{id}/token", ""))
    expect id_of(ann) == id
    expect lost.get("/me").status() == 401
    expect staff().post("/adopters/nobody/token", "").status() == 404
  })
}

test "the server won't start if one token is both staff's and a veterinarian's" {
  settings = ["STAFF_TOKENS=sam:one-token-for-two-roles", "VET_TOKENS=val:one-token-for-two-roles"]
  scenarios.run(main.main, autostart: false, settings: settings, () => {
    expect start_command("").wait_for_exit(10s) == 2
  })
}

test "one name in both settings is two callers" {
  settings = ["STAFF_TOKENS=sam:[REDACTED]", "VET_TOKENS=sam:[REDACTED]"]
  scenarios.run(main.main, settings: settings, () => {
    at_desk = anonymous().with_header("authorization", "Bearer [REDACTED]")
    as_vet = anonymous().with_header("authorization", "Bearer [REDACTED]")
    shelter = `{"hold_days":1,"time_zone":"UTC","closed_weekdays":[]}`
    expect at_desk.put("/shelter", shelter).status() == 200
    rex = at_desk.post("/animals", `{"description":"a dog"}`).text_at("id")
    holds = [at_desk, as_vet].map(sam => sam.post("/animals/{rex}/medical-holds", `{"reason":"x"}`))
    expect holds.map(hold => hold.text_at("placed_by")) == ["staff:sam", "veterinarian:sam"]
  })
}

test "adopters are listed in pages of 50, in the order that they were registered" {
  with_server(() => {
    for number in 0..51 { _ = new_adopter("adopter-{number}") }

    first = staff().get("/adopters")
    expect first.int_at("adopters.size") == 50
    for at in 0..50 { expect first.text_at("adopters.{at}.name") == "adopter-{at}" }

    last = staff().get("/adopters?from={first.text_at("next")}")
    expect last.int_at("adopters.size") == 1 and last.text_at("adopters.0.name") == "adopter-50"
    expect last.json_at("next") == "null"
    for limit in [0, 201] {
      expect staff().get("/adopters?limit={limit}").status() == 400
    }
  })
}
