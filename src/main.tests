// These tests run the real server on a simulated network, disk and clock.
import server/scenarios { anonymous, kill, start, stored_rows }
import ./scenes { refusal, staff, vet }

with scenarios

fn with_server(scene: fn()) {
  scenarios.run(main, settings: scenes.server_settings(), scene)
}

// ## Signing in

test "only staff register an adopter" {
  with_server(() => {
    body = `{"name":"Ann"}`
    forger = anonymous().with_header("authorization", "Bearer [REDACTED]")
    expect anonymous().post("/adopters", body).status() == 401
    expect forger.post("/adopters", body).status() == 401
    expect refusal(vet().post("/adopters", body)) == "403 wrong_role"
    expect staff().post("/adopters", `{"name":" "}`).status() == 400
    expect staff().post("/adopters", body).text_at("name") == "Ann"

    kill()
    start([])
    expect stored_rows("adopters").size == 1
  })
}
