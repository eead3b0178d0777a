// These tests run the real server on a simulated network, disk and clock.
import json
import server/scenarios { Reply, TestClient, anonymous, as_user }

with scenarios

fn with_server(scene: fn()) {
  scenarios.run(main, settings: ["ADMIN_NAME=ann", "ADMIN_PASSWORD=a long password"], scene)
}

fn log_in(password: Str) -> Reply {
  anonymous().post("/login", json.object().put("name", "ann").put("password", password).finish())
}

fn admin() -> TestClient { as_user("ann").with_login(log_in("a long password")) }

fn create_key(by: TestClient) -> Reply {
  by.post("/keys", `{"label":"CI","password":"a long password"}`)
}

fn holder_of(key: Reply) -> TestClient {
  as_user("job").with_header("authorization", "Bearer {key.text_at("key")}")
}

test "a new server has no pages" {
  with_server(() => { expect anonymous().get("/build").int_at("pages") == 0 })
}

test "an admin creates, lists and revokes a key, whose text is shown only once" {
  with_server(() => {
    ann = admin()
    key = create_key(ann)
    expect key.status() == 201

    listed = ann.get("/keys")
    expect listed.text_at("keys.0.label") == "CI" and not listed.contains(key.text_at("key"))

    expect ann.delete("/keys/{key.text_at("id")}").status() == 204
    expect ann.delete("/keys/{key.text_at("id")}").status() == 404
    expect ann.get("/keys").int_at("keys.size") == 0
  })
}

test "neither a stranger nor a key can manage keys, and a session needs the password" {
  with_server(() => {
    ann = admin()
    key = create_key(ann)
    for client in [anonymous(), holder_of(key)] {
      expect create_key(client).status() == 401
      expect client.get("/keys").status() == 401
      expect client.delete("/keys/{key.text_at("id")}").status() == 401
    }

    expect ann.post("/keys", `{"label":"CI","password":"a wrong guess"}`).status() == 403
    expect ann.get("/keys").int_at("keys.size") == 1
  })
}

test "logging out ends a session, and a new password ends them all but keeps the keys" {
  with_server(() => {
    (first, second, third) = (admin(), admin(), admin())
    _ = create_key(first)
    expect first.post("/logout", "").status() == 204
    expect first.get("/keys").status() == 401

    change = `{"password":"a long password","new_password":"a better password"}`
    expect second.post("/password", change).status() == 200
    expect third.get("/keys").status() == 401
    expect log_in("a long password").status() == 401
    expect as_user("ann").with_login(log_in("a better password")).get("/keys").int_at("keys.size")
      == 1
  })
}
