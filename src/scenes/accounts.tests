// Admins' sessions, passwords and keys.
import json
import server/scenarios { anonymous, as_user, start }
import /src/main { with_server }
import ./helpers { add_admin, admin, admin_names, create_key, holder_of, log_in }

with scenarios

test "an admin creates, lists and revokes a key, whose text is shown only once" {
  with_server(() => {
    ann = admin()
    key = create_key(ann)
    expect key.status() == 201

    listed = ann.get("/keys")
    expect listed.text_at("keys.0.label") == "CI" and not listed.contains(key.text_at("key"))

    expect ann.delete("/keys/{key.text_at("id")}").status() == 204
    expect ann.delete("/keys/{key.text_at("id")}").status() == 404
    expect ann.get("/keys").int_at("keys.size") == 0
  })
}

test "a site has at most 100 live keys" {
  with_server(() => {
    ann = admin()
    keys = List.filled_by(100, _ => create_key(ann))
    expect keys.all(key => key.status() == 201)

    refused = create_key(ann)
    expect refused.status() == 409 and refused.text_at("error") == "too_many_keys"

    expect ann.delete("/keys/{keys[0].text_at("id")}").status() == 204
    expect create_key(ann).status() == 201
  })
}

test "neither a stranger nor a key can use an admin's routes, and a new key needs the password" {
  with_server(() => {
    ann = admin()
    key = create_key(ann)
    change = `{"password":"a long password","new_password":"a better password"}`
    for client in [anonymous(), holder_of(key)] {
      expect create_key(client).status() == 401
      expect client.get("/keys").status() == 401
      expect client.get("/admins").status() == 401
      expect client.post("/logout", "").status() == 401
      expect client.post("/password", change).status() == 401
      expect client.delete("/keys/{key.text_at("id")}").status() == 401
    }

    expect ann.post("/keys", `{"label":"CI","password":"a wrong guess"}`).status() == 403
    expect ann.get("/keys").int_at("keys.size") == 1
  })
}

test "logging out ends a session, and a new password ends them all but keeps the keys" {
  with_server(() => {
    (first, second, third) = (admin(), admin(), admin())
    _ = create_key(first)
    expect first.post("/logout", "").status() == 204
    expect first.get("/keys").status() == 401

    change = `{"password":"a long password","new_password":"a better password"}`
    expect second.post("/password", change).status() == 200
    expect third.get("/keys").status() == 401
    expect log_in("a long password").status() == 401
    expect as_user("ann").with_login(log_in("a better password")).get("/keys").int_at("keys.size")
      == 1
  })
}

test "a new ADMIN_PASSWORD doesn't change an existing admin's" {
  with_server(() => {
    start(["ADMIN_PASSWORD=another long password"])
    expect log_in("another long password").status() == 401
    expect log_in("a long password").status() == 200
  })
}

test "admins are listed by name, each with the id that their keys have as creator" {
  with_server(() => {
    key = create_key(admin())
    bob = add_admin("bob")
    expect admin_names(bob) == ["ann", "bob"]
    expect bob.get("/admins").json_at("admins.0")
      == json.object().put("id", key.text_at("creator")).put("name", "ann").finish()

    for name in ["Cy", "abe"] { _ = add_admin(name) }
    expect admin_names(bob) == ["abe", "ann", "bob", "Cy"]
  })
}
