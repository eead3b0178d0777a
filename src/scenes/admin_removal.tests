// Removing an admin: when it's refused, what it ends, and how it stands up to races and faults.
import json
import tasks
import server/scenarios {
  Reply, TestClient, anonymous, as_user, kill, power_loss, set_disk_fault, start, wait,
}
import /src/main { with_server }
import ./helpers {
  add_admin, admin, admin_names, create_key, find, holder_of, log_in, page_count, upload,
}

with scenarios

fn id_of(name: Str, by: TestClient) -> Text {
  at = admin_names(by).find(name) else panic("there's no such admin")
  by.get("/admins").text_at("admins.{at}.id")
}

fn remove(by: TestClient, id: Str, password: Str = "a long password") -> Reply {
  by.post("/admins/{id}/remove", json.object().put("password", password).finish())
}

// Two admins who are logged in, with the replies that made their live keys.
data Handover {
  ann: TestClient,
  ann_id: Text,
  anns_keys: List<Reply>,
  bob: TestClient,
  bobs_key: Reply,
}

// ann makes three keys, revokes the second and uploads a page. Then bob is added, and makes a key.
fn begin_handover() -> Handover {
  ann = admin()
  (first, second, third) = (create_key(ann), create_key(ann), create_key(ann))
  expect ann.delete("/keys/{second.text_at("id")}").status() == 204
  expect upload(holder_of(first), [("/p", "<p>alpha</p>")]).status() == 200

  bob = add_admin("bob")
  Handover {
    ann,
    ann_id: id_of("ann", bob),
    anns_keys: [first, third],
    bob,
    bobs_key: create_key(bob),
  }
}

fn Handover.expect_ann_is_in(self) {
  expect admin_names(@ann) == ["ann", "bob"] and @bob.get("/keys").int_at("keys.size") == 3
  for key in @anns_keys {
    expect upload(holder_of(key), [("/p", "<p>alpha</p>")]).status() == 200
  }
}

fn Handover.expect_ann_is_out(self) {
  change = `{"password":"a long password","new_password":"a better password"}`
  expect @ann.get("/admins").status() == 401 and @ann.post("/password", change).status() == 401
  expect create_key(@ann).status() == 401 and remove(@ann, id_of("bob", @bob)).status() == 401
  expect @ann.delete("/keys/{@bobs_key.text_at("id")}").status() == 401

  (login, strangers) = (log_in("a long password"), log_in("a long password", "zoe"))
  expect login.status() == 401 and login.body == strangers.body
  for key in @anns_keys { expect upload(holder_of(key), []).status() == 401 }

  expect admin_names(@bob) == ["bob"] and @bob.get("/keys").int_at("keys.size") == 1
}

test "a removal that's refused removes and revokes nothing" {
  with_server(() => {
    team = begin_handover()
    bob_id = id_of("bob", team.bob)
    for id in [copy team.ann_id, "nobody", copy bob_id] {
      expect remove(team.bob, id, "a wrong guess").status() == 403
    }

    expect remove(team.bob, "nobody").status() == 404
    expect remove(team.bob, bob_id).status() == 409
    expect team.bob.post("/admins/{team.ann_id}/remove", `{}`).status() == 400
    for client in [anonymous(), holder_of(team.bobs_key)] {
      expect remove(client, team.ann_id).status() == 401
    }

    team.expect_ann_is_in()
  })
}

test "a removal ends the admin's password, tokens and keys, and leaves the rest as it is" {
  with_server(() => {
    team = begin_handover()
    served = anonymous().get("/build").body
    removal = remove(team.bob, team.ann_id)
    expect removal.status() == 200
    expect removal.json_at("revoked_keys")
      == json.encode(team.anns_keys.map(it => it.text_at("id")))

    team.expect_ann_is_out()
    expect anonymous().get("/build").body == served and find("alpha") == ["/p#"]
    expect upload(holder_of(team.bobs_key), []).status() == 200
    expect remove(team.bob, team.ann_id).status() == 404
  })
}

test "an admin may remove a newer one, who has no keys" {
  with_server(() => {
    ann = admin()
    bob_id = id_of("bob", add_admin("bob"))
    expect remove(ann, bob_id).body == `{"revoked_keys":[]}` and admin_names(ann) == ["ann"]
  })
}

test "starting the server with a removed admin's name doesn't bring them back" {
  with_server(() => {
    team = begin_handover()
    expect remove(team.bob, team.ann_id).status() == 200
    for name in ["ann", "ANN"] {
      kill()
      start(["ADMIN_NAME={name}"])
      team.expect_ann_is_out()
    }
  })
}

test "of two admins who remove each other at once, one remains, with their keys" {
  with_server(() => {
    team = begin_handover()
    bob_id = id_of("bob", team.bob)
    set_disk_fault(:slow(20ms))
    (by_ann, by_bob) = simulate(
      only: [],
      () => tasks.all(() => remove(team.ann, bob_id), () => remove(team.bob, team.ann_id)),
    )

    // The loser gets 403 if they're gone by the time that their password is checked.
    expect [by_ann.status(), by_bob.status()].sorted()[..] is [200, 401 | 403]
    power_loss()
    start([])
    if by_bob.status() == 200 { return team.expect_ann_is_out() }
    expect admin_names(team.ann) == ["ann"] and team.ann.get("/keys").int_at("keys.size") == 2
    expect team.bob.get("/admins").status() == 401
  })
}

test "a token or a key that an admin gets while they're being removed ends with them" {
  with_server(() => {
    team = begin_handover()
    change = `{"password":"a long password","new_password":"a better password"}`
    path = each("/login", "/password", "/keys")
    set_disk_fault(:slow(20ms))
    (got, removal) = simulate(
      only: [],
      () => tasks.all(
        () => match path {
          "/login" => log_in("a long password")
          "/password" => team.ann.post(path, change)
          else => create_key(team.ann)
        },
        () => remove(team.bob, team.ann_id),
      ),
    )

    expect removal.status() == 200 and log_in("a better password").status() == 401
    team.expect_ann_is_out()
    match got.status() {
      200 => expect as_user("ann").with_login(got).get("/admins").status() == 401
      201 => {
        expect removal.text_at("revoked_keys.2") == got.text_at("id")
        expect upload(holder_of(got), []).status() == 401
      }
      // They were gone by the time that their password was checked, or their key was added.
      403 => expect got.text_at("error") is "bad_password" | "not_a_member"
      else => expect got.status() == 401
    }
  })
}

test "a request that's under way when its admin is removed changes nothing" {
  with_server(() => {
    team = begin_handover()
    bob_id = id_of("bob", team.bob)
    (uploaded, key, removal, _) = tasks.all(
      () => upload(holder_of(team.anns_keys[0]).with_slow_body(10s), []),
      () => create_key(team.ann.with_slow_body(10s)),
      () => remove(team.ann.with_slow_body(10s), bob_id),
      () => {
        wait(5s)
        expect remove(team.bob, team.ann_id).status() == 200
      },
    )

    expect uploaded.status() == 401 and uploaded.text_at("error") == "key_ended"

    // The server library gives 503 if a session ends while its request's body is arriving.
    expect key.status() == 503 and removal.status() == 503
    power_loss()
    start([])
    team.expect_ann_is_out()
    expect find("alpha") == ["/p#"]
  })
}

test "once a removal is acknowledged, an upload that raced it doesn't change what's served" {
  with_server(() => {
    team = begin_handover()
    set_disk_fault(:slow(20ms))
    (uploaded, served) = simulate(
      only: [],
      () => tasks.all(
        () => upload(holder_of(team.anns_keys[0]), []),
        () => {
          expect remove(team.bob, team.ann_id).status() == 200
          page_count()
        },
      ),
    )

    expect (uploaded.status(), served) is (200, 0) | (401, 1) and page_count() == served
    power_loss()
    start([])
    expect page_count() == served
  })
}

test "whatever fails, a removal takes effect whole or not at all, and lasts once it's acknowledged" {
  with_server(() => {
    team = begin_handover()
    reply = simulate(() => remove(team.bob, team.ann_id))
    power_loss()
    start([])
    if reply.end is not :status(200) and admin_names(team.bob).has("ann") {
      team.expect_ann_is_in()
    } else {
      team.expect_ann_is_out()
    }
  })
}

test "a removal that the disk can't take is refused whole, and can be sent again" {
  with_server(() => {
    team = begin_handover()
    set_disk_fault(:full)
    expect remove(team.bob, team.ann_id).status() == 507
    set_disk_fault(:ok)
    wait(1m)
    team.expect_ann_is_in()
    expect remove(team.bob, team.ann_id).status() == 200
    team.expect_ann_is_out()
  })
}
