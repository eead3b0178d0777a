// These tests run the real server on a simulated network, disk and clock.
import json
import multipart
import tasks
import server/scenarios { Reply, TestClient, anonymous, as_user, power_loss, start, wait }

with scenarios

fn with_server(scene: fn()) {
  scenarios.run(main, settings: ["ADMIN_NAME=ann", "ADMIN_PASSWORD=a long password"], scene)
}

fn log_in(password: Str) -> Reply {
  anonymous().post("/login", json.object().put("name", "ann").put("password", password).finish())
}

fn admin() -> TestClient { as_user("ann").with_login(log_in("a long password")) }

fn create_key(by: TestClient) -> Reply {
  by.post("/keys", `{"label":"CI","password":"a long password"}`)
}

fn holder_of(key: Reply) -> TestClient {
  as_user("job").with_header("authorization", "Bearer {key.text_at("key")}")
}

fn build_job() -> TestClient { holder_of(create_key(admin())) }

// `pages` holds each page's path and HTML.
fn form_of(pages: [(Str, Str)]) -> multipart.EncodedForm {
  multipart.encode(pages.map(((path, html)) => multipart.Part.file(path, "page.html", "", html)))
}

fn upload(by: TestClient, pages: [(Str, Str)]) -> Reply {
  form = form_of(pages)
  by.with_header("content-type", form.content_type).call_with_bytes("PUT", "/pages", form.body)
}

fn page_count() -> Int { anonymous().get("/build").int_at("pages") }

test "a new server has no pages" {
  with_server(() => { expect page_count() == 0 })
}

test "an admin creates, lists and revokes a key, whose text is shown only once" {
  with_server(() => {
    ann = admin()
    key = create_key(ann)
    expect key.status() == 201

    listed = ann.get("/keys")
    expect listed.text_at("keys.0.label") == "CI" and not listed.contains(key.text_at("key"))

    expect ann.delete("/keys/{key.text_at("id")}").status() == 204
    expect ann.delete("/keys/{key.text_at("id")}").status() == 404
    expect ann.get("/keys").int_at("keys.size") == 0
  })
}

test "neither a stranger nor a key can manage keys, and a session needs the password" {
  with_server(() => {
    ann = admin()
    key = create_key(ann)
    for client in [anonymous(), holder_of(key)] {
      expect create_key(client).status() == 401
      expect client.get("/keys").status() == 401
      expect client.delete("/keys/{key.text_at("id")}").status() == 401
    }

    expect ann.post("/keys", `{"label":"CI","password":"a wrong guess"}`).status() == 403
    expect ann.get("/keys").int_at("keys.size") == 1
  })
}

test "logging out ends a session, and a new password ends them all but keeps the keys" {
  with_server(() => {
    (first, second, third) = (admin(), admin(), admin())
    _ = create_key(first)
    expect first.post("/logout", "").status() == 204
    expect first.get("/keys").status() == 401

    change = `{"password":"a long password","new_password":"a better password"}`
    expect second.post("/password", change).status() == 200
    expect third.get("/keys").status() == 401
    expect log_in("a long password").status() == 401
    expect as_user("ann").with_login(log_in("a better password")).get("/keys").int_at("keys.size")
      == 1
  })
}

test "an upload replaces the site, and survives a power failure" {
  with_server(() => {
    job = build_job()
    expect upload(job, [("/a", "one"), ("/b", "two"), ("/c", "three")]).int_at("pages") == 3
    expect upload(job, [("/b", "two"), ("/d", "four")]).int_at("pages") == 2
    power_loss()
    start([])
    expect page_count() == 2
    expect upload(job, []).status() == 200 and page_count() == 0
  })
}

test "an upload that's refused or cut short changes nothing" {
  with_server(() => {
    job = build_job()
    _ = upload(job, [("/a", "one")])

    refused = upload(job, [("/b", "two"), ("/c", "three"), ("d", "four")])
    expect refused.status() == 400 and refused.text_at("field") == "d"
    expect job.put("/pages", "[]").status() == 415

    form = form_of([("/b", "two"), ("/c", "three")])
    sender = job.with_header("content-type", form.content_type)
    expect sender.call_with_bytes("PUT", "/pages", form.body[..form.body.size - 10]).status() == 400
    expect page_count() == 1
  })
}

test "only a live key may upload" {
  with_server(() => {
    ann = admin()
    key = create_key(ann)
    expect upload(holder_of(key), [("/a", "one")]).status() == 200
    _ = ann.delete("/keys/{key.text_at("id")}")

    forger = anonymous().with_header("authorization", "Bearer key_{"a".repeat(43)}")
    for client in [anonymous(), forger, ann, holder_of(key)] {
      expect upload(client, []).status() == 401
    }

    expect page_count() == 1
  })
}

test "a key that's revoked during its upload changes nothing" {
  with_server(() => {
    ann = admin()
    key = create_key(ann)
    (uploaded, _) = tasks.all(
      () => upload(holder_of(key).with_slow_body(10s), [("/a", "one")]),
      () => {
        wait(5s)
        ann.delete("/keys/{key.text_at("id")}")
      },
    )

    expect uploaded.status() == 401 and uploaded.text_at("error") == "key_ended"
    expect page_count() == 0
  })
}
