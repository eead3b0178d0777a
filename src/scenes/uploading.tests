// One upload at a time: what it changes, when it's refused, and what faults can do to it.
import multipart
import tasks
import server/scenarios { anonymous, kill, power_loss, set_disk_fault, start, wait }
import /src/main { with_server }
import ./helpers {
  admin, build_job, create_key, fetch_edition, find, holder_of, page_count, send_form, upload,
  upload_cut_short, upload_edition,
}

with scenarios

test "an upload replaces the site, and survives a power failure" {
  with_server(() => {
    job = build_job()
    expect upload(job, [("/a", "one"), ("/b", "two"), ("/c", "three")]).int_at("pages") == 3
    expect upload(job, [("/b", "two"), ("/d", "four")]).int_at("pages") == 2
    power_loss()
    start([])
    expect page_count() == 2 and find("fou") == ["/d#"] and find("one").is_empty()
    expect upload(job, []).status() == 200 and page_count() == 0
  })
}

test "a removed page is in no shard, and nor is the old text of a changed one" {
  with_server(() => {
    job = build_job()
    _ = upload(job, [("/kept", "common former"), ("/gone", "common secret")])
    _ = upload(job, [("/kept", "common latter")])
    for _ in 0..2 {
      expect find("common") == ["/kept#"] and find("latter") == ["/kept#"]
      expect find("former").is_empty()
      for key in ["com", "for", "sec", "lat"] {
        expect not anonymous().get("/shards/{key}").contains("gone")
      }

      kill()
      start([])
    }
  })
}

test "a form that curl wrote is read" {
  boundary = "------------------------7d8dce7dc76c2da1"
  lines: List<Text> = [
    "--{boundary}",
    `Content-Disposition: form-data; name="/café/a %22b%22.html"; filename="setup.html"`,
    "Content-Type: text/html",
    "",
    "<h2 id=a>Setup</h2>\n",
    "--{boundary}--",
    "",
  ]

  with_server(() => {
    content_type = "multipart/form-data; boundary={boundary}"
    expect send_form(build_job(), content_type, lines.join("\r\n")).status() == 200
    expect find("setup") == [`/café/a "b".html#a`]
  })
}

test "an upload that's refused or cut short changes nothing" {
  with_server(() => {
    job = build_job()
    _ = upload(job, [("/a", "one")])

    refused = upload(job, [("/b", "two"), ("/c", "three"), ("d", "four")])
    expect refused.status() == 400 and refused.text_at("field") == "d"
    expect job.put("/pages", "[]").status() == 415

    expect upload_cut_short(job, [("/b", "two"), ("/c", "three")]).status() == 400
    expect page_count() == 1
  })
}

test "a page that isn't UTF-8 stops the whole upload, whatever it declares" {
  latin1 = concat([`<meta charset="iso-8859-1">caf`, [0xe9]])
  form = multipart.encode([:file("/a", "a.html", "", "alpha"), :file("/b", "b.html", "", latin1)])
  with_server(() => {
    job = build_job()
    served = upload(job, [("/c", "one")]).body
    refused = send_form(job, form.content_type, form.body)
    expect refused.status() == 400 and refused.text_at("error") == "not_utf8"
    expect refused.text_at("field") == "/b" and anonymous().get("/build").body == served
  })
}

test "only a live key may upload" {
  with_server(() => {
    ann = admin()
    key = create_key(ann)
    expect upload(holder_of(key), [("/a", "one")]).status() == 200
    _ = ann.delete("/keys/{key.text_at("id")}")

    forger = anonymous().with_header("authorization", "Bearer key_{"a".repeat(43)}")
    for client in [anonymous(), forger, ann, holder_of(key)] {
      expect upload(client, []).status() == 401
    }

    expect page_count() == 1
  })
}

test "a key that's revoked during its upload changes nothing" {
  with_server(() => {
    ann = admin()
    key = create_key(ann)
    (uploaded, _) = tasks.all(
      () => upload(holder_of(key).with_slow_body(10s), [("/a", "one")]),
      () => {
        wait(5s)
        ann.delete("/keys/{key.text_at("id")}")
      },
    )

    expect uploaded.status() == 401 and uploaded.text_at("error") == "key_ended"
    expect page_count() == 0
  })
}

// This runs many times, each with a different fault inside `simulate`: a crash, a power loss, a
// full disk or a failed sync, at each write and sync in turn.
test "whatever fails, an upload takes effect whole or not at all, and can be sent again" {
  with_server(() => {
    job = build_job()
    _ = upload_edition(job, "one")
    reply = simulate(() => upload_edition(job, "two"))

    served = fetch_edition("guide")
    expect fetch_edition("setup") == served
    if reply.end is :status(200) { expect served == ("two", reply.text_at("build")) }

    expect upload_edition(job, "two").status() == 200
    power_loss()
    start([])
    expect fetch_edition("guide").0 == "two"
  })
}

test "on a full disk, an upload is refused and the last build is served, even after a restart" {
  with_server(() => {
    job = build_job()
    _ = upload_edition(job, "one")
    set_disk_fault(:full)
    expect upload_edition(job, "two").status() == 507
    expect fetch_edition("guide").0 == "one"
    kill()
    start([])
    expect fetch_edition("guide").0 == "one"
    set_disk_fault(:ok)
  })
}

test "a job that hangs up while its upload is saved leaves what's served and what's saved alike" {
  with_server(() => {
    job = build_job()
    _ = upload_edition(job, "one")
    set_disk_fault(:slow(2s))
    expect upload_edition(job.with_timeout(1s), "two").end is not :status(_)
    wait(1m)
    set_disk_fault(:ok)

    served = fetch_edition("guide")
    kill()
    start([])
    expect fetch_edition("guide") == served
  })
}
