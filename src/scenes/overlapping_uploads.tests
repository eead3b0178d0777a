// Uploads that overlap each other, and the readers who fetch shards meanwhile.
import concurrency_check
import tasks
import server/scenarios {
  Reply, TestClient, anonymous, kill, power_loss, set_disk_fault, start, wait,
}
import /src/main { with_server }
import ./helpers {
  Few, admin, build_job, create_key, fetch_edition, find, holder_of, upload_alphas,
  upload_cut_short, upload_edition,
}

with scenarios

type Edition = one | two | three
type Step = send(Edition) | fetch_guide | fetch_setup

// Returns the edition that the step uploaded or was sent, or "superseded".
fn take_step(job: TestClient, step: Step) -> Text {
  match step {
    :send(edition) => {
      reply = upload_edition(job, edition.name)
      if reply.status() == 409 { return reply.text_at("error") }
      expect reply.status() == 200
      edition.name
    }
    :fetch_guide => fetch_edition("guide").0
    :fetch_setup => fetch_edition("setup").0
  }
}

type Form = whole(Edition) | with_bad_path | cut_short
type Overlaps = Int where 0 <= it and it <= 3

// An upload that begins a second after the one before, and is still arriving when `overlaps` more
// have begun.
data SlowUpload { form: Form, overlaps: Overlaps }

fn SlowUpload.send(self, job: TestClient, over: Duration) -> Reply {
  sender = job.with_slow_body(over)
  match @form {
    :whole(edition) => upload_edition(sender, edition.name)
    :with_bad_path => upload_alphas(sender, ["/a", "/a#b"])
    :cut_short => upload_cut_short(sender, [("/a", "alpha")])
  }
}

test "while two uploads race, each shard that readers get is wholly from one build" {
  with_server(() => {
    job = build_job()
    first = upload_edition(job, "one")
    (uploads, seen) = simulate(
      only: [],
      () => tasks.all(
        () => tasks.map_index(2, i => upload_edition(job, ["two", "three"][i])),
        () => tasks.map_index(2, i => List.filled_by(4, _ => fetch_edition(["guide", "setup"][i]))),
      ),
    )

    var editions: List<(Text, Text)> = [("one", first.text_at("build"))]
    for at, reply in uploads {
      if reply.status() == 409 { continue }
      editions.push((["two", "three"][at], reply.text_at("build")))
    }

    for shards in seen { expect shards.all(edition => editions.has(edition)) }

    // One of the two wins, and it's the one that was saved.
    winner = fetch_edition("guide")
    expect editions[1..].has(winner) and fetch_edition("setup") == winner
    power_loss()
    start([])
    expect fetch_edition("guide") == winner
  })
}

// So once an upload is acknowledged, or anyone has seen its build, nobody gets an earlier one.
test "callers that overlap see one site, which each upload replaces at one moment" (
  callers: [Few<Step>; 3],
) {
  with_server(() => {
    job = build_job()
    _ = upload_edition(job, "one")
    set_disk_fault(:slow(20ms))
    pace = concurrency_check.Timing { gaps: [0s, 0s, 0s, 30ms] }
    var calls = simulate(only: [], () => tasks.map(callers, steps => {
      steps.map(step => concurrency_check.call(step, pace, it => take_step(job, it)))
    }))

    // What's served at the end is also what was saved.
    calls.push([concurrency_check.call(Step.fetch_guide, pace, it => take_step(job, it))])
    power_loss()
    start([])
    calls.push([concurrency_check.call(Step.fetch_setup, pace, it => take_step(job, it))])

    // An upload is only superseded by one that was saved while it was under way.
    history = concurrency_check.merge(calls)
    saved = history.filter(it => it.request is :send(_) and it.result != "superseded")
    for call in history.filter(it => it.result == "superseded") {
      expect saved.any(it => it.start_ms <= call.end_ms and call.start_ms <= it.end_ms)
    }

    first: Text = "one"
    expect concurrency_check.find_violation(first, history, (edit served, call) => {
      if call.result == "superseded" { return true }
      if call.request is :send(edition) { served = edition.name }
      call.result == served
    }) is none
  })
}

test "an upload that's overtaken by a later one is refused, even if that one changed no page" {
  with_server(() => {
    job = build_job()
    for _ in 0..2 {
      (earlier, later) = tasks.all(
        () => upload_alphas(job.with_slow_body(10s), ["/kept", "/gone"]),
        () => {
          wait(5s)
          upload_alphas(job, ["/kept"])
        },
      )

      expect later.status() == 200 and find("alpha") == ["/kept#"]
      expect earlier.status() == 409 and earlier.text_at("error") == "superseded"
      expect anonymous().get("/build").body == later.body
    }

    kill()
    start([])
    expect find("alpha") == ["/kept#"]
    expect upload_alphas(job, ["/kept", "/gone"]).status() == 200
    expect find("alpha") == ["/gone#", "/kept#"]
  })
}

test "a later upload that's refused or still arriving doesn't stop an earlier one" {
  with_server(() => {
    job = build_job()
    _ = tasks.all(
      () => {
        expect upload_alphas(job.with_slow_body(10s), ["/kept", "/gone"]).status() == 200
        expect find("alpha") == ["/gone#", "/kept#"]
      },
      () => {
        wait(5s)
        expect upload_alphas(job, ["/a#b"]).status() == 400
        expect upload_alphas(job.with_slow_body(10s), ["/new"]).status() == 200
      },
    )

    expect find("alpha") == ["/new#"]
  })
}

test "however uploads overlap, readers get the one that began last of those that have been saved" (
  uploads: [SlowUpload; 4],
) {
  with_server(() => {
    job = build_job()
    _ = upload_edition(job, "one")
    takes = List.filled_by(4, at => 1s * uploads[at].overlaps + 100ms * (4 - at))
    ends = List.filled_by(4, at => 1s * at + takes[at])
    seen = tasks.map_index(4, at => {
      wait(1s * at)
      status = uploads[at].send(job, takes[at]).status()
      (status, fetch_edition("guide").0)
    })

    for at, (status, served) in seen {
      if uploads[at].form is not :whole(_) {
        expect status == 400
        continue
      }

      var latest = at
      for later in at..4 {
        if uploads[later].form is :whole(_) and ends[later] < ends[at] { latest = later }
      }

      expect status == if latest == at { 200 } else { 409 }
      expect uploads[latest].form is :whole(edition) and served == edition.name
    }

    var last: Text = "one"
    for it in uploads {
      if it.form is :whole(edition) { last = edition.name }
    }

    expect fetch_edition("guide").0 == last
    power_loss()
    start([])
    expect fetch_edition("guide").0 == last
  })
}

test "an upload that's overtaken is still refused for its form or its key" {
  with_server(() => {
    ann = admin()
    (key, job) = (create_key(ann), build_job())
    (bad_path, revoked, _) = tasks.all(
      () => upload_alphas(job.with_slow_body(10s), ["/a", "/a#b"]),
      () => upload_alphas(holder_of(key).with_slow_body(10s), ["/a"]),
      () => {
        wait(1s)
        expect upload_alphas(job, ["/new"]).status() == 200
        expect ann.delete("/keys/{key.text_at("id")}").status() == 204
      },
    )

    expect bad_path.status() == 400 and revoked.status() == 401 and find("alpha") == ["/new#"]
  })
}

test "a later upload that the store refuses doesn't stop an earlier one" {
  with_server(() => {
    ann = admin()
    (key, job) = (create_key(ann), build_job())
    (earlier, revoked, _) = tasks.all(
      () => upload_alphas(job.with_slow_body(50s), ["/a"]),
      () => {
        wait(1s)
        upload_alphas(holder_of(key).with_slow_body(2s), ["/b"])
      },
      () => {
        wait(2s)
        expect ann.delete("/keys/{key.text_at("id")}").status() == 204
        wait(2s)
        set_disk_fault(:full)
        expect upload_alphas(job, ["/c"]).status() == 507
        set_disk_fault(:ok)
      },
    )

    expect revoked.status() == 401 and earlier.status() == 200 and find("alpha") == ["/a#"]
  })
}

test "an earlier upload doesn't replace a later one whose save is in doubt" {
  with_server(() => {
    job = build_job()
    (earlier, later) = tasks.all(
      () => upload_alphas(job.with_slow_body(50s), ["/a"]),
      () => {
        wait(1s)
        set_disk_fault(:error)
        reply = upload_alphas(job, ["/b"])
        set_disk_fault(:ok)
        reply
      },
    )

    expect later.status() == 503 and earlier.status() == 409
    expect upload_alphas(job, ["/a"]).status() == 200
  })
}
