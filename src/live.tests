import sim
import ./page { Page, Section }

test "a build may not take more memory than its quota" {
  sim.allow_panics(1)
  body = List.filled_by(2000, n => "{n}".pad_end(128, 'x')).join(" ")
  uploaded = Site(Map.of_pairs([("/a", Page { sections: [Section { body }] })]))
  expect build_within(uploaded, 4 << 20) fails error.Error { status: 413, .. }

  expect build_within(uploaded, max_build_bytes).summary().shards == 1000
}

fn edition(name: Str) -> Site { Site(Map.of_pairs([(copy name, Page {})])) }

port Saved {
  add(id: Str)
}

// The ids of the sites that have been saved, in order.
shared type FakeStore { ids: List<Text> = [] }

FakeStore is Saved {
  fn add(edit self, id: Str) { @ids.push(id) }
}

// This has no server and no disk, so that its runs are short enough to try many orders.
test "however uploads race, a reader gets the saved sites in their order, and ends at the last"
    with Saved = FakeStore {} {
  first = edition("/first")
  Saved.add(first.id)
  with Live = LiveBuild { build: Frozen.of(Build(first)) } {
    (_, seen) = simulate(
      only: [],
      () => tasks.all(
        () => tasks.map(["/first", "/second", "/third"], name => {
          uploaded = edition(name)
          published = build_save_and_switch(uploaded, () => {
            _ = tasks.sleep(1ms)
            Saved.add(uploaded.id)
            _ = tasks.sleep(1ms)
          })

          expect published.id == uploaded.id
        }),
        () => List.filled_by(4, _ => {
          _ = tasks.sleep(2ms)
          copy Live.current().id
        }),
      ),
    )

    saved = Saved.ids
    var reached = 0
    for id in seen {
      reached += saved[reached..].find(id) else panic("it's older, or unsaved")
    }

    expect saved.last() == Live.current().id
  }
}

test "between switches, the site that was saved last is the one that's served"
    with Saved = FakeStore {} {
  (first, second) = (edition("/first"), edition("/second"))
  Saved.add(first.id)
  with Live = LiveBuild { build: Frozen.of(Build(first)) } {
    _ = tasks.all(
      () => build_save_and_switch(second, () => {
        Saved.add(second.id)
        _ = tasks.sleep(2s)
      }),
      () => {
        _ = tasks.sleep(1s)
        between_switches(() => {
          expect Saved.ids.last() == second.id and Live.current().id == second.id
        })
      },
    )
  }
}
