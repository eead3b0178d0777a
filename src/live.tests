import sim
import ./page { Page, Section }

test "a build may not take more memory than its quota" {
  sim.allow_panics(1)
  body = List.filled_by(2000, n => "{n}".pad_end(128, 'x')).join(" ")
  uploaded = Site(Map.of_pairs([("/a", Page { sections: [Section { body }] })]))
  expect build_within(uploaded, 4 << 20) fails error.Error { status: 413, .. }

  expect build_within(uploaded, max_build_bytes).summary().shards == 1000
}
