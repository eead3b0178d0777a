// These tests run the real server on a simulated network, disk and clock.
import server/scenarios { anonymous }

with scenarios

fn with_server(scene: fn()) { scenarios.run(main, scene) }

test "a new server has no pages" {
  with_server(() => { expect anonymous().get("/build").int_at("pages") == 0 })
}
