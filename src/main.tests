// Runs the real server on a simulated network, disk and clock. Its tests are in scenes/, which has
// a file for each subject.
import server/scenarios
import ./scenes/helpers { page_count }

with scenarios

// This is here because no other test file can name `main`.
pub fn with_server(scene: fn()) {
  scenarios.run(main, settings: ["ADMIN_NAME=ann", "ADMIN_PASSWORD=a long password"], scene)
}

test "a new server has no pages" {
  with_server(() => { expect page_count() == 0 })
}
