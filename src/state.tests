// Each test breaks a rule in `State.rules` on purpose, so that it's noticed if the rule is
// weakened.

fn is_allowed(user_id: Str, before: State, after: State) -> Bool {
  var tx = saved_state.fake_tx(user_id, Moment.epoch())
  saved_state.run_rules(before, after, edit tx)
  tx.broken_rule is none
}

test "only a build job changes pages" {
  before = State {}
  var after = copy before
  after.replace_site(Site(Map.of_pairs([("/a", Page {})])))
  expect is_allowed("key:1", before, after)
  expect not is_allowed(each("", "ann"), before, after)
}
