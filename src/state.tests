// Each test breaks a rule in `State.rules` on purpose, so that it's noticed if the rule is
// weakened.

fn is_allowed(user_id: Str, before: State, after: State) -> Bool {
  var tx = saved_state.fake_tx(user_id, Moment.epoch())
  saved_state.run_rules(before, after, edit tx)
  tx.broken_rule is none
}

fn with_titles(titles: [(Str, Str)]) -> State {
  var state = State {}
  state.replace_site(Site(Map.of(titles, ((path, title)) => (copy path, Page { title }))))
  state
}

test "only a build job adds, edits or removes a page" {
  (before, after) = each(
    (with_titles([]), with_titles([("/a", "one")])),
    (with_titles([("/a", "one")]), with_titles([("/a", "two")])),
    (with_titles([("/a", "one")]), with_titles([])),
  )
  expect is_allowed("key:1", before, after)
  expect not is_allowed(each("", "ann"), before, after)
}
