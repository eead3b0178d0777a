// Each test breaks a rule in `State.rules` on purpose, so that it's noticed if the rule is
// weakened.
import server/http { Request, SignedIn }
import server/members
import server/scenarios { anonymous, as_user }
import server/verbs { Verbs }
import ./accounts

fn is_allowed(user_id: Str, before: State, after: State) -> Bool {
  var tx = saved_state.fake_tx(user_id, Moment.epoch())
  _ = members.add_account(edit tx, "ann", members.no_password(), database)
  saved_state.run_rules(before, after, edit tx)
  tx.broken_rule is none
}

fn with_titles(titles: [(Str, Str)]) -> State {
  var state = State {}
  state.replace_site(Site(Map.of(titles, ((path, title)) => (copy path, Page { title }))))
  state
}

test "only a build job adds, edits or removes a page" {
  (before, after) = each(
    (with_titles([]), with_titles([("/a", "one")])),
    (with_titles([("/a", "one")]), with_titles([("/a", "two")])),
    (with_titles([("/a", "one")]), with_titles([])),
  )
  expect is_allowed("key:1", before, after)
  expect not is_allowed(each("", "ann"), before, after)
}

// Has the admins' routes, and one that removes its caller with no checks.
fn serve_carelessly() {
  with saved_state.Store = database.open() {
    members.add_admin_from_env("ADMIN_NAME", "ADMIN_PASSWORD", database)
    http.serve(
      "127.0.0.1",
      8090,
      http.Config {},
      request => members.identify_caller(request, database.members()),
      http.coded_errors,
      router => {
        accounts.add_routes(edit router)
        router.write("POST /leave", leave)
      },
      store: database.upkeep(),
    )
  }
}

fn careless_server() -> u8 {
  serve_carelessly() catch _ { return 1 }
  0
}

fn leave(admin: SignedIn<Text>, request: Request) -> http.Response {
  database.write(request, admin, (_, tx) => {
    members.remove_account(edit tx, admin.id, members.as_self(), database)
    http.empty(204)
  })
}

test "no route can remove the last admin, or leave a removed admin's key" with scenarios {
  settings: List<Text> = ["ADMIN_NAME=ann", "ADMIN_PASSWORD=a long password"]
  scenarios.run(careless_server, settings: settings, () => {
    login = anonymous().post("/login", `{"name":"ann","password":"a long password"}`)
    ann = as_user("ann").with_login(login)
    expect ann.post("/leave", "").status() == 500

    scenarios.start(["ADMIN_NAME=bob"])
    key = ann.post("/keys", `{"label":"CI","password":"a long password"}`)
    expect ann.post("/leave", "").status() == 500

    expect ann.delete("/keys/{key.text_at("id")}").status() == 204
    expect ann.post("/leave", "").status() == 204
  })
}
