// Admins log in with a password, manage the keys that the build job signs in with, and remove each
// other. Nobody can sign up: members come only from the server's settings, so each one is an admin.
import error
import json { Json }
import unicode
import server/account
import server/api_keys
import server/http { Anyone, NoLimit, Request, Response, SignedIn }
import server/members
import server/verbs { Verbs }
import ./live
import ./state { database, site_team }

pub fn add_routes(edit router: http.Router<Text>) {
  router.write("POST /logout", log_out)
  router.read("GET /admins", list_admins)
  router.read("GET /keys", list_keys)
  router.write("DELETE /keys/:id", revoke_key)

  // These hash a password, so they get a longer time limit.
  router.with(members.slow, group => {
    group.write("POST /login", log_in)
    group.write("POST /password", change_password)
    group.write("POST /admins/:id/remove", remove_admin)
    group.write("POST /keys", create_key)
  })
}

// server/members limits guesses itself.
fn log_in(_: Anyone<NoLimit>, request: Request) -> Response {
  members.log_in_by_name(request, database)
}

fn log_out(admin: SignedIn<Text>, request: Request) -> Response {
  members.log_out(request, admin, database)
}

data NewPassword is Json { password: account.Password, new_password: account.Password }

fn change_password(admin: SignedIn<Text>, request: Request, form: NewPassword) -> Response {
  members.new_password(request, admin, form.password, form.new_password, database, (_, member) => {
    member.to_response()
  })
}

data Admin { id: Text, name: Text }
data AdminList is Json { admins: List<Admin> }

fn list_admins(_: SignedIn<Text>) -> AdminList {
  admins = database.members().list().items.map(it => Admin { id: it.id, name: it.name })
  AdminList { admins: admins.sorted_by(it => unicode.name_key(it.name)) }
}

data Confirmation is Json { password: account.Password }
data Removal is Json { revoked_keys: List<Text> }

fn remove_admin(admin: SignedIn<Text>, request: Request, id: Str, form: Confirmation) -> Response {
  claim before members.remove_account(_, removed, _, _) {
    removed == id and members.confirm_password returned _
  }

  members.confirm_password(request, admin, form.password, database)

  // If one of their keys has just saved an upload, readers get it before this is acknowledged.
  live.between_switches(() => database.write(request, admin, (_, tx) => {
    _ = error.found(tx.members.get(id))

    // The store refuses a change whose caller has been removed meanwhile, so the caller remains.
    if id == tx.user_id {
      fail error.new(409, "you can't remove yourself", code: "own_account")
    }

    // They saw each key that they made, and the site's keys would outlast their account.
    revoked_keys = api_keys.list(tx.members, :team(site_team))
      .filter(it => it.creator == id)
      .map(it => copy it.id)
    for key in revoked_keys { api_keys.revoke(edit tx, :team(site_team), key) }

    tx.allow_when_full()  // Otherwise they could stay by filling the server with pages.
    members.remove_account(edit tx, id, members.allowed_by_app(), database)
    http.json_of(200, Removal { revoked_keys })
  }))
}

data NewKey is Json { label: Text, password: account.Password }

// A key outlasts the session that makes it, so this always asks for the password.
fn create_key(admin: SignedIn<Text>, request: Request, form: NewKey) -> Response {
  api_keys.create(
    request,
    admin,
    form.password,
    form.label,
    database,
    password_grace: 0s,
    (_, _, key) => http.json_of(201, key),
    rights: :team(site_team),
  )
}

data KeyList is Json { keys: List<api_keys.Key> }

fn list_keys(_: SignedIn<Text>) -> KeyList {
  KeyList { keys: api_keys.list(database.members(), :team(site_team)) }
}

fn revoke_key(admin: SignedIn<Text>, request: Request, id: Str) -> Response {
  database.write(request, admin, (_, tx) => {
    api_keys.revoke(edit tx, :team(site_team), id)
    http.empty(204)
  })
}
