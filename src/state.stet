// The stored data. Each change is synced to a log on disk before its response is sent.
import server/api_keys
import server/saved_state
import server/store
import ./page { Page }
import ./site { Site }

// Keys belong to the site and not to whoever made them, so that every admin can list and revoke
// them, and a new password doesn't stop the build job.
pub const site_team = "site"

pub type State {
  pages: store.Table<Text, Page> = store.Table(),  // by path
}

pub State is store.Tables

pub State is saved_state.Stored {
  keeps_members = true

  // This runs after every change, whichever route made it. If a rule is broken, nothing is saved.
  fn rules(before: State, after: State, edit tx: saved_state.Tx) {
    // A new table won't compile until it's listed here.
    State { pages } = after

    // server/api_keys gives a key's holder such an id.
    is_build_job = tx.user_id.starts_with("key:")
    same_pages = pages.all_changes(before.pages, (_, was, now) => was == now)
    tx.guard_rule("only a build job changes pages", is_build_job or same_pages)

    tx.guard_rule("an admin remains", not tx.members.list(limit: 1).items.is_empty())

    keys_have_admins = api_keys.list(tx.members, :team(site_team))
      .all(key => key.creator is some(id) and tx.members.get(id) is not none)
    tx.guard_rule("no key outlasts the admin who made it", keys_have_admins)
  }
}

pub const database = saved_state.Database<State>.new()

// The saved pages are exactly the site's, each with its title, anchors, headings and text.
pub spec fn State.holds(self, saved: Site) -> Bool {
  every path: Text, page: Page { (@pages.row(path) == page) == saved.has(path, page) }
}

pub fn State.site(self) -> Site {
  claim @holds(result)

  // The site that was saved comes back unchanged, and with the same id.
  claim every saved: Site {
    if @holds(saved) { result == saved }
  }

  found = Site(@pages.all().to_map())
  prove every saved: Site {
    if @holds(saved) { found == saved }
  } by {
    site.pages_decide_site(found, saved)
  }

  found
}

// Pages that haven't changed aren't written again.
pub fn State.replace_site(edit self, next: Site) {
  // The saved paths are exactly the upload's.
  claim every path: Text {
    (@pages.row(path) is not none) == next.pages.any(it => it.path == path)
  }

  claim @holds(next)

  kept_paths = Set.of(next.pages.map(it => copy it.path))
  for path in @pages.all().keys() {
    if not kept_paths.has(path) { @pages.remove(path) }
  }

  for entry in next.pages {
    if @pages.get(entry.path) != entry.page { @pages.put(entry.path, entry.page) }
  }
}
