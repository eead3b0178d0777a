// The stored data. Each change is synced to a log on disk before its response is sent.
import server/rules
import server/saved_state
import server/store
import ./build { Build }
import ./page { Page }
import ./site { Site }

// The tables are private, so that they only change together, in `publish`.
pub type State {
  pages: store.Table<Text, Page> = store.Table(),  // by path

  // Its one row is the build that readers get. That's made again from `pages` at each start.
  builds: store.Table<Text, Frozen<Build>, store.Unsaved> = store.Table(),
}

const live = "live"

pub State is store.Tables

pub State is saved_state.Stored {
  keeps_members = true

  // This runs after every change, whichever route made it. If a rule is broken, nothing is saved.
  fn rules(before: State, after: State, edit tx: saved_state.Tx) {
    // A new table won't compile until it's listed here.
    State { pages, builds: _ } = after

    // server/api_keys gives a key's holder such an id.
    is_build_job = tx.user_id.starts_with("key:")
    same_pages = pages.all_changes(before.pages, (_, was, now) => was == now)
    tx.guard_rule("only a build job changes pages", is_build_job or same_pages)
  }
}

pub const database = saved_state.Database<State>.new()

pub fn State.live_build(self) -> Frozen<Build> {
  @builds.get(live) else panic("the server restores its build before it serves")
}

// Makes `next` the build that readers get, and saves its pages in place of the last one's. Pages
// that haven't changed aren't written again.
pub fn State.publish(edit self, next: Frozen<Build>) {
  kept_paths = Set.of(next.site.pages.map(it => copy it.path))
  for path in @pages.all().keys() {
    if not kept_paths.has(path) { @pages.remove(path) }
  }

  for entry in next.site.pages {
    if @pages.get(entry.path) != entry.page { @pages.put(entry.path, entry.page) }
  }

  @builds.put(live, next)
}

// Builds the shards of the saved pages. Call it once the store is open, and before serving.
pub fn restore_build() {
  restored = Frozen.of(Build(Site(database.state().pages.all().to_map())))
  database.change(rules.no_caller(), (state, _) => state.builds.put(live, restored))
}
