// The build that readers get. It's only in memory, and is made again from the saved pages at each
// start. It's kept outside the store, which refuses every change when it opens on a full disk.
import cores
import error
import tasks
import server/http { SignedIn }
import server/saved_state
import server/slots
import ./build { Build }
import ./site { Site }
import ./state { State, database }
import ./upload_order { Order }

pub locked type LiveBuild { build: Frozen<Build> }

pub locked port Live = LiveBuild { current, switch_to }

pub fn LiveBuild.restore() -> LiveBuild {
  claim last saved_state.Database<State>.state returned saved and saved.holds(result.build.site)

  LiveBuild { build: Frozen.of(Build(database.state().site())) }
}

pub fn LiveBuild.current(self) -> Frozen<Build> {
  claim identical(result, @build)

  @build
}

// Returns the last build, so that it isn't freed while readers wait for the lock.
pub fn LiveBuild.switch_to(edit self, take next: Frozen<Build>) -> Frozen<Build> {
  claim identical(@build, old next)

  replace(edit @build, next)
}

// The most memory that building one site's shards may take. Text that's unlike any language can
// have an index a hundred times its size, so a quota on text isn't enough.
const max_build_bytes = 3 << 30

// Builds `uploaded`, saves it, and then has readers get it. Returns its build. `number` is the
// upload's, from `Order.begin`.
pub fn publish(job: SignedIn<Text>, number: Size, uploaded: Site) -> Frozen<Build> {
  // Readers are only switched to this upload's build, and only once the store has saved a change.
  claim before Live.switch_to(served) {
    served.id == uploaded.id and saved_state.Database.change returned _
  }

  // That build is made from this upload, or is the one being served, whose pages hash alike.
  claim before Live.switch_to(served) {
    served.site == uploaded or (last Live.current returned last and identical(served, last))
  }

  // The change saves this upload, and nothing else.
  claim before State.replace_site(_, saved) { saved == uploaded }
  claim before Live.switch_to(_) { State.replace_site returned _ }

  // Readers only get it if no later upload has been saved, and it then supersedes the earlier ones.
  claim before Live.switch_to(_) {
    last Order.is_superseded(asked) returned superseded and asked == number and not superseded
  }

  claim before Live.switch_to(_) { last Order.note_saved(noted) returned _ and noted == number }

  // An upload isn't acknowledged until readers get its build.
  claim if succeeds {
    last Live.switch_to(served) returned _ and identical(served, result)
  }

  build_save_and_switch(uploaded, () => save_unless_superseded(job, number, uploaded))
}

// An upload's steps, in their order. `save` is passed in so that live.tests can race uploads
// without a server or a disk, in far more orders than it could with them.
fn build_save_and_switch(uploaded: Site, save: fn() fails error.Error) -> Frozen<Build> {
  one_upload_at_a_time(() => {
    last = Live.current()
    next = if last.id == uploaded.id { last } else { build_within(uploaded, max_build_bytes) }

    // A job that hangs up now mustn't leave its pages saved but not served.
    tasks.uncanceled(5m, () => between_switches(() => {
      save()
      _ = Live.switch_to(next)
    }))

    next
  })
}

fn build_within(uploaded: Site, max_bytes: Size) -> Frozen<Build> {
  claim if succeeds { result.id == uploaded.id and result.site == uploaded }

  built = tasks.isolated(tasks.Limits { memory: max_bytes }, () => {
    cores.compute(() => Frozen.of(Build(uploaded)))
  }) catch stop {
    if stop.reason is not :memory { fail error.other("the build was stopped: {stop}") }
    if stop.out_of_shared_memory { fail error.new(507, "the server is short of memory") }
    fail error.new(413, "the index takes too much memory", code: "index_too_large")
  }

  built else fail error.unavailable("the build was canceled")
}

fn save_unless_superseded(job: SignedIn<Text>, number: Size, uploaded: Site) {
  superseded = Order.is_superseded(number)
  database.change(job, (state, _) => {
    // This is inside the change so that a key that has ended still gets its 401.
    if superseded {
      fail error.new(409, "a later upload has been saved", code: "superseded")
    }

    state.replace_site(uploaded)
  }) catch problem {
    // It may have been saved all the same.
    if not problem.had_no_effect() { Order.note_saved(number) }
    fail problem
  }

  Order.note_saved(number)
}

// An upload holds this slot for all of its steps. Otherwise one could be saved last while another
// is served, and each would need its own memory.
fn one_upload_at_a_time(steps: fn() -> Frozen<Build> fails error.Error) -> Frozen<Build> {
  slots.run_when_free("publish", () => 1, forever, steps)
    else fail error.unavailable("the upload was canceled")
}

// Runs `step` at a time when no upload is between being saved and being served. This is a second
// slot so that an admin's removal, which may wait here for a save, never waits for a build.
pub fn between_switches<T: Owned>(step: fn() -> T fails error.Error) -> T {
  slots.run_when_free("switch", () => 1, forever, step)
    else fail error.unavailable("the request was canceled")
}
