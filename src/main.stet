// Builds a documentation site's search index, and serves it to browsers in shards. NOTES.md lists
// the rules that must always hold.

import cores
import settings
import system
import server/auth
import server/compression
import server/config
import server/http
import server/members
import server/saved_state
import server/slots
import ./accounts
import ./build
import ./live { Live, LiveBuild }
import ./search
import ./state { database }
import ./upload_order { Order, UploadOrder }
import ./uploads

// No route saves pages or switches builds except by publishing, whose claims keep the two alike.
claim never uses state.State.replace_site except [live.publish]
claim never uses Live.switch_to except [live.publish]
claim never uses Order.note_saved except [live.publish]

// Nor does one change the store in another way, apart from the admins', which State's rule keeps
// away from the pages.
claim never uses saved_state.Database.change except [
  live.publish,
  accounts.add_routes,
  members.add_admin_from_env,
]

claim never uses saved_state.Database.write except [accounts.add_routes]

// An upload saves its pages and switches builds without leaving a slot in between. live.stet has
// two slots, and that each lets in one task at a time is left to the tests of races.
claim before Live.switch_to(_) inside slots.run_when_free { saved_state.Database.change returned _ }

// No route compresses anything, except by making a build.
claim never uses compression.Precompressed.new except [build.Build.new]
claim never uses compression.Precompressed.add_coding except [build.Build.new]
claim never uses compression.gzip except [build.Build.new]
claim never uses compression.compress_response except [build.Build.new]

fn add_routes(edit router: http.Router<Text>) {
  accounts.add_routes(edit router)
  uploads.add_routes(edit router)
  search.add_routes(edit router)
  router.health("/healthz", () => true)
}

fn sign_in(request: http.SignInRequest) -> auth.SignIn<Text> {
  members.identify_caller(request, database.members())
}

// HOSTS lists the names that the server answers to, and DATA is the folder for its data.
fn main() {
  system.private_file_modes()  // so that this machine's other users can't read what it saves
  host = settings.host("HOST") else "127.0.0.1"
  port = settings.port("PORT") else 8080
  http_config = http.Config { max_body: 65_536, logged_params: ["id"] }

  // Check the settings first, since opening the data may upgrade it, and that can't be undone.
  http_config.validate(host)

  // An upload is one change, so this leaves room for the largest that its quota allows.
  with saved_state.Store = database.open(saved_state.Options { max_change_bytes: 512 << 20 }) {
    members.add_admin_from_env("ADMIN_NAME", "ADMIN_PASSWORD", database)

    with Live = LiveBuild.restore(), Order = UploadOrder() {
      // Up to four cores serve requests. They share what's provided above, and each has its own
      // copy of anything that's created inside this call.
      cores.each(config.core_count(port), _ => {
        http.serve(
          host,
          port,
          http_config,
          sign_in,
          http.coded_errors,
          add_routes,
          store: database.upkeep(),
        )
      })
    }
  }
}
