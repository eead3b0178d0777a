// The routes that readers' browsers call. They have no CORS, since server/compression doesn't
// compress for another origin's page.
import error
import json { Json }
import server/http { Anyone, Request, Response }
import server/verbs { Verbs }
import ./build { Build }
import ./state { database }
import ./words

pub fn add_routes(edit router: http.Router<Text>) {
  router.read("GET /build", show_build)
  router.read("GET /shards/:key", send_shard)
}

pub data Summary is Json { build: Text, pages: Size, shards: Size }

pub fn Summary.new(of: Build) -> Summary {
  Summary { build: of.site.id, pages: of.site.pages.size, shards: of.shard_count() }
}

fn show_build(_: Anyone) -> Summary { Summary(database.state().live_build()) }

fn send_shard(_: Anyone, request: Request, key: Str) -> Response {
  letters = key.char_list()
  if not words.is_key(letters) { fail error.not_found("a key is three letters in lower case") }
  database.state().live_build().response_for(letters, request)
}
