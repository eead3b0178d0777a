// The routes that readers' browsers call. They have no CORS, since server/compression doesn't
// compress for another origin's page.
import error
import server/compression
import server/http { Anyone, Request, Response }
import server/verbs { Verbs }
import ./build { Build, Summary }
import ./live { Live }
import ./words

pub fn add_routes(edit router: http.Router<Text>) {
  router.read("GET /build", show_build)
  router.read("GET /shards/:key", send_shard)
  router.read("GET /search.js", send_module)
}

const search_module: Literal = embed "search.js"

// A browser has to ask whether its copy is current, since the module has to suit the shards.
fn send_module(_: Anyone, request: Request) -> Response {
  var response = http.asset("text/javascript; charset=utf-8", search_module)
  response.set_header("cache-control", "public, no-cache")
  response.apply_conditions(request)
  response
}

fn show_build(_: Anyone) -> Summary { Live.current().summary() }

fn send_shard(_: Anyone, request: Request, key: Str) -> Response {
  // The reply is the current build's response for the key in the path, and for no other.
  claim if succeeds {
    last Live.current returned current
      and last Build.response_for(used, asked, _) returned sent
      and identical(used, current)
      and asked == words.letters_of(key)
      and identical(sent, result)
  }

  claim succeeds == words.is_key(key.char_list())

  // Sending a shard doesn't compress it again.
  claim never uses compression.Precompressed.new
  claim never uses compression.Precompressed.add_coding
  claim never uses compression.gzip
  claim never uses compression.compress_response

  letters = key.char_list()
  if not words.is_key(letters) { fail error.not_found("a key is three letters in lower case") }
  Live.current().response_for(letters, request)
}
