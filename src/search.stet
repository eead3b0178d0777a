// The routes that readers' browsers call.
import json { Json }
import server/http { Anyone }
import server/verbs { Verbs }
import ./state { database }

pub fn add_routes(edit router: http.Router<Text>) { router.read("GET /build", show_build) }

data Summary is Json { pages: Int }

fn show_build(_: Anyone) -> Summary { Summary { pages: database.state().pages.size() } }
