// What the tests in this folder share: the calls that an admin, a build job and a reader make.
import json
import multipart
import server/scenarios { Reply, TestClient, anonymous, as_user, start }
import /src/shard { ListedPlace, Shard }
import /src/words

pub type Few<T> = List<T> where it.size <= 3

pub fn log_in(password: Str, name: Str = "ann") -> Reply {
  anonymous().post("/login", json.object().put("name", name).put("password", password).finish())
}

pub fn admin(name: Str = "ann") -> TestClient {
  as_user(name).with_login(log_in("a long password", name))
}

pub fn add_admin(name: Str) -> TestClient {
  start(["ADMIN_NAME={name}"])
  admin(name)
}

pub fn admin_names(by: TestClient) -> List<Text> {
  listed = by.get("/admins")
  List.filled_by(listed.int_at("admins.size"), at => listed.text_at("admins.{at}.name"))
}

pub fn create_key(by: TestClient) -> Reply {
  by.post("/keys", `{"label":"CI","password":"a long password"}`)
}

pub fn holder_of(key: Reply) -> TestClient {
  as_user("job").with_header("authorization", "Bearer {key.text_at("key")}")
}

pub fn build_job() -> TestClient { holder_of(create_key(admin())) }

// `pages` holds each page's path and HTML.
fn form_of(pages: [(Str, Str)]) -> multipart.EncodedForm {
  multipart.encode(pages.map(((path, html)) => multipart.Part.file(path, "page.html", "", html)))
}

pub fn send_form(by: TestClient, content_type: Str, body: [u8]) -> Reply {
  by.with_header("content-type", content_type).call_with_bytes("PUT", "/pages", body)
}

pub fn upload(by: TestClient, pages: [(Str, Str)]) -> Reply {
  form = form_of(pages)
  send_form(by, form.content_type, form.body)
}

// The form stops partway through its last boundary.
pub fn upload_cut_short(by: TestClient, pages: [(Str, Str)]) -> Reply {
  form = form_of(pages)
  send_form(by, form.content_type, form.body[..form.body.size - 10])
}

// Makes `html` the site's only page, whose path is /p.
pub fn upload_page(job: TestClient, html: Str) {
  expect upload(job, [("/p", html)]).status() == 200
}

pub fn upload_alphas(job: TestClient, paths: [Str]) -> Reply {
  upload(job, paths.map(path => (path, "<p>alpha</p>")))
}

pub fn page_count() -> Int { anonymous().get("/build").int_at("pages") }

// Fetches the shard that a browser would, whose key is the term's first three letters.
pub fn shard_for(term: Str) -> Shard {
  key = words.text_of(term.char_list()[..3])
  json.decode<Shard>(anonymous().get("/shards/{key.percent_encode()}").body)
}

fn places_in(listing: Shard, term: Str) -> List<ListedPlace> {
  found = listing.terms.get(term) else return []
  found.map(number => copy listing.places[number])
}

fn links_in(listing: Shard, term: Str) -> List<Text> {
  places_in(listing, term).map(place => "{listing.pages[place.page].path}#{place.anchor}")
}

// Returns the links that `term` finds, best first.
pub fn find(term: Str) -> List<Text> { links_in(shard_for(term), term) }

// Returns the links that `term` finds, each with its score.
pub fn scored(term: Str) -> List<Text> {
  listing = shard_for(term)
  links = links_in(listing, term)
  List.filled_by(links.size, at => "{links[at]} {listing.scores[term][at]}")
}

// Returns the anchor and heading of each place that `term` finds, best first.
pub fn places_found(term: Str) -> List<(Text, Text)> {
  places_in(shard_for(term), term).map(place => (copy place.anchor, copy place.heading))
}

// Each edition has a page that the others lack, so a shard that mixed two would match neither.
pub fn upload_edition(job: TestClient, name: Str) -> Reply {
  upload(job, [("/both", "<h2 id={name}>Guide</h2> setup"), ("/{name}", "guide setup")])
}

// Returns the edition that a shard is wholly from, and the build that it names.
pub fn fetch_edition(term: Str) -> (Text, Text) {
  listing = shard_for(term)
  links = links_in(listing, term)
  name = links[0].trim_prefix("/both#")
  expect links == ["/both#{name}", "/{name}#"] and listing.pages.size == 2
  (copy name, listing.build)
}
