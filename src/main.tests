// These tests run the real server on a simulated network, disk and clock.
import gzip
import server/scenarios { Reply, TestClient, anonymous, kill, power_loss, start }
import ./shard { Shard }
import ./scenes/helpers { Few, build_job, page_count, shard_for, upload }

with scenarios

pub fn with_server(scene: fn()) {
  scenarios.run(main, settings: ["ADMIN_NAME=ann", "ADMIN_PASSWORD=a long password"], scene)
}

test "a new server has no pages" {
  with_server(() => { expect page_count() == 0 })
}

// Few words and paths, so that one upload often edits or removes what another added.
table Word | text: Str {
  three    | "and"
  longer   | "android"
  other    | "ant"
  accented | "añadir"
}

data ModelSection { heading: Word, body: Few<Word> }
data ModelPage { title: Word, sections: Few<ModelSection> }
type ModelSite = [ModelPage?; 3]
type Action = send(ModelSite) | send_refused(ModelSite) | restart

fn ModelPage.html(self) -> Text {
  var html = "<title>{@title.text}</title>"
  for at, section in @sections {
    html.add(
      "<h2 id=é{at}>{section.heading.text}</h2>{section.body.map(it => copy it.text).join(" ")}"
    )
  }

  html
}

fn upload_model(job: TestClient, model: ModelSite, more: [(Str, Str)]) -> Reply {
  var files = List<(Text, Text)>()
  for number, slot in model {
    if slot is some(page) { files.push(("/{number}", page.html())) }
  }

  upload(job, files.map(it => (it.0[..], it.1[..])) + more)
}

// Returns a line for each term under `key` and each result that it should show, with no index.
fn expected_results(model: ModelSite, key: Str) -> Set<Text> {
  var written = List<(Word, Text)>()
  for number, slot in model {
    page = slot else continue
    written.push((page.title, "/{number}# {page.title.text}: "))
    for at, section in page.sections {
      result = "/{number}#é{at} {page.title.text}: {section.heading.text}"
      for word in [section.heading] + section.body { written.push((word, copy result)) }
    }
  }

  var lines = Set<Text>()
  for (word, result) in written {
    var term = ""
    for letter in word.text.chars {
      term.push_char(letter)
      if term.starts_with(key) { lines.add("{term} {result}") }
    }
  }

  lines
}

fn results_in(listing: Shard) -> List<Text> {
  var lines = List<Text>()
  for term, numbers in listing.terms {
    for number in numbers {
      place = listing.places[number]
      page = listing.pages[place.page]
      lines.push("{term} {page.path}#{place.anchor} {page.title}: {place.heading}")
    }
  }

  lines
}

test "after any uploads and restarts, every shard has the last site's results and no others" (
  first: ModelSite,
  actions: Few<Action>,
) {
  with_server(() => {
    job = build_job()
    var model: ModelSite = [none, none, none], build_id = ""
    for action in [Action.send(first)] + actions {
      match action {
        :send(next) => {
          build_id = upload_model(job, next, []).text_at("build")
          model = next
        }
        :send_refused(next) => expect upload_model(job, next, [("bad", "ant")]).status() == 400
        :restart => {
          power_loss()
          start([])
        }
      }

      for key in ["and", "ant", "aña"] {
        listing = shard_for(key)
        expected = expected_results(model, key)
        expect listing.build == build_id and listing.key == key
        expect listing.scores.keys() == listing.terms.keys()
        expect listing.terms.all((term, numbers) => listing.scores[term].size == numbers.size)
        expect results_in(listing).sorted() == expected.keys().sorted()
        expect listing.pages.all(page => expected.any(line => line.contains(" {page.path}#")))
      }
    }
  })
}

test "a browser's copy of a shard is current until the pages change" {
  with_server(() => {
    job = build_job()
    _ = upload(job, [("/a", "one")])
    path = each("/shards/one", "/shards/two")
    first = anonymous().get(path)
    expect first.header("cache-control") == "public, no-cache"

    browser = anonymous().with_header("if-none-match", first.header("etag"))
    _ = upload(job, [("/a", "one")])
    kill()
    start([])
    expect browser.get(path).status() == 304
    _ = upload(job, [("/b", "one two")])
    expect browser.get(path).status() == 200
  })
}

test "anyone gets the search module, or 304 if their copy is current" {
  with_server(() => {
    first = anonymous().get("/search.js")
    expect first.status() == 200 and first.contains("export async function search(")
    expect first.header("content-type") == "text/javascript; charset=utf-8"
    expect first.header("cache-control") == "public, no-cache"

    kill()
    start([])
    for (tag, status) in [(copy first.header("etag"), 304), (`"older"`, 200)] {
      expect anonymous().with_header("if-none-match", tag).get("/search.js").status() == status
    }
  })
}

test "a browser gets the smallest copy that it accepts" {
  with_server(() => {
    html = List.filled_by(300, n => "<h2 id=s{n}>Section {n}</h2>").join("")
    _ = upload(build_job(), [("/a", html)])
    plain = anonymous().get("/shards/sec")
    expect not plain.contains("content-encoding")

    browser =
      anonymous().with_header("sec-fetch-site", "same-origin").with_header("sec-fetch-mode", "cors")
    gzipped = browser.with_header("accept-encoding", "gzip").get("/shards/sec")
    expect gzipped.header("content-encoding") == "gzip"
    expect gzip.decompress(gzipped.bytes(), 1 << 20) == plain.bytes()

    best = browser.with_header("accept-encoding", "gzip, deflate, br, zstd").get("/shards/sec")
    expect best.bytes() == gzipped.bytes() and best.bytes().size < plain.bytes().size
  })
}
