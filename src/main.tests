// These tests run the real server on a simulated network, disk and clock.
import gzip
import server/scenarios { Reply, TestClient, anonymous, kill, power_loss, start }
import ./shard { Shard }
import ./scenes/helpers {
  Few, build_job, find, page_count, places_found, scored, shard_for, upload, upload_page,
}

with scenarios

pub fn with_server(scene: fn()) {
  scenarios.run(main, settings: ["ADMIN_NAME=ann", "ADMIN_PASSWORD=a long password"], scene)
}

test "a new server has no pages" {
  with_server(() => { expect page_count() == 0 })
}

test "a browser finds pages and anchors in the shard for what's typed" {
  with_server(() => {
    reply = upload(build_job(), [
      ("/faq", `<h2 id="slow">Slow?</h2>Reinstall, or install a résumé`),
      ("/setup", `<title>Installing</title><h2 id="linux">Install on Linux</h2>`),
    ])

    expect reply.int_at("shards") == 5 and reply.body == anonymous().get("/build").body
    expect find("inst") == ["/setup#", "/setup#linux", "/faq#slow"]
    expect find("installi") == ["/setup#"]
    expect find("résu") == ["/faq#slow"]
    expect find("zebra").is_empty()
    for key in ["in", "inst", "INS", "i%20n"] {
      expect anonymous().get("/shards/{key}").status() == 404
    }
  })
}

const files_site: List<(Str, Str)> = [
  (
    "/a",
    `<title>Files</title><h2 id="read">fs.readFile(path)</h2><p>Reads a file.</p><h2 id="file">File</h2><p>Read the file, then close the file.</p>`,
  ),
  ("/b", "<title>Notes</title><p>Fixed XMLHttpRequest, utf8Decode and getURLs in one file.</p>"),
]

test "a shard has the score of each term's places, highest first, and again after a restart" {
  with_server(() => {
    _ = upload(build_job(), files_site)
    for _ in 0..2 {
      expect scored("file") == ["/a# 699", "/a#file 599", "/a#read 449", "/b# 209"]
      expect scored("fil") == ["/a# 699", "/a#file 399", "/a#read 349", "/b# 9"]
      expect scored("readfile") == ["/a#read 549"]
      expect anonymous().get("/shards/zzz").json_at("scores") == `{}`
      kill()
      start([])
    }
  })
}

test "a name is found by its parts" {
  with_server(() => {
    _ = upload(build_job(), files_site)
    for term in ["xml", "http", "request", "decode"] { expect scored(term) == ["/b# 109"] }
    expect scored("xmlhttp") == ["/b# 9"]
    expect find("httprequest").is_empty() and find("url").is_empty()
  })
}

test "a place gets the score of its best heading, and ties go down the page" {
  with_server(() => {
    html = `<h2 id="z">Setup</h2><h2>Setup for the first time</h2><h2 id="y">Setup</h2>`
    _ = upload(build_job(), [("/p", html)])
    expect scored("setup") == ["/p#z 599", "/p#y 599"] and scored("first") == ["/p#z 519"]

    _ = upload(build_job(), [
      ("/p", `<h2 id="z">Setup</h2><h2 id="y">Setup</h2><h2>Setup</h2>setup`),
    ])
    expect scored("setup") == ["/p#z 599", "/p#y 599"]
  })
}

test "a body is scored by the share of its words that match, each counted once" {
  with_server(() => {
    (often, rare) = ("<p>{"cache ".repeat(20)}</p>", "<p>cache{" word".repeat(999)}</p>")
    _ = upload(build_job(), [("/d", often), ("/e", rare), ("/f", "<p>cacheCache word</p>")])
    expect scored("cache") == ["/d# 299", "/e# 200", "/f# 109"]
  })
}

test "a result links to the anchor on its heading's permalink" {
  with_server(() => {
    job = build_job()
    inside = """
      <h2 id="intro">Intro</h2><p>Welcome</p>
      <h2>Setup<a href="#setup" id="setup">#</a></h2><p>Install it</p>
      """
    upload_page(job, inside)
    expect places_found("install") == [("setup", "Setup")]
    expect places_found("welcome") == [("intro", "Intro")]

    legacy = `<h2>Setup<span><a href="#setup" id="setup">#</a></span><a id="old_setup"></a></h2>`
    upload_page(job, legacy)
    expect places_found("setup") == [("setup", "Setup")]

    before = `<p>Hello</p><a name="setup" href="#setup">§</a><h2>Setup</h2>`
    upload_page(job, before)
    expect places_found("setup") == [("setup", "Setup")]
  })
}

test "a section's first heading links to the section, even if there's text before it" {
  with_server(() => {
    job = build_job()
    method = `<section id="method.truncate"><a href="src">Source</a><h4>fn truncate</h4></section>`
    api = `<h5 id="examples">Examples</h5>` + method
    upload_page(job, api)
    expect places_found("truncate") == [("method.truncate", "fn truncate")]
    expect places_found("source") == [("examples", "Examples")]

    others = """
      <section id="s">Source<h3>Beta</h3><h3>Gamma</h3></section>
      <div id="d">Source<h3>Delta</h3></div>
      """
    upload_page(job, others)
    for term in ["beta", "gamma", "delta"] { expect places_found(term) == [("s", "Beta")] }
  })
}

test "a section's id is its heading's last choice, and isn't one if the page used it earlier" {
  with_server(() => {
    job = build_job()
    nearer = `<section id="s">Source<a id="t"></a><h3>Beta</h3></section>`
    upload_page(job, nearer)
    expect places_found("beta") == [("t", "Beta")]

    used = `<h2 id="s">Alpha</h2><section id="s">Source<h3>Beta</h3></section>`
    upload_page(job, used)
    expect places_found("beta") == [("s", "Alpha")]
  })
}

test "a result doesn't link to an id that its page used earlier" {
  with_server(() => {
    job = build_job()
    outside = """
      <div id="search">Find</div>
      <main><h2 id="intro">Intro</h2><h2 id="search">Search</h2></main>
      """
    upload_page(job, outside)
    expect places_found("search") == [("intro", "Intro")]
    expect places_found("find").is_empty()

    menu = `<nav><a id="setup" href="/">Home</a></nav><h2 id="setup">Setup<a id="other"></a></h2>`
    upload_page(job, menu)
    expect places_found("setup") == [("other", "Setup")]

    unused =
      `<template><p id="setup">Hi</p></template><h2 id="setup">Setup</h2><nav id="setup"></nav>`
    upload_page(job, unused)
    expect places_found("setup") == [("setup", "Setup")]
  })
}

test "a result doesn't link to a name that a later element has as its id" {
  with_server(() => {
    page = """
      <h2 id="intro">Intro</h2><h2><a name="search"></a>Search</h2>
      <footer><input id="search"></footer>
      """
    upload_page(build_job(), page)
    expect places_found("search") == [("intro", "Intro")]
  })
}

test "a result doesn't link to a picture, a part of one or a hidden input" {
  page = each(
    `<h2><svg><defs><clipPath id="clip0"/></defs></svg>Setup<a id="setup"></a></h2>`,
    `<p>Hello</p><section id="setup"><svg id="sheet"><symbol id="icon"></symbol></svg><h2>Setup</h2></section>`,
    `<p>Hello</p><a id="setup"></a><input type="HIDDEN" id="token"><h2>Setup</h2>`,
    `<p>Hello</p><input type="checkbox" id="setup"><h2>Setup</h2>`,
  )
  with_server(() => {
    upload_page(build_job(), page)
    expect places_found("setup") == [("setup", "Setup")]
  })
}

test "a result doesn't link into a picture that's in a paragraph and holds HTML" {
  with_server(() => {
    box = "<foreignObject><div>Box</div></foreignObject>"
    picture = `<svg>` + box + `<defs><clipPath id="clip0"></clipPath></defs></svg>`
    page = `<h1 id="intro">Intro</h1><p>` + picture + "</p><h2>Install</h2>"
    upload_page(build_job(), page)
    expect places_found("install") == [("intro", "Intro")]
  })
}

test "a menu isn't indexed, even if it has a picture that holds HTML" {
  page = each(
    `<p role="navigation"><svg><foreignObject><div>Box</div></foreignObject></svg> menu</p>After`,
    `<ul><li role="navigation"><svg><foreignObject><li>Box</li></foreignObject></svg> menu</li></ul>After`,
  )
  with_server(() => {
    upload_page(build_job(), page)
    expect places_found("menu").is_empty() and places_found("box").is_empty()
    expect places_found("after") == [("", "")]
  })
}

test "an id in a picture still counts as used" {
  with_server(() => {
    page = """
      <h2 id="intro">Intro</h2><p>Hello</p>
      <svg><symbol id="setup"></symbol></svg><h2 id="setup">Setup</h2>
      """
    upload_page(build_job(), page)
    expect places_found("setup") == [("intro", "Intro")]
  })
}

test "a result shows its heading without a permalink's sign, but with any other link's text" {
  with_server(() => {
    job = build_job()
    signs = """
      <h2 id="a">Setup<a href="#a">&#xF0C1;</a></h2>
      <h2 id="b">Setup <a href="#b"><span>#</span></a></h2>
      """
    upload_page(job, signs)
    expect places_found("setup") == [("a", "Setup"), ("b", "Setup")]

    upload_page(job, `<h2 id="c"><a href="#c">Using C#</a></h2>`)
    expect places_found("using") == [("c", "Using C#")]
  })
}

// Few words and paths, so that one upload often edits or removes what another added.
table Word | text: Str {
  three    | "and"
  longer   | "android"
  other    | "ant"
  accented | "añadir"
}

data ModelSection { heading: Word, body: Few<Word> }
data ModelPage { title: Word, sections: Few<ModelSection> }
type ModelSite = [ModelPage?; 3]
type Action = send(ModelSite) | send_refused(ModelSite) | restart

fn ModelPage.html(self) -> Text {
  var html = "<title>{@title.text}</title>"
  for at, section in @sections {
    html.add(
      "<h2 id=é{at}>{section.heading.text}</h2>{section.body.map(it => copy it.text).join(" ")}"
    )
  }

  html
}

fn upload_model(job: TestClient, model: ModelSite, more: [(Str, Str)]) -> Reply {
  var files = List<(Text, Text)>()
  for number, slot in model {
    if slot is some(page) { files.push(("/{number}", page.html())) }
  }

  upload(job, files.map(it => (it.0[..], it.1[..])) + more)
}

// Returns a line for each term under `key` and each result that it should show, with no index.
fn expected_results(model: ModelSite, key: Str) -> Set<Text> {
  var written = List<(Word, Text)>()
  for number, slot in model {
    page = slot else continue
    written.push((page.title, "/{number}# {page.title.text}: "))
    for at, section in page.sections {
      result = "/{number}#é{at} {page.title.text}: {section.heading.text}"
      for word in [section.heading] + section.body { written.push((word, copy result)) }
    }
  }

  var lines = Set<Text>()
  for (word, result) in written {
    var term = ""
    for letter in word.text.chars {
      term.push_char(letter)
      if term.starts_with(key) { lines.add("{term} {result}") }
    }
  }

  lines
}

fn results_in(listing: Shard) -> List<Text> {
  var lines = List<Text>()
  for term, numbers in listing.terms {
    for number in numbers {
      place = listing.places[number]
      page = listing.pages[place.page]
      lines.push("{term} {page.path}#{place.anchor} {page.title}: {place.heading}")
    }
  }

  lines
}

test "after any uploads and restarts, every shard has the last site's results and no others" (
  first: ModelSite,
  actions: Few<Action>,
) {
  with_server(() => {
    job = build_job()
    var model: ModelSite = [none, none, none], build_id = ""
    for action in [Action.send(first)] + actions {
      match action {
        :send(next) => {
          build_id = upload_model(job, next, []).text_at("build")
          model = next
        }
        :send_refused(next) => expect upload_model(job, next, [("bad", "ant")]).status() == 400
        :restart => {
          power_loss()
          start([])
        }
      }

      for key in ["and", "ant", "aña"] {
        listing = shard_for(key)
        expected = expected_results(model, key)
        expect listing.build == build_id and listing.key == key
        expect listing.scores.keys() == listing.terms.keys()
        expect listing.terms.all((term, numbers) => listing.scores[term].size == numbers.size)
        expect results_in(listing).sorted() == expected.keys().sorted()
        expect listing.pages.all(page => expected.any(line => line.contains(" {page.path}#")))
      }
    }
  })
}

test "a browser's copy of a shard is current until the pages change" {
  with_server(() => {
    job = build_job()
    _ = upload(job, [("/a", "one")])
    path = each("/shards/one", "/shards/two")
    first = anonymous().get(path)
    expect first.header("cache-control") == "public, no-cache"

    browser = anonymous().with_header("if-none-match", first.header("etag"))
    _ = upload(job, [("/a", "one")])
    kill()
    start([])
    expect browser.get(path).status() == 304
    _ = upload(job, [("/b", "one two")])
    expect browser.get(path).status() == 200
  })
}

test "anyone gets the search module, or 304 if their copy is current" {
  with_server(() => {
    first = anonymous().get("/search.js")
    expect first.status() == 200 and first.contains("export async function search(")
    expect first.header("content-type") == "text/javascript; charset=utf-8"
    expect first.header("cache-control") == "public, no-cache"

    kill()
    start([])
    for (tag, status) in [(copy first.header("etag"), 304), (`"older"`, 200)] {
      expect anonymous().with_header("if-none-match", tag).get("/search.js").status() == status
    }
  })
}

test "a browser gets the smallest copy that it accepts" {
  with_server(() => {
    html = List.filled_by(300, n => "<h2 id=s{n}>Section {n}</h2>").join("")
    _ = upload(build_job(), [("/a", html)])
    plain = anonymous().get("/shards/sec")
    expect not plain.contains("content-encoding")

    browser =
      anonymous().with_header("sec-fetch-site", "same-origin").with_header("sec-fetch-mode", "cors")
    gzipped = browser.with_header("accept-encoding", "gzip").get("/shards/sec")
    expect gzipped.header("content-encoding") == "gzip"
    expect gzip.decompress(gzipped.bytes(), 1 << 20) == plain.bytes()

    best = browser.with_header("accept-encoding", "gzip, deflate, br, zstd").get("/shards/sec")
    expect best.bytes() == gzipped.bytes() and best.bytes().size < plain.bytes().size
  })
}
