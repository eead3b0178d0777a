import json

const small_quota = Quota { pages: 3, page_bytes: 10, text_bytes: 25 }

fn file(path: Str, content: [u8]) -> multipart.Part { :file(path, "page.html", "", content) }

// Reads a form that arrives a few bytes at a time.
fn pages_in(parts: [multipart.Part], quota: Quota) -> Map<Text, Page> {
  form = multipart.encode(parts)
  var chunks = form.body.chunks(7)
  read_pages(form.content_type, quota, () => copy try chunks.next(), html_page.read_page)
}

fn paths_in(parts: [multipart.Part]) -> List<Text> { pages_in(parts, small_quota).keys() }

fn refusal_of(parts: [multipart.Part]) -> Text {
  _ = paths_in(parts) catch e { return "{e.status} {e.client_code()} {error.field_of(e)}" }
  "accepted"
}

test "an upload may reach every limit of its quota" {
  parts = [file("/a", "0123456789"), file("/b", "0123456789"), file("/c", "01234")]
  expect paths_in(parts) == ["/a", "/b", "/c"]
}

test "an upload may not pass any limit of its quota" {
  expect refusal_of([file("/a", "0123456789!")]) == "413 page_too_large /a"
  expect refusal_of([file("/a", "0123456789"), file("/b", "0123456789"), file("/c", "012345")])
    == "413 site_too_large "
  expect paths_in([
    file("/a", ""),
    file("/b", ""),
    file("/c", ""),
    file("/d", ""),
  ]) fails error.Error { status: 413, .. }
}

test "headings with no text can't take memory without limit" {
  expect pages_in([file("/a", "<h2>".repeat(1000))], Quota { text_bytes: 100 }) fails error.Error {
    status: 413,
    ..,
  }
}

// N stands for a number that's different each time.
table Markup | html: Str {
  heading    | "<h2>"
  anchored   | "<h3 id=N>"
  end        | "</h2>"
  link       | "<a name=N>"
  block      | "<p>"
  main       | "<main></main>"
  title      | "<title>N</title>"
  letter     | "a"
}

type Pattern = List<Markup> where it.size <= 4

test "whatever markup a page repeats, what's kept of it is in proportion to the quota" (
  pattern: Pattern,
  times: u8,
) {
  repeated = pattern.map(it => copy it.html).join("")
  source = List.filled_by(Int(times) * 4, n => repeated.replace("N", "{n}")).join("")
  quota = Quota { text_bytes: 400 }
  pages = pages_in([file("/a", source)], quota) catch e {
    expect e.client_code() == "site_too_large" and source.size > quota.text_bytes / 4
    return
  }

  // JSON has some bytes for every part of a page, as memory does.
  expect json.encode(pages).size <= 4 * quota.text_bytes
}

test "a refusal names the page that's at fault" {
  expect refusal_of([file("/a", "one"), file("/a", "two")]) == "400 repeated_path /a"
  expect refusal_of([file("/a", "one"), file("/b", [0xff])]) == "400 not_utf8 /b"
  expect refusal_of([file("/a", "one"), :field("/b", "site/b.html")]) == "400 not_a_file /b"
  expect refusal_of([file("a.html", "one")]) == "400 bad_path a.html"
}

expect is_site_path(each("/", "/guide/", "/guide/intro.html", "/café/a b", "/api?version=2"))
expect is_site_path("/".pad_end(1024, 'a')) and not is_site_path("/".pad_end(1025, 'a'))

test "a path can't lead off the site, or have an anchor" {
  path = each("", "javascript:alert(1)", "//evil.test", "/\\evil.test", "/\t/evil.test", "/a#b")
  expect not is_site_path(path)
}
