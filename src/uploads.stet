// The build job's upload: a form with a file for each page of the site.
import error
import multipart
import server/http { Request, SignedIn }
import server/verbs { Verbs }
import ./html_page
import ./live
import ./page { Page }
import ./site { Site }
import ./upload_order { Order }

// The most that one upload may take.
data Quota {
  pages: Size = 100_000,
  page_bytes: Size = 16 << 20,  // of one page's HTML
  text_bytes: Size = 64 << 20,  // of what's kept of all the pages
}

const max_upload_bytes = 2 << 30
const max_path_bytes = 1024

pub fn add_routes(edit router: http.Router<Text>) {
  options = http.Options {
    caller_kinds: ["team_key"],
    stream_body: true,
    max_body: max_upload_bytes,
    time_limit: 2h,
    cpu: 60s,
    memory: 4 << 30,
  }

  router.with(options, group => group.write_stream("PUT /pages", upload))
}

fn upload(job: SignedIn<Text>, edit out: http.Stream, request: Request) {
  // What's published is all that was read from the form.
  claim before Site.new(by_path) { last read_pages returned pages and identical(by_path, pages) }
  claim before live.publish(_, _, uploaded) {
    any Site.new(_) returned made { uploaded == made }
  }

  // The upload is published under the number that it got before any of its form was read.
  claim before Order.begin() { not read_pages called and not http.Stream.next_chunk called }
  claim before live.publish(_, number, _) { last Order.begin returned given and number == given }

  // The job is only told that all is well, even by an empty reply, once its pages are published.
  claim before http.Stream.send(_, _) { live.publish returned _ }
  claim if succeeds { live.publish returned _ }

  number = Order.begin()
  pages = read_pages(
    request.header("content-type"),
    Quota {},
    () => out.next_chunk(request),
    source => request.compute(() => html_page.read_page(source)),
  )

  uploaded = request.compute(() => Frozen.of(Site(pages)))
  out.send(http.json_of(200, live.publish(job, number, uploaded).summary()))
}

// Returns the form's pages by their paths, which are the names of its fields. Each is reduced to
// its text by `parse` as it arrives, so the site's HTML is never all in memory.
fn read_pages(
  content_type: Str?,
  quota: Quota,
  next_chunk: fn() -> List<u8>? fails error.Error,
  parse: fn(Str) -> Page fails error.Error,
) -> Map<Text, Page> {
  claim if succeeds {
    every path, _ in result { is_site_path(path) }
  }

  var form = multipart.form(content_type, max_files: quota.pages)
  form.max_parts = quota.pages

  var pages = Map<Text, Page>(), text_bytes = 0
  while form.next_file(next_chunk) is some(file) {
    path = file.field_name
    if not is_site_path(path) {
      fail refusal(400, "bad_path", "it isn't a path on the site", path)
    }

    if pages.has(path) {
      fail refusal(400, "repeated_path", "it's in the form twice", path)
    }

    var content = List<u8>()
    while form.next_chunk(next_chunk) is some(chunk) {
      content.extend(chunk)
      if content.size > quota.page_bytes {
        fail refusal(413, "page_too_large", "it's too large", path)
      }
    }

    source = content.utf8() else fail refusal(400, "not_utf8", "it isn't UTF-8 text", path)
    parsed = parse(source)
    text_bytes += parsed.quota_bytes()
    if text_bytes > quota.text_bytes {
      fail error.new(413, "the pages have too much text", code: "site_too_large")
    }

    pages[path] = parsed
  }

  // This is usually a page that was sent without curl's @. Skipping it would remove that page.
  if form.finish().all.first() is some((name, _)) {
    fail refusal(400, "not_a_file", "it has to be a file", name)
  }

  pages
}

fn refusal(status: u16, code: error.Sentence, reason: error.Sentence, field: Str) -> error.Error {
  error.with_field(error.new(status, reason, code), field)
}

// Browsers link to a path as it is, with an anchor after it. So it mustn't be able to name another
// host or a script, and browsers take a backslash for a slash, and skip tabs and line breaks.
fn is_site_path(path: Str) -> Bool {
  path.size <= max_path_bytes
    and path.starts_with("/")
    and not path.starts_with("//")
    and path.bytes.all(byte => byte >= ' ' and byte is not '\\' | '#' | 0x7f)
}
