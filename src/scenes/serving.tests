// How the shards and the module are cached and compressed.
import gzip
import server/scenarios { anonymous, kill, start }
import /src/main { with_server }
import ./helpers { build_job, upload, upload_page }

with scenarios

test "a browser's copy of a shard is current until the pages change" {
  with_server(() => {
    job = build_job()
    _ = upload(job, [("/a", "one")])
    path = each("/shards/one", "/shards/two")
    first = anonymous().get(path)
    expect first.header("cache-control") == "public, no-cache"

    browser = anonymous().with_header("if-none-match", first.header("etag"))
    _ = upload(job, [("/a", "one")])
    kill()
    start([])
    expect browser.get(path).status() == 304
    _ = upload(job, [("/b", "one two")])
    expect browser.get(path).status() == 200
  })
}

test "anyone gets the search module, or 304 if their copy is current" {
  with_server(() => {
    first = anonymous().get("/search.js")
    expect first.status() == 200 and first.contains("export async function search(")
    expect first.header("content-type") == "text/javascript; charset=utf-8"
    expect first.header("cache-control") == "public, no-cache"

    kill()
    start([])
    for (tag, status) in [(copy first.header("etag"), 304), (`"older"`, 200)] {
      expect anonymous().with_header("if-none-match", tag).get("/search.js").status() == status
    }
  })
}

test "a browser gets the smallest copy that it accepts" {
  with_server(() => {
    html = List.filled_by(300, n => "<h2 id=s{n}>Section {n}</h2>").join("")
    _ = upload(build_job(), [("/a", html)])
    plain = anonymous().get("/shards/sec")
    expect not plain.contains("content-encoding")

    browser =
      anonymous().with_header("sec-fetch-site", "same-origin").with_header("sec-fetch-mode", "cors")
    gzipped = browser.with_header("accept-encoding", "gzip").get("/shards/sec")
    expect gzipped.header("content-encoding") == "gzip"
    expect gzip.decompress(gzipped.bytes(), 1 << 20) == plain.bytes()

    best = browser.with_header("accept-encoding", "gzip, deflate, br, zstd").get("/shards/sec")
    expect best.bytes() == gzipped.bytes() and best.bytes().size < plain.bytes().size
  })
}

test "a small shard is sent uncompressed" {
  with_server(() => {
    upload_page(build_job(), "<p>alpha</p>")
    reply = anonymous().with_header("accept-encoding", "gzip").get("/shards/alp")
    expect reply.status() == 200 and not reply.contains("content-encoding")
    expect reply.json_at("terms.alpha") == "[0]"
  })
}
