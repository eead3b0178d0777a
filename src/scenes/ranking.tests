// Which terms find a place, with what score and in what order.
import server/scenarios { anonymous, kill, start }
import /src/main { with_server }
import ./helpers { build_job, find, scored, upload, upload_alphas, upload_page }

with scenarios

const files_site: List<(Str, Str)> = [
  (
    "/a",
    `<title>Files</title><h2 id="read">fs.readFile(path)</h2><p>Reads a file.</p><h2 id="file">File</h2><p>Read the file, then close the file.</p>`,
  ),
  ("/b", "<title>Notes</title><p>Fixed XMLHttpRequest, utf8Decode and getURLs in one file.</p>"),
]

test "a browser finds pages and anchors in the shard for what's typed" {
  with_server(() => {
    reply = upload(build_job(), [
      ("/faq", `<h2 id="slow">Slow?</h2>Reinstall, or install a résumé`),
      ("/setup", `<title>Installing</title><h2 id="linux">Install on Linux</h2>`),
    ])

    expect reply.int_at("shards") == 5 and reply.body == anonymous().get("/build").body
    expect find("inst") == ["/setup#", "/setup#linux", "/faq#slow"]
    expect find("installi") == ["/setup#"]
    expect find("résu") == ["/faq#slow"]
    expect find("zebra").is_empty()
    for key in ["in", "inst", "INS", "i%20n"] {
      expect anonymous().get("/shards/{key}").status() == 404
    }
  })
}

test "a shard has the score of each term's places, highest first, and again after a restart" {
  with_server(() => {
    _ = upload(build_job(), files_site)
    for _ in 0..2 {
      expect scored("file") == ["/a# 699", "/a#file 599", "/a#read 449", "/b# 209"]
      expect scored("fil") == ["/a# 699", "/a#file 399", "/a#read 349", "/b# 9"]
      expect scored("readfile") == ["/a#read 549"]
      expect anonymous().get("/shards/zzz").json_at("scores") == `{}`
      kill()
      start([])
    }
  })
}

test "a name is found by its parts" {
  with_server(() => {
    _ = upload(build_job(), files_site)
    for term in ["xml", "http", "request", "decode"] { expect scored(term) == ["/b# 109"] }
    expect scored("xmlhttp") == ["/b# 9"]
    expect find("httprequest").is_empty() and find("url").is_empty()
  })
}

test "accents matter, and text without spaces is found only from its start" {
  with_server(() => {
    upload_page(build_job(), "<p>résumé 搜索文档索引</p>")
    expect scored("résumé") == ["/p# 209"] and scored("搜索文") == ["/p# 9"]
    expect find("resume").is_empty() and find("文档索引").is_empty()
  })
}

test "a place gets the score of its best heading, and ties go down the page" {
  with_server(() => {
    html = `<h2 id="z">Setup</h2><h2>Setup for the first time</h2><h2 id="y">Setup</h2>`
    _ = upload(build_job(), [("/p", html)])
    expect scored("setup") == ["/p#z 599", "/p#y 599"] and scored("first") == ["/p#z 519"]

    _ = upload(build_job(), [
      ("/p", `<h2 id="z">Setup</h2><h2 id="y">Setup</h2><h2>Setup</h2>setup`),
    ])
    expect scored("setup") == ["/p#z 599", "/p#y 599"]
  })
}

test "pages that tie go by their paths' bytes" {
  with_server(() => {
    _ = upload_alphas(build_job(), ["/é", "/a/b", "/a.html", "/B", "/9", "/10"])
    expect scored("alpha")
      == ["/10# 209", "/9# 209", "/B# 209", "/a.html# 209", "/a/b# 209", "/é# 209"]
  })
}

test "a body is scored by the share of its words that match, each counted once" {
  with_server(() => {
    (often, rare) = ("<p>{"cache ".repeat(20)}</p>", "<p>cache{" word".repeat(999)}</p>")
    _ = upload(build_job(), [("/d", often), ("/e", rare), ("/f", "<p>cacheCache word</p>")])
    expect scored("cache") == ["/d# 299", "/e# 200", "/f# 109"]
  })
}
