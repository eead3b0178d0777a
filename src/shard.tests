import ./html_page

fn shard_of(pages: [(Str, Str)], key: Str) -> Shard {
  uploaded = Site(Map.of(pages, ((path, html)) => (copy path, html_page.read_page(html))))
  Shard(uploaded, Index(uploaded), key.char_list())
}

test "a shard lists its terms, and only the pages and anchors that they find" {
  shard = shard_of(
    [
      ("/a", `<title>Start</title>Keys <h2 id="use">Usage</h2> a key <h2 id="end">End</h2>`),
      ("/b", "<title>Other</title>Nothing"),
      ("/c", `<title>Access</title><h2 id="keys">API keys</h2>`),
    ],
    "key",
  )

  expect shard.key == "key"
  expect json.encode(shard.pages)
    == `[{"path":"/c","title":"Access"},{"path":"/a","title":"Start"}]`
  expect shard.places == [
    ListedPlace { page: 0, anchor: "keys", heading: "API keys" },
    ListedPlace { page: 1, anchor: "use", heading: "Usage" },
    ListedPlace { page: 1, anchor: "", heading: "" },
  ]

  expect json.encode(shard.terms) == `{"key":[0,1,2],"keys":[0,2]}`
  expect json.encode(shard.scores) == `{"key":[349,209,9],"keys":[549,209]}`
}

test "a long title or heading is cut for display, but all of it is indexed" {
  long = "é ".repeat(100) + "last"
  shard = shard_of([("/a", "<title>{long}</title><h2 id=a>{long}</h2>")], "las")
  expect shard.pages[0].title == "é ".repeat(66) + "é"
  expect shard.places[1].heading == shard.pages[0].title
  expect shard.terms.get("last") is some([0, 1])
}
