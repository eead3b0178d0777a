import ./page { Page, Section }

fn index_of(pages: [Page]) -> Index {
  var by_path = Map<Text, Page>()
  for number, page in pages { by_path["/{number.zero_pad(6)}"] = page }
  Index(Site(by_path))
}

// Returns the (page, section) of each place that `typed` finds, in the one shard that should have
// it.
fn search(index: Index, typed: Str) -> List<(Int, Int)> {
  term = typed.char_list()
  terms = index.terms(copy term.first_items(3))
  places = terms.get(term) else return []
  places.map(place => (Int(place.page), Int(place.section)))
}

test "a title outranks headings, and a heading outranks a body" {
  index = index_of([
    Page { sections: [Section { body: "install" }, Section { body: "install installer instant" }] },
    Page { sections: [Section {}, Section { headings: ["Installing", "Instances"] }] },
    Page { title: "Install", sections: [Section {}, Section { body: "install" }] },
  ])

  expect search(index, "inst") == [(2, 0), (1, 1), (0, 1), (0, 0), (2, 1)]
  expect search(index, "installe") == [(0, 1)]
  expect search(index, each("in", "nst", "installs")).is_empty()
}

// Few words, which share prefixes and keys, so that generated pages overlap.
table ModelWord | text: Str       | whole: Str      | parts: Str {
  short         | "an"            | "an"            | ""
  three         | "and"           | "and"           | ""
  android       | "android"       | "android"       | ""
  andes         | "Andes"         | "andes"         | ""
  ant           | "ant"           | "ant"           | ""
  accented      | "añadir"        | "añadir"        | ""
  divided       | "antOfAndes"    | "antofandes"    | "ant andes"
  repeated      | "andAndAndroid" | "andandandroid" | "and and android"
  undivided     | "ANDANDANDROID" | "andandandroid" | ""
  acronym       | "ANDes"         | "andes"         | "des"
}

fn ModelWord.pieces(self) -> List<Text> { "{@whole} {@parts}".words().map(it => copy it) }

data ModelSection { headings: List<List<ModelWord>>, body: List<ModelWord> }
data ModelPage { title: List<ModelWord>, top: ModelSection, rest: List<ModelSection> }

fn ModelPage.sections(self) -> List<ModelSection> { [copy @top] + @rest }

fn written(words: [ModelWord]) -> Text { words.map(word => word.text).join(" ") }

fn ModelPage.to_page(self) -> Page {
  sections = @sections().map(section => {
    Section { headings: section.headings.map(it => written(it)), body: written(section.body) }
  })

  Page { title: written(@title), sections }
}

// The spec's words, with no index: scan every section for words or parts that begin with what was
// typed.
fn scan(pages: [ModelPage], typed: Str) -> List<(Int, Int)> {
  if typed.char_count() < 3 { return [] }
  var found = List<(Int, Int, Int, Int, Int)>()
  for number, page in pages {
    for position, section in page.sections() {
      title = if position == 0 { matches(page.title, typed) } else { 0 }
      headings = section.headings.sum(heading => matches(heading, typed))
      body = matches(section.body, typed)
      if title + headings + body > 0 { found.push((-title, -headings, -body, number, position)) }
    }
  }

  found.sorted().map(row => (row.3, row.4))
}

fn matches(words: [ModelWord], typed: Str) -> Int {
  words.count(word => word.pieces().any(piece => piece.starts_with(typed)))
}

test "the index finds just what a scan of the pages finds, and has no other terms" (
  pages: List<ModelPage>,
) {
  index = index_of(pages.map(page => page.to_page()))

  var expected = Set<Text>()
  for piece in ModelWord.all.flat_map(word => word.pieces()) {
    var typed = ""
    for letter in piece.chars {
      typed.push_char(letter)
      expect search(index, typed) == scan(pages, typed)
      if not scan(pages, typed).is_empty() { expected.add(typed) }
    }
  }

  var listed = List<Text>()
  for key in index.keys() {
    listed.append(index.terms(key).map((term, _) => words.text_of(term)))
  }

  expect listed.sorted() == expected.keys().sorted()
}
