import ./page { Page, Section }

fn index_of(pages: [Page]) -> Index {
  var by_path = Map<Text, Page>()
  for number, page in pages { by_path["/{number.zero_pad(6)}"] = page }
  Index(Site(by_path))
}

// Returns the (page, section, score) of each place that `typed` finds, in the one shard that should
// have it.
fn search(index: Index, typed: Str) -> List<(Int, Int, Int)> {
  term = typed.char_list()
  terms = index.terms(copy term.first_items(3))
  hits = terms.get(term) else return []
  hits.map(hit => (Int(hit.place.page), Int(hit.place.section), hit.score))
}

test "a title outranks headings, and a heading outranks a body" {
  index = index_of([
    Page { sections: [Section { body: "install" }, Section { body: "install installer instant" }] },
    Page { sections: [Section {}, Section { headings: ["Installing", "Instances"] }] },
    Page { title: "Install", sections: [Section {}, Section { body: "install" }] },
  ])

  expect search(index, "inst") == [(2, 0, 699), (1, 1, 399), (0, 1, 29), (0, 0, 9), (2, 1, 9)]
  expect search(index, "installe") == [(0, 1, 9)]
  expect search(index, each("in", "nst", "installs")).is_empty()
}

test "the worst match in a title or a heading outranks the best in the next kind of text" {
  long = "word ".repeat(100) + "cached"
  index = index_of([
    Page { sections: [Section { body: "cache ".repeat(1000) }, Section { headings: [long] }] },
    Page { title: long, sections: [Section {}, Section { headings: ["Cache"] }] },
  ])

  expect search(index, "cache") == [(1, 0, 600), (1, 1, 599), (0, 1, 300), (0, 0, 299)]
}

test "a place's texts are scored apart" {
  top = Section { headings: ["Cached", "The cache size"], body: "cache" }
  index = index_of([Page { sections: [top] }, Page { title: "Cached pages", sections: [top] }])
  expect search(index, "cache") == [(1, 0, 649), (0, 0, 533)]
  expect search(index, "cach") == [(1, 0, 649), (0, 0, 399)]
}

// Few words, which share prefixes and keys, so that generated pages overlap.
table ModelWord | text: Str       | whole: Str      | parts: Str {
  short         | "an"            | "an"            | ""
  three         | "and"           | "and"           | ""
  android       | "android"       | "android"       | ""
  andes         | "Andes"         | "andes"         | ""
  ant           | "ant"           | "ant"           | ""
  accented      | "añadir"        | "añadir"        | ""
  divided       | "antOfAndes"    | "antofandes"    | "ant andes"
  repeated      | "andAndAndroid" | "andandandroid" | "and and android"
  undivided     | "ANDANDANDROID" | "andandandroid" | ""
  acronym       | "ANDes"         | "andes"         | "des"
}

fn ModelWord.pieces(self) -> List<Text> { "{@whole} {@parts}".words().map(it => copy it) }

data ModelSection { headings: List<List<ModelWord>>, body: List<ModelWord> }
data ModelPage { title: List<ModelWord>, top: ModelSection, rest: List<ModelSection> }

fn ModelPage.sections(self) -> List<ModelSection> { [copy @top] + @rest }

fn written(words: [ModelWord]) -> Text { words.map(word => word.text).join(" ") }

fn ModelPage.to_page(self) -> Page {
  sections = @sections().map(section => {
    Section { headings: section.headings.map(it => written(it)), body: written(section.body) }
  })

  Page { title: written(@title), sections }
}

// The spec's words, with no index: score every text of every section for what was typed.
fn scan(pages: [ModelPage], typed: Str) -> List<(Int, Int, Int)> {
  if typed.char_count() < 3 { return [] }
  var found = List<(Int, Int, Int)>()
  for number, page in pages {
    for position, section in page.sections() {
      var texts = section.headings.map(heading => (300, copy heading))
      texts.push((0, section.body))
      if position == 0 { texts.push((600, page.title)) }

      scores = texts.filter_map(((points, text)) => score_text(text, points, typed))
      if scores.max() is some(best) { found.push((-best, number, position)) }
    }
  }

  found.sorted().map(row => (row.1, row.2, -row.0))
}

fn score_text(text: [ModelWord], points: Int, typed: Str) -> Int? {
  n = text.count(word => word.whole.char_count() >= 3)
  m = text.count(word => word.pieces().any(piece => piece.starts_with(typed)))
  if m == 0 { return none }

  is_word = text.any(word => word.whole == typed)
  is_part = text.any(word => word.parts.words().has(typed))
  bonus = if is_word { 200 } else if is_part { 100 } else { 0 }
  points + bonus + if points > 0 { 99 / n } else { min(1000 * m / (n + 100), 99) }
}

test "the index finds just what a scan of the pages finds, and has no other terms" (
  pages: List<ModelPage>,
) {
  index = index_of(pages.map(page => page.to_page()))

  var expected = Set<Text>()
  for piece in ModelWord.all.flat_map(word => word.pieces()) {
    var typed = ""
    for letter in piece.chars {
      typed.push_char(letter)
      expect search(index, typed) == scan(pages, typed)
      if not scan(pages, typed).is_empty() { expected.add(typed) }
    }
  }

  var listed = List<Text>()
  for key in index.keys() {
    listed.append(index.terms(key).map((term, _) => words.text_of(term)))
  }

  expect listed.sorted() == expected.keys().sorted()
}
