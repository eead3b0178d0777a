// The inverted index: which places each term finds, best first, and which shard each term is in.
import ./page { Page }
import ./score { Fit, Kind, Match }
import ./site { Site }
import ./words { Letters, Word, has_key, words_in }

// A section of a page, by their positions in the site that was indexed.
pub data Place { page: Size, section: Size }

// A place that a term finds, and its score there.
pub data Hit { place: Place, score: Int }

// A word's own matches have no fit yet, since that depends on the term.
type Occurrences = Map<Place, Match>

// Where each word, or each term, occurs.
type Table<K: Key> = Map<K, Occurrences>

spec fn lists<K: Key>(table: Table<K>, entry: K, place: Place) -> Bool {
  table.get(entry) is some(occurrences) and occurrences.has(place)
}

// The positions in a table of the words that have terms under each key.
type Groups = Map<Letters, Set<Size>>

spec fn is_grouping(groups: Groups, words: Table<Word>) -> Bool {
  every key: Letters, number: Size {
    (groups.get(key) is some(group) and group.has(number))
      == (number < words.size and key.size == 3 and words.key_at(number).has_term(key))
  }
}

// Only words are kept. Their prefixes take several times the memory, so those are only worked out
// for one shard at a time.
pub type Index { words: Table<Word>, groups: Groups }
  claim is_grouping(@groups, @words)

// A page's title counts as part of its first section.
spec fn is_written(page: Page, position: Int, word: Word) -> Bool {
  page.sections.get(position) is some(section)
    and ((position == 0 and words_in(page.title).has(word))
      or (any heading in section.headings { words_in(heading).has(word) })
      or words_in(section.body).has(word))
}

spec fn is_on_site(site: Site, word: Word, place: Place) -> Bool {
  place.page < site.pages.size and is_written(site.pages[place.page].page, place.section, word)
}

// What a search should find, with no index: the places with a word that the term matches.
pub spec fn finds(site: Site, term: [Char], place: Place) -> Bool {
  opaque
  any word: Word { word.has_term(term) and is_on_site(site, word, place) }
}

// The index has every word of the site at its place, and nothing else.
pub spec fn Index.is_of(self, site: Site) -> Bool {
  every word: Word, place: Place { lists(@words, word, place) == is_on_site(site, word, place) }
}

pub fn Index.new(site: Site) -> Index {
  claim result.is_of(site)
  claim every term: Letters, place: Place {
    if finds(site, term, place) { result.keys().has(term[..3]) }
  }

  var words = Table<Word>()
  for number, entry in site.pages {
    invariant every word: Word, place: Place {
      lists(words, word, place) == (place.page < number and is_on_site(site, word, place))
    }

    add_page(edit words, entry.page, number)
  }

  groups = groups_of(words)
  Index { words, groups }
}

fn add_page(edit words: Table<Word>, page: Page, number: Size) {
  claim every word: Word, place: Place {
    lists(words, word, place)
      == (lists(old words, word, place)
        or (place.page == number and is_written(page, place.section, word)))
  }

  for position in 0..page.sections.size {
    invariant every word: Word, place: Place {
      lists(words, word, place)
        == (lists(old words, word, place)
          or (place.page == number
            and place.section < position
            and is_written(page, place.section, word)))
    }

    add_section(edit words, page, Place { page: number, section: position })
  }
}

fn add_section(edit words: Table<Word>, page: Page, at: Place) {
  claim every word: Word, place: Place {
    lists(words, word, place)
      == (lists(old words, word, place) or (place == at and is_written(page, at.section, word)))
  }

  section = page.sections[at.section]
  for done, heading in section.headings {
    invariant every word: Word, place: Place {
      lists(words, word, place)
        == (lists(old words, word, place)
          or (place == at and any i in 0..done { words_in(section.headings[i]).has(word) }))
    }

    add_words(edit words, words_in(heading), at, :heading)
  }

  if at.section == 0 { add_words(edit words, words_in(page.title), at, :title) }

  add_words(edit words, words_in(section.body), at, :body)
}

fn add_words(edit words: Table<Word>, found: [Word], at: Place, kind: Kind) {
  claim every word: Word, place: Place {
    lists(words, word, place)
      == (lists(old words, word, place) or (place == at and found.has(word)))
  }

  each_word = Match { kind, matching: 1, words: found.size }
  for done, next in found {
    invariant every word: Word, place: Place {
      lists(words, word, place)
        == (lists(old words, word, place) or (place == at and found[..done].has(word)))
    }

    words.get_or_insert(next, Map()).get_or_insert(at, Match {}).add(each_word)
  }
}

fn groups_of(words: Table<Word>) -> Groups {
  claim is_grouping(result, words)

  var groups = Groups()
  for number in 0..words.size {
    for key in words.key_at(number).keys() { groups.get_or_insert(key, Set()).add(number) }
  }

  groups
}

// Returns the keys of the shards that have any terms.
pub fn Index.keys(self) -> List<Letters> { @groups.keys() }

pub spec fn Index.matches(self, term: [Char], place: Place) -> Bool {
  any word, occurrences in @words { word.has_term(term) and occurrences.has(place) }
}

// A search loses nothing by looking only in the index.
pub proof fn the_index_is_enough(index: Index, site: Site) {
  require index.is_of(site)
  claim every term: Letters, place: Place { index.matches(term, place) == finds(site, term, place) }
}

// Returns the terms of one shard, each with the places that it finds, best first.
pub fn Index.terms(self, key: Letters) -> Map<Letters, List<Hit>> {
  // Every term is in the shard that its first three letters name.
  claim every term, _ in result { term.size >= 3 and term[..3] == key }

  // A term finds a place exactly when it's a prefix, of three letters or more, of a word or a part
  // there.
  claim every term: Letters, place: Place {
    (result.get(term) is some(hits) and hits.any(hit => hit.place == place))
      == (has_key(term, key) and @matches(term, place))
  }

  group = @groups.get(key) else return Map()
  var found = Table<Letters>()
  for number in group {
    add_terms(edit found, key, @words.key_at(number), @words.value_at(number))
  }

  var terms = Map<Letters, List<Hit>>()
  for term, occurrences in found {
    invariant every done: Letters { terms.has(done) == (found.has(done) and not _rest.has(done)) }
    invariant every done, hits in terms {
      every place: Place {
        hits.any(hit => hit.place == place) == lists(found, done, place)
      }
    }

    terms[term] = ranked(occurrences)
  }

  terms
}

fn add_terms(edit found: Table<Letters>, key: [Char], word: Word, occurrences: Occurrences) {
  claim every term: Letters {
    found.has(term) == ((old found).has(term) or (has_key(term, key) and word.has_term(term)))
  }

  claim every term: Letters, place: Place {
    lists(found, term, place)
      == (lists(old found, term, place)
        or (has_key(term, key) and word.has_term(term) and occurrences.has(place)))
  }

  for term in word.terms_under(key) {
    add_all(edit found.get_or_insert(term, Map()), occurrences, Fit.of(term, word))
  }
}

fn add_all(edit totals: Occurrences, more: Occurrences, fit: Fit) {
  claim every place: Place {
    totals.has(place) == ((old totals).has(place) or more.has(place))
  }

  for place, found in more {
    totals.get_or_insert(place, Match {}).add(Match { ..found, fit })
  }
}

// The highest score is first. Ties are in the order of the pages, and then down the page.
fn ranked(occurrences: Occurrences) -> List<Hit> {
  claim every place: Place {
    result.any(hit => hit.place == place) == occurrences.has(place)
  }

  var hits = occurrences.map((place, found) => Hit { place, score: found.score() })
  hits.sort_by(hit => (-hit.score, hit.place.page, hit.place.section))
  hits
}
