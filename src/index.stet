// The inverted index: which places each term finds, best first, and which shard each term is in.
import ./page { Page }
import ./score { Fit, Kind, Match }
import ./site { Site }
import ./words { Letters, Word, has_key, words_in }

// A section of a page, by their positions in the site that was indexed.
pub data Place { page: Size, section: Size }

// A place that a term finds, and its score there.
pub data Hit { place: Place, score: Int }

// A word's own matches have no fit yet, since that depends on the term.
type Occurrences = Map<Place, Match>

// Where each word, or each term, occurs.
type Table<K: Key> = Map<K, Occurrences>

// The place has a match in a text of the kind `least`, or of a higher kind.
spec fn reaches(occurrences: Occurrences, place: Place, least: Kind) -> Bool {
  occurrences.get(place) is some(found) and found.kind.points >= least.points
}

spec fn lists<K: Key>(table: Table<K>, entry: K, place: Place, least: Kind) -> Bool {
  table.get(entry) is some(occurrences) and reaches(occurrences, place, least)
}

// The positions in a table of the words that have terms under each key.
type Groups = Map<Letters, Set<Size>>

spec fn is_in_group(groups: Groups, key: Letters, number: Size) -> Bool {
  groups.get(key) is some(group) and group.has(number)
}

spec fn is_grouping(groups: Groups, words: Table<Word>) -> Bool {
  every key: Letters, number: Size {
    is_in_group(groups, key, number)
      == (number < words.size and key.size == 3 and words.key_at(number).has_term(key))
  }
}

// Only words are kept. Their prefixes take several times the memory, so those are only worked out
// for one shard at a time.
pub type Index { words: Table<Word>, groups: Groups }
  claim is_grouping(@groups, @words)

// A page's title counts as part of its first section.
spec fn is_written(page: Page, position: Int, word: Word, least: Kind) -> Bool {
  page.sections.get(position) is some(section)
    and ((position == 0 and words_in(page.title).has(word))
      or (least is not :title and any heading in section.headings { words_in(heading).has(word) })
      or (least is :body and words_in(section.body).has(word)))
}

spec fn is_on_site(site: Site, word: Word, place: Place, least: Kind) -> Bool {
  place.page < site.pages.size
    and is_written(site.pages[place.page].page, place.section, word, least)
}

// The place has a word that the term matches, in a text of the kind `least` or a higher one.
pub spec fn finds_in(site: Site, term: [Char], place: Place, least: Kind) -> Bool {
  opaque
  any word: Word { word.has_term(term) and is_on_site(site, word, place, least) }
}

// What a search should find, with no index: the places with a word that the term matches.
pub spec fn finds(site: Site, term: [Char], place: Place) -> Bool {
  finds_in(site, term, place, :body)
}

// The index has every word of the site at its place, and nothing else.
pub spec fn Index.is_of(self, site: Site) -> Bool {
  every word: Word, place: Place, least: Kind {
    lists(@words, word, place, least) == is_on_site(site, word, place, least)
  }
}

pub fn Index.new(site: Site) -> Index {
  claim result.is_of(site)
  claim every term: Letters, place: Place {
    if finds(site, term, place) { result.keys().has(term[..3]) }
  }

  var words = Table<Word>()
  for number, entry in site.pages {
    invariant every word: Word, place: Place, least: Kind {
      lists(words, word, place, least)
        == (place.page < number and is_on_site(site, word, place, least))
    }

    add_page(edit words, entry.page, number)
  }

  groups = groups_of(words)
  Index { words, groups }
}

fn add_page(edit words: Table<Word>, page: Page, number: Size) {
  claim every word: Word, place: Place, least: Kind {
    lists(words, word, place, least)
      == (lists(old words, word, place, least)
        or (place.page == number and is_written(page, place.section, word, least)))
  }

  for position in 0..page.sections.size {
    invariant every word: Word, place: Place, least: Kind {
      lists(words, word, place, least)
        == (lists(old words, word, place, least)
          or (place.page == number
            and place.section < position
            and is_written(page, place.section, word, least)))
    }

    add_section(edit words, page, Place { page: number, section: position })
  }
}

fn add_section(edit words: Table<Word>, page: Page, at: Place) {
  claim every word: Word, place: Place, least: Kind {
    lists(words, word, place, least)
      == (lists(old words, word, place, least)
        or (place == at and is_written(page, at.section, word, least)))
  }

  section = page.sections[at.section]
  for done, heading in section.headings {
    invariant every word: Word, place: Place, least: Kind {
      lists(words, word, place, least)
        == (lists(old words, word, place, least)
          or (place == at
            and least is not :title
            and any i in 0..done { words_in(section.headings[i]).has(word) }))
    }

    add_words(edit words, words_in(heading), at, :heading)
  }

  if at.section == 0 { add_words(edit words, words_in(page.title), at, :title) }

  add_words(edit words, words_in(section.body), at, :body)
}

fn add_words(edit words: Table<Word>, found: [Word], at: Place, kind: Kind) {
  claim every word: Word, place: Place, least: Kind {
    lists(words, word, place, least)
      == (lists(old words, word, place, least)
        or (place == at and kind.points >= least.points and found.has(word)))
  }

  each_word = Match { kind, matching: 1, words: found.size }
  for done, next in found {
    invariant every word: Word, place: Place, least: Kind {
      lists(words, word, place, least)
        == (lists(old words, word, place, least)
          or (place == at and kind.points >= least.points and found[..done].has(word)))
    }

    words.get_or_insert(next, Map()).get_or_insert(at, Match {}).add(each_word)
  }
}

fn groups_of(words: Table<Word>) -> Groups {
  claim is_grouping(result, words)

  var groups = Groups()
  for number in 0..words.size {
    invariant every key: Letters, other: Size {
      is_in_group(groups, key, other)
        == (other < number and key.size == 3 and words.key_at(other).has_term(key))
    }

    add_to_groups(edit groups, words.key_at(number).keys(), number)
  }

  groups
}

fn add_to_groups(edit groups: Groups, keys: [Letters], number: Size) {
  claim every key: Letters, other: Size {
    is_in_group(groups, key, other)
      == (is_in_group(old groups, key, other) or (other == number and keys.has(key)))
  }

  for done, next in keys {
    invariant every key: Letters, other: Size {
      is_in_group(groups, key, other)
        == (is_in_group(old groups, key, other) or (other == number and keys[..done].has(key)))
    }

    groups.get_or_insert(next, Set()).add(number)
  }
}

// Returns the keys of the shards that have any terms.
pub fn Index.keys(self) -> List<Letters> { @groups.keys() }

pub spec fn Index.matches(self, term: [Char], place: Place, least: Kind) -> Bool {
  any word, occurrences in @words { word.has_term(term) and reaches(occurrences, place, least) }
}

// A search loses nothing by looking only in the index.
pub proof fn the_index_is_enough(index: Index, site: Site) {
  require index.is_of(site)
  claim every term: Letters, place: Place, least: Kind {
    index.matches(term, place, least) == finds_in(site, term, place, least)
  }
}

// The highest score is first.
pub spec fn is_ranked(hits: [Hit]) -> Bool {
  every i in 1..hits.size { hits[i - 1].score >= hits[i].score }
}

// Returns the terms of one shard, each with the places that it finds, best first.
pub fn Index.terms(self, key: Letters) -> Map<Letters, List<Hit>> {
  // Every term is in the shard that its first three letters name.
  claim every term, _ in result { term.size >= 3 and term[..3] == key }

  // A term finds a place exactly when it's a prefix, of three letters or more, of a word or a part
  // there.
  claim every term: Letters, place: Place {
    (result.get(term) is some(hits) and hits.any(hit => hit.place == place))
      == (has_key(term, key) and @matches(term, place, :body))
  }

  // A score has a kind's points exactly when the match is in a text of that kind, or a higher one.
  claim every term, hits in result {
    is_ranked(hits) and every hit in hits {
      every least: Kind {
        (hit.score >= least.points) == @matches(term, hit.place, least)
      }
    }
  }

  found = @occurrences_under(key)
  var terms = Map<Letters, List<Hit>>()
  for term, occurrences in found {
    invariant every done: Letters { terms.has(done) == (found.has(done) and not _rest.has(done)) }
    invariant every done, hits in terms { found.get(done) is some(its) and is_ranking(hits, its) }

    terms[term] = ranked(occurrences)
  }

  terms
}

fn Index.occurrences_under(self, key: Letters) -> Table<Letters> {
  claim every term, _ in result { has_key(term, key) }
  claim every term: Letters, place: Place, least: Kind {
    lists(result, term, place, least) == (has_key(term, key) and @matches(term, place, least))
  }

  group = @groups.get(key) else return Map()
  var found = Table<Letters>()
  for number in group {
    invariant every term, _ in found { has_key(term, key) }
    invariant every term: Letters, place: Place, least: Kind {
      lists(found, term, place, least)
        == (has_key(term, key) and any done in group {
          not _rest.has(done)
            and @words.key_at(done).has_term(term)
            and reaches(@words.value_at(done), place, least)
        })
    }

    add_terms(edit found, key, @words.key_at(number), @words.value_at(number))
  }

  found
}

fn add_terms(edit found: Table<Letters>, key: [Char], word: Word, occurrences: Occurrences) {
  claim every term: Letters {
    found.has(term) == ((old found).has(term) or (has_key(term, key) and word.has_term(term)))
  }

  claim every term: Letters, place: Place, least: Kind {
    lists(found, term, place, least)
      == (lists(old found, term, place, least)
        or (has_key(term, key) and word.has_term(term) and reaches(occurrences, place, least)))
  }

  terms = word.terms_under(key)
  for term in terms {
    invariant every done: Letters {
      found.has(done) == ((old found).has(done) or (terms.has(done) and not _rest.has(done)))
    }

    invariant every done: Letters, place: Place, least: Kind {
      lists(found, done, place, least)
        == (lists(old found, done, place, least)
          or (terms.has(done) and not _rest.has(done) and reaches(occurrences, place, least)))
    }

    add_all(edit found.get_or_insert(term, Map()), occurrences, Fit.of(term, word))
  }
}

fn add_all(edit totals: Occurrences, more: Occurrences, fit: Fit) {
  claim every place: Place, least: Kind {
    reaches(totals, place, least)
      == (reaches(old totals, place, least) or reaches(more, place, least))
  }

  for at, found in more {
    invariant every place: Place, least: Kind {
      reaches(totals, place, least)
        == (reaches(old totals, place, least)
          or (not _rest.has(place) and reaches(more, place, least)))
    }

    totals.get_or_insert(at, Match {}).add(Match { ..found, fit })
  }
}

spec fn is_ranking(hits: [Hit], occurrences: Occurrences) -> Bool {
  is_ranked(hits)
    and (every place, _ in occurrences {
      any hit in hits { hit.place == place }
    })
    and every hit in hits {
      occurrences.get(hit.place) is some(found)
        and found.kind.points <= hit.score < found.kind.points + 300
    }
}

// Ties are in the order of the pages, and then down the page.
fn ranked(occurrences: Occurrences) -> List<Hit> {
  claim is_ranking(result, occurrences)

  var hits = occurrences.map((place, found) => Hit { place, score: found.score() })
  hits.sort_by(hit => (-hit.score, hit.place.page, hit.place.section))
  hits
}
