// The inverted index: which places each term finds, best first, and which shard each term is in.
import ./site { Site }
import ./words { Letters, key_of, terms_of, words_in }

// A section of a page, by their positions in the site that was indexed.
pub data Place { page: Size, section: Size }

// How often a word or a term occurs in each part of a place.
data Counts { title: Size = 0, headings: Size = 0, body: Size = 0 }

fn Counts.add(edit self, more: Counts) {
  @title += more.title
  @headings += more.headings
  @body += more.body
}

type Occurrences = Map<Place, Counts>

// The words that begin with one key. Their prefixes take several times the memory, so those are
// only worked out for one shard at a time.
pub type WordGroup { pub readonly key: Letters, words: Map<Letters, Occurrences> = Map() }

pub type Index { pub readonly groups: Map<Letters, WordGroup> = Map() }

pub fn Index.new(site: Site) -> Index {
  var index = Index {}
  for number, entry in site.pages {
    page = entry.page
    for position, section in page.sections {
      place = Place { page: number, section: position }
      if position == 0 { index.add_text(page.title, place, Counts { title: 1 }) }
      for heading in section.headings { index.add_text(heading, place, Counts { headings: 1 }) }
      index.add_text(section.body, place, Counts { body: 1 })
    }
  }

  index
}

fn Index.add_text(edit self, text: Str, place: Place, each_word: Counts) {
  for word in words_in(text) {
    key = key_of(word)
    edit group = @groups.get_or_insert_by(key, () => WordGroup { key: copy key })
    group.words.get_or_insert(word, Map()).get_or_insert(place, Counts {}).add(each_word)
  }
}

// Returns the terms of this group's shard, each with the places that it finds, best first.
pub fn WordGroup.terms(self) -> Map<Letters, List<Place>> {
  var found = Map<Letters, Occurrences>()
  for word, occurrences in @words {
    for term in terms_of(word) {
      edit totals = found.get_or_insert(term, Map())
      for place, counts in occurrences { totals.get_or_insert(place, Counts {}).add(counts) }
    }
  }

  var terms = Map<Letters, List<Place>>()
  for term, occurrences in found { terms[term] = ranked(occurrences) }
  terms
}

// A match in the title beats any number in headings, and one in a heading beats any number in the
// body. Ties are in the order of the pages.
fn ranked(occurrences: Occurrences) -> List<Place> {
  var entries = occurrences.entry_list()
  entries.sort_by(it => {
    (-it.value.title, -it.value.headings, -it.value.body, it.key.page, it.key.section)
  })

  entries.map(it => it.key)
}
