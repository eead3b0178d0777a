// A shard as a browser gets it. It has all that's needed to show its results, and refers to nothing
// outside itself, so it can't be read against another build's list of pages.
import json { Json }
import ./index { Hit, Index, Place, finds, finds_in, is_ranked }
import ./site { Site }
import ./words { Letters, has_key, letters_of, text_of }

pub data ListedPage is Json { path: Text, title: Text }

// `page` is a position in the shard's `pages`.
pub data ListedPlace is Json { page: Size, anchor: Text, heading: Text }

// Each term has positions in `places`, best first, and those places' scores in the same order.
pub data Shard is Json {
  build: Text,
  key: Text,
  pages: List<ListedPage> = [],
  places: List<ListedPlace> = [],
  terms: Map<Text, List<Size>> = Map(),
  scores: Map<Text, List<Int>> = Map(),
}

// A title or a heading is repeated in many shards, so only this much is shown. All of it is
// indexed.
const max_label_bytes = 200

// The shard's place with this number links to `place`, and shows its title and its heading.
spec fn Shard.shows(self, number: Size, site: Site, place: Place) -> Bool {
  opaque
  site.pages.get(place.page) is some(entry)
    and entry.page.sections.get(place.section) is some(section)
    and @places.get(number) is some(listed)
    and listed.anchor == section.anchor
    and listed.heading == (section.headings.first() else "").first_bytes(200)
    and @pages.get(listed.page) is some(listed_page)
    and listed_page.path == entry.path
    and listed_page.title == entry.page.title.first_bytes(200)
}

// The shard names the site's build, and has no page or place that isn't the site's.
spec fn Shard.is_wholly_from(self, site: Site) -> Bool {
  @build == site.id
    and (every listed in @pages {
      any entry in site.pages {
        listed.path == entry.path and listed.title == entry.page.title.first_bytes(200)
      }
    })
    and every number in 0..@places.size {
      any place: Place { @shows(number, site, place) }
    }
}

// Each term belongs under the key, and lists only places that it should find.
spec fn Shard.has_only_matches(self, site: Site, key: [Char]) -> Bool {
  every term, numbers in @terms {
    has_key(letters_of(term), key) and every number in numbers {
      any place: Place {
        finds(site, letters_of(term), place) and @shows(number, site, place)
      }
    }
  }
}

// Each term that belongs under the key lists every place that it should find.
spec fn Shard.has_all_matches(self, site: Site, key: [Char]) -> Bool {
  every letters: Letters, place: Place {
    if has_key(letters, key) and finds(site, letters, place) {
      any term, numbers in @terms {
        letters_of(term) == letters and any number in numbers { @shows(number, site, place) }
      }
    }
  }
}

// Any match in the title scores above any in a heading, and that above any in the body.
spec fn suits(score: Int, site: Site, term: [Char], place: Place) -> Bool {
  finds(site, term, place)
    and (score >= 600) == finds_in(site, term, place, :title)
    and (score >= 300) == finds_in(site, term, place, :heading)
}

// Just the shard's terms have scores, one for each of their places, and the highest is first.
spec fn Shard.is_in_order(self, site: Site) -> Bool {
  (every term, _ in @scores { @terms.has(term) }) and every term, numbers in @terms {
    @scores.get(term) is some(scores)
      and scores.size == numbers.size
      and (every at in 1..scores.size { scores[at - 1] >= scores[at] })
      and every at in 0..scores.size {
        any place: Place {
          @shows(numbers[at], site, place) and suits(scores[at], site, letters_of(term), place)
        }
      }
  }
}

// This is the shard that a reader should get for `key`, while `site` is being served.
pub spec fn Shard.is_right_for(self, site: Site, key: [Char]) -> Bool {
  opaque
  letters_of(@key) == key
    and @is_wholly_from(site)
    and @has_only_matches(site, key)
    and @has_all_matches(site, key)
    and @is_in_order(site)
}

pub fn Shard.new(site: Site, indexed: Index, key: Letters) -> Shard {
  proved require indexed.is_of(site)
  claim result.is_right_for(site, key)

  ranked = indexed.terms(key)
  var places = Numbering<Place> {}
  (terms, scores) = number_terms(ranked, edit places)

  var pages = Numbering<Size> {}
  page_numbers = pages.numbers_of(places.items.map(place => place.page))
  listed_places = List.filled_by(places.items.size, at => {
    place = places.items[at]
    section = site.pages[place.page].page.sections[place.section]
    heading = label(section.headings.first() else "")
    ListedPlace { page: page_numbers[at], anchor: section.anchor, heading }
  })

  listed_pages = pages.items.map(number => {
    ListedPage { path: site.pages[number].path, title: label(site.pages[number].page.title) }
  })

  made = Shard {
    build: site.id,
    key: text_of(key),
    pages: listed_pages,
    places: listed_places,
    terms,
    scores,
  }

  prove every number, place in places.items { made.shows(number, site, place) }
  prove made.is_wholly_from(site)
  proof index.the_index_is_enough(indexed, site)
  proof lists_the_matches(made, site, key, ranked)
  proof lists_in_order(made, site, ranked)
  made
}

// The shard has just these terms, each with its places in their order.
spec fn Shard.lists(self, site: Site, ranked: Map<Letters, List<Hit>>) -> Bool {
  (every term, numbers in @terms {
    ranked.get(letters_of(term)) is some(found)
      and numbers.size == found.size
      and every at in 0..found.size { @shows(numbers[at], site, found[at].place) }
  })
    and every letters, _ in ranked {
      any term, _ in @terms { letters_of(term) == letters }
    }
}

proof fn lists_the_matches(made: Shard, site: Site, key: [Char], ranked: Map<Letters, List<Hit>>) {
  require made.lists(site, ranked)
  require every term, _ in ranked { has_key(term, key) }
  require every term: Letters, place: Place {
    (ranked.get(term) is some(found) and found.any(hit => hit.place == place))
      == (has_key(term, key) and finds(site, term, place))
  }

  claim made.has_only_matches(site, key)
  claim made.has_all_matches(site, key)
}

proof fn lists_in_order(made: Shard, site: Site, ranked: Map<Letters, List<Hit>>) {
  require made.lists(site, ranked), are_scores_of(made.scores, made.terms, ranked)
  require every term, hits in ranked {
    is_ranked(hits) and every hit in hits { suits(hit.score, site, term, hit.place) }
  }

  claim made.is_in_order(site)
}

spec fn are_scores_of(
  scores: Map<Text, List<Int>>,
  terms: Map<Text, List<Size>>,
  ranked: Map<Letters, List<Hit>>,
) -> Bool {
  (every term: Text { scores.has(term) == terms.has(term) }) and every term, its in scores {
    ranked.get(letters_of(term)) is some(found)
      and its.size == found.size
      and every at in 0..found.size { its[at] == found[at].score }
  }
}

// Returns each term as text with the numbers of its places in their order, and with their scores.
fn number_terms(
  ranked: Map<Letters, List<Hit>>,
  edit places: Numbering<Place>,
) -> (Map<Text, List<Size>>, Map<Text, List<Int>>) {
  claim every term, numbers in result.0 {
    ranked.get(letters_of(term)) is some(found)
      and places.stand_for(numbers, found.map(hit => hit.place))
  }

  claim every letters, _ in ranked {
    any term, _ in result.0 { letters_of(term) == letters }
  }

  claim are_scores_of(result.1, result.0, ranked)

  var terms = Map<Text, List<Size>>(), scores = Map<Text, List<Int>>()
  for letters, found in ranked {
    term = text_of(letters)
    terms[term] = places.numbers_of(found.map(hit => hit.place))
    scores[term] = found.map(hit => hit.score)
  }

  (terms, scores)
}

fn label(text: Str) -> Text { copy text.first_bytes(max_label_bytes) }

// Numbers items from 0, in the order that they're first seen.
type Numbering<T: Key + Plain> { items: List<T> = [], numbers: Map<T, Size> = Map() }
  claim every item, number in @numbers { @items.get(number) == item }

spec fn Numbering.stand_for(self, numbers: [Size], items: [T]) -> Bool {
  numbers.size == items.size and every at, number in numbers { @items.get(number) == items[at] }
}

fn Numbering.numbers_of(edit self, items: [T]) -> List<Size> {
  claim @stand_for(result, items)
  claim (old @items).is_prefix_of(@items)

  var numbers = List<Size>()
  numbers.reserve(items.size)
  for item in items { numbers.push(@number_of(item)) }

  numbers
}

fn Numbering.number_of(edit self, item: T) -> Size {
  if @numbers.get(item) is some(number) { return number }
  next = @items.size
  @numbers[item] = next
  @items.push(item)
  next
}
