// A shard as a browser gets it. It has all that's needed to show its results, and refers to nothing
// outside itself, so it can't be read against another build's list of pages.
import json { Json }
import ./index { Place, WordGroup }
import ./site { Site }
import ./words { text_of }

pub data ListedPage is Json { path: Text, title: Text }

// `page` is a position in the shard's `pages`.
pub data ListedPlace is Json { page: Size, anchor: Text, heading: Text }

// Each term has positions in `places`, best first.
pub data Shard is Json {
  build: Text,
  key: Text,
  pages: List<ListedPage> = [],
  places: List<ListedPlace> = [],
  terms: Map<Text, List<Size>> = Map(),
}

// A title or a heading is repeated in many shards, so only this much is shown. All of it is
// indexed.
const max_label_bytes = 200

// `group` comes from the index of `site`.
pub fn Shard.new(site: Site, group: WordGroup) -> Shard {
  // A shard names one build, and lists no page but that build's.
  claim result.build == site.id
  claim every listed in result.pages {
    any entry in site.pages { entry.path == listed.path }
  }

  var places = Numbering<Place> {}, terms = Map<Text, List<Size>>()
  for term, found in group.terms() {
    terms[text_of(term)] = found.map(place => places.number_of(place))
  }

  var pages = Numbering<Size> {}
  listed_places = places.items().map(place => {
    section = site.pages[place.page].page.sections[place.section]
    heading = label(section.headings.first() else "")
    ListedPlace { page: pages.number_of(place.page), anchor: section.anchor, heading }
  })

  listed_pages = pages.items().map(number => {
    ListedPage { path: site.pages[number].path, title: label(site.pages[number].page.title) }
  })

  Shard {
    build: site.id,
    key: text_of(group.key),
    pages: listed_pages,
    places: listed_places,
    terms,
  }
}

fn label(text: Str) -> Text { copy text.first_bytes(max_label_bytes) }

// Numbers items from 0, in the order that they're first seen.
type Numbering<T: Key + Plain> { numbers: Map<T, Size> = Map() }

fn Numbering.number_of(edit self, item: T) -> Size {
  if @numbers.get(item) is some(number) { return number }
  next = @numbers.size
  @numbers[item] = next
  next
}

fn Numbering.items(self) -> List<T> { @numbers.keys() }
