// The pages of one upload.
import codec
import json { Json }
import sha256
import ./page { Page }

pub data SitePage is Json { path: Text, page: Page }

// `id` is a hash of the pages, so it's the same after a restart, and whatever order they came in.
pub type Site { pub readonly id: Text, pub readonly pages: List<SitePage> }
  claim @id == hash_of(@pages)
  claim every i in 0..@pages.size {
    every j in 0..i { @pages[j].path < @pages[i].path }
  }

pub spec fn Site.has(self, path: Text, page: Page) -> Bool {
  any entry in @pages { entry.path == path and entry.page == page }
}

pub fn Site.new(by_path: Map<Text, Page>) -> Site {
  claim every path: Text, page: Page { result.has(path, page) == (by_path.get(path) == page) }

  pages = by_path.keys().sorted().map(path => SitePage { path, page: by_path[path] })
  Site { id: hash_of(pages), pages }
}

fn hash_of(pages: [SitePage]) -> Text {
  var hash = sha256.Sha256.new()
  for page in pages { hash.add(json.encode(page)) }
  codec.hex(hash.digest()[..12])
}

// Sites with the same pages are the same in their order and their id too.
pub proof fn pages_decide_site(a: Site, b: Site) {
  require every path: Text, page: Page { a.has(path, page) == b.has(path, page) }
  claim a == b

  prove every entry in a.pages { b.has(entry.path, entry.page) }
  prove every entry in b.pages { a.has(entry.path, entry.page) }

  same_members_sorted(a.pages, b.pages, (x, y) => x.path < y.path)
}
