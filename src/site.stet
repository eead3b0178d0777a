// The pages of one upload.
import codec
import json { Json }
import sha256
import ./page { Page }

pub data SitePage is Json { path: Text, page: Page }

// `id` is a hash of the pages, so it's the same after a restart, and whatever order they came in.
pub type Site { pub readonly id: Text, pub readonly pages: List<SitePage> }

pub fn Site.new(by_path: Map<Text, Page>) -> Site {
  pages = by_path.keys().sorted().map(path => SitePage { path, page: by_path[path] })
  var hash = sha256.Sha256.new()
  for page in pages { hash.add(json.encode(page)) }
  Site { id: codec.hex(hash.digest()[..12]), pages }
}
