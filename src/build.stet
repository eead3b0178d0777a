// Every shard of one upload, compressed and ready to send.
import codec
import json { Json }
import parallel
import sha256
import server/compression { Precompressed }
import server/http { Request, Response }
import ./index { Index }
import ./shard { Shard }
import ./site { Site }
import ./words { Letters, text_of }

// A Build is made whole from one Site and never edited, so it can't hold a shard of another.
pub type Build { pub readonly id: Text, page_count: Size, shards: Map<Letters, Precompressed> }

pub fn Build.new(site: Site) -> Build {
  claim result.id == site.id

  groups = Index(site).groups
  shards = parallel.map(
    groups.keys(),
    key => (copy key, Precompressed(response_of(Shard(site, groups[key])))),
  )
  Build { id: site.id, page_count: site.pages.size, shards: Map.of_pairs(shards) }
}

pub data Summary is Json { build: Text, pages: Size, shards: Size }

pub fn Build.summary(self) -> Summary {
  Summary { build: @id, pages: @page_count, shards: @shards.size }
}

// A key that no word begins with has an empty shard, so that a browser needs no special case.
pub fn Build.response_for(self, key: [Char], request: Request) -> Response {
  if @shards.get(key) is some(kept) { return kept.response_for(request) }
  var empty = response_of(Shard { build: @id, key: text_of(key) })
  empty.apply_conditions(request)
  empty
}

// A browser may keep a shard, but has to ask whether it's current, or it could show a removed page.
// The tag is weak because the compressed copy shares it.
fn response_of(listing: Shard) -> Response {
  body = json.encode(listing)
  version = http.Version { tag: codec.hex(sha256.sha256(body)[..12]), weak: true }
  http.json(200, body).header("cache-control", "public, no-cache").header("etag", version.etag())
}
