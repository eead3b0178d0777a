// Every shard of one upload, compressed and ready to send.
import codec
import json { Json }
import parallel
import sha256
import server/compression { Precompressed }
import server/http { Request, Response }
import ./index { Index, Place, finds }
import ./shard { Shard }
import ./site { Site }
import ./words { Letters, has_key, text_of }

// A shard's response, and the shard that it was made from.
type KeptShard { copies: Precompressed, listing: ProofOnly<Shard> }
  claim identical(@copies, compressed(@listing))

fn KeptShard.new(listing: Shard) -> KeptShard {
  KeptShard { copies: compressed(listing), listing: proof_only(listing) }
}

fn KeptShard.response_for(self, request: Request) -> Response {
  claim last Precompressed.response_for(copies, _) returned sent
    and identical(copies, @copies)
    and identical(sent, result)

  @copies.response_for(request)
}

fn compressed(listing: Shard) -> Precompressed {
  claim before Precompressed.new(response) { has_body(response, listing) }
  claim last Precompressed.new returned made and identical(made, result)

  Precompressed(response_of(listing))
}

// The response's body is JSON that reads back as this shard.
spec fn has_body(response: Response, listing: Shard) -> Bool {
  response.bytes() is some(body) and json.spells(body, listing)
}

// A Build is made whole from one Site and never edited.
pub type Build {
  pub readonly id: Text,
  pub readonly site: ProofOnly<Site>,
  page_count: Size,
  shards: Map<Letters, KeptShard>,
}
  claim @id == @site.id and @page_count == @site.pages.size
  // Each shard is kept under its own key, and is of this build's site.
  claim every key, kept in @shards { kept.listing.is_right_for(@site, key) }
  // No term that should find something is left without a shard.
  claim every term: Letters, place: Place {
    if finds(@site, term, place) { term.size >= 3 and @shards.has(term[..3]) }
  }

pub fn Build.new(site: Site) -> Build {
  claim result.id == site.id
  claim result.site == site

  indexed = Index(site)
  shards = parallel.map(indexed.keys(), key => (copy key, KeptShard(Shard(site, indexed, key))))
  Build {
    id: site.id,
    site: proof_only(site),
    page_count: site.pages.size,
    shards: Map.of_pairs(shards),
  }
}

pub data Summary is Json { build: Text, pages: Size, shards: Size }

pub fn Build.summary(self) -> Summary {
  Summary { build: @id, pages: @page_count, shards: @shards.size }
}

// A key that no word begins with has an empty shard, so that a browser needs no special case.
pub fn Build.response_for(self, key: [Char], request: Request) -> Response {
  // The response is made from the right shard for this key, whether that was kept or is empty.
  claim (last KeptShard.response_for(kept, _) returned sent
      and kept.listing.is_right_for(@site, key)
      and identical(sent, result))
    or (last uncompressed_response(listing, _) returned sent
      and listing.is_right_for(@site, key)
      and identical(sent, result))

  if @shards.get(key) is some(kept) { return kept.response_for(request) }
  empty = Shard { build: @id, key: text_of(key) }
  uncompressed_response(empty, request)
}

fn uncompressed_response(listing: Shard, request: Request) -> Response {
  claim if result.status == 200 { has_body(result, listing) }

  var response = response_of(listing)
  response.apply_conditions(request)
  response
}

// A browser may keep a shard, but has to ask whether it's current, or it could show a removed page.
// The tag is weak because the compressed copy shares it.
fn response_of(listing: Shard) -> Response {
  claim has_body(result, listing)

  body = json.encode(listing)
  version = http.Version { tag: codec.hex(sha256.sha256(body)[..12]), weak: true }
  http.json(200, body).header("cache-control", "public, no-cache").header("etag", version.etag())
}
