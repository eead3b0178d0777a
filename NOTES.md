# Notes

## Open questions about the spec
- **What format are the pages in?** The spec doesn't say. They're read as HTML in UTF-8, since the
  built site is the only place where a heading's real anchor can be found. Markdown gets no anchors.
- **How does an upload remove a page?** Each upload is the whole site, so a page that it leaves out
  is removed. There's no partial upload.
- **Is a run of thousands of letters a word?** "Every prefix" of an encoded key in a code sample
  would take gigabytes. A word is taken to be its first 128 letters, both in pages and in what's
  typed, so a longer prefix still finds it.
- **Are the shards public?** They're taken to be, like the documentation. Anyone can read them.
- **Do browsers fetch shards from another origin?** They're taken not to, so the service goes behind
  the documentation site's own host name. Another origin's page can't read a shard. Allowing that
  takes more than CORS, because the server library won't send such a page a compressed copy.

## Rules that must always hold
1. Every term is in exactly one shard, the one that my browser computes from its first letters.
2. Every term that finds a place is a prefix of a word there, and has at least three letters. Every
   such prefix finds it.
3. A page that an upload removed is in no shard after the rebuild.
4. I'm never sent a shard that mixes two builds.
5. Only a build job with a live key changes the index.
6. An upload takes effect whole or not at all, and one that was acknowledged survives a crash.
7. A shard is compressed when it's built, and not when I ask for it.
