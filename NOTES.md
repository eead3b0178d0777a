# Notes

## Open questions about the spec
- **What format are the pages in?** The spec doesn't say. They're read as HTML in UTF-8, since the
  built site is the only place where a heading's real anchor can be found. Markdown gets no anchors.
- **How does an upload remove a page?** Each upload is the whole site, so a page that it leaves out
  is removed. There's no partial upload.
- **Is a run of thousands of letters a word?** "Every prefix" of an encoded key in a code sample
  would take gigabytes. A word is taken to be its first 128 letters, both in pages and in what's
  typed, so a longer prefix still finds it.
- **Are the shards public?** They're taken to be, like the documentation. Anyone can read them.
- **Do browsers fetch shards from another origin?** They're taken not to, so the service goes behind
  the documentation site's own host name. Another origin's page can't read a shard. Allowing that
  takes more than CORS, because the server library won't send such a page a compressed copy.
- **Does a menu count as text between an anchor and its heading?** It's taken not to, since it isn't
  indexed. So in `<div id="x"><nav>…</nav><h2>`, the heading gets `x`, which leads to the menu's top.
  Otherwise it would get the anchor of the section above, which is further from it.
- **Should what's hidden count?** It's taken to, since a closed tab's text is hidden too, and style
  sheets aren't uploaded. So text that's `hidden`, a picture's description and a video's fallback are
  indexed. An id on something that's never drawn, such as an SVG `<symbol>` or a hidden input, can be
  a heading's anchor, though a browser may not scroll to it.
- **How closely must broken HTML be read as a browser reads it?** Only the rules below are followed.
  A menu that's left open between a table's rows, or in an `<option>`, hides the rest of that table
  or list. `</form>` ends what's open inside it, and an `<svg>` that's left open can cost a later
  `<a name>` its anchor. Matching a browser everywhere takes a whole HTML parser.
- **Could a page's author be hostile?** They're taken not to be. An upload with the same 96-bit id as
  the site that's served keeps that build until the next start. Making two such sites on purpose
  takes about 2^48 hashes. A longer id would rule that out, and change every build's id.
- **How is an admin removed?** None can be. A new `ADMIN_NAME` adds another, and a new
  `ADMIN_PASSWORD` doesn't change an existing admin's, so someone who has left can still make keys.

## Rules that must always hold
1. Every term is in exactly one shard, the one that my browser computes from its first letters.
2. Every term that finds a place is a prefix of a word there, and has at least three letters. Every
   such prefix finds it.
3. A page that an upload removed is in no shard after the rebuild.
4. I'm never sent a shard that mixes two builds.
5. Only a build job with a live key changes the index.
6. An upload takes effect whole or not at all, and one that was acknowledged survives a crash.
7. A shard is compressed when it's built, and not when I ask for it.
8. A result's anchor is either the top of the page, or an id whose first use on the page is on that
   result's heading, inside it or just before it.
9. Putting a sign in an empty `#` link changes no anchor and no heading that's shown.

## Other rules
- A page that has a `<main>` or a `role="main"` is indexed only in those elements, however many it
  has, and in its `<title>`, even if a menu is open around them. Scripts, styles, templates, frames,
  `<noscript>`, `<noframes>`, `<noembed>`, navigation and attributes such as `alt` are never indexed.
- A `role` counts only if it's exactly `main` or `navigation`.
- An element that isn't closed ends with its parent, or where a browser would end it at the next
  block, list item, cell, link, heading or button. An end tag is ignored if nothing is open for it,
  or if a browser wouldn't let it close what's in the way. Nothing is moved, as a browser moves stray
  text out of a table.
- Blocks, line breaks, navigation, pictures, formulas, players, frames and inputs part words, at
  both their ends. Markup such as `<b>` doesn't.
- A heading's anchor is its own `id`, or else the first inside it, or else the last before it with no
  indexed text between. `<a name>` counts as an `id`, except in SVG, and so does either on a
  permalink, whose sign isn't text. An id that the page has already used is passed over. A heading
  that's left with none belongs to the section above it, but still ranks as a heading.
- An id is used once any earlier element has it, even one that isn't indexed. An id in navigation,
  outside the main content or on the main element itself is never a heading's anchor.
- As in a browser, an `<a name>` is passed over if any element has that id, even a later one.
- What's inside a template, a `<noscript>` or a frame is no part of the page. It uses no id, and
  isn't the page's title or main content. Those elements' own ids are used like any other.
- The top of a page has the anchor "", and is where its title's words are found.
- Places are ranked by their count of matches in the title, then in headings, then in the body. Ties
  go by path, and then down the page.
- A shard shows the first 200 bytes of a title or a heading, without a permalink's sign such as ¶.
- White space around a permalink's sign still parts words. What's never indexed, such as an icon's
  `<title>`, isn't part of a link's text. A link that isn't closed ends at the next link, or with the
  heading that its sign is in.
- Accents matter, so "resume" doesn't find "résumé". Text without spaces, such as Chinese, isn't
  divided into words, so it's found only from the start of a run.
- A key that no word begins with gets an empty shard. One that no word could begin with gets 404.
- A shard of under 1,024 bytes is sent uncompressed.
- A page keeps the anchors and headings that it was saved with until it's uploaded again, even if a
  newer server would read its HTML differently.
- The same pages always have the same build id, and uploading them again rebuilds nothing.
- A path starts with one `/`, has at most 1,024 bytes, and has no `#`, `\` or ASCII control character.
  A bad or repeated path, a file that isn't UTF-8, or a field that isn't a file gets 400 for the whole
  upload, with its name in `field`. A form with no parts removes every page.
- A build that needs over 3 GiB of memory, or more than the server has left, gets 413
  `index_too_large`, or 507 if other work holds most of the server's. The last build stays.
- Uploads that overlap are built one at a time, and the last to be built wins.
- An upload that gets a 5xx or no reply may still have been saved, and is then served by the next
  start at the latest. It's always safe to send again.
- Keys belong to the site. Any admin can revoke any key, a new password ends none, and a key can only
  upload. An admin's session can't upload.
