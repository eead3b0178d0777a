# Notes

## Open questions about the spec
None.

## Rules that must always hold
1. Every term is in exactly one shard, the one that my browser computes from its first letters.
2. A term finds a place exactly when it's a prefix, of three letters or more, of a word or a part
   there.
3. A page that an upload removed is in no shard after the rebuild.
4. I'm never sent a shard that mixes two builds.
5. Only a build job with a live key changes the index.
6. An upload takes effect whole or not at all, and one that was acknowledged survives a crash.
7. A shard is compressed when it's built, and not when I ask for it.
8. A result's anchor is the top of the page, or else it leads to that result's heading, to an element
   inside it, to one before it with no indexed text between, or to its parent `<section>` with no
   earlier indexed heading. As in a browser, an anchor leads to the first element with that id, or
   if there is none, to the first `<a>` with that name.
9. Putting a sign in an empty `#` link changes no anchor and no heading that's shown.
10. Once an admin's removal is acknowledged, no password, token or key of theirs changes anything,
    even after a crash.
11. At least one admin always remains, even if two remove each other at once.
12. A term's places are in the order of their scores, with title matches above heading matches, and
    those above the body's.
13. A search gives exactly the places that all of its words find in one build, even while uploads
    are going on.
14. No search uses a shard whose fetch began more than 60 seconds before that search did. Until
    then, an open page may still find a page that an upload removed.
15. A failed search, or a caller changing its results, never spoils a later search. There are two
    exceptions. A search that finds two builds drops its kept shards, so if the network then fails,
    a later search can't use them. And a reply that has a shard's fields but the wrong contents is
    kept, so searches that use it may reject for up to a minute.
16. The module stores nothing in my browser beyond the page's life, other than by its own cache.
17. An upload never replaces the pages of one that began after it.
18. The command for a folder uploads every page below it, or fails and changes nothing.

## Other rules
These add to what SPEC.md and README.md say.

### What's indexed
- Pages are read as HTML, so Markdown gets no anchors.
- A page that has a `<main>` or a `role="main"` is indexed only in those elements, however many it
  has, and in its `<title>`, even if a menu is open around them. A `role` counts only if it's exactly
  `main` or `navigation`.
- Scripts, styles, templates, frames, `<noscript>`, `<noframes>`, `<noembed>`, navigation and
  attributes such as `alt` are never indexed. Anything else that's hidden is, such as `hidden` text,
  a picture's description and a video's fallback.
- What's inside a template, a `<noscript>` or a frame is no part of the page. It uses no id, and
  isn't the page's title or main content. Those elements' own ids are used like any other.

### Broken HTML
- An element that isn't closed ends with its parent, or where a browser would end it at the next
  block, list item, cell, link, heading or button. An end tag is ignored if nothing is open for it,
  or if a browser wouldn't let it close what's in the way. A browser's other repairs aren't made, so
  stray text isn't moved out of a table, and a menu that's left open between a table's rows, or in
  an `<option>`, hides the rest of that table or list. `</form>` ends what's open inside it, and an
  `<svg>` that's left open can cost a later `<a name>` its anchor.
- HTML that a picture or a formula holds, as in a `<foreignObject>`, ends nothing around it,
  except by a table's tags or the end tag of an `<object>`, a template or a `<noscript>`. That lasts
  until the page has an end tag for the picture or that part of it, even one that's ignored.

### Anchors and headings
- An id counts only on the first element that has it, even if that one isn't indexed or can't be an
  anchor. `<a name>` counts as an id, except in SVG, or if any element has that id, even a later one.
  Neither is a heading's anchor if it's in navigation, outside the main content or on the main
  element itself. README.md's rule on ids in an `<svg>` covers `<a name>` too, and for that rule, an
  `<svg>` ends early where a browser ends it, at HTML such as `<p>` that it can't hold.
- Only indexed text counts as text between an anchor and its heading, so a permalink's sign and a
  menu don't. In `<div id="x"><nav>…</nav><h2>`, the heading gets `x`, which leads to the menu's top.
- A heading that's wrapped in a `<header>`, a `<div>` or a link doesn't take its `<section>`'s id
  across text, though it still counts as that section's first.
- A heading with no anchor belongs to the place above it, but still ranks as a heading. The top of a
  page has the anchor "".
- Only a heading begins a place, and nothing else ends one. So an entry such as Sphinx's `<dt id>`
  is body text under the heading above, and text after a subsection has closed stays under it. An
  anchor just after a heading isn't that heading's, and may go to the next.
- White space around a permalink's sign still parts words. What's never indexed, such as an icon's
  `<title>`, isn't part of a link's text. A permalink that isn't closed ends at the next link, or
  with the heading that its sign is in.

### Words
- Blocks, line breaks, navigation, pictures, formulas, players, frames and inputs part words, at
  both their ends. Markup such as `<b>`, `<span>`, `<q>`, `<label>` and ruby doesn't. So a reading
  joins its word, and so does a listing's line number: "import" doesn't find `<span>1</span>import`.
  A zero-width space or a word joiner splits a word.
- A word in a page is its first 128 letters, like one that's typed, so a longer prefix finds it.
- Accents matter, so "resume" doesn't find "résumé". Letters are only lowered, one at a time, so
  "STRASSE" doesn't find "Straße", "ışık" doesn't find "Işık", and plain letters don't find a
  ligature such as "ﬁ" or full-width ones.
- Text without spaces, such as Chinese, isn't divided into words, so it's found only from the start
  of a run, and a word of two characters finds nothing.
- Words are divided into parts after NFC. A mark that's left is neither a capital nor a small letter,
  so no part begins just after one. Nor is a title-case letter such as ǅ a capital.
- The module knows the letters of its browser's version of Unicode, and the server those of Unicode
  17. A word with a letter that only one of them knows may be missed, or have its search rejected.

### Shards and scores
- A page from another origin can't read the shards.
- A key that no word begins with gets an empty shard. One that no word could begin with gets 404.
- A shard of under 1,024 bytes is sent uncompressed.
- A shard shows the first 200 bytes of a title or a heading, but a score comes from all of it.
- A word counts once toward a score, however many of its parts match, and a part isn't counted as a
  word. A place's body is all of its text but the headings, including what's under one that has no
  anchor.
- Places with the same score for a term go by their paths' bytes, and then down the page.

### Searching from a browser
- A search's first word, whose order settles ties, is its first of three letters or more. Words that
  are the same once they're lowered and cut to 128 letters count once.
- A kept shard is too old at exactly 60 seconds, by either the time of day or the page's own timer,
  so time asleep counts. It's also too old if the time of day is set back to before its fetch began.
  Only shards that have arrived and aren't too old count toward the 20, so a fetch that's under way
  or fails pushes none out, and any number can be shared. A search needs its shards at the start of
  each round, in the order that their words were typed, so a longer one leaves its last 20.
- A search's first look is one of its three rounds, even if every shard was kept. A later round
  drops that search's kept shards, even if it then fails, but shares a fetch that's under way.
- A search doesn't try a failed fetch again, though its other shards are kept. It has no time limit
  of its own, so one stalled fetch holds up each search for that shard that begins in the next minute.
- README.md's search box doesn't percent-encode an anchor, so it loses a space that ends one.

### Uploads and builds
- A path starts with one `/`, has at most 1,024 bytes, and has no `#`, `\` or ASCII control character.
  A bad or repeated path, a field that isn't a file, or a file that isn't UTF-8, whatever it declares,
  gets 400 for the whole upload, with its name in `field`. A form with no parts removes every page.
- A build that needs over 3 GiB of memory, or more than the server has left, gets 413
  `index_too_large`, or 507 if other work holds most of the server's. One that leaves too little to
  save the pages gets 507 `full`. A site within the quota for text can need that much, as 20,000
  generated Chinese pages did. A start has no such limit, so saved pages that need more are still
  served.
- Uploads that overlap are built one at a time. A superseded one is read and built like any other
  before it gets its 409, so a bad form, an ended key or too large an index gets its own refusal.
- An upload whose save is in doubt, as after a disk's error, supersedes the earlier ones as if it had
  been saved. One that a full disk refuses doesn't.
- An upload that gets a 5xx or no reply may still have been saved, and is then served by the next
  start at the latest. It's always safe to send again.
- A build's id is a hash of its pages, so it's the same even on a newer server that makes other
  shards from them. Pages' authors are trusted not to spend the 2^48 hashes that would give two sites
  the same one, which would leave the earlier site's build in service until the next start.
- A page keeps the anchors and headings that it was saved with until it's uploaded again, even if a
  newer server would read its HTML differently.
- If a data file is cut short, the server may refuse to start, or log the loss and serve an earlier
  build.

### The command for a folder
- A page is anything but a folder whose name ends in `.html`. The command fails if one isn't a plain
  file or has no good path, or if it can't tell where a link leads.
- The command is inside just the folders that it has walked through. So it follows a link to a
  folder above the one where it began, and uploads a folder once for each link to it.

### Admins and keys
- Keys belong to the site. Any admin can revoke any key, a new password ends none, and a key can only
  upload. An admin's session can't upload.
- Admins are added only by the settings, and are listed without regard to letter case.
- Any admin may remove any other. A wrong password gets 403, then an id that's no admin's 404, and
  the caller's own 409, and none of those revokes anything. The removed admin's login gets 401, like
  an unknown name's, and their name can't be used again in any letter case. An upload that's under
  way with one of their keys saves nothing. Any other request of theirs that's under way is refused,
  though it may get 403 or 503 and not 401.
