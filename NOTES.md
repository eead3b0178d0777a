# Notes

## Open questions about the spec
None.

## Rules that must always hold
1. Every term is in exactly one shard, the one that my browser computes from its first letters.
2. A term finds a place exactly when it's a prefix, of three letters or more, of a word or a part
   there.
3. A page that an upload removed is in no shard after the rebuild.
4. I'm never sent a shard that mixes two builds.
5. Only a build job with a live key changes the index.
6. An upload takes effect whole or not at all, and one that was acknowledged survives a crash.
7. A shard is compressed when it's built, and not when I ask for it.
8. A result's anchor is either the top of the page, or an id whose first use on the page is on that
   result's heading, inside it, just before it, or on the `<section>` whose first heading it is.
9. Putting a sign in an empty `#` link changes no anchor and no heading that's shown.
10. Once an admin's removal is acknowledged, no password, token or key of theirs changes anything,
    even after a crash.
11. At least one admin always remains, even if two remove each other at once.
12. A term's places are in the order of their scores, with title matches above heading matches, and
    those above the body's.
13. A search gives exactly the places that all of its words find in one build, even while uploads
    are going on.
14. No search uses a shard whose fetch began more than 60 seconds before that search did. Until
    then, an open page may still find a page that an upload removed.
15. A failed search, or a caller changing its results, never spoils a later search.
16. The module stores nothing in my browser beyond the page's life, other than by its own cache.
17. An upload never replaces the pages of one that began after it.
18. The command for a folder uploads every page below it, or fails and changes nothing.

## Other rules
- Pages are read as HTML in UTF-8, so Markdown gets no anchors.
- What's hidden is indexed, such as `hidden` text, a picture's description and a video's fallback.
- A page that has a `<main>` or a `role="main"` is indexed only in those elements, however many it
  has, and in its `<title>`, even if a menu is open around them. Scripts, styles, templates, frames,
  `<noscript>`, `<noframes>`, `<noembed>`, navigation and attributes such as `alt` are never indexed.
- A `role` counts only if it's exactly `main` or `navigation`.
- An element that isn't closed ends with its parent, or where a browser would end it at the next
  block, list item, cell, link, heading or button. An end tag is ignored if nothing is open for it,
  or if a browser wouldn't let it close what's in the way. Nothing is moved, as a browser moves stray
  text out of a table.
- HTML that a picture or a formula holds, as in a `<foreignObject>`, ends nothing around it,
  except by a table's tags or the end tag of an `<object>`, a template or a `<noscript>`. That lasts
  until the page has an end tag for the picture or that part of it, even one that's ignored.
- Broken HTML is read by those rules alone, even where a browser differs. A menu that's left open
  between a table's rows, or in an `<option>`, hides the rest of that table or list. `</form>` ends
  what's open inside it, and an `<svg>` that's left open can cost a later `<a name>` its anchor.
- Blocks, line breaks, navigation, pictures, formulas, players, frames and inputs part words, at
  both their ends. Markup such as `<b>` doesn't.
- In choosing a heading's anchor, only indexed text counts as text. `<a name>` counts as an `id`,
  except in SVG, and so does either on a permalink, whose sign isn't text. An id that the page has
  already used is passed over. A heading that's left with none belongs to the section above it, but
  still ranks as a heading.
- Only a `<section>`'s own child takes its id across text. A heading that's wrapped in a `<header>`,
  a `<div>` or a link doesn't, though it still counts as that section's first.
- A menu isn't text between an anchor and its heading. So in `<div id="x"><nav>…</nav><h2>`, the
  heading gets `x`, which leads to the menu's top.
- An id is used once any earlier element has it, even one that isn't indexed. An id in navigation,
  outside the main content or on the main element itself is never a heading's anchor.
- An id on an `<svg>`, inside one or on a hidden `<input>` is used too, but is never a heading's
  anchor unless it's that heading's own. Nor is an `<a name>` in an `<svg>`. For this rule, an `<svg>`
  ends early where a browser ends it, at HTML such as `<p>` that it can't hold.
- As in a browser, an `<a name>` is passed over if any element has that id, even a later one.
- What's inside a template, a `<noscript>` or a frame is no part of the page. It uses no id, and
  isn't the page's title or main content. Those elements' own ids are used like any other.
- The top of a page has the anchor "", and is where its title's words are found.
- Places with the same score for a term go by path, and then down the page.
- A word counts once toward a score, however many of its parts match. A part isn't counted as a word.
- A score comes from all of a title or a heading, even if a shard shows only its start. A place's
  body is all of its text but the headings, including what's under one that has no anchor.
- Words are divided into parts after NFC. A mark that's left is neither a capital nor a small letter,
  so no part begins just after one. Nor is a title-case letter such as ǅ a capital.
- A search's first word, whose order settles ties, is its first of three letters or more. Words that
  are the same once they're lowered and cut to 128 letters count once.
- If a search's shards name different builds, it fetches all of them again at once, even those that
  were kept, but shares a fetch that's under way. The kept ones go, even if that fails. Its first
  look is one of its three rounds, even if every shard was kept.
- A search doesn't try a failed fetch again, and has no time limit of its own. Its other shards are
  still kept. A reply of 200 that isn't JSON with a shard's fields is a failed fetch.
- A shard is too old at exactly 60 seconds, by either the time of day or the page's own timer, so time
  asleep counts. It's also too old if the time of day is set back to before its fetch began.
- Only shards that have arrived and aren't too old count toward the 20. So a fetch that's under way
  or fails pushes none out, and any number can be shared. A search needs its shards at the start of
  each round, in the order that their words were typed, so a longer one leaves its last 20.
- A shard shows the first 200 bytes of a title or a heading, without a permalink's sign such as ¶.
- White space around a permalink's sign still parts words. What's never indexed, such as an icon's
  `<title>`, isn't part of a link's text. A link that isn't closed ends at the next link, or with the
  heading that its sign is in.
- A word is its first 128 letters, both in pages and in what's typed, so a longer prefix finds it.
- The module knows the letters of its browser's version of Unicode, and the server those of Unicode
  17. A word with a letter that only one of them knows may be missed, or have its search rejected.
- Accents matter, so "resume" doesn't find "résumé". Text without spaces, such as Chinese, isn't
  divided into words, so it's found only from the start of a run.
- Anyone can read the shards, but a page from another origin can't, so the service goes behind the
  documentation site's own host name.
- A key that no word begins with gets an empty shard. One that no word could begin with gets 404.
- A shard of under 1,024 bytes is sent uncompressed.
- A page keeps the anchors and headings that it was saved with until it's uploaded again, even if a
  newer server would read its HTML differently.
- The same pages always have the same build id, even on a newer server that makes other shards from
  them, and uploading them again rebuilds nothing.
- A build's id is a 96-bit hash, and pages' authors are trusted not to spend the 2^48 hashes that
  would give two sites the same one. An upload with the id that's being served keeps that build
  until the next start.
- An upload is the whole site. There's no partial upload.
- A path starts with one `/`, has at most 1,024 bytes, and has no `#`, `\` or ASCII control character.
  A bad or repeated path, a file that isn't UTF-8, or a field that isn't a file gets 400 for the whole
  upload, with its name in `field`. A form with no parts removes every page.
- To the command for a folder, a page is anything but a folder whose name ends in `.html`. It fails
  if one isn't a plain file or has no good path, or if it can't tell where a link leads. It skips a
  link to nothing that isn't named as a page.
- That command is inside just the folders that it has walked through. So it follows a link to a
  folder above the one where it began, and uploads a folder once for each link to it.
- A build that needs over 3 GiB of memory, or more than the server has left, gets 413
  `index_too_large`, or 507 if other work holds most of the server's. One that leaves too little to
  save the pages gets 507 `full`. The last build stays. Parts and scores count toward that. A start
  has no such limit, so saved pages that need more are still served.
- Uploads that overlap are built one at a time. A superseded one is read and built like any other
  before it gets its 409, so a bad form, an ended key or too large an index gets its own refusal.
- An upload whose save is in doubt, as after a disk's error, supersedes the earlier ones as if it had
  been saved. One that a full disk refuses doesn't.
- An upload that gets a 5xx or no reply may still have been saved, and is then served by the next
  start at the latest. It's always safe to send again.
- Keys belong to the site. Any admin can revoke any key, a new password ends none, and a key can only
  upload. An admin's session can't upload.
- Admins are added only by the settings. A new `ADMIN_NAME` adds another, and a new `ADMIN_PASSWORD`
  doesn't change an existing admin's. A removed admin's name can't be used again, in any letter case.
- Admins are listed by name, ignoring letter case.
- Any admin may remove any other, and always gives their own password. A wrong password gets 403,
  then an id that's no admin's 404, and the caller's own 409. A refusal removes and revokes nothing.
- A removal revokes every key that the admin made, and an upload that's under way with one saves
  nothing. Their login gets 401, like an unknown name's. What they uploaded earlier stays.
- Any other request of theirs that's under way is refused, though it may get 403 or 503 and not 401.
