# Reviews

## 2027-01-07, at e18e8a3
One small bug, in README.md's command for a folder. I found none in the server or the module.

### Bug: the command for a folder leaves out names that start with a dot
- **Input:** a folder with `index.html`, `.NET/intro.html` and `Widget/.ctor.html`, each holding `alpha`, and README.md's command for a folder, run there.
- **Right answer:** "alpha" finds all three, since README.md says that it uploads "every page below the current folder".
- **What it did:** it exited with 0, the reply had `"pages":1`, and "alpha" found only `/index.html`. The other two, which had been uploaded earlier, were removed from the index without warning.

### For the owner to decide
I saw each of these. None breaks a written rule, but each could hurt a user. The likeliest are first.
1. **On rustdoc's pages, a method's result leads to the method before it.** In Rust 1.95's page for `Vec`, the best result for "truncate" is `#examples-24`, headed "Examples", which belongs to `into_boxed_slice`. The link "Source" is text between a method's id and its heading, so the heading gets no anchor. In short, `<h5 id="examples">Examples</h5><section id="method.truncate"><a href="src">Source</a><h4>fn truncate</h4></section>` gives `#examples`.
2. **A slow upload undoes a later one.** I began uploading `/kept` and `/gone`, uploaded just `/kept` meanwhile, and then finished the first. Both got 200, and `/gone` was back.
3. **Chinese and Japanese are hard to search.** "文档索引" doesn't find `搜索文档索引`, and a word of two characters, such as `安装`, finds nothing. Ruby readings join their word, so "東京都" doesn't find `<ruby>東<rt>とう</rt>京<rt>きょう</rt>都<rt>と</rt></ruby>`. 20,000 generated Chinese pages, whose 61 MiB are within the quota, got 413 `index_too_large`, though 10,000 were built.
4. **Some plain words are missed.** Turkish "ışık" doesn't find `Işık`, "STRASSE" doesn't find `Straße`, and "fs.rm" finds nothing. "needle" doesn't find `see<q>needle</q>`, tabs such as `<label>pip</label><label>needle</label>`, or an `<h1>` in a `<header>` above `<main>`.
5. **The command for a folder also skips a linked folder,** such as `latest -> ../v2`, and so removes its pages without warning. Likewise, a form with no parts gets 200 and empties the index.
6. **One stalled fetch holds up later searches for its shard,** even once the network is back. They share it for up to a minute, and have no time limit.
7. **A failed search can make a later one fail, in two rare ways.** With `rea` kept, I uploaded a new site, and cut the network as "read file" fetched its shards again. "read" then rejected too, since its kept shard was gone. And after a proxy's 200 of `{"build":"x","pages":[],"places":[],"terms":{"file":[0]},"scores":{}}`, the next "file" rejected without fetching. NOTES.md allows both, but the ticket says that a failed search never spoils a later one.
8. **A restart with a new `ADMIN_PASSWORD` leaves the old one working,** and the log doesn't say so.
9. **One page that isn't UTF-8 stops the whole upload,** even if it declares Latin-1. A `<nav>` that's left open between a table's rows, or in an `<option>`, hides the rest of that table or list. An id on a `hidden` element can be a result's anchor.

### What I tried
- **The module,** in Node.js against the built server, and not in a browser: the ticket's cases, with the minute on real clocks, and mixed builds, bad replies, and odd text such as `constructor`, a lone surrogate and 300 letters.
- **Real manuals:** about 650 pages of Node.js, Valgrind, libxslt, libffi and Rust. The shards had every ASCII term that a separate HTML reader found on each page. All of Rust's 48,625 pages were rightly refused for their text.
- **HTML:** about 90 odd or broken pages, and 20 with markup repeated 200,000 times, which each took under a second. Nothing panicked.
- **Limits:** 100,000 pages, a 16 MiB page and a 1,024-byte path, and one more of each. 1.8 GiB of pages that are mostly menus took 14 s.
- **Callers:** strangers, keys and sessions on each other's routes, forms cut short, eight uploads at once with a reader, and an admin removed during their key's upload.
- **Data:** kills during and after uploads, a second server on the same folder, and a linked folder. With a data file cut short, the server was unharmed, refused to start, or logged the loss and served an earlier build whole.

## 2027-01-07, a second review, at cc92aab
Two small bugs, in places where the first review didn't look. The code hasn't changed since then, so its findings stand.

### Bug: with the memory that README.md says to allow, a site can be uploaded once but not updated
- **Input:** a server with `STET_MEMORY=4G`, and 10,000 pages of about 1,000 words, each with eight headings. The words were drawn as in test/large_site.py, but with 2 to 9 letters, to fit the quota. I uploaded them, and then the same site without one page.
- **Right answer:** 200, and that page is gone. README.md says that such a site takes 2 GB, and to "allow twice that memory, since the last build is served while the next is made". The first upload did peak at 2 GB.
- **What it did:** the second upload got 413 `index_too_large` after 25 s, with the process at only 3 GB, and again after a restart. So the old build stays, with the removed page in it. The same upload got 200 once I had emptied the index, and also with `STET_MEMORY=5G`. NOTES.md allows a 413 when memory is short, so it's README.md's figure that this breaks.

### Bug: a result links to an id inside a picture, if that's in a paragraph and holds HTML
- **Input:** this page as `/p`, and a search for "install". Every element is closed, and Markdown often puts an `<svg>` in a `<p>`.

      <h1 id="intro">Intro</h1>
      <p><svg><foreignObject><div>Box</div></foreignObject><defs><clipPath id="clip0"></clipPath></defs></svg></p>
      <h2>Install</h2>

- **Right answer:** `/p#intro`, which is what it gives with a `<div>` in place of the `<p>`. README.md says that an id on anything inside an `<svg>` is never a heading's anchor. NOTES.md's early end doesn't apply, since a `<foreignObject>` can hold HTML.
- **What it did:** it gave `/p#clip0`, which is never drawn. Likewise, "menu" finds `<p role="navigation"><svg><foreignObject><div>Box</div></foreignObject></svg> menu</p>`, though navigation is never to be indexed.

### For the owner to decide
I saw each of these. None breaks a written rule, but each could hurt a user. The likeliest are first.
1. **A line number joins the first word of its line.** In a listing that Pygments numbers inline, "import" doesn't find `<span class="linenos">1</span><span>import</span>`, but "1import" does. Rust's source pages have terms such as `438pub`.
2. **An entry in an API reference can't be linked to, and ranks as body text,** if it's written as Sphinx does, with `<dt id="os.path.join">`. "join" leads to the heading above, which may be the whole module's.
3. **An anchor just after its heading goes to the next heading.** In `<h2>Setup</h2><a id="setup"></a><h3>Linux</h3><a id="linux"></a>`, "setup" leads to the top of the page, and "linux" to `#setup`.
4. **Text after a subsection has closed stays under it.** "needle" gives `#b` in `<h2 id="a">Alpha</h2><section id="b"><h3>Beta</h3></section><p>needle`.
5. **Some words that look plain are missed.** A zero-width space or a word joiner splits a word, so "read" doesn't find `re&#8203;ad`. Nor does "file" find the ligature in `ﬁle`, or "abc" find `ＡＢＣ`.
6. **README.md's search box loses a space that ends an anchor.** The link for `<a name="Notes ">` is read as `#Notes` by Node's URL parser. Anchors aren't percent-encoded there.
7. **README.md and NOTES.md leave out two needs.** A 101st key gets 409 `too_many_keys`. And the data folder reached about 600 MB before it shrank, when two sites of 4 MB were uploaded in turn.

### What I tried
No browser is installed here, so nothing has yet been run in one. I read search.js, and didn't run it again.
- **Readers' requests:** eight forms of `accept-encoding`, a browser's `origin` and `sec-fetch` headers, a site's own cookies and Basic login, a proxy's headers, `HOSTS`, `HEAD`, ranges, conditions and query strings. 200 readers at once each got a shard's compressed copy, and a shard of 216 MB was sent whole.
- **Scores:** 2,400 terms on generated sites, against a separate model that follows README.md. Every score and order agreed.
- **Memory and time:** limits from 512 MB to 7 GB, up to five million different hashes, and 100,000 pages of API names. The slowest reply took 51 s. Readers were served all through a refused build, and memory didn't grow over 160 uploads.
- **Uploads:** a job that hangs up during its build with another behind it, SIGTERM during a build, a write that the system refuses, a repeated `idempotency-key` and odd paths. The command for a folder took 3 s for 100,000 files.
- **HTML:** about 35 more pages, with SVG, MathML, XHTML and entities, and with millions of attributes, marks or open tags. Nothing panicked.
- **Admins:** 121 of them, a new one whose password is too short, odd labels on keys, and a stranger's wrong passwords through a proxy's headers.
