# Reviews

## 2027-01-07, at e18e8a3
One small bug, in README.md's command for a folder. I found none in the server or the module.

### Bug: the command for a folder leaves out names that start with a dot
- **Input:** a folder with `index.html`, `.NET/intro.html` and `Widget/.ctor.html`, each holding `alpha`, and README.md's command for a folder, run there.
- **Right answer:** "alpha" finds all three, since README.md says that it uploads "every page below the current folder".
- **What it did:** it exited with 0, the reply had `"pages":1`, and "alpha" found only `/index.html`. The other two, which had been uploaded earlier, were removed from the index without warning.

### For the owner to decide
I saw each of these. None breaks a written rule, but each could hurt a user. The likeliest are first.
1. **On rustdoc's pages, a method's result leads to the method before it.** In Rust 1.95's page for `Vec`, the best result for "truncate" is `#examples-24`, headed "Examples", which belongs to `into_boxed_slice`. The link "Source" is text between a method's id and its heading, so the heading gets no anchor. In short, `<h5 id="examples">Examples</h5><section id="method.truncate"><a href="src">Source</a><h4>fn truncate</h4></section>` gives `#examples`.
2. **A slow upload undoes a later one.** I began uploading `/kept` and `/gone`, uploaded just `/kept` meanwhile, and then finished the first. Both got 200, and `/gone` was back.
3. **Chinese and Japanese are hard to search.** "文档索引" doesn't find `搜索文档索引`, and a word of two characters, such as `安装`, finds nothing. Ruby readings join their word, so "東京都" doesn't find `<ruby>東<rt>とう</rt>京<rt>きょう</rt>都<rt>と</rt></ruby>`. 20,000 generated Chinese pages, whose 61 MiB are within the quota, got 413 `index_too_large`, though 10,000 were built.
4. **Some plain words are missed.** Turkish "ışık" doesn't find `Işık`, "STRASSE" doesn't find `Straße`, and "fs.rm" finds nothing. "needle" doesn't find `see<q>needle</q>`, tabs such as `<label>pip</label><label>needle</label>`, or an `<h1>` in a `<header>` above `<main>`.
5. **The command for a folder also skips a linked folder,** such as `latest -> ../v2`, and so removes its pages without warning. Likewise, a form with no parts gets 200 and empties the index.
6. **One stalled fetch holds up later searches for its shard,** even once the network is back. They share it for up to a minute, and have no time limit.
7. **A failed search can make a later one fail, in two rare ways.** With `rea` kept, I uploaded a new site, and cut the network as "read file" fetched its shards again. "read" then rejected too, since its kept shard was gone. And after a proxy's 200 of `{"build":"x","pages":[],"places":[],"terms":{"file":[0]},"scores":{}}`, the next "file" rejected without fetching. NOTES.md allows both, but the ticket says that a failed search never spoils a later one.
8. **A restart with a new `ADMIN_PASSWORD` leaves the old one working,** and the log doesn't say so.
9. **One page that isn't UTF-8 stops the whole upload,** even if it declares Latin-1. A `<nav>` that's left open between a table's rows, or in an `<option>`, hides the rest of that table or list. An id on a `hidden` element can be a result's anchor.

### What I tried
- **The module,** in Node.js against the built server, and not in a browser: the ticket's cases, with the minute on real clocks, and mixed builds, bad replies, and odd text such as `constructor`, a lone surrogate and 300 letters.
- **Real manuals:** about 650 pages of Node.js, Valgrind, libxslt, libffi and Rust. The shards had every ASCII term that a separate HTML reader found on each page. All of Rust's 48,625 pages were rightly refused for their text.
- **HTML:** about 90 odd or broken pages, and 20 with markup repeated 200,000 times, which each took under a second. Nothing panicked.
- **Limits:** 100,000 pages, a 16 MiB page and a 1,024-byte path, and one more of each. 1.8 GiB of pages that are mostly menus took 14 s.
- **Callers:** strangers, keys and sessions on each other's routes, forms cut short, eight uploads at once with a reader, and an admin removed during their key's upload.
- **Data:** kills during and after uploads, a second server on the same folder, and a linked folder. With a data file cut short, the server was unharmed, refused to start, or logged the loss and served an earlier build whole.
