// Returns a line for each section: its anchor, its headings and its body.
fn outline(source: Str) -> List<Text> {
  read_page(source).sections
    .map(it => copy "#{it.anchor} [{it.headings.join("|")}] {it.body}".trim())
}

test "a page is divided at its headings" {
  source = """
    <title> Set&nbsp;up
      guide </title><p>Intro</p>
    <h2 id="one">First <em>step</em></h2>Do it.
    <h3 id="two">Next</h3>Done
    """
  expect read_page(source).title == "Set up guide"
  expect outline(source) == ["# [] Intro", "#one [First step] Do it.", "#two [Next] Done"]
}

// The markup is what Sphinx writes, cut short and with other words.
test "a page from a real site generator is read" {
  source = """
    <!DOCTYPE html>
    <html lang="en">
      <head>
        <meta charset="utf-8" />
        <title>Guide &#8212; Tool 1.0 documentation</title>
        <link rel="stylesheet" type="text/css" href="_static/pygments.css" />
        <script data-url_root="./" id="documentation_options" src="_static/options.js"></script>
      </head><body>
        <div class="related" role="navigation" aria-label="related navigation">
          <h3>Navigation</h3>
          <ul><li class="nav-item nav-item-0"><a href="#">Tool 1.0</a> &#187;</li></ul>
        </div>
        <div class="document"><div class="body" role="main">
    <section id="guide">
    <h1>Guide<a class="headerlink" href="#guide" title="Permalink to this heading">¶</a></h1>
    <p>Run <code class="docutils literal notranslate"><span class="pre">tool</span></code>.</p>
    <span id="document-setup"></span><section id="setup">
    <h2><span class="section-number">1. </span>Setup<a class="headerlink" href="#setup">¶</a></h2>
    <dl class="simple"><dt>Needs:</dt><dd><ul class="simple"><li><p>Linux</p></li></ul></dd></dl>
    </section>
    </section>
        </div></div>
        <div class="footer" role="contentinfo">&#169; Copyright</div>
      </body>
    </html>
    """
  expect read_page(source).title == "Guide — Tool 1.0 documentation"
  expect outline(source) == ["# []", "#guide [Guide] Run tool.", "#setup [1. Setup] Needs: Linux"]
}

test "an empty page has just a top" { expect read_page("") == Page { sections: [Section {}] } }

test "an anchor may be on a heading, inside it or just before it" {
  source = each(
    `<h2 id="a">Setup</h2>`,
    `<h2><a name="a"></a>Setup</h2>`,
    `<h2><span id="a">Setup</span></h2>`,
    `<a name="a"></a> <h2>Setup</h2>`,
    `<a name="a">&nbsp;</a><h2>Setup</h2>`,
    `<div id="outer"><section id="a"> <h2>Setup<a href="#a">¶</a></h2>`,
    `<section id="outer"><h2 id="a"><span id="inner">Setup</span></h2>`,
    `<section id="outer"><h2><span id="a">Setup</span></h2>`,
    `<h2 id="a">Setup`,
  )
  expect outline(source) == ["# []", "#a [Setup]"]
}

test "a heading that can't be linked to stays in the section above it" {
  heading = each(`<h3>Two</h3>`, `<h3 id="">Two</h3>`, `<h3 id="a">Two</h3>`)
  expect outline(`<h2 id="a">One</h2><p id="far">before` + heading + "after")
    == ["# []", "#a [One|Two] before after"]
}

test "a heading with no other anchor has that of its parent <section>, if it's the first there" {
  before = each(
    "<p>Source",
    "<p><a href=/>Source</p>",
    "<a href=/>Source<a href=/></a>",
    "Source<img><nav><h2>Menu</h2></nav>",
    "<section id=b>Source</section>",
  )
  expect outline("<section id=a>{before}<h2>Setup</h2>Run") == ["# [] Source", "#a [Setup] Run"]
}

test "no other heading has a section's anchor across text" {
  source = each(
    "<section id=a>Source</section><h2>Setup</h2>",
    "<section id=a>Source<div><h2>Setup</h2>",
    "<section id=a>Source<a href=/><h2>Setup</h2>",
    "<section id=a><section>Source<h2>Setup</h2>",
    "<section id=a role=main>Source<h2>Setup</h2>",
    "<svg><foreignObject><section id=a>Source<h2>Setup</h2>",
    "<math><section id=a>Source<h2>Setup</h2>",
  )
  expect outline(source) == ["# [Setup] Source"]
  expect outline("<section id=a>Source<div><h2>One</h2></div><h2>Two</h2>")
    == ["# [One|Two] Source"]
}

test "a section that begins inside a heading gives its anchor to just one heading" {
  inside = "One<section id=a>Source<h3>Two</h3></section></h2>"
  expect outline("<h2>{inside}") == ["# []", "#a [One Source|Two]"]
  expect outline("<h2 id=b>{inside}") == ["# []", "#b [One Source]", "#a [Two]"]
}

// If each heading were traced back to its parent, this would take billions of steps.
test "a section with many headings takes no longer than its size warrants" {
  expect read_page("<section id=a>" + "text<h2></h2>".repeat(50_000)).sections.size == 2
}

test "a link uses both its id and its name" {
  expect outline(`<a id="a" name="b">Hello</a><h2><a name="b">Setup</a></h2>`)
    == ["# [Setup] Hello"]

  link = each(`<a id="a" name="b">`, `<a id="" name="b">`, `<a name="b" id="b">`)
  expect outline("<p id=a>Hello<h2>{link}Setup</a></h2>") == ["# [] Hello", "#b [Setup]"]
}

test "an id wins over an earlier name, as in a browser" {
  expect outline(`<a id="a" name="b">Hello</a><h2 id="b">Setup</h2>`)
    == ["# [] Hello", "#b [Setup]"]
  expect outline(`<a name="b"></a><h2 id="b">Setup</h2>`) == ["# []", "#b [Setup]"]
}

test "the name of a link in a picture isn't an anchor, as in a browser" {
  expect outline("<svg><a name=a></a></svg><h2>Setup</h2>") == ["# [Setup]"]
}

test "a picture that's left open takes no anchor from what a browser puts after it" {
  source = each(
    "<svg><g id=b><section><div id=a><h2>Setup</h2>",
    "<div><svg><g id=b></div><section id=a><h2>Setup</h2>",
    "<svg><title></title><g id=b><h2><a id=a></a>Setup</h2>",
    "<svg></p><a id=a></a><svg id=b></svg><h2>Setup</h2>",
  )
  expect outline(source) == ["# []", "#a [Setup]"]
}

test "a formula's part holds no HTML in a picture, as in a browser" {
  expect outline("<svg><mi><b id=a></b><h2>Setup") == ["# []", "#a [Setup]"]
  expect outline("<svg><desc><b id=a></b><h2>Setup") == ["# [Setup]"]
}

test "in a picture, only a heading's own id is an anchor, even if the main content is there" {
  inside = "<main><a id=a></a><h2><a name=b></a>One</h2><h2 id=c>Two</h2></main>"
  expect outline("<svg><foreignObject>{inside}</foreignObject></svg>") == ["# [One]", "#c [Two]"]
}

test "an id on anything else that's hidden is still an anchor" {
  hidden = each(
    "<div hidden id=a></div>",
    "<input hidden id=a>",
    "<button type=hidden id=a></button>",
    "<math><mphantom id=a></mphantom></math>",
  )
  expect outline("{hidden}<h2>Setup</h2>") == ["# []", "#a [Setup]"]
}

// If each picture were searched to its end tag, this would take billions of steps.
test "a page of pictures that are left open takes no longer than its size warrants" {
  pictures = each("<svg>", "<svg><b>", "<svg><desc>", "<svg><desc><b></svg>").repeat(50_000)
  expect outline("{pictures}<h2 id=a>Setup") == ["# []", "#a [Setup]"]
}

test "a title or main content that's no part of the page isn't taken for the page's" {
  name = each("template", "noscript", "iframe")
  inert = "<{name}><title>Other</title><main><h2 id=a>Other</h2></main></{name}>"
  source = "{inert}<title>Guide</title><h2 id=b>Setup</h2>"
  expect outline(source) == ["# []", "#b [Setup]"] and read_page(source).title == "Guide"
}

test "a picture's <template> isn't indexed, but is part of the page and uses its ids" {
  expect outline("<svg><template><g id=a>Other</g></template></svg><h2 id=a>Setup") == ["# [Setup]"]
}

test "a heading keeps a sign that isn't a permalink" {
  expect outline(`<h2 id="c"><a href="#c">C#</a></h2>`) == ["# []", "#c [C#]"]
}

test "blocks part words, and inline markup doesn't" {
  expect outline("<ul><li>one<li>two</ul>un<b>believ</b><wbr>able<br>end<td>a<td>b &amp; c")
    == ["# [] one two unbelievable end a b & c"]
}

test "a menu, a picture or a frame parts the words on either side of it" {
  between =
    each("<nav>menu</nav>", "<b role=navigation>menu</b>", "<img>", "<svg/>", "<iframe></iframe>")
  expect outline("one{between}two") == ["# [] one two"]
}

test "a word isn't joined to the text that ends a picture, a formula or a video" {
  before = each("<svg><desc>icon</desc></svg>", "<math><mi>icon</mi></math>", "<video>icon</video>")
  expect outline("<h2 id=a>{before}Setup</h2>") == ["# []", "#a [icon Setup]"]
}

test "code, styles, comments and menus are left out" {
  hidden = each(
    "<script>if (a < b) hidden()</script>",
    "<style>p.hidden</style>",
    "<!-- hidden -->",
    `<nav><nav>hidden</nav><h2 id="menu">hidden</h2></nav>`,
    `<div role="navigation"><div>hidden</div>hidden</div>`,
    "<template><p>hidden</p></template>",
    "<svg><title>hidden</title><style/></svg>",
    "<noframes><p>hidden</p></noframes>",
    "<noembed><p>hidden</p></noembed>",
  )
  page = read_page("<p>one {hidden} two")
  expect page == Page { sections: [Section { body: "one two" }] }
}

test "only the main content is read, where a page marks it" {
  (start, end) = each(("<main>", "</main>"), (`<div role="main">`, "</div>"))
  expect outline("<header>Site</header>{start}<div>Text</div>here{end}<footer>Legal</footer>")
    == ["# [] Text here"]
}

test "a page's content isn't lost because an earlier element is main content too" {
  expect outline("<main hidden>Loading</main><header>Site</header><main><h1 id=a>Setup</h1></main>")
    == ["# [] Loading", "#a [Setup]"]
}

test "a link that's left open doesn't go on into the next main element" {
  expect outline("<main><a href=#a>¶</main><main>text</main>") == ["# [] text"]
}

test "a menu that's left open doesn't hide what comes after it" {
  source = each(
    "<div><nav>menu</div>text",
    "<ul><li role=navigation>menu<li>text</ul>",
    "<p role=navigation>menu<p>text",
    "<svg role=navigation />text",
  )
  expect outline(source) == ["# [] text"]
}

test "a link, a heading or a button that's left open ends at the next one" {
  source = each(
    "<a role=navigation>menu<a href=/>Setup</a>",
    "<h2 role=navigation>menu<h3></h3>Setup",
    "<button role=navigation>menu<button>Setup</button>",
  )
  expect read_page(source).sections[0].body == "Setup"
}

test "a link that's a menu doesn't end at a link in its picture" {
  picture = "<svg><foreignObject><a href=/>Box</a></foreignObject></svg>"
  expect outline("<a role=navigation>{picture} menu</a>After") == ["# [] After"]
}

test "a picture that's a menu is left out as far as its end tag" {
  expect outline("<svg role=navigation><p>menu</p></svg>After") == ["# [] After"]
}

test "a heading or main content that's left open doesn't take what comes after it" {
  expect outline("<div><h2>Setup</div>text <span id=a>more") == ["# [Setup] text more"]
  expect outline("<div><main>text</div><footer>Legal</footer>") == ["# [] text"]
}

const fragments: List<Text> = [
  `<h2 id="a">`,
  `<h3 id="b">`,
  "<h2>",
  "</h2>",
  `<a name="a">`,
  `<a href="#a">`,
  "¶",
  "</a>",
  "<main>",
  "</main>",
  "<nav>",
  "</nav>",
  "<title>",
  "</title>",
  "<svg>",
  `<img role="main">`,
  `<section id="c">`,
  "</section>",
  "word",
  "<",
]

fn one_of(choices: [Text], pick: u8) -> Text { copy choices[pick % choices.size] }

fn any_markup(picks: [u8]) -> Text { picks.map(pick => one_of(fragments, pick)).join("") }

test "any markup gives a top, and then sections with different anchors" (picks: List<u8>) {
  anchors = read_page(any_markup(picks)).sections.map(it => copy it.anchor)
  expect anchors[0] == "" and Set.of(anchors).size == anchors.size
}

// Markup that has an anchor, and no text that's indexed. NAME stands for the anchor.
const carriers: List<Text> = [
  `<span id="NAME"></span>`,
  `<img id="NAME">`,
  `<a name="NAME"></a>`,
  `<a href="/elsewhere" id="NAME"></a>`,
  `<a href="#NAME" id="NAME"></a>`,
  `<a href="#NAME" id="NAME">#</a>`,
  `<a href="#other" name="NAME"> ¶ </a>`,
  `<span><a href="#" id="NAME">🔗</a></span>`,
  `<span id="NAME"><a href="#NAME">§</a></span>`,
  `<a href="#NAME"><span id="NAME">&#xF0C1;</span></a>`,
]

fn carrier(pick: u8, name: Str) -> Text { one_of(carriers, pick).replace("NAME", name) }

// The anchors are `prefix` and 0, 1, 2 and so on.
fn numbered_carriers(picks: [u8], prefix: Str) -> Text {
  List.filled_by(picks.size, at => carrier(picks[at], "{prefix}{at}")).join("")
}

test "a heading has the first anchor inside it, or else the last before it, whatever carries them" (
  before: List<u8>,
  inside: List<u8>,
) {
  heading = "<h2>Setup{numbered_carriers(inside, "inside")}</h2>"
  expected: List<Text> = if not inside.is_empty() {
    ["# [] Hello", "#inside0 [Setup]"]
  } else if not before.is_empty() {
    ["# [] Hello", "#before{before.size - 1} [Setup]"]
  } else {
    ["# [Setup] Hello"]
  }

  expect outline("<p>Hello</p>{numbered_carriers(before, "before")}{heading}") == expected
}

type Id = a | b | c | d  // With so few, a page often repeats one.

// `is_indexed` and `is_on_page` are about what's inside the element.
table Container | element: Str | role: Str    | is_indexed: Bool | is_on_page: Bool {
  section       | "section"    | "region"     | true             | true
  article       | "article"    | "article"    | true             | true
  nav           | "nav"        | "none"       | false            | true
  menu          | "div"        | "navigation" | false            | true
  template      | "template"   | "none"       | false            | false
  noscript      | "noscript"   | "none"       | false            | false
  frame         | "iframe"     | "none"       | false            | false
}

type Containers = List<(Container, Id?)> where it.size <= 2

// A heading in its containers, the outermost first. Some text follows them.
data Block { containers: Containers, own: Id?, inside: Id? }

fn id_attribute(id: Id?) -> Text {
  if id is some(it) { " id={it.name}" } else { "" }
}

fn Block.html(self, heading: Str) -> Text {
  var source = "<h2{id_attribute(@own)}>{heading}<span{id_attribute(@inside)}></span></h2>"
  for (it, id) in reverse @containers {
    source = "<{it.element} role={it.role}{id_attribute(id)}>{source}</{it.element}>"
  }

  "{source} text"
}

// Adds the block's ids to `used`, and returns the one that its heading should have.
fn Block.anchor(self, edit used: Set<Id>) -> Id? {
  var before: Id? = none
  for (container, id) in @containers {
    before = first_use(edit used, id) else before
    if not container.is_on_page { return none }
  }

  own = first_use(edit used, @own)
  inside = first_use(edit used, @inside)
  if @containers.all(it => it.0.is_indexed) { own else inside else before } else { none }
}

fn first_use(edit used: Set<Id>, id: Id?) -> Id? {
  if used.add(try id) { id } else { none }
}

test "an anchor is an id whose first use on the page is at its heading" (
  above: List<Block>,
  main_id: Id?,
  content: List<Block>,
  below: List<Block>,
) {
  var source = "", used = Set<Id>(), expected = List<(Text, Text)>()
  for block in above {
    source.add(block.html("Above"))
    _ = block.anchor(edit used)
  }

  source.add("<main{id_attribute(main_id)}>")
  _ = first_use(edit used, main_id)
  for number, block in content {
    source.add(block.html("Part {number}"))
    if block.anchor(edit used) is some(id) { expected.push((id.name, "Part {number}")) }
  }

  source.add("</main>{below.map(block => block.html("Below")).join("")}")
  expect read_page(source).sections[1..].map(it => (copy it.anchor, copy it.headings[0]))
    == expected
}

// These include both ends of each range of private-use characters.
const signs: List<Text> = [
  "¶",
  "&para;",
  "#",
  "§",
  "🔗",
  "\u{200b}",
  "&#xF0C1;",
  "\u{e000}",
  "\u{f8ff}",
  "\u{f0000}",
  "\u{ffffd}",
  "\u{100000}",
  "\u{10fffd}",
]

// What an empty link may hold. TEXT stands for where text goes.
const wrappers: List<Text> = [
  "TEXT",
  " TEXT",
  "TEXT\n",
  "&nbsp;TEXT\u{2003}",
  "<span>TEXT</span>",
  `<b id="icon">TEXT</b>`,
  "<div>TEXT</div>",
  "<h3>TEXT</h3>",
  `<img alt="Link">TEXT`,
  "<!-- Link -->TEXT",
  "<svg><title>Link</title><path/></svg>TEXT",
  "TEXT<style>a.icon</style>",
]

fn wrapped(text: Str, picks: [u8]) -> Text {
  var source: Text = text
  for pick in picks { source = one_of(wrappers, pick).replace("TEXT", source) }
  source
}

test "putting a sign in an empty # link changes no section" (
  before: List<u8>,
  inside: List<u8>,
  sign: u8,
  after: List<u8>,
) {
  link = each(`<a href="#">`, `<a href="#a" id="link">`)
  (start, end) = each(("", ""), ("<h2 id=c>Set", "up</h2>"), ("<p id=c>", "<h2>Setup</h2>"))
  above = "{any_markup(before)}</title>"  // In an open title, <a> is text and not a link.
  source = "{above}{start}{link}{wrapped("SIGN", inside)}</a>{end}{any_markup(after)}"
  expect outline(source.replace("SIGN", one_of(signs, sign))) == outline(source.replace("SIGN", ""))
}

test "any other link keeps its text" (inside: List<u8>, pick: u8) {
  sign = one_of(signs, pick)
  (link, text) = each(
    (`<a href="/page#a">`, copy sign),
    (`<a href="">`, copy sign),
    ("<a>", copy sign),
    (`<a href="#a">`, "{sign}{sign}"),
    (`<a href="#a">`, "{sign} <i>{sign}</i>"),
    (`<a href="#a">`, "C<i>{sign}</i>"),
    (`<a href="#a">`, "<i>{sign}</i>1"),
    (`<a href="#a">`, "*"),
    (`<a href="#a">`, "\u{f900}"),
  )
  content = wrapped(text, inside)
  expect outline("<h2 id=a>Setup{link}{content}</a></h2>")
    == outline("<h2 id=a>Setup{content}</h2>")
}

test "a permalink's sign is left out even if its markup ends the heading that it began in" {
  expect outline("<h2 id=a>Setup<p><a href=#a><h3>¶</h3></a>") == ["# []", "#a [Setup|]"]
}

test "a link that isn't closed ends with its heading, or at the next link" {
  end = each("</h2>Install", `<a href="/"></h2>Install</a>`)
  expect outline("<h2 id=a>Setup<a href=#a>¶{end}") == ["# []", "#a [Setup] Install"]
  expect outline("<h2 id=a>Setup<a href=#a>¶") == ["# []", "#a [Setup]"]
  expect outline("<a href=#a><h2 id=a>#</h2>Install</a>") == ["# []", "#a [#] Install"]
}

test "a permalink's text ends at a link in its picture, but not at one that isn't indexed" {
  held = "<svg><foreignObject><a href=/>Box</a></foreignObject></svg>"
  expect outline("<a href=#a>¶{held}</a>") == ["# [] Box"]
  expect outline("<a href=#a><nav><a href=/>menu</a></nav>¶</a>") == ["# []"]
}
