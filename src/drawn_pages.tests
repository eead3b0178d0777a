// Draws pages as trees, and works out from each tree what a reader sees. The code under test gets
// only the HTML.
import random
import ./html_page
import ./words

// Letters as HTML writes them, and as a reader would type them.
table Letters | html: Str     | typed: Str {
  plain       | "doc"         | "doc"
  capitals    | "API"         | "api"
  digit       | "7"           | "7"
  entity      | "&Eacute;t"   | "ét"
  combining   | "cafe\u{301}" | "café"
  hyphenated  | "in&shy;dex"  | "index"
  cyrillic    | "Дом"         | "дом"
}

table Gap  | html: Str          | is_text: Bool {
  space    | " "                | false
  newline  | "\n"               | false
  nbsp     | "&nbsp;"           | false
  line     | "<br>"             | false
  picture  | `<img alt="left">` | false
  icon     | "<svg></svg>"      | false
  dash     | "-"                | true
  and_sign | "&amp;"            | true
}

// These have a box of their own, so any text in one is apart from the text around it.
type Inset = svg | math | video | audio | canvas | object | meter | progress | textarea

table Input | kind: Str  | is_hidden: Bool {
  hidden    | "hidden"   | true
  capitals  | "HiDDEN"   | true
  checkbox  | "checkbox" | false
  unknown   | "hidden "  | false
}

// What becomes of an element's contents. Those that are `unseen` or `framed` are no part of the
// page.
type Contents = indexed | navigation | unseen | framed

table Kind   | element: Str | role: Str    | is_block: Bool | contents: Contents {
  heading    | "h2"         | "none"       | true           | :indexed
  subheading | "h3"         | "none"       | true           | :indexed
  link       | "a"          | "link"       | false          | :indexed
  span       | "span"       | "none"       | false          | :indexed
  section    | "section"    | "region"     | true           | :indexed
  paragraph  | "p"          | "none"       | true           | :indexed
  div        | "div"        | "none"       | true           | :indexed
  nav        | "nav"        | "none"       | true           | :navigation
  div_menu   | "div"        | "navigation" | true           | :navigation
  span_menu  | "span"       | "navigation" | false          | :navigation
  line_menu  | "p"          | "navigation" | true           | :navigation
  link_menu  | "a"          | "navigation" | false          | :navigation
  title_menu | "h4"         | "navigation" | true           | :navigation
  push_menu  | "button"     | "navigation" | false          | :navigation
  template   | "template"   | "none"       | false          | :unseen
  noscript   | "noscript"   | "none"       | false          | :unseen
  noframes   | "noframes"   | "none"       | false          | :unseen
  script     | "script"     | "none"       | false          | :unseen
  style      | "style"      | "none"       | false          | :unseen
  frame      | "iframe"     | "none"       | false          | :framed
}

fn Kind.is_heading(self) -> Bool { @element is "h2" | "h3" | "h4" }

fn Kind.is_like(self, other: Kind) -> Bool {
  other.element == @element or (other.is_heading() and @is_heading())
}

type Id = a | b | c | d | e | f  // With so few, a page often repeats one.

// Only a link's `name` is an anchor, though any element may have one.
data Element { kind: Kind, id: Id?, name: Id?, children: List<Node>, is_left_open: Bool }

// An <svg>, with shapes on either side of the HTML that it holds.
data Picture {
  id: Id?,
  shapes_before: List<Shape>,
  children: List<Node>,
  shapes_after: List<Shape>,
}

data Shape { kind: ShapeKind, id: Id? }

// ID stands for where its id goes.
table ShapeKind | html: Str {
  path          | "<path ID />"
  clip          | "<defs><clipPath ID></clipPath></defs>"
  inner         | "<svg ID><g/></svg>"
  described     | "<desc><span ID></span></desc>"
}

type Node =
  | letters(Letters)
  | gap(Gap)
  | inset(Inset, Id?, Letters)
  | input(Input, Id?)
  | picture(Picture)
  | comment
  | permalink(Id?)
  | element(Element)

// Whether a browser would leave such an element inside all of these.
fn Kind.fits_in(self, around: [Kind]) -> Bool {
  around.all(outer => {
    not (outer.element == "p" and @is_block)
      and not (outer.is_heading() and @is_heading())
      and not (outer.element == @element and @element is not "div" | "span" | "section" | "nav")
  })
}

fn pick<T: Copy>(edit rng: random.Rng, choices: [T]) -> T { copy choices[rng.below(choices.size)] }

fn draw_id(edit rng: random.Rng) -> Id? {
  if rng.below(3) == 0 { pick(edit rng, Id.all) } else { none }
}

fn draw_nodes(edit rng: random.Rng, around: [Kind]) -> List<Node> {
  List.filled_by(rng.below(max(7 - around.size * 2, 3)), _ => match rng.below(15) {
    0..=3 => :letters(pick(edit rng, Letters.all))
    4 => :gap(pick(edit rng, Gap.all))
    5 if around.all(it => it.element != "a") => :permalink(draw_id(edit rng))
    6..=11 if around.size < 5 => :element(draw_element(edit rng, around))
    12 => :inset(pick(edit rng, Inset.all), draw_id(edit rng), pick(edit rng, Letters.all))
    13 => :input(pick(edit rng, Input.all), draw_id(edit rng))
    14 if around.size < 5 => :picture(draw_picture(edit rng, around))
    else => :comment
  })
}

fn draw_element(edit rng: random.Rng, around: [Kind]) -> Element {
  // The first few are drawn more often, so that many pages have several sections.
  choices = Kind.all.filter(it => it.fits_in(around))
  kind = pick(edit rng, choices.first_items(pick(edit rng, [4, 5, 100])))
  (id, name) = (draw_id(edit rng), draw_id(edit rng))
  children = draw_nodes(edit rng, around + [kind])
  Element { kind, id, name, children, is_left_open: rng.below(2) == 0 }
}

fn draw_shapes(edit rng: random.Rng) -> List<Shape> {
  List.filled_by(rng.below(3), _ => Shape {
    kind: pick(edit rng, ShapeKind.all),
    id: draw_id(edit rng),
  })
}

fn draw_picture(edit rng: random.Rng, around: [Kind]) -> Picture {
  // Nothing in a picture ends what's around it, apart from an end tag in a script's or frame's
  // text. Headings stay out of headings, since this model doesn't say where the outer one's text
  // ends.
  limits = around.map(it => if it.is_heading() or it.contents is :unseen | :framed {
    it
  } else {
    Kind.span
  })

  Picture {
    id: draw_id(edit rng),
    shapes_before: draw_shapes(edit rng),
    children: draw_nodes(edit rng, limits + [Kind.span]),
    shapes_after: draw_shapes(edit rng),
  }
}

fn attribute(name: Str, id: Id?) -> Text {
  if id is some(it) { " {name}={it.name}" } else { "" }
}

// What's written next after some markup.
type Next = start_tag(Kind) | parents_end(Kind) | end_of_main | end_of_page | other

// Whether a browser would end this element at `next`, so that its own end tag can be left out.
fn Kind.is_ended_by(self, next: Next) -> Bool {
  if @contents is :unseen | :framed { return false }
  if @element is "a" | "button" { return next is :start_tag(sibling) and @is_like(sibling) }
  match next {
    :start_tag(sibling) => {
      (@element == "p" and sibling.is_block) or (@is_heading() and sibling.is_heading())
    }
    :parents_end(parent) => {
      not @is_like(parent)
        and (parent.is_block or parent.contents is :unseen | :framed or not @is_block)
    }
    :end_of_main | :end_of_page => true
    :other => false
  }
}

fn html_of(nodes: [Node], after: Next) -> Text {
  List
    .filled_by(nodes.size, at => match nodes[at] {
      :letters(it) => copy it.html
      :gap(it) => copy it.html
      :inset(it, id, letters) => "<{it.name}{attribute("id", id)}>{letters.html}</{it.name}>"
      :input(it, id) => "<input type='{it.kind}'{attribute("id", id)}>"
      :picture(it) => it.html()
      :comment => "<!-- left -->"
      :permalink(id) => "<a href=#top{attribute("id", id)}>¶</a>"
      :element(it) => it.html(match nodes.get(at + 1) {
        none => after
        some(:element(sibling)) => :start_tag(sibling.kind)
        some(_) => :other
      })
    })
    .join("")
}

fn Element.html(self, next: Next) -> Text {
  start = "<{@kind.element} role={@kind.role}{attribute("id", @id)}{attribute("name", @name)}>"
  if @is_left_open and @kind.is_ended_by(next) { return start + html_of(@children, next) }
  "{start}{html_of(@children, :parents_end(@kind))}</{@kind.element}>"
}

fn Shape.html(self) -> Text { @kind.html.replace("ID", attribute("id", @id)) }

fn Picture.html(self) -> Text {
  "<svg{attribute("id", @id)}>{@shapes_before.map(it => it.html()).join("")}"
    + "<foreignObject>{html_of(@children, :other)}</foreignObject>"
    + "{@shapes_after.map(it => it.html()).join("")}</svg>"
}

// What a reader meets on the way down the indexed part of a page. An anchor is only met at the
// element that it leads to, and only if a browser has somewhere to scroll to. A heading has what's
// inside it, and its parent's anchor if that's a <section> and this is the first heading there.
type Sight = letters(Letters) | gap | punctuation | anchor(Id) | heading(List<Sight>, Id?)

fn ids_in(nodes: [Node]) -> List<Id> {
  nodes.flat_map(node => match node {
    :permalink(id) | :inset(_, id, _) | :input(_, id) => [id].filter_map(it => it)
    :picture(it) => {
      shapes = it.shapes_before + it.shapes_after
      ([it.id] + shapes.map(shape => shape.id)).filter_map(id => id) + ids_in(it.children)
    }
    :element(it) => {
      inside = if it.kind.contents is :unseen | :framed { [] } else { ids_in(it.children) }
      [it.id].filter_map(id => id) + inside
    }
    else => []
  })
}

// `ids` has those of the whole page, and `used` has the anchors that have been passed so far.
data Anchors { ids: List<Id>, used: Set<Id> = Set(), is_in_picture: Bool = false }

// Uses the id of an element that isn't a heading, and returns what a reader meets of it.
fn Anchors.pass(edit self, id: Id?, is_visible: Bool) -> List<Sight> {
  if id is some(it) and @used.add(it) and is_visible and not @is_in_picture {
    [:anchor(it)]
  } else {
    []
  }
}

fn sights_of(nodes: [Node], edit anchors: Anchors) -> List<Sight> {
  var sights = List<Sight>()
  for node in nodes {
    match node {
      :letters(it) => sights.push(:letters(it))
      :gap(it) => sights.push(if it.is_text { :punctuation } else { :gap })
      :inset(it, id, letters) => {
        sights.append(anchors.pass(id, is_visible: it is not :svg))
        sights.append([:gap, :letters(letters), :gap])
      }
      :input(it, id) => sights.append(anchors.pass(id, is_visible: not it.is_hidden) + [Sight.gap])
      :picture(it) => sights.append(it.sights(edit anchors))
      :comment => {}
      :permalink(id) => sights.append(anchors.pass(id, is_visible: true))
      :element(it) => sights.append(it.sights(edit anchors))
    }
  }

  sights
}

fn Picture.sights(self, edit anchors: Anchors) -> List<Sight> {
  _ = anchors.pass(@id, is_visible: false)
  for shape in @shapes_before { _ = anchors.pass(shape.id, is_visible: false) }
  was_in_picture = replace(edit anchors.is_in_picture, true)
  inside = sights_of(@children, edit anchors)
  anchors.is_in_picture = was_in_picture
  for shape in @shapes_after { _ = anchors.pass(shape.id, is_visible: false) }
  [Sight.gap] + inside + [Sight.gap]
}

fn Element.sights(self, edit anchors: Anchors) -> List<Sight> {
  name_counts = @kind.element == "a" and @name is some(name) and not anchors.ids.has(name)
  carried = [@id, if name_counts { @name } else { none }].filter_map(id => id)
  first_uses = carried.filter(id => anchors.used.add(id))
  if @kind.contents is :unseen { return [] }
  if @kind.contents is :framed { return [:gap] }

  own = if @kind.is_heading() or not anchors.is_in_picture { first_uses.first() } else { none }
  var inside = [own].filter_map(id => Sight.anchor(try id))
  for child in @children {
    var seen = sights_of([child], edit anchors)
    is_first = @kind is :section and not inside.any(it => it is :heading(_, _))
    if is_first
        and child is :element(it)
        and it.kind.is_heading()
        and seen[0] is :heading(held, _) {
      seen = [:heading(held, own)]
    }

    inside.append(seen)
  }

  if @kind.contents is :navigation {
    [:gap]
  } else if @kind.is_heading() {
    [:heading(inside, none)]
  } else if @kind.is_block {
    [Sight.gap] + inside + [Sight.gap]
  } else {
    inside
  }
}

// A section's anchor, the words of each of its headings, and those of its body.
data Listing { anchor: Text = "", headings: List<List<Text>> = [], body: List<Text> = [] }

fn words_seen(sights: [Sight]) -> List<Text> {
  written = sights.map(sight => match sight {
    :letters(it) => copy it.typed
    :anchor(_) => ""
    :gap | :punctuation | :heading(_, _) => " "
  })

  written.join("").words().filter(word => word.char_count() >= 3).map(word => copy word)
}

fn anchors_in(sights: [Sight]) -> List<Id> {
  sights.filter_map(sight => if sight is :anchor(id) { id } else { none })
}

fn expected_listings(sights: [Sight]) -> List<Listing> {
  var listings = List<Listing>(), listing = Listing {}, start = 0
  for at, sight in sights {
    :heading(inside, of_section) = sight else continue
    last_text = sights[..at].find_last_where(it => it is not :gap | :anchor(_)) else -1
    before = anchors_in(sights[last_text + 1..at]).last()
    if (anchors_in(inside).first() else before else of_section) is some(id) {
      listings.push(Listing { ..listing, body: words_seen(sights[start..at]) })
      (listing, start) = (Listing { anchor: id.name }, at)
    }

    listing.headings.push(words_seen(inside))
  }

  listings + [Listing { ..listing, body: words_seen(sights[start..]) }]
}

fn words_indexed(text: Str) -> List<Text> {
  words.words_in(text).map(word => words.text_of(word.whole))
}

fn listings_of(source: Str) -> List<Listing> {
  html_page.read_page(source).sections.map(section => Listing {
    anchor: section.anchor,
    headings: section.headings.map(heading => words_indexed(heading)),
    body: words_indexed(section.body),
  })
}

// An element that's marked as main content, and what comes before it.
data Main { above: List<Node>, id: Id?, content: List<Node> }

fn draw_content(edit rng: random.Rng) -> List<Node> {
  draw_nodes(edit rng, []) + draw_nodes(edit rng, [])
}

fn draw_main(edit rng: random.Rng) -> Main {
  Main { above: draw_nodes(edit rng, []), id: draw_id(edit rng), content: draw_content(edit rng) }
}

// What isn't indexed before the content, but still uses anchors.
fn Main.outside(self) -> List<Node> { @above + [Node.permalink(@id)] }

// Returns a page's HTML, and what should be indexed of it. Some pages mark their main content.
fn draw_page(edit rng: random.Rng) -> (Text, List<Listing>) {
  mains = List.filled_by(pick(edit rng, [0, 0, 0, 0, 1, 1, 2, 3]), _ => draw_main(edit rng))
  rest = draw_content(edit rng)
  var anchors = Anchors { ids: ids_in(mains.flat_map(it => it.outside() + it.content) + rest) }

  var source = "", sights = List<Sight>()
  for it in mains {
    source.add(html_of(it.above, :other))
    source.add("<main{attribute("id", it.id)}>{html_of(it.content, :end_of_main)}</main>")
    _ = sights_of(it.outside(), edit anchors)
    sights.append([Sight.gap] + sights_of(it.content, edit anchors))
  }

  if mains.is_empty() { sights = sights_of(rest, edit anchors) }
  (source + html_of(rest, :end_of_page), expected_listings(sights))
}

test "just the words that a reader sees are indexed, each whole and under its own anchor" (
  seed: Int,
) {
  var rng = random.new(seed)
  for _ in 0..20 {
    (source, expected) = draw_page(edit rng)
    expect (source, listings_of(source)) == (source, expected)
  }
}
