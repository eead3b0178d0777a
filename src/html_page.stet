// Reads a page's title, headings and text from its HTML.
import html { Tag, Token }
import unicode
import html/appearance
import ./page { Page, Section }

pub fn read_page(source: Str) -> Page {
  var tokens = page_tokens(source)
  drop_repeated_anchors(edit tokens)
  content = main_content(tokens)
  var reader = Reader {}, at = 0
  while at < content.size {
    rest = content[at..]
    if starts_with_permalink(rest) {
      reader.add(rest[0])  // The link may have the heading's anchor.
      at += 3
    } else if rest[0] is :start(tag) and is_left_out(tag) {
      at += element_size(rest, tag)
    } else {
      reader.add(rest[0])
      at += 1
    }
  }

  Page { title: title_of(tokens), sections: reader.finish() }
}

// What's inside a template, a <noscript> or a frame is no part of the page, so only their own tags
// are kept.
fn page_tokens(source: Str) -> List<Token> {
  var tokens = List<Token>(), container = "", depth = 0
  for token in html.tokenizer(source) {
    if depth > 0 {
      depth += depth_change(token, container)
      if depth > 0 { continue }
    } else if token is :start(tag) and is_inert(tag) {
      container = tag.name
      depth = 1
    }

    tokens.push(token)
  }

  tokens
}

fn is_inert(tag: Tag) -> Bool {
  tag.name is "template" | "noscript" | "iframe" and not tag.foreign
}

// A link leads to the first element that has its anchor, whether or not that one is indexed. So
// this has to see the whole page, before any of it is left out.
fn drop_repeated_anchors(edit tokens: [Token]) {
  var used = Set<Text>()
  used.add("")  // the top of the page
  for edit token in tokens {
    if edit token is :start(tag) {
      is_link = tag.name == "a"
      tag.attributes.retain(((name, value)) => {
        is_anchor = name == "id" or (name == "name" and is_link)
        not is_anchor or used.add(value)
      })
    }
  }
}

fn title_of(tokens: [Token]) -> Text {
  for at, token in tokens {
    if token is :start(tag) and tag.name == "title" and not tag.foreign {
      var title = ""
      for inner in tokens[at..][..element_size(tokens[at..], tag)] {
        if inner is :text(text) { title.add(text) }
      }

      return tidy(title)
    }
  }

  ""
}

// A page that marks its main content is read only there, so that the menus and footers that every
// page repeats don't match.
fn main_content(tokens: [Token]) -> [Token] {
  for at, token in tokens {
    if token is :start(tag) and (tag.name == "main" or tag.get("role") == "main") {
      return tokens[at + 1..at + element_size(tokens[at..], tag)]
    }
  }

  tokens
}

fn is_left_out(tag: Tag) -> Bool {
  tag.name is "script" | "style" | "template" | "title" | "nav" | "noscript" | "iframe"
    or tag.get("role") == "navigation"
}

// Returns how many of `tokens` belong to the element that they begin with, whose start tag is
// `tag`.
fn element_size(tokens: [Token], tag: Tag) -> Int {
  if html.is_void(tag.name) or (tag.foreign and tag.is_self_closing) { return 1 }
  var depth = 0
  for at, token in tokens {
    depth += depth_change(token, tag.name)
    if depth == 0 { return at + 1 }
  }

  tokens.size
}

// Returns 1 if `token` opens an element with this name, and -1 if it closes one.
fn depth_change(token: Token, name: Str) -> Int {
  match token {
    :start(tag) if tag.name == name => 1
    :end(closed) if closed == name => -1
    else => 0
  }
}

// Site generators put a link such as <a href="#setup">¶</a> in each heading.
fn starts_with_permalink(tokens: [Token]) -> Bool {
  [:start(tag), :text(sign), :end("a"), ..] = tokens else return false
  tag.name == "a"
    and tag.get("href") is some(link)
    and link.starts_with("#")
    and sign.trim() is "¶" | "#" | "§" | "🔗" | "\u{200b}"
}

fn is_heading(name: Str) -> Bool { name is "h1" | "h2" | "h3" | "h4" | "h5" | "h6" }

// Returns what a link's fragment would have to be to lead to this element.
fn anchor_of(tag: Tag) -> Text? {
  copy try (tag.get("id") else if tag.name == "a" { tag.get("name") } else { none })
}

// Leaves one space between words, and none at the ends.
fn tidy(text: Str) -> Text { unicode.words(text).join(" ") }

// A heading whose end hasn't been reached. Its anchor is its own, or else the first one inside it,
// or else `anchor_before`.
data OpenHeading { anchor: Text?, anchor_before: Text?, text: Text = "" }

type Reader {
  finished: List<Section> = [],
  section: Section = Section {},
  heading: OpenHeading? = none,
  anchor_before: Text? = none,  // the last one since any text, as in <section id="setup"><h2>
}

fn Reader.add(edit self, token: Token) {
  match token {
    :start(tag) => @start_element(tag)
    :end(name) => {
      if is_heading(name) { @end_heading() }
      if appearance.separates_words(name) { @add_text(" ") }
    }
    :text(text) => @add_text(text)
    :comment(_) => {}
  }
}

fn Reader.start_element(edit self, tag: Tag) {
  if appearance.separates_words(tag.name) or tag.foreign { @add_text(" ") }

  anchor = anchor_of(tag)
  if is_heading(tag.name) {
    @end_heading()
    @heading = OpenHeading { anchor, anchor_before: @anchor_before.take() }
  } else if edit @heading is some(heading) {
    if heading.anchor is none { heading.anchor = anchor }
  } else if anchor is not none {
    @anchor_before = anchor
  }
}

fn Reader.add_text(edit self, text: Str) {
  if edit @heading is some(heading) {
    heading.text.add(text)
  } else {
    @section.body.add(text)
    if not text.is_blank() { @anchor_before = none }
  }
}

fn Reader.end_heading(edit self) {
  heading = @heading.take() else return
  if (heading.anchor else heading.anchor_before) is some(anchor) {
    @end_section()
    @section.anchor = anchor
  }

  @section.headings.push(tidy(heading.text))
}

fn Reader.end_section(edit self) {
  section = replace(edit @section, Section {})
  @finished.push(Section { ..section, body: tidy(section.body) })
}

// The first section is always the top of the page, even if that has no text.
fn Reader.finish(edit self) -> List<Section> {
  @end_heading()
  @end_section()
  replace(edit @finished, [])
}
