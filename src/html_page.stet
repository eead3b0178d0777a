// Reads a page's title, headings and text from its HTML.
import html { Tag, Token }
import unicode
import html/appearance
import ./page { Page, Section }

pub fn read_page(source: Str) -> Page {
  var tokens = page_tokens(source)
  drop_repeated_anchors(edit tokens)
  title = title_of(tokens)
  keep_indexed(edit tokens)
  erase_permalink_signs(edit tokens)

  var reader = Reader {}
  for token in tokens { reader.add(token) }
  Page { title, sections: reader.finish() }
}

// What's inside a template, a <noscript> or a frame is no part of the page, so only their own tags
// are kept.
fn page_tokens(source: Str) -> List<Token> {
  var tokens = List<Token>(), container = "", depth = 0
  for token in html.tokenizer(source) {
    if depth > 0 {
      depth += depth_change(token, container)
      if depth > 0 { continue }
    } else if token is :start(tag) and is_inert(tag) {
      container = tag.name
      depth = 1
    }

    tokens.push(token)
  }

  tokens
}

fn is_inert(tag: Tag) -> Bool {
  tag.name is "template" | "noscript" | "iframe" and not tag.foreign
}

// A link leads to the first element that has its anchor, whether or not that one is indexed. So
// this has to see the whole page, before any of it is left out.
fn drop_repeated_anchors(edit tokens: [Token]) {
  var used = Set<Text>()
  used.add("")  // the top of the page
  for edit token in tokens {
    if edit token is :start(tag) {
      is_link = tag.name == "a"
      tag.attributes.retain(((name, value)) => {
        is_anchor = name == "id" or (name == "name" and is_link)
        not is_anchor or used.add(value)
      })
    }
  }
}

fn title_of(tokens: [Token]) -> Text {
  for at, token in tokens {
    if token is :start(tag) and tag.name == "title" and not tag.foreign {
      var title = ""
      for inner in tokens[at..][..element_size(tokens[at..], tag)] {
        if inner is :text(text) { title.add(text) }
      }

      return tidy(title)
    }
  }

  ""
}

// Keeps the main content, without the elements that are left out of it.
fn keep_indexed(edit tokens: List<Token>) {
  (start, end) = main_content(tokens)
  var kept = 0, at = start
  while at < end {
    if tokens[at] is :start(tag) and is_left_out(tag) {
      at += element_size(tokens[at..end], tag)
    } else {
      tokens.swap(kept, at)
      kept += 1
      at += 1
    }
  }

  tokens.truncate(kept)
}

// A page that marks its main content is read only there, so that the menus and footers that every
// page repeats don't match. Returns where that starts and ends.
fn main_content(tokens: [Token]) -> (Int, Int) {
  for at, token in tokens {
    if token is :start(tag) and (tag.name == "main" or tag.get("role") == "main") {
      return (at + 1, at + element_size(tokens[at..], tag))
    }
  }

  (0, tokens.size)
}

fn is_left_out(tag: Tag) -> Bool {
  tag.name is "script" | "style" | "template" | "title" | "nav" | "noscript" | "iframe"
    or tag.get("role") == "navigation"
}

// Returns how many of `tokens` belong to the element that they begin with, whose start tag is
// `tag`.
fn element_size(tokens: [Token], tag: Tag) -> Int {
  if html.is_void(tag.name) or (tag.foreign and tag.is_self_closing) { return 1 }
  var depth = 0
  for at, token in tokens {
    depth += depth_change(token, tag.name)
    if depth == 0 { return at + 1 }
  }

  tokens.size
}

// Returns 1 if `token` opens an element with this name, and -1 if it closes one.
fn depth_change(token: Token, name: Str) -> Int {
  match token {
    :start(tag) if tag.name == name => 1
    :end(closed) if closed == name => -1
    else => 0
  }
}

// Site generators put a link such as <a href="#setup">¶</a> in each heading. Only its sign goes,
// since the link or the markup inside it may have the heading's anchor.
fn erase_permalink_signs(edit tokens: [Token]) {
  for at in 0..tokens.size {
    offset = find_permalink_sign(tokens[at..]) else continue
    if edit tokens[at + offset] is :text(text) { text = text.replace(unicode.trim(text), "") }
  }
}

// If `tokens` begin with a permalink, returns the position of the text that has its sign.
fn find_permalink_sign(tokens: [Token]) -> Int? {
  [:start(link), ..] = tokens else return none
  if link.name != "a" or not (try link.get("href")).starts_with("#") { return none }

  // As in a browser, a link that isn't closed ends at the next, or with the heading that it's in.
  var sign_at: Int? = none, holds_heading = false
  for at in 1..tokens.size {
    match tokens[at] {
      :start(tag) if tag.name == "a" => break
      :start(tag) if is_heading(tag.name) => holds_heading = true
      :end(name) if name == "a" or (is_heading(name) and not holds_heading) => break
      :text(text) if not unicode.trim(text).is_empty() => {
        if sign_at is not none or not is_sign(unicode.trim(text)) { return none }
        sign_at = at
      }
      else => {}
    }
  }

  sign_at
}

// Icon fonts draw their pictures for private-use characters.
fn is_sign(text: Str) -> Bool {
  text.char_count() == 1 and text.chars.all(char => {
    char is '¶' | '#' | '§' | '🔗' | '\u{200b}' or unicode.category(char) is :private_use
  })
}

fn is_heading(name: Str) -> Bool { name is "h1" | "h2" | "h3" | "h4" | "h5" | "h6" }

// Returns what a link's fragment would have to be to lead to this element.
fn anchor_of(tag: Tag) -> Text? {
  copy try (tag.get("id") else if tag.name == "a" { tag.get("name") } else { none })
}

// Leaves one space between words, and none at the ends.
fn tidy(text: Str) -> Text { unicode.words(text).join(" ") }

// A heading whose end hasn't been reached. Its anchor is its own, or else the first one inside it,
// or else `anchor_before`.
data OpenHeading { anchor: Text?, anchor_before: Text?, text: Text = "" }

type Reader {
  finished: List<Section> = [],
  section: Section = Section {},
  heading: OpenHeading? = none,
  anchor_before: Text? = none,  // the last one since any text, as in <section id="setup"><h2>
}

fn Reader.add(edit self, token: Token) {
  match token {
    :start(tag) => @start_element(tag)
    :end(name) => {
      if is_heading(name) { @end_heading() }
      if appearance.separates_words(name) { @add_text(" ") }
    }
    :text(text) => @add_text(text)
    :comment(_) => {}
  }
}

fn Reader.start_element(edit self, tag: Tag) {
  if appearance.separates_words(tag.name) or tag.foreign { @add_text(" ") }

  anchor = anchor_of(tag)
  if is_heading(tag.name) {
    @end_heading()
    @heading = OpenHeading { anchor, anchor_before: @anchor_before.take() }
  } else if edit @heading is some(heading) {
    if heading.anchor is none { heading.anchor = anchor }
  } else if anchor is not none {
    @anchor_before = anchor
  }
}

fn Reader.add_text(edit self, text: Str) {
  if edit @heading is some(heading) {
    heading.text.add(text)
  } else {
    @section.body.add(text)
    if not text.is_blank() { @anchor_before = none }
  }
}

fn Reader.end_heading(edit self) {
  heading = @heading.take() else return
  if (heading.anchor else heading.anchor_before) is some(anchor) {
    @end_section()
    @section.anchor = anchor
  }

  @section.headings.push(tidy(heading.text))
}

fn Reader.end_section(edit self) {
  section = replace(edit @section, Section {})
  @finished.push(Section { ..section, body: tidy(section.body) })
}

// The first section is always the top of the page, even if that has no text.
fn Reader.finish(edit self) -> List<Section> {
  @end_heading()
  @end_section()
  replace(edit @finished, [])
}
