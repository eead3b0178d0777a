// Reads a page's title, headings and text from its HTML.
import html { Tag, Token }
import unicode
import html/appearance
import ./html_nesting { is_heading }
import ./page { Page, Section }

pub fn read_page(source: Str) -> Page {
  tokens = page_tokens(source)
  content = main_content(tokens)
  var reader = Reader {}, at = 0, sign_at: Int? = none
  while at < content.size {
    rest = content[at..]
    if rest[0] is :start(tag) {
      if is_left_out(tag) {
        if is_navigation(tag) or is_embedded(tag.name) { reader.add_text(" ") }
        at += element_size(rest, tag)
        continue
      }

      if find_permalink_sign(rest, tag) is some(offset) { sign_at = at + offset }
    }

    // Only a permalink's sign is skipped, since its markup may have the heading's anchor.
    if sign_at == at and rest[0] is :text(text) {
      reader.add_text(text.replace(unicode.trim(text), ""))
    } else {
      reader.add(rest[0])
    }

    at += 1
  }

  Page { title: title_of(tokens), sections: reader.finish() }
}

// Returns the tokens that are part of the page, with each anchor only at its first use. A link
// leads there whether or not that element is indexed, so this comes before anything is left out.
fn page_tokens(source: Str) -> List<Token> {
  var tokens = html_nesting.nested_tokens(source), used = Set<Text>(), at = 0
  while at < tokens.size {
    if edit tokens[at] is :start(tag) { drop_used_anchors(edit tag, edit used) }
    if tokens[at] is :start(tag) and is_inert(tag) {
      size = element_size(tokens[at..], tag)
      blank(edit tokens[at + 1..at + size - 1])
    }

    at += 1
  }

  tokens
}

fn blank(edit tokens: [Token]) {
  for edit token in tokens { token = :comment("") }
}

// Returns whether what's inside this element is no part of the page.
fn is_inert(tag: Tag) -> Bool {
  tag.name is "template" | "noscript" | "iframe" and not tag.foreign
}

// Adds the tag's anchors to `used`, and removes from the tag any that's empty or was there already.
fn drop_used_anchors(edit tag: Tag, edit used: Set<Text>) {
  is_link = tag.name == "a"
  tag.attributes.retain(((name, value)) => {
    is_anchor = name == "id" or (name == "name" and is_link)
    not is_anchor or (not value.is_empty() and used.add(value))
  })
}

fn title_of(tokens: [Token]) -> Text {
  for at, token in tokens {
    if token is :start(tag) and tag.name == "title" and not tag.foreign {
      var title = ""
      for inner in tokens[at..][..element_size(tokens[at..], tag)] {
        if inner is :text(text) { title.add(text) }
      }

      return tidy(title)
    }
  }

  ""
}

// A page that marks its main content is read only there, so that the menus and footers that every
// page repeats don't match.
fn main_content(tokens: [Token]) -> [Token] {
  for at, token in tokens {
    if token is :start(tag) and (tag.name == "main" or tag.get("role") == "main") {
      return tokens[at + 1..at + element_size(tokens[at..], tag)]
    }
  }

  tokens
}

fn is_left_out(tag: Tag) -> Bool {
  tag.name is "script" | "style" | "template" | "title" | "noscript"
    or tag.name is "iframe" | "noframes" | "noembed"
    or is_navigation(tag)
}

fn is_navigation(tag: Tag) -> Bool { tag.name == "nav" or tag.get("role") == "navigation" }

// These show something other than the page's text, so the letters on either side aren't one word.
fn is_embedded(name: Str) -> Bool {
  name is "img" | "svg" | "video" | "audio" | "iframe" | "embed" | "object" | "input"
}

// Returns how many of `tokens` belong to the element that they begin with, whose start tag is
// `tag`.
fn element_size(tokens: [Token], tag: Tag) -> Int {
  if html.is_void(tag.name) { return 1 }
  var depth = 0
  for at, token in tokens {
    depth += depth_change(token, tag.name)
    if depth == 0 { return at + 1 }
  }

  tokens.size
}

// Returns 1 if `token` opens an element with this name, and -1 if it closes one.
fn depth_change(token: Token, name: Str) -> Int {
  match token {
    :start(tag) if tag.name == name => 1
    :end(closed) if closed == name => -1
    else => 0
  }
}

// Site generators put a link such as <a href="#setup">¶</a> in each heading. If `tokens` begin with
// one, whose start tag is `link`, returns the position of the text that has its sign.
fn find_permalink_sign(tokens: [Token], link: Tag) -> Int? {
  if link.name != "a" or not (try link.get("href")).starts_with("#") { return none }

  // As in a browser, a link that isn't closed ends at the next, or with the heading that it's in.
  var at = 1, sign_at: Int? = none, holds_heading = false
  while at < tokens.size {
    match tokens[at] {
      :start(tag) if is_left_out(tag) => {
        at += element_size(tokens[at..], tag)
        continue
      }
      :start(tag) if tag.name == "a" => break
      :start(tag) if is_heading(tag.name) => holds_heading = true
      :end(name) if name == "a" or (is_heading(name) and not holds_heading) => break
      :text(text) if not unicode.trim(text).is_empty() => {
        if sign_at is not none or not is_sign(unicode.trim(text)) { return none }
        sign_at = at
      }
      else => {}
    }

    at += 1
  }

  sign_at
}

// Icon fonts draw their pictures for private-use characters.
fn is_sign(text: Str) -> Bool {
  text.char_count() == 1 and text.chars.all(char => {
    char is '¶' | '#' | '§' | '🔗' | '\u{200b}' or unicode.category(char) is :private_use
  })
}

// Returns what a link's fragment would have to be to lead to this element.
fn anchor_of(tag: Tag) -> Text? {
  copy try (tag.get("id") else if tag.name == "a" { tag.get("name") } else { none })
}

// Leaves one space between words, and none at the ends.
fn tidy(text: Str) -> Text { unicode.words(text).join(" ") }

// A heading whose end hasn't been reached. Its anchor is its own, or else the first one inside it,
// or else `anchor_before`.
data OpenHeading { anchor: Text?, anchor_before: Text?, text: Text = "" }

type Reader {
  finished: List<Section> = [],
  section: Section = Section {},
  heading: OpenHeading? = none,
  anchor_before: Text? = none,  // the last one since any text, as in <section id="setup"><h2>
}

fn Reader.add(edit self, token: Token) {
  match token {
    :start(tag) => @start_element(tag)
    :end(name) => {
      if is_heading(name) { @end_heading() }
      if appearance.separates_words(name) { @add_text(" ") }
    }
    :text(text) => @add_text(text)
    :comment(_) => {}
  }
}

fn Reader.start_element(edit self, tag: Tag) {
  if appearance.separates_words(tag.name) or is_embedded(tag.name) or tag.foreign { @add_text(" ") }

  anchor = anchor_of(tag)
  if is_heading(tag.name) {
    @end_heading()
    @heading = OpenHeading { anchor, anchor_before: @anchor_before.take() }
  } else if edit @heading is some(heading) {
    if heading.anchor is none { heading.anchor = anchor }
  } else if anchor is not none {
    @anchor_before = anchor
  }
}

fn Reader.add_text(edit self, text: Str) {
  if edit @heading is some(heading) {
    heading.text.add(text)
  } else {
    @section.body.add(text)
    if not unicode.trim(text).is_empty() { @anchor_before = none }
  }
}

fn Reader.end_heading(edit self) {
  heading = @heading.take() else return
  if (heading.anchor else heading.anchor_before) is some(anchor) {
    @end_section()
    @section.anchor = anchor
  }

  @section.headings.push(tidy(heading.text))
}

fn Reader.end_section(edit self) {
  section = replace(edit @section, Section {})
  @finished.push(Section { ..section, body: tidy(section.body) })
}

// The first section is always the top of the page, even if that has no text.
fn Reader.finish(edit self) -> List<Section> {
  @end_heading()
  @end_section()
  replace(edit @finished, [])
}
