// Reads a page's title, headings and text from its HTML.
import html { Tag, Token }
import unicode
import ./html_elements { element_size, picture_size }
import ./html_kinds { is_inert, is_left_out, is_main, is_navigation }
import ./html_nesting { Markup, is_heading }
import ./html_sections {
  Anchors, anchors_of, is_embedded, is_section_at, leads_to, sections_of, starts_heading, tidy,
}
import ./page { Page, Section }

spec fn has_own_anchor(section: Section, markup: Markup) -> Bool {
  any at: Size, start: Size {
    leads_to(markup.tokens, section.anchor, at)
      and is_section_at(section, indexed(markup.tokens), markup.parents, at, start)
  }
}

pub fn read_page(source: Str) -> Page {
  // An anchor is the top of the page, or else it leads a browser to its section's heading.
  claim result.sections.first()?.anchor == ""
  claim every i in 1..result.sections.size {
    has_own_anchor(result.sections[i], page_markup(source))
  }

  // An indexed heading whose id leads to it gets that anchor.
  claim every at: Size, id: Text {
    if leads_to(page_markup(source).tokens, id, at)
        and starts_heading(indexed(page_markup(source).tokens)[at]) {
      result.sections.any(it => it.anchor == id)
    }
  }

  // A link leads to its element whether or not that's indexed, so anchors are found first.
  Markup { tokens, parents } = page_markup(source)
  (title, anchors) = (title_of(tokens), drawn_anchors(tokens))
  Page { title, sections: sections_of(indexed(tokens), parents, anchors) }
}

// Returns the page's markup, with blanks for the tokens that are no part of it.
fn page_markup(source: Str) -> Markup {
  var markup = html_nesting.nested(source)
  for at in 0..markup.tokens.size {
    if markup.tokens[at] is :start(tag) and is_inert(tag) {
      size = element_size(markup.tokens[at..], tag)
      blank(edit markup.tokens[at + 1..at + size - 1])
    }
  }

  markup
}

// Leaves out the anchors that a browser may have nowhere to scroll to, unless they're a heading's.
fn drawn_anchors(tokens: [Token]) -> Anchors {
  claim every at, anchor in result { leads_to(tokens, anchor, at) }
  claim every at: Size, anchor: Text {
    if leads_to(tokens, anchor, at) and starts_heading(tokens[at]) { result.has(at) }
  }

  var anchors = anchors_of(tokens), picture_end = 0
  for at, token in tokens {
    :start(tag) = token else continue
    if at >= picture_end and tag.name == "svg" { picture_end = at + picture_size(tokens[at..]) }
    if (at < picture_end or is_hidden_input(tag)) and not starts_heading(token) {
      _ = anchors.swap_remove(at)
    }
  }

  anchors
}

fn is_hidden_input(tag: Tag) -> Bool {
  tag.name == "input" and tag.get("type") is some(kind) and kind.equals_no_case_ascii("hidden")
}

// Blanks what isn't indexed. Each of the other tokens keeps its position.
fn indexed(take page: List<Token>) -> List<Token> {
  claim result.size == (old page).size
  claim every at, token in result { token is not :start(_) or token == (old page)[at] }

  var tokens = page, done = 0
  for (start, end) in main_contents(tokens) {
    blank(edit tokens[done..start])
    if start > 0 { tokens[start - 1] = :text(" ") }
    blank_left_out(edit tokens[start..end])
    done = end
  }

  blank(edit tokens[done..])
  tokens
}

fn blank_left_out(edit tokens: [Token]) {
  claim every at, token in tokens { token is not :start(_) or token == (old tokens)[at] }

  for at in 0..tokens.size {
    :start(tag) = tokens[at] else continue
    if is_left_out(tag) {
      (size, parts_words) =
        (element_size(tokens[at..], tag), is_navigation(tag) or is_embedded(tag.name))
      blank(edit tokens[at..at + size])
      if parts_words { tokens[at] = :text(" ") }
    } else if find_permalink_sign(tokens[at..], tag) is some(offset)
        and tokens[at + offset] is :text(text) {
      // Only the sign goes, since a permalink's markup may have the heading's anchor.
      tokens[at + offset] = :text(text.replace(unicode.trim(text), ""))
    }
  }
}

fn blank(edit tokens: [Token]) {
  claim every token in tokens { token is :comment(_) }

  for edit token in tokens { token = :comment("") }
}

fn title_of(tokens: [Token]) -> Text {
  for at, token in tokens {
    if token is :start(tag) and tag.name == "title" and not tag.foreign {
      var title = ""
      for inner in tokens[at..][..element_size(tokens[at..], tag)] {
        if inner is :text(text) { title.add(text) }
      }

      return tidy(title)
    }
  }

  ""
}

// A page that marks its main content is read only there, so that the menus and footers that every
// page repeats don't match. Returns where each part of it starts and ends.
fn main_contents(tokens: [Token]) -> List<(Int, Int)> {
  var parts = List<(Int, Int)>(), done = 0
  for at, token in tokens {
    if at >= done and token is :start(tag) and is_main(tag) {
      done = at + element_size(tokens[at..], tag)
      parts.push((at + 1, done))
    }
  }

  if parts.is_empty() { [(0, tokens.size)] } else { parts }
}

// Site generators put a link such as <a href="#setup">¶</a> in each heading. If `tokens` begin with
// one, whose start tag is `link`, returns the position of the text that has its sign.
fn find_permalink_sign(tokens: [Token], link: Tag) -> Int? {
  if link.name != "a" or not (try link.get("href")).starts_with("#") { return none }

  // As in a browser, a link that isn't closed ends at the next, or with its sign's heading.
  var at = 1, sign_at: Int? = none, holds_heading = false
  while at < tokens.size {
    match tokens[at] {
      :start(tag) if is_left_out(tag) => {
        at += element_size(tokens[at..], tag)
        continue
      }
      :start(tag) if tag.name == "a" => break
      :start(tag) if is_heading(tag.name) => holds_heading = true
      :end(name) if name == "a" => break
      :end(name) if is_heading(name) and sign_at is not none and not holds_heading => break
      :text(text) if not unicode.trim(text).is_empty() => {
        if sign_at is not none or not is_sign(unicode.trim(text)) { return none }
        sign_at = at
      }
      else => {}
    }

    at += 1
  }

  sign_at
}

// Icon fonts draw their pictures for private-use characters.
fn is_sign(text: Str) -> Bool {
  text.char_count() == 1 and text.chars.all(char => {
    char is '¶' | '#' | '§' | '🔗' | '\u{200b}' or unicode.category(char) is :private_use
  })
}
