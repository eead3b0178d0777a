// Divides a page's text at the headings that can be linked to.
import html { Token }
import unicode
import html/appearance
import ./html_anchors { Anchors }
import ./html_kinds { is_embedded }
import ./html_nesting { Parents, is_heading, starts_heading }
import ./page { Section }

// The element at `at` is the heading that starts at `start`, or is inside it, or is before it with
// no text between.
pub spec fn is_at_heading(content: [Token], at: Int, start: Int) -> Bool {
  0 <= at < content.size
    and content[at] is :start(_)
    and 0 <= start < content.size
    and starts_heading(content[start])
    and (every i in start + 1..at + 1 { not is_heading_tag(content[i]) })
    and every i in at..start { not is_heading_tag(content[i]) and not has_text(content[i]) }
}

// The element at `at` is a <section>, and the first heading in it is its child, at `start`.
spec fn is_headed_by(content: [Token], parents: Parents, at: Size, start: Size) -> Bool {
  at < start < content.size
    and content[at] is :start(tag)
    and tag.name == "section"
    and starts_heading(content[start])
    and parents.get(start) == at
    and every i in at..start { not starts_heading(content[i]) }
}

// The section shows the heading that starts at `start`, and the element at `at` is at that heading,
// or is headed by it.
pub spec fn is_section_at(
  section: Section,
  content: [Token],
  parents: Parents,
  at: Size,
  start: Size,
) -> Bool {
  (is_at_heading(content, at, start) or is_headed_by(content, parents, at, start))
    and section.headings.first() == heading_text(content, start)
}

// The first section is always the top of the page, even if that has no text.
pub fn sections_of(content: [Token], parents: Parents, anchors: Anchors) -> List<Section> {
  claim result.first()?.anchor == ""
  claim every i in 1..result.size {
    any at: Size, start: Size {
      anchors.get(at) == result[i].anchor and is_section_at(result[i], content, parents, at, start)
    }
  }

  // A heading that has an anchor of its own gets a section with it.
  claim every at in 0..content.size {
    if starts_heading(content[at]) and anchors.get(at) is some(own) {
      result.any(it => it.anchor == own)
    }
  }

  var sections: List<Section> = [Section {}], done = 0
  while done < content.size {
    invariant every i in 1..sections.size {
      any at: Size, start: Size {
        anchors.get(at) == sections[i].anchor
          and is_section_at(sections[i], content, parents, at, start)
      }
    }

    invariant done <= content.size and every at in 0..done {
      if starts_heading(content[at]) and anchors.get(at) is some(own) {
        sections.any(it => it.anchor == own)
      }
    }

    start = done + (content[done..].find_where(it => starts_heading(it)) else content.size - done)
    sections[sections.size - 1].body.add(text_in(content[done..start]))
    if start == content.size { break }

    heading = heading_text(content, start)
    found = find_anchor(content, anchors, done, start)
      else find_parent_anchor(content, parents, anchors, sections[sections.size - 1].anchor, start)
    if found is some(at) {
      sections.push(Section { anchor: anchors[at], headings: [heading] })
    } else {
      sections[sections.size - 1].headings.push(heading)
    }

    done = heading_end(content, start)
  }

  sections.map(it => Section { ..it, body: tidy(it.body) })
}

// A heading's anchor is its own, or else the first inside it, or else the last before it with no
// text between. What's before `done` belongs to the heading above.
fn find_anchor(content: [Token], anchors: Anchors, done: Size, start: Size) -> Size? {
  proved require done <= start < content.size and starts_heading(content[start])
  claim if result is some(at) { anchors.has(at) and is_at_heading(content, at, start) }
  claim if anchors.has(start) { result == start }

  for at in start..heading_end(content, start) {
    if content[at] is :start(_) and anchors.has(at) { return at }
  }

  for at in reverse done..start {
    if has_text(content[at]) or is_heading_tag(content[at]) { break }
    if content[at] is :start(_) and anchors.has(at) { return at }
  }

  none
}

// Failing those, the first heading in a <section> has that element's anchor, if it's its child. The
// heading above has already `taken` it if the <section> began inside that heading.
fn find_parent_anchor(
  content: [Token],
  parents: Parents,
  anchors: Anchors,
  taken: Str,
  start: Size,
) -> Size? {
  proved require start < content.size and starts_heading(content[start])
  claim if result is some(at) {
    anchors.has(at) and is_headed_by(content, parents, at, start)
  }

  parent = try parents.get(start)
  if (try anchors.get(parent)) == taken { return none }
  for at in reverse 0..start {
    if starts_heading(content[at]) { break }
    if at == parent and content[at] is :start(tag) and tag.name == "section" and not tag.foreign {
      return at
    }
  }

  none
}

// A heading ends at its end tag, or where another starts.
fn heading_end(content: [Token], start: Size) -> Size {
  claim if start < content.size { start < result <= content.size }
  claim every i in start + 1..result { not is_heading_tag(content[i]) }

  rest = content[start + 1..]
  start + 1 + (rest.find_where(it => is_heading_tag(it)) else rest.size)
}

fn heading_text(content: [Token], start: Size) -> Text {
  tidy(text_in(content[start..heading_end(content, start)]))
}

fn is_heading_tag(token: Token) -> Bool {
  starts_heading(token) or (token is :end(name) and is_heading(name))
}

fn has_text(token: Token) -> Bool { token is :text(text) and not unicode.trim(text).is_empty() }

fn text_in(tokens: [Token]) -> Text {
  var text = ""
  for token in tokens {
    match token {
      :start(tag) => if parts_words(tag.name) or tag.foreign { text.push(' ') }
      :end(name) => if parts_words(name) { text.push(' ') }
      :text(more) => text.add(more)
      :comment(_) => {}
    }
  }

  text
}

fn parts_words(name: Str) -> Bool { appearance.separates_words(name) or is_embedded(name) }

// Leaves one space between words, and none at the ends.
pub fn tidy(text: Str) -> Text { unicode.words(text).join(" ") }
