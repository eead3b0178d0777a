// Divides a page's text at the headings that can be linked to.
import html { Token }
import unicode
import html/appearance
import ./html_anchors { Anchors }
import ./html_kinds { is_embedded }
import ./html_nesting { Parents, is_heading, starts_heading }
import ./page { Section }

// What's indexed of a page. `parents` and `anchors` refer to elements by their positions in
// `tokens`.
pub data Content { tokens: List<Token>, parents: Parents, anchors: Anchors }

// The element at `at` is the heading that starts at `start`, or is inside it, or is before it with
// no text between.
spec fn is_at_heading(tokens: [Token], at: Int, start: Int) -> Bool {
  0 <= at < tokens.size
    and tokens[at] is :start(_)
    and 0 <= start < tokens.size
    and starts_heading(tokens[start])
    and (every i in start + 1..at + 1 { not is_heading_tag(tokens[i]) })
    and every i in at..start { not is_heading_tag(tokens[i]) and not has_text(tokens[i]) }
}

// The element at `at` is a <section>, and the first heading in it is its child, at `start`.
spec fn is_headed_by(tokens: [Token], parents: Parents, at: Size, start: Size) -> Bool {
  at < start < tokens.size
    and tokens[at] is :start(tag)
    and tag.name == "section"
    and starts_heading(tokens[start])
    and parents.get(start) == at
    and every i in at..start { not starts_heading(tokens[i]) }
}

// The section shows the heading that starts at `start`, and the element at `at` is at that heading,
// or is headed by it.
pub spec fn is_section_at(
  section: Section,
  tokens: [Token],
  parents: Parents,
  at: Size,
  start: Size,
) -> Bool {
  (is_at_heading(tokens, at, start) or is_headed_by(tokens, parents, at, start))
    and section.headings.first() == heading_text(tokens, start)
}

// The first section is always the top of the page, even if that has no text.
pub fn sections_of(content: Content) -> List<Section> {
  claim result.first()?.anchor == ""
  claim every i in 1..result.size {
    any at: Size, start: Size {
      content.anchors.get(at) == result[i].anchor
        and is_section_at(result[i], content.tokens, content.parents, at, start)
    }
  }

  // A heading that has an anchor of its own gets a section with it.
  claim every at in 0..content.tokens.size {
    if starts_heading(content.tokens[at]) and content.anchors.get(at) is some(own) {
      result.any(it => it.anchor == own)
    }
  }

  Content { tokens, anchors, .. } = content
  var sections: List<Section> = [Section {}], done = 0
  while done < tokens.size {
    invariant every i in 1..sections.size {
      any at: Size, start: Size {
        anchors.get(at) == sections[i].anchor
          and is_section_at(sections[i], tokens, content.parents, at, start)
      }
    }

    invariant done <= tokens.size and every at in 0..done {
      if starts_heading(tokens[at]) and anchors.get(at) is some(own) {
        sections.any(it => it.anchor == own)
      }
    }

    start = done + (tokens[done..].find_where(it => starts_heading(it)) else tokens.size - done)
    sections[sections.size - 1].body.add(text_in(tokens[done..start]))
    if start == tokens.size { break }

    heading = heading_text(tokens, start)
    if content.find_anchor(start, done, taken: sections[sections.size - 1].anchor) is some(at) {
      sections.push(Section { anchor: anchors[at], headings: [heading] })
    } else {
      sections[sections.size - 1].headings.push(heading)
    }

    done = heading_end(tokens, start)
  }

  sections.map(it => Section { ..it, body: tidy(it.body) })
}

// Returns the position of the element that gives the heading at `start` its anchor. These are all
// of its choices, in their order.
fn Content.find_anchor(self, start: Size, done: Size, taken: Str) -> Size? {
  proved require done <= start < @tokens.size and starts_heading(@tokens[start])
  claim if result is some(at) {
    @anchors.has(at)
      and (is_at_heading(@tokens, at, start) or is_headed_by(@tokens, @parents, at, start))
  }

  claim if @anchors.has(start) { result == start }

  if @anchors.has(start) { return start }
  @first_anchor_inside(start)
    else @last_anchor_before(start, done)
    else @parent_section_anchor(start, taken)
}

fn Content.first_anchor_inside(self, start: Size) -> Size? {
  proved require start < @tokens.size and starts_heading(@tokens[start])
  claim if result is some(at) { @anchors.has(at) and is_at_heading(@tokens, at, start) }

  for at in start + 1..heading_end(@tokens, start) {
    if @has_indexed_anchor(at) { return at }
  }

  none
}

// There can be no text between, and what's before `done` belongs to the heading above.
fn Content.last_anchor_before(self, start: Size, done: Size) -> Size? {
  proved require done <= start < @tokens.size and starts_heading(@tokens[start])
  claim if result is some(at) { @anchors.has(at) and is_at_heading(@tokens, at, start) }

  for at in reverse done..start {
    if has_text(@tokens[at]) or is_heading_tag(@tokens[at]) { break }
    if @has_indexed_anchor(at) { return at }
  }

  none
}

// Only the first heading in a <section> can have that element's anchor. The heading above has
// already `taken` it if the <section> began inside that heading.
fn Content.parent_section_anchor(self, start: Size, taken: Str) -> Size? {
  proved require start < @tokens.size and starts_heading(@tokens[start])
  claim if result is some(at) {
    @anchors.has(at) and is_headed_by(@tokens, @parents, at, start)
  }

  parent = try @parents.get(start)
  is_section = @tokens[parent] is :start(tag) and tag.name == "section" and not tag.foreign
  if not is_section or (try @anchors.get(parent)) == taken { return none }

  // Searching from the end stops at the heading above, so no token is searched for two headings.
  earlier_heading = @tokens[parent..start].find_last_where(it => starts_heading(it))
  if earlier_heading is none { parent } else { none }
}

// `anchors` also has those of elements that aren't indexed, whose tags have been blanked.
fn Content.has_indexed_anchor(self, at: Size) -> Bool {
  @tokens[at] is :start(_) and @anchors.has(at)
}

// A heading ends at its end tag, or where another starts.
fn heading_end(tokens: [Token], start: Size) -> Size {
  claim if start < tokens.size { start < result <= tokens.size }
  claim every i in start + 1..result { not is_heading_tag(tokens[i]) }

  rest = tokens[start + 1..]
  start + 1 + (rest.find_where(it => is_heading_tag(it)) else rest.size)
}

fn heading_text(tokens: [Token], start: Size) -> Text {
  tidy(text_in(tokens[start..heading_end(tokens, start)]))
}

fn is_heading_tag(token: Token) -> Bool {
  starts_heading(token) or (token is :end(name) and is_heading(name))
}

fn has_text(token: Token) -> Bool { token is :text(text) and not unicode.trim(text).is_empty() }

fn text_in(tokens: [Token]) -> Text {
  var text = ""
  for token in tokens {
    match token {
      :start(tag) => if parts_words(tag.name) or tag.foreign { text.push(' ') }
      :end(name) => if parts_words(name) { text.push(' ') }
      :text(more) => text.add(more)
      :comment(_) => {}
    }
  }

  text
}

fn parts_words(name: Str) -> Bool { appearance.separates_words(name) or is_embedded(name) }

// Leaves one space between words, and none at the ends.
pub fn tidy(text: Str) -> Text { unicode.words(text).join(" ") }
