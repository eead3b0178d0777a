// Reads a page's title, headings and text from its HTML.
import html { Tag, Token }
import ./html_content { indexed, page_markup }
import ./html_elements { element_size, picture_size }
import ./html_nesting { Markup }
import ./html_sections {
  Anchors, anchors_of, is_embedded, is_section_at, leads_to, sections_of, starts_heading, tidy,
}
import ./page { Page, Section }

spec fn has_own_anchor(section: Section, markup: Markup) -> Bool {
  any at: Size, start: Size {
    leads_to(markup.tokens, section.anchor, at)
      and is_section_at(section, indexed(markup.tokens), markup.parents, at, start)
  }
}

pub fn read_page(source: Str) -> Page {
  // An anchor is the top of the page, or else it leads a browser to its section's heading.
  claim result.sections.first()?.anchor == ""
  claim every i in 1..result.sections.size {
    has_own_anchor(result.sections[i], page_markup(source))
  }

  // An indexed heading whose id leads to it gets that anchor.
  claim every at: Size, id: Text {
    if leads_to(page_markup(source).tokens, id, at)
        and starts_heading(indexed(page_markup(source).tokens)[at]) {
      result.sections.any(it => it.anchor == id)
    }
  }

  // A link leads to its element whether or not that's indexed, so anchors are found first.
  Markup { tokens, parents } = page_markup(source)
  (title, anchors) = (title_of(tokens), drawn_anchors(tokens))
  Page { title, sections: sections_of(indexed(tokens), parents, anchors) }
}

// Leaves out the anchors that a browser may have nowhere to scroll to, unless they're a heading's.
fn drawn_anchors(tokens: [Token]) -> Anchors {
  claim every at, anchor in result { leads_to(tokens, anchor, at) }
  claim every at: Size, anchor: Text {
    if leads_to(tokens, anchor, at) and starts_heading(tokens[at]) { result.has(at) }
  }

  var anchors = anchors_of(tokens), picture_end = 0
  for at, token in tokens {
    :start(tag) = token else continue
    if at >= picture_end and tag.name == "svg" { picture_end = at + picture_size(tokens[at..]) }
    if (at < picture_end or is_hidden_input(tag)) and not starts_heading(token) {
      _ = anchors.swap_remove(at)
    }
  }

  anchors
}

fn is_hidden_input(tag: Tag) -> Bool {
  tag.name == "input" and tag.get("type") is some(kind) and kind.equals_no_case_ascii("hidden")
}

fn title_of(tokens: [Token]) -> Text {
  for at, token in tokens {
    if token is :start(tag) and tag.name == "title" and not tag.foreign {
      var title = ""
      for inner in tokens[at..][..element_size(tokens[at..], tag)] {
        if inner is :text(text) { title.add(text) }
      }

      return tidy(title)
    }
  }

  ""
}
