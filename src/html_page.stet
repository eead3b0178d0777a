// Reads a page's title, headings and text from its HTML.
import html { Token }
import ./html_anchors { leads_to, visible_anchors }
import ./html_content { indexed, page_markup }
import ./html_elements { element_size }
import ./html_nesting { Markup, starts_heading }
import ./html_sections { Content, is_section_at, sections_of, tidy }
import ./page { Page, Section }

spec fn has_own_anchor(section: Section, markup: Markup) -> Bool {
  any at: Size, start: Size {
    leads_to(markup.tokens, section.anchor, at)
      and is_section_at(section, indexed(markup.tokens), markup.parents, at, start)
  }
}

pub fn read_page(source: Str) -> Page {
  // An anchor is the top of the page, or else it leads a browser to its section's heading.
  claim result.sections.first()?.anchor == ""
  claim every i in 1..result.sections.size {
    has_own_anchor(result.sections[i], page_markup(source))
  }

  // An indexed heading whose id leads to it gets that anchor.
  claim every at: Size, id: Text {
    if leads_to(page_markup(source).tokens, id, at)
        and starts_heading(indexed(page_markup(source).tokens)[at]) {
      result.sections.any(it => it.anchor == id)
    }
  }

  // A link leads to its element whether or not that's indexed, so anchors are found first.
  Markup { tokens, parents } = page_markup(source)
  (title, anchors) = (title_of(tokens), visible_anchors(tokens))
  Page { title, sections: sections_of(Content { tokens: indexed(tokens), parents, anchors }) }
}

fn title_of(tokens: [Token]) -> Text {
  for at, token in tokens {
    if token is :start(tag) and tag.name == "title" and not tag.foreign {
      var title = ""
      for inner in tokens[at..][..element_size(tokens[at..], tag)] {
        if inner is :text(text) { title.add(text) }
      }

      return tidy(title)
    }
  }

  ""
}
