// Chooses the tokens of a page that are indexed. The others are blanked and not removed, so that a
// position means the same thing at every stage.
import html { Token }
import unicode
import ./html_elements { element_size }
import ./html_kinds { is_embedded, is_inert, is_left_out, is_main, is_navigation }
import ./html_nesting { Markup }
import ./html_permalinks { find_permalink_sign }

// Returns the page's markup, with blanks for the tokens that are no part of it.
pub fn page_markup(source: Str) -> Markup {
  var markup = html_nesting.nested(source)
  for at in 0..markup.tokens.size {
    if markup.tokens[at] is :start(tag) and is_inert(tag) {
      size = element_size(markup.tokens[at..], tag)
      blank(edit markup.tokens[at + 1..at + size - 1])
    }
  }

  markup
}

// Blanks what isn't indexed.
pub fn indexed(take page: List<Token>) -> List<Token> {
  claim result.size == (old page).size
  claim every at, token in result { token is not :start(_) or token == (old page)[at] }

  var tokens = page, done = 0
  for (start, end) in main_contents(tokens) {
    blank(edit tokens[done..start])
    if start > 0 { tokens[start - 1] = :text(" ") }
    blank_left_out(edit tokens[start..end])
    done = end
  }

  blank(edit tokens[done..])
  tokens
}

// A page that marks its main content is read only there, so that the menus and footers that every
// page repeats don't match. Returns where each part of it starts and ends.
fn main_contents(tokens: [Token]) -> List<(Int, Int)> {
  var parts = List<(Int, Int)>(), done = 0
  for at, token in tokens {
    if at >= done and token is :start(tag) and is_main(tag) {
      done = at + element_size(tokens[at..], tag)
      parts.push((at + 1, done))
    }
  }

  if parts.is_empty() { [(0, tokens.size)] } else { parts }
}

fn blank_left_out(edit tokens: [Token]) {
  claim every at, token in tokens { token is not :start(_) or token == (old tokens)[at] }

  for at in 0..tokens.size {
    :start(tag) = tokens[at] else continue
    if is_left_out(tag) {
      (size, parts_words) =
        (element_size(tokens[at..], tag), is_navigation(tag) or is_embedded(tag.name))
      blank(edit tokens[at..at + size])
      if parts_words { tokens[at] = :text(" ") }
    } else if find_permalink_sign(tokens[at..], tag) is some(offset)
        and tokens[at + offset] is :text(text) {
      // Only the sign goes, since a permalink's markup may have the heading's anchor.
      tokens[at + offset] = :text(text.replace(unicode.trim(text), ""))
    }
  }
}

fn blank(edit tokens: [Token]) {
  claim every token in tokens { token is :comment(_) }

  for edit token in tokens { token = :comment("") }
}
