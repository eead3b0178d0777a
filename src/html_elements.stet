// Measures the element that a run of tokens begins with. The tokens come from html_nesting, so
// every element that can hold anything has its end tag, apart from links and the whole page.
import html { Tag, Token }
import ./html_nesting { is_holder, is_link, is_picture_holder }

// Returns how many of `tokens` belong to the element that they begin with, whose start tag is
// `tag`.
pub fn element_size(tokens: [Token], tag: Tag) -> Int {
  if html.is_void(tag.name) { return 1 }
  measure(tokens, tag.name, if is_link(tag) { :at_next_link } else { :not_early })
}

// Returns how many of `tokens` a browser shows as part of the <svg> that they begin with. That's
// fewer than its `element_size` if it has HTML that it can't hold, which a browser puts after it.
pub fn picture_size(tokens: [Token]) -> Int { measure(tokens, "svg", :at_html) }

// Where an element may end before its end tag.
type EarlyEnd = not_early | at_next_link | at_html

fn EarlyEnd.is_at(self, tag: Tag) -> Bool {
  match self {
    :not_early => false
    :at_next_link => is_link(tag)
    :at_html => not tag.foreign
  }
}

// Whether the search skips this element, since the HTML in a holder ends nothing around it.
fn EarlyEnd.skips(self, tag: Tag) -> Bool {
  match self {
    :not_early => false
    :at_next_link => is_holder(tag)
    :at_html => is_picture_holder(tag)
  }
}

fn measure(tokens: [Token], name: Str, early_end: EarlyEnd) -> Int {
  var depth = 0, holder: Str = "", holder_depth = 0
  for at, token in tokens {
    if holder_depth > 0 {
      holder_depth += depth_change(token, holder)
      continue
    }

    if at > 0 and token is :start(tag) {
      if early_end.is_at(tag) { return at }
      if early_end.skips(tag) { (holder, holder_depth) = (tag.name[..], 1) }
    }

    depth += depth_change(token, name)
    if depth == 0 { return at + 1 }
  }

  tokens.size
}

// Returns 1 if `token` opens an element with this name, and -1 if it closes one.
fn depth_change(token: Token, name: Str) -> Int {
  match token {
    :start(tag) if tag.name == name => 1
    :end(closed) if closed == name => -1
    else => 0
  }
}
