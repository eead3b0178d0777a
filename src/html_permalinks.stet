// Finds permalinks. Site generators put one, such as <a href="#setup">¶</a>, in each heading.
import html { Tag, Token }
import unicode
import ./html_elements { element_size }
import ./html_kinds { is_left_out }
import ./html_nesting { is_heading }

// If `tokens` begin with a permalink, whose start tag is `link`, returns the position of the text
// that has its sign.
pub fn find_permalink_sign(tokens: [Token], link: Tag) -> Int? {
  if link.name != "a" or not (try link.get("href")).starts_with("#") { return none }

  // This wants the link's own indexed text, which doesn't always end at its `element_size`. It
  // stops at any indexed <a>, even in a picture, since that text is another link's. It also stops
  // at the end of the sign's heading, so that a permalink that isn't closed still loses its sign.
  var at = 1, sign_at: Int? = none, holds_heading = false
  while at < tokens.size {
    match tokens[at] {
      :start(tag) if is_left_out(tag) => {
        at += element_size(tokens[at..], tag)
        continue
      }
      :start(tag) if tag.name == "a" => break
      :start(tag) if is_heading(tag.name) => holds_heading = true
      :end(name) if name == "a" => break
      :end(name) if is_heading(name) and sign_at is not none and not holds_heading => break
      :text(text) if not unicode.trim(text).is_empty() => {
        if sign_at is not none or not is_sign(unicode.trim(text)) { return none }
        sign_at = at
      }
      else => {}
    }

    at += 1
  }

  sign_at
}

// Icon fonts draw their pictures for private-use characters.
fn is_sign(text: Str) -> Bool {
  text.char_count() == 1 and text.chars.all(char => {
    char is '¶' | '#' | '§' | '🔗' | '\u{200b}' or unicode.category(char) is :private_use
  })
}
