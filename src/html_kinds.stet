// Says which elements are a page's main content, which are left out, and which are embedded.
import html { Tag }

// What an element has inside it. `unshown` contents aren't shown as the page's text. `inert` ones
// are no part of the page at all, so they also use no id, and aren't its title or main content.
type Contents = text | unshown | inert

table contents_of(name: Str) -> Contents {
  "template" or "noscript" or "iframe" => :inert
  "script" or "style" or "title" or "noframes" or "noembed" => :unshown
  _                                    => :text
}

// Those names mean nothing in a picture or a formula, where a link can lead to an id inside one.
pub fn is_inert(tag: Tag) -> Bool { contents_of(tag.name) is :inert and not tag.foreign }

// This goes by the name even in a picture or a formula, so that an icon's <title> isn't indexed.
pub fn is_left_out(tag: Tag) -> Bool { contents_of(tag.name) is not :text or is_navigation(tag) }

pub fn is_navigation(tag: Tag) -> Bool { tag.name == "nav" or tag.get("role") == "navigation" }

pub fn is_main(tag: Tag) -> Bool { tag.name == "main" or tag.get("role") == "main" }

// These show something other than the page's text, so the letters on either side aren't one word.
pub fn is_embedded(name: Str) -> Bool {
  name is "img" | "svg" | "math" | "video" | "audio" | "iframe" | "embed" | "object"
    or name is "input" | "meter" | "progress"
}
