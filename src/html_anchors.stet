// Finds the elements of a page that a link can lead to.
import html { Tag, Token }
import ./html_elements { picture_size }
import ./html_nesting { starts_heading }

spec fn has_id(token: Token, anchor: Str) -> Bool {
  token is :start(tag) and tag.get("id") == anchor
}

spec fn has_name(token: Token, anchor: Str) -> Bool {
  token is :start(tag) and tag.name == "a" and not tag.foreign and tag.get("name") == anchor
}

// The HTML standard's rule: a link to `anchor` leads to the first element with that id, or if there
// is none, to the first <a> with that name.
pub spec fn leads_to(tokens: [Token], anchor: Str, at: Int) -> Bool {
  0 <= at < tokens.size
    and not anchor.is_empty()
    and if has_id(tokens[at], anchor) {
      every earlier in 0..at { not has_id(tokens[earlier], anchor) }
    } else {
      has_name(tokens[at], anchor)
        and (every earlier in 0..at { not has_name(tokens[earlier], anchor) })
        and every other in 0..tokens.size { not has_id(tokens[other], anchor) }
    }
}

// The anchor that leads to an element, by the position of its start tag.
pub type Anchors = Map<Size, Text>

fn anchors_of(tokens: [Token]) -> Anchors {
  claim every at, anchor in result { leads_to(tokens, anchor, at) }
  claim every at: Size, anchor: Text {
    if leads_to(tokens, anchor, at) { result.has(at) }
  }

  var anchors = Anchors(), ids = Set<Text>()
  for at, token in tokens {
    invariant every anchor: Text {
      ids.has(anchor) == any earlier in 0..at { has_id(tokens[earlier], anchor) }
    }

    invariant every done, anchor in anchors { leads_to(tokens, anchor, done) }
    invariant every done in 0..at {
      every anchor: Text {
        if has_id(tokens[done], anchor) and leads_to(tokens, anchor, done) { anchors.has(done) }
      }
    }

    :start(tag) = token else continue
    if tag.get("id") is some(id) and ids.add(id) and not id.is_empty() { anchors[at] = id }
  }

  var names = Set<Text>()
  for at, token in tokens {
    invariant every anchor: Text {
      names.has(anchor) == any earlier in 0..at { has_name(tokens[earlier], anchor) }
    }

    invariant every done, anchor in anchors { leads_to(tokens, anchor, done) }
    invariant every done: Size, anchor: Text {
      if leads_to(tokens, anchor, done) and (done < at or has_id(tokens[done], anchor)) {
        anchors.has(done)
      }
    }

    :start(tag) = token else continue
    if tag.name == "a" and not tag.foreign and tag.get("name") is some(name) and names.add(name) {
      if not name.is_empty() and not ids.has(name) and not anchors.has(at) { anchors[at] = name }
    }
  }

  anchors
}

// Leaves out the anchors that a browser may have nowhere to scroll to, unless they're a heading's.
pub fn visible_anchors(tokens: [Token]) -> Anchors {
  claim every at, anchor in result { leads_to(tokens, anchor, at) }
  claim every at: Size, anchor: Text {
    if leads_to(tokens, anchor, at) and starts_heading(tokens[at]) { result.has(at) }
  }

  var anchors = anchors_of(tokens), picture_end = 0
  for at, token in tokens {
    :start(tag) = token else continue
    if at >= picture_end and tag.name == "svg" { picture_end = at + picture_size(tokens[at..]) }
    if (at < picture_end or is_hidden_input(tag)) and not starts_heading(token) {
      _ = anchors.swap_remove(at)
    }
  }

  anchors
}

fn is_hidden_input(tag: Tag) -> Bool {
  tag.name == "input" and tag.get("type") is some(kind) and kind.equals_no_case_ascii("hidden")
}
