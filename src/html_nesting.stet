// Puts in the end tags that a page leaves out, where a browser would, and drops those that a
// browser ignores. Otherwise a menu or a heading that's left open would take the rest of the page.
import html { Tag, Token }

// The position of each heading's parent's start tag, by the position of the heading's own.
pub type Parents = Map<Size, Size>

pub data Markup { tokens: List<Token>, parents: Parents }

// A link gets no end tag that it lacks, since a browser carries one on past its parent's end.
pub fn nested(source: Str) -> Markup {
  var nesting = Nesting {}, tokenizer = html.tokenizer(source)
  while tokenizer.next() is some(token) {
    match take token {
      :start(tag) => nesting.start(tag)
      :end(name) => nesting.end(name)
      other => nesting.tokens.push(other)
    }
  }

  nesting.close_from(0)
  Markup { tokens: take nesting.tokens, parents: take nesting.parents }
}

// How hard an element is to close by any tag but its own end tag, from the easiest. Only a
// barrier's end tag closes a barrier. An <iframe> needn't be one, though html_kinds counts it as
// inert with them, because the tokenizer gives all that's inside it as text.
type Firmness = inline | loose | block | list | holder | cell | grid | barrier

table firmness_of(name: Str) -> Firmness {
  "p" or "div" or "address" => :loose
  "article" or "aside" or "blockquote" or "button" or "center" or "dd" or "details" => :block
  "dialog" or "dl" or "dt" or "fieldset" or "figcaption" or "figure" or "footer" => :block
  "form" or "h1" or "h2" or "h3" or "h4" or "h5" or "h6" or "header" or "hgroup" or "hr" => :block
  "li" or "main" or "menu" or "nav" or "pre" or "search" or "section" or "summary" => :block
  "ol" or "ul"              => :list
  "caption" or "object" or "tbody" or "td" or "tfoot" or "th" or "thead" or "tr" => :cell
  "table"                   => :grid
  "noscript" or "template"  => :barrier
  _                         => :inline
}

// The firmest element that this one's end tag closes on its way. It's ignored inside a firmer one.
table reach_of(name: Str, firmness: Firmness) -> Firmness {
  "p"  | _                         => :inline
  "li" | _                         => :block
  _    | :inline or :holder        => :inline
  _    | :loose or :block or :list => :list
  _    | :cell or :grid            => :cell
  _    | :barrier                  => :barrier
}

pub fn is_heading(name: Str) -> Bool { name is "h1" | "h2" | "h3" | "h4" | "h5" | "h6" }

pub fn starts_heading(token: Token) -> Bool { token is :start(tag) and is_heading(tag.name) }

pub fn is_link(tag: Tag) -> Bool { tag.name == "a" and not tag.foreign }

// A part of a picture or a formula that may have HTML inside it, such as <foreignObject>.
pub fn is_holder(tag: Tag) -> Bool { tag.foreign and html.is_integration_tag(tag.name) }

// A formula's holders, such as <mi>, hold no HTML if a browser finds them in an <svg>.
pub fn is_picture_holder(tag: Tag) -> Bool {
  is_holder(tag) and tag.name is "foreignobject" | "desc" | "title"
}

// Any heading's end tag closes any heading.
fn family_of(name: Str) -> Str {
  if is_heading(name) { "h1" } else { name }
}

data OpenElement { name: Text, firmness: Firmness, is_foreign: Bool, start: Size }

// `by_firmness` and `by_family` hold positions in `open`, so that no tag has to search it. Few tags
// need `by_family`, so it only covers the first `filed` elements until one does.
type Nesting {
  tokens: List<Token> = [],
  parents: Parents = Map(),
  open: List<OpenElement> = [],
  by_firmness: List<List<Size>> = List.filled(Firmness.all.size, []),
  by_family: Map<Text, List<Size>> = Map(),
  filed: Size = 0,
}

fn Nesting.start(edit self, take tag: Tag) {
  firmness = @firmness_here(tag)
  if firmness is not :inline { @make_room_for(tag.name, firmness) }
  if (is_link(tag) or is_heading(tag.name)) and @is_directly_in(family_of(tag.name)) {
    @close_from(@open.size - 1)
  }

  if is_heading(tag.name) and @open.last() is some(parent) { @parents[@tokens.size] = parent.start }

  opens = not html.is_void(tag.name) and not is_whole_page(tag.name)
  is_foreign = tag.foreign or tag.name is "svg" | "math"
  is_empty = tag.is_self_closing and is_foreign
  if opens {
    @by_firmness[Int(firmness)].push(@open.size)
    @open.push(OpenElement { name: tag.name, firmness, is_foreign, start: @tokens.size })
  }

  @tokens.push(:start(tag))
  if opens and is_empty { @close_from(@open.size - 1) }
}

fn Nesting.is_directly_in(self, family: Str) -> Bool {
  @open.last() is some(parent) and family_of(parent.name) == family
}

// These have no part in the nesting, since their end tags close nothing.
fn is_whole_page(name: Str) -> Bool { name is "html" | "head" | "body" }

// A browser ignores a table's parts where there's no table.
fn Nesting.firmness_here(self, tag: Tag) -> Firmness {
  if is_holder(tag) { return :holder }
  usual = firmness_of(tag.name)
  is_stray = usual is :cell and tag.name != "object" and @by_firmness[Int(Firmness.grid)].is_empty()
  if tag.foreign or is_stray { :inline } else { usual }
}

// Closes what can't hold the element that's about to start.
fn Nesting.make_room_for(edit self, name: Str, firmness: Firmness) {
  match name {
    "li" | "button" => @close_innermost([name], :loose)
    "dd" | "dt" => @close_innermost(["dd", "dt"], :loose)
    "td" | "th" => @close_innermost(["caption", "td", "th"], :holder)
    "tr" => @close_innermost(["caption", "td", "th", "tr"], :holder)
    "tbody" | "tfoot" | "thead" => {
      @close_innermost(["caption", "td", "th", "tr", "tbody", "tfoot", "thead"], :holder)
    }
    else => {}
  }

  if firmness is :loose | :block | :list | :grid and name != "button" {
    @close_innermost(["p"], :inline)
  }
}

// Closes the innermost element that's firmer than `reach`, for as long as it's one of these.
fn Nesting.close_innermost(edit self, names: [Str], reach: Firmness) {
  while @innermost_past(reach) is some(position) and names.has(@open[position].name) {
    @close_from(position)
  }
}

fn Nesting.innermost_past(self, reach: Firmness) -> Size? {
  var innermost: Size? = none
  for positions in @by_firmness[Int(reach) + 1..] {
    if positions.last() is some(last) { innermost = max(last, innermost else 0) }
  }

  innermost
}

fn Nesting.end(edit self, take name: Text) {
  if @open.last()?.name == name {
    _ = @pop()
    @tokens.push(:end(name))
    return
  }

  found = @find_open(name)
  if found is some(position) and @open[position].is_foreign { @release_holders(position) }

  reach = reach_of(name, firmness_of(name))
  if found is some(position) and position >= (@innermost_past(reach) else 0) {
    @close_from(position)
  } else if name is "p" | "br" {
    @tokens.push(:text(" "))  // A browser makes an empty element of these.
  }

  if name == "a" or is_whole_page(name) { @tokens.push(:end(name)) }
}

// Once a page has tried to end a picture or a part of one, the holders in that stop no more tags.
// Otherwise one that's left open would take the rest of the page.
fn Nesting.release_holders(edit self, from: Size) {
  holders = Int(Firmness.holder)
  while @by_firmness[holders].last() is some(last) and last >= from {
    _ = @by_firmness[holders].pop()
  }
}

// Returns the position of the innermost element that this end tag could be for.
fn Nesting.find_open(edit self, name: Str) -> Size? {
  for position in @filed..@open.size {
    @by_family.get_or_insert(family_of(@open[position].name), []).push(position)
  }

  @filed = @open.size
  @by_family.get(family_of(name))?.last()
}

fn Nesting.close_from(edit self, position: Size) {
  while @open.size > position {
    name = @pop()
    if name != "a" { @tokens.push(:end(name)) }
  }
}

// Returns the name of the innermost element, which is no longer open.
fn Nesting.pop(edit self) -> Text {
  closed = @open.pop() else panic("no element is open")
  firmness = Int(closed.firmness)
  if @by_firmness[firmness].last() == @open.size { _ = @by_firmness[firmness].pop() }
  if @filed > @open.size {
    _ = @by_family[family_of(closed.name)].pop()
    @filed = @open.size
  }

  take closed.name
}
