// What's kept of a documentation page: its text, divided at the headings that can be linked to.
import json { Json }

// The part of a page from one anchor to the next. The part above the first has the anchor "".
// `headings` begins with the anchor's own, and goes on with any that have no anchor.
pub data Section is Json { anchor: Text = "", headings: List<Text> = [], body: Text = "" }

pub data Page is Json { title: Text = "", sections: List<Section> = [] }

pub fn Page.text_bytes(self) -> Int {
  @title.size
    + @sections.sum(it => it.anchor.size + it.headings.sum(text => text.size) + it.body.size)
}
