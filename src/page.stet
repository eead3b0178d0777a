// What's kept of a documentation page: its text, divided at the headings that can be linked to.
import json { Json }

// The part of a page from one anchor to the next. The part above the first has the anchor "".
// `headings` begins with the anchor's own, and goes on with any that have no anchor.
pub data Section is Json { anchor: Text = "", headings: List<Text> = [], body: Text = "" }

pub data Page is Json { title: Text = "", sections: List<Section> = [] }

// A heading takes memory even if it has no text.
const min_bytes_per_heading = 16

// Returns how much of an upload's quota for text this page uses.
pub fn Page.quota_bytes(self) -> Int {
  text_bytes = @title.size
    + @sections.sum(it => it.anchor.size + it.headings.sum(text => text.size) + it.body.size)
  max(text_bytes, min_bytes_per_heading * @sections.sum(it => it.headings.size))
}
