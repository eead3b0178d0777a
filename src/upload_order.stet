// Numbers the uploads as they begin, so that none replaces the pages of a later one. It's only in
// memory, since no upload outlasts the process.
pub locked type UploadOrder { last_begun: Size, last_saved: Size }

pub locked port Order = UploadOrder { begin, note_saved, is_superseded }

pub fn UploadOrder.new() -> UploadOrder {
  claim every number: Size { not result.is_superseded(number) }

  UploadOrder { last_begun: 0, last_saved: 0 }
}

// Returns the number of an upload that begins now.
pub fn UploadOrder.begin(edit self) -> Size {
  claim result > old @last_begun and @last_begun == result and @last_saved == old @last_saved

  @last_begun += 1
  @last_begun
}

pub fn UploadOrder.note_saved(edit self, number: Size) {
  // It supersedes the uploads that began before it. The others stay as they were.
  claim every other: Size {
    @is_superseded(other) == (other < number or old @is_superseded(other))
  }

  @last_saved = max(@last_saved, number)
}

// Whether an upload that began after this one has been saved.
pub fn UploadOrder.is_superseded(self, number: Size) -> Bool { number < @last_saved }
