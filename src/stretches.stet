// Finds the bytes of a download that no row of its index covers.

// The bytes from `offset` up to `end`, but not including it.
pub data Stretch { offset: Size, end: Size } where offset < end

pub fn Stretch.length(self) -> Size { @end - @offset }

pub spec fn is_unlisted(offset: Int, end: Int, listed: [Stretch]) -> Bool {
  every stretch in listed { stretch.end <= offset or end <= stretch.offset }
}

// The listed stretches may overlap, and come in any order.
pub fn first_unlisted(listed: [Stretch], download_size: Size, min_length: Size) -> Stretch? {
  require min_length > 0
  claim if result is some(found) {
    found.length() >= min_length and is_unlisted(found.offset, found.end, listed)
  }

  claim every offset: Size {
    if offset + min_length <= download_size and is_unlisted(offset, offset + min_length, listed) {
      result is some(found) and found.offset <= offset
    }
  }

  var reached: Size = 0
  for next in listed.sorted_by(stretch => stretch.offset) {
    if next.offset - reached >= min_length { return Stretch { offset: reached, end: next.offset } }
    reached = max(reached, next.end)
  }

  if download_size - reached < min_length { return none }
  Stretch { offset: reached, end: download_size }
}
