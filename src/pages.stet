// A command's result is laid out a page at a time, since all of it can be far longer than the
// archive.

// Its pieces are written one after another.
pub type Page = List<List<u8>>

pub trait Pages {
  // Returns none after the last.
  next_page(edit self) -> Page?
}

// This suits an `add` that may wait, as a file's does.
pub fn write_in_turn<P: Pages, E>(edit pages: P, add: fn([u8]) fails E) {
  while pages.next_page() is some(page) {
    for piece in page { add(piece) }
  }
}

// This is faster, since each page is laid out while the one before is written. But `add` can't
// wait.
pub fn write_overlapped<P: Pages, E>(edit pages: P, add: nonblocking fn([u8]) fails E) {
  var buffers = List.filled(2, List<List<u8>>())
  _ = buffers.pipeline(
    Int.max_value(),
    (_, edit page) => {
      page = pages.next_page() else return false
      true
    },
    (_, edit page) => for piece in page { add(piece) },
  )
}
