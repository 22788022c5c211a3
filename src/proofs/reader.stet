part of reader

// Whatever `fetch` returns, opening a stream ends and doesn't panic.
pub fn open_is_safe(take map: CodeMap, size: Size, fetch: fn(Size, Size) -> List<u8>?) -> Reader
    fails BadStream | NotSupplied {
  claim never panics
  claim terminates

  Reader.open(map, size, fetch)
}

// Nor does a call of `next`, which can't have claims of its own, since it lends its steps. This
// returns how many it gave.
pub fn next_is_safe(edit reader: Reader, fetch: fn(Size, Size) -> List<u8>?) -> Size?
    fails BadStream | NotSupplied {
  claim never panics
  claim terminates

  // A range never ends early or runs over, and a failure doesn't move it on.
  claim reader.end == old reader.end and reader.length() == (old reader).length()
  claim (succeeds and result is none) == (old reader.step == old reader.end)
  claim if succeeds and result is some(count) {
    count > 0 and reader.step == old reader.step + count
  } else {
    reader.step == old reader.step
  }

  // A step that's remembered is given with no fetching or decoding.
  claim if (old reader).memory.has_stored(old reader.step) {
    succeeds
      and supply.exactly never called
      and identical((reader.decoder, reader.cursor), (old reader.decoder, old reader.cursor))
  }

  reader.next(fetch)?.size
}
