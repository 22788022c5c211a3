// Gets a stream's bytes from the caller, who may keep them anywhere.

// A long part of a stream is asked for in pieces of this size.
pub const max_fetch = 64 * 1024

// The caller gave none for these bytes, or a list of another size.
pub data NotSupplied { at: Size, size: Size }

NotSupplied is Shown {
  fn text(self) -> Text { "the stream's {@size} bytes from {@at} weren't supplied" }
}

pub fn exactly<E>(at: Size, size: Size, fetch: fn(Size, Size) -> List<u8>? fails E) -> List<u8>
    fails E | NotSupplied {
  require 0 < size <= max_fetch
  claim if succeeds { result.size == size }

  bytes = fetch(at, size) else fail NotSupplied { at, size }
  if bytes.size != size { fail NotSupplied { at, size } }
  bytes
}
