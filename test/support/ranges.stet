// Reads ranges of a stream that's in memory.

import surprises { BadStream, BlockId, CodeMap, Reader }
import /bench/caller { read, supplied }

pub fn range(edit reader: Reader, stream: [u8], first: Int, count: Int) -> List<BlockId> {
  var steps = List<BlockId>()
  read(
    edit reader,
    first,
    count,
    (at, size) => supplied(stream, at, size),
    piece => steps.extend(piece),
  )
  steps
}

// Returns a range, and fails if that needs any bytes.
pub fn recalled(edit reader: Reader, first: Int, count: Int) -> List<BlockId> {
  var steps = List<BlockId>()
  read(edit reader, first, count, (_, _) => none, piece => steps.extend(piece))
  steps
}

// Starts to read the whole path, and abandons it once it has at least this many steps. Returns how
// many it has.
pub fn read_at_least(edit reader: Reader, stream: [u8], count: Size) -> Int {
  var given = 0
  reader.start_range(0, reader.length())
  while given < count and reader.next((at, size) => supplied(stream, at, size)) is some(piece) {
    given += piece.size
  }

  given
}

pub data Fetch { at: Size, size: Size }

// A stream that a test can change or withhold, and what has been fetched from it.
pub data Source { stream: List<u8>, is_supplied: Bool = true, fetches: List<Fetch> = [] }

pub fn Source.fetch(edit self, at: Size, size: Size) -> List<u8>? {
  if not @is_supplied { return none }
  @fetches.push(Fetch { at, size })
  supplied(@stream, at, size)
}

pub fn Source.bytes_fetched(self) -> Int { @fetches.sum(fetch => fetch.size) }

// Opens it, and forgets the fetches before that.
pub fn Source.open(edit self, map: CodeMap) -> Reader {
  @fetches.clear()
  Reader.open(map, @stream.size, (at, size) => @fetch(at, size))
}

// Returns how many steps a range gave before it found damage, or none if it gave them all. It
// panics if one isn't the path's.
pub fn Source.steps_before_damage(
  edit self,
  edit reader: Reader,
  path: [BlockId],
  first: Int,
  count: Int,
) -> Int? {
  expected = path[first..].first_items(count)
  var given = 0
  read(
    edit reader,
    first,
    count,
    (at, size) => @fetch(at, size),
    piece => {
      if not expected[given..].starts_with(piece) { panic("a range gave a wrong step") }
      given += piece.size
    },
  ) catch BadStream(_) {
    return given
  }

  if given != expected.size { panic("a range ended early") }
  none
}

// Whether a range is read to its end. The steps that it gives have to be true either way.
pub fn Source.reads(
  edit self,
  edit reader: Reader,
  path: [BlockId],
  first: Int,
  count: Int,
) -> Bool {
  @steps_before_damage(edit reader, path, first, count) is none
}
