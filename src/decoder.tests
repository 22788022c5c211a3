// Returns what a decoder has learned from a stream, and adds its steps to `path`.
pub fn walk_after(map: CodeMap, stream: [u8], edit path: List<BlockId>) -> Walk {
  var decoder = Decoder.new(map)
  decoder.push(stream)
  while decoder.next() is some(steps) { path.extend(steps) }
  walk = copy decoder.walk
  decoder.finish()
  walk
}
