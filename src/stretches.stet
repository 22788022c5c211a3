// Lets the decoder pass over blocks that have one successor without looking at each of them.

import ./code_map { BlockId, CodeMap, Exit }

pub const max_stretch = 4

// A block and those that have to follow it, as far as the first that branches, calls or returns.
// Only the first `size` of `blocks` count, but copying all of them is quicker than choosing.
pub data Stretch { blocks: [BlockId; max_stretch], size: u8, exit: Exit }

// Returns the stretch that starts at each block.
pub fn stretches_of(map: CodeMap) -> List<Stretch> {
  List.filled_by(map.size(), start => {
    var blocks = [BlockId(start); max_stretch], size = 1
    while size < max_stretch and map.exit(blocks[size - 1]) is :straight(next) {
      blocks[size] = next
      size += 1
    }

    Stretch { blocks, size: u8(size), exit: map.exit(blocks[size - 1]) }
  })
}
