// A program's map, as callers give it.

import xxh
import ./graph { Graph }

// A block's position in the list that its map was made from.
pub type BlockId = u32

// How a block ends, and the blocks that can come next. Their order doesn't matter, nor do repeats.
pub type Block =
  // Goes to one of these blocks. With none, the program ends here.
  | jump(List<BlockId>)
  // Calls one of these blocks, and resumes at the other block once that call has returned.
  | call(List<BlockId>, BlockId)
  // Returns to one of these blocks. Leave the list empty if you don't know the callers.
  | return_to(List<BlockId>)

// `block` names a block, `missing`, that's past the end of the map.
pub data BadMap { block: BlockId, missing: BlockId }

BadMap is Shown {
  fn text(self) -> Text {
    "block {@block} leads to block {@missing}, which isn't in the map"
  }
}

// It has no Frozen, so that a caller can make one a constant.
pub type CodeMap {
  internal readonly graph: Graph,
  // Tells maps apart, so that a stream isn't decoded with the wrong one.
  internal readonly fingerprint: u64,
}
  claim @graph.is_valid() and @graph.has_exits(@graph.sites.size)

// The last number is kept out of every map, and stands for where a path is before its first step.
pub const nowhere: BlockId = u32.max_value()

// Makes a map in which block n is `blocks[n]`. It fails if one leads to a block that isn't there.
pub fn CodeMap.new(blocks: [Block]) -> CodeMap fails BadMap {
  require blocks.size <= nowhere
  claim if succeeds { result.graph.agrees_with(blocks) }

  var hash = xxh.Xxh64.new(), named = List<BlockId>(), unhashed = List<u8>()
  for id, block in blocks {
    list_successors(block, edit named)
    if block is :call(_, resume) { named.push(resume) }
    if named.first_where(target => target >= blocks.size) is some(missing) {
      fail BadMap { block: u32(id), missing }
    }

    unhashed.push(kind_code(block))
    unhashed.put_le64(u64(named.size))
    for target in named { unhashed.put_le32(target) }

    // The hash is quicker on a few thousand bytes at a time.
    if unhashed.size >= 4096 {
      hash.add(unhashed)
      unhashed.clear()
    }
  }

  hash.add(unhashed)
  CodeMap { graph: Graph.new(blocks), fingerprint: hash.digest() }
}

// Returns the number of blocks.
pub fn CodeMap.size(self) -> Size { @graph.kinds.size }

pub spec fn listed_by(block: Block) -> [BlockId] {
  match block {
    :jump(listed) | :call(listed, _) | :return_to(listed) => listed
  }
}

pub spec fn has_several(block: Block) -> Bool {
  any id in listed_by(block) { id != listed_by(block)[0] }
}

pub spec fn only_successor(block: Block) -> BlockId? {
  if has_several(block) { none } else { listed_by(block).first() }
}

pub spec fn is_rising(ids: [BlockId]) -> Bool {
  every j in 0..ids.size {
    every i in 0..j { ids[i] < ids[j] }
  }
}

// Replaces what's in `successors` with those of the block, sorted and without repeats.
pub fn list_successors(block: Block, edit successors: List<BlockId>) {
  claim successors.is_empty() == listed_by(block).is_empty()
  claim (successors.size > 1) == has_several(block)
  claim is_rising(successors)
  claim if only_successor(block) is some(next) { successors == [next] }

  successors.clear()
  match block {
    :jump(listed) | :call(listed, _) | :return_to(listed) => for id in listed {
      successors.push(id)
    }
  }

  if successors.size > 1 {
    successors.sort()
    successors.dedup()
  }
}

table kind_code(block: Block) -> u8 {
  :jump(_)      => 0
  :call(_, _)   => 1
  :return_to(_) => 2
}
