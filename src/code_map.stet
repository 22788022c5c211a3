// A program's map, in the form that the encoder and the decoder walk.

import xxh

// A block's position in the list that its map was made from.
pub type BlockId = u32

// How a block ends, and the blocks that can come next. Their order doesn't matter, nor do repeats.
pub type Block =
  // Goes to one of these blocks. With none, the program ends here.
  | jump(List<BlockId>)
  // Calls one of these blocks, and resumes at the other block once that call has returned.
  | call(List<BlockId>, BlockId)
  // Returns to one of these blocks. Leave the list empty if you don't know the callers.
  | return_to(List<BlockId>)

// `block` names a block, `missing`, that's past the end of the map.
pub data BadMap { block: BlockId, missing: BlockId }

BadMap is Shown {
  fn text(self) -> Text {
    "block {@block} leads to block {@missing}, which isn't in the map"
  }
}

// A two-way branch. Forks are numbered from 0, in the order of their blocks.
pub data Fork { number: u32, low: BlockId, high: BlockId }

// The position of a list of targets in `CodeMap.lists`.
pub type ListId = u32

// A Block, sorted by the kind of guess that it takes to leave it. A call's last part is the block
// that it resumes at.
pub type Exit =
  | dead_end
  | straight(BlockId)
  | fork(Fork)
  | switch(ListId)
  | direct_call(BlockId, BlockId)
  | indirect_call(ListId, BlockId)
  | fixed_return(BlockId)
  | open_return(ListId)

pub type CodeMap {
  exits: List<Exit> = [],
  // Each of these is sorted, and has no repeats.
  lists: List<List<BlockId>> = [],
  internal readonly fork_count: Size = 0,
  // The largest number of successors that a switch or an indirect call has.
  internal readonly most_choices: Size = 0,
  // Tells maps apart, so that a stream isn't decoded with the wrong one.
  internal readonly fingerprint: u64 = 0,
}

// The last number is kept out of every map, and stands for where a path is before its first step.
pub const nowhere: BlockId = u32.max_value()

// Makes a map in which block n is `blocks[n]`. It fails if one leads to a block that isn't there.
pub fn CodeMap.new(blocks: [Block]) -> CodeMap fails BadMap {
  require blocks.size <= nowhere

  var map = CodeMap {}, hash = xxh.Xxh64.new()
  for id, block in blocks {
    targets = distinct_targets(block)
    named = if block is :call(_, resume) { targets + [resume] } else { targets }
    if named.first_where(target => target >= blocks.size) is some(missing) {
      fail BadMap { block: u32(id), missing }
    }

    hash.add([kind_code(block)])
    hash.add(u64(named.size).le_bytes())
    for target in named { hash.add(target.le_bytes()) }
    exit = map.add_exit(block, targets)
    map.exits.push(exit)
    if exit is :switch(_) | :indirect_call(_, _) {
      map.most_choices = max(map.most_choices, targets.size)
    }
  }

  map.fingerprint = hash.digest()
  map
}

// Returns the number of blocks.
pub fn CodeMap.size(self) -> Size { @exits.size }

// Nothing is known about a block that's outside the map, so it's a dead end.
internal inline fn CodeMap.exit(self, block: BlockId) -> Exit { @exits.get(block) else :dead_end }

internal inline fn CodeMap.targets(self, list: ListId) -> [BlockId] { @lists[list] }

internal fn CodeMap.list_count(self) -> Size { @lists.size }

// Returns the position of a block in one of the lists of targets.
internal fn CodeMap.find_target(self, list: ListId, block: BlockId) -> Int? {
  targets = @targets(list)
  at = targets.partition_point(target => target < block)
  if targets.get(at) == block { at } else { none }
}

fn CodeMap.add_exit(edit self, block: Block, take targets: List<BlockId>) -> Exit {
  match block {
    :jump(_) => match targets {
      [] => :dead_end
      [only] => :straight(only)
      [low, high] => {
        @fork_count += 1
        :fork(Fork { number: u32(@fork_count - 1), low, high })
      }
      else => :switch(@add_list(targets))
    }
    :call(_, resume) => match targets {
      [] => :dead_end
      [only] => :direct_call(only, resume)
      else => :indirect_call(@add_list(targets), resume)
    }
    :return_to(_) => match targets {
      [only] => :fixed_return(only)
      else => :open_return(@add_list(targets))
    }
  }
}

fn CodeMap.add_list(edit self, take targets: List<BlockId>) -> ListId {
  @lists.push(targets)
  u32(@lists.size - 1)
}

fn distinct_targets(block: Block) -> List<BlockId> {
  var targets = match block {
    :jump(listed) | :call(listed, _) | :return_to(listed) => listed.sorted()
  }

  targets.dedup()
  targets
}

table kind_code(block: Block) -> u8 {
  :jump(_)      => 0
  :call(_, _)   => 1
  :return_to(_) => 2
}
