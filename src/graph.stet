// A map in the form that both ends walk.
//
// A block that does more than go on to the next is a junction. The steps from one junction to the
// next are a stretch, which the decoder copies and the encoder compares all at once.

import ./code_map { Block, BlockId, list_successors }

pub const max_stretch = 16

// A block, by the kind of guess that it takes to leave it. All but `straight` are junctions.
pub type Kind =
  | fork
  | straight
  // Has one successor too, but ends a stretch that would be too long or endless.
  | waypoint
  | dead_end
  | switch
  | direct_call
  | indirect_call
  | fixed_return
  | open_return

// Junctions are numbered from 1, in the order of their blocks. Number 0 is made up, and is a call
// that resumes at block 0, which is what an empty return stack guesses.
pub type JunctionId = u32

pub type StretchSize = u8 where it <= max_stretch

// The blocks at `start` in `Graph.steps`, of which the last is the junction `end`.
pub data Stretch {
  start: Size = 0,
  end: JunctionId = 0,
  size: StretchSize = 0,
  end_kind: Kind = :dead_end,
  // Whether it starts at the higher of a fork's successors.
  is_high: Bool = false,
  // A stretch that leads from a junction straight back to it is repeated to fill its row of
  // `max_stretch`, and this many of those steps are whole passes. For any other, it's 0.
  stride: StretchSize = 0,
}

// The ways out of a junction. A fork has both stretches, and a block with one successor the first.
// A call resumes at the second.
pub data Exit {
  first: Stretch = Stretch {},
  second: Stretch = Stretch {},
  // Forks are numbered from 0, in the order of their blocks. So are the lists of successors that
  // switches, indirect calls and open returns have.
  number: u32 = 0,
}

pub type Graph {
  pub readonly kinds: List<Kind>,
  // A straight block's successor, or a junction's number.
  pub readonly links: List<u32>,
  pub readonly exits: List<Exit> = [],
  // There are always `max_stretch` of these from a stretch's start, whatever its size.
  pub readonly steps: List<BlockId> = [],
  // The lists of successors, end to end. Each is sorted, and has no repeats.
  targets: List<BlockId> = [],
  list_starts: List<Size> = [0],
  // For each of the targets, the place in `arms` of the stretch that starts there.
  target_arms: List<u32> = [],
  arms: List<Stretch> = [],
  // The largest number of successors that a switch or an indirect call has.
  pub readonly most_choices: Size = 0,
}

// The blocks mustn't lead past their own end.
pub fn Graph.new(blocks: [Block]) -> Graph {
  var graph = Graph { kinds: [], links: [] }, successors = List<BlockId>()
  graph.kinds.reserve(blocks.size)
  graph.links.reserve(blocks.size)
  for block in blocks {
    list_successors(block, edit successors)
    graph.kinds.push(kind_of(block, successors.size))
    graph.links.push(successors.first() else 0)
  }

  graph.place_waypoints()
  var junctions = 1
  for id, kind in graph.kinds {
    if kind is :straight { continue }
    graph.links[id] = JunctionId(junctions)
    junctions += 1
  }

  graph.exits.reserve(junctions)
  graph.add_exits(blocks)
  graph.steps.grow_by(max_stretch, 0)
  graph
}

// Nothing is known about a block that's outside the map, so it's a dead end.
pub inline fn Graph.kind(self, block: BlockId) -> Kind { @kinds.get(block) else :dead_end }

pub inline fn Graph.first_step(self, stretch: Stretch) -> BlockId { @steps[stretch.start] }

pub fn Graph.list_count(self) -> Int { @list_starts.size - 1 }

pub inline fn Graph.list(self, number: u32) -> [BlockId] {
  @targets[@list_starts[number]..@list_starts[Int(number) + 1]]
}

// Returns the stretch that starts at one of the blocks in a list.
pub inline fn Graph.arm(self, number: u32, choice: Int) -> Stretch {
  @arms[@target_arms[@list_starts[number] + choice]]
}

// Returns the position of a block in one of the lists.
pub fn Graph.find_target(self, number: u32, block: BlockId) -> Int? {
  targets = @list(number)
  at = targets.partition_point(target => target < block)
  if targets.get(at) == block { at } else { none }
}

table kind_of(block: Block, successors: Size) -> Kind {
  :return_to(_) | 1 => :fixed_return
  :return_to(_) | _ => :open_return
  _             | 0 => :dead_end
  :jump(_)      | 1 => :straight
  :jump(_)      | 2 => :fork
  :jump(_)      | _ => :switch
  :call(_, _)   | 1 => :direct_call
  :call(_, _)   | _ => :indirect_call
}

// Turns enough straight blocks into waypoints that a stretch from any block comes to a junction.
fn Graph.place_waypoints(edit self) {
  // The size of the stretch from each straight block, once that's known.
  (unknown, pending) = (u8(0), u8.max_value())
  var sizes = List.filled(@kinds.size, unknown), chain = List<BlockId>()
  for start in 0..@kinds.size {
    var block = BlockId(start)
    while @kinds[block] is :straight and sizes[block] == unknown {
      sizes[block] = pending
      chain.push(block)
      block = @links[block]
    }

    // A chain that runs into itself has no end, so its last block is made one.
    var size = if @kinds[block] is :straight { min(sizes[block], max_stretch) } else { 1 }
    while chain.pop() is some(before) {
      size = size % max_stretch + 1
      sizes[before] = size
      if size == 1 { @kinds[before] = :waypoint }
    }
  }
}

fn Graph.add_exits(edit self, blocks: [Block]) {
  @exits.push(Exit { second: if blocks.is_empty() { Stretch {} } else { @add_stretch(0) } })
  var successors = List<BlockId>(), forks = 0, arms = Map<BlockId, u32>()
  for id, block in blocks {
    if @kinds[id] is :straight { continue }
    list_successors(block, edit successors)
    var exit = Exit {}
    match @kinds[id] {
      :straight | :dead_end => {}
      :direct_call | :fixed_return => exit.first = @add_stretch(successors[0])
      :waypoint => {
        exit.first = @add_stretch_from(BlockId(id), successors[0])
        exit.first.size = max(exit.first.size, exit.first.stride)
      }
      :fork => {
        exit.first = @add_stretch_from(BlockId(id), successors[0])
        exit.second = Stretch { ..@add_stretch_from(BlockId(id), successors[1]), is_high: true }
        exit.number = u32(forks)
        forks += 1
      }
      :switch | :indirect_call => {
        @most_choices = max(@most_choices, successors.size)
        exit.number = @add_list(successors, edit arms)
      }
      :open_return => exit.number = @add_list(successors, edit arms)
    }

    if block is :call(_, resume) { exit.second = @add_stretch(resume) }
    @exits.push(exit)
  }
}

// Lists that have the same block share its stretch, by `arms`.
fn Graph.add_list(edit self, successors: [BlockId], edit arms: Map<BlockId, u32>) -> u32 {
  for target in successors {
    arm = arms.get_or_insert(target, u32(@arms.size))
    if arm == @arms.size { @arms.push(@add_stretch(target)) }
    @target_arms.push(arm)
  }

  @targets.extend(successors)
  @list_starts.push(@targets.size)
  u32(@list_count() - 1)
}

fn Graph.add_stretch_from(edit self, junction: BlockId, first: BlockId) -> Stretch {
  stretch = @add_stretch(first)
  if stretch.end != @links[junction] { return stretch }
  for at in stretch.size..max_stretch { @steps.push(@steps[stretch.start + at - stretch.size]) }
  Stretch { ..stretch, stride: max_stretch / stretch.size * stretch.size }
}

fn Graph.add_stretch(edit self, first: BlockId) -> Stretch {
  start = @steps.size
  var block = first
  while @kinds[block] is :straight {
    @steps.push(block)
    block = @links[block]
  }

  @steps.push(block)
  Stretch {
    start,
    end: @links[block],
    size: StretchSize(@steps.size - start),
    end_kind: @kinds[block],
  }
}
