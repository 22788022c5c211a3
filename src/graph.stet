// A map in the form that both ends walk.
//
// A block that does more than go on to the next is a junction. The steps from one junction to the
// next are a stretch, which the decoder copies and the encoder compares all at once.

import ./code_map { Block, BlockId, list_successors, nowhere }

// Steps are kept in rows, which are each one vector. A stretch takes one or two.
pub const row_size = 8
pub const max_stretch = 2 * row_size

pub type Row = [BlockId; row_size]

// A block, by the kind of guess that it takes to leave it. All but `straight` are junctions.
pub type Kind =
  | fork
  // A fork with a stretch that leads straight back to it.
  | loop_fork
  | straight
  // Has one successor too, but ends a stretch that would be too long or endless.
  | waypoint
  | dead_end
  | switch
  | direct_call
  | indirect_call
  | fixed_return
  | open_return

// Junctions are numbered from 1, in the order of their blocks. Number 0 is made up, and is a call
// that resumes at block 0, which is what an empty return stack guesses.
pub type JunctionId = u32

pub type StretchSize = u8 where it <= max_stretch

// The blocks from `row` on in `Graph.rows`, of which the last is the junction `end`.
pub data Stretch {
  row: Size = 0,
  end: JunctionId = 0,
  size: StretchSize = 0,
  end_kind: Kind = :dead_end,
  // Whether it starts at the higher of a fork's successors.
  is_high: Bool = false,
  // A stretch that leads from a junction straight back to it is repeated to fill two rows,
  // and this many of those steps are whole passes. For any other, it's 0.
  stride: StretchSize = 0,
}

// The ways out of a junction. A fork has both stretches, and a block with one successor the first.
// A call resumes at the second.
pub data Exit {
  first: Stretch = Stretch {},
  second: Stretch = Stretch {},
  // Forks are numbered from 0, in the order of their blocks. So are the lists of successors that
  // switches, indirect calls and open returns have.
  number: u32 = 0,
}

pub type Graph {
  pub readonly kinds: List<Kind>,
  // A straight block's successor, or a junction's number.
  pub readonly links: List<u32>,
  exits: List<Exit> = [],
  pub readonly rows: List<Row> = [],
  // The lists of successors, end to end. Each is sorted, and has no repeats.
  targets: List<BlockId> = [],
  pub readonly list_starts: List<Size> = [0],
  // The stretch that starts at each of the targets.
  pub readonly arms: List<Stretch> = [],
  // The largest number of successors that a switch or an indirect call has.
  pub readonly most_choices: Size = 0,
}

// The blocks mustn't lead past their own end.
pub fn Graph.new(blocks: [Block]) -> Graph {
  var graph = Graph { kinds: [], links: [] }, successors = List<BlockId>()
  graph.kinds.reserve(blocks.size)
  graph.links.reserve(blocks.size)
  for block in blocks {
    list_successors(block, edit successors)
    graph.kinds.push(kind_of(block, successors.size))
    graph.links.push(successors.first() else 0)
  }

  graph.place_waypoints()
  var junctions = 1
  for id in 0..blocks.size {
    kind = graph.kinds[id]
    if kind is :straight { continue }
    if kind is :fork and graph.leads_back(id, blocks[id]) { graph.kinds[id] = :loop_fork }
    graph.links[id] = JunctionId(junctions)
    junctions += 1
  }

  graph.exits.reserve(junctions)
  graph.add_exits(blocks)
  graph
}

// Hands over each junction's exit, to a walk that keeps them beside what it learns.
pub fn Graph.take_exits(edit self) -> List<Exit> { @exits.take() }

// Nothing is known about a block that's outside the map, so it's a dead end.
pub inline fn Graph.kind(self, block: BlockId) -> Kind { @kinds.get(block) else :dead_end }

pub inline fn Graph.first_step(self, stretch: Stretch) -> BlockId { @rows[stretch.row][0] }

pub fn Graph.list_count(self) -> Int { @list_starts.size - 1 }

pub inline fn Graph.list(self, number: u32) -> [BlockId] {
  @targets[@list_starts[number]..@list_starts[Int(number) + 1]]
}

// Returns the stretch that starts at one of the blocks in a list.
pub inline fn Graph.arm(self, number: u32, choice: Int) -> Stretch {
  @arms[@list_starts[number] + choice]
}

// Returns the position of a block in one of the lists.
pub fn Graph.find_target(self, number: u32, block: BlockId) -> Int? {
  targets = @list(number)
  at = targets.partition_point(target => target < block)
  if targets.get(at) == block { at } else { none }
}

table kind_of(block: Block, successors: Size) -> Kind {
  :return_to(_) | 1 => :fixed_return
  :return_to(_) | _ => :open_return
  _             | 0 => :dead_end
  :jump(_)      | 1 => :straight
  :jump(_)      | 2 => :fork
  :jump(_)      | _ => :switch
  :call(_, _)   | 1 => :direct_call
  :call(_, _)   | _ => :indirect_call
}

// Turns enough straight blocks into waypoints that a stretch from any block comes to a junction.
fn Graph.place_waypoints(edit self) {
  // The size of the stretch from each straight block, once that's known.
  (unknown, pending) = (u8(0), u8.max_value())
  var sizes = List.filled(@kinds.size, unknown), chain = List<BlockId>()
  for start in 0..@kinds.size {
    var block = BlockId(start)
    while @kinds[block] is :straight and sizes[block] == unknown {
      sizes[block] = pending
      chain.push(block)
      block = @links[block]
    }

    // A chain that runs into itself has no end, so its last block is made one.
    var size = if @kinds[block] is :straight { min(sizes[block], max_stretch) } else { 1 }
    while chain.pop() is some(before) {
      size = size % max_stretch + 1
      sizes[before] = size
      if size == 1 { @kinds[before] = :waypoint }
    }
  }
}

// Whether one of a fork's stretches ends at that fork.
fn Graph.leads_back(self, id: Int, fork: Block) -> Bool {
  :jump(successors) = fork else panic("a fork is a jump")
  successors.any(first => {
    var block = first
    while @kinds[block] is :straight { block = @links[block] }
    block == id
  })
}

fn Graph.add_exits(edit self, blocks: [Block]) {
  @exits.push(Exit { second: if blocks.is_empty() { Stretch {} } else { @add_stretch(0) } })
  var successors = List<BlockId>(), forks = 0, arms = Map<BlockId, Stretch>()
  for id, block in blocks {
    if @kinds[id] is :straight { continue }
    list_successors(block, edit successors)
    var exit = Exit {}
    match @kinds[id] {
      :straight | :dead_end => {}
      :direct_call | :fixed_return => exit.first = @add_stretch(successors[0])
      :waypoint => {
        exit.first = @add_stretch(successors[0], from: BlockId(id))
        exit.first.size = max(exit.first.size, exit.first.stride)
      }
      :fork | :loop_fork => {
        exit.first = @add_stretch(successors[0], from: BlockId(id))
        exit.second = Stretch { ..@add_stretch(successors[1], from: BlockId(id)), is_high: true }
        exit.number = u32(forks)
        forks += 1
      }
      :switch | :indirect_call => {
        @most_choices = max(@most_choices, successors.size)
        exit.number = @add_list(successors, edit arms)
      }
      :open_return => exit.number = @add_list(successors, edit arms)
    }

    if block is :call(_, resume) { exit.second = @add_stretch(resume) }
    @exits.push(exit)
  }
}

// Lists that have the same block share its stretch, by `arms`.
fn Graph.add_list(edit self, successors: [BlockId], edit arms: Map<BlockId, Stretch>) -> u32 {
  for target in successors {
    arm = arms.get_or_insert_by(target, () => @add_stretch(target))
    @arms.push(arm)
  }

  @targets.extend(successors)
  @list_starts.push(@targets.size)
  u32(@list_count() - 1)
}

// Adds the stretch that starts at `first`. It's repeated if it ends at the junction that it's
// `from`.
fn Graph.add_stretch(edit self, first: BlockId, from: BlockId = nowhere) -> Stretch {
  var steps = [first; max_stretch], size = 1
  while @kinds[steps[size - 1]] is :straight {
    steps[size] = @links[steps[size - 1]]
    size += 1
  }

  last = steps[size - 1]
  var stretch = Stretch {
    row: @rows.size,
    end: @links[last],
    size: StretchSize(size),
    end_kind: @kinds[last],
  }

  if last == from {
    for at in size..max_stretch { steps[at] = steps[at - size] }
    stretch.stride = StretchSize(max_stretch / size * size)
  }

  for start in 0..max(stretch.size, stretch.stride) by row_size {
    var row = [first; row_size]
    row.copy_from(steps[start..start + row_size])
    @rows.push(row)
  }

  stretch
}
