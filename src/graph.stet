// A map in the form that both ends walk.
//
// A block that does more than go on to the next is a junction. The steps from one junction to the
// next are a stretch, which the decoder copies and the encoder compares all at once.

part proofs/graph

import ./code_map { Block, BlockId, is_rising, list_successors, nowhere, only_successor }

// Steps are kept in rows, which are each one vector. A stretch takes one or two.
pub const row_size = 8
pub const max_stretch = 2 * row_size

pub type Row = [BlockId; row_size]

// A block, by the kind of guess that it takes to leave it. All but `straight` are junctions.
pub type Kind =
  | fork
  // A fork with a stretch that leads straight back to it.
  | loop_fork
  | straight
  // Has one successor too, but ends a stretch that would be too long or endless.
  | waypoint
  | dead_end
  | switch
  | direct_call
  | indirect_call
  | fixed_return
  | open_return

pub spec fn Kind.needs_guess(self) -> Bool {
  self is :fork | :loop_fork | :switch | :indirect_call | :open_return
}

// Junctions are numbered from 1, in the order of their blocks. Number 0 is made up, and is a call
// that resumes at block 0, which is what an empty return stack guesses.
pub type JunctionId = u32

pub type StretchSize = u8 where it <= max_stretch

// The blocks from `row` on in `Graph.rows`, of which the last is the junction `end`.
pub data Stretch {
  row: Size = 0,
  end: JunctionId = 0,
  size: StretchSize = 0,
  end_kind: Kind = :dead_end,
  // Whether it starts at the higher of a fork's successors.
  is_high: Bool = false,
  // A stretch that leads from a junction straight back to it is repeated to fill two rows,
  // and this many of those steps are whole passes. For any other, it's 0.
  stride: StretchSize = 0,
}

// The ways out of a junction. A fork has both stretches, and a block with one successor the first.
// A call resumes at the second.
pub data Exit {
  first: Stretch = Stretch {},
  second: Stretch = Stretch {},
  // Forks are numbered from 0, in the order of their blocks. So are the lists of successors that
  // switches, indirect calls and open returns have.
  number: u32 = 0,
}

// What the map says of a junction. Only a call has a block to resume at, and `next` is for a block
// with one successor.
pub spec data Site { kind: Kind, resume: BlockId = 0, next: BlockId = 0 }

pub type Graph {
  pub readonly kinds: List<Kind>,
  // A straight block's successor, or a junction's number.
  pub readonly links: List<u32>,
  exits: List<Exit> = [],
  pub readonly rows: List<Row> = [],
  // The lists of successors, end to end. Each is sorted, and has no repeats.
  targets: List<BlockId> = [],
  pub readonly list_starts: List<Size> = [0],
  // The stretch that starts at each of the targets.
  pub readonly arms: List<Stretch> = [],
  pub readonly sites: ProofOnly<List<Site>> = proof_only([]),
}

// Whether a walk can get from any block to its junction, and from any list to its stretches.
pub spec fn Graph.is_valid(self) -> Bool { @has_links() and @has_lists() }

spec fn Graph.has_links(self) -> Bool {
  @links.size == @kinds.size and @sites.size > 0 and every block in 0..@kinds.size {
    @kinds[block] is :straight or @has_junction(@links[block], @kinds[block])
  }
}

spec fn Graph.has_lists(self) -> Bool {
  0 < @list_starts.size <= (1 << 32) + 1
    and @list_starts[@list_starts.size - 1] == @targets.size
    and @arms.size == @targets.size
    and (every n in 1..@list_starts.size { @list_starts[n - 1] <= @list_starts[n] <= @arms.size })
    and (every n in 1..@list_starts.size { @list_starts[n] - @list_starts[n - 1] <= nowhere })
    and (every n in 1..@list_starts.size {
      is_rising(@targets[@list_starts[n - 1]..@list_starts[n]])
    })
    and every at, arm in @arms { @starts_at(arm, @targets[at]) }
}

pub spec fn Graph.has_junction(self, id: Int, kind: Kind) -> Bool {
  0 < id < @sites.size and @sites[id].kind == kind and kind is not :straight
}

// Whether it takes at least one step, has its rows, and ends at a junction.
pub spec fn Graph.has_stretch(self, stretch: Stretch) -> Bool {
  stretch.size > 0
    and (stretch.stride == 0 or stretch.stride > row_size)
    and stretch.row + Int(stretch.size > row_size or stretch.stride > 0) < @rows.size
    and @has_junction(stretch.end, stretch.end_kind)
}

pub spec fn Graph.starts_at(self, stretch: Stretch, block: BlockId) -> Bool {
  @has_stretch(stretch) and @rows[stretch.row][0] == block
}

// Whether they're two stretches that start at different blocks.
spec fn Graph.are_apart(self, a: Stretch, b: Stretch) -> Bool {
  @has_stretch(a) and @has_stretch(b) and @rows[a.row][0] != @rows[b.row][0]
}

pub spec fn Graph.is_call(self, id: Int) -> Bool {
  id == 0 or @has_junction(id, :direct_call) or @has_junction(id, :indirect_call)
}

pub spec fn Graph.is_fork(self, id: Int) -> Bool {
  @has_junction(id, :fork) or @has_junction(id, :loop_fork)
}

pub spec fn Graph.is_switch(self, id: Int) -> Bool {
  @has_junction(id, :switch) or @has_junction(id, :indirect_call)
}

// Returns -1 if there's no such list.
pub spec fn Graph.list_size(self, number: Int) -> Int {
  if 0 <= number < @list_starts.size - 1 {
    @list_starts[number + 1] - @list_starts[number]
  } else {
    -1
  }
}

// Whether these are all the ways out that a junction of its kind needs.
pub spec fn Graph.fits(self, id: Int, first: Stretch, second: Stretch, number: u32) -> Bool {
  if not 0 <= id < @sites.size { return false }
  Site { kind, resume, next } = @sites[id]
  resumes = @starts_at(second, resume)
  chooses = @list_size(number) >= 2
  if id == 0 { return @sites.size == 1 or resumes }
  match kind {
    :straight | :dead_end => true
    :waypoint | :fixed_return => @starts_at(first, next)
    :fork | :loop_fork => @are_apart(first, second)
    :direct_call => @starts_at(first, next) and resumes
    :switch => chooses
    :indirect_call => chooses and resumes
    :open_return => @list_size(number) >= 0
  }
}

// Whether it has an exit for each of its first so many junctions.
pub spec fn Graph.has_exits(self, count: Int) -> Bool {
  @exits.size == count and every id in 0..count {
    @fits(id, @exits[id].first, @exits[id].second, @exits[id].number)
  }
}

// The block that a call resumes at.
pub spec fn Graph.resume_of(self, block: Int) -> BlockId? {
  if 0 <= block < @links.size and @kinds.get(block) is some(:direct_call | :indirect_call) {
    @sites.get(@links[block])?.resume
  } else {
    none
  }
}

// The block that comes next, after one that has no other successor.
pub spec fn Graph.next_of(self, block: Int) -> BlockId? {
  link = try @links.get(block)
  match try @kinds.get(block) {
    :straight => link
    :waypoint | :direct_call | :fixed_return => @sites.get(link)?.next
    else => none
  }
}

// Whether each call resumes where the map says, and each block with one successor leads to that.
pub spec fn Graph.agrees_with(self, blocks: [Block]) -> Bool {
  every id, block in blocks {
    @next_of(id) == only_successor(block)
      and if block is :call(callees, resume) and not callees.is_empty() { @resume_of(id) == resume }
  }
}

// The blocks mustn't lead past their own end.
pub fn Graph.new(blocks: [Block]) -> Graph {
  claim result.is_valid() and result.has_exits(result.sites.size)
  claim result.agrees_with(blocks)

  var graph = Graph { kinds: [], links: [] }, successors = List<BlockId>()
  graph.kinds.reserve(blocks.size)
  graph.links.reserve(blocks.size)
  for block in blocks {
    list_successors(block, edit successors)
    graph.kinds.push(kind_of(block, successors.size))
    graph.links.push(successors.first() else 0)
  }

  graph.place_waypoints()
  graph.number_junctions(blocks)
  graph.add_exits(blocks)
  graph
}

fn Graph.number_junctions(edit self, blocks: [Block]) {
  proved require @links.size == blocks.size, are_kinds_of(@kinds, blocks), @links_straight(blocks)
  claim @links.size == blocks.size and are_kinds_of(@kinds, blocks) and @links_straight(blocks)
  claim @is_numbered(blocks, blocks.size)

  var junctions = 1
  @sites = proof_only([Site { kind: :dead_end }])
  for id in 0..blocks.size {
    invariant junctions == @sites.size and @is_numbered(blocks, id) and @links_straight(blocks)

    kind = @kinds[id]
    if kind is :straight { continue }
    if kind is :fork and @leads_back(id, blocks[id]) { @kinds[id] = :loop_fork }
    @links[id] = JunctionId(junctions)
    @sites = proof_only(@sites + [site_of(blocks[id], @kinds[id])])
    junctions += 1
  }

  @exits.reserve(junctions)
}

// Hands over each junction's exit, to a walk that keeps them beside what it learns.
pub fn Graph.take_exits(edit self) -> List<Exit> { @exits.take() }

// Nothing is known about a block that's outside the map, so it's a dead end.
pub inline fn Graph.kind(self, block: BlockId) -> Kind { @kinds.get(block) else :dead_end }

pub inline fn Graph.first_step(self, stretch: Stretch) -> BlockId { @rows[stretch.row][0] }

pub fn Graph.list_count(self) -> Int { @list_starts.size - 1 }

pub inline fn Graph.list(self, number: u32) -> [BlockId] {
  @targets[@list_starts[number]..@list_starts[Int(number) + 1]]
}

// Returns the stretch that starts at one of the blocks in a list.
pub inline fn Graph.arm(self, number: u32, choice: Int) -> Stretch {
  @arms[@list_starts[number] + choice]
}

// Returns the position of a block in one of the lists.
pub fn Graph.find_target(self, number: u32, block: BlockId) -> Int? {
  proved require @is_valid(), @list_size(number) >= 0
  claim result == @list(number).find(block)

  targets = @list(number)
  at = targets.partition_point(target => target < block)
  if targets.get(at) == block { at } else { none }
}

table kind_of(block: Block, successors: Size) -> Kind {
  :return_to(_) | 1 => :fixed_return
  :return_to(_) | _ => :open_return
  _             | 0 => :dead_end
  :jump(_)      | 1 => :straight
  :jump(_)      | 2 => :fork
  :jump(_)      | _ => :switch
  :call(_, _)   | 1 => :direct_call
  :call(_, _)   | _ => :indirect_call
}

// Turns enough straight blocks into waypoints that a stretch from any block comes to a junction.
fn Graph.place_waypoints(edit self) {
  claim only_adds_waypoints(old @kinds, @kinds)

  // The size of the stretch from each straight block, once that's known.
  (unknown, pending) = (u8(0), u8.max_value())
  var sizes = List.filled(@kinds.size, unknown), chain = List<BlockId>()
  for start in 0..@kinds.size {
    invariant every id in chain { (old @kinds).get(id) is some(:straight) }

    var block = BlockId(start)
    while @kinds[block] is :straight and sizes[block] == unknown {
      sizes[block] = pending
      chain.push(block)
      block = @links[block]
    }

    // A chain that runs into itself has no end, so its last block is made one.
    var size = if @kinds[block] is :straight { min(sizes[block], max_stretch) } else { 1 }
    while chain.pop() is some(before) {
      size = size % max_stretch + 1
      sizes[before] = size
      if size == 1 { @kinds[before] = :waypoint }
    }
  }
}

// Whether one of a fork's stretches ends at that fork.
fn Graph.leads_back(self, id: Int, fork: Block) -> Bool {
  :jump(successors) = fork else panic("a fork is a jump")
  successors.any(first => {
    var block = first
    while @kinds[block] is :straight { block = @links[block] }
    block == id
  })
}

fn Graph.add_exits(edit self, blocks: [Block]) {
  proved require @links.size == blocks.size, are_kinds_of(@kinds, blocks)
  proved require @is_numbered(blocks, blocks.size), @has_lists(), @exits.is_empty()
  claim @is_valid() and @has_exits(@sites.size)

  @exits.push(Exit { second: if blocks.is_empty() { Stretch {} } else { @add_stretch(0) } })
  var successors = List<BlockId>(), forks = 0, arms = Map<BlockId, Stretch>()
  for id, block in blocks {
    invariant @is_valid() and @has_exits(junctions_before(@kinds, id)) and @has_arms(arms)

    if @kinds[id] is :straight { continue }
    list_successors(block, edit successors)
    spec before = self
    var exit = @add_ways_out(BlockId(id), successors, edit arms)
    if @kinds[id] is :fork | :loop_fork {
      exit.number = u32(forks)
      forks += 1
    }

    if block is :call(_, resume) { exit.second = @add_stretch(resume) }
    proof exits_still_fit(before, self)
    prove @fits(@exits.size, exit.first, exit.second, exit.number)
    @exits.push(exit)
  }
}

// Adds the stretches that start at a junction's successors.
fn Graph.add_ways_out(
  edit self,
  id: BlockId,
  successors: [BlockId],
  edit arms: Map<BlockId, Stretch>,
) -> Exit {
  proved require @is_valid(), @has_arms(arms), is_rising(successors)
  claim @is_valid() and @has_arms(arms) and @extends(old self)
  claim match @kind(id) {
    :straight | :dead_end => true
    :direct_call | :fixed_return | :waypoint =>
      successors.first() is some(next) and @starts_at(result.first, next)
    :fork | :loop_fork => @are_apart(result.first, result.second)
    :switch | :indirect_call => successors.size == @list_size(result.number)
    :open_return => @list_size(result.number) >= 0
  }

  match @kinds[id] {
    :straight | :dead_end => Exit {}
    :direct_call | :fixed_return => Exit { first: @add_stretch(successors[0]) }
    :waypoint => {
      first = @add_stretch(successors[0], from: id)
      Exit { first: Stretch { ..first, size: max(first.size, first.stride) } }
    }
    :fork | :loop_fork => Exit {
      first: @add_stretch(successors[0], from: id),
      second: Stretch { ..@add_stretch(successors[1], from: id), is_high: true },
    }
    :switch | :indirect_call | :open_return => Exit { number: @add_list(successors, edit arms) }
  }
}

// Lists that have the same block share its stretch, by `arms`.
fn Graph.add_list(edit self, successors: [BlockId], edit arms: Map<BlockId, Stretch>) -> u32 {
  require successors.size <= nowhere
  proved require @is_valid(), @has_arms(arms), is_rising(successors)
  claim @is_valid() and @has_arms(arms) and @extends(old self)
  claim @list_size(result) == successors.size

  for done, target in successors {
    invariant @has_links() and @has_arms(arms) and @extends(old self)
    invariant @arms.size == old @arms.size + done
    invariant every at, arm in @arms { @starts_at(arm, (@targets + successors)[at]) }

    arm = arms.get_or_insert_by(target, () => @add_stretch(target))
    @arms.push(arm)
  }

  @targets.extend(successors)
  @list_starts.push(@targets.size)
  u32(@list_count() - 1)
}

// Adds the stretch that starts at `first`. It's repeated if it ends at the junction that it's
// `from`.
fn Graph.add_stretch(edit self, first: BlockId, from: BlockId = nowhere) -> Stretch {
  proved require @has_links()
  claim identical(self, Graph { ..old self, rows: @rows }) and (old @rows).is_prefix_of(@rows)
  claim @starts_at(result, first)

  var steps = [first; max_stretch], size = 1
  while @kinds[steps[size - 1]] is :straight {
    steps[size] = @links[steps[size - 1]]
    size += 1
  }

  last = steps[size - 1]
  var stretch = Stretch {
    row: @rows.size,
    end: @links[last],
    size: StretchSize(size),
    end_kind: @kinds[last],
  }

  if last == from {
    for at in size..max_stretch { steps[at] = steps[at - size] }
    stretch.stride = StretchSize(max_stretch / size * size)
  }

  for start in 0..max(stretch.size, stretch.stride) by row_size {
    var row = [first; row_size]
    row.copy_from(steps[start..start + row_size])
    @rows.push(row)
  }

  stretch
}
