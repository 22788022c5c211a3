part of graph

// What the rest of the graph relies on in each block's kind.
spec fn are_kinds_of(kinds: [Kind], blocks: [Block]) -> Bool {
  kinds.size == blocks.size and every id, kind in kinds { is_kind_of(kind, blocks[id]) }
}

spec fn is_kind_of(kind: Kind, block: Block) -> Bool {
  (kind is not :switch | :indirect_call or code_map.has_several(block))
    and (kind is :straight | :waypoint | :direct_call | :fixed_return)
      == (only_successor(block) is not none)
    and (kind is :direct_call | :indirect_call)
      == (block is :call(callees, _) and not callees.is_empty())
    and (block is not :call(_, _) or kind is :direct_call | :indirect_call | :dead_end)
}

spec fn only_adds_waypoints(before: [Kind], after: [Kind]) -> Bool {
  after.size == before.size and every id, kind in after {
    kind == before[id] or (kind is :waypoint and before[id] is :straight)
  }
}

spec fn site_of(block: Block, kind: Kind) -> Site {
  Site {
    kind,
    resume: if block is :call(_, resume) { resume } else { 0 },
    next: only_successor(block) else 0,
  }
}

// Whether each straight block is linked to its successor.
spec fn Graph.links_straight(self, blocks: [Block]) -> Bool {
  every id, block in blocks {
    if @kinds.get(id) is some(:straight) { @links.get(id) == only_successor(block) }
  }
}

// This counts the made-up one.
spec fn junctions_before(kinds: [Kind], block: Int) -> Int {
  claim result >= 1

  if not 0 < block <= kinds.size { return 1 }
  junctions_before(kinds, block - 1) + Int(kinds[block - 1] is not :straight)
}

// Whether the junctions among the first so many blocks have their numbers and their sites.
spec fn Graph.is_numbered(self, blocks: [Block], count: Int) -> Bool {
  count <= min(blocks.size, min(@kinds.size, @links.size))
    and @sites.size == junctions_before(@kinds, count)
    and @sites[0].resume == 0
    and every id in 0..count {
      @kinds[id] is :straight
        or (@links[id] == junctions_before(@kinds, id)
          and @sites.get(@links[id]) == site_of(blocks[id], @kinds[id]))
    }
}

spec fn Graph.has_arms(self, arms: Map<BlockId, Stretch>) -> Bool {
  every block, arm in arms { @starts_at(arm, block) }
}

// Whether it has only had rows and lists added.
spec fn Graph.extends(self, before: Graph) -> Bool {
  @kinds == before.kinds
    and @links == before.links
    and @sites == before.sites
    and @exits == before.exits
    and before.rows.is_prefix_of(@rows)
    and before.list_starts.is_prefix_of(@list_starts)
}

proof fn exits_still_fit(before: Graph, after: Graph) {
  require after.extends(before), before.has_exits(before.exits.size)
  claim after.has_exits(after.exits.size)
}
