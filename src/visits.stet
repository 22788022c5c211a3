// The forks and switches that a walk has left since it started. Nothing has been learned about any
// other, so starting afresh takes no longer on a map that's mostly unvisited.

import ./graph { Graph, JunctionId }

pub type Visits {
  // Whether each junction is in one of the lists.
  is_listed: List<Bool>,
  pub readonly forks: List<JunctionId> = [],
  pub readonly switches: List<JunctionId> = [],
}
  claim every id in @forks { id < @is_listed.size }
  claim every id in @switches { id < @is_listed.size }

pub spec fn Visits.fits(self, graph: Graph) -> Bool {
  @is_listed.size == graph.sites.size
    and (every id in @forks { graph.is_fork(id) })
    and every id in @switches { graph.is_switch(id) }
}

pub fn Visits.new(junctions: Size) -> Visits { Visits { is_listed: List.filled(junctions, false) } }

pub inline fn Visits.add_fork(edit self, id: JunctionId) {
  if not @is_listed[id] { @list_fork(id) }
}

pub inline fn Visits.add_switch(edit self, id: JunctionId) {
  if not @is_listed[id] { @list_switch(id) }
}

fn Visits.list_fork(edit self, id: JunctionId) {
  proved require id < @is_listed.size
  claim never panics

  @is_listed[id] = true
  @forks.push(id)
}

fn Visits.list_switch(edit self, id: JunctionId) {
  proved require id < @is_listed.size
  claim never panics

  @is_listed[id] = true
  @switches.push(id)
}

pub fn Visits.clear(edit self) {
  claim @forks.is_empty() and @switches.is_empty() and @is_listed.size == old @is_listed.size

  for id in @forks { @is_listed[id] = false }
  for id in @switches { @is_listed[id] = false }
  @forks.clear()
  @switches.clear()
}
