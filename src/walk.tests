import ./laps

// Whether two walks are at the same place, and would make the same guesses from there on.
pub fn are_alike(a: Walk, b: Walk) -> Bool {
  a.block == b.block
    and a.bookmark == b.bookmark
    and a.junctions == b.junctions
    and a.returns == b.returns
    and a.predictor.switches == b.predictor.switches
    and a.predictor.history == b.predictor.history
    and a.predictor.trips == b.predictor.trips
    and laps.are_alike(a.predictor.laps, b.predictor.laps)
}
