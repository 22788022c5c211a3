test "a slot gives back any choice that the map's switches have" (
  choice: u32,
  confidence: Confidence,
) {
  most_choices = each(2, 4096, 4097, 1 << 32)
  var candidates = Candidates.new()
  for kept in [u32(Int(choice) % most_choices), u32(most_choices - 1), 0] {
    candidates.set(1, Candidate { choice: kept, confidence })
    expect candidates.get(1) == Candidate { choice: kept, confidence }
    expect candidates.get(0) == Candidate {} and candidates.get(2) == Candidate {}
  }
}
