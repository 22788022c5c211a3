// 4,096 is the first choice that needs the high bits.
test "a slot gives back any choice, before and after one has needed the high bits" (
  choice: u32,
  confidence: Confidence,
) {
  largest = each(1, 4095, 4096, Int(u32.max_value()))
  var candidates = Candidates.new()
  for kept in [u32(Int(choice) % (largest + 1)), u32(largest), 0] {
    candidates.set(1, Candidate { choice: kept, confidence })
    expect candidates.get(1) == Candidate { choice: kept, confidence }
    expect candidates.get(0) == Candidate {} and candidates.get(2) == Candidate {}
  }
}
