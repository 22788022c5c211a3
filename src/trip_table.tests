test "keys that share a slot are told apart" (key: u32, low_bits: u32) {
  // Multiplying by this undoes the hash.
  other = (hash(key) ^ (low_bits >> slot_bits)) *% 0x0e8b_2f51
  expect position(other) == position(key)

  var trips = TripTable.new()
  for _ in 0..2 { trips.learn(key, 7, false) }
  expect trips.guess_or(other, 9) == if other == key { 7 } else { 9 }
}

test "only the key 0 starts out with a trip" {
  hashed = each(u32(0), 1 << 18, 1 << 30, 1 << 31)
  key = hashed *% 0x0e8b_2f51
  var trips = TripTable.new()
  trips.learn(key, 0, true)
  expect trips.guess_or(key, 9) == if key == 0 { 0 } else { 9 }
}
