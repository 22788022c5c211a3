part of detours

// Any detours that are in order are read back as they were written, and then there are no more.
pub fn detours_read_back(detours: [Detour]) -> Bool {
  require every i in 1..detours.size { detours[i - 1].at <= detours[i].at }
  claim succeeds and result

  var writer = DetourWriter.new()
  for i, detour in detours {
    invariant writer.last_at == at_before(detours, i)
    invariant writer.last_target == target_before(detours, i)
    invariant writer.bytes == codes_before(detours, i)

    writer.put(detour)
  }

  var reader = DetourReader.new(writer.finish())
  for i, detour in detours {
    invariant reader.last_at == at_before(detours, i)
    invariant reader.last_target == target_before(detours, i)
    invariant reader.position == codes_before(detours, i).size

    proof earlier_codes_stay(detours, i + 1, detours.size)
    prove appears_at(reader.bytes, detour.code(reader.last_at, reader.last_target), reader.position)
    if reader.next() != detour { return false }
  }

  reader.next() is none
}

spec fn at_before(detours: [Detour], n: Int) -> Int { detours.get(n - 1)?.at else 0 }

spec fn target_before(detours: [Detour], n: Int) -> u32 {
  if 0 < n <= detours.size { detours[n - 1].target_or(target_before(detours, n - 1)) } else { 0 }
}

// The bytes of the first `n`.
spec fn codes_before(detours: [Detour], n: Int) -> [u8] {
  if not 0 < n <= detours.size or detours[n - 1].at < at_before(detours, n - 1) { return [] }
  codes_before(detours, n - 1)
    + detours[n - 1].code(at_before(detours, n - 1), target_before(detours, n - 1))
}

proof fn earlier_codes_stay(detours: [Detour], n: Int, later: Int) {
  require 0 <= n <= later <= detours.size
  require every i in 1..detours.size { detours[i - 1].at <= detours[i].at }
  decreases later
  claim codes_before(detours, n).is_prefix_of(codes_before(detours, later))

  if n < later { earlier_codes_stay(detours, n, later - 1) }
}
