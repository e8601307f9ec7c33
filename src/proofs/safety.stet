// Why the check of a clearance may skip most seconds of a green.
part of safety

spec fn is_clear_at(leaving: [Light], entering: [Light], clearance: Int, second: Int) -> Bool {
  reach = if is_green(leaving, second + 1) { 0 } else { clearance }
  not is_green(leaving, second)
    or every later in 0..=reach { not is_green(entering, second + later) }
}

// A green that goes on is covered by the check of its next second, and in the end of its last.
proof fn ends_are_enough(
  leaving: [Light],
  entering: [Light],
  clearance: Int,
  second: Int,
  later: Int,
) {
  require leaving.size == entering.size, 0 <= second < leaving.size, 0 <= later <= clearance
  require every each in 0..leaving.size { is_clear_at(leaving, entering, clearance, each) }
  claim not (is_green(leaving, second) and is_green(entering, second + later))
  decreases later

  if later > 0 and is_green(leaving, second + 1) {
    next = if second + 1 == leaving.size { 0 } else { second + 1 }
    ends_are_enough(leaving, entering, clearance, next, later - 1)
  }
}
