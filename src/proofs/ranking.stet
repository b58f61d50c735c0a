// Lemmas for the claims in ranking.stet.
part of ranking

// If each source's rate is lower, so is the sum of all but the one at `left_out`.
proof fn others_are_below(a: [SourceHazard], b: [SourceHazard], height: Height, left_out: Int) {
  require a.size == b.size, 0 <= left_out < a.size
  require every at in 0..a.size { 0 <= a[at].mean(height) <= b[at].mean(height) }
  claim 0
    <= a.sum(each => each.mean(height)) - a[left_out].mean(height)
    <= b.sum(each => each.mean(height)) - b[left_out].mean(height)
}

// A share never falls when its own rate rises or the others' rates fall.
proof fn share_is_ordered(part: Int, low: Int, others_high: Int, high: Int, others_low: Int) {
  require 0 <= low <= high, 0 <= others_low <= others_high, part <= one
  claim if high > 0 and part * (high + others_low) >= high * one {
    part * (low + others_high) >= low * one
  }

  claim if part * (low + others_high) < low * one { part * (high + others_low) <= high * one }
}
