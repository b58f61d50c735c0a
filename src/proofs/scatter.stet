// Lemmas for the claims in scatter.stet.
part of scatter

proof fn within_is_ordered(table: Bell, near: Reach, far: Reach) {
  require near <= far
  claim table.within[near / step]
    <= table.chance_within(near)
    <= table.chance_within(far)
    <= table.within[far / step + 1]
}

proof fn beyond_is_ordered(table: Bell, truncation: Truncation, near: Int, far: Int) {
  require near <= far
  claim 0
    <= table.beyond(truncation, far)
    <= table.beyond(truncation, near)
    <= 2 * table.half(truncation)

  if 0 <= near and far < 10 * deviation { within_is_ordered(table, near, far) }
  if -10 * deviation < near and far < 0 { within_is_ordered(table, -far, -near) }
}
