test "steps rise with their coordinates, and stay in range" (
  sample: List<Coordinate>,
  max_size: u8,
  a: Coordinate,
  b: Coordinate,
) {
  scale = Scale(sample, Int(max_size) + 1)
  expect scale.step_of(min(a, b)) <= scale.step_of(max(a, b)) < scale.size <= Int(max_size) + 1
}
