// A binary search of anything that's kept in order of time.

// Returns the items whose tick is from `earliest` to `latest`, including both.
pub inline fn between<T>(
  items: [T],
  earliest: Int,
  latest: Int,
  tick_of: pure fn(T) -> Int,
) -> [T] {
  later = items[items.partition_point(item => tick_of(item) < earliest)..]
  later[..later.partition_point(item => tick_of(item) <= latest)]
}
