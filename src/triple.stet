// Converts a triangle's three corners without allocating, as a list's `map` would.
pub inline fn each_corner<T: Plain, U: Plain>(corners: [T; 3], convert: fn(T) -> U) -> [U; 3] {
  [convert(corners[0]), convert(corners[1]), convert(corners[2])]
}
