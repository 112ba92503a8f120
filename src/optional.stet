// A helper for values that may be missing.

// The lesser of two values, of those that are there.
pub fn least<T: Ordered + Copy>(a: T?, b: T?) -> T? {
  if a is some(first) and b is some(second) { min(first, second) } else { a else b }
}
