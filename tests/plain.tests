// Slow, obvious versions of the curves. They call nothing in the package.

// Takes one bit at a time from each coordinate in turn.
pub fn morton_key(offsets: [u64], bits: Int) -> u64 {
  var key = u64(0)
  for level in reverse 0..bits {
    for offset in reverse offsets { key = key * 2 + ((offset >> level) & 1) }
  }

  key
}
