// Why sorted ranges that don't touch are the fewest that have their keys.

part of ranges

// Each range ends one run of keys.
pub proof fn one_run_each(ranges: [KeyRange]) {
  require are_apart(ranges)
  claim runs_in_ranges(ranges) == ranges.size

  runs_end_with_ranges(ranges, ranges.size, 1 << 64)
}

spec fn runs_before(ranges: [KeyRange], end: Int) -> Int {
  range_list(0, end).count(key => covers(ranges, key) and not covers(ranges, key + 1))
}

// Just the first `count` ranges end before the key `end`.
proof fn runs_end_with_ranges(ranges: [KeyRange], count: Int, end: Int) {
  require are_apart(ranges), 0 <= count <= ranges.size, 0 <= end
  require every i, range in ranges { (range.last < end) == (i < count) }
  decreases end
  claim runs_before(ranges, end) == count

  if end > 0 {
    key = end - 1
    if count > 0 and ranges[count - 1].last == key {
      runs_end_with_ranges(ranges, count - 1, key)
    } else {
      runs_end_with_ranges(ranges, count, key)
    }
  }
}

proof fn same_keys_same_runs(a: [KeyRange], b: [KeyRange]) {
  require every key: u64 { covers(a, key) == covers(b, key) }
  claim runs_in_ranges(a) == runs_in_ranges(b)
}
