// Ranges of keys, and how to make do with fewer of them.

part proofs/ranges

// The keys from `first` to `last`, including both.
pub data KeyRange { first: u64, last: u64 } where first <= last

pub fn KeyRange.has(self, key: u64) -> Bool {
  claim result == covers([self], key)

  @first <= key <= @last
}

// The ranges are in order, with at least one key between each and the next.
pub spec fn are_apart(ranges: [KeyRange]) -> Bool {
  every j in 0..ranges.size {
    every i in 0..j { ranges[i].last + 1 < ranges[j].first }
  }
}

pub spec fn covers(ranges: [KeyRange], key: Int) -> Bool {
  any range in ranges { range.first <= key <= range.last }
}

// How many unbroken runs the ranges' keys make.
pub spec fn runs_in_ranges(ranges: [KeyRange]) -> Int {
  range_list(0, 1 << 64).count(key => covers(ranges, key) and not covers(ranges, key + 1))
}

// Each range starts where one of the spans does, and ends where one does.
pub spec fn have_ends_of(ranges: [KeyRange], spans: [KeyRange]) -> Bool {
  every range in ranges {
    (any span in spans { span.first == range.first })
      and any span in spans { span.last == range.last }
  }
}

// Returns at most `limit` ranges that have all the keys of `spans`, and as few others as possible.
internal fn merge(take spans: List<KeyRange>, limit: Int) -> List<KeyRange> {
  require limit >= 1
  claim are_apart(result) and result.size <= limit
  claim have_ends_of(result, old spans)
  claim every key: u64 {
    if covers(old spans, key) { covers(result, key) }
  }

  claim if runs_in_ranges(old spans) <= limit {
    every key: u64 { covers(result, key) == covers(old spans, key) }
  }

  claim never panics

  spans.sort_by(span => span.first)
  ranges = join_touching(spans)
  proof same_keys_same_runs(ranges, old spans)
  proof one_run_each(ranges)
  if ranges.size <= limit { return ranges }
  join_except(ranges, widest_gaps(ranges, limit - 1))
}

fn join_touching(spans: [KeyRange]) -> List<KeyRange> {
  proved require every j in 0..spans.size {
    every i in 0..j { spans[i].first <= spans[j].first }
  }

  claim are_apart(result) and have_ends_of(result, spans) and result.size <= spans.size
  claim every key: u64 { covers(result, key) == covers(spans, key) }

  var ranges = List<KeyRange>()
  for at, span in spans {
    invariant if ranges.last() is some(range) { at > 0 and range.first <= spans[at - 1].first }

    if edit ranges.last() is some(range) and span.first <= i128(range.last) + 1 {
      range.last = max(range.last, span.last)
    } else {
      ranges.push(span)
    }
  }

  ranges
}

// Says for each range whether the gap before it is one of the `count` widest.
fn widest_gaps(ranges: [KeyRange], count: Size) -> List<Bool> {
  require count < ranges.size
  proved require are_apart(ranges)
  claim result.size == ranges.size and result.count_of(true) <= count

  var gaps = List.filled_by(ranges.size - 1, i => (ranges[i + 1].first - ranges[i].last, i + 1))
  gaps.sort_with((a, b) => a.0 > b.0)
  var is_wide = List.filled(ranges.size, false)
  for marked in 0..count {
    invariant is_wide.count_of(true) <= marked

    is_wide[gaps[marked].1] = true
  }

  is_wide
}

// Joins each range to the one before it, unless the gap between them is to be kept.
fn join_except(ranges: [KeyRange], is_kept: [Bool]) -> List<KeyRange> {
  require is_kept.size == ranges.size
  proved require are_apart(ranges)
  claim are_apart(result) and result.size <= is_kept.count_of(true) + 1
  claim have_ends_of(result, ranges)
  claim every key: u64 {
    if covers(ranges, key) { covers(result, key) }
  }

  var joined = List<KeyRange>()
  for at, range in ranges {
    if not is_kept[at] and edit joined.last() is some(previous) {
      previous.last = range.last
    } else {
      joined.push(range)
    }
  }

  joined
}
