// Finds the unused space between ranges.

import ./ids { Range }

pub spec fn is_in_order(ranges: [Range]) -> Bool {
  every j in 0..ranges.size {
    every i in 0..j { ranges[i].first <= ranges[j].first }
  }
}

// The ranges are lowest first, and no two overlap or touch.
pub spec fn are_apart(ranges: [Range]) -> Bool {
  every j in 0..ranges.size {
    every i in 0..j { ranges[i].last + 1 < ranges[j].first }
  }
}

spec fn is_clear(range: Range, bounds: Range, taken: [Range]) -> Bool {
  bounds.contains(range) and every other in taken { not other.overlaps(range) }
}

// Returns the gaps that `taken` leaves inside `bounds`, lowest first, each as long as it can be.
// The taken ranges may overlap each other, and may reach outside the bounds.
pub fn find(bounds: Range, taken: [Range]) -> List<Range> {
  proved require is_in_order(taken)

  claim are_apart(result)
  claim every gap in result { is_clear(gap, bounds, taken) }
  claim every range: Range {
    if is_clear(range, bounds, taken) {
      any gap in result { gap.contains(range) }
    }
  }

  var gaps = List<Range>()
  var next: Int = bounds.first  // This is the lowest ID that may still begin a gap.
  for at, range in taken {
    invariant next >= bounds.first and every passed in taken[..at] { passed.last < next }

    // The gaps so far are clear of every taken range, even the ones still to come.
    invariant every gap in gaps { is_clear(gap, bounds, taken) }

    // No clear range below `next` has been missed, or split between two gaps.
    invariant every clear: Range {
      if is_clear(clear, bounds, taken) and clear.first < next {
        any gap in gaps { gap.contains(clear) }
      }
    }

    last = min(range.first - 1, bounds.last)
    if next <= last { gaps.push(Range { first: next, last }) }
    next = max(next, range.last + 1)
  }

  if next <= bounds.last { gaps.push(Range { first: next, last: bounds.last }) }
  gaps
}
