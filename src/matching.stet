// Which references belong in a Comparison, in the words of README.md and for proofs alone.
//
// `positions` says, for each reference of the tuning, how many sweeps came before it. So a run is
// the references that have the same position.
import ./run { Run }

// The reference is in the latest run before the sweep.
spec fn is_matched(positions: [Size], reference: Int, sweep: Int) -> Bool {
  positions.get(reference) is some(position)
    and position <= sweep
    and every other in positions { other <= position or sweep < other }
}

spec fn serves(positions: [Size], reference: Int, first_sweep: Int, end_sweep: Int) -> Bool {
  any sweep in first_sweep..end_sweep { is_matched(positions, reference, sweep) }
}

// The first run is cut short at the limit, and a later one has to fit whole.
spec fn is_within_limit(positions: [Size], reference: Int, first: Int) -> Bool {
  run = positions.get(reference)
  reference < first + 65_535
    and (run == positions.get(first) or run != positions.get(first + 65_535))
}

// The `count` references from `first` are just those that the sweeps from `first_sweep` up to
// `end_sweep` are matched with, starting with the earliest, as far as the limit allows.
pub spec fn are_matched(
  first: Int,
  count: Int,
  positions: [Size],
  first_sweep: Int,
  end_sweep: Int,
) -> Bool {
  first + count <= positions.size and every reference in 0..positions.size {
    if serves(positions, reference, first_sweep, end_sweep) {
      count > 0
        and first <= reference
        and (reference < first + count) == is_within_limit(positions, reference, first)
    } else {
      not (first <= reference < first + count)
    }
  }
}

// The rest of this module shows that keeping just the latest run is enough.

pub spec fn is_latest_run(run: Run?, positions: [Size], next_sweep: Int) -> Bool {
  latest = run else return positions.size == 0
  latest.next_reference == positions.size
    and latest.counted > 0
    and latest.sweeps_before <= next_sweep
    and is_in_order(positions)
    and every i, position in positions {
      if i < latest.first {
        position < latest.sweeps_before
      } else {
        position == latest.sweeps_before
      }
    }
}

spec fn is_in_order(positions: [Size]) -> Bool {
  every j, later in positions {
    every i in 0..j { positions[i] <= later }
  }
}

// This says what `are_matched` does, by looking at just the two ends of the references.
pub spec fn have_right_ends(
  first: Size,
  count: Size,
  positions: [Size],
  first_sweep: Int,
  end_sweep: Int,
) -> Bool {
  if count == 0 {
    return first == 0
      and (first_sweep == end_sweep or every position in positions { position >= end_sweep })
  }

  end = first + count
  if end > positions.size or count > 65_535 or first_sweep >= end_sweep { return false }
  starts_right = (first == 0 or positions[first - 1] < positions[first] <= first_sweep)
    and every other in positions { other <= positions[first] or first_sweep < other }
  has_all = end == positions.size or positions[end] >= end_sweep
  is_full = end < positions.size
    and positions.get(first + 65_535) == positions[end]
    and (positions[end - 1] < positions[end]
      or (count == 65_535 and positions[first] == positions[end]))
  starts_right and positions[end - 1] < end_sweep and (has_all or is_full)
}

pub proof fn right_ends_are_enough(
  first: Size,
  count: Size,
  positions: [Size],
  first_sweep: Int,
  end_sweep: Int,
) {
  require is_in_order(positions)
    and have_right_ends(first, count, positions, first_sweep, end_sweep)
  claim are_matched(first, count, positions, first_sweep, end_sweep)

  prove every reference in first..positions.size {
    if count > 0 and positions[reference] < end_sweep {
      serves(positions, reference, first_sweep, end_sweep)
    }
  } by {
    prove if count > 0 {
      is_matched(positions, reference, max(positions[reference], first_sweep))
    }
  }
}
