// Finds the devices of one rack that conflict.
import ./devices { Device }

// Returns the indexes of each conflicting pair. `rack` is in order from the bottom up.
pub fn find(rack: [Frozen<Device>]) -> List<(Size, Size)> {
  proved require every i in 0..rack.size {
    every j in i..rack.size { rack[i].lowest_unit() <= rack[j].lowest_unit() }
  }

  claim are_the_conflicts(result, rack)

  var pairs = List<(Size, Size)>()
  for lower in 0..rack.size {
    top = rack[lower].highest_unit() else continue
    for upper in lower + 1..rack.size {
      // The devices further down have all of their conflicts already.
      invariant every i in 0..lower { has_conflicts_of(pairs, rack, i, rack.size) }

      // With the `break` below, this is why stopping early misses nothing.
      invariant has_conflicts_of(pairs, rack, lower, upper)
      invariant has_no_repeats(pairs)
        and every pair in pairs { pair.0 < lower or (pair.0 == lower and pair.1 < upper) }

      // The rest start higher still.
      if rack[upper].lowest_unit() > top { break }
      if rack[lower].conflicts_with(rack[upper]) { pairs.push((lower, upper)) }
    }
  }

  pairs
}

// Every conflict is found, nothing else is, and none is found twice.
pub spec fn are_the_conflicts(pairs: [(Size, Size)], rack: [Frozen<Device>]) -> Bool {
  (every i in 0..rack.size { has_conflicts_of(pairs, rack, i, rack.size) })
    and (every pair in pairs {
      pair.0 < pair.1 < rack.size and rack[pair.0].conflicts_with(rack[pair.1])
    })
    and has_no_repeats(pairs)
}

// Whether `pairs` has each conflict between `lower` and a later device that comes before `end`.
spec fn has_conflicts_of(
  pairs: [(Size, Size)],
  rack: [Frozen<Device>],
  lower: Int,
  end: Int,
) -> Bool {
  every upper in lower + 1..end {
    if 0 <= lower and upper < rack.size and rack[lower].conflicts_with(rack[upper]) {
      pairs.has((lower, upper))
    }
  }
}

spec fn has_no_repeats(pairs: [(Size, Size)]) -> Bool {
  every i in 0..pairs.size {
    every j in 0..i { pairs[i] != pairs[j] }
  }
}
