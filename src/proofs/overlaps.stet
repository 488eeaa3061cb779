// Proves that the pairs which `overlaps.find` gives for a sorted rack are that rack's overlaps.
part of inventory

proof fn pairs_are_the_overlaps(
  rack: [Frozen<Device>],
  rising: [Frozen<Device>],
  pairs: [(Size, Size)],
  found: [Overlap],
) {
  require is_permutation(rising, rack), rack.all_distinct(device => place_of(device))
  require every a in rack {
    every b in rack { a.entry.rack_id() == b.entry.rack_id() }
  }

  require overlaps.are_the_conflicts(pairs, rising)
  require found.size == pairs.size
  require every i, pair in pairs {
    found[i].lower == rising[pair.0] and found[i].upper == rising[pair.1]
  }

  claim are_the_overlaps(found, rack, :all_sites)

  // Each one that's found is a true overlap.
  prove rising.all_distinct(device => place_of(device))
  prove every overlap in found {
    rack.has(overlap.lower)
      and rack.has(overlap.upper)
      and must_report(overlap.lower, overlap.upper)
  }

  // Each true overlap is found.
  prove every pair in pairs {
    found.any(overlap => is_between(overlap, rising[pair.0], rising[pair.1]))
  }

  prove every i in 0..rising.size {
    every j in i + 1..rising.size {
      if rising[i].conflicts_with(rising[j]) {
        found.any(overlap => is_between(overlap, rising[i], rising[j]))
      }
    }
  }

  prove every a in rack {
    every b in rack {
      if must_report(a, b) { found.any(overlap => is_between(overlap, a, b)) }
    }
  }

  // None is found twice, either way round.
  prove every i in 0..found.size {
    every j in 0..i { not is_between(found[i], found[j].lower, found[j].upper) }
  }
}
