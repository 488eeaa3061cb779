// Proves that the findings don't depend on the order in which files arrive.
part of inventory

// Two inventories that were given the same files, in any two orders, report the same.
pub proof fn finishing_order_is_ignored(
  a: Inventory,
  b: Inventory,
  order_a: [Export],
  order_b: [Export],
  scope: Scope,
) {
  require is_permutation(order_a, order_b)
  require a.added == order_a.flat_map(export => export.devices)
  require b.added == order_b.flat_map(export => export.devices)
  claim if a.findings(scope) returns x and b.findings(scope) returns y { x == y }
  claim if a.device_count(scope) returns m and b.device_count(scope) returns n { m == n }

  prove every device: Frozen<Device> { a.added.count_of(device) == b.added.count_of(device) } by {
    count_by_file(order_a, device)
    count_by_file(order_b, device)
  }

  prove is_permutation(a.added, b.added)

  if a.findings(scope) returns x and b.findings(scope) returns y {
    same_duplicates(x.duplicates, y.duplicates, a.added, b.added, scope)
    same_overlaps(x.overlaps, y.overlaps, a.added, b.added, scope)
    prove is_permutation(x.mismatches, y.mismatches)
    same_devices(x.mismatches, y.mismatches, b.added)
  }
}

proof fn count_by_file(files: [Export], device: Frozen<Device>) {
  claim files.flat_map(export => export.devices).count_of(device)
    == files.sum(export => export.devices.count_of(device))
}

// A device's file and line are part of its order, so the order of arrival has no tie to break.
proof fn no_ties(all: [Frozen<Device>]) {
  require all.all_distinct(device => place_of(device))
  claim every a in all {
    every b in all { a == b or a.order_in_report() != b.order_in_report() }
  }
}

proof fn same_devices(x: [Frozen<Device>], y: [Frozen<Device>], all: [Frozen<Device>]) {
  require all.all_distinct(device => place_of(device)), every device in y { all.has(device) }
  require is_permutation(x, y), devices_in_order(x), devices_in_order(y)
  claim x == y

  no_ties(all)
  permutation_sorted(x, y, (a, b) => is_before(a, b))  // With no ties, there's one sorted order.
}

proof fn same_duplicates(
  x: [Duplicate],
  y: [Duplicate],
  all_x: [Frozen<Device>],
  all_y: [Frozen<Device>],
  scope: Scope,
) {
  require is_permutation(all_x, all_y), all_y.all_distinct(device => place_of(device))
  require are_the_duplicates(x, all_x, scope), duplicates_in_order(x)
  require are_the_duplicates(y, all_y, scope), duplicates_in_order(y)
  claim x == y

  prove every key: Text { is_permutation(with_tag(all_x, key), with_tag(all_y, key)) }
  prove every p in x {
    every q in y {
      if p.tag_key == q.tag_key { p == q }
    }
  } by {
    same_devices(p.devices, q.devices, all_y)
  }

  same_members_sorted(x, y, (a, b) => a.tag_key < b.tag_key)
}

proof fn same_overlaps(
  x: [Overlap],
  y: [Overlap],
  all_x: [Frozen<Device>],
  all_y: [Frozen<Device>],
  scope: Scope,
) {
  require is_permutation(all_x, all_y), all_y.all_distinct(device => place_of(device))
  require are_the_overlaps(x, all_x, scope), overlaps_in_order(x)
  require are_the_overlaps(y, all_y, scope), overlaps_in_order(y)
  claim x == y

  prove are_the_overlaps(x, all_y, scope)
  prove every overlap in x { y.has(overlap) } by { has_overlap(x, y, all_y, overlap, scope) }

  overlaps_rise(x, all_y, scope)

  prove every overlap in y { x.has(overlap) } by {
    has_overlap(y, x, all_y, overlap, scope)  // The same goes for y.
  }

  overlaps_rise(y, all_y, scope)  // So both are in strict order, with the same members.
  same_members_sorted(x, y, (a, b) => is_overlap_before(a, b))
}

proof fn has_overlap(
  x: [Overlap],
  y: [Overlap],
  all: [Frozen<Device>],
  overlap: Overlap,
  scope: Scope,
) {
  require are_the_overlaps(x, all, scope), overlaps_in_order(x), x.has(overlap)
  require are_the_overlaps(y, all, scope), overlaps_in_order(y)
  claim y.has(overlap)

  prove y.count(other => is_between(other, overlap.lower, overlap.upper)) > 0
}

proof fn overlaps_rise(found: [Overlap], all: [Frozen<Device>], scope: Scope) {
  require all.all_distinct(device => place_of(device))
  require are_the_overlaps(found, all, scope), overlaps_in_order(found)
  claim found.strictly_sorted((a, b) => is_overlap_before(a, b))

  no_ties(all)
  prove every overlap in found { all.has(overlap.lower) and all.has(overlap.upper) }
}
