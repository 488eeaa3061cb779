// What the claims in inventory.stet promise. None of this is run by the program.
part of inventory

spec fn place_of(device: Device) -> (Text, Int) { (device.file, device.entry.line) }

spec fn with_tag(all: [Frozen<Device>], key: Text) -> [Frozen<Device>] {
  all.filter(device => device.entry.tag is some(tag) and tag.key == key)
}

spec fn is_within(device: Device, scope: Scope) -> Bool {
  match scope {
    :all_sites => true
    :site(name) => device.entry.site.key == name.key
  }
}

spec fn is_mounted(device: Device) -> Bool {
  device.entry.mount is not none and if device.rear is some(rear) { rear.mount is not none }
}

spec fn is_at(device: Device, site: Name) -> Bool {
  device.entry.site.key == site.key and if device.rear is some(rear) { rear.site.key == site.key }
}

// A tag is listed once if it's on several devices and one of them is in scope, and otherwise not at
// all. Its finding has each of those devices once, at whatever site, and no others.
spec fn are_the_duplicates(found: [Duplicate], all: [Frozen<Device>], scope: Scope) -> Bool {
  (every key: Text {
    found.count(duplicate => duplicate.tag_key == key)
      == if is_duplicate(with_tag(all, key), scope) { 1 } else { 0 }
  })
    and every duplicate in found {
      is_permutation(duplicate.devices, with_tag(all, duplicate.tag_key))
    }
}

spec fn is_duplicate(tagged: [Frozen<Device>], scope: Scope) -> Bool {
  tagged.size > 1 and any device in tagged { is_within(device, scope) }
}

// Each two devices in scope that conflict are listed once, and nothing else is.
spec fn are_the_overlaps(found: [Overlap], all: [Frozen<Device>], scope: Scope) -> Bool {
  every a: Frozen<Device> {
    every b: Frozen<Device> {
      found.count(overlap => is_between(overlap, a, b))
        == if all.has(a) and all.has(b) and must_report(a, b) and is_within(a, scope) {
          1
        } else {
          0
        }
    }
  }
}

spec fn is_between(overlap: Overlap, a: Frozen<Device>, b: Frozen<Device>) -> Bool {
  (overlap.lower == a and overlap.upper == b) or (overlap.lower == b and overlap.upper == a)
}

spec fn must_report(a: Frozen<Device>, b: Frozen<Device>) -> Bool {
  a != b and a.entry.rack_id() == b.entry.rack_id() and a.conflicts_with(b)
}

// Each device in scope whose faces differ is listed once, and nothing else is.
spec fn are_the_mismatches(found: [Frozen<Device>], all: [Frozen<Device>], scope: Scope) -> Bool {
  every device: Frozen<Device> {
    found.count_of(device)
      == if all.has(device) and faces_differ(device) and is_within(device, scope) { 1 } else { 0 }
  }
}

spec fn faces_differ(device: Device) -> Bool {
  device.rear is some(rear) and rear.span() != device.entry.span()
}

spec fn are_in_order(found: Findings) -> Bool {
  duplicates_in_order(found.duplicates)
    and overlaps_in_order(found.overlaps)
    and devices_in_order(found.mismatches)
}

spec fn duplicates_in_order(found: [Duplicate]) -> Bool {
  found.sorted((a, b) => a.tag_key < b.tag_key)
    and every duplicate in found { devices_in_order(duplicate.devices) }
}

spec fn overlaps_in_order(found: [Overlap]) -> Bool {
  found.sorted((a, b) => is_overlap_before(a, b))
    and every overlap in found { is_before(overlap.lower, overlap.upper) }
}

spec fn devices_in_order(found: [Frozen<Device>]) -> Bool {
  found.sorted((a, b) => is_before(a, b))
}

spec fn is_before(a: Device, b: Device) -> Bool { a.order_in_report() < b.order_in_report() }

spec fn is_overlap_before(a: Overlap, b: Overlap) -> Bool {
  (a.lower.order_in_report(), a.upper.order_in_report())
    < (b.lower.order_in_report(), b.upper.order_in_report())
}
