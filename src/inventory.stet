// Indexes the devices of every site, and works out what's wrong with them.
import ./devices { Device }
import ./entries { RackId }
import ./exports { Export }
import ./overlaps

pub type Inventory {
  files: Set<Text> = Set(),
  by_tag: Map<Text, List<Frozen<Device>>> = Map(),
  by_rack: Map<RackId, List<Frozen<Device>>> = Map(),
  added: ProofOnly<List<Frozen<Device>>> = proof_only([]),
}
  // No two devices are from the same line of the same file.
  claim @added.all_distinct(device => place_of(device))
  claim every device in @added { @files.has(device.file) }
  // Each device is filed under its own tag and its own rack, and nowhere else.
  claim every key: Text { (@by_tag.get(key) else []) == with_tag(@added, key) }
  claim every id: RackId {
    (@by_rack.get(id) else []) == @added.filter(device => device.entry.rack_id() == id)
  }

spec fn place_of(device: Device) -> (Text, Int) { (device.file, device.entry.line) }

spec fn with_tag(all: [Frozen<Device>], key: Text) -> [Frozen<Device>] {
  all.filter(device => device.entry.tag is some(tag) and tag.key == key)
}

pub fn Inventory.new() -> Inventory {
  claim result.added == []

  Inventory {}
}

pub fn Inventory.add(edit self, export: Export) {
  require not @files.has(export.file)
  claim @added == old @added + export.devices

  @files.add(export.file)
  for at, device in export.devices {
    invariant @added == old @added + export.devices[..at] and @files.has(export.file)

    @add_device(device)
  }
}

fn Inventory.add_device(edit self, device: Frozen<Device>) {
  proved require @files.has(device.file)
  proved require every other in @added { place_of(other) != place_of(device) }
  claim @added == old @added + [device]

  @added = proof_only(@added + [device])
  if device.entry.tag is some(tag) { @by_tag.get_or_insert(tag.key, []).push(device) }
  @by_rack.get_or_insert(device.entry.rack_id(), []).push(device)
}

pub fn Inventory.device_count(self) -> Int { @by_rack.map((_, rack) => rack.size).sum() }

// Each of these lists is sorted, so the order in which devices were added doesn't show.
pub data Findings {
  duplicates: List<Duplicate>,
  overlaps: List<Overlap>,
  mismatches: List<Frozen<Device>>,
}

pub data Duplicate { tag_key: Text, devices: List<Frozen<Device>> }
pub data Overlap { lower: Frozen<Device>, upper: Frozen<Device> }

pub fn Findings.is_empty(self) -> Bool {
  @duplicates.is_empty() and @overlaps.is_empty() and @mismatches.is_empty()
}

pub fn Inventory.findings(self) -> Findings {
  Findings { duplicates: @duplicates(), overlaps: @overlaps(), mismatches: @mismatches() }
}

fn Inventory.duplicates(self) -> List<Duplicate> {
  // A tag is reported once if it's on several devices, and otherwise not at all.
  claim every key: Text {
    result.count(duplicate => duplicate.tag_key == key)
      == if with_tag(@added, key).size > 1 { 1 } else { 0 }
  }

  // Its finding has all of those devices, and no others.
  claim every duplicate in result {
    is_permutation(duplicate.devices, with_tag(@added, duplicate.tag_key))
  }

  var found = List<Duplicate>()
  for tag_key, tagged in @by_tag {
    if tagged.size > 1 {
      found.push(Duplicate {
        tag_key,
        devices: tagged.sorted_by(device => device.order_in_report()),
      })
    }
  }

  found.sorted_by(duplicate => duplicate.tag_key[..])
}

fn Inventory.overlaps(self) -> List<Overlap> {
  // Two devices are reported if they conflict in one rack of one site, and not otherwise.
  claim every a in @added {
    every b in @added {
      if must_report(a, b) { has_pair(result, a, b) }
    }
  }

  claim every overlap in result { is_real(overlap) }

  var found = List<Overlap>()
  for _, rack in @by_rack {
    invariant every a in @added {
      every b in @added {
        if must_report(a, b) and not _rest.has(a.entry.rack_id()) { has_pair(found, a, b) }
      }
    }

    invariant every overlap in found { is_real(overlap) }

    found.append(overlaps_in(rack))
  }

  found.sorted_by(overlap => (overlap.lower.order_in_report(), overlap.upper.order_in_report()))
}

spec fn must_report(a: Frozen<Device>, b: Frozen<Device>) -> Bool {
  a != b and a.entry.rack_id() == b.entry.rack_id() and a.conflicts_with(b)
}

spec fn is_real(overlap: Overlap) -> Bool {
  overlap.lower.entry.rack_id() == overlap.upper.entry.rack_id()
    and overlap.lower.conflicts_with(overlap.upper)
}

spec fn has_pair(found: [Overlap], a: Frozen<Device>, b: Frozen<Device>) -> Bool {
  any overlap in found {
    (overlap.lower == a and overlap.upper == b) or (overlap.lower == b and overlap.upper == a)
  }
}

fn overlaps_in(rack: [Frozen<Device>]) -> List<Overlap> {
  proved require every a in rack {
    every b in rack { a.entry.rack_id() == b.entry.rack_id() }
  }

  claim every a in rack {
    every b in rack {
      if must_report(a, b) { has_pair(result, a, b) }
    }
  }

  claim every overlap in result { is_real(overlap) }

  rising = rack.sorted_by(device => device.order_in_rack())
  pairs = overlaps.find(rising)
  found = pairs.map(((lower, upper)) => Overlap { lower: rising[lower], upper: rising[upper] })
  prove every pair in pairs { has_pair(found, rising[pair.0], rising[pair.1]) }
  prove every i in 0..rising.size {
    every j in i + 1..rising.size {
      if rising[i].conflicts_with(rising[j]) { has_pair(found, rising[i], rising[j]) }
    }
  }

  found
}

fn Inventory.mismatches(self) -> List<Frozen<Device>> {
  claim every device in @added {
    if device.rear is some(rear) and rear.span != device.entry.span { result.has(device) }
  }

  claim every device in result { device.rear is some(rear) and rear.span != device.entry.span }

  var found = List<Frozen<Device>>()
  for _, rack in @by_rack {
    invariant every device in @added {
      if device.has_mismatched_faces() and not _rest.has(device.entry.rack_id()) {
        found.has(device)
      }
    }

    found.append(rack.filter(device => device.has_mismatched_faces()))
  }

  found.sorted_by(device => device.order_in_report())
}
