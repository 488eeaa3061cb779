// Indexes the devices of every site, and works out what's wrong with them.
import ./devices { Device }
import ./entries { RackId, Scope }
import ./exports { Export }
import ./names { Name }
import ./overlaps

part specs/inventory, proofs/overlaps, proofs/order

pub type Inventory {
  files: Set<Text> = Set(),
  by_tag: Map<Text, List<Frozen<Device>>> = Map(),
  by_rack: Map<RackId, List<Frozen<Device>>> = Map(),
  added: ProofOnly<List<Frozen<Device>>> = proof_only([]),
}
  // No two devices are from the same line of the same file.
  claim @added.all_distinct(device => place_of(device))
  claim every device in @added { @files.has(device.file) }
  // Each device is filed under its own tag and its own rack, and nowhere else.
  claim every key: Text { (@by_tag.get(key) else []) == with_tag(@added, key) }
  claim every id: RackId {
    (@by_rack.get(id) else []) == @added.filter(device => device.entry.rack_id() == id)
  }
  claim @by_rack.values().sum(rack => rack.size) == @added.size

pub fn Inventory.new() -> Inventory {
  claim result.added == []

  Inventory {}
}

pub fn Inventory.add(edit self, export: Export) {
  require not @files.has(export.file)
  claim @added == old @added + export.devices

  @files.add(export.file)
  for at, device in export.devices {
    invariant @added == old @added + export.devices[..at] and @files.has(export.file)

    @add_device(device)
  }
}

fn Inventory.add_device(edit self, device: Frozen<Device>) {
  proved require @files.has(device.file)
  proved require every other in @added { place_of(other) != place_of(device) }
  claim @added == old @added + [device]

  @added = proof_only(@added + [device])
  if device.entry.tag is some(tag) { @by_tag.get_or_insert(tag.key, []).push(device) }
  @by_rack.get_or_insert(device.entry.rack_id(), []).push(device)
}

pub fn Inventory.file_count(self) -> Int { @files.size }

pub fn Inventory.device_count(self, scope: Scope) -> Int {
  claim result == @added.count(device => is_within(device, scope))

  var count = 0
  for id, rack in @by_rack {
    invariant count
      == @added.count(device => is_within(device, scope) and not _rest.has(device.entry.rack_id()))

    if scope.includes(id.site) { count += rack.size }
  }

  count
}

// Each of these lists is sorted, so the order in which devices were added doesn't show.
pub type Findings {
  pub readonly duplicates: List<Duplicate>,
  pub readonly overlaps: List<Overlap>,
  pub readonly mismatches: List<Frozen<Device>>,
}

pub data Duplicate { tag_key: Text, devices: List<Frozen<Device>> }
pub data Overlap { lower: Frozen<Device>, upper: Frozen<Device> }

pub fn Findings.is_empty(self) -> Bool {
  @duplicates.is_empty() and @overlaps.is_empty() and @mismatches.is_empty()
}

pub fn Inventory.findings(self, scope: Scope) -> Findings {
  claim are_the_duplicates(result.duplicates, @added, scope)
  claim are_the_overlaps(result.overlaps, @added, scope)
  claim are_the_mismatches(result.mismatches, @added, scope)
  claim are_in_order(result)

  // Zero-unit gear is never blamed for an overlap or a mismatch.
  claim every overlap in result.overlaps { is_mounted(overlap.lower) and is_mounted(overlap.upper) }
  claim every device in result.mismatches { is_mounted(device) }

  // A site's crew is never sent to an overlap or a mismatch at another site.
  claim if scope is :site(name) {
    (every overlap in result.overlaps { is_at(overlap.lower, name) and is_at(overlap.upper, name) })
      and every device in result.mismatches { is_at(device, name) }
  }

  Findings {
    duplicates: @duplicates(scope),
    overlaps: @overlaps(scope),
    mismatches: @mismatches(scope),
  }
}

fn Inventory.duplicates(self, scope: Scope) -> List<Duplicate> {
  claim are_the_duplicates(result, @added, scope)
  claim duplicates_in_order(result)

  var found = List<Duplicate>()
  for tag_key, tagged in @by_tag {
    invariant every duplicate in found { devices_in_order(duplicate.devices) }

    if tagged.size > 1 and tagged.any(device => scope.includes(device.entry.site.key)) {
      found.push(Duplicate {
        tag_key,
        devices: tagged.sorted_by(device => device.order_in_report()),
      })
    }
  }

  found.sorted_by(duplicate => duplicate.tag_key[..])
}

fn Inventory.overlaps(self, scope: Scope) -> List<Overlap> {
  claim are_the_overlaps(result, @added, scope)
  claim overlaps_in_order(result)

  var found = List<Overlap>()
  for id, rack in @by_rack {
    invariant every a: Frozen<Device> {
      every b: Frozen<Device> {
        found.count(overlap => is_between(overlap, a, b)) == Int(
          @added.has(a)
            and @added.has(b)
            and must_report(a, b)
            and is_within(a, scope)
            and not _rest.has(a.entry.rack_id())
        )
      }
    }

    invariant every overlap in found { is_before(overlap.lower, overlap.upper) }

    if scope.includes(id.site) { found.append(overlaps_in(rack)) }
  }

  found.sorted_by(overlap => (overlap.lower.order_in_report(), overlap.upper.order_in_report()))
}

fn overlaps_in(rack: [Frozen<Device>]) -> List<Overlap> {
  proved require rack.all_distinct(device => place_of(device))
  proved require every a in rack {
    every b in rack { a.entry.rack_id() == b.entry.rack_id() }
  }

  claim are_the_overlaps(result, rack, :all_sites)
  claim every overlap in result { is_before(overlap.lower, overlap.upper) }

  rising = rack.sorted_by(device => device.order_in_rack())
  pairs = overlaps.find(rising)
  found = pairs.map(((lower, upper)) => Overlap { lower: rising[lower], upper: rising[upper] })
  proof pairs_are_the_overlaps(rack, rising, pairs, found)
  found
}

fn Inventory.mismatches(self, scope: Scope) -> List<Frozen<Device>> {
  claim are_the_mismatches(result, @added, scope)
  claim devices_in_order(result)

  prove every device in @added { @added.count_of(device) == 1 }
  var found = List<Frozen<Device>>()
  for id, rack in @by_rack {
    invariant every device: Frozen<Device> {
      found.count_of(device)
        == if faces_differ(device)
            and is_within(device, scope)
            and not _rest.has(device.entry.rack_id()) {
              @added.count_of(device)
            } else {
              0
            }
    }

    if scope.includes(id.site) {
      found.append(rack.filter(device => device.has_mismatched_faces()))
    }
  }

  found.sorted_by(device => device.order_in_report())
}
