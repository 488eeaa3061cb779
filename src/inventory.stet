// Indexes the devices of every site, and works out what's wrong with them.
import ./devices { Device }
import ./entries { RackId }
import ./overlaps

pub type Inventory {
  by_tag: Map<Text, List<Frozen<Device>>> = Map(),
  by_rack: Map<RackId, List<Frozen<Device>>> = Map(),
}

pub fn Inventory.new() -> Inventory { Inventory {} }

pub fn Inventory.add(edit self, device: Frozen<Device>) {
  if device.entry.tag is some(tag) { @by_tag.get_or_insert(tag.key, []).push(device) }
  @by_rack.get_or_insert(device.entry.rack_id(), []).push(device)
}

pub fn Inventory.device_count(self) -> Int { @by_rack.map((_, rack) => rack.size).sum() }

// Each of these lists is sorted, so the order in which devices were added doesn't show.
pub data Findings {
  duplicates: List<Duplicate>,
  overlaps: List<Overlap>,
  mismatches: List<Frozen<Device>>,
}

pub data Duplicate { tag_key: Text, devices: List<Frozen<Device>> }
pub data Overlap { lower: Frozen<Device>, upper: Frozen<Device> }

pub fn Findings.is_empty(self) -> Bool {
  @duplicates.is_empty() and @overlaps.is_empty() and @mismatches.is_empty()
}

pub fn Inventory.findings(self) -> Findings {
  Findings { duplicates: @duplicates(), overlaps: @overlaps(), mismatches: @mismatches() }
}

fn Inventory.duplicates(self) -> List<Duplicate> {
  var found = List<Duplicate>()
  for tag_key, tagged in @by_tag {
    if tagged.size > 1 {
      found.push(Duplicate {
        tag_key,
        devices: tagged.sorted_by(device => device.order_in_report()),
      })
    }
  }

  found.sorted_by(duplicate => duplicate.tag_key[..])
}

fn Inventory.overlaps(self) -> List<Overlap> {
  var found = List<Overlap>()
  for _, rack in @by_rack { found.append(overlaps_in(rack)) }
  found.sorted_by(overlap => (overlap.lower.order_in_report(), overlap.upper.order_in_report()))
}

fn overlaps_in(rack: [Frozen<Device>]) -> List<Overlap> {
  rising = rack.sorted_by(device => device.order_in_rack())
  overlaps.find(rising)
    .map(((lower, upper)) => Overlap { lower: rising[lower], upper: rising[upper] })
}

fn Inventory.mismatches(self) -> List<Frozen<Device>> {
  var found = List<Frozen<Device>>()
  for _, rack in @by_rack {
    found.append(rack.filter(device => device.has_mismatched_faces()))
  }

  found.sorted_by(device => device.order_in_report())
}
