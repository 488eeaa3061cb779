// A device has one entry, or two if it's full depth and its export lists both of its faces.
import ./entries { Entry, Face, RackId, Unit }

part specs/devices, proofs/devices

// If the device has two entries, `entry` is its front.
pub type Device {
  pub readonly file: Text,
  pub readonly entry: Entry,
  pub readonly rear: Entry? = none,
}
  // Joining two entries exempts them from the other checks, so nothing else may be joined.
  claim if @rear is some(rear) { belong_together(@entry, rear) }

// Turns one file's entries into devices, in no particular order.
pub fn assemble(file: Str, listed: [Entry]) -> List<Device> {
  // Each entry ends up in exactly one device, and no device has any other.
  claim every entry: Entry { holders(result, entry) == listed.count_of(entry) }
  claim every device in result { device.file == file }

  // A front and a rear that belong together are never both left single.
  claim honors_partners(result, :anywhere)

  // If they agree, at least one of them is in a device whose faces agree. So no mismatch comes from
  // crossing the faces of sound devices.
  claim honors_partners(result, :same_units)

  // If they're at one position, at least one of them is joined to a face at that position.
  claim honors_partners(result, :same_position)

  // The faces that are most alike are joined first, so that two devices which share a tag and a
  // rack aren't crossed with each other.
  var devices = List<Device>()
  unequal = join_faces(file, listed, :same_units, edit devices)
  apart = join_faces(file, unequal, :same_position, edit devices)
  single = join_faces(file, apart, :anywhere, edit devices)

  spec joined = devices
  for at, entry in single {
    invariant every e: Entry {
      holders(devices, e) == holders(joined, e) + single[..at].count_of(e)
    }

    invariant every device in devices {
      joined.has(device)
        or (device.file == file and device.rear is none and single.has(device.entry))
    }

    devices.push(Device { file, entry })
  }

  devices
}

// How alike a front and a rear have to be for one step to join them.
type Likeness = same_units | same_position | anywhere

// Adds a device for each front and rear that it can join. Returns the entries that are left, in the
// order of their lines.
fn join_faces(
  file: Str,
  listed: [Entry],
  likeness: Likeness,
  edit devices: List<Device>,
) -> List<Entry> {
  claim every entry: Entry {
    holders(devices, entry) + result.count_of(entry)
      == holders(old devices, entry) + listed.count_of(entry)
  }

  claim every entry in result { listed.has(entry) }
  claim has_no_pair(result, likeness)
  claim every device in devices {
    (old devices).has(device) or is_joined_from(device, file, listed, likeness)
  }

  var left = List<Entry>()
  groups = listed.group_by(entry => join_key(entry, likeness))
  for key, group in groups {
    invariant every entry: Entry {
      holders(devices, entry) + left.count_of(entry)
        == holders(old devices, entry)
          + if _rest.has(join_key(entry, likeness)) { 0 } else { listed.count_of(entry) }
    }

    invariant every entry in left {
      listed.has(entry) and not _rest.has(join_key(entry, likeness))
    }

    invariant has_no_pair(left, likeness)
    invariant every device in devices {
      (old devices).has(device) or is_joined_from(device, file, listed, likeness)
    }

    if key is none {
      left.extend(group)
    } else {
      left.append(pair_faces(file, group, edit devices))
    }
  }

  left.sort_by(entry => entry.line)
  left
}

// What two faces have to share for one step to join them. A unit that needn't match is none.
data JoinKey { rack: RackId, tag_key: Text?, bottom: Unit?, top: Unit? }

// An entry that isn't full depth is never joined, and has no key.
fn join_key(entry: Entry, likeness: Likeness) -> JoinKey? {
  if entry.mount?.depth != :full { return none }

  // Without a tag, nothing says that entries on different units are one device.
  needed = if entry.tag is none { Likeness.same_units } else { likeness }
  JoinKey {
    rack: entry.rack_id(),
    tag_key: entry.tag?.key,
    bottom: if needed == :anywhere { none } else { entry.span()?.bottom },
    top: if needed == :same_units { entry.span()?.top } else { none },
  }
}

// Joins a group's first front with its first rear, the second with the second, and so on. Returns
// the entries that are left.
fn pair_faces(file: Str, group: [Entry], edit devices: List<Device>) -> List<Entry> {
  proved require every entry in group { entry.mount?.depth == :full }
  proved require every a in group {
    every b in group { join_key(a, :anywhere) == join_key(b, :anywhere) }
  }

  claim every entry: Entry {
    holders(devices, entry) + result.count_of(entry)
      == holders(old devices, entry) + group.count_of(entry)
  }

  claim every entry in result { group.has(entry) }
  claim has_no_pair(result, :anywhere)
  claim every device in devices {
    (old devices).has(device) or is_joined_from(device, file, group, :anywhere)
  }

  // This is common, and saves copying the entry at each step.
  if group.size == 1 { return group }

  fronts = group.filter(entry => entry.is_full_depth(:front))
  rears = group.filter(entry => entry.is_full_depth(:rear))
  pairs = min(fronts.size, rears.size)
  for i in 0..pairs {
    invariant every entry: Entry {
      holders(devices, entry)
        == holders(old devices, entry) + fronts[..i].count_of(entry) + rears[..i].count_of(entry)
    }

    devices.push(Device { file, entry: fronts[i], rear: rears[i] })
  }

  fronts[pairs..] + rears[pairs..]
}

pub fn Device.has_mismatched_faces(self) -> Bool {
  @rear is some(rear) and rear.span() != @entry.span()
}

// Whether two devices would need the same space if they were in one rack.
pub fn Device.conflicts_with(self, other: Device) -> Bool {
  claim result == any unit: Int {
    any face: Face { @occupies(unit, face) and other.occupies(unit, face) }
  }

  other.collides_with(@entry) or (@rear is some(rear) and other.collides_with(rear))
}

fn Device.collides_with(self, entry: Entry) -> Bool {
  @entry.collides_with(entry) or (@rear is some(rear) and rear.collides_with(entry))
}

// This is 0 for zero-unit gear, which sorts below U1.
pub fn Device.lowest_unit(self) -> Int {
  span = @entry.span() else return 0
  if @rear?.mount is some(rear) { min(span.bottom, rear.span.bottom) } else { span.bottom }
}

// This is none for zero-unit gear.
pub fn Device.highest_unit(self) -> Unit? {
  span = try @entry.span()
  if @rear?.mount is some(rear) { max(span.top, rear.span.top) } else { span.top }
}

// Orders a rack's devices from the bottom up. No two have the same file and line, so there are no
// ties for the order of arrival to decide.
pub fn Device.order_in_rack(self) -> (Int, Str, Int) { (@lowest_unit(), @file, @entry.line) }

pub fn Device.order_in_report(self) -> (Str, Str, (Int, Str, Int)) {
  (@entry.site.key, @entry.rack.key, @order_in_rack())
}
