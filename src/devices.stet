// A device has one entry, or two if it's full depth and its export lists both of its faces.
import ./entries { Entry, Face, RackId, Unit }

// If the device has two entries, `entry` is its front.
pub type Device {
  pub readonly file: Text,
  pub readonly entry: Entry,
  pub readonly rear: Entry? = none,
}
  // Joining two entries exempts them from the other checks, so nothing else may be joined.
  claim if @rear is some(rear) { belong_together(@entry, rear) }

// Whether two entries could be the front and the rear of one device.
spec fn belong_together(front: Entry, rear: Entry) -> Bool {
  front.mount?.face == :front
    and rear.mount?.face == :rear
    and front.mount?.depth == :full
    and rear.mount?.depth == :full
    and front.rack_id() == rear.rack_id()
    and front.tag?.key == rear.tag?.key
    and (front.tag is not none or front.span() == rear.span())
}

// Turns one file's entries into devices, in no particular order.
pub fn assemble(file: Str, listed: [Entry]) -> List<Device> {
  // Each entry ends up in exactly one device, and no device has any other.
  claim every entry: Entry { holders(result, entry) == listed.count_of(entry) }
  claim every device in result { device.file == file }

  // A front and a rear that belong together are never both left single.
  claim every a in result {
    every b in result {
      if a.rear is none and b.rear is none { not belong_together(a.entry, b.entry) }
    }
  }

  // If they agree, at least one of them is in a device whose faces agree. So no mismatch comes from
  // crossing the faces of sound devices.
  claim every a in result {
    every b in result {
      if agree(a.entry, b.rear else b.entry) { is_sound_pair(a) or is_sound_pair(b) }
    }
  }

  // If they're at one position, at least one of them is joined to a face at that position.
  claim every a in result {
    every b in result {
      if are_level(a.entry, b.rear else b.entry) { is_level_pair(a) or is_level_pair(b) }
    }
  }

  // The faces that are most alike are joined first, so that two devices which share a tag and a
  // rack aren't crossed with each other.
  var devices = List<Device>()
  unequal = join_faces(file, listed, :same_units, edit devices)
  apart = join_faces(file, unequal, :same_position, edit devices)
  single = join_faces(file, apart, :anywhere, edit devices)

  spec joined = devices
  for at, entry in single {
    invariant every e: Entry {
      holders(devices, e) == holders(joined, e) + single[..at].count_of(e)
    }

    invariant every device in devices {
      joined.has(device)
        or (device.file == file and device.rear is none and single.has(device.entry))
    }

    devices.push(Device { file, entry })
  }

  devices
}

// Entries on different lines make devices on different lines.
pub proof fn have_own_lines(devices: [Device], listed: [Entry]) {
  require every entry: Entry { holders(devices, entry) == listed.count_of(entry) }
  require listed.all_distinct(entry => entry.line)
  claim devices.all_distinct(device => device.entry.line)

  prove every entry in listed { listed.count_of(entry) == 1 }
}

// The usual case: a front and a rear that have no other partner in their file become one device. So
// they aren't taken for a duplicate, and a mismatch between them isn't missed.
pub proof fn only_partners_are_joined(file: Str, listed: [Entry], front: Entry, rear: Entry) {
  require listed.has(front), listed.has(rear), belong_together(front, rear)
  require every other in listed {
    (other == front or not belong_together(other, rear))
      and (other == rear or not belong_together(front, other))
  }

  claim if assemble(file, listed) returns devices {
    any device in devices { device.entry == front and device.rear == rear }
  }

  if assemble(file, listed) returns devices {
    prove every device in devices {
      holders(devices, device.entry) > 0 and listed.has(device.entry)
    }

    prove every device in devices {
      if device.rear is some(r) { holders(devices, r) > 0 and listed.has(r) }
    }
  }
}

spec fn agree(front: Entry, rear: Entry) -> Bool {
  belong_together(front, rear) and front.span() == rear.span()
}

spec fn is_sound_pair(device: Device) -> Bool {
  device.rear is some(rear) and rear.span() == device.entry.span()
}

spec fn are_level(front: Entry, rear: Entry) -> Bool {
  belong_together(front, rear) and front.span()?.bottom == rear.span()?.bottom
}

spec fn is_level_pair(device: Device) -> Bool {
  device.rear is some(rear) and rear.span()?.bottom == device.entry.span()?.bottom
}

// How many of the devices have this entry.
spec fn holders(devices: [Device], entry: Entry) -> Int {
  devices.count(device => device.entry == entry or device.rear == entry)
}

// How alike a front and a rear have to be for one step to join them.
type Likeness = same_units | same_position | anywhere

spec fn are_alike(front: Entry, rear: Entry, likeness: Likeness) -> Bool {
  match likeness {
    :same_units => front.span() == rear.span()
    :same_position => front.span()?.bottom == rear.span()?.bottom
    :anywhere => true
  }
}

// Adds a device for each front and rear that it can join. Returns the entries that are left, in the
// order of their lines.
fn join_faces(
  file: Str,
  listed: [Entry],
  likeness: Likeness,
  edit devices: List<Device>,
) -> List<Entry> {
  claim every entry: Entry {
    holders(devices, entry) + result.count_of(entry)
      == holders(old devices, entry) + listed.count_of(entry)
  }

  claim every entry in result { listed.has(entry) }
  claim has_no_pair(result, likeness)
  claim every device in devices {
    (old devices).has(device) or is_joined_from(device, file, listed, likeness)
  }

  var left = List<Entry>()
  groups = listed.group_by(entry => join_key(entry, likeness))
  for _, group in groups {
    invariant every entry: Entry {
      holders(devices, entry) + left.count_of(entry)
        == holders(old devices, entry)
          + if _rest.has(join_key(entry, likeness)) { 0 } else { listed.count_of(entry) }
    }

    invariant every entry in left {
      listed.has(entry) and not _rest.has(join_key(entry, likeness))
    }

    invariant has_no_pair(left, likeness)
    invariant every device in devices {
      (old devices).has(device) or is_joined_from(device, file, listed, likeness)
    }

    left.append(pair_faces(file, group, edit devices))
  }

  left.sort_by(entry => entry.line)
  left
}

// Entries that can be joined have the same key. One that isn't full depth never can, and has none.
fn join_key(entry: Entry, likeness: Likeness) -> (RackId, Text?, Unit?, Unit?)? {
  if entry.mount?.depth != :full { return none }

  // Without a tag, nothing says that entries on different units are one device.
  needed = if entry.tag is none { Likeness.same_units } else { likeness }
  bottom = if needed == :anywhere { none } else { entry.span()?.bottom }
  top = if needed == :same_units { entry.span()?.top } else { none }
  (entry.rack_id(), entry.tag?.key, bottom, top)
}

spec fn has_no_pair(listed: [Entry], likeness: Likeness) -> Bool {
  every a in listed {
    every b in listed { not belong_together(a, b) or not are_alike(a, b, likeness) }
  }
}

spec fn is_joined_from(device: Device, file: Str, listed: [Entry], likeness: Likeness) -> Bool {
  device.file == file
    and listed.has(device.entry)
    and device.rear is some(rear)
    and listed.has(rear)
    and are_alike(device.entry, rear, likeness)
}

// Joins the first full-depth front with the first full-depth rear, the second with the second, and
// so on. Returns the entries that are left.
fn pair_faces(file: Str, group: [Entry], edit devices: List<Device>) -> List<Entry> {
  proved require every a in group {
    every b in group { join_key(a, :anywhere) == join_key(b, :anywhere) }
  }

  claim every entry: Entry {
    holders(devices, entry) + result.count_of(entry)
      == holders(old devices, entry) + group.count_of(entry)
  }

  claim every entry in result { group.has(entry) }
  claim has_no_pair(result, :anywhere)
  claim every device in devices {
    (old devices).has(device) or is_joined_from(device, file, group, :anywhere)
  }

  // This is common, and saves copying the entry at each step.
  if group.size == 1 { return group }

  fronts = group.filter(entry => entry.is_full_depth(:front))
  rears = group.filter(entry => entry.is_full_depth(:rear))
  pairs = min(fronts.size, rears.size)
  for i in 0..pairs {
    invariant every entry: Entry {
      holders(devices, entry)
        == holders(old devices, entry) + fronts[..i].count_of(entry) + rears[..i].count_of(entry)
    }

    devices.push(Device { file, entry: fronts[i], rear: rears[i] })
  }

  group.filter(entry => entry.mount?.depth != :full) + fronts[pairs..] + rears[pairs..]
}

pub fn Device.has_mismatched_faces(self) -> Bool {
  @rear is some(rear) and rear.span() != @entry.span()
}

// If a device's faces disagree, either may be right, so both count.
pub spec fn Device.occupies(self, unit: Int, face: Face) -> Bool {
  @entry.occupies(unit, face) or (@rear is some(rear) and rear.occupies(unit, face))
}

// Whether two devices would need the same space if they were in one rack.
pub fn Device.conflicts_with(self, other: Device) -> Bool {
  claim result == any unit: Int {
    any face: Face { @occupies(unit, face) and other.occupies(unit, face) }
  }

  other.collides_with(@entry) or (@rear is some(rear) and other.collides_with(rear))
}

fn Device.collides_with(self, entry: Entry) -> Bool {
  @entry.collides_with(entry) or (@rear is some(rear) and rear.collides_with(entry))
}

// This is 0 for zero-unit gear, which sorts below U1.
pub fn Device.lowest_unit(self) -> Int {
  span = @entry.span() else return 0
  if @rear?.mount is some(rear) { min(span.bottom, rear.span.bottom) } else { span.bottom }
}

// This is none for zero-unit gear.
pub fn Device.highest_unit(self) -> Unit? {
  span = try @entry.span()
  if @rear?.mount is some(rear) { max(span.top, rear.span.top) } else { span.top }
}

// Orders a rack's devices from the bottom up. No two have the same file and line, so there are no
// ties for the order of arrival to decide.
pub fn Device.order_in_rack(self) -> (Int, Str, Int) { (@lowest_unit(), @file, @entry.line) }

pub fn Device.order_in_report(self) -> (Str, Str, (Int, Str, Int)) {
  (@entry.site.key, @entry.rack.key, @order_in_rack())
}
