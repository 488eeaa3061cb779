// A device has one entry, or two if it's full depth and its export lists both of its faces.
import ./entries { Entry, Face, Unit }

// If the device has two entries, `entry` is its front.
pub type Device {
  pub readonly file: Text,
  pub readonly entry: Entry,
  pub readonly rear: Entry? = none,
}
  // Joining two entries exempts them from the other checks, so nothing else may be joined.
  claim if @rear is some(rear) {
    @entry.face == :front
      and rear.face == :rear
      and @entry.depth == :full
      and rear.depth == :full
      and @entry.rack_id() == rear.rack_id()
      and @entry.tag?.key == rear.tag?.key
  }

// Turns one file's entries into devices, in no particular order.
pub fn assemble(file: Str, listed: [Entry]) -> List<Device> {
  // Each entry ends up in exactly one device, and no device has any other.
  claim every entry: Entry { holders(result, entry) == listed.count_of(entry) }
  claim every device in result { device.file == file }

  var devices = List<Device>()

  // Faces that agree are joined first, so that two sound devices which share a tag and a rack
  // aren't crossed with each other and reported as mismatched.
  var unpaired = List<Entry>()
  by_span = listed.group_by(entry => (entry.rack_id(), entry.tag?.key, entry.span))
  for _, group in by_span {
    invariant every entry: Entry {
      holders(devices, entry) + unpaired.count_of(entry)
        == if _rest.has((entry.rack_id(), entry.tag?.key, entry.span)) {
          0
        } else {
          listed.count_of(entry)
        }
    }

    invariant every device in devices { device.file == file }

    unpaired.append(pair_faces(file, group, edit devices))
  }

  unpaired.sort_by(entry => entry.line)
  by_tag = unpaired.group_by(entry => (entry.rack_id(), entry.tag?.key))
  for (_, tag), group in by_tag {
    invariant every entry: Entry {
      holders(devices, entry)
          + (if _rest.has((entry.rack_id(), entry.tag?.key)) {
            unpaired.count_of(entry)
          } else {
            0
          })
        == listed.count_of(entry)
    }

    invariant every device in devices { device.file == file }

    // Without a tag, nothing says that entries at different positions are one device.
    single = if tag is none { group } else { pair_faces(file, group, edit devices) }
    spec before = devices
    for at, entry in single {
      invariant every e: Entry {
        holders(devices, e) == holders(before, e) + single[..at].count_of(e)
      }

      invariant every device in devices { device.file == file }

      devices.push(Device { file, entry })
    }
  }

  devices
}

// How many of the devices have this entry.
spec fn holders(devices: [Device], entry: Entry) -> Int {
  devices.count(device => device.entry == entry or device.rear == entry)
}

// Joins the first full-depth front with the first full-depth rear, the second with the second, and
// so on. Returns the entries that are left.
fn pair_faces(file: Str, group: [Entry], edit devices: List<Device>) -> List<Entry> {
  proved require every a in group {
    every b in group { a.rack_id() == b.rack_id() and a.tag?.key == b.tag?.key }
  }

  claim every entry: Entry {
    holders(devices, entry) + result.count_of(entry)
      == holders(old devices, entry) + group.count_of(entry)
  }

  claim if every device in old devices { device.file == file } {
    every device in devices { device.file == file }
  }

  fronts = group.filter(entry => entry.depth == :full and entry.face == :front)
  rears = group.filter(entry => entry.depth == :full and entry.face == :rear)
  pairs = min(fronts.size, rears.size)
  for i in 0..pairs {
    invariant every entry: Entry {
      holders(devices, entry)
        == holders(old devices, entry) + fronts[..i].count_of(entry) + rears[..i].count_of(entry)
    }

    devices.push(Device { file, entry: fronts[i], rear: rears[i] })
  }

  group.filter(entry => entry.depth == :half) + fronts[pairs..] + rears[pairs..]
}

pub fn Device.has_mismatched_faces(self) -> Bool {
  @rear is some(rear) and rear.span != @entry.span
}

// If a device's faces disagree, either may be right, so both count.
pub spec fn Device.occupies(self, unit: Int, face: Face) -> Bool {
  @entry.occupies(unit, face) or (@rear is some(rear) and rear.occupies(unit, face))
}

// Whether two devices would need the same space if they were in one rack.
pub fn Device.conflicts_with(self, other: Device) -> Bool {
  claim result == any unit: Int {
    any face: Face { @occupies(unit, face) and other.occupies(unit, face) }
  }

  other.collides_with(@entry) or (@rear is some(rear) and other.collides_with(rear))
}

fn Device.collides_with(self, entry: Entry) -> Bool {
  @entry.collides_with(entry) or (@rear is some(rear) and rear.collides_with(entry))
}

pub fn Device.lowest_unit(self) -> Unit {
  if @rear is some(rear) { min(@entry.span.bottom, rear.span.bottom) } else { @entry.span.bottom }
}

pub fn Device.highest_unit(self) -> Unit {
  if @rear is some(rear) { max(@entry.span.top, rear.span.top) } else { @entry.span.top }
}

// Orders a rack's devices from the bottom up. No two have the same file and line, so there are no
// ties for the order of arrival to decide.
pub fn Device.order_in_rack(self) -> (Int, Str, Int) { (@lowest_unit(), @file, @entry.line) }

pub fn Device.order_in_report(self) -> (Str, Str, (Int, Str, Int)) {
  (@entry.site.key, @entry.rack.key, @order_in_rack())
}
