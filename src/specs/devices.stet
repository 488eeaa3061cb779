// The terms that the claims in devices.stet use. None of them is run by the program.
part of devices

// Whether two entries could be the front and the rear of one device.
spec fn belong_together(front: Entry, rear: Entry) -> Bool {
  front.mount?.face == :front
    and rear.mount?.face == :rear
    and front.mount?.depth == :full
    and rear.mount?.depth == :full
    and front.rack_id() == rear.rack_id()
    and front.tag?.key == rear.tag?.key
    and (front.tag is not none or front.span() == rear.span())
}

// The one measure of how alike two faces are.
spec fn are_alike(front: Entry, rear: Entry, likeness: Likeness) -> Bool {
  match likeness {
    :same_units => front.span() == rear.span()
    :same_position => front.span()?.bottom == rear.span()?.bottom
    :anywhere => true
  }
}

spec fn are_partners(front: Entry, rear: Entry, likeness: Likeness) -> Bool {
  belong_together(front, rear) and are_alike(front, rear, likeness)
}

spec fn has_alike_faces(device: Device, likeness: Likeness) -> Bool {
  device.rear is some(rear) and are_alike(device.entry, rear, likeness)
}

// Of any front and rear that are partners, at least one is joined to a face that's as alike.
spec fn honors_partners(devices: [Device], likeness: Likeness) -> Bool {
  every a in devices {
    every b in devices {
      if are_partners(a.entry, b.rear else b.entry, likeness) {
        has_alike_faces(a, likeness) or has_alike_faces(b, likeness)
      }
    }
  }
}

spec fn has_no_pair(listed: [Entry], likeness: Likeness) -> Bool {
  every a in listed {
    every b in listed { not are_partners(a, b, likeness) }
  }
}

spec fn is_joined_from(device: Device, file: Str, listed: [Entry], likeness: Likeness) -> Bool {
  device.file == file
    and listed.has(device.entry)
    and device.rear is some(rear)
    and listed.has(rear)
    and are_alike(device.entry, rear, likeness)
}

// How many of the devices have this entry.
spec fn holders(devices: [Device], entry: Entry) -> Int {
  devices.count(device => device.entry == entry or device.rear == entry)
}

// If a device's faces disagree, either may be right, so both count.
pub spec fn Device.occupies(self, unit: Int, face: Face) -> Bool {
  @entry.occupies(unit, face) or (@rear is some(rear) and rear.occupies(unit, face))
}
