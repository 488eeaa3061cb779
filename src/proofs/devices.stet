// Proves what follows from the claims on `assemble`.
part of devices

// Entries on different lines make devices on different lines.
pub proof fn have_own_lines(devices: [Device], listed: [Entry]) {
  require every entry: Entry { holders(devices, entry) == listed.count_of(entry) }
  require listed.all_distinct(entry => entry.line)
  claim devices.all_distinct(device => device.entry.line)

  prove every entry in listed { listed.count_of(entry) == 1 }
}

// The usual case: a front and a rear that have no other partner in their file become one device. So
// they aren't taken for a duplicate, and a mismatch between them isn't missed.
pub proof fn only_partners_are_joined(file: Str, listed: [Entry], front: Entry, rear: Entry) {
  require listed.has(front), listed.has(rear), belong_together(front, rear)
  require every other in listed {
    (other == front or not belong_together(other, rear))
      and (other == rear or not belong_together(front, other))
  }

  claim if assemble(file, listed) returns devices {
    any device in devices { device.entry == front and device.rear == rear }
  }

  if assemble(file, listed) returns devices {
    prove every device in devices {
      holders(devices, device.entry) > 0 and listed.has(device.entry)
    }

    prove every device in devices {
      if device.rear is some(r) { holders(devices, r) > 0 and listed.has(r) }
    }
  }
}
