// An entry is one row of an export. This module says when two entries need the same space.
import ./names { Name }

pub type Face = front | rear
pub type Depth = half | full

// A rack unit, counted from 1 at the bottom of the rack.
pub type Unit = Int where it >= 1

// The units from `bottom` to `top`, including both.
pub data Span { bottom: Unit, top: Unit } where bottom <= top

// Returns none if there's no such span.
pub fn Span.from_position(position: Int, height: Int) -> Span? {
  claim (result is not none)
    == (position >= 1 and height >= 1 and position + height - 1 <= Int.max_value())
  claim if result is some(span) {
    span.bottom == position and span.top - span.bottom + 1 == height
  }

  if position < 1 or height < 1 { return none }
  Span { bottom: position, top: try position.checked_add(height - 1) }
}

pub fn Span.intersects(self, other: Span) -> Bool { @bottom <= other.top and other.bottom <= @top }

// The sites that a report is about.
pub type Scope = all_sites | site(Name)

pub fn Scope.includes(self, site_key: Str) -> Bool {
  if self is :site(name) { name.key == site_key } else { true }
}

// The space that a row takes in its rack.
pub data Mount { span: Span, face: Face, depth: Depth }

pub data Entry {
  line: Size,
  site: Name,
  rack: Name,
  tag: Name?,
  mount: Mount?,  // Zero-unit gear, such as a power strip, has none.
}

pub fn Entry.span(self) -> Span? {
  // The claims about faces that agree or differ all compare these.
  claim if @mount is some(mount) { result == mount.span } else { result is none }

  @mount?.span
}

pub fn Entry.is_full_depth(self, face: Face) -> Bool {
  @mount is some(mount) and mount.depth == :full and mount.face == face
}

// Two sites may each have a rack with the same name.
pub data RackId { site: Text, rack: Text }

pub fn Entry.rack_id(self) -> RackId { RackId { site: @site.key, rack: @rack.key } }

// The claims about racks all compare these ids.
pub proof fn rack_id_is_site_and_rack(a: Entry, b: Entry) {
  claim (a.rack_id() == b.rack_id()) == (a.site.key == b.site.key and a.rack.key == b.rack.key)
}

pub spec fn Entry.occupies(self, unit: Int, face: Face) -> Bool {
  @mount is some(mount)
    and mount.span.bottom <= unit <= mount.span.top
    and (face == mount.face or mount.depth == :full)
}

// Whether two entries would need the same space if they were in one rack.
pub fn Entry.collides_with(self, other: Entry) -> Bool {
  // No unit of a face is given to two entries unnoticed, and there's no false alarm.
  claim result == any unit: Int {
    any face: Face { @occupies(unit, face) and other.occupies(unit, face) }
  }

  ours = @mount else return false
  theirs = other.mount else return false
  shares_face = ours.face == theirs.face or ours.depth == :full or theirs.depth == :full
  collides = shares_face and ours.span.intersects(theirs.span)

  spec lowest = max(ours.span.bottom, theirs.span.bottom)
  spec shared_face = if ours.depth == :full { theirs.face } else { ours.face }
  prove if collides {
    @occupies(lowest, shared_face) and other.occupies(lowest, shared_face)
  }

  collides
}
