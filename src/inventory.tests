import random
import sim
import tasks
import ./model
import ./samples { export }

fn export_of(file: Str, rows: [Str]) -> Export { exports.parse(file, export(rows)) }

// An export for each of the model's files that has a row below its header.
fn exports_of(text_of: fn(model.File) -> Text) -> List<Export> {
  model.File.all
    .filter(file => text_of(file).trim().lines().size > 1)
    .map(file => exports.parse(file.name, text_of(file)))
}

fn inventory_of(arrivals: [Export]) -> Inventory {
  var stock = Inventory.new()
  for arrived in arrivals { stock.add(arrived) }
  stock
}

fn findings_of(arrivals: [Export]) -> Findings { inventory_of(arrivals).findings(:all_sites) }

fn place(device: Device) -> Text { "{device.file}:{device.entry.line}" }

test "a duplicate tag is found once, with all of its devices" {
  fra = export_of("fra", ["FRA,R1,a,1,1,front,half", "FRA,R2,A,1,1,front,half"])
  ams = export_of("ams", ["AMS,R1,A,1,1,front,half", "AMS,R1,B,2,1,front,half"])
  found = findings_of([fra, ams])
  expect found.duplicates.size == 1
  expect found.duplicates[0].devices.map(device => place(device)) == ["ams:2", "fra:2", "fra:3"]
  expect found.overlaps.is_empty()
}

test "two faces of a device, and devices with no tag, aren't duplicates" {
  rows = [
    "AMS,R1,A,1,1,front,full", "AMS,R1,A,1,1,rear,full", "AMS,R1,,2,1,front,half",
    "AMS,R1,,3,1,front,half",
  ]
  expect findings_of([export_of("ams", rows)]).is_empty()
}

test "a rack that two files describe is one rack" {
  found = findings_of([
    export_of("b", ["ams,r1,B,1,1,front,half"]),
    export_of("a", ["AMS,R1,A,1,1,front,half"]),
  ])
  expect found.overlaps.map(pair => "{place(pair.lower)} {place(pair.upper)}") == ["a:2 b:2"]
}

test "mismatches are in order of rack" {
  rows = [
    "AMS,R2,A,1,1,front,full", "AMS,R2,A,2,1,rear,full", "AMS,R1,B,1,1,front,full",
    "AMS,R1,B,2,1,rear,full",
  ]
  found = findings_of([export_of("ams", rows)])
  expect found.mismatches.map(device => place(device)) == ["ams:4", "ams:2"]
  expect found.duplicates.is_empty() and found.overlaps.is_empty()
}

test "the findings don't depend on the order of arrival" (steps: List<model.Step>, seed: u64) {
  rows = model.rows_of(steps)
  files = exports_of(file => model.file_text(rows, file))

  var arrivals = files.flat_map(file => file.devices), rng = random.new(seed)
  rng.shuffle(edit arrivals)
  var stock = Inventory { files: Set.of(files.map(file => file.file)) }
  for device in arrivals { stock.add_device(device) }
  expect stock.findings(:all_sites) == findings_of(files)
}

test "zero-unit gear never adds or removes an overlap or a mismatch" (steps: List<model.Step>) {
  rows = model.rows_of(steps)
  with_gear = findings_of(exports_of(file => model.file_text(rows, file)))
  without_gear = findings_of(exports_of(file => {
    text = model.file_text(rows, file)
    text.lines().map(line => if line.contains(",0,") { "" } else { line }).join("\n")
  }))

  expect with_gear.overlaps == without_gear.overlaps
  expect with_gear.mismatches == without_gear.mismatches
}

test "a site's duplicates are the tags on its devices, with their places at every site" {
  stock = inventory_of([
    export_of("all", [
      "FRA,R1,A,1,1,front,half",
      "AMS,R1,A,1,1,front,half",
      "AMS2,R1,B,1,1,front,half",
      "FRA,R1,B,2,1,front,half",
    ]),
  ])
  found = stock.findings(:site(Name("ams")))
  expect found.duplicates.size == 1
  expect found.duplicates[0].devices.map(device => place(device)) == ["all:3", "all:2"]
  expect stock.device_count(:site(Name("ams"))) == 1
  expect stock.device_count(:site(Name("AM"))) == 0
}

test "the sites' reports add up to the whole, and lose no duplicate" (steps: List<model.Step>) {
  rows = model.rows_of(steps)
  stock = inventory_of(exports_of(file => model.file_text(rows, file)))

  (ams, fra) = (Scope.site(Name("AMS")), Scope.site(Name("FRA")))
  (whole, at_ams, at_fra) = (stock.findings(:all_sites), stock.findings(ams), stock.findings(fra))
  expect at_ams.overlaps + at_fra.overlaps == whole.overlaps
  expect at_ams.mismatches + at_fra.mismatches == whole.mismatches
  expect whole.duplicates.all(tag => at_ams.duplicates.has(tag) or at_fra.duplicates.has(tag))
  expect stock.device_count(ams) + stock.device_count(fra) == stock.device_count(:all_sites)
}

test "a file can't be added twice" {
  ams = export_of("ams", ["AMS,R1,A,1,1,front,half"])
  sim.allow_panics(1)
  expect tasks.isolated(() => findings_of([ams, ams]).is_empty()) fails _
}
