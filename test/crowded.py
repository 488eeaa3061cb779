#!/usr/bin/env python3
# Compares the whole report on a large, untidy estate with one that's worked out here from the rules
# in README.md and NOTES.md. The model in src/ only sees a few tidy rows. This has a tag on over a
# thousand devices, racks with hundreds of devices from many files, and more failed files than are
# read at once. It's audited with and without --skip-bad-rows, and for single sites.
import csv
import itertools
import os
import random
import subprocess
from collections import defaultdict, namedtuple

COLUMNS = ["site", "rack", "asset_tag", "position", "height", "face", "depth", "notes"]
Row = namedtuple("Row", ["file", "line", *COLUMNS])
# What an audit should make of one file. Each skipped row is a line and a reason.
Export = namedtuple("Export", ["file", "rows", "skipped", "failure"], defaults=[(), (), None])
NO_ROWS = "there are no rows below the header"
PLACEHOLDERS = ["N/A", "#N/A", "NA", "none", "null", "unknown", "TBD", "-", "?"]
CUT_SHORT = "cut,short\n"
STRAY_QUOTES = 'a,b,c,",e,f,g,h\n' * 2
TYPOS = [
    ({"site": ""}, "site is blank"),
    ({"rack": ""}, "rack is blank"),
    ({"site": "”"}, "site is a ditto mark"),
    ({"rack": '"'}, "rack is a ditto mark"),
    ({"asset_tag": '"'}, "asset_tag is a ditto mark"),
    ({"position": "U3"}, "position must be a whole number from 1 up"),
    ({"position": 3, "height": 0}, "height must be a whole number from 1 up"),
    ({"position": 3, "height": 1, "face": "back"}, "face must be front or rear"),
]
rng = random.Random(5)


def random_rows(is_long):
    rows = []
    for _ in range(3000 if is_long else rng.randrange(40)):
        is_crowded = rng.random() < 0.15
        row = {
            "site": "Zürich" if is_crowded else f"Site{rng.randrange(12)}",
            "rack": f"R{rng.randrange(3 if is_crowded else 30)}",
            "asset_tag": rng.choice(["", "NA-1", *(f"T{rng.randrange(n)}" for n in [3000, 10**6])]),
            "position": rng.randint(1, 120),
            "height": rng.choice([1, 1, 2, 4, 45]),
            "face": rng.choice(["front", "rear"]),
            "depth": rng.choice(["full", "half"]),
            "notes": rng.choice(["", "spare, old", "two\nlines"]),
        }
        if rng.random() < 0.1:
            unread = rng.choice([{}, {"face": "", "depth": "vertical"}])
            rows.append({**row, "position": rng.choice(["", 0]), "height": 0, **unread})
        elif rng.random() < 0.5:
            rows.append(row)
        else:
            moved = rng.choice([{}, {}, {"position": row["position"] + 1}, {"height": 3}])
            rows.append({**row, "depth": "full", "face": "front"})
            rows.append({**row, "depth": "full", "face": "rear", **moved})
    rng.shuffle(rows)
    for row, column in itertools.product(rows, ["site", "rack", "asset_tag"]):
        row[column] = rng.choice([str, str.lower, str.upper])(row[column])
    return rows


# Returns the good rows with their places, the bad ones with their reasons, and the next line.
def write_export(file, rows, typo_rate, ending):
    columns, placed, bad, line = rng.sample(COLUMNS, len(COLUMNS)), [], [], 2
    with open(file, "w", encoding="utf-8", newline="") as export:
        out = csv.writer(export, lineterminator=rng.choice(["\n", "\r\n"]))
        out.writerow(columns)
        for row in rows:
            if rng.random() < 0.05:
                out.writerow([" "] * rng.randrange(10))
                line += 1
            cells = {**row, "asset_tag": row["asset_tag"] or rng.choice(["", *PLACEHOLDERS])}
            if rng.random() < typo_rate:
                typo, reason = rng.choice(TYPOS)
                cells.update(typo)
                bad.append((line, reason))
            else:
                placed.append(Row(file, line, **row))
            out.writerow(f"{cells[column]}{' ' * rng.randrange(2)}" for column in columns)
            line += 1 + row["notes"].count("\n")
        export.write(ending)
    return placed, bad, line


def rack(row):
    return row.site.lower(), row.rack.lower()


def units(row):
    return range(row.position, row.position + row.height) if row.height else range(0)


def grouped(items, key):
    groups = defaultdict(list)
    for item in items:
        groups[key(item)].append(item)
    return groups


# Each device is a tuple of its rows, with the front first.
def join(rows):
    groups = grouped(rows, lambda row: (row.file, rack(row), row.asset_tag.lower()))
    for (_, _, tag), left in groups.items():
        fronts = [row for row in left if row.height and (row.depth, row.face) == ("full", "front")]
        rears = [row for row in left if row.height and (row.depth, row.face) == ("full", "rear")]
        for alike in [units, lambda row: row.position, lambda row: True] if tag else [units]:
            for front, rear in itertools.product(fronts, rears):
                if alike(front) == alike(rear) and front in left and rear in left:
                    left.remove(front)
                    left.remove(rear)
                    yield front, rear
        yield from ((row,) for row in left)


def lowest_unit(device):
    return min(row.position or 0 for row in device)


def space(device):
    faces = ["front", "rear"] if device[0].depth == "full" else [device[0].face]
    return {(unit, face) for row in device for unit in units(row) for face in faces}


def finding(heading, *devices):
    yield heading
    for row in itertools.chain(*devices):
        top = f"-U{units(row)[-1]}" if row.height > 1 else ""
        mount = f"U{row.position}{top} {row.face}, {row.depth} depth" if row.height else "zero-unit"
        yield (
            f"  site {row.site}, rack {row.rack}, line {row.line} of {row.file}: "
            f"{row.asset_tag or 'no tag'}, {mount}"
        )
    yield ""


def report(exports, site):
    rows = [row for export in exports for row in export.rows]
    devices = sorted(join(rows), key=lambda d: (rack(d[0]), lowest_unit(d), d[0][:2]))
    tags = grouped(devices, lambda device: device[0].asset_tag.lower())
    duplicates = [tags[tag] for tag in sorted(tags) if tag and len(tags[tag]) > 1]
    overlaps = [
        (a, b)
        for in_rack in grouped(devices, lambda device: rack(device[0])).values()
        for (a, used), (b, wanted) in itertools.combinations([(d, space(d)) for d in in_rack], 2)
        if used & wanted
    ]
    mismatches = [device for device in devices if units(device[0]) != units(device[-1])]
    assert max(map(len, duplicates)) > 1000 and len(overlaps) > 10_000 and len(mismatches) > 500

    at_site = f" at site {site}" if site else ""
    if site:
        here = {device for device in devices if device[0].site.lower() == site.lower()}
        devices = [device for device in devices if device in here]
        duplicates = [tagged for tagged in duplicates if here.intersection(tagged)]
        overlaps = [pair for pair in overlaps if here.issuperset(pair)]
        mismatches = [device for device in mismatches if device in here]

    skipped = [(export.file, *row) for export in exports for row in export.skipped]
    failures = [(export.file, export.failure) for export in exports if export.failure]
    skips = f" {len(skipped):,} rows skipped." if skipped else ""
    return [
        *(line for d in duplicates for line in finding(f"Duplicate tag {d[0][0].asset_tag}", *d)),
        *(line for pair in overlaps for line in finding("Overlapping devices", *pair)),
        *(line for device in mismatches for line in finding("Front and rear disagree", device)),
        *(f"Skipped: {file}: line {line}: {reason}" for file, line, reason in sorted(skipped)),
        *(f"Not audited: {file}: {reason}" for file, reason in sorted(failures)),
        *([] if devices else [f"No devices{at_site}"]),
        f"Audited {len(devices):,} devices{at_site} in {len(exports) - len(failures)} files: "
        f"{len(duplicates):,} duplicate tags, {len(overlaps):,} overlaps, "
        f"{len(mismatches):,} face mismatches.{skips} {len(failures)} files failed.",
    ]


def check(exports, options, site=None):
    expected = report(exports, site)
    files = [export.file for export in exports]
    for _ in range(3):
        rng.shuffle(files)
        command = [os.environ["PROGRAM"], *(["--site", site] if site else []), *options, *files]
        audit = subprocess.run(command, capture_output=True, encoding="utf-8", timeout=120)
        assert audit.returncode == 2, audit.stderr
        lines = itertools.zip_longest(audit.stdout.splitlines(), expected)
        for number, (got, wanted) in enumerate(lines):
            assert got == wanted, f"line {number + 1} of the report is {got!r}, and not {wanted!r}"


# Writes the nth export, and returns what an audit should make of it without and with skipping.
def write_numbered(n):
    file = f"{n}.csv"
    ending = {1: CUT_SHORT, 4: STRAY_QUOTES}.get(n % 6, "")
    typo_rate = 0.2 if ending and n % 4 < 2 else 0
    placed, bad, end = write_export(file, random_rows(n == 0), typo_rate, ending)
    if ending == CUT_SHORT:
        bad.append((end, "a row has a different number of cells than the header"))

    if ending == STRAY_QUOTES:
        reason = f"the row runs on to line {end + 1}, so a stray quote may be hiding rows"
        skipping = Export(file, failure=f"line {end}: {reason}")
    elif placed or bad:
        skipping = Export(file, rows=placed, skipped=bad)
    else:
        skipping = Export(file, failure=NO_ROWS)

    if not bad:
        return skipping, skipping
    line, reason = bad[0]
    return Export(file, failure=f"line {line}: {reason}"), skipping


strict, skipping = zip(*map(write_numbered, range(200)))
assert sum(export.failure not in (None, NO_ROWS) for export in strict) > 64
assert sum(len(export.skipped) for export in skipping) > 100
assert any(export.failure == NO_ROWS for export in strict)

check(strict, [])
check(skipping, ["--skip-bad-rows"])
check(strict, [], site="SITE1")  # and not Site10
for site in ["zürich", "Site"]:
    check(skipping, ["--skip-bad-rows"], site)
