#!/usr/bin/env python3
# Audits more sites than are read at once, with one fault of each kind planted at each site.
# Arguments, if any, are the number of sites and of racks at each.
import os
import subprocess
import sys

sites, racks = map(int, sys.argv[1:] or (80, 100))
devices = 0
for site in range(sites):
    rows = ["site,rack,asset_tag,position,height,face,depth"]
    for rack in range(racks):
        for unit in range(1, 42, 2):
            for face in ("front", "rear"):
                rows.append(f"S{site},R{rack},T{site}-{rack}-{unit},{unit},2,{face},full")
            devices += 1
    rows += [
        f"S{site},R0,T{(site + 1) % sites}-0-1,44,1,front,half",  # the next site's tag
        f"S{site},R0,overlap-{site},42,1,rear,half",
        f"S{site},R0,mismatch-{site},46,1,front,full",
        f"S{site},R0,mismatch-{site},47,1,rear,full",
    ]
    devices += 3
    with open(f"{site}.csv", "w") as export:
        export.write("\n".join(rows) + "\n")

command = [os.environ["PROGRAM"], *(f"{site}.csv" for site in range(sites))]
audit = subprocess.run(command, capture_output=True, text=True, timeout=120)
summary = audit.stdout.splitlines()[-1]
assert audit.returncode == 1, audit.stderr
assert summary == (
    f"Audited {devices:,} devices in {sites} files: "
    f"{sites} duplicate tags, {sites} overlaps, {sites} face mismatches."
), summary

# One site shares a tag with the site before it, and another with the site after it.
audit = subprocess.run([*command, "--site", "s1"], capture_output=True, text=True, timeout=120)
assert audit.returncode == 1 and audit.stdout.splitlines()[-1] == (
    f"Audited {devices // sites:,} devices at site s1 in {sites} files: "
    "2 duplicate tags, 1 overlap, 1 face mismatch."
), audit.stdout

# Zero-unit gear all sorts to one place in its rack. Comparing each two would take many minutes.
with open("strips.csv", "w") as export:
    export.write(f"{rows[0]}\n" + "".join(f"S,R,P{n},,0,,\n" for n in range(300_000)))
command = [os.environ["PROGRAM"], "strips.csv"]
audit = subprocess.run(command, capture_output=True, text=True, timeout=30)
assert audit.returncode == 0 and audit.stdout.startswith("Audited 300,000 devices in 1 file"), audit

# There's no limit on how many rows are skipped, and each file that has some is logged.
for site in range(sites):
    with open(f"{site}.csv", "w") as export:
        export.write(f"{rows[0]}\n" + "Total: 9\n" * 5000)
command = [os.environ["PROGRAM"], "--skip-bad-rows", *(f"{site}.csv" for site in range(sites))]
audit = subprocess.run(command, capture_output=True, text=True, timeout=120)
assert audit.returncode == 2 and audit.stderr.count(" rows=5000\n") == sites, audit.stderr
assert audit.stdout.count("Skipped: ") == sites * 5000
assert audit.stdout.endswith(f" {sites * 5000:,} rows skipped.\n")
