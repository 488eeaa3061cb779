#!/usr/bin/env python3
# Runs the built program on four large inputs:
# - more sites than are read at once, with one fault of each kind planted at each site
# - the same exports, for one site
# - 300,000 pieces of zero-unit gear in one rack
# - 5,000 bad rows in every file, all of which are skipped
# Arguments, if any, are the number of sites and of racks at each.
import os
import subprocess
import sys

HEADER = "site,rack,asset_tag,position,height,face,depth"
SITES, RACKS = map(int, sys.argv[1:] or (80, 100))
UNITS = range(1, 42, 2)
DEVICES_PER_SITE = RACKS * len(UNITS) + 3  # with the three that are planted


def write_export(file, rows):
    with open(file, "w") as export:
        export.write("\n".join([HEADER, *rows]) + "\n")
    return file


def run_audit(*arguments, timeout=120):
    command = [os.environ["PROGRAM"], *arguments]
    return subprocess.run(command, capture_output=True, text=True, timeout=timeout)


def rows_with_faults(site):
    for rack in range(RACKS):
        for unit in UNITS:
            for face in ("front", "rear"):
                yield f"S{site},R{rack},T{site}-{rack}-{unit},{unit},2,{face},full"
    yield f"S{site},R0,T{(site + 1) % SITES}-0-1,44,1,front,half"  # the next site's tag
    yield f"S{site},R0,overlap-{site},42,1,rear,half"
    yield f"S{site},R0,mismatch-{site},46,1,front,full"
    yield f"S{site},R0,mismatch-{site},47,1,rear,full"


def check_all_sites(files):
    audit = run_audit(*files)
    assert audit.returncode == 1, audit.stderr
    summary = audit.stdout.splitlines()[-1]
    assert summary == (
        f"Audited {SITES * DEVICES_PER_SITE:,} devices in {SITES} files: "
        f"{SITES} duplicate tags, {SITES} overlaps, {SITES} face mismatches."
    ), summary


# One site shares a tag with the site before it, and another with the site after it.
def check_one_site(files):
    audit = run_audit(*files, "--site", "s1")
    assert audit.returncode == 1 and audit.stdout.splitlines()[-1] == (
        f"Audited {DEVICES_PER_SITE:,} devices at site s1 in {SITES} files: "
        "2 duplicate tags, 1 overlap, 1 face mismatch."
    ), audit.stdout


# Zero-unit gear all sorts to one place in its rack. Comparing each two would take many minutes.
def check_zero_unit_gear():
    file = write_export("strips.csv", (f"S,R,P{n},,0,," for n in range(300_000)))
    audit = run_audit(file, timeout=30)
    assert audit.returncode == 0, audit
    assert audit.stdout.startswith("Audited 300,000 devices in 1 file"), audit


# There's no limit on how many rows are skipped, and each file that has some is logged.
def check_skipped_rows():
    files = [write_export(f"bad-{site}.csv", ["Total: 9"] * 5000) for site in range(SITES)]
    audit = run_audit("--skip-bad-rows", *files)
    assert audit.returncode == 2 and audit.stderr.count(" rows=5000\n") == SITES, audit.stderr
    assert audit.stdout.count("Skipped: ") == SITES * 5000
    assert audit.stdout.endswith(f" {SITES * 5000:,} rows skipped.\n")


with_faults = [write_export(f"{site}.csv", rows_with_faults(site)) for site in range(SITES)]
check_all_sites(with_faults)
check_one_site(with_faults)
check_zero_unit_gear()
check_skipped_rows()
