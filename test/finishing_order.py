#!/usr/bin/env python3
# Feeds the built program through named pipes, to make its files finish in every order. Each pipe
# stays empty until the one before it has been logged, so this also fails if a stalled file holds
# up the others.
import itertools
import os
import signal
import subprocess

HEADER = "site,rack,asset_tag,position,height,face,depth\n"
EXPORTS = {
    "a": "AMS,R1,T,1,2,front,full\nAMS,R1,T,2,2,rear,full\n",
    "b": "AMS,R1,t,1,1,rear,half\nFRA,R1,U,1,1,front,half\n",
    "c": "FRA,R1,U,1,1,front,full\nFRA,R2,T,1,1,front,half\n",
    "d": "LHR,R1,T,top,1,front,half\n",
}


def report_when_finished_in(order):
    command = [os.environ["PROGRAM"], *EXPORTS]
    audit = subprocess.Popen(command, stdout=subprocess.PIPE, stderr=subprocess.PIPE, text=True)
    try:
        for name in order:
            with open(name, "w") as pipe:
                pipe.write(HEADER + EXPORTS[name])
            endings = (f'info: parsed file="{name}"', f'error: failed file="{name}"')
            assert any(line.startswith(endings) for line in audit.stderr), f"{name} never finished"
        report = audit.stdout.read()
        assert audit.wait() == 2
        return report
    finally:
        audit.kill()


def give_up(*_):
    raise TimeoutError("a file waited for another")


signal.signal(signal.SIGALRM, give_up)
signal.alarm(50)
for name in EXPORTS:
    os.mkfifo(name)

reports = {report_when_finished_in(order) for order in itertools.permutations(EXPORTS)}
assert len(reports) == 1, reports
assert reports.pop().endswith(
    "Audited 5 devices in 3 files: 2 duplicate tags, 2 overlaps, 1 face mismatch. 1 file failed.\n"
)

# As README.md says, the log shows which file is holding up the report.
with open("ready", "w") as export:
    export.write(HEADER + EXPORTS["a"])
command = [os.environ["PROGRAM"], "a", "ready"]
audit = subprocess.Popen(command, stdout=subprocess.PIPE, stderr=subprocess.PIPE, text=True)
try:
    assert set(itertools.islice(audit.stderr, 3)) == {
        'info: reading file="a"\n',
        'info: reading file="ready"\n',
        'info: parsed file="ready" devices=1\n',
    }
finally:
    audit.kill()
assert audit.stdout.read() == "" and audit.stderr.read() == ""
