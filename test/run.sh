#!/bin/sh
# Tests the output and exit codes of the built program, $PROGRAM. It runs in an empty folder.
set -eu

# Runs a command, saves what it prints in the files out and err, and checks its exit code.
expect_exit() {
  expected_code=$1
  shift
  code=0
  "$@" > out 2> err || code=$?
  if [ "$code" != "$expected_code" ]; then
    echo "$*: expected exit code $expected_code, but got $code: $(cat err)"
    exit 1
  fi
}

expect_text() {
  grep -qF -- "$2" "$1" || { echo "expected '$2' in $1, but got: $(cat "$1")"; exit 1; }
}

header=site,rack,asset_tag,position,height,face,depth
printf '%s\n' $header AMS,R1,A,1,2,front,full > ams.csv
printf '%s\n' $header FRA,R1,A,1,1,rear,half > fra.csv
mkdir folder

expect_exit 0 "$PROGRAM" ams.csv
expect_text err 'info: parsed file="ams.csv" devices=1'

expect_exit 1 "$PROGRAM" ams.csv fra.csv
expect_text out 'site FRA, rack R1, line 2 of fra.csv'

expect_exit 2 "$PROGRAM" missing.csv folder ams.csv fra.csv
expect_text out 'Not audited: missing.csv: no such file or folder'
expect_text out 'Not audited: folder: '
expect_text out 'Duplicate tag A'

# A link is another name for its file.
ln ams.csv hard.csv
ln -s ams.csv soft.csv
expect_exit 0 "$PROGRAM" soft.csv hard.csv ams.csv
expect_text out 'Audited 1 device in 1 file'

# A pipe is one file too, though its time changes as it's filled.
{ cat ams.csv; yes '' | head -n 100000; } | expect_exit 0 "$PROGRAM" /dev/stdin /dev/fd/0
expect_text out 'Audited 1 device in 1 file'

if [ -w /dev/full ]; then
  expect_exit 3 sh -c '"$PROGRAM" ams.csv > /dev/full'
fi
