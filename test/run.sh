#!/bin/sh
# Tests the output and exit codes of the built program, $PROGRAM. It runs in an empty folder.
set -eu

expect_exit() {
  expected_code=$1
  shift
  code=0
  "$PROGRAM" "$@" > out 2> err || code=$?
  if [ "$code" != "$expected_code" ]; then
    echo "$*: expected exit code $expected_code, but got $code: $(cat err)"
    exit 1
  fi
}

expect_text() {
  grep -qF -- "$2" "$1" || { echo "expected '$2' in $1, but got: $(cat "$1")"; exit 1; }
}

printf '\014\200\001' > old.bin
printf '\015\110\002' > new.bin
echo 'name,address,type,order,factor,offset,units,axes,owner' > symbols.csv
echo 'idle_speed,0x100,u16,big,0.25,0,rpm,,ann@example.com' >> symbols.csv

expect_exit 0 old.bin new.bin -s symbols.csv --no-mail --base 0x100
expect_text out '800 -> 850 rpm'
expect_text out '0x00000102: 1 byte'
mv out printed

expect_exit 0 old.bin new.bin -s symbols.csv --no-mail --base 0x100 -o report.txt
cmp printed report.txt

ln -s new.bin link
expect_exit 2 old.bin new.bin -s symbols.csv --no-mail --base 0x100 -o link
expect_text err 'would overwrite new.bin'

echo 'stray,0x101,u8,,,,,,ann@example.com' >> symbols.csv
expect_exit 2 old.bin new.bin -s symbols.csv --no-mail --base 0x100
expect_text err 'overlaps stray'
test ! -s out

expect_exit 0 --help
expect_text out usage
