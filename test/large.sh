#!/bin/sh
# Runs every command on large fields, and on a million small records.
set -eu

ranges="--range t=180..330 --range p=5e4..11e4 --range u=-90..90 --missing 1e20"

check() {
  "$PROGRAM" sample old.dat --layout big-4-ibm32 --grid "$1" --steps "$2" $ranges
  "$PROGRAM" identify old.dat --grid "$1" $ranges > evidence
  grep -qx "Only big-4-ibm32/$1/1+4 fits." evidence
  grep -qx "  steps  *$2" evidence
  "$PROGRAM" convert old.dat --grid "$1" $ranges --out new.nc --report new.txt > printed
  cmp evidence printed
  [ "$(tail -n 1 new.txt)" = "Every value converts exactly." ]
  rm old.dat new.nc new.txt
}

check 192x96x19 24
check 4x2 250000
