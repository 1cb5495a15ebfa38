#!/bin/sh
# Runs each command on a large hospital: 3,000 drugs in 60 wards, one with the longest name allowed.
set -eu
. "$(dirname "$0")/common.sh"

longest=w$(printf %0250d 0)
entries 3000 5000 | as ann import shared
for ward in $(seq -f ward-%g 59) "$longest"; do as ann add-ward "$ward" > out; done
entries 3000 4000 | as ann import ward-1 > out
for ward in ward-1 ward-2 "$longest"; do approve_by_two "$ward"; done
as ann release > out
test "$(grep -c ': published' out)" = 3

entries 3000 6000 | as ann import shared > out
test "$(grep -c ': changed' out)" = 59
test "$("$PROGRAM" review ward-2 | grep -c 'hard_max  5000 -> 6000')" = 3000
approve_by_two ward-2
as ann release > out
check_hashes
"$PROGRAM" verify > out
"$PROGRAM" show ward-2 | cmp - store/live/ward-2.csv
test "$(grep -c ',5000$' "store/live/$longest.csv")" = 3000
test "$("$PROGRAM" status | grep -c 'same as live')" = 2

# Every ward keeps out a tightening of every drug.
for ward in $(seq -f ward-%g 59) "$longest"; do entries 3000 7000 | as ann import "$ward" > out; done
entries 3000 3500 | as ann import shared > out
test "$("$PROGRAM" status | grep -c 'overrides a shared change')" = 180000
approve_by_two ward-2
test "$("$PROGRAM" review ward-2 | grep -c 'overrides a shared change')" = 3000
test "$(as ann release | grep -c 'overrides a shared change')" = 180000

as bob copy-ward "$longest" picu > out
"$PROGRAM" show picu --overrides > out
"$PROGRAM" show "$longest" --overrides | cmp - out
test "$("$PROGRAM" status | grep -c '^picu: own .* (set by bob)')" = 3000
