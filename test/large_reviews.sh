#!/bin/sh
# Reviews and approves a large hospital at once: 3,000 drugs in 60 wards.
set -eu
. "$(dirname "$0")/common.sh"

wards=$(seq -f ward-%g 60)

# All the wards share each block.
entries 3000 5000 | as ann import shared
for ward in $wards; do as ann add-ward "$ward" > out; done
test "$("$PROGRAM" review-all | grep -c "^added drug-[0-9]* in ward-1, .*, ward-9 (shared)$")" = 3000
approval=$(approval_of_all)
for person in bob cy; do as $person $approval > out; done
test "$(as ann release | grep -c ': published')" = 60
check_hashes

# No two wards share a block.
limit=6000
for ward in $wards; do
  limit=$((limit + 1))
  entries 3000 $limit | as ann import "$ward" > out
done
test "$("$PROGRAM" review-all | grep -c '^changed .* (own, wider)$')" = 180000
test "$(as bob $(approval_of_all) | grep -c 'approved by bob')" = 60
