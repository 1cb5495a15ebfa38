#!/bin/sh
# Kills approve-all with SIGKILL at each of its system calls that changes the disk, in turn.
set -eu
. "$(dirname "$0")/common.sh"
. "$(dirname "$0")/strace.sh"

as ann set shared zorvex mg/h 1 2 8 10
for ward in er icu nicu; do as ann add-ward $ward; done
command=$(approval_of_all)
mv store ready

approved_wards() { "$PROGRAM" status > out && grep -c 'approved by eve' out; }

check_approvals() {
  case $(approved_wards) in
    0) none=$((none + 1)); as eve $command > out ;;
    3) all=$((all + 1)) ;;
    *) echo "a kill at $call number $number left some of the approvals"; exit 1 ;;
  esac

  test "$(approved_wards)" = 3
}

none=0
all=0
at_each_call 'open|write|pwrite|fsync|fdatasync|rename|unlink|flock' kill_command check_approvals

echo "$none kills left no approvals, and $all left them all"
test $none -gt 0
test $all -gt 0
