#!/bin/sh
# Kills approve-all with SIGKILL at each of its system calls that changes the disk, in turn.
set -eu
. "$(dirname "$0")/common.sh"

if ! strace -o /dev/null true 2> /dev/null; then
  echo "strace is missing, or can't trace here" > "$SKIP_FILE"
  exit 0
fi

as ann set shared zorvex mg/h 1 2 8 10
for ward in er icu nicu; do as ann add-ward $ward; done
approval=$(approval_of_all)
mv store ready

approve_under() { SUDO_UID=61002 SUDO_USER=bob strace -f -o trace "$@" "$PROGRAM" $approval > out 2>&1; }
approved_wards() { "$PROGRAM" status > out && grep -c 'approved by bob' out; }

cp -a ready store
approve_under -e 'trace=/^(open|write|pwrite|fsync|fdatasync|rename|unlink|flock)'
calls=$(sed -n 's/^[0-9]* *\([a-z0-9]*\)(.*/\1/p' trace | sort -u)

none=0
all=0
for call in $calls; do
  turn=1
  while rm -rf store && cp -a ready store && ! approve_under -e "inject=$call:signal=KILL:when=$turn"; do
    grep -q 'killed by SIGKILL' trace
    case $(approved_wards) in
      0) none=$((none + 1)); as bob $approval > out ;;
      3) all=$((all + 1)) ;;
      *) echo "a kill at $call number $turn left some of the approvals"; exit 1 ;;
    esac

    test "$(approved_wards)" = 3
    turn=$((turn + 1))
  done
done

echo "$none kills left no approvals, and $all left them all"
test $none -gt 0
test $all -gt 0
