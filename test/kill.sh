#!/bin/sh
# Kills a release with SIGKILL at each of its system calls that changes the disk, in turn.
set -eu
. "$(dirname "$0")/common.sh"
. "$(dirname "$0")/strace.sh"

as ann set shared zorvex mg/h 1 2 8 10
for ward in icu nicu; do as ann add-ward $ward; approve_by_two $ward; done
as ann release
as ann set shared zorvex mg/h 1 2 9 10
for ward in icu nicu; do approve_by_two $ward; done
mv store ready

live_warnings() { cat store/live/icu.csv store/live/nicu.csv | awk -F, '/^zorvex/ { printf $5 }'; }

check_release() {
  check_hashes
  "$PROGRAM" verify > out
  case $(live_warnings) in
    88) old=$((old + 1)) ;;
    99) new=$((new + 1)) ;;
    *) echo "a kill at $call number $number left a mixed release"; exit 1 ;;
  esac

  as bob release > out
  test "$(live_warnings)" = 99
  test "$(echo store/* store/releases/*)" = \
    'store/draft.json store/live store/lock store/releases store/releases/000001 store/releases/000002'
}

old=0
new=0
command=release
at_each_call 'open|write|pwrite|fsync|fdatasync|mkdir|symlink|rename|unlink|flock' kill_command check_release

echo "$old kills left the old release, and $new left the new one"
test $old -gt 0
test $new -gt 0
