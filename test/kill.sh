#!/bin/sh
# Kills a release with SIGKILL at each of its system calls that changes the disk, in turn.
set -eu
. "$(dirname "$0")/common.sh"

if ! strace -o /dev/null true 2> /dev/null; then
  echo "strace is missing, or can't trace here" > "$SKIP_FILE"
  exit 0
fi

as ann set shared zorvex mg/h 1 2 8 10
for ward in icu nicu; do as ann add-ward $ward; approve_by_two $ward; done
as ann release
as ann set shared zorvex mg/h 1 2 9 10
for ward in icu nicu; do approve_by_two $ward; done
mv store ready

release_under() { SUDO_UID=61001 SUDO_USER=ann strace -f -o trace "$@" "$PROGRAM" release > out 2>&1; }
live_warnings() { cat store/live/icu.csv store/live/nicu.csv | awk -F, '/^zorvex/ { printf $5 }'; }

cp -a ready store
release_under -e 'trace=/^(open|write|pwrite|fsync|fdatasync|mkdir|symlink|rename|unlink|flock)'
calls=$(sed -n 's/^[0-9]* *\([a-z0-9]*\)(.*/\1/p' trace | sort -u)

old=0
new=0
for call in $calls; do
  turn=1
  while rm -rf store && cp -a ready store && ! release_under -e "inject=$call:signal=KILL:when=$turn"; do
    grep -q 'killed by SIGKILL' trace
    check_hashes
    "$PROGRAM" verify > out
    case $(live_warnings) in
      88) old=$((old + 1)) ;;
      99) new=$((new + 1)) ;;
      *) echo "a kill at $call number $turn left a mixed release"; exit 1 ;;
    esac

    as bob release > out
    test "$(live_warnings)" = 99
    test "$(echo store/* store/releases/*)" = \
      'store/draft.json store/live store/lock store/releases store/releases/000001 store/releases/000002'
    turn=$((turn + 1))
  done
done

echo "$old kills left the old release, and $new left the new one"
test $old -gt 0
test $new -gt 0
