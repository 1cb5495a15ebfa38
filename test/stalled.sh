#!/bin/sh
# Stops a release, and then an edit, at each of its system calls that changes the disk, in turn.
# Meanwhile the lock is removed, as the program advises, and others edit, approve and release.
set -eu
. "$(dirname "$0")/common.sh"

if ! strace -o /dev/null true 2> /dev/null; then
  echo "strace is missing, or can't trace here" > "$SKIP_FILE"
  exit 0
fi

as ann set shared zorvex mg/h 1 2 8 10
as ann add-ward nicu
approve_by_two nicu
as ann release
as ann set nicu zorvex mg/h 1 2 8 1000
approve_by_two nicu
mv store ready

eve_under() { SUDO_UID=61005 SUDO_USER=eve strace -f -o trace "$@" "$PROGRAM" $command > out 2> err; }
stopped=
trap '[ -z "$stopped" ] || kill -KILL $stopped' EXIT

# Fails if Eve's command ends before it has made that call so many times.
stop_eve() {
  rm -rf store code
  cp -a ready store
  : > trace
  (eve_under -e "inject=$1:signal=STOP:when=$2" && echo 0 > code || echo $? > code) &
  until [ -s code ] || grep -q 'stopped by SIGSTOP' trace; do sleep 0.01; done
  stopped=$(awk '/stopped by SIGSTOP/ { print $1; exit }' trace)
  [ -n "$stopped" ]
}

refusals=0
for command in release 'set shared ambrel mL/h 0 5 50 100'; do
  rm -rf store
  cp -a ready store
  eve_under -e 'trace=/^(write|pwrite|fsync|fdatasync|mkdir|symlink|rename|unlink)'
  for call in $(sed -n 's/^[0-9]* *\([a-z0-9]*\)(.*/\1/p' trace | sort -u); do
    turn=1
    while stop_eve "$call" $turn; do
      chmod -R a+r store
      as ann release 2>&1 | grep -q 'so remove it'
      rm store/lock
      as ann set nicu zorvex mg/h 1 2 8 100 > /dev/null
      approve_by_two nicu
      as ann release > /dev/null
      sha256sum store/live/* store/releases/*/* > published
      kill -CONT "$stopped"
      stopped=
      wait

      echo "$command, stopped at $call number $turn: $(cat code err)"
      sha256sum --check --quiet published
      "$PROGRAM" show nicu > table
      grep -qx zorvex,mg/h,1,2,8,100 table
      grep -qx zorvex,mg/h,1,2,8,100 store/live/nicu.csv
      if [ "$(cat code)" = 0 ]; then
        [ "$command" = release ] || grep -q ^ambrel table
      else
        test "$(cat code)" = 1
        grep -q 'run it again' err
        test "$(readlink store/live)" = releases/000002
        test "$(grep -c ^ambrel table)" = 0
        refusals=$((refusals + 1))
      fi

      turn=$((turn + 1))
    done
  done
done

test $refusals -gt 0
