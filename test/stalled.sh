#!/bin/sh
# Stops a release, and then an edit, at each of its system calls that changes the disk, in turn.
# Meanwhile the lock is removed, as the program advises, and others edit, approve and release.
set -eu
. "$(dirname "$0")/common.sh"
. "$(dirname "$0")/strace.sh"

as ann set shared zorvex mg/h 1 2 8 10
as ann add-ward nicu
approve_by_two nicu
as ann release
as ann set nicu zorvex mg/h 1 2 8 1000
approve_by_two nicu
mv store ready

stopped=
trap '[ -z "$stopped" ] || kill -KILL $stopped' EXIT

stop_command() {
  rm -f code
  : > trace
  (traced -e "inject=$call:signal=STOP:when=$number" && echo 0 > code || echo $? > code) &
  until [ -s code ] || grep -q 'stopped by SIGSTOP' trace; do sleep 0.01; done
  stopped=$(awk '/stopped by SIGSTOP/ { print $1; exit }' trace)
  [ -n "$stopped" ]
}

check_overtaking() {
  chmod -R a+r store
  as ann release 2>&1 | grep -q 'so remove it'
  rm store/lock
  as ann set nicu zorvex mg/h 1 2 8 100 > /dev/null
  approve_by_two nicu
  as ann release > /dev/null
  sha256sum store/live/* store/releases/*/* > published
  kill -CONT "$stopped"
  stopped=
  wait

  echo "$command, stopped at $call number $number: $(cat code err)"
  sha256sum --check --quiet published
  "$PROGRAM" show nicu > table
  grep -qx zorvex,mg/h,1,2,8,100 table
  grep -qx zorvex,mg/h,1,2,8,100 store/live/nicu.csv
  if [ "$(cat code)" = 0 ]; then
    [ "$command" = release ] || grep -q ^ambrel table
  else
    test "$(cat code)" = 1
    grep -q 'run it again' err
    test "$(readlink store/live)" = releases/000002
    test "$(grep -c ^ambrel table)" = 0
    refusals=$((refusals + 1))
  fi
}

refusals=0
for command in release 'set shared ambrel mL/h 0 5 50 100'; do
  at_each_call 'write|pwrite|fsync|fdatasync|mkdir|symlink|rename|unlink' stop_command check_overtaking
done

test $refusals -gt 0
