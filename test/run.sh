#!/bin/sh
# Tries the built program, $PROGRAM, on a real disk. It runs in an empty folder.
set -eu
. "$(dirname "$0")/common.sh"

# Runs a command that has to fail with this exit code and message.
expect_failure() {
  expected_code=$1
  message=$2
  shift 2
  code=0
  "$@" > out 2> err || code=$?
  if [ "$code" != "$expected_code" ] || ! grep -qF -- "$message" err; then
    echo "$*: expected $expected_code and '$message', but got $code: $(cat err)"
    exit 1
  fi
}

# A caller's umask decides nothing about who can read or write the store.
(umask 077 && as ann set shared zorvex mg/h 1 2 8 10)
test "$(stat -c %a store/draft.json)" = 644

as ann add-ward icu
"$PROGRAM" show icu | grep -x zorvex,mg/h,1,2,8,10

chmod g+w store
expect_failure 1 'writable only by its owner' as ann add-ward er
chmod g-w store

approve_by_two icu
(umask 077 && as ann release)
test "$(stat -Lc %a store/releases store/live store/live/* | xargs)" = '755 755 444 444'
check_hashes
grep -A 1 '"released_by"' store/live/evidence.json | grep -q '"uid": 61001'

# Edits that run at once are all kept.
for number in 1 2 3 4 5 6 7 8; do as ann set icu drug-$number mg/h 0 0 1 1 > /dev/null & done
wait
test "$("$PROGRAM" show icu --overrides | grep -c ^drug-)" = 8

chmod u+w store/live/icu.csv
sed -i s/8,10/8,100/ store/live/icu.csv
expect_failure 3 "icu.csv doesn't have two approvals of its contents" "$PROGRAM" verify
expect_failure 3 "icu.csv doesn't have two approvals of its contents" as ann release
