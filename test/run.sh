#!/bin/sh
# Tries the built program, $PROGRAM, on a real disk. It runs in an empty folder.
set -eu

export PUMP_LIMITS_STORE=store
mkdir -m 755 store

# Runs the program as sudo would for this person.
as() {
  person=$1
  shift
  case $person in ann) uid=61001 ;; bob) uid=61002 ;; cy) uid=61003 ;; esac
  SUDO_UID=$uid SUDO_USER=$person "$PROGRAM" "$@"
}

# Runs a command that has to fail with this exit code and message.
expect_failure() {
  expected_code=$1
  message=$2
  shift 2
  code=0
  "$@" > out 2> err || code=$?
  if [ "$code" != "$expected_code" ] || ! grep -qF -- "$message" err; then
    echo "$*: expected $expected_code and '$message', but got $code: $(cat err)"
    exit 1
  fi
}

# A caller's umask decides nothing about who can read or write the store.
(umask 077 && as ann set shared zorvex mg/h 1 2 8 10)
test "$(stat -c %a store/draft.json)" = 644

as ann add-ward icu
"$PROGRAM" show icu | grep -x zorvex,mg/h,1,2,8,10

chmod g+w store
expect_failure 1 'writable only by its owner' as ann add-ward er
chmod g-w store
