# What the scripts that interrupt a command share. Each leaves a store in ready/, and sets $command
# to the command that Eve runs.

strace -o /dev/null true 2> /dev/null || skip "strace is missing, or can't trace here"

# Runs Eve's command under strace, with these options.
traced() {
  SUDO_UID=$(uid_of eve) SUDO_USER=eve strace -f -o trace "$@" "$PROGRAM" $command > out 2> err
}

reset_store() { rm -rf store && cp -a ready store; }

# at_each_call CALLS INTERRUPT CHECK
# Goes through each system call of the command whose name begins with one of CALLS, as in 'a|b'.
# Each time, on a new copy of the store, INTERRUPT runs the command as far as $call number $number,
# or fails if it makes fewer. CHECK then runs.
at_each_call() {
  reset_store
  traced -e "trace=/^($1)"
  for call in $(sed -n 's/^[0-9]* *\([a-z0-9]*\)(.*/\1/p' trace | sort -u); do
    number=1
    while reset_store && $2; do
      $3
      number=$((number + 1))
    done
  done
}

kill_command() {
  if traced -e "inject=$call:signal=KILL:when=$number"; then return 1; fi
  grep -q 'killed by SIGKILL' trace || { echo "it failed without being killed: $(cat err)"; exit 1; }
}
