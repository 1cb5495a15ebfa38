#!/bin/sh
# Runs each command while a reader has locked all that it can open, after an edit has been killed.
set -eu
. "$(dirname "$0")/common.sh"

if ! strace -o /dev/null python3 -c '' 2> /dev/null; then
  skip "python3 or strace is missing, or can't trace here"
fi

# Runs a command under every flock and record lock that an account with no rights could take.
cat > locked.py << 'END'
import fcntl, os, stat, subprocess, sys
paths = ["store"] + [f"{top}/{name}" for top, a, b in os.walk("store") for name in a + b]
for path in paths:
    if not os.path.islink(path) and os.stat(path).st_mode & (stat.S_IRGRP | stat.S_IROTH):
        file = os.open(path, os.O_RDONLY)
        fcntl.flock(file, fcntl.LOCK_EX)
        fcntl.lockf(file, fcntl.LOCK_SH)
sys.exit(subprocess.call(sys.argv[1:], timeout=20))
END
locked() { SUDO_UID=$(uid_of ann) SUDO_USER=ann python3 locked.py "$PROGRAM" "$@"; }

as ann set shared zorvex mg/h 1 2 8 10
as ann add-ward icu
approve_by_two icu
as ann release
SUDO_UID=$(uid_of ann) SUDO_USER=ann strace -o trace -e inject=/^rename:signal=KILL "$PROGRAM" add-ward er || true
grep -q 'killed by SIGKILL' trace

locked set shared zorvex mg/h 1 2 3 4
approve_by_two icu
for command in 'show icu' status 'review icu' review-all release verify; do locked $command; done
grep -x zorvex,mg/h,1,2,3,4 store/live/icu.csv
