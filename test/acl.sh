#!/bin/sh
# A folder's default ACL takes the place of the umask. Nothing that's saved may become writable by it.
set -eu
. "$(dirname "$0")/common.sh"

# This is `setfacl -d -m u::rwx,g::rwx,o::rwx store`, which few machines have.
if ! python3 2> /dev/null << END
import os, struct
entries = b"".join(struct.pack("<HHi", tag, 7, -1) for tag in (0x01, 0x04, 0x20))
os.setxattr("store", "system.posix_acl_default", struct.pack("<I", 2) + entries)
END
then
  skip "python3 is missing, or this disk has no ACLs"
fi

as ann set shared zorvex mg/h 1 2 8 10
as ann add-ward icu
approve_by_two icu
as ann release
test "$(stat -Lc %a store/draft.json store/releases store/live store/live/* | xargs)" = '644 755 755 444 444'
test "$(stat -c %a store/lock)" = 600
