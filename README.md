# pump-limits

Releases an infusion pump's limit tables, and only the reviewed ones. A pharmacy keeps shared
entries, which each ward can override. A ward's table goes live once two people who didn't edit it
have approved its exact values. The drugs here are invented, and this isn't a certified medical device.

## Try it
Build it with `stet release`, which writes out/main. In this trial you own the store, and `as` stands
in for sudo.

```sh
PROGRAM=$PWD/out/main
export PUMP_LIMITS_STORE=$(mktemp -d)
as() { uid=$1 name=$2; shift 2; SUDO_UID=$uid SUDO_USER=$name "$PROGRAM" "$@"; }

as 61001 ann import shared <<END
drug,unit,hard_min,warn_min,warn_max,hard_max
zorvex,mg/h,1,2,8,10
ambrel,mL/h,0,5,50,100
END
as 61001 ann add-ward icu
as 61001 ann add-ward nicu
as 61001 ann set nicu zorvex mg/h 0.1 0.2 0.8 1

"$PROGRAM" review nicu                # the changes, and the code that approves just those
code=$("$PROGRAM" review nicu | sed -n 's/^To approve: .* //p')
as 61002 bob approve nicu "$code"
as 61003 cy approve nicu "$code"
as 61001 ann release                  # publishes nicu, and holds icu back
"$PROGRAM" verify
cat "$PUMP_LIMITS_STORE/live/nicu.csv"
```

`--help` lists the other commands: `status`, `show`, `unset` and `remove-ward`. The exit code is 1 if
a rule refuses the command, 2 for bad input, and 3 for a damaged store or a failed file operation.
After a 3 or a kill, the command has happened wholly or not at all, and `status` shows which.

## Install it
Give the folder /var/lib/pump-limits, with mode 755, to a service account, and let staff run just
this program as that account:

    %pharmacy ALL = (pump-limits) /usr/local/bin/pump-limits

Staff then write `sudo -u pump-limits pump-limits approve …`. sudo tells the program who they are,
and they can't write the files themselves. Don't give them `SETENV`. Commands that only read need no
sudo. Root and the service account are trusted: the evidence is hashed, but it isn't signed.

    draft.json            the entries, and the changes that are waiting
    releases/000001/      WARD.csv for each ward, and evidence.json: hashes, editors and approvals
    live                  a link to the live release

Whatever feeds the pumps should follow `live` once, and then read that folder, which never changes.
Back up and restore the store as a whole.

## What's proved
- Warning limits lie within hard limits, in every entry, and limits that do are accepted.
- A release can only hold a table along with approvals of its hash, for that ward, by two different
  people who aren't among its recorded editors.
- An approval is taken just when it quotes the current change's code, and comes from someone who
  isn't a recorded editor and hasn't approved yet.
- A ward's table is the shared entries, with its overrides in their place.
- An edit leaves no approvals on any ward whose table it changes, and its maker is an editor of each
  change that it starts. Every other ward keeps its approvals.
- The differences that are worked out for a review are complete, real and exact.
- The next release has the draft's table for each ward with two approvals, and every other ward's
  table and evidence stay as they were.
- `publish` renames the link only after calls to write, sync and read back a release have succeeded.

## What's only tested, or checked at run time
- **Tested:** that a kill, a power cut or a failing disk leaves the old release or the new one, whole.
  That's simulated at each file operation, and the built program is also killed at its system calls.
- **Tested:** commands that run at once, reading numbers and CSV, the printed review, and who else
  counts as an editor (against a plain model).
- **Tested:** that different tables have different files, and that a code depends on the ward, the
  edit and both tables. SHA-256 is trusted to tell files apart.
- **Checked by every command:** the live files match their evidence. All but `verify` also check
  that each draft table is either the live one or the one that's up for approval.
- **Not tested:** sudo itself. The tests set its two variables by hand.

With 3,000 drugs in 60 wards, a command takes 0.1 to 0.5 s, or 1.5 s if it changes every entry.
