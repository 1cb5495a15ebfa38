# pump-limits

Releases an infusion pump's limit tables, and only the reviewed ones. A pharmacy keeps shared
entries, which each ward can override. A ward's table goes live once two people who didn't edit it
have approved its exact values. The drugs here are invented, and this isn't a certified medical device.

## Try it
Build it with `stet release`, which writes out/main. In this trial you own the store, and `as` stands
in for sudo.

```sh
PROGRAM=$PWD/out/main
export PUMP_LIMITS_STORE=$(mktemp -d)
as() { uid=$1 name=$2; shift 2; SUDO_UID=$uid SUDO_USER=$name "$PROGRAM" "$@"; }

as 61001 ann import shared <<END
drug,unit,hard_min,warn_min,warn_max,hard_max
zorvex,mg/h,1,2,8,10
ambrel,mL/h,0,5,50,100
END
as 61001 ann add-ward icu
as 61001 ann add-ward nicu
as 61001 ann set nicu zorvex mg/h 0.1 0.2 0.8 1

"$PROGRAM" review nicu                # the changes, and the code that approves just those
code=$("$PROGRAM" review nicu | sed -n 's/^To approve: .* //p')
as 61002 bob approve nicu "$code"
as 61003 cy approve nicu "$code"
as 61001 ann release                  # publishes nicu, and holds icu back
"$PROGRAM" verify
cat "$PUMP_LIMITS_STORE/live/nicu.csv"

as 61001 ann add-ward er
as 61001 ann set shared ambrel mL/h 0 5 60 100
"$PROGRAM" review-all                 # each difference once, for every ward that needs an approval
code=$("$PROGRAM" review-all | awk '/^To approve:/ { print $4 }')
as 61002 bob approve-all "$code" er icu nicu
as 61003 cy approve-all "$code" er icu nicu
as 61001 ann release                  # publishes all three

as 61001 ann copy-ward nicu picu      # a new ward, with nicu's own zorvex and the shared ambrel
```

`copy-ward FROM NEW` adds a ward with a copy of each of FROM's own entries, set in your name. It
inherits the other shared entries, starts with no approvals, and is separate from then on. Anyone
whose edit of FROM's own entries hasn't been released yet is an editor of the copy too, and so is
every editor of the change that FROM has waiting.

Until your edit of an entry is released, you're an editor of the changes that it comes into, even if a
colleague has replaced your values. But values that someone types or imports elsewhere count as theirs
alone: if a colleague pipes `show nicu` into `import picu`, you can approve your own numbers there.

`review-all` can also be given the wards to cover. It shows each difference under a heading such as
`changed zorvex in er, icu (shared, wider)`. `own` or `shared` says whose entry gives the new values,
and `wider` marks another unit, a lower minimum or a higher maximum than the live one. `approve-all`
approves nothing if any of its wards' tables has been edited since. It skips those that you've edited
or already approved.

`--help` lists the other commands: `status`, `show`, `unset` and `remove-ward`. The exit code is 1 if
a rule refuses the command, 2 for bad input, and 3 for a damaged store or a failed file operation.
After a 3 or a kill, the command has happened wholly or not at all, and `status` shows which.

An override can keep a shared change from a ward with no approval, since that ward's table stays as it
is. If the override allows more than the shared entry now does, `status`, the reviews and `release` say so:

    nicu: own zorvex (set by dee) overrides a shared change

The line stays until the override is unset or no longer wider, or until a table that was drafted since
the shared change is released for that ward. Dee is an editor of any such table, and so is anyone else
with an unreleased edit of that override. The line blocks nothing else. NOTES.md has the exact rule.

## Install it
Give the folder /var/lib/pump-limits, with mode 755, to a service account, and let staff run just
this program as that account:

    %pharmacy ALL = (pump-limits) /usr/local/bin/pump-limits

Staff then write `sudo -u pump-limits pump-limits approve …`. sudo tells the program who they are,
and they can't write the files themselves. Don't give them `SETENV`. Commands that only read need no
sudo, and never wait or make anyone wait. Root and the service account are trusted.

evidence.json ends with a checksum, which is what `head -n -2 evidence.json | sha256sum` prints. Any
altered value in the live one is damage, and is refused with exit 3 like an altered table. That doesn't
cover deliberate forgery, since whoever can write the file can also replace or remove the checksum.
Nor does it cover releases from earlier versions, which have none: the next release copies their
record as it finds it.

The same user ID or the same name means the same person, so it's safe to rename an account or to make
it again. Someone who changes both can't be recognized.

    draft.json            the entries, and the changes that are waiting
    releases/000001/      WARD.csv for each ward, and evidence.json: hashes, editors and approvals
    live                  a link to the live release
    lock                  empty, and only the owner can open it: writers take turns by it
    turn-…/, next         a writer's work in progress; later writers clear up what a kill leaves

Whatever feeds the pumps should follow `live` once, and then read that folder, which never changes.
Keep the store on one file system, and back it up and restore it as a whole, with its owner and modes.
It's refused if others may write the draft or the live release. A backup may leave out `lock`, which is
made again. If others can open it, edits, approvals and releases are refused until it's removed. That's
safe at any time: a command that was under way may then fail, changing nothing, and say to run it
again. Upgrade while no command is running, since earlier versions don't give way like that.

## What's proved
The proofs cover the rules' answers, one command at a time, and trust the standard library. They don't
show that a command finishes. Reading your command, saving the draft and printing are only tested.
A ward's *change* is the new table that's waiting for release, with its editors and approvals.

**Who approves**
- A release can only hold a table along with approvals of its hash, for that ward, by two different
  user IDs that aren't among its recorded editors'.
- If no approver of a change shares a user ID or a name with an editor or another approver, that's
  still so after any approval or new editor.
- Nobody may approve a change that their own unreleased edit made. Only the cases below are proved.
  - No table goes live on your user ID's approval if it differs from the ward's live table because of
    an entry that you were the last to change, and that's newer than that table. For a first table,
    this covers only the ward's own entries.
  - Your edit of an entry stays unreleased through any later edit, even one that replaces your values,
    unless its ward is removed. This leaves out overrides from a version that didn't number its edits.
  - If `add-ward`, `copy-ward` or `unset` brings a shared entry, or its removal, into a ward's change
    while your edit of it is unreleased, you become an editor. So you do if a colleague's edit of the
    entry brings it in, and yours is newer than the ward's live table. The edits of an entry that's
    newer than every live table always count as unreleased. Telling which older ones do is only tested.
  - If a ward is copied while your edit of one of its own entries is unreleased, or while you're an
    editor of its change, you become an editor of the copy.
- An edit that changes a ward's table makes an editor of everyone whom its kept-out lines then name,
  and of anyone else with an unreleased edit of those overrides. Any other edit only adds lines for its
  own shared change, which releasing an earlier table doesn't clear.
- Editors stay on a change until it ends.
- `approve` takes an approval just when it quotes the current change's code, and comes from someone
  with neither the user ID nor the name of a recorded editor or approver. It changes nothing else in
  the draft.
- Every command edits and approves in the name of the caller whom it identified.

**Edits and reviews**
- Warning limits lie within hard limits, in every entry, and limits that do are accepted.
- A ward's table is the shared entries, with its overrides in their place.
- An edit writes just what was asked, or nothing. The rules only refuse one that names the wrong ward
  or entry, removes a live ward, or conflicts with an existing approval.
- An edit leaves no approvals on any ward whose table it changes. Unless that table is now the live
  one, it's put up for approval, with whoever made the edit as an editor. Every other ward keeps its
  approvals and its code.
- Straight after a copy, the two wards have the same table, and the same values in their own entries.
  Every other ward keeps its table, its approvals and its code.
- `review` starts from the very tables, live and proposed, that its code stands for. Comparing two
  tables finds every difference, with the exact values, and no others. That `review` prints them all,
  with old and new the right way round, is only tested.

**Many wards at once**
- `review-all` covers just the named wards, or else those with a change and under two approvals. Its
  code is the hash of just those wards' codes.
- It finds each of those wards' differences from its live table, with the exact values and the right
  `own` or `shared`, and puts a ward under a difference just when it has it. It also finds every
  shared change that those wards keep out.
- A changed entry counts as `wider` just when it has another unit, a lower minimum or a higher maximum.
  Any other lets no refused dose through, and drops no warning. An added or removed drug never counts
  as `wider`, so nothing in a ward's first table does.
- The rules accept `approve-all` just when it quotes the code of the named wards' present changes,
  and `approve` would let the caller approve at least one. Each such ward gains that one approval. No
  other ward's change is touched, and a refusal approves nothing.
- That one code can't stand for two different reviews rests on SHA-256, and is only tested. So is
  the order of the differences.

**Shared changes that a ward keeps out**
- A ward's list has every drug whose shared change it keeps out, and no other, each with the author
  of the override. An override counts as wider just when the shared entry is gone, has another unit,
  or would refuse or warn about a dose where the override wouldn't.
- Changing a shared entry puts each wider override of it on the list, and no edit takes one off while
  it's still wider. A release only takes one off by publishing that ward's approved change, drafted
  since the shared edit. That its review showed the line is only tested.

**Releases**
- The next release has the draft's table for each ward with two approvals, and every other ward's
  table and evidence stay as they were. No command publishes any other release.
- Loading the draft drops a change just when its table has gone live, and alters nothing else.
- A table's text has a line for each drug and no others, with each limit's exact value under its own
  heading. Its hash is the SHA-256 of that text, and equal tables have the same text.
- Only that text is written to a ward's file, and a release is refused if the file holds anything else.
- `live` is only moved after the steps that write, sync and read back a release, and put it in place,
  have succeeded. That they act on the right folder is only tested.

## What's only tested, or checked at run time
- **Tested:** that a kill, a power cut or a failing disk leaves the old release or the new one, whole.
  That's simulated at each file operation, and the built program is also killed at its system calls.
- **Tested:** in the same two ways, that `approve-all` saves all of its approvals or none.
- **Tested:** by that simulation alone, that `copy-ward` saves the whole new ward or none of it.
- **Tested:** whole histories. The proofs take one command at a time, and believe the saved authors of
  each entry. Runs of up to four steps on one entry, with new wards, copies, releases and a colleague's
  edits among them, are searched for someone approving their own change. Runs of up to six are searched
  for a shared change that's kept out unseen, or whose line is cleared on its author's approval. Random
  runs of the real commands, through their saved files, are compared with a plain model. Only that and
  the examples show that nobody is made an editor without cause, and that an edit conflicts with an
  approval only as NOTES.md says.
- **Tested:** that no command undoes another when `lock` is removed. A writer is stalled at each file
  operation while others release a correction, in simulation and in the built program, and four are
  also paused at random. The compiler checks that only two functions rename a file, and both go through
  the writer's own folder.
- **Tested:** that a change to any byte of a new release's evidence is found.
- **Tested:** that each command gives the rules what was saved, and then saves or publishes their
  answer. The proofs would allow a command that saved the old draft, or published nothing.
- **Tested:** that a reader delays nobody, with every lock held that it could take, and that it
  answers from one real state when it's suspended at any file operation. The compiler checks that
  only the code which opens the store for writing takes a lock. The tests find what a reader could
  open from the files' modes, and don't run as a second account.
- **Tested:** commands that run at once, identifying the caller, the store's permissions, reading
  numbers, CSV and JSON, writing the draft and the evidence, and all printed text, including a review's.
- **Tested:** that different tables have different files, and that a code depends on the ward, the
  edit and both tables. SHA-256 is trusted to tell files apart.
- **Checked by every command:** the live files match their evidence, and that matches any checksum that
  it has. All but `verify` also check that each draft table is either the live one or the one that's up
  for approval, and that each change names the recent authors of its entries. The proofs about reviews
  and releases rely on that.
- **Not covered:** a change that was already waiting when this program replaced an earlier version.
  It keeps the editors that it had, which may be too few, and its approvals, which may count one name
  twice. Releasing it may clear a kept-out line that names an approver, or that its review never showed.
  So read `status` before releasing it. Nor are edits known that an earlier version had replaced.
- **Not tested:** sudo itself. The tests set its two variables by hand.

With 3,000 drugs in 60 wards, a command takes 0.1 to 0.5 s, or 1.5 s if it changes every entry.
`review-all` takes up to 1 s and 200 MB if every entry has changed and no two wards share a block.
