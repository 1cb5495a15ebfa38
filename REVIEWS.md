# Reviews

## 2027-01-08, of a6f45bc
There are two bugs, both seen in the built program. `as` is the function in README.md's trial. Each
case begins with a new store, in which nicu is live:

```sh
code() { "$PROGRAM" review "$1" | sed -n 's/^To approve: .* //p'; }
approve() { as 61002 bob approve "$1" "$(code "$1")"; as 61003 cy approve "$1" "$(code "$1")"; }
as 61001 ann set shared zorvex mg/h 1 2 8 10
as 61001 ann add-ward nicu
approve nicu
as 61001 ann release
```

### Bug 1: you can approve your own unreleased limit once a colleague has touched its entry
```sh
as 61004 dee set nicu zorvex mg/h 1 2 8 1000   # Dee raises hard_max from 10
as 61005 eve set nicu zorvex mg/h 1 3 8 1000   # Eve changes only warn_min
as 61005 eve copy-ward nicu picu
as 61004 dee approve picu "$(code picu)"
as 61002 bob approve picu "$(code picu)"
as 61001 ann release
```
**Right answer:** Dee's approval is refused, as it is for the very same table in nicu, and for picu
without Eve's `set`. README.md says that "anyone whose edit of FROM's own entries hasn't been released
yet is an editor of the copy too", and rule 1 of NOTES.md that "nobody approves a change that their
own unreleased edit made". NOTES.md's line on copies says only "last set or unset", which falls short
of both.

**What it did:** it printed `picu: published (edited by eve; approved by dee, bob)`. Dee's 1000 went
live with one approval besides her own, and `verify` called the record complete.

She could also approve her 1000, and it went live, in each of these:
- Eve changes warn_min back before the copy, so that every value is just as Dee wrote it.
- Both `set`s are of `shared`, and then Eve runs `add-ward picu`, or unsets a live ward's override.
- Dee sets it in `shared`, and Eve pipes `show nicu` into `import nicu` and then copies nicu.

### Bug 2: removing `lock`, as the program says to, can replace a live release or lose an edit
This needs the store's modes to be opened while a command is held up, as by Ctrl-Z or a stalled disk,
so it should be rare. Here strace holds it up. Neither the message nor README.md says to wait.
```sh
as 61001 ann set nicu zorvex mg/h 1 2 8 1000
approve nicu
SUDO_UID=61005 SUDO_USER=eve strace -f -o /dev/null \
  -e inject=fsync:delay_enter=4s:when=2 "$PROGRAM" release &
sleep 1
chmod -R a+r "$PUMP_LIMITS_STORE"
as 61004 dee set nicu zorvex mg/h 1 2 8 100    # refused: "… lock file, so remove it"
rm "$PUMP_LIMITS_STORE/lock"
as 61004 dee set nicu zorvex mg/h 1 2 8 100    # "voids approval by bob, cy"
approve nicu
as 61001 ann release                           # release 2 is live, with 100
wait
cat "$PUMP_LIMITS_STORE/live/nicu.csv"
```
**Right answer:** 100 is live. A voided approval stays void, a release's folder "never changes", and
by rule 10 commands that run at once lose no edit or approval.

**What it did:** Eve's release exited 0, and release 2 now held the voided 1000. Ann's release and
its evidence were gone. `verify` passed, and `status` said that the store was damaged.

With Eve's `set nicu ambrel mL/h 0 5 50 100` held up instead (`inject=unlinkat:delay_enter=4s:when=1`),
she and Dee were both told "Saved.", and Dee's entry was lost with no warning.

### For the owner to decide
These look deliberate, or follow from a gap that the documents name. I saw each of them.
- If Eve pipes `show nicu` into `import picu`, Dee can approve her own unreleased nicu values there.
- Once Dee's override is released in nicu, she can approve it for a copy, which nobody had reviewed
  it for.
- A shared entry can count as released although no review showed that edit. Ann tightens one, and
  only nicu releases it. Dee puts the old values back, which icu still has live. After any other
  release of icu, even one that Dee approved, she can approve them for a new ward.
- One person can undo a ward's fully approved tightening, by overriding it with the live values. A
  kept-out line is all that remains.
- A writer that's held up blocks every release, silently and with no time limit.
- A change that was waiting at an upgrade (from bc0eaf0) went live on its maker's approval. Releasing
  another cleared a kept-out line that its review never showed.
- An older draft.json, put back by itself, makes voided approvals good again. Before the first
  release, a missing draft.json counts as an empty store, and not as damage.
- A CSV that's cut off inside its last number, as `…,10` for `…,100`, is imported. Only the review
  would catch it.

### Tried, with no bug found
- 500 random runs of 70 steps, against a separate model of tables, copies, voided approvals, releases
  and rule 8.
- 285 runs of `copy-ward` and `release` with a real SIGKILL, EIO or ENOSPC at a file call. 160 copies,
  edits and reviews at once, 40 of them copies to the same name.
- Numbers at and past their limits; CSV with a byte-order mark, CR, NUL, open quotes, blank lines and
  repeats; wards called `evidence`, `live` and `help`, or with 251 bytes; a ward copied to itself.
- A draft or a live table cut short, a linked store or draft, `live` moved back or removed, closed or
  full standard streams, and a deleted working folder.
- 1,100 wards, and 161 wards with 3,000 overrides each (an 89 MB draft). There `status`, `approve-all`,
  `import` and `release` each took under 1.5 s.

Real sudo and a second account weren't tried.

## 2027-01-08, of aa50465
This second review looked where the first didn't, and found no new bug. The code is the same, so the
two bugs above are still open.

### For the owner to decide
I saw each of these in the built program. They look deliberate, or follow from a gap that the
documents name. The first matters most, since it takes only ordinary commands.
- **You can help to sign off your own override of a shared tightening.** From the same start as above:
  ```sh
  as 61004 dee set nicu zorvex mg/h 1 2 8 10      # the live values, so it needs no approval
  as 61001 ann set shared zorvex mg/h 1 2 4 5
  as 61001 ann set shared ambrel mL/h 0 5 50 100
  as 61004 dee approve nicu "$(code nicu)"        # the review has "own zorvex (set by dee) …"
  as 61002 bob approve nicu "$(code nicu)"
  as 61001 ann release
  ```
  The kept-out line is gone and nicu keeps 10, though only Bob accepted that independently. Should
  the person whom such a line names count as an editor?
- **One person with two user IDs counts as two,** even under one name, as when an account is made
  again. A table went live as `edited by dee; approved by dee, bob`, and `verify` passed.
- **Damage to who approved, or when, isn't noticed.** With a name, user ID or time altered in the live
  evidence.json, `verify` still calls the record "complete and matches", and the next release copies
  the wrong approver. README.md says "the evidence is hashed", but only the tables are.
- **One person can discard a new ward that's ready to release.** `remove-ward` drops its overrides and
  approvals for good, and prints only "Saved." and the wards that aren't affected. If a colleague
  adds it again, whoever removed it can approve the looser, shared table.
- **A killed release can leave a folder that looks published.** Killed at its rename, it leaves a whole
  releases/000002, with `released_by` and `released_at`, for a table that was never live. That stays
  after the approvals are voided, until something is published. Only the `next` link marks it, which
  README.md doesn't mention, so it could mislead an audit.
- **`verify` exits 0 if every release is lost.** With `live` and `releases` both gone, it prints
  "Nothing is live yet.", even where `status` reports damage.
- **The folders above the store aren't checked.** In one with mode 777, I swapped the store for one
  that a member of staff owned, and `verify` passed it. The advised /var/lib isn't open like that.
- **A stray file in the live folder stops the tool,** even `show`. An editor's swap file is enough.
- **`05` is read as 5, and `1.000` as 1,** although `.5` and `5.` are refused as likely slips.
- **Upgrading while a command runs loses an edit,** with "Saved." printed for both (from aadb29d).
  README.md does say not to.

A correction to the first review: a writer that's kept waiting isn't silent. After 10 s the library
tells it to "end the run that has it", and adds advice about WASI that doesn't apply here.

### Tried, with no bug found
- 500 random stores, written by five earlier versions (3d5448c, 2c56de6, aadb29d, 05e011b, 9167609).
  Each kept its tables, approvals and codes at the upgrade, and the old version refused it once saved.
- 2,000 random runs of 90 steps that replay `review-all`'s printed blocks onto the live files, check
  `own`, `shared` and `wider`, and give `approve-all` both fresh and stale codes.
- 5,000 random runs of 60 steps that follow each entry's author through copies, removals and releases.
  They follow whole entries, so they can't see bug 1. They do catch 2c56de6 leaving an author out.
- 7,742 runs of ten commands, in a store where a release and an edit had already been killed, with
  SIGKILL, EINTR, EACCES, EMFILE, ESTALE, EDQUOT or ENOLCK at a file call, and then a retry.
- 5,234 flipped bits in the draft, the evidence and a live table. None gave a panic or a wrong limit.
- Ten signals, halfway through an import and while waiting for the lock. Non-blocking pipes, a terminal
  that hangs up, low limits on file size and open files, and a release stalled for 130 s.
- Stray quotes, UTF-16, swapped columns and two CSV files joined; stray options and operands; user
  names with quotes, backslashes and other scripts; empty tables, and names such as `null` and `limits`.
- A linked `releases`, live table or draft.next, a pipe as `lock`, a default ACL that names an account,
  and backups made by `cp -al` and `cp -rL`.
- 2,000 releases with 36,000 reads alongside, and 200,000 drugs, where each command took under 1.3 s.

Real sudo, a second account and a real power cut still haven't been tried.
