# Reviews

## 2027-01-08, of a6f45bc
There are two bugs, both seen in the built program. `as` is the function in README.md's trial. Each
case begins with a new store, in which nicu is live:

```sh
code() { "$PROGRAM" review "$1" | sed -n 's/^To approve: .* //p'; }
approve() { as 61002 bob approve "$1" "$(code "$1")"; as 61003 cy approve "$1" "$(code "$1")"; }
as 61001 ann set shared zorvex mg/h 1 2 8 10
as 61001 ann add-ward nicu
approve nicu
as 61001 ann release
```

### Bug 1: you can approve your own unreleased limit once a colleague has touched its entry
```sh
as 61004 dee set nicu zorvex mg/h 1 2 8 1000   # Dee raises hard_max from 10
as 61005 eve set nicu zorvex mg/h 1 3 8 1000   # Eve changes only warn_min
as 61005 eve copy-ward nicu picu
as 61004 dee approve picu "$(code picu)"
as 61002 bob approve picu "$(code picu)"
as 61001 ann release
```
**Right answer:** Dee's approval is refused, as it is for the very same table in nicu, and for picu
without Eve's `set`. README.md says that "anyone whose edit of FROM's own entries hasn't been released
yet is an editor of the copy too", and rule 1 of NOTES.md that "nobody approves a change that their
own unreleased edit made". NOTES.md's line on copies says only "last set or unset", which falls short
of both.

**What it did:** it printed `picu: published (edited by eve; approved by dee, bob)`. Dee's 1000 went
live with one approval besides her own, and `verify` called the record complete.

She could also approve her 1000, and it went live, in each of these:
- Eve changes warn_min back before the copy, so that every value is just as Dee wrote it.
- Both `set`s are of `shared`, and then Eve runs `add-ward picu`, or unsets a live ward's override.
- Dee sets it in `shared`, and Eve pipes `show nicu` into `import nicu` and then copies nicu.

### Bug 2: removing `lock`, as the program says to, can replace a live release or lose an edit
This needs the store's modes to be opened while a command is held up, as by Ctrl-Z or a stalled disk,
so it should be rare. Here strace holds it up. Neither the message nor README.md says to wait.
```sh
as 61001 ann set nicu zorvex mg/h 1 2 8 1000
approve nicu
SUDO_UID=61005 SUDO_USER=eve strace -f -o /dev/null \
  -e inject=fsync:delay_enter=4s:when=2 "$PROGRAM" release &
sleep 1
chmod -R a+r "$PUMP_LIMITS_STORE"
as 61004 dee set nicu zorvex mg/h 1 2 8 100    # refused: "… lock file, so remove it"
rm "$PUMP_LIMITS_STORE/lock"
as 61004 dee set nicu zorvex mg/h 1 2 8 100    # "voids approval by bob, cy"
approve nicu
as 61001 ann release                           # release 2 is live, with 100
wait
cat "$PUMP_LIMITS_STORE/live/nicu.csv"
```
**Right answer:** 100 is live. A voided approval stays void, a release's folder "never changes", and
by rule 10 commands that run at once lose no edit or approval.

**What it did:** Eve's release exited 0, and release 2 now held the voided 1000. Ann's release and
its evidence were gone. `verify` passed, and `status` said that the store was damaged.

With Eve's `set nicu ambrel mL/h 0 5 50 100` held up instead (`inject=unlinkat:delay_enter=4s:when=1`),
she and Dee were both told "Saved.", and Dee's entry was lost with no warning.

### For the owner to decide
These look deliberate, or follow from a gap that the documents name. I saw each of them.
- If Eve pipes `show nicu` into `import picu`, Dee can approve her own unreleased nicu values there.
- Once Dee's override is released in nicu, she can approve it for a copy, which nobody had reviewed
  it for.
- A shared entry can count as released although no review showed that edit. Ann tightens one, and
  only nicu releases it. Dee puts the old values back, which icu still has live. After any other
  release of icu, even one that Dee approved, she can approve them for a new ward.
- One person can undo a ward's fully approved tightening, by overriding it with the live values. A
  kept-out line is all that remains.
- A writer that's held up blocks every release, silently and with no time limit.
- A change that was waiting at an upgrade (from bc0eaf0) went live on its maker's approval. Releasing
  another cleared a kept-out line that its review never showed.
- An older draft.json, put back by itself, makes voided approvals good again. Before the first
  release, a missing draft.json counts as an empty store, and not as damage.
- A CSV that's cut off inside its last number, as `…,10` for `…,100`, is imported. Only the review
  would catch it.

### Tried, with no bug found
- 500 random runs of 70 steps, against a separate model of tables, copies, voided approvals, releases
  and rule 8.
- 285 runs of `copy-ward` and `release` with a real SIGKILL, EIO or ENOSPC at a file call. 160 copies,
  edits and reviews at once, 40 of them copies to the same name.
- Numbers at and past their limits; CSV with a byte-order mark, CR, NUL, open quotes, blank lines and
  repeats; wards called `evidence`, `live` and `help`, or with 251 bytes; a ward copied to itself.
- A draft or a live table cut short, a linked store or draft, `live` moved back or removed, closed or
  full standard streams, and a deleted working folder.
- 1,100 wards, and 161 wards with 3,000 overrides each (an 89 MB draft). There `status`, `approve-all`,
  `import` and `release` each took under 1.5 s.

Real sudo and a second account weren't tried.
