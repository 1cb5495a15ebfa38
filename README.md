# pump-limits

An infusion pump warns about a dose that's outside a drug's warning limits, and refuses one that's
outside its hard limits. This program lets a hospital pharmacy edit those limits and release them to
its wards. A ward's table goes live only after two people who didn't edit it have approved its exact
values. The drugs here are invented, and this isn't a certified medical device.

## Try it
Run this from the project's folder. Ann sets a drug's limits, Bob and Cy approve them, and Ann releases
them. In real use sudo tells the program who is who, and here `as` stands in for it.

```sh
stet build
export PUMP_LIMITS_STORE=$(mktemp -d)
as() { uid=$1 name=$2; shift 2; SUDO_UID=$uid SUDO_USER=$name tmp/main "$@"; }

as 61001 ann add-ward icu
as 61001 ann set shared zorvex mg/h 1 2 8 10
tmp/main review icu    # shows what changed, and ends with a code that approves just that
code=$(tmp/main review icu | sed -n 's/^To approve: .* //p')
as 61002 bob approve icu "$code"
as 61003 cy approve icu "$code"
as 61001 ann release
cat "$PUMP_LIMITS_STORE/live/icu.csv"
```

The last two commands print this:

    Release 1 is live.
    icu: published (edited by ann; approved by bob, cy)
    drug,unit,hard_min,warn_min,warn_max,hard_max
    zorvex,mg/h,1,2,8,10

## How it works
An **entry** is one drug's unit and four limits. Every ward inherits the **shared** entries, and can
**override** any of them with an entry of its own. The result is that ward's **table**.

Edits go into a **draft**, and the pumps use only the **live** tables. When a ward's draft table differs
from its live one, the ward has a **change** waiting. Editing that table again voids the change's
approvals. A **release** makes every change with two approvals live, and holds the others back.

Your edit of an entry is **unreleased** until a table that includes it goes live. It stays unreleased
even if a colleague replaces your values first.

A change's **editors** are the people who had a hand in it, and none of them may approve it. You become
one by changing the ward's table. You also become one if your unreleased edit comes into the change, as
when a colleague adds a ward that inherits it.

A shared change is **kept out** of a ward if the ward's override allows more than the shared entry now
does. That needs no approval, since the ward's table stays as it is. So `status`, the reviews and
`release` point it out:

    nicu: own zorvex (set by dee) overrides a shared change

The line stays until the override is removed or no longer allows more, or until a table that was drafted
since the shared change is released for that ward. Dee is an editor of any such table.

NOTES.md has the exact rules for editors and for these lines.

## Commands
PLACE is a ward's name or the word `shared`. `--help` gives every operand.

| Command | What it does |
|-|-|
| `set PLACE DRUG …`, `unset PLACE DRUG` | Writes or removes one entry. |
| `import PLACE` | Writes each entry of the CSV on standard input, which has the header shown above. |
| `add-ward WARD`, `remove-ward WARD` | Adds a ward, or removes one that has never been released. |
| `copy-ward FROM NEW` | Adds a ward with copies of FROM's own entries, in your name and with no approvals. |
| `show PLACE` | Prints the draft table, or with `--overrides` just the ward's own entries. |
| `status` | Says which wards have changes, and who has edited and approved them. |
| `review WARD`, `approve WARD CODE` | Shows one ward's change, and approves it. |
| `review-all [WARD…]` | Shows each difference once, for the named wards or all that need an approval. |
| `approve-all CODE WARD…` | Approves those wards, skipping any that you've edited or already approved. |
| `release` | Publishes the approved tables, with a record of their editors and approvals. |
| `verify` | Checks the live tables against that record. |

`review-all` uses headings such as `changed zorvex in er, icu (shared, wider)`. `own` or `shared` says
whose entry gives the new values. `wider` marks a changed entry with another unit, a lower minimum or a
higher maximum than the live one, hard or warning. An added or removed drug is never marked as wider.

The exit code is 1 if a rule refuses the command, 2 for bad input, and 3 for damaged files or a failed
file operation. After a 3 or a kill, the command has happened wholly or not at all, and `status` shows
which.

## Install it
`stet release` builds out/main, which you install as /usr/local/bin/pump-limits. It keeps its files in
the **store**, which is the folder /var/lib/pump-limits. Give that folder, with mode 755, to a service
account, and let staff run just this program as that account:

    %pharmacy ALL = (pump-limits) /usr/local/bin/pump-limits

Staff then write `sudo -u pump-limits pump-limits approve …`, and can't write the files themselves.
Don't give them `SETENV`. Every account may read the store, so commands that only read need no sudo.
The same user ID or the same name means the same person, so it's safe to rename an account or to make
it again.

    draft.json            the entries, and the changes that are waiting
    releases/000001/      WARD.csv for each ward, and evidence.json: hashes, editors and approvals
    live                  a link to the live release
    lock                  empty, and only the owner can open it: writers take turns by it
    turn-…/, next         a writer's work in progress; later writers clear up what a kill leaves

Whatever feeds the pumps should follow `live` once, and then read that folder, which never changes.
evidence.json ends with a checksum, which is what `head -n -2 evidence.json | sha256sum` prints. Any
change to the bytes of a live table or its evidence is damage.

Back the store up and restore it as a whole, with its owner and modes. A backup may leave out `lock`,
which the next writer makes again. If other accounts can open `lock`, then edits, approvals and releases
are refused until it's removed. That's safe at any time, though a command that was under way may change
nothing and tell you to run it again.

## What's proved
The compiler proves these rules for every input. Each proof covers what one command decides, and trusts
the standard library. None shows that a command finishes.

- Warning limits lie within hard limits.
- A ward's table is the shared entries, with its overrides in their place.
- Every released table has approvals of its exact contents, for that ward, from two different user IDs.
  Neither belongs to one of its recorded editors.
- An approval is accepted just when it quotes the current code, and comes from someone with neither the
  user ID nor the name of an editor or an earlier approver. `approve-all` does the same for each ward.
- An edit writes just what was asked, or nothing. It voids the approvals of every ward whose table it
  changes, and of no other. A copied ward starts with the same table as its original.
- Whoever changes a ward's table is an editor of its change, and so is everyone whom the ward's kept-out
  lines then name. Editors stay until the change ends, and a copy takes its original's editors.
- Suppose that you were the last to edit an entry, after a ward's live table was drafted. If that entry
  makes the ward's table differ from the live one, then after any edit you're an editor of its change,
  at least by user ID. For a ward's first table, this covers only its own entries.
- A review compares the very tables that its code stands for. It finds every difference, with the exact
  values, and every shared change that those wards keep out.
- No edit clears a kept-out line while the override still allows more. A release clears one only by
  publishing that ward's approved table, drafted since the shared change.
- A release has the draft's table for each ward with two approvals, and leaves every other ward as it
  was. A ward's file is only ever given the exact values of its approved table.

`stet prove --list-claims` lists these claims and the finer ones.

## What's only tested
- Reading your command and its numbers, identifying you, checking permissions and printing are only
  tested. So is the text of a review, and that each command really saves or publishes what it decided.
- A kill, a power cut or a failing disk leaves an edit, an approval or a release whole or undone. That's
  simulated at each file operation, and `release` and `approve-all` are also really killed.
- Commands that run at once don't undo each other, even if `lock` is removed. A reader delays nobody,
  and sees one real state of the store.
- Nobody approves their own edit by a roundabout series of commands. The proofs cover only some of the
  ways in which an unreleased edit makes an editor, and they believe the saved authors. So tests search
  short histories for a way round, and compare random ones with a simple model. Only tests show that
  nobody is made an editor without cause.
- Different tables have different files, and different reviews have different codes. Both rest on SHA-256.
- A change to any byte of the live evidence is found.

Every command also checks that the live tables match their evidence. All but `verify` check that the
draft fits its waiting changes and the live release, which the proofs rely on.

Real sudo, a second real account and a real power cut haven't been tried.

## Limits
**People**
- Root and the service account are trusted, since they can write the store's files.
- Someone who changes both their user ID and their name can't be recognized.
- Values that someone types or imports count as theirs alone. If a colleague pipes `show nicu` into
  `import picu`, you can approve your own numbers there.
- If every ward has at some time overridden a drug, edits of its shared entry never count as released.
  So their authors pile up as editors of new wards.

**Editing**
- `remove-ward` drops a new ward's entries and approvals without saying so.
- A CSV that's cut inside its last number can be imported, so 100 may arrive as 10. `05` is read as 5,
  and `1.000` as 1. Only the reviewers would catch these.
- A stalled writer holds up the others for as long as it stalls. They print advice about WASI while they
  wait, which doesn't apply here.

**Releases and files**
- `verify` checks only the live release. It passes if an older one is lost, or if every one is lost
  along with the `live` link.
- A killed release can leave a whole folder in releases/ that was never live. Only the `next` link marks it.
- If a release is killed just after going live, moving `live` back by hand can lose it. Until the next
  edit, approval or release, that makes it count as unfinished, and a later release replaces it.
- An older draft.json that's restored alone can revive voided approvals. Before the first release, a
  missing one counts as an empty store.
- The permissions of the folders above the store aren't checked.
- A stray file in the live folder, even a text editor's swap file, counts as damage.
- The checksum doesn't stop forgery, since whoever can write the evidence can replace or remove it.
- The store has to be on one file system.

**Upgrades**
- Upgrade while no command is running, or an edit may be lost. Going back to an earlier version isn't
  supported once this one has saved the draft or released.
- A change that was waiting at an upgrade keeps its editors and approvals. It may have too few editors,
  or count one person twice. Releasing it may clear a kept-out line that names an approver, or that its
  review never showed. So read `status` before releasing it.
- Earlier versions recorded only the last edit of each entry, so those before it make no editors.
- Releases from earlier versions have no checksum. The next release copies their record as it finds it.

**Size**
- With 3,000 drugs in 60 wards, a command takes 0.1 to 0.5 s, or 1.5 s if it changes every entry.
  `review-all` takes up to 1 s and 200 MB if every entry has changed differently in every ward.
