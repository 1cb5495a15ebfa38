# Notes

## Rules that must always hold
1. No changed table goes live unless two different people, neither of them its editor, approved its
   exact values. Nobody approves a change that their own unreleased edit made, or that clears a
   kept-out line naming them.
2. Warning limits lie within hard limits.
3. A ward's table is the shared entries, with the ward's own in place of those that it overrides.
4. A reviewer approves only what was shown. The `review` or `review-all` that gave their code showed
   every difference from each ward's live table, under that ward's name.
5. An edit voids the approvals of every ward whose table it changes. Every other ward keeps its
   approvals and its code.
6. `copy-ward FROM NEW` changes no table but NEW's. Straight after it, `show NEW` prints just what
   `show FROM` does, with or without `--overrides`.
7. A shared change that a ward keeps out stays in `status` until the ward's entry no longer keeps it
   out, or a table whose review showed it is released.
8. A release publishes every approved table, and every other ward keeps the table that it had.
9. A published release never changes, and `verify` passes one that has a checksum only with its
   record as published.
10. After a kill or a failure, a command has happened wholly or not at all, even one that approves
    many wards or copies many entries, and the live release has a complete and matching approval record.
11. Commands that run at once never undo each other or show a mix of two states, even if `lock` is
    removed.
12. An account that can only read the store can't delay anyone's command.

README.md's limits say how rules 1 and 7 apply to a change that was waiting at an upgrade.

## Other rules

### Editors
- All of these are a change's editors, so a pharmacy needs two people who stay out of each change:
  - everyone whose edit changed the ward's table since it last matched the live one
  - for each drug that differs from the live table, whoever last set or unset the ward's entry for
    it, or the shared entry that the ward inherits, since that table was drafted. For a ward with no
    live table, this covers only its own entries
  - everyone with an unreleased edit of a shared entry that comes into the change by `add-ward`,
    `copy-ward` or an override's removal, however long ago, and even if their values were replaced.
    If it comes in by being edited again, this covers the edits since the live table was drafted
  - for a copy's first table, everyone with an unreleased edit of the original ward's own entries,
    and every editor of the change that the original had waiting
  - whenever an edit changes the ward's table, everyone whom its kept-out lines then name, however
    old the override, and anyone else with an unreleased edit of those overrides
- An edit of a shared entry is *released* if some ward that has never overridden the drug has a live
  table that was drafted since, and it stays so once it's replaced. An edit of a ward's own entry is
  released once that ward has such a table. Setting and unsetting are both edits.
- The author of a released shared entry may approve it for another ward, when a colleague adds the
  ward or removes its override, even if only one ward has accepted the entry.
- An edit that leaves a table as it is, but would make one of its approvers an editor, is refused
  until the change is released or altered. That happens when an override with the shared values is
  set or unset.
- An edit that takes a ward back to its live table ends the change, and clears its editors.
- An editor is shown once, and the evidence lists each account that they edited with.
- Entries from a version that didn't number them count as older than every release, and nobody is
  recorded as having unset one then.

### Entries and wards
- An override replaces the whole entry, so that a shared change of unit can never be mixed with a
  ward's old numbers. A ward can't opt out of a shared drug.
- Writing the values that an entry already has voids nothing, and doesn't change its author.
- `import` adds and replaces entries, and removes none. One bad or repeated row refuses the file.
- A limit is zero or more, with at most 6 decimal places, and is never rounded. `.5`, `5.` and `1e3`
  are refused. A warning limit may equal a hard limit. Units are compared as they're written, and
  never converted.
- Names of drugs and wards are lower-case letters, digits and hyphens, and begin with a letter. No
  ward is called `shared`, and a ward's name has at most 251 bytes, to fit in a file's name.
- `copy-ward` copies even an override with the shared values, but not one that FROM has unset. No
  later edit of either ward reaches the other.
- A copy is refused with exit 1 if FROM doesn't exist, or else if NEW does. A name that `add-ward`
  wouldn't take is exit 2 in either place.

### Kept-out lines
- One person may keep a shared change from reaching a ward, by an override with the ward's live values.
- A ward *keeps out* a shared change to a drug when all of these hold:
  - it has its own entry for the drug
  - the shared entry was set or unset since the ward's live table was drafted, or at any time if the
    ward has no live table. Rewriting the same values doesn't count
  - the shared entry is now unset, or the ward's has another unit, a lower minimum or a higher
    maximum, hard or warning
- `status` and `release` end with the lines that remain, by ward and then drug. `review` has its
  ward's just before "To approve:", or after "same as live". `review-all` has those of the named
  wards, or else of all wards, even after "Nothing to review."
- A line that appears while the table stays the same voids nothing and blocks nothing, and releasing
  that table doesn't clear it.

### Reviews and approvals
- A voided approval stays void, even if the table is changed back.
- An approval can't be withdrawn, except by an edit of the table. A third person may add theirs.
- `review-all` covers a named ward even if it's ready to release. It prints the wards' `status` lines,
  which of them have no live table, the blocks, what's kept out and the command that approves them.
  Wards are always in order of name.
- A block is one difference from the live table. Wards share it just when the drug, the live values,
  the proposed values and `own` or `shared` all agree. A removal is neither `own` nor `shared`.
  Blocks are sorted by drug, and then by first ward.
- The code of several wards is the SHA-256, in lower-case hex, of their own codes in order of ward,
  each followed by a newline. So it outlasts whatever leaves those alone: other people's approvals,
  edits of other wards, and an override with the shared values, which only swaps `own` and `shared`.
- `approve-all` approves nothing unless its code is that of just the named wards' present changes,
  even if the ward that's been edited would be skipped. Its approvals are ordinary ones. If it would
  skip every ward, it's refused, with the reason for each.
- `review-all` and `approve-all` refuse a named ward that doesn't exist or has no change, with exit 1.
  As in `review`, `shared` counts as a ward that doesn't exist. A repeated or malformed name is exit 2,
  and so is `approve-all` with no ward.

### Releases and the store
- Anyone whom sudo lets in may edit, approve and release, except root and the store's owner. An editor
  may release. With nothing approved, `release` succeeds and does nothing.
- Old releases are kept. Going back to an old table is an edit, which needs approval like any other.
  A `live` link that was moved back by hand is damage, except as README.md's limits say.
- A damaged store is never repaired or overwritten. Commands refuse it until it's restored.
- A store is refused if anyone but its owner and root may write its folder, the draft, `releases` or
  the live release. The message names the first such path. Older releases aren't checked.
- `show`, `status`, `review`, `review-all` and `verify` wait for nobody, and never report damage just
  because an edit or a release is under way.
- If `lock` is removed while commands run, one that starts writing overtakes any that's under way.
  That one has either been carried out, or changes nothing and exits with 1. Two that start together
  may both do so.
