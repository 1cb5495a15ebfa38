// The tables as they're being edited, with a change for each ward whose table isn't the live one.
import json { Json }
import ./accounts { Account }
import ./changes { Approval, Approved, Change, Proposal }
import ./editor_rules as rules
import ./editors
import ./layers { BadEdit, Edit, Layers }
import ./limits { Name }
import ./releases { Release }
import ./sheets { Sheet, Table }
import ./tables

pub type Draft {
  edit_count: Size,
  pub readonly layers: Layers,
  pub readonly pending: Map<Name, Change>,
}
  claim every ward, change in @pending { change.proposal.ward == ward }

pub Draft is Json {
  is_saved = true
  removed = ["copied_authors"]
}

pub fn Draft.new() -> Draft { Draft { edit_count: 0, layers: Layers {}, pending: Map() } }

// Whether the ward is in both, with the same limits for every drug.
pub spec fn same_table(was: Layers, now: Layers, ward: Name) -> Bool {
  was.wards.get(ward) is some(before) and now.wards.get(ward) is some(after) and every drug: Name {
    tables.limits_for(was.common, before, drug) == tables.limits_for(now.common, after, drug)
  }
}

// Whether a change, if there is one, has no approvals and has this person among its editors.
spec fn is_fresh(change: Change?, editor: Account) -> Bool {
  if change is some(fresh) {
    fresh.approvals.size == 0 and fresh.proposal.editors.has(editor)
  }
}

// Whether a change, or the lack of one, is as it was, except that it may have gained editors.
spec fn is_kept(was: Change?, now: Change?) -> Bool {
  before = was else return now is none
  now is some(after)
    and after.approvals == before.approvals
    and after.proposal == Proposal { ..before.proposal, editors: after.proposal.editors }
    and before.proposal.editors.is_prefix_of(after.proposal.editors)
}

// Whether a ward's change, if it has one, names its recent authors at least by user ID.
spec fn names_recent_user_ids(change: Change?, entries: Layers, ward: Name, live: Release) -> Bool {
  if change is some(found) {
    rules.has_recent_user_ids(found.proposal.editors, entries, ward, live)
  }
}

// Whether a ward's change, if it has one, names the very accounts whose entries are behind it after
// an edit. One that the edit left alone gains nobody, so it may have only its recent authors' IDs.
spec fn names_authors(
  change: Change?,
  was: Layers,
  now: Layers,
  ward: Name,
  live: Release,
) -> Bool {
  named = change?.proposal.editors else return true
  is_left_alone = same_table(was, now, ward) and rules.is_untouched(was, now, ward)
  (is_left_alone or rules.has_recent_authors(named, now, ward, live))
    and rules.has_inherited_authors(named, was, now, ward, live)
    and rules.has_replaced_authors(named, was, now, ward, live)
}

// Whether a ward's change, if it has one, names everyone who's behind what that ward keeps out.
spec fn names_kept_out_authors(
  change: Change?,
  entries: Layers,
  ward: Name,
  live: Release,
) -> Bool {
  if change is some(found) {
    rules.has_kept_out_authors(found.proposal.editors, entries, ward, live)
  }
}

// Whether a copy's change, if it has one, names everyone whom it has to take from the original.
spec fn Draft.passes_on_editors(self, from: Name, copied: Change?, live: Release) -> Bool {
  if copied is some(change) {
    rules.has_editors_of_original(change.proposal.editors, self, from, live)
  }
}

spec fn keeps_editors(was: Change?, now: Change?) -> Bool {
  if was is some(before) and now is some(after) {
    before.proposal.editors.is_prefix_of(after.proposal.editors)
  }
}

spec fn has_approved(account: Account, change: Change?) -> Bool {
  change is some(found)
    and any approval in found.approvals { approval.person.is_same_person(account) }
}

pub fn Draft.apply(edit self, action: Edit, editor: Account, live: Release) {
  proved require @has_every_editor(live)  // Loading a draft makes sure of this.

  // After any edit, every change names its recent authors, at least by user ID.
  claim every ward, change in @pending {
    rules.has_recent_user_ids(change.proposal.editors, @layers, ward, live)
  }

  // An edit voids the approvals of every ward whose table it changes, and of no other ward.
  claim if succeeds {
    every ward: Name {
      if same_table(old @layers, @layers, ward) {
        is_kept((old @pending).get(ward), @pending.get(ward))
      } else {
        is_fresh(@pending.get(ward), editor)
      }
    }
  }

  // Each change keeps its editors, and gains the authors of the entries that are now behind it.
  claim if succeeds {
    every ward: Name {
      keeps_editors((old @pending).get(ward), @pending.get(ward))
        and names_authors(@pending.get(ward), old @layers, @layers, ward, live)
    }
  }

  // Adding a ward or removing an override never lets anyone approve their unreleased shared edit.
  claim if succeeds {
    every ward, change in @pending {
      rules.has_surely_unreleased_authors(change.proposal.editors, old @layers, @layers, ward, live)
    }
  }

  // Releasing a new table clears its ward's kept-out lines, so nobody behind one may approve it.
  claim if succeeds {
    every ward: Name {
      same_table(old @layers, @layers, ward)
        or names_kept_out_authors(@pending.get(ward), @layers, ward, live)
    }
  }

  // A copy leaves every other ward's table, approvals and code as they were.
  claim if succeeds and action is :copy_ward(_, new) {
    every ward, _ in old @layers.wards {
      ward != new
        and same_table(old @layers, @layers, ward)
        and is_kept((old @pending).get(ward), @pending.get(ward))
    }
  }

  // Nobody can approve a copy of their own unreleased entry, or of a change that they've edited.
  claim if succeeds and action is :copy_ward(from, new) {
    (old self).passes_on_editors(from, @pending.get(new), live)
  }

  // Each table that it changes is put up for approval, unless it's now the live one.
  claim if succeeds {
    every ward: Name {
      if @layers.wards.has(ward) and not same_table(old @layers, @layers, ward) {
        @matches_live(ward, live)
      }
    }
  }

  // It writes just what was asked, under a number that no earlier edit had.
  claim if succeeds {
    @edit_count == old @edit_count + 1
      and @layers.is_edit_of(old @layers, action, editor, @edit_count, live)
  }

  claim if fails { identical(self, old self) }
  claim if action is :remove_ward(ward) and live.wards.has(ward) { fails }

  // An edit that names the right things is only refused to protect a live table or an approval.
  claim if fails reason {
    match reason {
      :ward_is_live(ward) => action == :remove_ward(ward) and live.wards.has(ward)
      :approver_would_be_editor(ward, approver) => has_approved(approver, @pending.get(ward))
      else => not @layers.allows(action)
    }
  }

  if action is :remove_ward(ward) and live.wards.has(ward) { fail BadEdit.ward_is_live(ward) }
  var edited = copy @layers
  edited.apply(action, editor, @edit_count + 1, live)

  var pending = Map<Name, Change>()
  for ward, overrides in edited.wards {
    invariant every name: Name {
      if not edited.wards.has(name) or _rest.has(name) {
        not pending.has(name)
      } else if same_table(@layers, edited, name) {
        is_kept(@pending.get(name), pending.get(name))
      } else {
        is_fresh(pending.get(name), editor)
      }
    }

    invariant every name: Name {
      keeps_editors(@pending.get(name), pending.get(name))
        and names_authors(pending.get(name), @layers, edited, name, live)
    }

    invariant every name: Name { names_recent_user_ids(pending.get(name), edited, name, live) }

    invariant every name: Name {
      if edited.wards.has(name) and not _rest.has(name) and not same_table(@layers, edited, name) {
        is_change_for(pending.get(name), edited, name, live)
      }
    }

    invariant every name: Name {
      same_table(@layers, edited, name)
        or names_kept_out_authors(pending.get(name), edited, name, live)
    }

    invariant if action is :copy_ward(from, new) {
      @passes_on_editors(from, pending.get(new), live)
    }

    rows = tables.effective(edited.common, overrides)
    change = if @layers.table_of(ward) == rows {
      @kept_change(edited, ward, live)
    } else {
      @new_change(action, editor, edited, ward, rows, live)
    }

    if change is some(waiting) { pending[ward] = waiting }
  }

  self = Draft { edit_count: @edit_count + 1, layers: edited, pending }
}

// Returns the change, if any, of a ward whose table an edit has left as it was.
fn Draft.kept_change(self, edited: Layers, ward: Name, live: Release) -> Change? {
  proved require same_table(@layers, edited, ward)
  proved require names_recent_user_ids(@pending.get(ward), @layers, ward, live)
  claim if succeeds { names_recent_user_ids(result, edited, ward, live) }
  claim if succeeds { is_kept(@pending.get(ward), result) }
  claim if succeeds { names_authors(result, @layers, edited, ward, live) }
  claim if fails reason {
    reason is :approver_would_be_editor(named, approver)
      and named == ward
      and has_approved(approver, @pending.get(ward))
  }

  var change = copy try @pending.get(ward)

  // An edit that doesn't reach a ward adds no editor, even one that an earlier version left out.
  if not editors.is_reached(@layers, edited, ward) {
    prove every drug: Name {
      @layers.wards[ward].get(drug) == edited.wards[ward].get(drug)
    }

    return change
  }

  // This edit may not void an approval, so it's refused if it would make one unfair.
  joining = editors.of_entries(@layers, edited, ward, live)
  change.add_editors(joining) catch e { fail BadEdit.approver_would_be_editor(ward, e.editor) }
  change
}

// Returns the change that puts up a ward's new `rows` for approval, or none if they're live.
fn Draft.new_change(
  self,
  action: Edit,
  editor: Account,
  edited: Layers,
  ward: Name,
  take rows: Table,
  live: Release,
) -> Change? {
  proved require edited.wards.get(ward) is some(overrides)
    and identical(rows, tables.effective(edited.common, overrides))
  claim is_fresh(result, editor) and is_change_for(result, edited, ward, live)
  claim if result is some(change) { change.proposal.ward == ward }
  claim keeps_editors(@pending.get(ward), result)
  claim names_recent_user_ids(result, edited, ward, live)
  claim names_authors(result, @layers, edited, ward, live)
  claim names_kept_out_authors(result, edited, ward, live)
  claim if action is :copy_ward(from, _) { @passes_on_editors(from, result, live) }

  if live.wards.get(ward) is some(approved) and approved.sheet.rows == rows { return none }
  Change(Proposal {
    ward,
    edit_number: @edit_count + 1,
    replaces: live.digest_of(ward),
    contents: Sheet(rows).digest,
    editors: editors.of_new_table(self, action, editor, edited, ward, live),
  })
}

pub data NothingPending { ward: Name }

pub fn Draft.approve(edit self, ward: Name, approver: Account, code: Str, now: Moment) {
  claim succeeds == ((old @pending).get(ward) is some(change) and change.accepts(approver, code))
  claim if fails { self == old self }

  // The ward's change gains this one approval, and nothing else in the draft is touched.
  claim if succeeds {
    (old @pending).get(ward) is some(was)
      and @pending.get(ward) is some(change)
      and change.proposal == was.proposal
      and change.approvals
        == was.approvals + [Approval { person: approver, at: now, contents: was.proposal.contents }]
  }

  claim every other: Name {
    other == ward or @pending.get(other) == (old @pending).get(other)
  }

  claim identical(@layers, old @layers) and @edit_count == old @edit_count

  edit change = @pending.get(ward) else fail NothingPending { ward }
  change.approve(approver, code, now)
}

// Returns the release that follows `live`, or none if no change has enough approvals.
pub fn Draft.next_release(self, live: Release) -> Release? {
  proved require @has_every_editor(live)
  claim (result is none) == every ward: Name { not is_ready(@pending.get(ward)) }
  claim if result is some(next) { next.number == live.number + 1 }

  // Each approved ward gets the table in the draft, and every other ward stays as it was.
  claim if result is some(next) {
    every ward: Name {
      if is_ready(@pending.get(ward)) {
        @is_published_as(ward, next.wards.get(ward))
      } else {
        identical(next.wards.get(ward), live.wards.get(ward))
      }
    }
  }

  // No table goes live on the approval of someone whose own entries made the change.
  claim if result is some(next) {
    every ward, approved in next.wards {
      identical(next.wards.get(ward), live.wards.get(ward))
        or every approval in approved.change.approvals {
          rules.is_bystander(approval.person, @layers, ward, live)
        }
    }
  }

  if not @pending.any((_, change) => change.has_enough_approvals()) { return none }
  var next = live.successor()
  for ward, change in @pending {
    invariant next.number == live.number + 1
    invariant every name: Name {
      if is_ready(@pending.get(name)) and not _rest.has(name) {
        @is_published_as(name, next.wards.get(name))
      } else {
        identical(next.wards.get(name), live.wards.get(name))
      }
    }

    if change.has_enough_approvals() { next.put(@approved(ward, change)) }
  }

  next
}

spec fn is_ready(change: Change?) -> Bool { change is some(found) and found.approvals.size >= 2 }

// Whether this is the ward's effective table, with its pending change as the evidence.
spec fn Draft.is_published_as(self, ward: Name, published: Approved?) -> Bool {
  published is some(approved)
    and @pending.get(ward) == approved.change
    and @layers.wards.get(ward) is some(overrides)
    and every drug: Name {
      approved.sheet.rows.get(drug) == tables.limits_for(@layers.common, overrides, drug)
    }
}

fn Draft.approved(self, ward: Name, change: Change) -> Approved {
  rows = @layers.table_of(ward) else panic("a pending change has a ward")
  Approved.of(Sheet(rows), change) else panic("a pending change is of its ward's table")
}

// What's saved for a ward is something that no edit could have left.
pub data Mismatch { ward: Name }

// Whether a ward's table is the one that its change puts in place of the live one, or if it has no
// change, the live one. A ward that isn't in the draft can have neither.
pub spec fn Draft.matches_live(self, ward: Name, live: Release) -> Bool {
  is_change_for(@pending.get(ward), @layers, ward, live)
}

spec fn is_change_for(pending: Change?, entries: Layers, ward: Name, live: Release) -> Bool {
  overrides = entries.wards.get(ward) else return pending is none and not live.wards.has(ward)
  rows = tables.effective(entries.common, overrides)
  change = pending else return live.wards.get(ward)?.sheet.rows == rows
  change.proposal.replaces == live.digest_of(ward)
    and change.proposal.contents == Sheet(rows).digest
}

// Whether each change names the recent authors of the entries behind it, and the next edit will
// count as recent.
pub spec fn Draft.has_every_editor(self, live: Release) -> Bool {
  (every ward, _ in @layers.wards { live.edit_number_of(ward) <= @edit_count })
    and every ward, change in @pending {
      rules.has_recent_user_ids(change.proposal.editors, @layers, ward, live)
    }
}

// Checks that a saved draft has lost no editor. One whose count is behind the live release's is an
// older copy, and its next edits would pass for old ones.
pub fn Draft.check_editors(self, live: Release) {
  claim if succeeds { @has_every_editor(live) }

  for ward, _ in @layers.wards {
    if live.edit_number_of(ward) > @edit_count { fail Mismatch { ward } }
  }

  for ward, change in @pending {
    named = change.proposal.editors
    authors = editors.recent_authors(@layers, ward, live)
    if not authors.all(author => accounts.has_user_id_for_older_stores(named, author)) {
      fail Mismatch { ward }
    }
  }
}

// Checks a saved draft against the live release, and drops the changes that have been released.
// A release leaves that to the next command, so that it doesn't have to save the draft as well.
pub fn Draft.reconcile(edit self, live: Release) {
  // A change is dropped just when its table is live, and nothing else in the draft is touched.
  claim every ward: Name {
    was = (old @pending).get(ward)
    @pending.get(ward) == if was?.proposal.contents == live.digest_of(ward) { none } else { was }
  }

  claim identical(@layers, old @layers) and @edit_count == old @edit_count

  // A draft is refused just when one of its wards doesn't match.
  claim if succeeds {
    every ward: Name { @matches_live(ward, live) }
  }

  claim if fails mismatch { not @matches_live(mismatch.ward, live) }

  @pending.retain((ward, change) => live.digest_of(ward) != change.proposal.contents)
  for ward in @pending.keys() + live.wards.keys() {
    if not @layers.wards.has(ward) { fail Mismatch { ward } }
  }

  prove every ward, _ in @pending { @layers.wards.has(ward) }
  prove every ward, _ in live.wards { @layers.wards.has(ward) }
  prove every ward: Name {
    if @pending.has(ward) or live.wards.has(ward) { @layers.wards.has(ward) }
  }

  for ward, overrides in @layers.wards {
    invariant every name: Name { _rest.has(name) or @matches_live(name, live) }

    rows = tables.effective(@layers.common, overrides)
    matches = if @pending.get(ward) is some(change) {
      change.proposal.replaces == live.digest_of(ward)
        and change.proposal.contents == Sheet(rows).digest
    } else {
      live.wards.get(ward) is some(approved) and approved.sheet.rows == rows
    }

    if not matches { fail Mismatch { ward } }
  }
}
