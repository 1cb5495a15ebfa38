import ./changes { NotApproved }
import ./kept_out
import ./samples { ann, bob, cy, dee, eve, noon, table_of }

fn Draft.approve_as(edit self, ward: Name, people: [Account]) {
  code = @pending[ward].proposal.code()
  for person in people { @approve(ward, person, code, noon) }
}

// Both wards are approved. icu inherits zorvex, and nicu overrides it.
fn approved_draft() -> Draft {
  var draft = Draft()
  draft.apply(:put(:common, table_of("zorvex", 5)), ann, Release.none_yet())
  draft.apply(:add_ward("icu"), ann, Release.none_yet())
  draft.apply(:add_ward("nicu"), ann, Release.none_yet())
  draft.apply(:put(:ward("nicu"), table_of("zorvex", 1)), ann, Release.none_yet())
  draft.approve_as("icu", [bob, cy])
  draft.approve_as("nicu", [bob, cy])
  draft
}

test "a shared edit voids approvals only where it has an effect" {
  var draft = approved_draft()
  draft.apply(:put(:common, table_of("zorvex", 6)), dee, Release.none_yet())
  expect draft.pending["icu"].approvals.is_empty()
  expect draft.pending["icu"].proposal.editors == [ann, dee]
  expect draft.pending["nicu"] == approved_draft().pending["nicu"]
}

test "an override with the shared values voids nothing" {
  var draft = approved_draft()
  draft.apply(:put(:ward("icu"), table_of("zorvex", 5)), dee, Release.none_yet())
  was = approved_draft().pending
  expect draft.pending["icu"].approvals == was["icu"].approvals
  expect draft.pending["icu"].proposal == Proposal { ..was["icu"].proposal, editors: [ann, dee] }
  expect draft.pending["nicu"] == was["nicu"]
}

test "changing a table back doesn't revive its approvals or its code" {
  var draft = approved_draft()
  old_code = draft.pending["icu"].proposal.code()
  draft.apply(:put(:common, table_of("zorvex", 6)), ann, Release.none_yet())
  draft.apply(:put(:common, table_of("zorvex", 5)), ann, Release.none_yet())
  expect draft.pending["icu"].approvals.is_empty()
  expect draft.approve("icu", bob, old_code, noon) fails NotApproved.wrong_code
}

test "nobody approves values that they wrote and a colleague uncovered" {
  var draft = approved_draft()
  draft.apply(:put(:common, table_of("zorvex", 500)), dee, Release.none_yet())
  draft.apply(:unset(:ward("nicu"), "zorvex"), ann, Release.none_yet())
  draft.apply(:add_ward("er"), ann, Release.none_yet())
  expect draft.approve_as(each("nicu", "er"), [dee]) fails NotApproved.is_editor
}

test "a removed ward takes its approvals with it" {
  var draft = approved_draft()
  draft.apply(:remove_ward("icu"), ann, Release.none_yet())
  expect draft.approve("icu", dee, "", noon) fails NothingPending { ward: "icu" }
  draft.apply(:add_ward("icu"), ann, Release.none_yet())
  expect draft.pending["icu"].approvals.is_empty()
}

fn Draft.release(edit self, live: Release) -> Release {
  next = @next_release(live) else panic("a change is approved")
  @reconcile(next)
  next
}

test "an unapproved ward keeps its table and its approval" {
  var draft = approved_draft()
  first = draft.release(Release.none_yet())
  draft.apply(:put(:common, table_of("ambrel", 9)), ann, first)
  draft.approve_as("icu", [bob])
  expect draft.next_release(first) is none

  draft.approve_as("nicu", [bob, cy])
  second = draft.release(first)
  expect second.wards["icu"].change == first.wards["icu"].change
  expect second.wards["icu"].sheet.rows == table_of("zorvex", 5)
  expect second.wards["nicu"].sheet.rows.size == 2
  expect draft.pending.keys() == ["icu"] and draft.pending["icu"].approvals.size == 1
}

test "the author of released values may approve them for a new ward" {
  var draft = approved_draft()
  live = draft.release(Release.none_yet())
  draft.apply(:add_ward("er"), bob, live)
  expect draft.pending["er"].proposal.editors == [bob]
  expect draft.apply(:remove_ward("icu"), bob, live) fails BadEdit.ward_is_live("icu")
}

test "a draft that no edit could have left is refused" {
  var draft = approved_draft()
  live = draft.release(Release.none_yet())
  var tampered = each(approved_draft(), copy draft)
  tampered.layers.apply(:put(:common, table_of("zorvex", 500)), ann, 5, live)
  expect tampered.reconcile(each(Release.none_yet(), copy live)) fails Mismatch { ward: "icu" }

  var empty = Draft()
  expect empty.reconcile(live) fails Mismatch { ward: "icu" }
}

const unnumbered_draft: [u8] = embed "samples/unnumbered-draft.json"

test "a draft from before entries were numbered keeps its approvals" {
  var draft = json.decode_saved<Draft>(unnumbered_draft)
  draft.reconcile(Release.none_yet())
  live = draft.release(Release.none_yet())
  expect live.wards["nicu"].sheet.text.ends_with("\nzorvex,mg/h,1,2,8,10\n")
}

test "an unnumbered shared entry is kept out until the ward has a live table" {
  var draft = json.decode_saved<Draft>(unnumbered_draft)
  var live = Release.none_yet()
  is_released = each(false, true)
  if is_released { live = draft.release(live) }
  draft.apply(:put(:ward("nicu"), table_of("zorvex", 100)), dee, live)
  expect kept_out.by_ward(draft.layers, "nicu", live).is_empty() == is_released
}

test "nobody approves an override of theirs that a shared edit hid for a while" {
  var draft = approved_draft()
  live = draft.release(Release.none_yet())
  hard_max = each(100, 1)  // 1 is live in nicu.
  draft.apply(:put(:common, table_of("zorvex", hard_max)), ann, live)
  draft.apply(:put(:ward("icu"), table_of("zorvex", hard_max)), dee, live)
  draft.apply(:put(:common, table_of("zorvex", 5)), ann, live)
  expect draft.approve_as("icu", [dee]) fails NotApproved.is_editor
}

test "nobody approves the removal of a drug that they unset" {
  var draft = approved_draft()
  var live = draft.release(Release.none_yet())
  draft.apply(:unset(:common, "zorvex"), dee, live)
  is_released_meanwhile = each(false, true)
  if is_released_meanwhile {
    draft.apply(:put(:ward("nicu"), table_of("ambrel", 9)), ann, live)
    draft.approve_as("nicu", [bob, dee])
    live = draft.release(live)
  }

  draft.apply(:unset(:ward("nicu"), "zorvex"), ann, live)
  expect draft.approve_as("nicu", [dee]) fails NotApproved.is_editor
}

test "whoever unsets an override is an editor of the drug's next change, and of no later one" {
  var draft = approved_draft()
  var live = draft.release(Release.none_yet())
  draft.apply(:put(:common, table_of("zorvex", 1)), ann, live)
  draft.apply(:unset(:ward("nicu"), "zorvex"), dee, live)
  draft.apply(:put(:common, table_of("zorvex", 5)), ann, live)
  expect draft.approve_as("nicu", [dee]) fails NotApproved.is_editor

  draft.approve_as("nicu", [bob, cy])
  live = draft.release(live)
  draft.apply(:put(:common, table_of("zorvex", 6)), ann, live)
  expect draft.pending["nicu"].proposal.editors == [ann]
}

test "a new ward's editors include the author of equal values that an edit uncovers" {
  var draft = approved_draft()
  draft.apply(:put(:common, table_of("zorvex", 1)), dee, Release.none_yet())
  draft.apply(:unset(:ward("nicu"), "zorvex"), ann, Release.none_yet())
  expect draft.approve_as("nicu", [dee]) fails NotApproved.is_editor
}

test "nobody approves a shared entry of theirs because another ward overrides with its values" {
  var draft = approved_draft()
  live = draft.release(Release.none_yet())
  draft.apply(:put(:common, table_of("zorvex", 1)), dee, live)  // 1 is nicu's own limit.
  draft.apply(:add_ward("er"), ann, live)
  expect draft.approve_as("er", [dee]) fails NotApproved.is_editor
}

test "a release of something else doesn't free the author of a hidden shared entry" {
  var draft = approved_draft()
  var live = draft.release(Release.none_yet())
  draft.apply(:put(:ward("icu"), table_of("zorvex", 1000)), ann, live)
  draft.approve_as("icu", [bob, cy])
  live = draft.release(live)

  draft.apply(:put(:common, table_of("zorvex", 1000)), dee, live)
  draft.apply(:put(:ward("nicu"), table_of("ambrel", 9)), ann, live)
  draft.approve_as("nicu", [bob, cy])
  live = draft.release(live)

  draft.apply(:unset(:ward("nicu"), "zorvex"), ann, live)
  expect draft.approve_as("nicu", [dee]) fails NotApproved.is_editor
}

test "nobody approves a new ward that lacks a drug because of their unreleased edit" {
  var draft = approved_draft()
  live = draft.release(Release.none_yet())
  draft.apply(:unset(:common, "zorvex"), dee, live)
  draft.apply(:add_ward("er"), ann, live)
  expect draft.approve_as("er", [dee]) fails NotApproved.is_editor
}

test "whoever set or unset an entry is an editor of a copy, unless that was released first" {
  var draft = approved_draft()
  var live = draft.release(Release.none_yet())
  (action, editors) = each(
    (Edit.put(:ward("nicu"), table_of("zorvex", 500)), [bob, dee]),
    (Edit.unset(:ward("nicu"), "zorvex"), [dee, bob]),
  )
  draft.apply(action, dee, live)
  draft.apply(:copy_ward("nicu", "picu"), bob, live)
  expect draft.pending["picu"].proposal.editors == editors

  draft.approve_as("nicu", [bob, cy])
  live = draft.release(live)
  draft.apply(:copy_ward("nicu", "hdu"), bob, live)
  expect draft.pending["hdu"].proposal.editors == [bob]
}

test "a copy passes those editors on, until it's released or removed" {
  var draft = approved_draft()
  var live = draft.release(Release.none_yet())
  draft.apply(:add_ward("er"), cy, live)
  draft.apply(:put(:ward("er"), table_of("zorvex", 500)), dee, live)
  draft.apply(:copy_ward("er", "picu"), ann, live)
  draft.apply(:remove_ward("er"), ann, live)
  draft.apply(:copy_ward("picu", "er"), ann, live)
  expect draft.pending["er"].proposal.editors == [ann, dee, cy]

  if each(true, false) {
    draft.approve_as("picu", [bob, eve])
    live = draft.release(live)
  } else {
    draft.apply(:remove_ward("picu"), ann, live)
    draft.apply(:add_ward("picu"), ann, live)
  }

  draft.apply(:copy_ward("picu", "hdu"), ann, live)
  expect draft.pending["hdu"].proposal.editors == [ann]
}

// An earlier version recorded only the first name of Ann's user ID, and let another account with
// her second name approve.
test "an old change gains no editor from an edit of other wards, and doesn't block it" {
  var draft = approved_draft()
  draft.layers.wards["nicu"]["zorvex"].author.name = each("anna", "bob")
  before = copy draft.pending["nicu"]
  action: Edit = each(Edit.add_ward("er"), Edit.put(:common, table_of("zorvex", 6)))
  draft.apply(action, dee, Release.none_yet())
  expect draft.pending["nicu"] == before
}

test "a replaced edit makes no editor once it has been released, in any ward" {
  var draft = approved_draft()
  var live = draft.release(Release.none_yet())
  draft.apply(:put(:common, table_of("zorvex", 500)), dee, live)
  draft.apply(:put(:common, table_of("zorvex", 6)), ann, live)
  draft.approve_as("icu", [bob, cy])
  live = draft.release(live)
  if each(false, true) { draft.apply(:put(:common, table_of("zorvex", 7)), ann, live) }
  draft.apply(:unset(:ward("nicu"), "zorvex"), ann, live)
  draft.apply(:add_ward("er"), ann, live)
  for _, change in draft.pending { expect change.proposal.editors == [ann] }
}

test "the author of an unnumbered entry is an editor of a copy, unless its values are live" {
  var draft = approved_draft()
  live = if each(true, false) { draft.release(Release.none_yet()) } else { Release.none_yet() }
  draft.layers.apply(:put(:ward("nicu"), table_of("ambrel", 9)), dee, 0, live)
  draft.apply(:copy_ward("nicu", "picu"), ann, live)
  expect draft.pending["picu"].proposal.editors == [ann, dee]

  draft.layers.apply(:put(:ward("icu"), table_of("zorvex", 5)), dee, 0, live)
  draft.apply(:copy_ward("icu", "hdu"), ann, live)
  expect draft.pending["hdu"].proposal.editors.has(dee) == not live.wards.has("icu")
}
