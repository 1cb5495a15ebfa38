import ./changes { NotApproved }
import ./samples { ann, bob, cy, dee, noon, table_of }

fn Draft.approve_as(edit self, ward: Name, people: [Person]) {
  code = @pending[ward].proposal.code()
  for person in people { @approve(ward, person, code, noon) }
}

// Both wards are approved. icu inherits zorvex, and nicu overrides it.
fn approved_draft() -> Draft {
  var draft = Draft()
  draft.apply(:put(:common, table_of("zorvex", 5)), ann, Release.none_yet())
  draft.apply(:add_ward("icu"), ann, Release.none_yet())
  draft.apply(:add_ward("nicu"), ann, Release.none_yet())
  draft.apply(:put(:ward("nicu"), table_of("zorvex", 1)), ann, Release.none_yet())
  draft.approve_as("icu", [bob, cy])
  draft.approve_as("nicu", [bob, cy])
  draft
}

test "a shared edit voids approvals only where it has an effect" {
  var draft = approved_draft()
  draft.apply(:put(:common, table_of("zorvex", 6)), dee, Release.none_yet())
  expect draft.pending["icu"].approvals.is_empty()
  expect draft.pending["icu"].proposal.editors == [ann, dee]
  expect draft.pending["nicu"] == approved_draft().pending["nicu"]
}

test "an override with the shared values voids nothing" {
  var draft = approved_draft()
  draft.apply(:put(:ward("icu"), table_of("zorvex", 5)), dee, Release.none_yet())
  expect draft.pending == approved_draft().pending
}

test "changing a table back doesn't revive its approvals or its code" {
  var draft = approved_draft()
  old_code = draft.pending["icu"].proposal.code()
  draft.apply(:put(:common, table_of("zorvex", 6)), ann, Release.none_yet())
  draft.apply(:put(:common, table_of("zorvex", 5)), ann, Release.none_yet())
  expect draft.pending["icu"].approvals.is_empty()
  expect draft.approve("icu", bob, old_code, noon) fails NotApproved.wrong_code
}

test "nobody approves values that they wrote and a colleague uncovered" {
  var draft = approved_draft()
  draft.apply(:put(:common, table_of("zorvex", 500)), dee, Release.none_yet())
  draft.apply(:unset(:ward("nicu"), "zorvex"), ann, Release.none_yet())
  draft.apply(:add_ward("er"), ann, Release.none_yet())
  expect draft.approve_as(each("nicu", "er"), [dee]) fails NotApproved.is_editor
}

test "a removed ward takes its approvals with it" {
  var draft = approved_draft()
  draft.apply(:remove_ward("icu"), ann, Release.none_yet())
  expect draft.approve("icu", dee, "", noon) fails NothingPending { ward: "icu" }
  draft.apply(:add_ward("icu"), ann, Release.none_yet())
  expect draft.pending["icu"].approvals.is_empty()
}
