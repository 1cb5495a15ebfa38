// A proposed change to one ward's table, and the two-person rule for approving it.
import json { Json }
import ./accounts { Account, add_account, has_person }
import ./limits { Name }
import ./sheets { Digest, Sheet }

pub data Proposal {
  ward: Name,
  edit_number: Int,   // of the latest edit that changed the ward's table
  replaces: Digest?,  // the live table, or none for a new ward
  contents: Digest,   // the proposed table
  editors: List<Account>,
} where editors.size > 0, "must name an editor"

// What a reviewer quotes to approve this proposal. It has the edit's number in it, so a table that
// is changed and then changed back has to be reviewed again.
pub fn Proposal.code(self) -> Digest {
  sheets.digest_of("{@ward} {@edit_number} {@replaces else "new"} {@contents}")
}

// `person` is the approver's account, under the name that it has in the saved files.
pub data Approval { person: Account, at: Moment, contents: Digest }

// The proposal can only gain editors, so a new table takes a new Change, which has no approvals.
// These claims compare user IDs alone, since older stores have to meet them too.
pub type Change { pub readonly proposal: Proposal, pub readonly approvals: List<Approval> }
  claim every approval in @approvals { approval.contents == @proposal.contents }
  // allow(slow-guard): each list has a member of staff at most once
  claim every approval in @approvals {
    every editor in @proposal.editors { approval.person.uid != editor.uid }
  }
  // allow(slow-guard): each list has a member of staff at most once
  claim every i in 0..@approvals.size {
    every j in 0..i { @approvals[i].person.uid != @approvals[j].person.uid }
  }

// Reading one tests the claims above.
pub Change is Json

pub fn Change.new(take proposal: Proposal) -> Change { Change { proposal, approvals: [] } }

// Whether no approver has the user ID or the name of an editor or of another approver. This isn't a
// claim of the type, since what was saved when only user IDs were compared still has to be read.
spec fn Change.counts_nobody_twice(self) -> Bool {
  every i in 0..@approvals.size {
    approver = @approvals[i].person
    (every editor in @proposal.editors {
      editor.uid != approver.uid and editor.name != approver.name
    })
      and every j in 0..i {
        @approvals[j].person.uid != approver.uid and @approvals[j].person.name != approver.name
      }
  }
}

fn Change.is_approved_by(self, approver: Account) -> Bool {
  @approvals.any(approval => approval.person.is_same_person(approver))
}

pub data HasApproved { editor: Account }

// Adds people who had a hand in the change without altering its table, so its approvals stand.
pub fn Change.add_editors(edit self, editors: [Account]) {
  claim if succeeds {
    every editor in editors { @proposal.editors.has(editor) }
  }

  claim if (old self).counts_nobody_twice() { @counts_nobody_twice() }
  claim if fails found {
    any approval in old @approvals { approval.person.is_same_person(found.editor) }
  }

  for editor in editors {
    // A change from an earlier version may have an editor who approved it under another user ID.
    if @proposal.editors.has(editor) { continue }
    if @is_approved_by(editor) { fail HasApproved { editor } }
    add_account(edit @proposal.editors, editor)
  }
}

pub table NotApproved | message: Str {
  wrong_code          | "that isn't the code of the current change, so review it again"
  is_editor           | "you're an editor of this change, so others have to approve it"
  repeated            | "you've already approved this change"
}

// An approval is taken just when it's of this proposal, and by someone new who isn't an editor.
pub spec fn Change.accepts(self, approver: Account, code: Str) -> Bool {
  code == @proposal.code()
    and every editor in @proposal.editors { not editor.is_same_person(approver) }
    and every approval in @approvals { not approval.person.is_same_person(approver) }
}

pub fn Change.approve(edit self, approver: Account, code: Str, now: Moment) {
  claim succeeds == (old self).accepts(approver, code)
  claim if (old self).counts_nobody_twice() { @counts_nobody_twice() }
  claim @proposal == old @proposal
  claim if fails { @approvals == old @approvals }
  claim if succeeds {
    @approvals
      == old @approvals + [Approval { person: approver, at: now, contents: @proposal.contents }]
  }

  if code != @proposal.code() { fail NotApproved.wrong_code }
  if has_person(@proposal.editors, approver) { fail NotApproved.is_editor }
  if @is_approved_by(approver) { fail NotApproved.repeated }
  @approvals.push(Approval { person: approver, at: now, contents: @proposal.contents })
}

pub const approvals_needed = 2

pub fn Change.has_enough_approvals(self) -> Bool { @approvals.size >= approvals_needed }

// A table that may go live, with the evidence for that. A release holds nothing else.
pub type Approved { pub readonly sheet: Sheet, pub readonly change: Change }
  claim @change.approvals.size >= 2 and @change.proposal.contents == @sheet.digest

// Two different people, neither of them an editor, approved this very table.
claim every approved: Approved {
  any first in approved.change.approvals {
    any second in approved.change.approvals {
      first.person.uid != second.person.uid
        and first.contents == approved.sheet.digest
        and second.contents == approved.sheet.digest
        and every editor in approved.change.proposal.editors {
          editor.uid != first.person.uid and editor.uid != second.person.uid
        }
    }
  }
} by {
  // The first two approvals will do.
  prove approved.change.approvals[0].person.uid != approved.change.approvals[1].person.uid
}

pub fn Approved.of(take sheet: Sheet, take change: Change) -> Approved? {
  claim (result is not none)
    == (old change.approvals.size >= 2 and old change.proposal.contents == old sheet.digest)
  claim if result is some(approved) {
    identical(approved.sheet, old sheet) and approved.change == old change
  }

  if not change.has_enough_approvals() { return none }
  if change.proposal.contents != sheet.digest { return none }
  Approved { sheet, change }
}
