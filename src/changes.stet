// A proposed change to one ward's table, and the two-person rule for approving it.
import json { Json }
import ./limits { Name }
import ./sheets { Digest, Sheet }

// An account, as sudo reported it.
pub data Person { uid: Int, name: Text }

// Neither renaming an account nor making it again makes a new person.
pub fn Person.is_same_as(self, other: Person) -> Bool { @uid == other.uid or @name == other.name }

pub fn is_among(person: Person, people: [Person]) -> Bool {
  claim result == any other in people { other.is_same_as(person) }

  people.any(other => other.is_same_as(person))
}

// Each of a person's accounts is kept, since they may come back with the ID or the name of any.
pub fn add_person(edit people: List<Person>, person: Person) {
  claim (old people).is_prefix_of(people)
  claim every other: Person {
    people.has(other) == (other == person or (old people).has(other))
  }

  people.push_unique(person)
}

pub fn add_people(edit people: List<Person>, more: [Person]) {
  claim (old people).is_prefix_of(people)
  claim every person: Person {
    people.has(person) == (more.has(person) or (old people).has(person))
  }

  for person in more { add_person(edit people, person) }
}

pub data Proposal {
  ward: Name,
  edit_number: Int,   // of the latest edit that changed the ward's table
  replaces: Digest?,  // the live table, or none for a new ward
  contents: Digest,   // the proposed table
  editors: List<Person>,
} where editors.size > 0, "must name an editor"

// What a reviewer quotes to approve this proposal. It has the edit's number in it, so a table that
// is changed and then changed back has to be reviewed again.
pub fn Proposal.code(self) -> Digest {
  sheets.digest_of("{@ward} {@edit_number} {@replaces else "new"} {@contents}")
}

// Earlier versions recorded just one name for each editor's user ID.
pub fn Proposal.names_user_id_of(self, person: Person) -> Bool {
  claim result == any editor in @editors { editor.uid == person.uid }

  @editors.any(editor => editor.uid == person.uid)
}

pub data Approval { person: Person, at: Moment, contents: Digest }

// The proposal can only gain editors, so a new table takes a new Change, which has no approvals.
pub type Change { pub readonly proposal: Proposal, pub readonly approvals: List<Approval> }
  claim every approval in @approvals { approval.contents == @proposal.contents }
  // allow(slow-guard): each list has a member of staff at most once
  claim every approval in @approvals {
    every editor in @proposal.editors { approval.person.uid != editor.uid }
  }
  // allow(slow-guard): each list has a member of staff at most once
  claim every i in 0..@approvals.size {
    every j in 0..i { @approvals[i].person.uid != @approvals[j].person.uid }
  }

// Reading one tests the claims above.
pub Change is Json

pub fn Change.new(take proposal: Proposal) -> Change { Change { proposal, approvals: [] } }

// Whether no approver has the user ID or the name of an editor or of another approver. This isn't a
// claim of the type, since what was saved when only user IDs were compared still has to be read.
spec fn Change.counts_nobody_twice(self) -> Bool {
  every i in 0..@approvals.size {
    approver = @approvals[i].person
    (every editor in @proposal.editors {
      editor.uid != approver.uid and editor.name != approver.name
    })
      and every j in 0..i {
        @approvals[j].person.uid != approver.uid and @approvals[j].person.name != approver.name
      }
  }
}

fn Change.is_approved_by(self, person: Person) -> Bool {
  @approvals.any(approval => approval.person.is_same_as(person))
}

pub data HasApproved { person: Person }

// Adds people who had a hand in the change without altering its table, so its approvals stand.
pub fn Change.add_editors(edit self, people: [Person]) {
  claim if succeeds {
    every person in people { @proposal.editors.has(person) }
  }

  claim if (old self).counts_nobody_twice() { @counts_nobody_twice() }
  claim if fails found {
    any approval in old @approvals { approval.person.is_same_as(found.person) }
  }

  for person in people {
    // A change from an earlier version may have an editor who approved it under another user ID.
    if @proposal.editors.has(person) { continue }
    if @is_approved_by(person) { fail HasApproved { person } }
    add_person(edit @proposal.editors, person)
  }
}

pub table NotApproved | message: Str {
  wrong_code          | "that isn't the code of the current change, so review it again"
  is_editor           | "you're an editor of this change, so others have to approve it"
  repeated            | "you've already approved this change"
}

// An approval is taken just when it's of this proposal, and by someone new who isn't an editor.
pub spec fn Change.accepts(self, person: Person, code: Str) -> Bool {
  code == @proposal.code()
    and every editor in @proposal.editors { not editor.is_same_as(person) }
    and every approval in @approvals { not approval.person.is_same_as(person) }
}

pub fn Change.approve(edit self, person: Person, code: Str, now: Moment) {
  claim succeeds == (old self).accepts(person, code)
  claim if (old self).counts_nobody_twice() { @counts_nobody_twice() }
  claim @proposal == old @proposal
  claim if fails { @approvals == old @approvals }
  claim if succeeds {
    @approvals == old @approvals + [Approval { person, at: now, contents: @proposal.contents }]
  }

  if code != @proposal.code() { fail NotApproved.wrong_code }
  if is_among(person, @proposal.editors) { fail NotApproved.is_editor }
  if @is_approved_by(person) { fail NotApproved.repeated }
  @approvals.push(Approval { person, at: now, contents: @proposal.contents })
}

pub const approvals_needed = 2

pub fn Change.has_enough_approvals(self) -> Bool { @approvals.size >= approvals_needed }

// A table that may go live, with the evidence for that. A release holds nothing else.
pub type Approved { pub readonly sheet: Sheet, pub readonly change: Change }
  claim @change.approvals.size >= 2 and @change.proposal.contents == @sheet.digest

// Two different people, neither of them an editor, approved this very table.
claim every approved: Approved {
  any first in approved.change.approvals {
    any second in approved.change.approvals {
      first.person.uid != second.person.uid
        and first.contents == approved.sheet.digest
        and second.contents == approved.sheet.digest
        and every editor in approved.change.proposal.editors {
          editor.uid != first.person.uid and editor.uid != second.person.uid
        }
    }
  }
} by {
  // The first two approvals will do.
  prove approved.change.approvals[0].person.uid != approved.change.approvals[1].person.uid
}

pub fn Approved.of(take sheet: Sheet, take change: Change) -> Approved? {
  claim (result is not none)
    == (old change.approvals.size >= 2 and old change.proposal.contents == old sheet.digest)
  claim if result is some(approved) {
    identical(approved.sheet, old sheet) and approved.change == old change
  }

  if not change.has_enough_approvals() { return none }
  if change.proposal.contents != sheet.digest { return none }
  Approved { sheet, change }
}
