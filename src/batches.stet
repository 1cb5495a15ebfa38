// Several wards' changes, which are reviewed together and approved by one code.
import ./changes { NotApproved, Person }
import ./drafts { Draft, NothingPending }
import ./limits { Name }
import ./sheets { Digest }

pub fn needing_approval(draft: Draft) -> List<Name> {
  draft.pending.keys().filter(ward => not draft.pending[ward].has_enough_approvals())
}

// Returns the code of these wards' present changes, in whatever order they're named.
pub fn code_of(draft: Draft, wards: [Name]) -> Digest {
  var codes = ""
  for ward in wards.sorted() {
    change = draft.pending.get(ward) else fail NothingPending { ward }
    codes.add("{change.proposal.code()}\n")
  }

  sheets.digest_of(codes)
}

// Why a ward wasn't approved along with the others.
pub table Skip | message: Str {
  is_editor    | "you're an editor"
  repeated     | "you've already approved it"
}

pub type Refusal = wrong_code | all_skipped(Map<Name, Skip>)

// Approves each of these wards that this person may, and returns those that were skipped.
pub fn approve(
  edit draft: Draft,
  wards: [Name],
  person: Person,
  code: Str,
  now: Moment,
) -> Map<Name, Skip> {
  if code != code_of(draft, wards) { fail Refusal.wrong_code }
  var skipped = Map<Name, Skip>()
  for ward in wards {
    own_code = draft.pending[ward].proposal.code()
    draft.approve(ward, person, own_code, now) catch NotApproved(reason) {
      skipped[ward] = match reason {
        :is_editor => :is_editor
        :repeated => :repeated
        :wrong_code => panic("the code is the change's own")
      }
    }
  }

  if wards.all(ward => skipped.has(ward)) { fail Refusal.all_skipped(skipped) }
  skipped
}
