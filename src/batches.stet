// Several wards' changes, which are reviewed together and approved by one code.
import ./drafts { Draft, NothingPending }
import ./limits { Name }
import ./sheets { Digest }

pub fn needing_approval(draft: Draft) -> List<Name> {
  draft.pending.keys().filter(ward => not draft.pending[ward].has_enough_approvals())
}

// Returns the code of these wards' present changes, in whatever order they're named.
pub fn code_of(draft: Draft, wards: [Name]) -> Digest {
  var codes = ""
  for ward in wards.sorted() {
    change = draft.pending.get(ward) else fail NothingPending { ward }
    codes.add("{change.proposal.code()}\n")
  }

  sheets.digest_of(codes)
}
