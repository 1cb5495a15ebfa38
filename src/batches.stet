// Several wards' changes, which are reviewed together and approved by one code.
import ./blocks { Blocks }
import ./changes { NotApproved, Person }
import ./drafts { Draft, NothingPending }
import ./kept_out { KeptOut }
import ./limits { Name }
import ./releases { Release }
import ./sheets { Digest }

// What a reviewer is shown. The wards are in order of name.
pub data Review { wards: List<Name>, blocks: Blocks, overridden: List<KeptOut>, code: Digest }

// Reviews the named wards, or if none is named, every ward that still needs an approval.
pub fn review(draft: Draft, named: [Name], live: Release) -> Review {
  wards = if named.is_empty() {
    draft.pending.keys().filter(ward => not draft.pending[ward].has_enough_approvals()).sorted()
  } else {
    named.sorted()
  }

  code = code_of(draft, wards)

  // A ward with no change can keep a shared one out too, so it's listed unless others were named.
  listed = if named.is_empty() { draft.layers.wards.keys().sorted() } else { named.sorted() }
  overridden = listed.flat_map(ward => kept_out.by_ward(draft.layers, ward, live))
  Review { blocks: blocks.gather(draft.layers, wards, live), wards, overridden, code }
}

// Returns the code of these wards' present changes, in whatever order they're named.
pub fn code_of(draft: Draft, wards: [Name]) -> Digest {
  var codes = ""
  for ward in wards.sorted() {
    change = draft.pending.get(ward) else fail NothingPending { ward }
    codes.add("{change.proposal.code()}\n")
  }

  sheets.digest_of(codes)
}

// Why a ward wasn't approved along with the others.
pub table Skip | message: Str {
  is_editor    | "you're an editor"
  repeated     | "you've already approved it"
}

pub type Refusal = wrong_code | all_skipped(Map<Name, Skip>)

// Approves each of these wards that this person may, and returns those that were skipped.
pub fn approve(
  edit draft: Draft,
  wards: [Name],
  person: Person,
  code: Str,
  now: Moment,
) -> Map<Name, Skip> {
  if code != code_of(draft, wards) { fail Refusal.wrong_code }
  var skipped = Map<Name, Skip>()
  for ward in wards {
    own_code = draft.pending[ward].proposal.code()
    draft.approve(ward, person, own_code, now) catch NotApproved(reason) {
      skipped[ward] = match reason {
        :is_editor => :is_editor
        :repeated => :repeated
        :wrong_code => panic("the code is the change's own")
      }
    }
  }

  if wards.all(ward => skipped.has(ward)) { fail Refusal.all_skipped(skipped) }
  skipped
}
