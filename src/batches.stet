// Several wards' changes, which are reviewed together and approved by one code.
import codec
import sha256
import ./accounts { Account }
import ./blocks { Blocks }
import ./changes { Approval, Change, NotApproved }
import ./drafts { Draft, NothingPending }
import ./kept_out { KeptOut }
import ./limits { Name }
import ./releases { Release }
import ./sheets { Digest }

// What a reviewer is shown. The wards are in order of name.
pub data Review { wards: List<Name>, blocks: Blocks, kept_out: List<KeptOut>, code: Digest }

// Reviews the named wards, or if none is named, every ward that still needs an approval.
pub fn review(draft: Draft, named: [Name], live: Release) -> Review {
  // So the tables that are compared are those whose hashes are in each ward's code.
  proved require every ward: Name { draft.matches_live(ward, live) }

  claim succeeds == every ward in named { draft.pending.has(ward) }
  claim if succeeds {
    every ward: Name {
      result.wards.has(ward)
        == if named.is_empty() {
          draft.pending.get(ward) is some(change) and change.approvals.size < 2
        } else {
          named.has(ward)
        }
    }
  }

  // The code is that of the very wards whose differences are shown.
  claim if succeeds { is_code_of(result.code, draft, result.wards) }
  claim if succeeds {
    blocks.are_real(result.blocks, draft.layers, result.wards, live)
  }

  claim if succeeds {
    every ward in result.wards { blocks.shows_all(result.blocks, draft.layers, ward, live) }
  }

  // A release may clear what a ward keeps out, so its reviewers have to have been told.
  claim if succeeds {
    every ward: Name {
      if named.is_empty() or named.has(ward) {
        kept_out.lists_all(result.kept_out, draft.layers, ward, live)
      }
    }
  }

  wards = if named.is_empty() {
    draft.pending.keys().filter(ward => not draft.pending[ward].has_enough_approvals()).sorted()
  } else {
    named.sorted()
  }

  code = code_of(draft, wards)

  // A ward with no change can keep a shared one out too, so it's listed unless others were named.
  listed = if named.is_empty() { draft.layers.wards.keys().sorted() } else { named.sorted() }
  Review {
    blocks: blocks.gather(draft.layers, wards, live),
    wards,
    kept_out: kept_out.by_wards(draft.layers, listed, live),
    code,
  }
}

spec fn code_line(draft: Draft, ward: Name) -> [u8] {
  change = draft.pending.get(ward) else return []
  change.proposal.code().bytes + "\n"
}

// Whether each of these wards has a change, and this is the hash of their codes in order of ward.
spec fn is_code_of(code: Str, draft: Draft, wards: [Name]) -> Bool {
  (every ward in wards { draft.pending.has(ward) })
    and code == codec.hex(sha256.sha256_of(wards.sorted().flat_map(ward => code_line(draft, ward))))
}

// Returns the code of these wards' present changes, in whatever order they're named.
pub fn code_of(draft: Draft, wards: [Name]) -> Digest {
  claim succeeds == every ward in wards { draft.pending.has(ward) }
  claim if succeeds { is_code_of(result, draft, wards) }

  var codes = ""
  in_order = wards.sorted()
  for index, ward in in_order {
    invariant every done in in_order[..index] { draft.pending.has(done) }
    invariant codes == in_order[..index].flat_map(done => code_line(draft, done))

    change = draft.pending.get(ward) else fail NothingPending { ward }
    codes.add("{change.proposal.code()}\n")
  }

  sheets.digest_of(codes)
}

// Why a ward wasn't approved along with the others.
pub table Skip | message: Str {
  is_editor    | "you're an editor"
  repeated     | "you've already approved it"
}

pub type Refusal = wrong_code | all_skipped(Map<Name, Skip>)

// Whether `approve` would let this person approve the change, given its code.
spec fn may_approve(approver: Account, change: Change?) -> Bool {
  change is some(found)
    and every editor in found.proposal.editors { not editor.is_same_person(approver) }
    and every approval in found.approvals { not approval.person.is_same_person(approver) }
}

spec fn gains_approval(was: Change?, is_now: Change?, approver: Account, at: Moment) -> Bool {
  was is some(before)
    and is_now is some(after)
    and after.proposal == before.proposal
    and after.approvals
      == before.approvals + [Approval { person: approver, at, contents: before.proposal.contents }]
}

// Approves each of these wards that this person may, and returns those that were skipped.
pub fn approve(
  edit draft: Draft,
  wards: [Name],
  approver: Account,
  code: Str,
  now: Moment,
) -> Map<Name, Skip> {
  claim succeeds
    == (is_code_of(code, old draft, wards)
      and any ward in wards { may_approve(approver, (old draft).pending.get(ward)) })
  claim if fails { draft.pending == old draft.pending }

  // Each named ward that allows it gains this one approval, and nothing else in the draft is
  // touched.
  claim if succeeds {
    every ward: Name {
      was = (old draft).pending.get(ward)
      if wards.has(ward) and may_approve(approver, was) {
        gains_approval(was, draft.pending.get(ward), approver, now)
      } else {
        draft.pending.get(ward) == was
      }
    }
  }

  claim identical(draft.layers, old draft.layers)
  claim if succeeds {
    every ward in wards {
      result.has(ward) == not may_approve(approver, (old draft).pending.get(ward))
    }
  }

  claim if succeeds { Draft.approve returned _ }

  if code != code_of(draft, wards) { fail Refusal.wrong_code }
  var skipped = Map<Name, Skip>()
  distinct = Set.of(wards)
  for ward in distinct {
    invariant every name: Name {
      was = (old draft).pending.get(name)
      is_done = wards.has(name) and not _rest.has(name)
      skipped.has(name) == (is_done and not may_approve(approver, was))
        and if is_done and may_approve(approver, was) {
          gains_approval(was, draft.pending.get(name), approver, now)
        } else {
          draft.pending.get(name) == was
        }
    }

    invariant Draft.approve returned _
      or every name in wards { _rest.has(name) or skipped.has(name) }

    own_code = draft.pending[ward].proposal.code()
    draft.approve(ward, approver, own_code, now) catch e {
      skipped[ward] = match e {
        NotApproved(:is_editor) => :is_editor
        NotApproved(:repeated) => :repeated
        NotApproved(:wrong_code) | NothingPending(_) => panic("the code is this change's own")
      }
    }
  }

  if wards.all(ward => skipped.has(ward)) { fail Refusal.all_skipped(skipped) }
  skipped
}
