// A release: the table that each ward uses, with its evidence.
import ./changes { Approved }
import ./limits { Limits, Name }
import ./sheets { Digest }

pub type Release { pub readonly number: Size, pub readonly wards: Map<Name, Approved> }
  // A table is only ever published for the ward that it was approved for.
  claim every ward, approved in @wards { approved.change.proposal.ward == ward }

pub fn Release.new(number: Size) -> Release { Release { number, wards: Map() } }

// What's live before the first release.
pub fn Release.none_yet() -> Release { Release(0) }

// Returns the start of the next release, in which every ward has the table that it has now.
pub fn Release.successor(self) -> Release { Release { number: @number + 1, wards: @wards } }

pub fn Release.put(edit self, take approved: Approved) {
  ward = copy approved.change.proposal.ward
  @wards[ward] = approved
}

pub fn Release.digest_of(self, ward: Name) -> Digest? {
  claim if @wards.has(ward) {
    result == @wards[ward].change.proposal.contents
  } else {
    result is none
  }

  @wards.get(ward)?.sheet.digest
}

pub fn Release.limits_of(self, ward: Name, drug: Name) -> Limits? {
  claim if @wards.has(ward) { result == @wards[ward].sheet.rows.get(drug) } else { result is none }

  approved = try @wards.get(ward)
  approved.sheet.rows.get(drug)
}

// Returns the number of the edit that drafted a ward's table, or 0 if it has none.
pub fn Release.edit_number_of(self, ward: Name) -> Int {
  claim result == if @wards.has(ward) { @wards[ward].change.proposal.edit_number } else { 0 }

  @wards.get(ward)?.change.proposal.edit_number else 0
}
