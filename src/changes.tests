import ./samples { ann, bob, cy, noon, sheet_of }

fn by_ann() -> Proposal {
  Proposal {
    ward: "icu",
    edit_number: 1,
    replaces: none,
    contents: sheet_of("zorvex", 5).digest,
    editors: [ann],
  }
}

test "it takes two other people to approve a table" {
  var change = Change(by_ann())
  code = by_ann().code()
  expect change.approve(ann, code, noon) fails NotApproved.is_editor
  change.approve(bob, code, noon)
  expect change.approve(bob, code, noon) fails NotApproved.repeated
  expect Approved.of(sheet_of("zorvex", 5), change) is none

  change.approve(cy, code, noon)
  expect Approved.of(sheet_of("zorvex", 5), change) is not none
  expect Approved.of(sheet_of("zorvex", 50), change) is none
}

test "a renamed account is the same person" {
  var change = Change(by_ann())
  expect change.approve(
    Account { ..ann, name: "anna" },
    by_ann().code(),
    noon,
  ) fails NotApproved.is_editor
}

test "a code fits only its own ward, edit, live table and contents" {
  other_digest = sheet_of("zorvex", 50).digest
  other = each(
    Proposal { ..by_ann(), ward: "nicu" },
    Proposal { ..by_ann(), edit_number: 2 },
    Proposal { ..by_ann(), replaces: other_digest },
    Proposal { ..by_ann(), contents: other_digest },
  )
  var change = Change(other)
  expect change.approve(bob, by_ann().code(), noon) fails NotApproved.wrong_code
}
