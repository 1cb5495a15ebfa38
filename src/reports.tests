import ./changes { Proposal }
import ./samples { ann, sheet_of }

test "a review shows each field that was added, changed or removed" {
  top = "drug,unit,hard_min,warn_min,warn_max,hard_max\n"
  live = sheets.from_csv("{top}zorvex,mg/h,1,2,8,10\nquill,mL/h,0,1,2,3\nsame,g,1,1,1,1\n")
  proposed = sheets.from_csv("{top}zorvex,mcg/h,1,2,8.5,10\nambrel,g,4,5,6,7\nsame,g,1,1,1,1\n")
  digest = sheet_of("any", 1).digest
  proposal = Proposal {
    ward: "icu",
    edit_number: 1,
    replaces: digest,
    contents: digest,
    editors: [ann],
  }

  expect review(Change(proposal), live, proposed, []) == """
    icu: needs 2 more approvals (edited by ann)

    added ambrel
      unit      g
      hard_min  4
      warn_min  5
      warn_max  6
      hard_max  7
    removed quill
      unit      mL/h
      hard_min  0
      warn_min  1
      warn_max  2
      hard_max  3
    changed zorvex
      unit      mg/h -> mcg/h
      hard_min  1
      warn_min  2
      warn_max  8 -> 8.5
      hard_max  10

    1 other entry is unchanged.
    To approve: approve icu {proposal.code()}

    """
}
