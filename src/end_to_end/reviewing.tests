// What `review` and `review-all` show.
import server/scenarios { run_command }
import /src/main {
  ann, approval_from, bob, cy, dee, eve, expect_refusal, ok, override_draft, three_wards_draft,
  with_empty_store, with_saved_draft, with_second_release_ready, with_zorvex_live,
}

test "a review shows the change from the live table to the draft's" with scenarios {
  with_second_release_ready(() => {
    expect ok("review nicu") == """
      nicu: needs 1 more approval (edited by ann; approved by bob)

      changed ambrel
        unit      mL/h
        hard_min  0
        warn_min  5
        warn_max  50 -> 60
        hard_max  100

      1 other entry is unchanged.
      To approve: {approval_from("review nicu")}

      """
  })
}

test "a first table's review has every entry, and a code even once it's approved" with scenarios {
  with_saved_draft(override_draft, () => {
    expect ok("review nicu") == """
      nicu: ready to release (edited by ann, dee; approved by bob, cy)

      This is the ward's first table.
      added zorvex
        unit      mg/h
        hard_min  1
        warn_min  2
        warn_max  8
        hard_max  10

      0 other entries are unchanged.
      To approve: approve nicu cca59ee6c4467f6bd42444829c8a7347ade0ada71a79385115a96431abcb755d

      """
  })
}

test "a review of all wards shows each difference once, under the wards that have it"
    with scenarios {
  with_saved_draft(three_wards_draft, () => {
    expect ok("review-all") == """
      er: needs 2 more approvals (edited by ann)
      icu: needs 2 more approvals (edited by ann, eve)
      nicu: needs 2 more approvals (edited by ann, dee)
      First table: er, icu, nicu

      added ambrel in er, nicu (shared)
        unit      mL/h
        hard_min  0
        warn_min  5
        warn_max  50
        hard_max  100
      added ambrel in icu (own)
        unit      mL/h
        hard_min  0
        warn_min  5
        warn_max  50
        hard_max  100
      added zorvex in er, icu (shared)
        unit      mg/h
        hard_min  1
        warn_min  2
        warn_max  8
        hard_max  10
      added zorvex in nicu (own)
        unit      mg/h
        hard_min  1
        warn_min  2
        warn_max  80
        hard_max  100

      nicu: own zorvex (set by dee) overrides a shared change
      To approve: approve-all 1160d340235dd19ae3db62dd12bc386c53be190ae0886ba22519e0a0e7054070 er icu nicu

      """
    expect ok("review-all nicu er icu") == ok("review-all")
  })
}

test "a removal has no source, and a drug's blocks are in order of first ward" with scenarios {
  with_zorvex_live("1 2 80 100", ["icu", "nicu"], () => {
    _ = ok("{ann} add-ward er")
    _ = ok("{dee} set er zorvex mg/h 1 2 3 4")
    _ = ok("{ann} unset shared zorvex")
    expect ok("review-all") == """
      er: needs 2 more approvals (edited by ann, dee)
      icu: needs 2 more approvals (edited by ann)
      nicu: needs 2 more approvals (edited by ann)
      First table: er

      added zorvex in er (own)
        unit      mg/h
        hard_min  1
        warn_min  2
        warn_max  3
        hard_max  4
      removed zorvex in icu, nicu
        unit      mg/h
        hard_min  1
        warn_min  2
        warn_max  80
        hard_max  100

      er: own zorvex (set by dee) overrides a shared change
      To approve: {approval_from("review-all")}

      """
  })
}

test "a ward that's ready is only reviewed by name" with scenarios {
  with_second_release_ready(() => {
    expect ok("review-all") == ok("review-all nicu")
    expect ok("review-all nicu icu") == """
      icu: ready to release (edited by ann; approved by bob, cy)
      nicu: needs 1 more approval (edited by ann; approved by bob)

      changed ambrel in icu, nicu (shared, wider)
        unit      mL/h
        hard_min  0
        warn_min  5
        warn_max  50 -> 60
        hard_max  100

      To approve: {approval_from("review-all icu nicu")}

      """
  })
}

test "an empty first table is reviewed with no blocks" with scenarios {
  with_empty_store(() => {
    expect ok("review-all") == "Nothing to review.\n"
    _ = ok("{ann} add-ward er")
    expect ok("review-all")
      == "er: needs 2 more approvals (edited by ann)\nFirst table: er\n\n\nTo approve: {approval_from("review-all")}\n"
  })
}

test "each ward that's named has to have a change, and be named once" with scenarios {
  with_zorvex_live("1 2 80 100", ["icu", "nicu"], () => {
    _ = ok("{ann} set icu zorvex mg/h 1 2 3 4")
    expect_refusal("review-all icu nicu", "nicu has no change to review")
    for ward in ["er", "shared"] {
      expect_refusal("review-all icu {ward}", "there's no ward called {ward}")
    }

    for wards in ["icu icu", "icu nicu icu", "er er", "icu ICU", "../x"] {
      ran = run_command("review-all {wards}")
      expect ran.exit_code == 2 and ran.stdout == ""
    }
  })
}
