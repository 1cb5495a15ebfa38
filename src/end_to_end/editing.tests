// Editing entries, and adding, copying and removing wards.
import server/scenarios { read_file, run_command }
import /src/main {
  ann, approve_by_two, bob, cy, dee, eve, expect_refusal, header, live_table, ok, override_draft,
  problem, sudo_refusal, with_draft, with_saved_draft, with_second_release_ready, with_ward_to_copy,
}

test "a ward's table has its overrides in place of the shared entries" with scenarios {
  with_draft(() => {
    expect ok("{bob} set shared zorvex mg/h 1 2 9 10")
      == "Saved.\nicu: changed\nNot affected: nicu\n"
    expect ok("show icu") == "{header}ambrel,mL/h,0,5,50,100\nzorvex,mg/h,1,2,9,10\n"
    expect ok("show nicu") == "{header}ambrel,mL/h,0,5,50,100\nzorvex,mg/h,0.1,0.2,0.8,1\n"
    expect ok("show nicu --overrides") == "{header}zorvex,mg/h,0.1,0.2,0.8,1\n"
    _ = ok("{bob} unset nicu zorvex")
    expect ok("show nicu") == ok("show shared")
    _ = ok("{bob} remove-ward nicu")
    expect_refusal("show nicu", "there's no ward called nicu")
  })
}

test "a bad edit saves nothing" with scenarios {
  with_draft(() => {
    before = read_file("store/draft.json")
    order =
      "warning limits must lie within hard limits: hard_min <= warn_min <= warn_max <= hard_max"
    expect run_command("{ann} set icu zorvex mg/h 1 2 11 10") == problem(2, order)
    expect run_command("{ann} set nicu zorvex mg/h 1 2 10.000001 10") == problem(2, order)
    expect run_command("{ann} import icu", input: "{header}a,mg,1,2,3,4\nb,mg,2,1,3,4\n")
      == problem(2, "line 3: {order}")
    expect run_command("{ann} import icu", input: [0xff]) == problem(2, "the input isn't UTF-8")
    expect_refusal("{ann} unset icu zorvex", "there's no entry for zorvex there")
    expect_refusal("{ann} add-ward icu", "there's already a ward called icu")
    for ward in ["shared", "../x", "ICU"] {
      expect run_command("{ann} add-ward {ward}").exit_code == 2
    }

    expect read_file("store/draft.json") == before
  })
}

test "editing a shared entry voids approvals wherever it has an effect" with scenarios {
  with_draft(() => {
    for ward in ["icu", "nicu"] { approve_by_two(ward) }
    expect ok("{ann} set shared zorvex mg/h 1 2 9 10")
      == "Saved.\nicu: changed, which voids approval by bob, cy\nNot affected: nicu\n"
    expect ok("status") == """
      Nothing is live yet.
      icu: needs 2 more approvals (edited by ann)
      nicu: ready to release (edited by ann; approved by bob, cy)
      nicu: own zorvex (set by ann) overrides a shared change

      """
  })
}

test "a new ward is removed without a word about its entries or approvals" with scenarios {
  with_saved_draft(override_draft, () => {
    expect ok("{ann} remove-ward nicu") == "Saved.\n"
    expect ok("status") == "Nothing is live yet.\n"
  })
}

test "a copy has the ward's own entries, in the caller's name" with scenarios {
  with_ward_to_copy(() => {
    expect ok("{eve} copy-ward nicu picu") == "Saved.\npicu: changed\nNot affected: er, icu, nicu\n"
    expect ok("show picu --overrides") == """
      {header}bexol,mg/h,1,2,8,10
      corvane,mg/h,1,2,4,5
      morbin,mcg/h,1,2,3,4
      zorvex,mg/h,0.1,0.2,0.8,1

      """
    expect ok("show picu") == ok("show nicu")
    expect ok("status") == """
      Release 1 is live.
      er: needs 1 more approval (edited by ann; approved by bob)
      icu: same as live
      nicu: same as live
      picu: needs 2 more approvals (edited by eve)
      picu: own zorvex (set by eve) overrides a shared change

      """
  })
}

test "shared changes reach a copy, and neither ward's edits reach the other" with scenarios {
  with_ward_to_copy(() => {
    _ = ok("{eve} copy-ward nicu picu")
    expect ok("{dee} set nicu corvane mg/h 1 2 3 4")
      == "Saved.\nnicu: changed\nNot affected: er, icu, picu\n"
    expect ok("{ann} set shared ambrel mL/h 0 5 40 100")
      == "Saved.\ner: changed, which voids approval by bob\nicu: changed\nnicu: changed\npicu: changed\n"
    expect ok("{eve} unset picu morbin") == "Saved.\npicu: changed\nNot affected: er, icu, nicu\n"
  })
}

test "a copy takes no approvals, and leaves the other wards as they were" with scenarios {
  with_second_release_ready(() => {
    before = ok("review-all icu nicu")
    from = each("icu", "nicu")  // icu is approved, and has no entries of its own.
    _ = ok("{bob} copy-ward {from} picu")
    for option in ["", "--overrides"] {
      expect ok("show picu {option}") == ok("show {from} {option}")
    }

    expect ok("review-all icu nicu") == before
    expect ok("{ann} release").contains("\npicu: held back, needs 2 more approvals")
    expect live_table("picu") is none
  })
}

test "a copy takes sudo, a ward that exists and a name that's free" with scenarios {
  with_ward_to_copy(() => {
    expect_refusal("copy-ward nicu picu", sudo_refusal)
    for from in ["nicu", "icu"] {
      expect_refusal("{eve} copy-ward {from} icu", "there's already a ward called icu")
    }

    for new in ["hdu", "icu", "burns"] {
      expect_refusal("{eve} copy-ward burns {new}", "there's no ward called burns")
    }

    before = read_file("store/draft.json")
    for name in ["shared", "../x", "ICU", "w".repeat(252), ""] {
      for wards in ["nicu {name}", "{name} picu"] {
        ran = run_command("{eve} copy-ward {wards}")
        expect ran.exit_code == 2 and ran.stdout == ""
      }
    }

    expect read_file("store/draft.json") == before
  })
}
