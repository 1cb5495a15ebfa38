// Who counts as an editor, or as the same person, so that nobody approves their own change.
import server/scenarios
import /src/main {
  ann, approval_from, bob, bob_again, cy, dee, dee_again, dee_again_renamed, editor_refusal, eve,
  expect_refusal, header, ok, override_draft, repeat_refusal, with_draft, with_saved_draft,
  with_zorvex_live,
}

test "an edit that leaves the table alone adds an editor, unless they've approved" with scenarios {
  with_draft(() => {
    _ = ok("{bob} {approval_from("review icu")}")
    expect_refusal(
      "{bob} set icu zorvex mg/h 1 2 8 10",
      "that would make bob an editor of a change they've approved, so release icu first",
    )
    expect ok("{cy} set icu zorvex mg/h 1 2 8 10")
      == "Saved.\nicu: same table, now edited by ann, cy; approved by bob\nNot affected: nicu\n"
  })
}

test "a colleague's edit of an entry doesn't free its author to approve it elsewhere"
    with scenarios {
  with_zorvex_live("1 2 8 10", ["nicu"], () => {
    (place, last_step, ward) = each(
      ("nicu", "copy-ward nicu picu", "picu"),
      ("shared", "add-ward picu", "picu"),
      ("shared", "unset nicu zorvex", "nicu"),
    )
    if ward == "nicu" { _ = ok("{eve} set nicu zorvex mg/h 1 2 8 10") }
    _ = ok("{dee} set {place} zorvex mg/h 1 2 8 1000")
    _ = ok("{eve} set {place} zorvex mg/h 1 3 8 1000")
    if each(false, true) { _ = ok("{eve} set {place} zorvex mg/h 1 2 8 1000") }
    _ = ok("{eve} {last_step}")
    expect_refusal("{dee} {approval_from("review {ward}")}", editor_refusal)
  })
}

test "nobody approves their unreleased entry in a copy, or in a copy of that" with scenarios {
  with_zorvex_live("1 2 80 100", ["icu", "nicu"], () => {
    _ = ok("{dee} set nicu zorvex mg/h 1 2 80 500")
    _ = ok("{eve} copy-ward nicu picu")
    _ = ok("{eve} copy-ward picu hdu")
    for ward in ["picu", "hdu"] {
      review = ok("review {ward}")
      expect review.starts_with("{ward}: needs 2 more approvals (edited by eve, dee)\n")
      expect review.contains("\n{ward}: own zorvex (set by eve) overrides a shared change\n")
      expect_refusal("{dee} {approval_from("review {ward}")}", editor_refusal)
    }
  })
}

test "every editor of a ward's waiting change is an editor of its copy" with scenarios {
  with_zorvex_live("1 2 8 10", ["nicu"], () => {
    _ = ok("{dee} set shared zorvex mg/h 1 2 8 1000")
    _ = ok("{eve} import nicu", ok("show nicu"))
    _ = ok("{eve} copy-ward nicu picu")
    expect_refusal("{dee} {approval_from("review picu")}", editor_refusal)
  })
}

test "nobody signs off their own override of a tightening, however old it is" with scenarios {
  with_saved_draft(override_draft, () => {
    expect ok("{ann} release")
      == "Release 1 is live.\nnicu: published (edited by ann, dee; approved by bob, cy)\n"
    expect ok("{ann} import shared", "{header}ambrel,mL/h,0,5,50,100\nzorvex,mg/h,1,2,4,5\n")
      == "Saved.\nnicu: changed\n"
    approval = "approve nicu 4a83ba169db2d01f0dfd8fdd1ef659dfb79f9fe87e19191d4b49001c24611ce7"
    expect_refusal("{dee} {approval}", editor_refusal)
    expect ok("{bob} {approval}")
      == "nicu: needs 1 more approval (edited by ann, dee; approved by bob)\n"
    expect_refusal("{bob_again} {approval}", repeat_refusal)
  })
}

test "nor does a colleague's edit of that override free its author" with scenarios {
  with_zorvex_live("1 2 8 10", ["nicu"], () => {
    _ = ok("{dee} set nicu zorvex mg/h 1 2 8 10")
    _ = ok("{ann} set shared zorvex mg/h 1 2 4 5")
    _ = ok("{eve} set nicu zorvex mg/h 1 3 8 10")
    expect_refusal("{dee} {approval_from("review nicu")}", editor_refusal)
  })
}

test "an account that's made again is the same person" with scenarios {
  with_zorvex_live("1 2 8 10", ["nicu"], () => {
    _ = ok("{dee} set nicu zorvex mg/h 1 2 8 1000")
    _ = ok("{bob} {approval_from("review nicu")}")
    for (account, refusal, skip) in [
      (bob_again, repeat_refusal, "you've already approved it"),
      (dee_again, editor_refusal, "you're an editor"),
    ] {
      expect_refusal("{account} {approval_from("review nicu")}", refusal)
      expect_refusal(
        "{account} {approval_from("review-all")}",
        "every ward would be skipped: nicu ({skip})",
      )
    }
  })
}

test "an editor is named once, and is known by each account that they edited with" with scenarios {
  with_zorvex_live("1 2 8 10", ["nicu"], () => {
    _ = ok("{dee} set nicu zorvex mg/h 1 2 8 1000")
    _ = ok("{dee_again} set nicu zorvex mg/h 1 2 8 100")
    expect ok("status").contains("(edited by dee)")
    expect_refusal("{dee_again_renamed} {approval_from("review nicu")}", editor_refusal)
  })
}
