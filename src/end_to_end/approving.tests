// What `approve` and `approve-all` accept and record.
import server/scenarios { run_command }
import /src/main {
  ann, approval_from, approve_by_two, bob, cy, dee, editor_refusal, eve, expect_refusal, header, ok,
  repeat_refusal, sudo_refusal, three_wards_draft, with_draft, with_saved_draft,
  with_second_release_ready,
}
import /src/sheets

const stale_code = "that isn't the code of just those wards' current changes, so review them again"

test "two people other than the editor approve what they were shown" with scenarios {
  with_draft(() => {
    approval = approval_from("review icu")
    expect_refusal("{ann} {approval}", editor_refusal)
    expect ok("{bob} {approval}") == "icu: needs 1 more approval (edited by ann; approved by bob)\n"
    expect_refusal("{bob} {approval}", repeat_refusal)
    expect_refusal("{cy} approve er x", "er has no change to approve")

    _ = ok("{ann} set icu ambrel mL/h 0 5 50 1000")
    expect_refusal(
      "{cy} {approval}",
      "that isn't the code of the current change, so review it again",
    )
  })
}

test "wards are approved together, and then released and voided one by one" with scenarios {
  with_saved_draft(three_wards_draft, () => {
    code = "1160d340235dd19ae3db62dd12bc386c53be190ae0886ba22519e0a0e7054070"
    expect ok("{dee} approve-all {code} nicu er icu") == """
      er: needs 1 more approval (edited by ann; approved by dee)
      icu: needs 1 more approval (edited by ann, eve; approved by dee)
      nicu: skipped, you're an editor

      """
    expect ok("{bob} approve-all {code} er icu nicu") == """
      er: ready to release (edited by ann; approved by dee, bob)
      icu: ready to release (edited by ann, eve; approved by dee, bob)
      nicu: needs 1 more approval (edited by ann, dee; approved by bob)

      """
    expect ok("{ann} release") == """
      Release 1 is live.
      er: published (edited by ann; approved by dee, bob)
      icu: published (edited by ann, eve; approved by dee, bob)
      nicu: held back, needs 1 more approval (edited by ann, dee; approved by bob)
      nicu: own zorvex (set by dee) overrides a shared change

      """
    expect ok("{ann} import shared", "{header}zorvex,mg/h,1,2,8,12\nambrel,mL/h,0,5,40,100\n")
      == "Saved.\ner: changed\nicu: changed\nnicu: changed, which voids approval by bob\n"
    expect_refusal("{cy} approve-all {code} er icu nicu", stale_code)
    expect ok("review-all") == """
      er: needs 2 more approvals (edited by ann)
      icu: needs 2 more approvals (edited by ann, eve)
      nicu: needs 2 more approvals (edited by ann, dee)
      First table: nicu

      changed ambrel in er (shared)
        unit      mL/h
        hard_min  0
        warn_min  5
        warn_max  50 -> 40
        hard_max  100
      added ambrel in nicu (shared)
        unit      mL/h
        hard_min  0
        warn_min  5
        warn_max  40
        hard_max  100
      changed zorvex in er, icu (shared, wider)
        unit      mg/h
        hard_min  1
        warn_min  2
        warn_max  8
        hard_max  10 -> 12
      added zorvex in nicu (own)
        unit      mg/h
        hard_min  1
        warn_min  2
        warn_max  80
        hard_max  100

      icu: own ambrel (set by eve) overrides a shared change
      nicu: own zorvex (set by dee) overrides a shared change
      To approve: approve-all 174deb21e969e7a411ed480c8b2e7ec75c370d269848bfb247d24da6f0b61af7 er icu nicu

      """
    expect ok("review-all icu") == """
      icu: needs 2 more approvals (edited by ann, eve)

      changed zorvex in icu (shared, wider)
        unit      mg/h
        hard_min  1
        warn_min  2
        warn_max  8
        hard_max  10 -> 12

      icu: own ambrel (set by eve) overrides a shared change
      To approve: approve-all 3b33a97026019f8c253536ad608d085cba2ba2d6108e3e81182db2ad90b09677 icu

      """
  })
}

test "a code that's stale in just one ward approves none" with scenarios {
  with_draft(() => {
    approval = approval_from("review-all")

    // If Bob makes the edit, the stale ward is one that he'd skip.
    editor = each(ann, bob)
    _ = ok("{editor} set nicu zorvex mg/h 0.1 0.2 0.8 2")
    expect_refusal("{bob} {approval}", stale_code)
    _ = ok("{editor} set nicu zorvex mg/h 0.1 0.2 0.8 1")
    expect_refusal("{bob} {approval}", stale_code)
  })
}

test "a code is for just its own wards, whatever happens to others" with scenarios {
  with_draft(() => {
    approval = approval_from("review-all")
    _ = ok("{ann} add-ward er")
    for other in [
      "{approval} er",
      approval.replace(" nicu", ""),
      approval.replace(" nicu", " er"),
      "approve-all {approval_from("review icu").cut_last(' ').1 else panic("it ends with a code")} icu",
    ] {
      expect_refusal("{bob} {other}", stale_code)
    }

    approve_by_two("er")
    _ = ok("{ann} release")
    waiting = "needs 1 more approval (edited by ann; approved by bob)"
    expect ok("{bob} {approval}") == "icu: {waiting}\nnicu: {waiting}\n"
  })
}

test "approving many wards skips those that approve would refuse, but not all" with scenarios {
  with_draft(() => {
    _ = ok("{dee} set nicu zorvex mg/h 0.1 0.2 0.8 2")
    approval = approval_from("review-all")
    _ = ok("{bob} {approval_from("review icu")}")
    expect ok("{bob} {approval}") == """
      icu: skipped, you've already approved it
      nicu: needs 1 more approval (edited by ann, dee; approved by bob)

      """
    _ = ok("{cy} {approval}")

    // A ward that's ready takes a third approval.
    expect ok("{dee} {approval}") == """
      icu: ready to release (edited by ann; approved by bob, cy, dee)
      nicu: skipped, you're an editor

      """
    expect_refusal(
      "{dee} {approval}",
      "every ward would be skipped: icu (you've already approved it), nicu (you're an editor)",
    )
  })
}

test "approving many wards takes sudo, and wards that have changes, named once" with scenarios {
  with_second_release_ready(() => {
    approval = approval_from("review-all icu nicu")
    expect_refusal(approval, sudo_refusal)
    expect_refusal("{cy} {approval} er", "there's no ward called er")
    for command in [
      "{approval} icu",
      "{approval} ER",
      approval.replace(" icu nicu", ""),
      "approve-all",
    ] {
      ran = run_command("{cy} {command}")
      expect ran.exit_code == 2 and ran.stdout == ""
    }

    _ = ok("{ann} release")
    expect_refusal("{cy} {approval}", "icu has no change to approve")
  })
}

test "approvals of many wards leave the same evidence as those of one" with scenarios {
  with_draft(() => {
    for person in [bob, cy] { _ = ok("{person} {approval_from("review-all")}") }
    _ = ok("{ann} release")
    for ward in ["icu", "nicu"] {
      digest = sheets.digest_of(ok("show {ward}"))
      expect ok("verify")
        .contains("\n{ward}: sha256 {digest} (edited by ann; approved by bob, cy)\n")
    }
  })
}
