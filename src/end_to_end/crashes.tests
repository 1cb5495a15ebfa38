// A kill, a power cut or a failing disk at each of a command's file operations.
import server/scenarios { check_all_or_nothing, power_loss, run_command }
import /src/main {
  ann, approval_from, approve_by_two, bob, cy, eve, live_table, ok, three_wards_draft, with_draft,
  with_saved_draft, with_second_release_ready, with_ward_to_copy,
}

test "whatever fails, an edit is saved whole or not at all" with scenarios {
  with_draft(() => check_all_or_nothing("{bob} set shared ambrel mL/h 1 2 3 4", reads: [
    "show icu", "show nicu",
  ]))
}

test "whatever fails, a copy is there with all of its entries or not at all" with scenarios {
  with_ward_to_copy(() => check_all_or_nothing("{eve} copy-ward nicu picu", reads: [
    "status", "review-all",
  ]))
}

test "whatever fails, an approval is saved whole or not at all" with scenarios {
  with_draft(() => check_all_or_nothing("{bob} {approval_from("review icu")}", reads: ["status"]))
}

test "whatever fails, many wards' approvals are all saved or none is" with scenarios {
  with_saved_draft(
    three_wards_draft,
    () => check_all_or_nothing("{bob} {approval_from("review-all")}", reads: ["status"]),
  )
}

// Evidence files have the time of their release in them, so they're compared through `verify`.
test "whatever fails, the first release is published whole or not at all" with scenarios {
  with_draft(() => {
    for ward in ["icu", "nicu"] { approve_by_two(ward) }
    check_all_or_nothing("{ann} release", reads: ["verify", "status"], ignored_files: [
      "store/releases/000001/evidence.json",
    ])
  })
}

test "whatever fails, a later release is published whole or not at all" with scenarios {
  with_second_release_ready(() => {
    check_all_or_nothing("{ann} release", reads: ["verify", "status"], ignored_files: [
      "store/releases/000002/evidence.json",
    ])
  })
}

test "what an interrupted release left behind never goes live once it's voided" with scenarios {
  with_second_release_ready(() => {
    before = live_table("icu")
    approved = ok("show icu")
    simulate(() => { _ = run_command("{ann} release") })

    // The pumps read the files with no help from the program, so nothing may need repair first.
    after = live_table("icu")
    expect after == before or after == approved

    _ = ok("{ann} set icu zorvex mg/h 1 2 3 4")
    _ = ok("{cy} {approval_from("review nicu")}")
    _ = ok("{ann} release")
    power_loss()
    expect live_table("icu") == after and live_table("nicu") == ok("show nicu")
    expect ok("verify").contains("complete and matches")
  })
}
