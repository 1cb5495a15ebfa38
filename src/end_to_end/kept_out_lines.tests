// The lines about shared changes that a ward keeps out.
import server/scenarios
import /src/main {
  ann, approval_from, approve_by_two, bob, cy, dee, header, ok, with_draft, with_empty_store,
  with_zorvex_live,
}

fn kept_out_by_dee(drugs: [Text]) -> Text {
  drugs.map(drug => "nicu: own {drug} (set by dee) overrides a shared change\n").join("")
}

test "an override that undoes an approved tightening is shown until it's dealt with"
    with scenarios {
  with_zorvex_live("1 2 80 100", ["icu", "nicu"], () => {
    line = kept_out_by_dee(["zorvex"])
    _ = ok("{ann} set shared zorvex mg/h 1 2 8 10")
    for ward in ["icu", "nicu"] { approve_by_two(ward) }
    _ = ok("{dee} set nicu zorvex mg/h 1 2 80 100")
    people = "(edited by ann; approved by bob, cy)"
    expect ok("status")
      == "Release 1 is live.\nicu: ready to release {people}\nnicu: same as live\n{line}"
    expect ok("{ann} release") == "Release 2 is live.\nicu: published {people}\n{line}"
    expect ok("{ann} release") == "Nothing to release.\n{line}"
    expect ok("review nicu") == "nicu: same as live\n{line}"
    expect ok("review icu") == "icu: same as live\n"

    if each(true, false) {
      _ = ok("{dee} unset nicu zorvex")
    } else {
      _ = ok("{ann} set nicu ambrel mL/h 0 5 50 100")
      expect ok("review nicu")
        .ends_with("unchanged.\n{line}To approve: {approval_from("review nicu")}\n")
      approve_by_two("nicu")
      expect ok("{ann} release")
        == "Release 3 is live.\nnicu: published (edited by ann, dee; approved by bob, cy)\n"
    }

    expect not ok("status").contains("overrides")
  })
}

test "an older, wider override is shown, even once a table from before the tightening is released"
    with scenarios {
  with_zorvex_live("1 2 80 100", ["icu", "nicu"], () => {
    line = kept_out_by_dee(["zorvex"])
    _ = ok("{dee} set nicu zorvex mg/h 1 2 80 200")
    _ = ok("{ann} set shared zorvex mg/h 1 2 80 100")  // The same values don't count.
    expect not ok("status").contains("overrides")

    approval = approval_from("review nicu")
    _ = ok("{bob} {approval}")
    _ = ok("{ann} set shared zorvex mg/h 1 2 8 10")
    expect ok("review nicu").ends_with("{line}To approve: {approval}\n")
    _ = ok("{cy} {approval}")
    expect ok("{ann} release") == """
      Release 2 is live.
      icu: held back, needs 2 more approvals (edited by ann)
      nicu: published (edited by dee; approved by bob, cy)
      {line}
      """
    expect ok("status").ends_with("nicu: same as live\n{line}")
  })
}

test "an override keeps out a removal, another unit and any narrower limit" with scenarios {
  with_empty_store(() => {
    usual = ["bexol", "corvane", "dulmex", "zorvex"].map(drug => "{drug},mg/h,1,2,8,10\n").join("")
    expect ok("{ann} import shared", "{header}ambrel,mL/h,0,5,50,100\n{usual}") == "Saved.\n"
    expect ok("{ann} add-ward nicu") == "Saved.\nnicu: changed\n"
    own = """
      zorvex,mg/h,1,2,8.000001,10
      ambrel,mL/h,1,5,40,90
      bexol,mcg/h,1,2,8,10
      corvane,mg/h,0.5,2,4,5
      dulmex,mg/h,1,2,8,10
      morbin,mg/h,1,2,80,100

      """
    expect ok("{dee} import nicu", "{header}{own}") == "Saved.\nnicu: changed\n"
    waiting = "needs 2 more approvals (edited by ann, dee)\n"
    expect ok("status")
      == "Nothing is live yet.\nnicu: {waiting}" + kept_out_by_dee(["bexol", "corvane", "zorvex"])

    expect ok("{ann} unset shared ambrel") == "Saved.\nNot affected: nicu\n"
    expect ok("{ann} release")
      == "Nothing to release.\nnicu: held back, {waiting}"
        + kept_out_by_dee(["ambrel", "bexol", "corvane", "zorvex"])

    rows = "zorvex,mg/h,1,2,9,10\ndulmex,mg/h,1,3,8,10\ncorvane,mg/h,0.5,2,8,10\n"
    expect ok("{ann} import shared", "{header}{rows}") == "Saved.\nNot affected: nicu\n"
    expect ok("status")
      == "Nothing is live yet.\nnicu: {waiting}" + kept_out_by_dee(["ambrel", "bexol", "dulmex"])
  })
}

test "what's kept out is listed last, by ward and then by drug" with scenarios {
  with_draft(() => {
    _ = ok("{ann} add-ward er")
    for ward in ["nicu", "er"] { _ = ok("{bob} set {ward} zorvex mg/h 1 2 8 11") }
    _ = ok("{cy} set er ambrel mL/h 0 4 50 100")
    lines = """
      er: own ambrel (set by cy) overrides a shared change
      er: own zorvex (set by bob) overrides a shared change
      nicu: own zorvex (set by bob) overrides a shared change

      """
    for command in ["status", "{ann} release"] {
      expect ok(command).ends_with("needs 2 more approvals (edited by ann, bob)\n{lines}")
    }
  })
}

test "what any ward keeps out is shown, unless others were named" with scenarios {
  with_zorvex_live("1 2 80 100", ["icu", "nicu"], () => {
    expect ok("review-all") == "Nothing to review.\n"
    line = kept_out_by_dee(["zorvex"])
    _ = ok("{dee} set nicu zorvex mg/h 1 2 80 100")
    _ = ok("{ann} set shared zorvex mg/h 1 2 8 10")
    approval = "To approve: {approval_from("review-all icu")}\n"
    expect ok("review-all").ends_with("100 -> 10\n\n{line}{approval}")
    expect ok("review-all icu").ends_with("100 -> 10\n\n{approval}")
    approve_by_two("icu")
    expect ok("review-all") == "Nothing to review.\n{line}"
  })
}

test "a line that appears while the table stays the same voids and blocks nothing" with scenarios {
  with_zorvex_live("1 2 8 10", ["nicu"], () => {
    _ = ok("{dee} set nicu zorvex mg/h 1 2 8 10")
    _ = ok("{ann} set shared ambrel mL/h 0 5 50 100")
    approval = approval_from("review nicu")
    (before, after) = each((dee, bob), (bob, dee))
    _ = ok("{before} {approval}")
    expect ok("{ann} set shared zorvex mg/h 1 2 4 5") == "Saved.\nNot affected: nicu\n"
    _ = ok("{after} {approval}")
    released = ok("{ann} release")
    expect released.contains("nicu: published (edited by ann; ")
    expect released.ends_with(kept_out_by_dee(["zorvex"]))
  })
}
