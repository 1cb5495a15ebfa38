// What `release` publishes, and what `verify` says of it.
import server/scenarios
import /src/main {
  ann, approve_by_two, bob, cy, dee, expect_refusal, header, live_table, ok, override_draft,
  sudo_refusal, with_draft, with_saved_draft, with_second_release_ready,
}
import /src/sheets

test "a release publishes approved tables, and other wards keep theirs" with scenarios {
  with_second_release_ready(() => {
    expect ok("{cy} release") == """
      Release 2 is live.
      icu: published (edited by ann; approved by bob, cy)
      nicu: held back, needs 1 more approval (edited by ann; approved by bob)

      """
    expect live_table("icu") == "{header}ambrel,mL/h,0,5,60,100\nzorvex,mg/h,1,2,8,10\n"
    expect live_table("nicu") == "{header}ambrel,mL/h,0,5,50,100\nzorvex,mg/h,0.1,0.2,0.8,1\n"
    expect ok("verify").starts_with("Release 2 is live, and its approval record is complete")
    expect ok("review icu") == "icu: same as live\n"
    expect ok("{cy} release").starts_with("Nothing to release.\n")
    expect ok("{ann} set shared ambrel mL/h 0 5 50 100")
      == "Saved.\nicu: changed\nnicu: back to its live table, which voids approval by bob\n"
  })
}

test "a new ward isn't published until it's approved" with scenarios {
  with_draft(() => {
    expect ok("verify") == "Nothing is live yet.\n"
    approve_by_two("nicu")
    _ = ok("{ann} release")
    expect live_table("icu") is none and live_table("nicu") == ok("show nicu")
  })
}

test "a release takes sudo, and its wards can't be removed" with scenarios {
  with_saved_draft(override_draft, () => {
    expect_refusal("release", sudo_refusal)
    people = "(edited by ann, dee; approved by bob, cy)"
    expect ok("{ann} release") == "Release 1 is live.\nnicu: published {people}\n"
    expect_refusal("{ann} remove-ward nicu", "nicu has a live table, so it can't be removed")
    expect ok("verify") == """
      Release 1 is live, and its approval record is complete and matches.
      nicu: sha256 b3b264c03e5c6fb81129d42194f5ecd5ff3b3798f9f95c2be049f6bf58b2b1f4 {people}

      """
  })
}

test "verify gives the hash of each live file" with scenarios {
  with_second_release_ready(() => {
    for ward in ["icu", "nicu"] {
      digest = sheets.digest_of(live_table(ward) else panic("it was released"))
      expect ok("verify")
        .contains("\n{ward}: sha256 {digest} (edited by ann; approved by bob, cy)\n")
    }
  })
}
