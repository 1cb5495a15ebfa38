// Stores that earlier versions wrote.
import server/scenarios { read_file, run_command, write_file }
import /src/main {
  ann, approve_by_two, approved_draft, bob, cy, dee, editor_refusal, eve, expect_refusal,
  no_wards_draft, ok, override_draft, with_empty_store, with_saved_draft,
}

// The program published this evidence from that draft, before evidence had a checksum.
const unsealed_evidence: [u8] = embed "../samples/unsealed-evidence.json"

// An earlier version let Ann approve her own change, or Bob approve it twice, under a new user ID.
test "what was approved when only user IDs were compared keeps its approvals" with scenarios {
  with_empty_store(() => {
    name = each("ann", "bob")
    saved = approved_draft.utf8() else panic("it's JSON")
    write_file("store/draft.json", saved.replace(`"name":"cy"`, "\"name\":\"{name}\""))
    _ = ok("{eve} add-ward hdu")
    people = "(edited by ann; approved by bob, {name})"
    expect ok("{ann} release").contains("icu: published {people}")
    expect ok("verify").contains(people)
  })
}

test "an edit from an earlier version is remembered once it's replaced" with scenarios {
  with_saved_draft(no_wards_draft, () => {
    expect ok("{eve} set shared zorvex mg/h 1 3 8 1000") == "Saved.\n"
    expect ok("{eve} add-ward picu") == "Saved.\npicu: changed\n"
    code = "09dd7dfb6ddffe30827eaa0040faa06801b8393c36273c4bc87a7797c144417c"
    expect_refusal("{dee} approve picu {code}", editor_refusal)
  })
}

test "a release with no checksum stays valid, and the next one has one" with scenarios {
  with_saved_draft(override_draft, () => {
    _ = ok("{ann} release")
    verified = ok("verify")
    write_file("store/releases/000001/evidence.json", unsealed_evidence)
    expect ok("verify") == verified

    _ = ok("{ann} add-ward er")
    approve_by_two("er")
    _ = ok("{ann} release")
    path = "store/releases/000002/evidence.json"
    write_file(path, (read_file(path) else panic("it was released")).replace("61002", "61012"))
    expect run_command("verify").exit_code == 3
  })
}
