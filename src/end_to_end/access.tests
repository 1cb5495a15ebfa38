// Who may run a command, and who may be able to write the store's files.
import file_details
import io
import server/scenarios { main_host }
import /src/main {
  ann, approve_by_two, cy, expect_refusal, live_table, ok, sudo, sudo_refusal, with_draft,
  with_second_release_ready,
}
import /src/samples

test "only a person who came through sudo may write" with scenarios {
  with_draft(() => {
    expect_refusal("add-ward er", sudo_refusal)
    expect_refusal(
      "SUDO_UID=0 SUDO_USER=root add-ward er",
      "use your own account, and not root or the store's owner",
    )
    expect_refusal("SUDO_UID=x SUDO_USER=ann add-ward er", "SUDO_UID isn't a user ID")
    expect_refusal("SUDO_UID=61001 SUDO_USER= add-ward er", "SUDO_USER isn't a user's name")
    main_host().run_function(() => file_details.chown("store", 500, none))
    expect_refusal("{ann} add-ward er", "run this through sudo, as the account that owns the store")
  })
}

test "a store that others may write is neither read nor edited" with scenarios {
  with_draft(() => {
    mode = each(0o775, 0o757)
    main_host().run_function(() => file_details.chmod("store", mode))
    for command in ["verify", "{ann} add-ward er"] {
      expect_refusal(command, "the store's folder must be writable only by its owner")
    }
  })
}

test "approvals that anyone could have written aren't released" with scenarios {
  with_draft(() => {
    approve_by_two("icu")
    main_host().run_function(() => file_details.chmod("store/draft.json", 0o666))
    expect_refusal(
      "{ann} release",
      "the store's draft.json must be writable only by the store's owner",
    )
    expect live_table("icu") is none
  })
}

// The paths come from a listing, so a file that a later version adds is tried too.
test "nothing that a release rests on may be open to another account" with scenarios {
  with_second_release_ready(() => {
    entries = main_host().run_function(() => io.walk("store", _ => true))
    names = entries.map(entry => entry.name).filter(name => name is not ".keep" | "live" | "lock")
    expect names.has("draft.json") and names.has("releases/000001/icu.csv")
    name = names[each(0..names.size)]
    main_host().run_function(() => {
      top: Path = "store"
      path = top.inside(name) else panic("it was listed")
      match each("group", "others", "owner") {
        "group" => file_details.chmod(path, 0o775)
        "others" => file_details.chmod(path, 0o757)
        else => file_details.chown(path, samples.ann.uid, none)
      }
    })

    refusal = "the store's {name} must be writable only by the store's owner"
    for command in ["{ann} release", "{ann} add-ward er", "{cy} approve nicu x", "review icu"] {
      expect_refusal(command, refusal)
    }

    if name != "draft.json" { expect_refusal("verify", refusal) }
  })
}

test "a store's files may belong to its owner or to root" with scenarios {
  with_second_release_ready(() => {
    before = ok("review icu")
    main_host().run_function(() => {
      file_details.chown("store", 500, none)
      paths: List<Path> = ["store/draft.json", "store/releases"]
      for path in paths { file_details.chown(path, each(0, 500), none) }
    })

    expect ok("review icu") == before
  })
}
