// Stores that were altered by hand.
import file_details
import io
import server/scenarios { main_host, read_file, run_command, write_file }
import /src/main { ann, bob, ok, problem, with_draft, with_second_release_ready }

test "a draft that was edited by hand is refused" with scenarios {
  with_draft(() => {
    saved = read_file("store/draft.json") else panic("it was saved")
    for damaged in [
      saved.replace("8.000000", "9"),
      saved.replace("8.000000", "11"),
      saved.first_bytes(99),
    ] {
      write_file("store/draft.json", damaged)
      ran = run_command("{ann} add-ward er")
      expect ran.exit_code == 3 and ran.stderr.contains("the store is damaged: draft.json")
    }
  })
}

test "a draft that has lost an editor, or is older than the live release, is refused"
    with scenarios {
  with_second_release_ready(() => {
    saved = read_file("store/draft.json") else panic("it was saved")
    for (from, to) in [
      (`"editors":[{"uid":61001,`, `"editors":[{"uid":61004,`),
      (`"edit_count":5`, `"edit_count":1`),
    ] {
      write_file("store/draft.json", saved.replace(from, to))
      expect run_command("{ann} release")
        == problem(3, "the store is damaged: draft.json doesn't match the recorded edits of icu")
    }
  })
}

test "a live link that was moved back or removed doesn't cost a release" with scenarios {
  with_second_release_ready(() => {
    _ = ok("{ann} release")
    main_host().run_function(() => {
      top = io.Folder.open_to_edit("store")
      top.remove("live")
      if each(true, false) {
        file_details.make_symlink_below(top, "live", "releases/000001")
      }
    })

    ran = run_command("{ann} release")
    expect ran.exit_code == 3 and ran.stderr.contains("was published, but live doesn't point to it")
    expect read_file("store/releases/000002/icu.csv") is not none
  })
}

test "a live link to anything but a release's own folder is refused" with scenarios {
  with_second_release_ready(() => {
    main_host().run_function(() => {
      top = io.Folder.open_to_edit("store")
      top.remove("live")
      file_details.make_symlink_below(
        top,
        "live",
        each("releases/1", "releases/000000", "other/000001"),
      )
    })

    expect run_command("verify")
      == problem(3, "the store is damaged: live doesn't point to a release")
  })
}

test "a stray file in the live folder is damage" with scenarios {
  with_second_release_ready(() => {
    write_file("store/releases/000001/notes.txt", "stray\n")
    expect run_command("show nicu")
      == problem(3, "the store is damaged: release 1: notes.txt has no evidence")
  })
}

test "an altered name, user ID or time in the live record is damage" with scenarios {
  with_second_release_ready(() => {
    path = "store/releases/000001/evidence.json"
    published = read_file(path) else panic("it was released")
    (from, to) =
      each((`"bob"`, `"rob"`), (`"uid": 61002`, `"uid": 61012`), (`"at": "2`, `"at": "3`))
    write_file(path, published.replace(from, to))
    for command in ["verify", "status", "{ann} release"] {
      expect run_command(command)
        == problem(3, "the store is damaged: release 1: evidence.json was altered")
    }
  })
}
