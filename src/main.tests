// These tests run the real main on a simulated machine.
import file_details
import io
import sim
import tasks
import server/scenarios {
  CommandResult, check_all_or_nothing, check_concurrent, main_host, power_loss, read_file,
  run_command, start_command, write_file,
}
import ./changes { Person }
import ./layers { Edit }
import ./model { Pharmacy, Step, View }
import ./samples
import ./sheets

// Returns what sudo tells the program, to go before a command.
fn sudo(person: Person) -> Text { "SUDO_UID={person.uid} SUDO_USER={person.name}" }

const ann = sudo(samples.ann)
const bob = sudo(samples.bob)
const cy = sudo(samples.cy)
const dee = sudo(samples.dee)
const eve = sudo(samples.eve)

// Accounts that were made again, with new user IDs. Everyone else has just one.
const bob_again = sudo(Person { uid: 61022, name: "bob" })
const dee_again = sudo(Person { uid: 61024, name: "dee" })
const dee_again_renamed = sudo(Person { uid: 61024, name: "deirdre" })

const header = "drug,unit,hard_min,warn_min,warn_max,hard_max\n"

// Runs a command that has to succeed, and returns its output.
fn ok(command: Str, input: Str = "") -> Text {
  ran = run_command(command, input: input)
  expect ran.stderr == "" and ran.exit_code == 0
  ran.stdout
}

fn problem(exit_code: Int, message: Str) -> CommandResult {
  CommandResult { exit_code, stderr: "pump-limits: {message}\n" }
}

fn with_empty_store(scene: fn()) {
  scenarios.run(
    main,
    autostart: false,
    settings: ["PUMP_LIMITS_STORE=store"],
    files: [("store/.keep", "")],
    scene,
  )
}

// Ann has drafted two wards. icu inherits zorvex, and nicu overrides it.
fn with_draft(scene: fn()) {
  with_empty_store(() => {
    _ = ok("{ann} import shared", "{header}zorvex,mg/h,1,2,8,10\nambrel,mL/h,0,5,50,100\n")
    _ = ok("{ann} add-ward icu")
    _ = ok("{ann} add-ward nicu")
    _ = ok("{ann} set nicu zorvex mg/h 0.1 0.2 0.8 1")
    scene()
  })
}

test "a ward's table has its overrides in place of the shared entries" with scenarios {
  with_draft(() => {
    expect ok("{bob} set shared zorvex mg/h 1 2 9 10")
      == "Saved.\nicu: changed\nNot affected: nicu\n"
    expect ok("show icu") == "{header}ambrel,mL/h,0,5,50,100\nzorvex,mg/h,1,2,9,10\n"
    expect ok("show nicu") == "{header}ambrel,mL/h,0,5,50,100\nzorvex,mg/h,0.1,0.2,0.8,1\n"
    expect ok("show nicu --overrides") == "{header}zorvex,mg/h,0.1,0.2,0.8,1\n"
    _ = ok("{bob} unset nicu zorvex")
    expect ok("show nicu") == ok("show shared")
    _ = ok("{bob} remove-ward nicu")
    expect_refusal("show nicu", "there's no ward called nicu")
  })
}

test "a bad edit saves nothing" with scenarios {
  with_draft(() => {
    before = read_file("store/draft.json")
    order =
      "warning limits must lie within hard limits: hard_min <= warn_min <= warn_max <= hard_max"
    expect run_command("{ann} set icu zorvex mg/h 1 2 11 10") == problem(2, order)
    expect run_command("{ann} set nicu zorvex mg/h 1 2 10.000001 10") == problem(2, order)
    expect run_command("{ann} import icu", input: "{header}a,mg,1,2,3,4\nb,mg,2,1,3,4\n")
      == problem(2, "line 3: {order}")
    expect run_command("{ann} import icu", input: [0xff]) == problem(2, "the input isn't UTF-8")
    expect_refusal("{ann} unset icu zorvex", "there's no entry for zorvex there")
    expect_refusal("{ann} add-ward icu", "there's already a ward called icu")
    for ward in ["shared", "../x", "ICU"] {
      expect run_command("{ann} add-ward {ward}").exit_code == 2
    }

    expect read_file("store/draft.json") == before
  })
}

test "only a person who came through sudo may write" with scenarios {
  with_draft(() => {
    expect_refusal("add-ward er", sudo_refusal)
    expect_refusal(
      "SUDO_UID=0 SUDO_USER=root add-ward er",
      "use your own account, and not root or the store's owner",
    )
    expect_refusal("SUDO_UID=x SUDO_USER=ann add-ward er", "SUDO_UID isn't a user ID")
    expect_refusal("SUDO_UID=61001 SUDO_USER= add-ward er", "SUDO_USER isn't a user's name")
    main_host().run_function(() => file_details.chown("store", 500, none))
    expect_refusal("{ann} add-ward er", "run this through sudo, as the account that owns the store")
  })
}

test "a store that others may write is neither read nor edited" with scenarios {
  with_draft(() => {
    mode = each(0o775, 0o757)
    main_host().run_function(() => file_details.chmod("store", mode))
    for command in ["verify", "{ann} add-ward er"] {
      expect_refusal(command, "the store's folder must be writable only by its owner")
    }
  })
}

test "approvals that anyone could have written aren't released" with scenarios {
  with_draft(() => {
    approve_by_two("icu")
    main_host().run_function(() => file_details.chmod("store/draft.json", 0o666))
    expect_refusal(
      "{ann} release",
      "the store's draft.json must be writable only by the store's owner",
    )
    expect live_table("icu") is none
  })
}

test "a draft that was edited by hand is refused" with scenarios {
  with_draft(() => {
    saved = read_file("store/draft.json") else panic("it was saved")
    for damaged in [
      saved.replace("8.000000", "9"),
      saved.replace("8.000000", "11"),
      saved.first_bytes(99),
    ] {
      write_file("store/draft.json", damaged)
      ran = run_command("{ann} add-ward er")
      expect ran.exit_code == 3 and ran.stderr.contains("the store is damaged: draft.json")
    }
  })
}

test "two edits at once act as if one ran after the other" with scenarios {
  with_draft(
    () => check_concurrent("{ann} set shared zorvex mg/h 1 2 3 4", "{bob} unset nicu zorvex")
  )
}

test "whatever fails, an edit is saved whole or not at all" with scenarios {
  with_draft(() => check_all_or_nothing("{bob} set shared ambrel mL/h 1 2 3 4", reads: [
    "show icu", "show nicu",
  ]))
}

// Runs a review of either kind, and returns the command that it ends with.
fn approval_from(review: Str) -> Text {
  (_, command) = ok(review).cut_text("To approve: ")
  Text((command else panic("a change is pending")).trim())
}

fn approve_by_two(ward: Str) {
  for person in [bob, cy] { _ = ok("{person} {approval_from("review {ward}")}") }
}

test "two people other than the editor approve what they were shown" with scenarios {
  with_draft(() => {
    approval = approval_from("review icu")
    expect_refusal("{ann} {approval}", editor_refusal)
    expect ok("{bob} {approval}") == "icu: needs 1 more approval (edited by ann; approved by bob)\n"
    expect_refusal("{bob} {approval}", repeat_refusal)
    expect_refusal("{cy} approve er x", "er has no change to approve")

    _ = ok("{ann} set icu ambrel mL/h 0 5 50 1000")
    expect_refusal(
      "{cy} {approval}",
      "that isn't the code of the current change, so review it again",
    )
  })
}

test "editing a shared entry voids approvals wherever it has an effect" with scenarios {
  with_draft(() => {
    for ward in ["icu", "nicu"] { approve_by_two(ward) }
    expect ok("{ann} set shared zorvex mg/h 1 2 9 10")
      == "Saved.\nicu: changed, which voids approval by bob, cy\nNot affected: nicu\n"
    expect ok("status") == """
      Nothing is live yet.
      icu: needs 2 more approvals (edited by ann)
      nicu: ready to release (edited by ann; approved by bob, cy)
      nicu: own zorvex (set by ann) overrides a shared change

      """
  })
}

test "an edit that leaves the table alone adds an editor, unless they've approved" with scenarios {
  with_draft(() => {
    _ = ok("{bob} {approval_from("review icu")}")
    expect_refusal(
      "{bob} set icu zorvex mg/h 1 2 8 10",
      "that would make bob an editor of a change they've approved, so release icu first",
    )
    expect ok("{cy} set icu zorvex mg/h 1 2 8 10")
      == "Saved.\nicu: same table, now edited by ann, cy; approved by bob\nNot affected: nicu\n"
  })
}

test "an approval is neither lost to another nor carried over an edit" with scenarios {
  with_draft(() => {
    other = each("{cy} {approval_from("review icu")}", "{ann} set shared zorvex mg/h 1 2 3 4")
    check_concurrent("{bob} {approval_from("review icu")}", other, reads: ["status", "review icu"])
  })
}

test "whatever fails, an approval is saved whole or not at all" with scenarios {
  with_draft(() => check_all_or_nothing("{bob} {approval_from("review icu")}", reads: ["status"]))
}

// Release 1 has both wards. Since then, a shared edit has changed both, and only icu is approved.
fn with_second_release_ready(scene: fn()) {
  with_draft(() => {
    for ward in ["icu", "nicu"] { approve_by_two(ward) }
    _ = ok("{ann} release")
    _ = ok("{ann} set shared ambrel mL/h 0 5 60 100")
    approve_by_two("icu")
    _ = ok("{bob} {approval_from("review nicu")}")
    scene()
  })
}

// Reads a table as the pumps' server would.
fn live_table(ward: Str) -> Text? {
  main_host().run_function(() => {
    io.read_text("store/live/{ward}.csv") catch io.Error { reason: :missing, .. } { return none }
  })
}

test "a release publishes approved tables, and other wards keep theirs" with scenarios {
  with_second_release_ready(() => {
    expect ok("{cy} release") == """
      Release 2 is live.
      icu: published (edited by ann; approved by bob, cy)
      nicu: held back, needs 1 more approval (edited by ann; approved by bob)

      """
    expect live_table("icu") == "{header}ambrel,mL/h,0,5,60,100\nzorvex,mg/h,1,2,8,10\n"
    expect live_table("nicu") == "{header}ambrel,mL/h,0,5,50,100\nzorvex,mg/h,0.1,0.2,0.8,1\n"
    expect ok("verify").starts_with("Release 2 is live, and its approval record is complete")
    expect ok("review icu") == "icu: same as live\n"
    expect ok("{cy} release").starts_with("Nothing to release.\n")
    expect ok("{ann} set shared ambrel mL/h 0 5 50 100")
      == "Saved.\nicu: changed\nnicu: back to its live table, which voids approval by bob\n"
  })
}

test "verify gives the hash of each live file" with scenarios {
  with_second_release_ready(() => {
    for ward in ["icu", "nicu"] {
      digest = sheets.digest_of(live_table(ward) else panic("it was released"))
      expect ok("verify")
        .contains("\n{ward}: sha256 {digest} (edited by ann; approved by bob, cy)\n")
    }
  })
}

test "a review shows the change from the live table to the draft's" with scenarios {
  with_second_release_ready(() => {
    expect ok("review nicu") == """
      nicu: needs 1 more approval (edited by ann; approved by bob)

      changed ambrel
        unit      mL/h
        hard_min  0
        warn_min  5
        warn_max  50 -> 60
        hard_max  100

      1 other entry is unchanged.
      To approve: {approval_from("review nicu")}

      """
  })
}

// The paths come from a listing, so a file that a later version adds is tried too.
test "nothing that a release rests on may be open to another account" with scenarios {
  with_second_release_ready(() => {
    entries = main_host().run_function(() => io.walk("store", _ => true))
    names = entries.map(entry => entry.name).filter(name => name is not ".keep" | "live" | "lock")
    expect names.has("draft.json") and names.has("releases/000001/icu.csv")
    name = names[each(0..names.size)]
    main_host().run_function(() => {
      top: Path = "store"
      path = top.inside(name) else panic("it was listed")
      match each("group", "others", "owner") {
        "group" => file_details.chmod(path, 0o775)
        "others" => file_details.chmod(path, 0o757)
        else => file_details.chown(path, samples.ann.uid, none)
      }
    })

    refusal = "the store's {name} must be writable only by the store's owner"
    for command in ["{ann} release", "{ann} add-ward er", "{cy} approve nicu x", "review icu"] {
      expect_refusal(command, refusal)
    }

    if name != "draft.json" { expect_refusal("verify", refusal) }
  })
}

test "a lock that another account could hold is refused, and not waited for" with scenarios {
  with_second_release_ready(() => {
    before = ok("status")
    _held = main_host().run_function(() => {
      if each(0o640, 0o604, 0o620, 0o602, none) is some(mode) {
        file_details.chmod("store/lock", mode)
      } else {
        file_details.chown("store/lock", samples.ann.uid, none)
      }

      io.lock("store/lock")
    })

    for command in ["{ann} release", "{ann} add-ward er", "{cy} approve nicu x"] {
      expect_refusal(command, "other accounts may open the store's lock file, so remove it")
    }

    expect ok("status") == before
    scenarios.remove_file("store/lock")
    expect ok("{ann} release").starts_with("Release 2 is live.\n")
  })
}

test "a store with no lock file can be read, and writers take turns from the first" with scenarios {
  with_second_release_ready(() => {
    scenarios.remove_file("store/lock")
    for reader in readers { _ = ok(reader) }
    expect read_file("store/lock") is none
    check_concurrent("{cy} {approval_from("review nicu")}", "{ann} add-ward er", reads: ["status"])
  })
}

test "a writer waits for its turn however long that takes, and a reader doesn't" with scenarios {
  with_second_release_ready(() => {
    before = ok("status")
    var held: io.Lock? = main_host().run_function(() => io.lock("store/lock"))
    waiting = start_command("{ann} release")
    expect waiting.wait_for_exit(10m) is none and ok("status") == before
    main_host().run_function(() => { _ = held.take() })
    expect waiting.wait_for_exit(20s) == 0
  })
}

test "a store's files may belong to its owner or to root" with scenarios {
  with_second_release_ready(() => {
    before = ok("review icu")
    main_host().run_function(() => {
      file_details.chown("store", 500, none)
      paths: List<Path> = ["store/draft.json", "store/releases"]
      for path in paths { file_details.chown(path, each(0, 500), none) }
    })

    expect ok("review icu") == before
  })
}

test "a new ward isn't published until it's approved" with scenarios {
  with_draft(() => {
    expect ok("verify") == "Nothing is live yet.\n"
    approve_by_two("nicu")
    _ = ok("{ann} release")
    expect live_table("icu") is none and live_table("nicu") == ok("show nicu")
  })
}

test "a live link that was moved back or removed doesn't cost a release" with scenarios {
  with_second_release_ready(() => {
    _ = ok("{ann} release")
    main_host().run_function(() => {
      top = io.Folder.open_to_edit("store")
      top.remove("live")
      if each(true, false) {
        file_details.make_symlink_below(top, "live", "releases/000001")
      }
    })

    ran = run_command("{ann} release")
    expect ran.exit_code == 3 and ran.stderr.contains("was published, but live doesn't point to it")
    expect read_file("store/releases/000002/icu.csv") is not none
  })
}

test "a live link to anything but a release's own folder is refused" with scenarios {
  with_second_release_ready(() => {
    main_host().run_function(() => {
      top = io.Folder.open_to_edit("store")
      top.remove("live")
      file_details.make_symlink_below(
        top,
        "live",
        each("releases/1", "releases/000000", "other/000001"),
      )
    })

    expect run_command("verify")
      == problem(3, "the store is damaged: live doesn't point to a release")
  })
}

// Evidence files have the time of their release in them, so they're compared through `verify`.
test "whatever fails, the first release is published whole or not at all" with scenarios {
  with_draft(() => {
    for ward in ["icu", "nicu"] { approve_by_two(ward) }
    check_all_or_nothing("{ann} release", reads: ["verify", "status"], ignored_files: [
      "store/releases/000001/evidence.json",
    ])
  })
}

test "whatever fails, a later release is published whole or not at all" with scenarios {
  with_second_release_ready(() => {
    check_all_or_nothing("{ann} release", reads: ["verify", "status"], ignored_files: [
      "store/releases/000002/evidence.json",
    ])
  })
}

test "what an interrupted release left behind never goes live once it's voided" with scenarios {
  with_second_release_ready(() => {
    before = live_table("icu")
    approved = ok("show icu")
    simulate(() => { _ = run_command("{ann} release") })

    // The pumps read the files with no help from the program, so nothing may need repair first.
    after = live_table("icu")
    expect after == before or after == approved

    _ = ok("{ann} set icu zorvex mg/h 1 2 3 4")
    _ = ok("{cy} {approval_from("review nicu")}")
    _ = ok("{ann} release")
    power_loss()
    expect live_table("icu") == after and live_table("nicu") == ok("show nicu")
    expect ok("verify").contains("complete and matches")
  })
}

test "a release and any other command act as if one ran after the other" with scenarios {
  with_second_release_ready(() => {
    other = each(
      "{bob} release",
      "{ann} set shared zorvex mg/h 1 2 3 4",
      "{cy} {approval_from("review nicu")}",
      "verify",
    )
    (first, second) = each(("{ann} release", copy other), (copy other, "{ann} release"))
    check_concurrent(first, second, reads: ["verify", "status"])
  })
}

test "a lock on the store's folder holds up no command" with scenarios {
  with_second_release_ready(() => {
    (command, is_shared) = each(("{ann} release", true), ("verify", false))
    _lock = main_host().run_function(() => io.lock("store/", shared: is_shared))
    expect start_command(command).wait_for_exit(20s) == 0
  })
}

const readers: List<Text> = ["show icu", "status", "review icu", "review-all", "verify"]

// Takes each kind of lock on everything in the store that its owner isn't alone in reading.
fn lock_as_reader(is_shared: Bool) -> (List<io.Lock>, List<io.File>) {
  top = io.Folder.open_to_edit("store")
  var folders: List<io.Lock> = [top.lock(shared: is_shared)], files = List<io.File>()
  for entry in top.walk("", _ => true) {
    metadata = file_details.metadata_in(top, entry.name) else panic("it was listed")
    if (metadata.mode & 0o044) == 0 { continue }
    if metadata.kind is :folder {
      folders.push(top.subfolder(entry.name).lock(shared: is_shared))
    }

    if metadata.kind is :file {
      file = top.open(entry.name)
      file.lock(shared: is_shared)
      expect Disk.lock(file.handle, 0, 1 << 61, :shared) == :done
      expect Disk.lock(file.handle, 1 << 62, 1 << 61, :shared) == :done
      files.push(file)
    }
  }

  (folders, files)
}

test "no lock that a reader can take holds up a command, whatever a kill left behind"
    with scenarios {
  with_second_release_ready(() => {
    killed = each("{ann} add-ward er", "{ann} release")
    simulate(only: [:crash], () => { _ = run_command(killed) })
    is_shared = each(true, false)
    _locks = main_host().run_function(() => lock_as_reader(is_shared))
    for command in ["{cy} {approval_from("review nicu")}", "{ann} release", "{ann} add-ward or"]
        + readers {
      expect start_command(command).wait_for_exit(20s) == 0
    }
  })
}

// Each of these leaves another state, and the draft after them doesn't fit the release before.
fn write_in_turn(after_each: fn()) {
  _ = ok("{ann} release")
  after_each()
  _ = ok("{ann} set icu zorvex mg/h 1 2 3 4")
  after_each()
  for person in [bob, cy] {
    _ = ok("{person} {approval_from("review icu")}")
    after_each()
  }

  _ = ok("{ann} release")
  after_each()
}

// Leaves the store as release 2 does when it's halfway through.
fn begin_release() {
  top = io.Folder.open_to_edit("store")
  file_details.make_symlink_below(top, "next", "releases/000002")
  top.make_folders("releases/000002")
}

test "a suspended reader holds up nobody, and then answers from one real state" with scenarios {
  set_time_limit(120s)
  with_second_release_ready(() => {
    reader = readers[each(0..readers.size)]
    before = ok(reader)
    release_begins = each("before the reader", "in the pause, and stops halfway", "in the pause")
    if release_begins == "before the reader" { main_host().run_function(() => begin_release()) }
    operation = each(1..=60)
    (answer, later_answers) = sim.pause_at_file_operation(
      operation,
      1h,
      () => ok(reader),
      _ => {
        var answers = List<Text>()
        started = Clock.now()
        if release_begins == "in the pause, and stops halfway" {
          main_host().run_function(() => begin_release())
        } else {
          write_in_turn(() => answers.push(ok(reader)))
        }

        expect Clock.now() - started < 20s
        answers
      },
    )

    if operation == 60 { expect later_answers is none }  // So no operation was left out.
    expect answer == before or (later_answers else []).has(answer)
  })
}

test "a reader and the writers may be paused anywhere" with scenarios {
  set_time_limit(120s)
  with_second_release_ready(() => {
    reader = readers[each(0..readers.size)]
    before = ok(reader)
    answers = simulate(only: [], () => tasks.map_index(2, index => {
      var seen = List<Text>()
      if index == 0 {
        write_in_turn(() => seen.push(ok(reader)))
      } else {
        for _ in 0..5 { seen.push(ok(reader)) }
      }

      seen
    }))

    expect answers[1].all(answer => answer == before or answers[0].has(answer))
  })
}

test "a draft that has lost an editor, or is older than the live release, is refused"
    with scenarios {
  with_second_release_ready(() => {
    saved = read_file("store/draft.json") else panic("it was saved")
    for (from, to) in [
      (`"editors":[{"uid":61001,`, `"editors":[{"uid":61004,`),
      (`"edit_count":5`, `"edit_count":1`),
    ] {
      write_file("store/draft.json", saved.replace(from, to))
      expect run_command("{ann} release")
        == problem(3, "the store is damaged: draft.json doesn't match the recorded edits of icu")
    }
  })
}

fn kept_out_by_dee(drugs: [Text]) -> Text {
  drugs.map(drug => "nicu: own {drug} (set by dee) overrides a shared change\n").join("")
}

// Shared zorvex is live in these wards, with these four limits in mg/h.
fn with_zorvex_live(doses: Str, wards: [Str], scene: fn()) {
  with_empty_store(() => {
    _ = ok("{ann} set shared zorvex mg/h {doses}")
    for ward in wards {
      _ = ok("{ann} add-ward {ward}")
      approve_by_two(ward)
    }

    _ = ok("{ann} release")
    scene()
  })
}

test "an override that undoes an approved tightening is shown until it's dealt with"
    with scenarios {
  with_zorvex_live("1 2 80 100", ["icu", "nicu"], () => {
    line = kept_out_by_dee(["zorvex"])
    _ = ok("{ann} set shared zorvex mg/h 1 2 8 10")
    for ward in ["icu", "nicu"] { approve_by_two(ward) }
    _ = ok("{dee} set nicu zorvex mg/h 1 2 80 100")
    people = "(edited by ann; approved by bob, cy)"
    expect ok("status")
      == "Release 1 is live.\nicu: ready to release {people}\nnicu: same as live\n{line}"
    expect ok("{ann} release") == "Release 2 is live.\nicu: published {people}\n{line}"
    expect ok("{ann} release") == "Nothing to release.\n{line}"
    expect ok("review nicu") == "nicu: same as live\n{line}"
    expect ok("review icu") == "icu: same as live\n"

    if each(true, false) {
      _ = ok("{dee} unset nicu zorvex")
    } else {
      _ = ok("{ann} set nicu ambrel mL/h 0 5 50 100")
      expect ok("review nicu")
        .ends_with("unchanged.\n{line}To approve: {approval_from("review nicu")}\n")
      approve_by_two("nicu")
      expect ok("{ann} release")
        == "Release 3 is live.\nnicu: published (edited by ann, dee; approved by bob, cy)\n"
    }

    expect not ok("status").contains("overrides")
  })
}

test "an older, wider override is shown, even once a table from before the tightening is released"
    with scenarios {
  with_zorvex_live("1 2 80 100", ["icu", "nicu"], () => {
    line = kept_out_by_dee(["zorvex"])
    _ = ok("{dee} set nicu zorvex mg/h 1 2 80 200")
    _ = ok("{ann} set shared zorvex mg/h 1 2 80 100")  // The same values don't count.
    expect not ok("status").contains("overrides")

    approval = approval_from("review nicu")
    _ = ok("{bob} {approval}")
    _ = ok("{ann} set shared zorvex mg/h 1 2 8 10")
    expect ok("review nicu").ends_with("{line}To approve: {approval}\n")
    _ = ok("{cy} {approval}")
    expect ok("{ann} release") == """
      Release 2 is live.
      icu: held back, needs 2 more approvals (edited by ann)
      nicu: published (edited by dee; approved by bob, cy)
      {line}
      """
    expect ok("status").ends_with("nicu: same as live\n{line}")
  })
}

test "an override keeps out a removal, another unit and any narrower limit" with scenarios {
  with_empty_store(() => {
    usual = ["bexol", "corvane", "dulmex", "zorvex"].map(drug => "{drug},mg/h,1,2,8,10\n").join("")
    expect ok("{ann} import shared", "{header}ambrel,mL/h,0,5,50,100\n{usual}") == "Saved.\n"
    expect ok("{ann} add-ward nicu") == "Saved.\nnicu: changed\n"
    own = """
      zorvex,mg/h,1,2,8.000001,10
      ambrel,mL/h,1,5,40,90
      bexol,mcg/h,1,2,8,10
      corvane,mg/h,0.5,2,4,5
      dulmex,mg/h,1,2,8,10
      morbin,mg/h,1,2,80,100

      """
    expect ok("{dee} import nicu", "{header}{own}") == "Saved.\nnicu: changed\n"
    waiting = "needs 2 more approvals (edited by ann, dee)\n"
    expect ok("status")
      == "Nothing is live yet.\nnicu: {waiting}" + kept_out_by_dee(["bexol", "corvane", "zorvex"])

    expect ok("{ann} unset shared ambrel") == "Saved.\nNot affected: nicu\n"
    expect ok("{ann} release")
      == "Nothing to release.\nnicu: held back, {waiting}"
        + kept_out_by_dee(["ambrel", "bexol", "corvane", "zorvex"])

    rows = "zorvex,mg/h,1,2,9,10\ndulmex,mg/h,1,3,8,10\ncorvane,mg/h,0.5,2,8,10\n"
    expect ok("{ann} import shared", "{header}{rows}") == "Saved.\nNot affected: nicu\n"
    expect ok("status")
      == "Nothing is live yet.\nnicu: {waiting}" + kept_out_by_dee(["ambrel", "bexol", "dulmex"])
  })
}

test "what's kept out is listed last, by ward and then by drug" with scenarios {
  with_draft(() => {
    _ = ok("{ann} add-ward er")
    for ward in ["nicu", "er"] { _ = ok("{bob} set {ward} zorvex mg/h 1 2 8 11") }
    _ = ok("{cy} set er ambrel mL/h 0 4 50 100")
    lines = """
      er: own ambrel (set by cy) overrides a shared change
      er: own zorvex (set by bob) overrides a shared change
      nicu: own zorvex (set by bob) overrides a shared change

      """
    for command in ["status", "{ann} release"] {
      expect ok(command).ends_with("needs 2 more approvals (edited by ann, bob)\n{lines}")
    }
  })
}

// The program wrote this draft before it had `review-all`. No ward is live. icu has its own ambrel,
// with the shared values, and nicu has a wider zorvex.
const three_wards_draft: [u8] = embed "samples/three-wards-draft.json"

fn with_saved_draft(saved: [u8], scene: fn()) {
  with_empty_store(() => {
    write_file("store/draft.json", saved)
    scene()
  })
}

test "a review of all wards shows each difference once, under the wards that have it"
    with scenarios {
  with_saved_draft(three_wards_draft, () => {
    expect ok("review-all") == """
      er: needs 2 more approvals (edited by ann)
      icu: needs 2 more approvals (edited by ann, eve)
      nicu: needs 2 more approvals (edited by ann, dee)
      First table: er, icu, nicu

      added ambrel in er, nicu (shared)
        unit      mL/h
        hard_min  0
        warn_min  5
        warn_max  50
        hard_max  100
      added ambrel in icu (own)
        unit      mL/h
        hard_min  0
        warn_min  5
        warn_max  50
        hard_max  100
      added zorvex in er, icu (shared)
        unit      mg/h
        hard_min  1
        warn_min  2
        warn_max  8
        hard_max  10
      added zorvex in nicu (own)
        unit      mg/h
        hard_min  1
        warn_min  2
        warn_max  80
        hard_max  100

      nicu: own zorvex (set by dee) overrides a shared change
      To approve: approve-all 1160d340235dd19ae3db62dd12bc386c53be190ae0886ba22519e0a0e7054070 er icu nicu

      """
    expect ok("review-all nicu er icu") == ok("review-all")
  })
}

test "a removal has no source, and a drug's blocks are in order of first ward" with scenarios {
  with_zorvex_live("1 2 80 100", ["icu", "nicu"], () => {
    _ = ok("{ann} add-ward er")
    _ = ok("{dee} set er zorvex mg/h 1 2 3 4")
    _ = ok("{ann} unset shared zorvex")
    expect ok("review-all") == """
      er: needs 2 more approvals (edited by ann, dee)
      icu: needs 2 more approvals (edited by ann)
      nicu: needs 2 more approvals (edited by ann)
      First table: er

      added zorvex in er (own)
        unit      mg/h
        hard_min  1
        warn_min  2
        warn_max  3
        hard_max  4
      removed zorvex in icu, nicu
        unit      mg/h
        hard_min  1
        warn_min  2
        warn_max  80
        hard_max  100

      er: own zorvex (set by dee) overrides a shared change
      To approve: {approval_from("review-all")}

      """
  })
}

test "a ward that's ready is only reviewed by name" with scenarios {
  with_second_release_ready(() => {
    expect ok("review-all") == ok("review-all nicu")
    expect ok("review-all nicu icu") == """
      icu: ready to release (edited by ann; approved by bob, cy)
      nicu: needs 1 more approval (edited by ann; approved by bob)

      changed ambrel in icu, nicu (shared, wider)
        unit      mL/h
        hard_min  0
        warn_min  5
        warn_max  50 -> 60
        hard_max  100

      To approve: {approval_from("review-all icu nicu")}

      """
  })
}

test "what any ward keeps out is shown, unless others were named" with scenarios {
  with_zorvex_live("1 2 80 100", ["icu", "nicu"], () => {
    expect ok("review-all") == "Nothing to review.\n"
    line = kept_out_by_dee(["zorvex"])
    _ = ok("{dee} set nicu zorvex mg/h 1 2 80 100")
    _ = ok("{ann} set shared zorvex mg/h 1 2 8 10")
    approval = "To approve: {approval_from("review-all icu")}\n"
    expect ok("review-all").ends_with("100 -> 10\n\n{line}{approval}")
    expect ok("review-all icu").ends_with("100 -> 10\n\n{approval}")
    approve_by_two("icu")
    expect ok("review-all") == "Nothing to review.\n{line}"
  })
}

test "an empty first table is reviewed with no blocks" with scenarios {
  with_empty_store(() => {
    expect ok("review-all") == "Nothing to review.\n"
    _ = ok("{ann} add-ward er")
    expect ok("review-all")
      == "er: needs 2 more approvals (edited by ann)\nFirst table: er\n\n\nTo approve: {approval_from("review-all")}\n"
  })
}

test "each ward that's named has to have a change, and be named once" with scenarios {
  with_zorvex_live("1 2 80 100", ["icu", "nicu"], () => {
    _ = ok("{ann} set icu zorvex mg/h 1 2 3 4")
    expect_refusal("review-all icu nicu", "nicu has no change to review")
    for ward in ["er", "shared"] {
      expect_refusal("review-all icu {ward}", "there's no ward called {ward}")
    }

    for wards in ["icu icu", "icu nicu icu", "er er", "icu ICU", "../x"] {
      ran = run_command("review-all {wards}")
      expect ran.exit_code == 2 and ran.stdout == ""
    }
  })
}

const stale_code = "that isn't the code of just those wards' current changes, so review them again"

test "wards are approved together, and then released and voided one by one" with scenarios {
  with_saved_draft(three_wards_draft, () => {
    code = "1160d340235dd19ae3db62dd12bc386c53be190ae0886ba22519e0a0e7054070"
    expect ok("{dee} approve-all {code} nicu er icu") == """
      er: needs 1 more approval (edited by ann; approved by dee)
      icu: needs 1 more approval (edited by ann, eve; approved by dee)
      nicu: skipped, you're an editor

      """
    expect ok("{bob} approve-all {code} er icu nicu") == """
      er: ready to release (edited by ann; approved by dee, bob)
      icu: ready to release (edited by ann, eve; approved by dee, bob)
      nicu: needs 1 more approval (edited by ann, dee; approved by bob)

      """
    expect ok("{ann} release") == """
      Release 1 is live.
      er: published (edited by ann; approved by dee, bob)
      icu: published (edited by ann, eve; approved by dee, bob)
      nicu: held back, needs 1 more approval (edited by ann, dee; approved by bob)
      nicu: own zorvex (set by dee) overrides a shared change

      """
    expect ok("{ann} import shared", "{header}zorvex,mg/h,1,2,8,12\nambrel,mL/h,0,5,40,100\n")
      == "Saved.\ner: changed\nicu: changed\nnicu: changed, which voids approval by bob\n"
    expect_refusal("{cy} approve-all {code} er icu nicu", stale_code)
    expect ok("review-all") == """
      er: needs 2 more approvals (edited by ann)
      icu: needs 2 more approvals (edited by ann, eve)
      nicu: needs 2 more approvals (edited by ann, dee)
      First table: nicu

      changed ambrel in er (shared)
        unit      mL/h
        hard_min  0
        warn_min  5
        warn_max  50 -> 40
        hard_max  100
      added ambrel in nicu (shared)
        unit      mL/h
        hard_min  0
        warn_min  5
        warn_max  40
        hard_max  100
      changed zorvex in er, icu (shared, wider)
        unit      mg/h
        hard_min  1
        warn_min  2
        warn_max  8
        hard_max  10 -> 12
      added zorvex in nicu (own)
        unit      mg/h
        hard_min  1
        warn_min  2
        warn_max  80
        hard_max  100

      icu: own ambrel (set by eve) overrides a shared change
      nicu: own zorvex (set by dee) overrides a shared change
      To approve: approve-all 174deb21e969e7a411ed480c8b2e7ec75c370d269848bfb247d24da6f0b61af7 er icu nicu

      """
    expect ok("review-all icu") == """
      icu: needs 2 more approvals (edited by ann, eve)

      changed zorvex in icu (shared, wider)
        unit      mg/h
        hard_min  1
        warn_min  2
        warn_max  8
        hard_max  10 -> 12

      icu: own ambrel (set by eve) overrides a shared change
      To approve: approve-all 3b33a97026019f8c253536ad608d085cba2ba2d6108e3e81182db2ad90b09677 icu

      """
  })
}

// Runs a command that a rule has to refuse, with the draft left as it was.
fn expect_refusal(command: Str, message: Str) {
  before = read_file("store/draft.json")
  expect run_command(command) == problem(1, message)
  expect read_file("store/draft.json") == before
}

test "a code that's stale in just one ward approves none" with scenarios {
  with_draft(() => {
    approval = approval_from("review-all")

    // If Bob makes the edit, the stale ward is one that he'd skip.
    editor = each(ann, bob)
    _ = ok("{editor} set nicu zorvex mg/h 0.1 0.2 0.8 2")
    expect_refusal("{bob} {approval}", stale_code)
    _ = ok("{editor} set nicu zorvex mg/h 0.1 0.2 0.8 1")
    expect_refusal("{bob} {approval}", stale_code)
  })
}

test "a code is for just its own wards, whatever happens to others" with scenarios {
  with_draft(() => {
    approval = approval_from("review-all")
    _ = ok("{ann} add-ward er")
    for other in [
      "{approval} er",
      approval.replace(" nicu", ""),
      approval.replace(" nicu", " er"),
      "approve-all {approval_from("review icu").cut_last(' ').1 else panic("it ends with a code")} icu",
    ] {
      expect_refusal("{bob} {other}", stale_code)
    }

    approve_by_two("er")
    _ = ok("{ann} release")
    waiting = "needs 1 more approval (edited by ann; approved by bob)"
    expect ok("{bob} {approval}") == "icu: {waiting}\nnicu: {waiting}\n"
  })
}

test "approving many wards skips those that approve would refuse, but not all" with scenarios {
  with_draft(() => {
    _ = ok("{dee} set nicu zorvex mg/h 0.1 0.2 0.8 2")
    approval = approval_from("review-all")
    _ = ok("{bob} {approval_from("review icu")}")
    expect ok("{bob} {approval}") == """
      icu: skipped, you've already approved it
      nicu: needs 1 more approval (edited by ann, dee; approved by bob)

      """
    _ = ok("{cy} {approval}")

    // A ward that's ready takes a third approval.
    expect ok("{dee} {approval}") == """
      icu: ready to release (edited by ann; approved by bob, cy, dee)
      nicu: skipped, you're an editor

      """
    expect_refusal(
      "{dee} {approval}",
      "every ward would be skipped: icu (you've already approved it), nicu (you're an editor)",
    )
  })
}

test "approving many wards takes sudo, and wards that have changes, named once" with scenarios {
  with_second_release_ready(() => {
    approval = approval_from("review-all icu nicu")
    expect_refusal(approval, sudo_refusal)
    expect_refusal("{cy} {approval} er", "there's no ward called er")
    for command in [
      "{approval} icu",
      "{approval} ER",
      approval.replace(" icu nicu", ""),
      "approve-all",
    ] {
      ran = run_command("{cy} {command}")
      expect ran.exit_code == 2 and ran.stdout == ""
    }

    _ = ok("{ann} release")
    expect_refusal("{cy} {approval}", "icu has no change to approve")
  })
}

test "approvals of many wards leave the same evidence as those of one" with scenarios {
  with_draft(() => {
    for person in [bob, cy] { _ = ok("{person} {approval_from("review-all")}") }
    _ = ok("{ann} release")
    for ward in ["icu", "nicu"] {
      digest = sheets.digest_of(ok("show {ward}"))
      expect ok("verify")
        .contains("\n{ward}: sha256 {digest} (edited by ann; approved by bob, cy)\n")
    }
  })
}

test "whatever fails, many wards' approvals are all saved or none is" with scenarios {
  with_saved_draft(
    three_wards_draft,
    () => check_all_or_nothing("{bob} {approval_from("review-all")}", reads: ["status"]),
  )
}

test "approving many wards and any other command act as if one ran after the other" with scenarios {
  with_second_release_ready(() => {
    approval = approval_from("review-all icu nicu")
    other = each(
      "{cy} {approval}",
      "{dee} {approval_from("review nicu")}",
      "{ann} set nicu zorvex mg/h 1 2 3 4",
      "{ann} release",
      "review-all icu nicu",
    )
    check_concurrent("{dee} {approval}", other, reads: ["status"])
  })
}

// The program wrote this draft before it had `copy-ward`. Dee has set four entries in nicu, of
// which bexol has the shared values, and has unset its ambrel.
const approved_draft: [u8] = embed "samples/approved-draft.json"

// icu and nicu are live, and er has one approval.
fn with_ward_to_copy(scene: fn()) {
  with_saved_draft(approved_draft, () => {
    expect ok("{ann} release") == """
      Release 1 is live.
      er: held back, needs 1 more approval (edited by ann; approved by bob)
      icu: published (edited by ann; approved by bob, cy)
      nicu: published (edited by ann, dee; approved by bob, cy)

      """
    scene()
  })
}

test "a copy has the ward's own entries, in the caller's name" with scenarios {
  with_ward_to_copy(() => {
    expect ok("{eve} copy-ward nicu picu") == "Saved.\npicu: changed\nNot affected: er, icu, nicu\n"
    expect ok("show picu --overrides") == """
      {header}bexol,mg/h,1,2,8,10
      corvane,mg/h,1,2,4,5
      morbin,mcg/h,1,2,3,4
      zorvex,mg/h,0.1,0.2,0.8,1

      """
    expect ok("show picu") == ok("show nicu")
    expect ok("status") == """
      Release 1 is live.
      er: needs 1 more approval (edited by ann; approved by bob)
      icu: same as live
      nicu: same as live
      picu: needs 2 more approvals (edited by eve)
      picu: own zorvex (set by eve) overrides a shared change

      """
  })
}

test "shared changes reach a copy, and neither ward's edits reach the other" with scenarios {
  with_ward_to_copy(() => {
    _ = ok("{eve} copy-ward nicu picu")
    expect ok("{dee} set nicu corvane mg/h 1 2 3 4")
      == "Saved.\nnicu: changed\nNot affected: er, icu, picu\n"
    expect ok("{ann} set shared ambrel mL/h 0 5 40 100")
      == "Saved.\ner: changed, which voids approval by bob\nicu: changed\nnicu: changed\npicu: changed\n"
    expect ok("{eve} unset picu morbin") == "Saved.\npicu: changed\nNot affected: er, icu, nicu\n"
  })
}

test "a copy takes no approvals, and leaves the other wards as they were" with scenarios {
  with_second_release_ready(() => {
    before = ok("review-all icu nicu")
    from = each("icu", "nicu")  // icu is approved, and has no entries of its own.
    _ = ok("{bob} copy-ward {from} picu")
    for option in ["", "--overrides"] {
      expect ok("show picu {option}") == ok("show {from} {option}")
    }

    expect ok("review-all icu nicu") == before
    expect ok("{ann} release").contains("\npicu: held back, needs 2 more approvals")
    expect live_table("picu") is none
  })
}

test "a copy takes sudo, a ward that exists and a name that's free" with scenarios {
  with_ward_to_copy(() => {
    expect_refusal("copy-ward nicu picu", sudo_refusal)
    for from in ["nicu", "icu"] {
      expect_refusal("{eve} copy-ward {from} icu", "there's already a ward called icu")
    }

    for new in ["hdu", "icu", "burns"] {
      expect_refusal("{eve} copy-ward burns {new}", "there's no ward called burns")
    }

    before = read_file("store/draft.json")
    for name in ["shared", "../x", "ICU", "w".repeat(252), ""] {
      for wards in ["nicu {name}", "{name} picu"] {
        ran = run_command("{eve} copy-ward {wards}")
        expect ran.exit_code == 2 and ran.stdout == ""
      }
    }

    expect read_file("store/draft.json") == before
  })
}

test "nobody approves their unreleased entry in a copy, or in a copy of that" with scenarios {
  with_zorvex_live("1 2 80 100", ["icu", "nicu"], () => {
    _ = ok("{dee} set nicu zorvex mg/h 1 2 80 500")
    _ = ok("{eve} copy-ward nicu picu")
    _ = ok("{eve} copy-ward picu hdu")
    for ward in ["picu", "hdu"] {
      review = ok("review {ward}")
      expect review.starts_with("{ward}: needs 2 more approvals (edited by eve, dee)\n")
      expect review.contains("\n{ward}: own zorvex (set by eve) overrides a shared change\n")
      expect_refusal("{dee} {approval_from("review {ward}")}", editor_refusal)
    }
  })
}

test "whatever fails, a copy is there with all of its entries or not at all" with scenarios {
  with_ward_to_copy(() => check_all_or_nothing("{eve} copy-ward nicu picu", reads: [
    "status", "review-all",
  ]))
}

test "a copy and any other command act as if one ran after the other" with scenarios {
  with_second_release_ready(() => {
    other = each(
      "{dee} copy-ward icu picu",
      "{dee} set nicu zorvex mg/h 1 2 3 4",
      "{cy} {approval_from("review nicu")}",
      "{ann} release",
    )
    check_concurrent("{eve} copy-ward nicu picu", other, reads: ["status", "review picu"])
  })
}

const editor_refusal = "you're an editor of this change, so others have to approve it"
const repeat_refusal = "you've already approved this change"
const sudo_refusal = "run this through sudo, so that it's known who you are"

test "an account that's made again is the same person" with scenarios {
  with_zorvex_live("1 2 8 10", ["nicu"], () => {
    _ = ok("{dee} set nicu zorvex mg/h 1 2 8 1000")
    _ = ok("{bob} {approval_from("review nicu")}")
    for (account, refusal, skip) in [
      (bob_again, repeat_refusal, "you've already approved it"),
      (dee_again, editor_refusal, "you're an editor"),
    ] {
      expect_refusal("{account} {approval_from("review nicu")}", refusal)
      expect_refusal(
        "{account} {approval_from("review-all")}",
        "every ward would be skipped: nicu ({skip})",
      )
    }
  })
}

test "an editor is named once, and is known by each account that they edited with" with scenarios {
  with_zorvex_live("1 2 8 10", ["nicu"], () => {
    _ = ok("{dee} set nicu zorvex mg/h 1 2 8 1000")
    _ = ok("{dee_again} set nicu zorvex mg/h 1 2 8 100")
    expect ok("status").contains("(edited by dee)")
    expect_refusal("{dee_again_renamed} {approval_from("review nicu")}", editor_refusal)
  })
}

// An earlier version let Ann approve her own change, or Bob approve it twice, under a new user ID.
test "what was approved when only user IDs were compared keeps its approvals" with scenarios {
  with_empty_store(() => {
    name = each("ann", "bob")
    saved = approved_draft.utf8() else panic("it's JSON")
    write_file("store/draft.json", saved.replace(`"name":"cy"`, "\"name\":\"{name}\""))
    _ = ok("{eve} add-ward hdu")
    people = "(edited by ann; approved by bob, {name})"
    expect ok("{ann} release").contains("icu: published {people}")
    expect ok("verify").contains(people)
  })
}

test "a colleague's edit of an entry doesn't free its author to approve it elsewhere"
    with scenarios {
  with_zorvex_live("1 2 8 10", ["nicu"], () => {
    (place, last_step, ward) = each(
      ("nicu", "copy-ward nicu picu", "picu"),
      ("shared", "add-ward picu", "picu"),
      ("shared", "unset nicu zorvex", "nicu"),
    )
    if ward == "nicu" { _ = ok("{eve} set nicu zorvex mg/h 1 2 8 10") }
    _ = ok("{dee} set {place} zorvex mg/h 1 2 8 1000")
    _ = ok("{eve} set {place} zorvex mg/h 1 3 8 1000")
    if each(false, true) { _ = ok("{eve} set {place} zorvex mg/h 1 2 8 1000") }
    _ = ok("{eve} {last_step}")
    expect_refusal("{dee} {approval_from("review {ward}")}", editor_refusal)
  })
}

test "every editor of a ward's waiting change is an editor of its copy" with scenarios {
  with_zorvex_live("1 2 8 10", ["nicu"], () => {
    _ = ok("{dee} set shared zorvex mg/h 1 2 8 1000")
    _ = ok("{eve} import nicu", ok("show nicu"))
    _ = ok("{eve} copy-ward nicu picu")
    expect_refusal("{dee} {approval_from("review picu")}", editor_refusal)
  })
}

// The program wrote this draft when an entry had only its last author. Dee has set shared zorvex,
// with a hard_max of 1000, and there's no ward.
const no_wards_draft: [u8] = embed "samples/no-wards-draft.json"

test "an edit from an earlier version is remembered once it's replaced" with scenarios {
  with_saved_draft(no_wards_draft, () => {
    expect ok("{eve} set shared zorvex mg/h 1 3 8 1000") == "Saved.\n"
    expect ok("{eve} add-ward picu") == "Saved.\npicu: changed\n"
    code = "09dd7dfb6ddffe30827eaa0040faa06801b8393c36273c4bc87a7797c144417c"
    expect_refusal("{dee} approve picu {code}", editor_refusal)
  })
}

// The program wrote this draft before a kept-out line made an editor. nicu is approved, with Dee's
// override of zorvex, which has the shared values.
const override_draft: [u8] = embed "samples/override-draft.json"

test "nobody signs off their own override of a tightening, however old it is" with scenarios {
  with_saved_draft(override_draft, () => {
    expect ok("{ann} release")
      == "Release 1 is live.\nnicu: published (edited by ann, dee; approved by bob, cy)\n"
    expect ok("{ann} import shared", "{header}ambrel,mL/h,0,5,50,100\nzorvex,mg/h,1,2,4,5\n")
      == "Saved.\nnicu: changed\n"
    approval = "approve nicu 4a83ba169db2d01f0dfd8fdd1ef659dfb79f9fe87e19191d4b49001c24611ce7"
    expect_refusal("{dee} {approval}", editor_refusal)
    expect ok("{bob} {approval}")
      == "nicu: needs 1 more approval (edited by ann, dee; approved by bob)\n"
    expect_refusal("{bob_again} {approval}", repeat_refusal)
  })
}

test "a first table's review has every entry, and a code even once it's approved" with scenarios {
  with_saved_draft(override_draft, () => {
    expect ok("review nicu") == """
      nicu: ready to release (edited by ann, dee; approved by bob, cy)

      This is the ward's first table.
      added zorvex
        unit      mg/h
        hard_min  1
        warn_min  2
        warn_max  8
        hard_max  10

      0 other entries are unchanged.
      To approve: approve nicu cca59ee6c4467f6bd42444829c8a7347ade0ada71a79385115a96431abcb755d

      """
  })
}

test "a release takes sudo, and its wards can't be removed" with scenarios {
  with_saved_draft(override_draft, () => {
    expect_refusal("release", sudo_refusal)
    people = "(edited by ann, dee; approved by bob, cy)"
    expect ok("{ann} release") == "Release 1 is live.\nnicu: published {people}\n"
    expect_refusal("{ann} remove-ward nicu", "nicu has a live table, so it can't be removed")
    expect ok("verify") == """
      Release 1 is live, and its approval record is complete and matches.
      nicu: sha256 b3b264c03e5c6fb81129d42194f5ecd5ff3b3798f9f95c2be049f6bf58b2b1f4 {people}

      """
  })
}

test "a new ward is removed without a word about its entries or approvals" with scenarios {
  with_saved_draft(override_draft, () => {
    expect ok("{ann} remove-ward nicu") == "Saved.\n"
    expect ok("status") == "Nothing is live yet.\n"
  })
}

test "a stray file in the live folder is damage" with scenarios {
  with_second_release_ready(() => {
    write_file("store/releases/000001/notes.txt", "stray\n")
    expect run_command("show nicu")
      == problem(3, "the store is damaged: release 1: notes.txt has no evidence")
  })
}

test "nor does a colleague's edit of that override free its author" with scenarios {
  with_zorvex_live("1 2 8 10", ["nicu"], () => {
    _ = ok("{dee} set nicu zorvex mg/h 1 2 8 10")
    _ = ok("{ann} set shared zorvex mg/h 1 2 4 5")
    _ = ok("{eve} set nicu zorvex mg/h 1 3 8 10")
    expect_refusal("{dee} {approval_from("review nicu")}", editor_refusal)
  })
}

test "a line that appears while the table stays the same voids and blocks nothing" with scenarios {
  with_zorvex_live("1 2 8 10", ["nicu"], () => {
    _ = ok("{dee} set nicu zorvex mg/h 1 2 8 10")
    _ = ok("{ann} set shared ambrel mL/h 0 5 50 100")
    approval = approval_from("review nicu")
    (before, after) = each((dee, bob), (bob, dee))
    _ = ok("{before} {approval}")
    expect ok("{ann} set shared zorvex mg/h 1 2 4 5") == "Saved.\nNot affected: nicu\n"
    _ = ok("{after} {approval}")
    released = ok("{ann} release")
    expect released.contains("nicu: published (edited by ann; ")
    expect released.ends_with(kept_out_by_dee(["zorvex"]))
  })
}

test "an altered name, user ID or time in the live record is damage" with scenarios {
  with_second_release_ready(() => {
    path = "store/releases/000001/evidence.json"
    published = read_file(path) else panic("it was released")
    (from, to) =
      each((`"bob"`, `"rob"`), (`"uid": 61002`, `"uid": 61012`), (`"at": "2`, `"at": "3`))
    write_file(path, published.replace(from, to))
    for command in ["verify", "status", "{ann} release"] {
      expect run_command(command)
        == problem(3, "the store is damaged: release 1: evidence.json was altered")
    }
  })
}

// The program published this evidence from that draft, before evidence had a checksum.
const unsealed_evidence: [u8] = embed "samples/unsealed-evidence.json"

test "a release with no checksum stays valid, and the next one has one" with scenarios {
  with_saved_draft(override_draft, () => {
    _ = ok("{ann} release")
    verified = ok("verify")
    write_file("store/releases/000001/evidence.json", unsealed_evidence)
    expect ok("verify") == verified

    _ = ok("{ann} add-ward er")
    approve_by_two("er")
    _ = ok("{ann} release")
    path = "store/releases/000002/evidence.json"
    write_file(path, (read_file(path) else panic("it was released")).replace("61002", "61012"))
    expect run_command("verify").exit_code == 3
  })
}

const overtaken = "another command took over the store, so nothing was changed: run it again"

// Returns the command's output, or none if it gave way to another.
fn unless_overtaken(command: Str) -> Text? {
  ran = run_command(command)
  if ran == problem(1, overtaken) { return none }
  expect ran.exit_code == 0 and ran.stderr == ""
  ran.stdout
}

fn remove_lock() { main_host().run_function(() => io.remove("store/lock")) }

// Returns the name and the text of each file in the live folder.
fn live_files() -> List<(Text, Text)> {
  main_host().run_function(() => {
    io.list_names("store/live/").map(name => (name, io.read_text("store/live/{name}")))
  })
}

test "a writer that's stalled anywhere, while the lock is removed, undoes nothing" with scenarios {
  set_time_limit(120s)
  with_second_release_ready(() => {
    // Each command comes with what `status` says just if it hasn't been carried out.
    (command, without_it) = each(
      ("release", "Release 2 is live."),
      ("add-ward er", "is live.\nicu: "),
      (approval_from("review nicu"), "nicu: needs 1 more approval"),
    )
    operation = each(1..=160)
    (answer, published) = sim.pause_at_file_operation(
      operation,
      1h,
      () => unless_overtaken("{eve} {command}"),
      _ => {
        remove_lock()
        _ = ok("{dee} set icu zorvex mg/h 1 2 3 4")
        approve_by_two("icu")
        _ = ok("{ann} release")
        live_files()
      },
    )

    if operation == 160 { expect published is none }  // So no operation was left out.
    files = published else return
    expect live_files() == files and live_table("icu") == ok("show icu")
    expect ok("show icu").contains("zorvex,mg/h,1,2,3,4")

    is_done = answer is some(output) and not output.starts_with("Nothing to release.")
    expect ok("status").contains(without_it) == not is_done
  })
}

test "writers may be paused anywhere, with no lock between them" (delays: [u8; 4]) with scenarios {
  set_time_limit(120s)
  with_second_release_ready(() => {
    approval = approval_from("review nicu")
    commands = ["{ann} release", "{bob} release", "{cy} {approval}", "{dee} add-ward er"]
    answers = simulate(only: [], () => tasks.map_index(commands.size, index => {
      _ = tasks.sleep(200us * Int(delays[index]))
      remove_lock()
      answer = unless_overtaken(commands[index])
      _ = ok("verify")
      answer else ""
    }))

    status = ok("status")
    expect status.contains("\ner: ") == answers[3].starts_with("Saved.")
    expect status.contains("nicu: needs 1 more") == answers[2].is_empty()

    // Each release that was announced is there, in the name of whoever announced it, and no other.
    var announced = 0
    for index, name in ["ann", "bob"] {
      ["Release", number, ..] = answers[index].words().list() else continue
      evidence =
        read_file("store/releases/00000{number}/evidence.json") else panic("it's published")
      expect evidence.cut_text("released_at").0.contains(name)
      announced += 1
    }

    expect status.starts_with("Release {1 + announced} is live.")
  })
}

// The real commands, which keep nothing between them but the saved files.
type Commands {}

Commands is Pharmacy {
  fn apply(edit self, editor: Person, action: Edit) -> Bool {
    match action {
      :add_ward(ward) => is_accepted(editor, "add-ward {ward}")
      :copy_ward(from, new) => is_accepted(editor, "copy-ward {from} {new}")
      :remove_ward(ward) => is_accepted(editor, "remove-ward {ward}")
      :unset(scope, drug) => is_accepted(editor, "unset {place_of(scope)} {drug}")
      :put(scope, rows) => if rows.keys() is [drug] {
        is_accepted(editor, "set {place_of(scope)} {drug} {rows[drug].cells().join(" ")}")
      } else {
        is_accepted(editor, "import {place_of(scope)}", sheets.to_csv(rows))
      }
    }
  }

  fn approve(edit self, approver: Person, ward: Str, code: Str) -> Bool {
    is_accepted(approver, "approve {ward} {code}")
  }

  fn review_all(self, named: [Name]) -> Text? {
    ran = run_command("review-all {named.join(" ")}")
    if ran.exit_code == 0 { return ran.stdout }
    expect ran.exit_code == 1 and ran.stdout == ""
    none
  }

  fn approve_all(edit self, approver: Person, wards: [Name], code: Str) -> Bool {
    is_accepted(approver, "approve-all {code} {wards.join(" ")}")
  }

  fn release(edit self) {
    released = ok("{ann} release")
    status = ok("status")
    for ward in ["ward-0", "ward-1", "ward-2"] {
      expect model.kept_out_lines(ward, released) == model.kept_out_lines(ward, status)
    }
  }

  fn view(self, ward: Str) -> View {
    shown = run_command("show {ward}")
    if shown == problem(1, "there's no ward called {ward}") {
      return View { live: live_table(ward) }
    }

    review = ok("review {ward}")
    var changed_drugs = List<Text>()
    for line in review.lines() {
      if line.words().list() is ["added" | "changed" | "removed", drug] { changed_drugs.push(drug) }
    }

    kept_out = model.kept_out_lines(ward, ok("status"))
    expect model.kept_out_lines(ward, review) == kept_out
    View {
      drafted: shown.stdout,
      live: live_table(ward),
      changed_drugs,
      editors: names_after("edited by ", review),
      approvers: names_after("approved by ", review),
      kept_out,
    }
  }

  fn code(self, ward: Str) -> Text? {
    (_, code) = run_command("review {ward}").stdout.cut_text("To approve: approve {ward} ")
    (try code).trim()
  }
}

fn place_of(scope: Scope) -> Text {
  if scope is :ward(ward) { ward } else { "shared" }
}

// A command that isn't accepted has to be refused by a rule, and to leave the draft as it was.
fn is_accepted(person: Person, command: Str, input: Str = "") -> Bool {
  before = read_file("store/draft.json")
  ran = run_command("{sudo(person)} {command}", input: input)
  if ran.exit_code == 0 { return true }
  expect ran.exit_code == 1 and read_file("store/draft.json") == before
  false
}

fn names_after(label: Str, review: Str) -> Set<Text> {
  (_, some(rest)) = review.cut_text(label) else return Set()
  Set.of(rest.cut(')').0.cut(';').0.split(',').map(name => Text(name.trim())))
}

type Steps = List<Step> where it.size <= 16

test "the commands and their saved files match the model" (is_released: Bool, steps: Steps)
    with scenarios {
  set_time_limit(120s)
  start = if is_released { copy model.first_release } else { [] }
  with_empty_store(() => model.compare(Commands {}, start + steps))
}
