// Commands that write at the same time, with the lock between them and without it.
import io
import sim
import tasks
import server/scenarios { check_concurrent, main_host, read_file, run_command, start_command }
import /src/main {
  ann, approval_from, approve_by_two, bob, cy, dee, eve, live_table, ok, problem, with_draft,
  with_second_release_ready,
}

const overtaken = "another command took over the store, so nothing was changed: run it again"

// Returns the command's output, or none if it gave way to another.
fn unless_overtaken(command: Str) -> Text? {
  ran = run_command(command)
  if ran == problem(1, overtaken) { return none }
  expect ran.exit_code == 0 and ran.stderr == ""
  ran.stdout
}

fn remove_lock() { main_host().run_function(() => io.remove("store/lock")) }

// Returns the name and the text of each file in the live folder.
fn live_files() -> List<(Text, Text)> {
  main_host().run_function(() => {
    io.list_names("store/live/").map(name => (name, io.read_text("store/live/{name}")))
  })
}

test "two edits at once act as if one ran after the other" with scenarios {
  with_draft(
    () => check_concurrent("{ann} set shared zorvex mg/h 1 2 3 4", "{bob} unset nicu zorvex")
  )
}

test "a copy and any other command act as if one ran after the other" with scenarios {
  with_second_release_ready(() => {
    other = each(
      "{dee} copy-ward icu picu",
      "{dee} set nicu zorvex mg/h 1 2 3 4",
      "{cy} {approval_from("review nicu")}",
      "{ann} release",
    )
    check_concurrent("{eve} copy-ward nicu picu", other, reads: ["status", "review picu"])
  })
}

test "an approval is neither lost to another nor carried over an edit" with scenarios {
  with_draft(() => {
    other = each("{cy} {approval_from("review icu")}", "{ann} set shared zorvex mg/h 1 2 3 4")
    check_concurrent("{bob} {approval_from("review icu")}", other, reads: ["status", "review icu"])
  })
}

test "approving many wards and any other command act as if one ran after the other" with scenarios {
  with_second_release_ready(() => {
    approval = approval_from("review-all icu nicu")
    other = each(
      "{cy} {approval}",
      "{dee} {approval_from("review nicu")}",
      "{ann} set nicu zorvex mg/h 1 2 3 4",
      "{ann} release",
      "review-all icu nicu",
    )
    check_concurrent("{dee} {approval}", other, reads: ["status"])
  })
}

test "a release and any other command act as if one ran after the other" with scenarios {
  with_second_release_ready(() => {
    other = each(
      "{bob} release",
      "{ann} set shared zorvex mg/h 1 2 3 4",
      "{cy} {approval_from("review nicu")}",
      "verify",
    )
    (first, second) = each(("{ann} release", copy other), (copy other, "{ann} release"))
    check_concurrent(first, second, reads: ["verify", "status"])
  })
}

test "a writer waits for its turn however long that takes, and a reader doesn't" with scenarios {
  with_second_release_ready(() => {
    before = ok("status")
    var held: io.Lock? = main_host().run_function(() => io.lock("store/lock"))
    waiting = start_command("{ann} release")
    expect waiting.wait_for_exit(10m) is none and ok("status") == before
    main_host().run_function(() => { _ = held.take() })
    expect waiting.wait_for_exit(20s) == 0
  })
}

test "a writer that's stalled anywhere, while the lock is removed, undoes nothing" with scenarios {
  set_time_limit(120s)
  with_second_release_ready(() => {
    // Each command comes with what `status` says just if it hasn't been carried out.
    (command, without_it) = each(
      ("release", "Release 2 is live."),
      ("add-ward er", "is live.\nicu: "),
      (approval_from("review nicu"), "nicu: needs 1 more approval"),
    )
    operation = each(1..=160)
    (answer, published) = sim.pause_at_file_operation(
      operation,
      1h,
      () => unless_overtaken("{eve} {command}"),
      _ => {
        remove_lock()
        _ = ok("{dee} set icu zorvex mg/h 1 2 3 4")
        approve_by_two("icu")
        _ = ok("{ann} release")
        live_files()
      },
    )

    if operation == 160 { expect published is none }  // So no operation was left out.
    files = published else return
    expect live_files() == files and live_table("icu") == ok("show icu")
    expect ok("show icu").contains("zorvex,mg/h,1,2,3,4")

    is_done = answer is some(output) and not output.starts_with("Nothing to release.")
    expect ok("status").contains(without_it) == not is_done
  })
}

test "writers may be paused anywhere, with no lock between them" (delays: [u8; 4]) with scenarios {
  set_time_limit(120s)
  with_second_release_ready(() => {
    approval = approval_from("review nicu")
    commands = ["{ann} release", "{bob} release", "{cy} {approval}", "{dee} add-ward er"]
    answers = simulate(only: [], () => tasks.map_index(commands.size, index => {
      _ = tasks.sleep(200us * Int(delays[index]))
      remove_lock()
      answer = unless_overtaken(commands[index])
      _ = ok("verify")
      answer else ""
    }))

    status = ok("status")
    expect status.contains("\ner: ") == answers[3].starts_with("Saved.")
    expect status.contains("nicu: needs 1 more") == answers[2].is_empty()

    // Each release that was announced is there, in the name of whoever announced it, and no other.
    var announced = 0
    for index, name in ["ann", "bob"] {
      ["Release", number, ..] = answers[index].words().list() else continue
      evidence =
        read_file("store/releases/00000{number}/evidence.json") else panic("it's published")
      expect evidence.cut_text("released_at").0.contains(name)
      announced += 1
    }

    expect status.starts_with("Release {1 + announced} is live.")
  })
}
