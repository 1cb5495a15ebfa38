// Those who can only read the store delay nobody, and see only states that it really had.
import file_details
import io
import sim
import tasks
import server/scenarios { check_concurrent, main_host, read_file, run_command, start_command }
import /src/main { ann, approval_from, bob, cy, expect_refusal, ok, with_second_release_ready }
import /src/samples

const readers: List<Text> = ["show icu", "status", "review icu", "review-all", "verify"]

// Takes each kind of lock on everything in the store that its owner isn't alone in reading.
fn lock_as_reader(is_shared: Bool) -> (List<io.Lock>, List<io.File>) {
  top = io.Folder.open_to_edit("store")
  var folders: List<io.Lock> = [top.lock(shared: is_shared)], files = List<io.File>()
  for entry in top.walk("", _ => true) {
    metadata = file_details.metadata_in(top, entry.name) else panic("it was listed")
    if (metadata.mode & 0o044) == 0 { continue }
    if metadata.kind is :folder {
      folders.push(top.subfolder(entry.name).lock(shared: is_shared))
    }

    if metadata.kind is :file {
      file = top.open(entry.name)
      file.lock(shared: is_shared)
      expect Disk.lock(file.handle, 0, 1 << 61, :shared) == :done
      expect Disk.lock(file.handle, 1 << 62, 1 << 61, :shared) == :done
      files.push(file)
    }
  }

  (folders, files)
}

// Each of these leaves another state, and the draft after them doesn't fit the release before.
fn write_in_turn(after_each: fn()) {
  _ = ok("{ann} release")
  after_each()
  _ = ok("{ann} set icu zorvex mg/h 1 2 3 4")
  after_each()
  for person in [bob, cy] {
    _ = ok("{person} {approval_from("review icu")}")
    after_each()
  }

  _ = ok("{ann} release")
  after_each()
}

// Leaves the store as release 2 does when it's halfway through.
fn begin_release() {
  top = io.Folder.open_to_edit("store")
  file_details.make_symlink_below(top, "next", "releases/000002")
  top.make_folders("releases/000002")
}

test "a lock that another account could hold is refused, and not waited for" with scenarios {
  with_second_release_ready(() => {
    before = ok("status")
    _held = main_host().run_function(() => {
      if each(0o640, 0o604, 0o620, 0o602, none) is some(mode) {
        file_details.chmod("store/lock", mode)
      } else {
        file_details.chown("store/lock", samples.ann.uid, none)
      }

      io.lock("store/lock")
    })

    for command in ["{ann} release", "{ann} add-ward er", "{cy} approve nicu x"] {
      expect_refusal(command, "other accounts may open the store's lock file, so remove it")
    }

    expect ok("status") == before
    scenarios.remove_file("store/lock")
    expect ok("{ann} release").starts_with("Release 2 is live.\n")
  })
}

test "a store with no lock file can be read, and writers take turns from the first" with scenarios {
  with_second_release_ready(() => {
    scenarios.remove_file("store/lock")
    for reader in readers { _ = ok(reader) }
    expect read_file("store/lock") is none
    check_concurrent("{cy} {approval_from("review nicu")}", "{ann} add-ward er", reads: ["status"])
  })
}

test "a lock on the store's folder holds up no command" with scenarios {
  with_second_release_ready(() => {
    (command, is_shared) = each(("{ann} release", true), ("verify", false))
    _lock = main_host().run_function(() => io.lock("store/", shared: is_shared))
    expect start_command(command).wait_for_exit(20s) == 0
  })
}

test "no lock that a reader can take holds up a command, whatever a kill left behind"
    with scenarios {
  with_second_release_ready(() => {
    killed = each("{ann} add-ward er", "{ann} release")
    simulate(only: [:crash], () => { _ = run_command(killed) })
    is_shared = each(true, false)
    _locks = main_host().run_function(() => lock_as_reader(is_shared))
    for command in ["{cy} {approval_from("review nicu")}", "{ann} release", "{ann} add-ward or"]
        + readers {
      expect start_command(command).wait_for_exit(20s) == 0
    }
  })
}

test "a suspended reader holds up nobody, and then answers from one real state" with scenarios {
  set_time_limit(120s)
  with_second_release_ready(() => {
    reader = readers[each(0..readers.size)]
    before = ok(reader)
    release_begins = each("before the reader", "in the pause, and stops halfway", "in the pause")
    if release_begins == "before the reader" { main_host().run_function(() => begin_release()) }
    operation = each(1..=60)
    (answer, later_answers) = sim.pause_at_file_operation(
      operation,
      1h,
      () => ok(reader),
      _ => {
        var answers = List<Text>()
        started = Clock.now()
        if release_begins == "in the pause, and stops halfway" {
          main_host().run_function(() => begin_release())
        } else {
          write_in_turn(() => answers.push(ok(reader)))
        }

        expect Clock.now() - started < 20s
        answers
      },
    )

    if operation == 60 { expect later_answers is none }  // So no operation was left out.
    expect answer == before or (later_answers else []).has(answer)
  })
}

test "a reader and the writers may be paused anywhere" with scenarios {
  set_time_limit(120s)
  with_second_release_ready(() => {
    reader = readers[each(0..readers.size)]
    before = ok(reader)
    answers = simulate(only: [], () => tasks.map_index(2, index => {
      var seen = List<Text>()
      if index == 0 {
        write_in_turn(() => seen.push(ok(reader)))
      } else {
        for _ in 0..5 { seen.push(ok(reader)) }
      }

      seen
    }))

    expect answers[1].all(answer => answer == before or answers[0].has(answer))
  })
}
