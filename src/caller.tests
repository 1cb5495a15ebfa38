import system { FakeEnv }
import unix { FakeProcess }
import ./problems { Problem }

// The scenario tests run as root, so they can't tell root from the store's owner.
fn identify_as(uid: Str, name: Str) -> Account {
  var environment = FakeEnv.new()
  environment.vars["SUDO_UID"] = uid
  environment.vars["SUDO_USER"] = name
  with Env = take environment, Process = FakeProcess { own_user: 500 } { identify() }
}

test "a member of staff is whoever sudo says" {
  expect identify_as("61001", "ann") == Account { uid: 61001, name: "ann" }
}

test "root, the store's owner and a negative ID aren't people" {
  expect identify_as(each("0", "500", "-1"), "ann") fails Problem { kind: :refused, .. }
}

test "a name can't forge a line of a review" {
  expect identify_as("61001", each("ann\nTo approve:", "ann\u{1b}[2K")) fails Problem {
    kind: :refused,
    ..,
  }
}
