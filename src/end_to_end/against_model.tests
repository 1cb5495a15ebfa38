// Compares the real commands with the plain model in model.tests.
import server/scenarios { read_file, run_command }
import /src/accounts { Account }
import /src/layers { Edit, Scope }
import /src/limits { Name }
import /src/main { ann, live_table, ok, problem, sudo, with_empty_store }
import /src/model { Pharmacy, Step, View }
import /src/sheets

// The real commands, which keep nothing between them but the saved files.
type Commands {}

Commands is Pharmacy {
  fn apply(edit self, editor: Account, action: Edit) -> Bool {
    match action {
      :add_ward(ward) => is_accepted(editor, "add-ward {ward}")
      :copy_ward(from, new) => is_accepted(editor, "copy-ward {from} {new}")
      :remove_ward(ward) => is_accepted(editor, "remove-ward {ward}")
      :unset(scope, drug) => is_accepted(editor, "unset {place_of(scope)} {drug}")
      :put(scope, rows) => if rows.keys() is [drug] {
        is_accepted(editor, "set {place_of(scope)} {drug} {rows[drug].cells().join(" ")}")
      } else {
        is_accepted(editor, "import {place_of(scope)}", sheets.to_csv(rows))
      }
    }
  }

  fn approve(edit self, approver: Account, ward: Str, code: Str) -> Bool {
    is_accepted(approver, "approve {ward} {code}")
  }

  fn review_all(self, named: [Name]) -> Text? {
    ran = run_command("review-all {named.join(" ")}")
    if ran.exit_code == 0 { return ran.stdout }
    expect ran.exit_code == 1 and ran.stdout == ""
    none
  }

  fn approve_all(edit self, approver: Account, wards: [Name], code: Str) -> Bool {
    is_accepted(approver, "approve-all {code} {wards.join(" ")}")
  }

  fn release(edit self) {
    released = ok("{ann} release")
    status = ok("status")
    for ward in ["ward-0", "ward-1", "ward-2"] {
      expect model.kept_out_lines(ward, released) == model.kept_out_lines(ward, status)
    }
  }

  fn view(self, ward: Str) -> View {
    shown = run_command("show {ward}")
    if shown == problem(1, "there's no ward called {ward}") {
      return View { live: live_table(ward) }
    }

    review = ok("review {ward}")
    var changed_drugs = List<Text>()
    for line in review.lines() {
      if line.words().list() is ["added" | "changed" | "removed", drug] { changed_drugs.push(drug) }
    }

    kept_out = model.kept_out_lines(ward, ok("status"))
    expect model.kept_out_lines(ward, review) == kept_out
    View {
      drafted: shown.stdout,
      live: live_table(ward),
      changed_drugs,
      editors: names_after("edited by ", review),
      approvers: names_after("approved by ", review),
      kept_out,
    }
  }

  fn code(self, ward: Str) -> Text? {
    (_, code) = run_command("review {ward}").stdout.cut_text("To approve: approve {ward} ")
    (try code).trim()
  }
}

fn place_of(scope: Scope) -> Text {
  if scope is :ward(ward) { ward } else { "shared" }
}

// A command that isn't accepted has to be refused by a rule, and to leave the draft as it was.
fn is_accepted(person: Account, command: Str, input: Str = "") -> Bool {
  before = read_file("store/draft.json")
  ran = run_command("{sudo(person)} {command}", input: input)
  if ran.exit_code == 0 { return true }
  expect ran.exit_code == 1 and read_file("store/draft.json") == before
  false
}

fn names_after(label: Str, review: Str) -> Set<Text> {
  (_, some(rest)) = review.cut_text(label) else return Set()
  Set.of(rest.cut(')').0.cut(';').0.split(',').map(name => Text(name.trim())))
}

type Steps = List<Step> where it.size <= 16

test "the commands and their saved files match the model" (is_released: Bool, steps: Steps)
    with scenarios {
  set_time_limit(120s)
  start = if is_released { copy model.first_release } else { [] }
  with_empty_store(() => model.compare(Commands {}, start + steps))
}
