// What the tests in end_to_end/ share. They run the real main on a simulated machine.
import io
import server/scenarios { CommandResult, main_host, read_file, run_command, write_file }
import ./accounts { Account }
import ./samples

// Returns what sudo tells the program, to go before a command.
pub fn sudo(account: Account) -> Text { "SUDO_UID={account.uid} SUDO_USER={account.name}" }

pub const ann = sudo(samples.ann)
pub const bob = sudo(samples.bob)
pub const cy = sudo(samples.cy)
pub const dee = sudo(samples.dee)
pub const eve = sudo(samples.eve)

// Accounts that were made again, with new user IDs. Everyone else has just one.
pub const bob_again = sudo(Account { uid: 61022, name: "bob" })
pub const dee_again = sudo(Account { uid: 61024, name: "dee" })
pub const dee_again_renamed = sudo(Account { uid: 61024, name: "deirdre" })

pub const header = "drug,unit,hard_min,warn_min,warn_max,hard_max\n"

pub const editor_refusal = "you're an editor of this change, so others have to approve it"
pub const repeat_refusal = "you've already approved this change"
pub const sudo_refusal = "run this through sudo, so that it's known who you are"

// The program wrote this draft before it had `review-all`. No ward is live. icu has its own ambrel,
// with the shared values, and nicu has a wider zorvex.
pub const three_wards_draft: [u8] = embed "samples/three-wards-draft.json"

// The program wrote this draft before it had `copy-ward`. Dee has set four entries in nicu, of
// which bexol has the shared values, and has unset its ambrel.
pub const approved_draft: [u8] = embed "samples/approved-draft.json"

// The program wrote this draft when an entry had only its last author. Dee has set shared zorvex,
// with a hard_max of 1000, and there's no ward.
pub const no_wards_draft: [u8] = embed "samples/no-wards-draft.json"

// The program wrote this draft before a kept-out line made an editor. nicu is approved, with Dee's
// override of zorvex, which has the shared values.
pub const override_draft: [u8] = embed "samples/override-draft.json"

// Runs a command that has to succeed, and returns its output.
pub fn ok(command: Str, input: Str = "") -> Text {
  ran = run_command(command, input: input)
  expect ran.stderr == "" and ran.exit_code == 0
  ran.stdout
}

pub fn problem(exit_code: Int, message: Str) -> CommandResult {
  CommandResult { exit_code, stderr: "pump-limits: {message}\n" }
}

// Runs a command that a rule has to refuse, with the draft left as it was.
pub fn expect_refusal(command: Str, message: Str) {
  before = read_file("store/draft.json")
  expect run_command(command) == problem(1, message)
  expect read_file("store/draft.json") == before
}

// Runs a review of either kind, and returns the command that it ends with.
pub fn approval_from(review: Str) -> Text {
  (_, command) = ok(review).cut_text("To approve: ")
  Text((command else panic("a change is pending")).trim())
}

pub fn approve_by_two(ward: Str) {
  for person in [bob, cy] { _ = ok("{person} {approval_from("review {ward}")}") }
}

// Reads a table as the pumps' server would.
pub fn live_table(ward: Str) -> Text? {
  main_host().run_function(() => {
    io.read_text("store/live/{ward}.csv") catch io.Error { reason: :missing, .. } { return none }
  })
}

pub fn with_empty_store(scene: fn()) {
  scenarios.run(
    main,
    autostart: false,
    settings: ["PUMP_LIMITS_STORE=store"],
    files: [("store/.keep", "")],
    scene,
  )
}

pub fn with_saved_draft(saved: [u8], scene: fn()) {
  with_empty_store(() => {
    write_file("store/draft.json", saved)
    scene()
  })
}

// Ann has drafted two wards. icu inherits zorvex, and nicu overrides it.
pub fn with_draft(scene: fn()) {
  with_empty_store(() => {
    _ = ok("{ann} import shared", "{header}zorvex,mg/h,1,2,8,10\nambrel,mL/h,0,5,50,100\n")
    _ = ok("{ann} add-ward icu")
    _ = ok("{ann} add-ward nicu")
    _ = ok("{ann} set nicu zorvex mg/h 0.1 0.2 0.8 1")
    scene()
  })
}

// Release 1 has both wards. Since then, a shared edit has changed both, and only icu is approved.
pub fn with_second_release_ready(scene: fn()) {
  with_draft(() => {
    for ward in ["icu", "nicu"] { approve_by_two(ward) }
    _ = ok("{ann} release")
    _ = ok("{ann} set shared ambrel mL/h 0 5 60 100")
    approve_by_two("icu")
    _ = ok("{bob} {approval_from("review nicu")}")
    scene()
  })
}

// Shared zorvex is live in these wards, with these four limits in mg/h.
pub fn with_zorvex_live(doses: Str, wards: [Str], scene: fn()) {
  with_empty_store(() => {
    _ = ok("{ann} set shared zorvex mg/h {doses}")
    for ward in wards {
      _ = ok("{ann} add-ward {ward}")
      approve_by_two(ward)
    }

    _ = ok("{ann} release")
    scene()
  })
}

// icu and nicu are live, and er has one approval.
pub fn with_ward_to_copy(scene: fn()) {
  with_saved_draft(approved_draft, () => {
    expect ok("{ann} release") == """
      Release 1 is live.
      er: held back, needs 1 more approval (edited by ann; approved by bob)
      icu: published (edited by ann; approved by bob, cy)
      nicu: published (edited by ann, dee; approved by bob, cy)

      """
    scene()
  })
}
