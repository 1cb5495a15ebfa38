// Reads the command line, runs the command and prints its output or its problem.
import cli
import io
import settings
import system
import ./caller
import ./commands
import ./drafts
import ./layers { Scope }
import ./limits { Name }
import ./problems { Problem }
import ./publishing
import ./store
import ./turns

// No command publishes anything but the release that the draft's rules chose.
claim before publishing.publish(_, _, release, _, _) {
  last drafts.Draft.next_release returned some(next) and identical(next, release)
}

// Nor does any save a draft without an edit or an approval that those rules accepted.
claim before store.Writer.save_draft(_, _) {
  drafts.Draft.apply returned _ or drafts.Draft.approve returned _
}

claim never uses files except [
  files.read,
  store.open_to_read,
  store.open_to_edit,
  store.Writer.save_draft,
  publishing.publish,
  turns.end,
]

// Every rename is into or out of a writer's own folder, so none can come after it's overtaken.
claim never uses io.Folder.rename except [turns.Turn.put, turns.Turn.discard]

// Only a command that writes takes a lock, so one that reads neither waits nor makes anyone wait.
claim never uses FileControl.flock except [store.open_to_edit]
claim never uses Disk.lock

// Edits and approvals are only made in the name of the person whom sudo reported.
claim before drafts.Draft.apply(_, _, editor, _) {
  last caller.identify returned account and account == editor
}

claim before drafts.Draft.approve(_, _, approver, _, _) {
  last caller.identify returned account and account == approver
}

// Edits, reviews and releases infusion pump limits. PLACE is a ward, or the word shared.
type Command =
  | add_ward(ward: WardName)  // add a ward, which starts with the shared entries
  // add a ward, which starts with a copy of another's own entries
  | copy_ward(from: WardName, new: WardName)
  | remove_ward(ward: WardName)  // remove a ward that has never been released
  // write one entry
  | set(
    place: Name,
    drug: Text,
    unit: Text,
    hard_min: Text,
    warn_min: Text,
    warn_max: Text,
    hard_max: Text,
  )
  | import_csv(place: Name)          // write each entry of the CSV on standard input
  | unset(place: Name, drug: Name)   // remove one entry
  | show(place: Name, Show)          // print the draft's effective table as CSV
  | status                           // say which wards have changes, and who has approved them
  | review(ward: Name)               // show how a ward's table differs from the live one
  | review_all(wards: Wards)         // review these wards, or all that need an approval, at once
  | approve(ward: Name, code: Text)  // approve the change whose review ended with this code
  // approve the changes whose review-all ended with this code
  | approve_all(code: Text, wards: SomeWards)
  | release  // publish every table that has two approvals
  | verify   // check the live tables against their approval record

Command is cli.Cli { import_csv as "import" }

data Show {
  overrides: Bool,  // print only the ward's own entries
}

// WARD.csv has to fit in the 255 bytes of a file's name.
type WardName = Name where it != "shared" and it.size <= 251, "can't be shared, or over 251 bytes"

type Wards = List<Name> where Set.of(it).size == it.size, "can't name a ward twice"
type SomeWards = Wards where it.size > 0

fn scope_of(place: Name) -> Scope {
  if place == "shared" { :common } else { :ward(place) }
}

fn run(command: Command) -> Text {
  // This isn't an option, because sudo drops the variable, and so staff can't choose another
  // folder.
  path = settings.path("PUMP_LIMITS_STORE") else "/var/lib/pump-limits"
  match command {
    :add_ward(ward) => commands.apply(path, :add_ward(ward))
    :copy_ward(from, new) => commands.apply(path, :copy_ward(from, new))
    :remove_ward(ward) => commands.apply(path, :remove_ward(ward))
    :set(place, drug, unit, hard_min, warn_min, warn_max, hard_max) =>
      commands.set(path, scope_of(place), [drug, unit, hard_min, warn_min, warn_max, hard_max])
    :import_csv(place) => commands.import_csv(path, scope_of(place))
    :unset(place, drug) => commands.apply(path, :unset(scope_of(place), drug))
    :show(place, options) => commands.show(path, scope_of(place), options.overrides)
    :status => commands.status(path)
    :review(ward) => commands.review(path, ward)
    :review_all(wards) => commands.review_all(path, wards)
    :approve(ward, code) => commands.approve(path, ward, code)
    :approve_all(code, wards) => commands.approve_all(path, wards, code)
    :release => commands.release(path)
    :verify => commands.verify(path)
  }
}

fn report(kind: problems.Kind, message: Str) -> u8 {
  io.report(kind.exit_code, "pump-limits: {system.unquoted_line(message)}")
}

fn main() -> u8 {
  command = cli.read<Command>("pump-limits") catch e { return cli.report(e) }
  output = run(command) catch e {
    return match e {
      Problem(problem) => report(problem.kind, problem.message)
      settings.Invalid(invalid) => report(:bad_input, "{invalid}")
      io.Error(failure) => report(:broken, "{failure}")
    }
  }

  io.with_stdout(add => add(output)) catch e {
    return report(:broken, "the command was carried out, but its output was lost: {e}")
  }

  0
}
