// What each command does. Each returns its output, so that the store's lock is free again before
// anything is printed, and a pager can't hold up other people.
import io
import ./batches
import ./caller
import ./kept_out
import ./layers { BadEdit, Edit, Scope }
import ./limits { Name }
import ./problems
import ./reports
import ./sheets { Sheet }
import ./store { State }
import ./tables
import ./drafts
import ./changes

pub fn apply(path: Path, action: Edit) -> Text {
  editor = caller.identify()
  opened = store.open_to_edit(path)
  State { draft: was, live } = opened.store.load()
  var draft = copy was
  draft.apply(action, editor, live) catch e { fail problems.refused(explain(e)) }
  opened.save_draft(draft)
  reports.effects(was, draft)
}

fn explain(bad: BadEdit) -> Text {
  match bad {
    :no_such_ward(ward) => "there's no ward called {ward}"
    :ward_exists(ward) => "there's already a ward called {ward}"
    :ward_is_live(ward) => "{ward} has a live table, so it can't be removed"
    :no_such_entry(drug) => "there's no entry for {drug} there"
    :approver_would_be_editor(ward, approver) => "that would make {approver.name} an editor of a change they've approved, so release {ward} first"
  }
}

pub fn set(path: Path, scope: Scope, cells: [Text]) -> Text {
  row = limits.parse_row(cells) catch e { fail problems.bad_input(e.message) }
  apply(path, :put(scope, Map.of_pairs([(row.drug, row.limits)])))
}

// The file comes by standard input, so that it's opened with the caller's rights, and not with
// those of the store's owner.
pub fn import_csv(path: Path, scope: Scope) -> Text {
  text = io.read_stdin().into_text() else fail problems.bad_input("the input isn't UTF-8")
  rows = sheets.from_csv(text) catch e { fail problems.bad_input("{e}") }
  apply(path, :put(scope, rows))
}

pub fn show(path: Path, scope: Scope, only_overrides: Bool) -> Text {
  draft = store.open_to_read(path).load().draft
  :ward(ward) = scope else return sheets.to_csv(tables.rows_of(draft.layers.common))
  overrides = draft.layers.wards.get(ward) else fail problems.refused(explain(:no_such_ward(ward)))
  if only_overrides { return sheets.to_csv(tables.rows_of(overrides)) }
  sheets.to_csv(tables.effective(draft.layers.common, overrides))
}

pub fn status(path: Path) -> Text {
  State { draft, live } = store.open_to_read(path).load()
  reports.status(draft, live)
}

pub fn review(path: Path, ward: Name) -> Text {
  // The tables that are compared are the very two that the code stands for, the right way round.
  claim before reports.review(shown, was, now, _) {
    shown.proposal.ward == ward
      and shown.proposal.contents == Sheet(now).digest
      and if shown.proposal.replaces is some(digest) {
        if Sheet(was) returns sheet { sheet.digest == digest }
      } else {
        was.is_empty()
      }
  }

  State { draft, live } = store.open_to_read(path).load()
  proposed = draft.layers.table_of(ward) else fail problems.refused(explain(:no_such_ward(ward)))
  kept_out_changes = kept_out.by_ward(draft.layers, ward, live)
  change = draft.pending.get(ward) else return reports.review_same_as_live(ward, kept_out_changes)
  reports.review(change, live.wards.get(ward)?.sheet.rows else Map(), proposed, kept_out_changes)
}

pub fn review_all(path: Path, named: [Name]) -> Text {
  State { draft, live } = store.open_to_read(path).load()
  shown = batches.review(draft, named, live) catch e {
    fail nothing_pending(draft, e.ward, "review")
  }

  reports.review_all(draft, shown)
}

fn nothing_pending(draft: drafts.Draft, ward: Name, verb: Str) -> problems.Problem {
  if not draft.layers.wards.has(ward) { return problems.refused(explain(:no_such_ward(ward))) }
  problems.refused("{ward} has no change to {verb}")
}

pub fn approve(path: Path, ward: Name, code: Str) -> Text {
  approver = caller.identify()
  opened = store.open_to_edit(path)
  var draft = opened.store.load().draft
  draft.approve(ward, approver, code, Clock.now()) catch e {
    fail problems.refused(match e {
      drafts.NothingPending(_) => "{ward} has no change to approve"
      changes.NotApproved(reason) => reason.message
    })
  }

  opened.save_draft(draft)
  "{ward}: {reports.progress(draft.pending[ward])}\n"
}

// The draft is saved once, so a kill leaves all of the approvals or none.
pub fn approve_all(path: Path, named: [Name], code: Str) -> Text {
  approver = caller.identify()
  opened = store.open_to_edit(path)
  var draft = opened.store.load().draft
  wards = named.sorted()
  skipped = batches.approve(edit draft, wards, approver, code, Clock.now()) catch e {
    fail match e {
      drafts.NothingPending(missing) => nothing_pending(draft, missing.ward, "approve")
      batches.Refusal(refusal) => problems.refused(explain_refusal(refusal))
    }
  }

  opened.save_draft(draft)
  reports.approvals(draft, wards, skipped)
}

fn explain_refusal(refusal: batches.Refusal) -> Text {
  match refusal {
    :wrong_code => "that isn't the code of just those wards' current changes, so review them again"
    :all_skipped(skipped) => {
      reasons = skipped.map((ward, skip) => "{ward} ({skip.message})")
      "every ward would be skipped: {reasons.join(", ")}"
    }
  }
}

pub fn release(path: Path) -> Text {
  releaser = caller.identify()
  opened = store.open_to_edit(path)
  State { draft, live } = opened.store.load()
  next = draft.next_release(live)
  if next is some(ready) { opened.publish(ready, releaser, Clock.now()) }
  reports.released(draft, live, next)
}

// Loading a release checks it. The draft isn't read, so damage there can't hide a sound release.
pub fn verify(path: Path) -> Text { reports.evidence(store.open_to_read(path).load_live()) }
