// The text that the commands print.
import ./accounts { Account }
import ./batches { Review, Skip }
import ./blocks { Block }
import ./changes { Change }
import ./drafts { Draft }
import ./kept_out { KeptOut }
import ./limits { Name }
import ./releases { Release }
import ./sheets { Table }
import ./tables { Difference }

fn names(people: [Account]) -> Text { people.map(person => person.name).join(", ") }

// Says what an edit did to each ward's table.
pub fn effects(was: Draft, now: Draft) -> Text {
  var text = "", unaffected = List<Text>()
  for ward in now.layers.wards.keys().sorted() {
    before = was.pending.get(ward)
    after = now.pending.get(ward)
    if before == after {
      unaffected.push(ward)
      continue
    }

    if after is some(change) and before?.proposal.contents == change.proposal.contents {
      text.add("{ward}: same table, now {people(change)}\n")
      continue
    }

    text.add(if after is none { "{ward}: back to its live table" } else { "{ward}: changed" })
    if before is some(change) and not change.approvals.is_empty() {
      text.add(", which voids approval by {approvers(change)}")
    }

    text.add("\n")
  }

  if not unaffected.is_empty() { text.add("Not affected: {unaffected.join(", ")}\n") }
  "Saved.\n{text}"
}

pub fn status(draft: Draft, live: Release) -> Text {
  var text = if live.number == 0 {
    "Nothing is live yet.\n"
  } else {
    "Release {live.number} is live.\n"
  }

  wards = draft.layers.wards.keys().sorted()
  for ward in wards {
    state = if draft.pending.get(ward) is some(change) { progress(change) } else { "same as live" }
    text.add("{ward}: {state}\n")
  }

  text + kept_out_lines(kept_out.by_wards(draft.layers, wards, live))
}

fn kept_out_lines(kept_out: [KeptOut]) -> Text {
  var text = ""
  for own in kept_out {
    text.add("{own.ward}: own {own.drug} (set by {own.author.name}) overrides a shared change\n")
  }

  text
}

pub fn progress(change: Change) -> Text {
  if change.has_enough_approvals() { return "ready to release ({people(change)})" }
  missing = changes.approvals_needed - change.approvals.size
  "needs {missing.with_noun("more approval", "more approvals")} ({people(change)})"
}

fn people(change: Change) -> Text {
  var editors = List<Account>()
  for account in change.proposal.editors {
    if not accounts.has_person(editors, account) { editors.push(account) }
  }

  edited = "edited by {names(editors)}"
  if change.approvals.is_empty() { edited } else { "{edited}; approved by {approvers(change)}" }
}

fn approvers(change: Change) -> Text { names(change.approvals.map(approval => approval.person)) }

// The review of a ward that has no change.
pub fn review_same_as_live(ward: Str, kept_out: [KeptOut]) -> Text {
  "{ward}: same as live\n{kept_out_lines(kept_out)}"
}

// Shows a reviewer how the proposed table differs from the live one, and how to approve just that.
pub fn review(change: Change, live: Table, proposed: Table, kept_out: [KeptOut]) -> Text {
  ward = change.proposal.ward
  found = tables.differences(live, proposed)
  var text = "{ward}: {progress(change)}\n\n"
  if change.proposal.replaces is none { text.add("This is the ward's first table.\n") }
  for difference in found { text.add(describe(difference)) }

  unchanged = proposed.size - found.count(difference => difference.now is not none)
  text.add("\n{unchanged.with_noun("other entry is", "other entries are")} unchanged.\n")
  "{text}{kept_out_lines(kept_out)}To approve: approve {ward} {change.proposal.code()}\n"
}

// Shows a reviewer each of several wards' differences once, and how to approve just those.
pub fn review_all(draft: Draft, shown: Review) -> Text {
  Review { wards, blocks: found, kept_out, code } = shown
  if wards.is_empty() { return "Nothing to review.\n{kept_out_lines(kept_out)}" }
  var text = ""
  for ward in wards { text.add("{ward}: {progress(draft.pending[ward])}\n") }
  first_tables = wards.filter(ward => draft.pending[ward].proposal.replaces is none)
  if not first_tables.is_empty() { text.add("First table: {first_tables.join(", ")}\n") }

  text.add("\n")
  var entries = found.entry_list()
  entries.sort_by(entry => (entry.key.difference.drug[..], entry.value[0][..]))
  for entry in entries {
    text.add(describe(entry.key.difference, " in {entry.value.join(", ")}{labels(entry.key)}"))
  }

  "{text}\n{kept_out_lines(kept_out)}To approve: approve-all {code} {wards.join(" ")}\n"
}

fn labels(block: Block) -> Text {
  source = match block.source {
    some(:own) => "own"
    some(:common) => "shared"
    none => return ""
  }

  if block.difference.is_wider() { " ({source}, wider)" } else { " ({source})" }
}

// A changed entry shows all of its fields, since a number means nothing without its unit.
fn describe(difference: Difference, after_drug: Str = "") -> Text {
  (verb, fields) = match (difference.was, difference.now) {
    (some(was), some(now)) => ("changed", compare(was.cells(), now.cells()))
    (none, some(now)) => ("added", now.cells())
    (some(was), none) => ("removed", was.cells())
    (none, none) => panic("a difference has at least one side")
  }

  var text = "{verb} {difference.drug}{after_drug}\n"
  for index, field in fields {
    text.add("  {limits.field_names[index].pad_end(10)}{field}\n")
  }

  text
}

fn compare(was: [Text], now: [Text]) -> List<Text> {
  List.filled_by(was.size, i => if was[i] == now[i] { was[i] } else { "{was[i]} -> {now[i]}" })
}

// Says how each of these wards stands after an approval of them all, or why it was skipped.
pub fn approvals(draft: Draft, wards: [Name], skipped: Map<Name, Skip>) -> Text {
  var text = ""
  for ward in wards {
    if skipped.get(ward) is some(skip) {
      text.add("{ward}: skipped, {skip.message}\n")
    } else {
      text.add("{ward}: {progress(draft.pending[ward])}\n")
    }
  }

  text
}

// Says which wards a release changed, which changes it left out, and what's still kept out.
pub fn released(draft: Draft, previous: Release, release: Release?) -> Text {
  var text = if release is some(live) {
    "Release {live.number} is live.\n"
  } else {
    "Nothing to release.\n"
  }

  for ward in draft.pending.keys().sorted() {
    change = draft.pending[ward]
    if change.has_enough_approvals() {
      text.add("{ward}: published ({people(change)})\n")
    } else {
      text.add("{ward}: held back, {progress(change)}\n")
    }
  }

  wards = draft.layers.wards.keys().sorted()
  text + kept_out_lines(kept_out.by_wards(draft.layers, wards, release else previous))
}

pub fn evidence(live: Release) -> Text {
  if live.number == 0 { return "Nothing is live yet.\n" }
  var text = "Release {live.number} is live, and its approval record is complete and matches.\n"
  for ward in live.wards.keys().sorted() {
    approved = live.wards[ward]
    text.add("{ward}: sha256 {approved.sheet.digest} ({people(approved.change)})\n")
  }

  text
}
