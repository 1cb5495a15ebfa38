// Who becomes an editor of a ward's change, and so may not approve it.
//
// An entry has *authors*, who set or unset it, and a change has *editors*. Whoever changes a ward's
// table is an editor. That isn't enough, since an edit can leave the table as it is, and yet be all
// that makes it differ from the live one later. So the authors of two kinds of edit count too:
// - An entry's last edit is *recent* for a ward if it's newer than that ward's live table.
// - Any edit, even a replaced one, is *unreleased* until some ward has gone live with it, as
//   `Layers.unreleased` decides. A released shared edit can still be recent for other wards.
//
// Each function named `…_authors` finds one group. editor_rules.stet says what each has to find.
import ./accounts { Account, add_account, add_accounts }
import ./drafts { Draft }
import ./editor_rules as rules
import ./kept_out
import ./layers { Edit, Layers }
import ./limits { Name }
import ./releases { Release }
import ./tables { Entry, Layer, Revision }

// Returns whether an edit wrote one of a ward's own entries, or a shared one that it inherits.
pub fn is_reached(was: Layers, now: Layers, ward: Name) -> Bool {
  claim result == not rules.is_untouched(was, now, ward)

  was.wards.get(ward) != now.wards.get(ward)
    or now.common.any((drug, entry) => was.common.get(drug) != entry and now.inherits(ward, drug))
}

// Returns those who join a ward's change after any edit that reaches it, even if its table stays.
pub fn of_entries(was: Layers, now: Layers, ward: Name, live: Release) -> List<Account> {
  claim rules.has_recent_authors(result, now, ward, live)
  claim rules.has_inherited_authors(result, was, now, ward, live)
  claim rules.has_replaced_authors(result, was, now, ward, live)

  recent_authors(now, ward, live)
    + inherited_authors(was, now, ward, live)
    + replaced_authors(was, now, ward, live)
}

// Returns all the editors of a ward's change when an edit gives it another table, in the order in
// which they're shown. `draft` is from before that edit.
pub fn of_new_table(
  draft: Draft,
  action: Edit,
  editor: Account,
  now: Layers,
  ward: Name,
  live: Release,
) -> List<Account> {
  claim if draft.pending.get(ward) is some(change) { change.proposal.editors.is_prefix_of(result) }
  claim rules.has_recent_authors(result, now, ward, live)
  claim rules.has_inherited_authors(result, draft.layers, now, ward, live)
  claim rules.has_replaced_authors(result, draft.layers, now, ward, live)
  claim if action is :copy_ward(from, _) {
    rules.has_editors_of_original(result, draft, from, live)
  }

  claim result.has(editor)
  claim rules.has_kept_out_authors(result, now, ward, live)

  var editors = copy draft.pending.get(ward)?.proposal.editors else []
  add_accounts(edit editors, of_entries(draft.layers, now, ward, live))
  if action is :copy_ward(from, _) { add_accounts(edit editors, of_original(draft, from, live)) }
  add_account(edit editors, editor)
  add_accounts(edit editors, kept_out_authors(now, ward, live))
  editors
}

// Returns those whom a copy takes from its original. A copy's entries are in the name of whoever
// made it, so only its change records these people, and passes them on if it's copied in turn.
fn of_original(draft: Draft, from: Name, live: Release) -> List<Account> {
  claim rules.has_editors_of_original(result, draft, from, live)

  copied_authors(draft.layers, from, live) + (draft.pending.get(from)?.proposal.editors else [])
}

// Those with a recent edit of an entry behind one of the ward's differences from its live table. If
// it has no live table, its shared entries are left to `inherited_authors`.
pub fn recent_authors(layers: Layers, ward: Name, live: Release) -> List<Account> {
  claim rules.has_recent_authors(result, layers, ward, live)

  var authors = List<Account>()
  overrides = layers.wards.get(ward) else return authors
  drafted = live.edit_number_of(ward)
  for drug, entry in overrides {
    invariant every name: Name {
      if not _rest.has(name) and differs(layers.common, overrides, ward, name, live) {
        rules.is_named_if_recent(overrides.get(name), drafted, author => authors.has(author))
      }
    }

    if entry.edit_number > drafted and differs(layers.common, overrides, ward, drug, live) {
      add_account(edit authors, entry.author)
    }
  }

  if not live.wards.has(ward) { return authors }
  for drug, entry in layers.common {
    invariant every name: Name {
      if differs(layers.common, overrides, ward, name, live) {
        rules.is_named_if_recent(overrides.get(name), drafted, author => authors.has(author))
          and if not _rest.has(name) and layers.inherits(ward, name) {
            rules.is_named_if_recent(
              layers.common.get(name),
              drafted,
              author => authors.has(author),
            )
          }
      }
    }

    if entry.edit_number > drafted
        and layers.inherits(ward, drug)
        and differs(layers.common, overrides, ward, drug, live) {
      add_account(edit authors, entry.author)
    }
  }

  authors
}

// Those with an unreleased edit of a shared entry that the ward has just begun to inherit, because
// it's new or has lost its override. If released edits counted too, in time nobody could approve a
// new ward.
fn inherited_authors(was: Layers, now: Layers, ward: Name, live: Release) -> List<Account> {
  claim rules.has_inherited_authors(result, was, now, ward, live)

  var authors = List<Account>()
  for drug, entry in now.common {
    if not was.inherits(ward, drug) and inherits_difference(now, ward, drug, entry, live) {
      add_authors(edit authors, now.unreleased(:common, drug, live))
    }
  }

  authors
}

// Those whose unreleased edit of a shared entry has just been replaced, if theirs is newer than the
// ward's live table too.
fn replaced_authors(was: Layers, now: Layers, ward: Name, live: Release) -> List<Account> {
  claim rules.has_replaced_authors(result, was, now, ward, live)

  var authors = List<Account>()
  drafted = live.edit_number_of(ward)
  for drug, entry in now.common {
    if entry.replaced.is_empty() or was.common.get(drug) == entry { continue }
    if inherits_difference(now, ward, drug, entry, live) {
      add_authors(edit authors, entry.replaced.filter(revision => revision.edit_number > drafted))
    }
  }

  authors
}

// Those with an unreleased edit of the own entries of a ward that's being copied.
fn copied_authors(layers: Layers, from: Name, live: Release) -> List<Account> {
  claim rules.has_copied_authors(result, layers, from, live)

  var authors = List<Account>()
  overrides = layers.wards.get(from) else return authors
  for drug, _ in overrides {
    add_authors(edit authors, layers.unreleased(:ward(from), drug, live))
  }

  authors
}

// Those whom the ward's kept-out lines name, and those with an unreleased edit of the same entries.
fn kept_out_authors(layers: Layers, ward: Name, live: Release) -> List<Account> {
  claim rules.has_kept_out_authors(result, layers, ward, live)

  var authors = List<Account>()
  lines = kept_out.by_ward(layers, ward, live)
  for index, line in lines {
    invariant every done in lines[..index] {
      authors.has(done.author)
        and rules.has_authors(authors, layers.unreleased(:ward(ward), done.drug, live))
    }

    add_account(edit authors, line.author)
    add_authors(edit authors, layers.unreleased(:ward(ward), line.drug, live))
  }

  authors
}

fn add_authors(edit authors: List<Account>, revisions: [Revision]) {
  claim (old authors).is_prefix_of(authors)
  claim rules.has_authors(authors, revisions)

  for revision in revisions { add_account(edit authors, revision.author) }
}

// Returns whether a ward inherits this shared entry, and doesn't have its values live.
fn inherits_difference(
  layers: Layers,
  ward: Name,
  drug: Name,
  entry: Entry,
  live: Release,
) -> Bool {
  layers.inherits(ward, drug)
    and (not live.wards.has(ward) or entry.limits != live.limits_of(ward, drug))
}

fn differs(common: Layer, overrides: Layer, ward: Name, drug: Name, live: Release) -> Bool {
  (overrides.get(drug)?.limits else common.get(drug)?.limits) != live.limits_of(ward, drug)
}
