// The terms for claims about a change's editors. They share no code with editors.stet, which they
// check, and which explains "recent" and "unreleased".
import ./accounts { Account }
import ./drafts { Draft }
import ./kept_out
import ./layers { Layers }
import ./limits { Name }
import ./releases { Release }
import ./tables { Entry, Layer, Revision }

// Whether an edit left alone both a ward's own entries and the shared ones that it inherits.
pub spec fn is_untouched(was: Layers, now: Layers, ward: Name) -> Bool {
  was.wards.get(ward) == now.wards.get(ward) and every drug, entry in now.common {
    if now.inherits(ward, drug) { was.common.get(drug) == entry }
  }
}

pub spec fn has_authors(editors: [Account], revisions: [Revision]) -> Bool {
  every revision in revisions { editors.has(revision.author) }
}

// Whether the editors include the very account of each of a ward's recent authors.
pub spec fn has_recent_authors(
  editors: [Account],
  layers: Layers,
  ward: Name,
  live: Release,
) -> Bool {
  every_recent_author(author => editors.has(author), layers, ward, live)
}

// Whether they include at least each one's user ID, which is all that an older store guarantees.
pub spec fn has_recent_user_ids(
  editors: [Account],
  layers: Layers,
  ward: Name,
  live: Release,
) -> Bool {
  every_recent_author(
    author => any editor in editors { editor.uid == author.uid },
    layers,
    ward,
    live,
  )
}

// Whether everyone is named who has a recent edit of an entry behind one of the ward's differences.
spec fn every_recent_author(
  is_named: fn(Account) -> Bool,
  layers: Layers,
  ward: Name,
  live: Release,
) -> Bool {
  overrides = layers.wards.get(ward) else return true
  drafted = live.edit_number_of(ward)
  every drug: Name {
    if tables.limits_for(layers.common, overrides, drug) != live.limits_of(ward, drug) {
      is_named_if_recent(overrides.get(drug), drafted, is_named)
        and if live.wards.has(ward) and overrides.get(drug)?.limits is none {
          is_named_if_recent(layers.common.get(drug), drafted, is_named)
        }
    }
  }
}

pub spec fn is_named_if_recent(entry: Entry?, drafted: Int, is_named: fn(Account) -> Bool) -> Bool {
  if entry is some(found) and found.edit_number > drafted { is_named(found.author) }
}

// Whether the editors include everyone with an unreleased edit of the shared entries that an edit
// brings into a ward's change, by adding the ward or removing an override.
pub spec fn has_inherited_authors(
  editors: [Account],
  was: Layers,
  now: Layers,
  ward: Name,
  live: Release,
) -> Bool {
  every drug, entry in now.common {
    if not was.inherits(ward, drug) and is_in_change(drug, entry, now, ward, live) {
      has_authors(editors, now.unreleased(:common, drug, live))
    }
  }
}

// Whether a ward inherits this shared entry, and doesn't have it live.
spec fn is_in_change(drug: Name, entry: Entry, layers: Layers, ward: Name, live: Release) -> Bool {
  layers.inherits(ward, drug)
    and not (live.wards.has(ward) and entry.limits == live.limits_of(ward, drug))
}

// Whether the editors include everyone whose unreleased edit a new shared edit has replaced, if
// theirs is newer than the ward's live table too.
pub spec fn has_replaced_authors(
  editors: [Account],
  was: Layers,
  now: Layers,
  ward: Name,
  live: Release,
) -> Bool {
  every drug, entry in now.common {
    if was.common.get(drug) != entry and is_in_change(drug, entry, now, ward, live) {
      every revision in entry.replaced {
        if revision.edit_number > live.edit_number_of(ward) { editors.has(revision.author) }
      }
    }
  }
}

// Whether a copy's editors include everyone with an unreleased edit of the original's own entries.
pub spec fn has_copied_authors(
  editors: [Account],
  layers: Layers,
  from: Name,
  live: Release,
) -> Bool {
  every drug: Name {
    has_authors(editors, layers.unreleased(:ward(from), drug, live))
  }
}

// Whether they include both those authors, and the editors of any change that the original has.
pub spec fn has_editors_of_original(
  editors: [Account],
  draft: Draft,
  from: Name,
  live: Release,
) -> Bool {
  has_copied_authors(editors, draft.layers, from, live)
    and if draft.pending.get(from) is some(original) {
      every editor in original.proposal.editors { editors.has(editor) }
    }
}

// Whether the editors include everyone whom a ward's kept-out lines name, and anyone else with an
// unreleased edit of those entries.
pub spec fn has_kept_out_authors(
  editors: [Account],
  layers: Layers,
  ward: Name,
  live: Release,
) -> Bool {
  every drug: Name {
    if kept_out.is_kept_out(layers, ward, drug, live) {
      editors.has(layers.wards[ward][drug].author)
        and has_authors(editors, layers.unreleased(:ward(ward), drug, live))
    }
  }
}

// The rest describe the harm that those groups are there to prevent, in terms of their own.

// Like `has_inherited_authors`, but it doesn't trust `Layers.unreleased`. It covers the entries
// that are newer than every live table, whose edits can't have been released.
pub spec fn has_surely_unreleased_authors(
  editors: [Account],
  was: Layers,
  now: Layers,
  ward: Name,
  live: Release,
) -> Bool {
  every drug, entry in now.common {
    if now.inherits(ward, drug)
        and not was.inherits(ward, drug)
        and not (live.wards.has(ward) and entry.limits == live.limits_of(ward, drug))
        and every other, _ in live.wards { entry.edit_number > live.edit_number_of(other) } {
      has_authors(editors, entry.revisions())
    }
  }
}

// Whether each of a ward's differences from its live table would be just the same, whatever stood
// in place of the entries that this person has set or unset since that table was drafted. If the
// ward has no live table, that covers its own entries only.
pub spec fn is_bystander(account: Account, layers: Layers, ward: Name, live: Release) -> Bool {
  overrides = layers.wards.get(ward) else return true
  drafted = live.edit_number_of(ward)
  every drug: Name, other_common: Layer, other_overrides: Layer {
    proposed = tables.limits_for(layers.common, overrides, drug)
    wrote_common = live.wards.has(ward) and wrote_after(account, layers.common.get(drug), drafted)
    wrote_override = wrote_after(account, overrides.get(drug), drafted)
    if proposed != live.limits_of(ward, drug)
        and (wrote_common or other_common.get(drug) == layers.common.get(drug))
        and (wrote_override or other_overrides.get(drug) == overrides.get(drug)) {
      tables.limits_for(other_common, other_overrides, drug) == proposed
    }
  }
}

spec fn wrote_after(account: Account, entry: Entry?, edit_number: Int) -> Bool {
  entry is some(found) and found.author.uid == account.uid and found.edit_number > edit_number
}
