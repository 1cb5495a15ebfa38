// Who had a hand in a ward's change, besides those whose edits changed its table. An edit can leave
// the table as it is, and yet be all that makes it differ from the live one later.
import ./changes { Person, add_person }
import ./layers { Layers }
import ./limits { Name }
import ./releases { Release }
import ./tables { Entry, Layer, Revision }

// Whether each of a ward's differences from its live table would be just the same, whatever stood
// in place of the entries that this person has set or unset since that table was drafted. If the
// ward has no live table, that covers its own entries only.
pub spec fn is_bystander(person: Person, layers: Layers, ward: Name, live: Release) -> Bool {
  overrides = layers.wards.get(ward) else return true
  drafted = live.edit_number_of(ward)
  every drug: Name, other_common: Layer, other_overrides: Layer {
    proposed = tables.limits_for(layers.common, overrides, drug)
    wrote_common = live.wards.has(ward) and wrote_after(person, layers.common.get(drug), drafted)
    wrote_override = wrote_after(person, overrides.get(drug), drafted)
    if proposed != live.limits_of(ward, drug)
        and (wrote_common or other_common.get(drug) == layers.common.get(drug))
        and (wrote_override or other_overrides.get(drug) == overrides.get(drug)) {
      tables.limits_for(other_common, other_overrides, drug) == proposed
    }
  }
}

spec fn wrote_after(person: Person, entry: Entry?, edit_number: Int) -> Bool {
  entry is some(found) and found.author.uid == person.uid and found.edit_number > edit_number
}

// Whether these people include the authors of each shared entry that an edit brings into a ward's
// change, and that nobody can have reviewed, since it's newer than every live table.
pub spec fn has_unreviewed_authors(
  people: [Person],
  was: Layers,
  now: Layers,
  ward: Name,
  live: Release,
) -> Bool {
  every drug, entry in now.common {
    if now.inherits(ward, drug)
        and not was.inherits(ward, drug)
        and not (live.wards.has(ward) and entry.limits == live.limits_of(ward, drug))
        and every other, _ in live.wards { entry.edit_number > live.edit_number_of(other) } {
      has_authors(people, entry.revisions())
    }
  }
}

pub spec fn has_authors(people: [Person], revisions: [Revision]) -> Bool {
  every revision in revisions { people.has(revision.author) }
}

pub fn add_authors(edit people: List<Person>, revisions: [Revision]) {
  claim (old people).is_prefix_of(people)
  claim has_authors(people, revisions)

  for revision in revisions { add_person(edit people, revision.author) }
}

// Whether an edit left alone both a ward's own entries and the shared ones that it inherits.
pub spec fn is_untouched(was: Layers, now: Layers, ward: Name) -> Bool {
  was.wards.get(ward) == now.wards.get(ward) and every drug, entry in now.common {
    if now.inherits(ward, drug) { was.common.get(drug) == entry }
  }
}

pub fn has_same_entries(was: Layers, now: Layers, ward: Name) -> Bool {
  claim result == is_untouched(was, now, ward)

  was.wards.get(ward) == now.wards.get(ward)
    and now.common.all(
      (drug, entry) => was.common.get(drug) == entry or not now.inherits(ward, drug)
    )
}

// Returns the authors of the entries that are behind a ward's change after an edit.
pub fn after_edit(was: Layers, now: Layers, ward: Name, live: Release) -> List<Person> {
  claim has_recent_authors(author => result.has(author), now, ward, live)
  claim has_uncovered_authors(result, was, now, ward, live)
  claim has_replaced_authors(result, was, now, ward, live)

  recent_authors(now, ward, live)
    + uncovered_authors(was, now, ward, live)
    + replaced_authors(was, now, ward, live)
}

// Whether everyone is named who last set or unset an entry behind one of the ward's differences,
// since its live table was drafted.
pub spec fn has_recent_authors(
  is_named: fn(Person) -> Bool,
  layers: Layers,
  ward: Name,
  live: Release,
) -> Bool {
  overrides = layers.wards.get(ward) else return true
  drafted = live.edit_number_of(ward)
  every drug: Name {
    if tables.limits_for(layers.common, overrides, drug) != live.limits_of(ward, drug) {
      is_accounted_for(overrides.get(drug), drafted, is_named)
        and if live.wards.has(ward) and overrides.get(drug)?.limits is none {
          is_accounted_for(layers.common.get(drug), drafted, is_named)
        }
    }
  }
}

spec fn is_accounted_for(entry: Entry?, drafted: Int, is_named: fn(Person) -> Bool) -> Bool {
  if entry is some(found) and found.edit_number > drafted { is_named(found.author) }
}

// The shared entries of a ward that has no live table are left to `uncovered_authors`.
pub fn recent_authors(layers: Layers, ward: Name, live: Release) -> List<Person> {
  claim has_recent_authors(author => result.has(author), layers, ward, live)

  var authors = List<Person>()
  overrides = layers.wards.get(ward) else return authors
  drafted = live.edit_number_of(ward)
  for drug, entry in overrides {
    invariant every name: Name {
      if not _rest.has(name) and differs(layers.common, overrides, ward, name, live) {
        is_accounted_for(overrides.get(name), drafted, author => authors.has(author))
      }
    }

    if entry.edit_number > drafted and differs(layers.common, overrides, ward, drug, live) {
      add_person(edit authors, entry.author)
    }
  }

  if not live.wards.has(ward) { return authors }
  for drug, entry in layers.common {
    invariant every name: Name {
      if differs(layers.common, overrides, ward, name, live) {
        is_accounted_for(overrides.get(name), drafted, author => authors.has(author))
          and if not _rest.has(name) and layers.inherits(ward, name) {
            is_accounted_for(layers.common.get(name), drafted, author => authors.has(author))
          }
      }
    }

    if entry.edit_number > drafted
        and layers.inherits(ward, drug)
        and differs(layers.common, overrides, ward, drug, live) {
      add_person(edit authors, entry.author)
    }
  }

  authors
}

// Whether these people include everyone with an unreleased edit of the shared entries that an edit
// brings into a ward, by adding the ward or removing an override. If edits that have been reviewed
// and released counted too, in time nobody could approve a new ward.
pub spec fn has_uncovered_authors(
  people: [Person],
  was: Layers,
  now: Layers,
  ward: Name,
  live: Release,
) -> Bool {
  every drug, entry in now.common {
    if not was.inherits(ward, drug) and is_in_change(drug, entry, now, ward, live) {
      has_authors(people, now.unreleased(:common, drug, live))
    }
  }
}

// Whether a ward inherits this shared entry, and doesn't have it live.
spec fn is_in_change(drug: Name, entry: Entry, layers: Layers, ward: Name, live: Release) -> Bool {
  layers.inherits(ward, drug)
    and not (live.wards.has(ward) and entry.limits == live.limits_of(ward, drug))
}

fn uncovered_authors(was: Layers, now: Layers, ward: Name, live: Release) -> List<Person> {
  claim has_uncovered_authors(result, was, now, ward, live)

  var authors = List<Person>()
  for drug, entry in now.common {
    if was.inherits(ward, drug) or not now.inherits(ward, drug) { continue }
    if live.wards.has(ward) and entry.limits == live.limits_of(ward, drug) { continue }
    add_authors(edit authors, now.unreleased(:common, drug, live))
  }

  authors
}

// Whether these people include everyone whose unreleased edit a new shared edit has replaced, if
// theirs is newer than the ward's live table too.
pub spec fn has_replaced_authors(
  people: [Person],
  was: Layers,
  now: Layers,
  ward: Name,
  live: Release,
) -> Bool {
  every drug, entry in now.common {
    if was.common.get(drug) != entry and is_in_change(drug, entry, now, ward, live) {
      every revision in entry.replaced {
        if revision.edit_number > live.edit_number_of(ward) { people.has(revision.author) }
      }
    }
  }
}

fn replaced_authors(was: Layers, now: Layers, ward: Name, live: Release) -> List<Person> {
  claim has_replaced_authors(result, was, now, ward, live)

  var authors = List<Person>()
  drafted = live.edit_number_of(ward)
  for drug, entry in now.common {
    if entry.replaced.is_empty() or was.common.get(drug) == entry { continue }
    if not now.inherits(ward, drug) { continue }
    if live.wards.has(ward) and entry.limits == live.limits_of(ward, drug) { continue }
    add_authors(edit authors, entry.replaced.filter(revision => revision.edit_number > drafted))
  }

  authors
}

// Whether these people include everyone with an unreleased edit of one of a ward's own entries.
pub spec fn has_unreleased_authors(
  people: [Person],
  layers: Layers,
  ward: Name,
  live: Release,
) -> Bool {
  every drug: Name {
    has_authors(people, layers.unreleased(:ward(ward), drug, live))
  }
}

pub fn unreleased_authors(layers: Layers, ward: Name, live: Release) -> List<Person> {
  claim has_unreleased_authors(result, layers, ward, live)

  var authors = List<Person>()
  overrides = layers.wards.get(ward) else return authors
  for drug, _ in overrides {
    add_authors(edit authors, layers.unreleased(:ward(ward), drug, live))
  }

  authors
}

fn differs(common: Layer, overrides: Layer, ward: Name, drug: Name, live: Release) -> Bool {
  (overrides.get(drug)?.limits else common.get(drug)?.limits) != live.limits_of(ward, drug)
}
