// Who had a hand in a ward's change, besides those whose edits changed its table. An edit can leave
// the table as it is, and yet be all that makes it differ from the live one later.
import ./changes { Person, add_person }
import ./layers { Layers }
import ./limits { Name }
import ./releases { Release }
import ./tables { Entry, Layer }

// Whether each of a ward's differences from its live table would be just the same, whatever stood
// in place of the entries that this person has set or unset since that table was drafted. If the
// ward has no live table, that covers its own entries only.
pub spec fn is_bystander(person: Person, layers: Layers, ward: Name, live: Release) -> Bool {
  overrides = layers.wards.get(ward) else return true
  drafted = live.edit_number_of(ward)
  every drug: Name, other_common: Layer, other_overrides: Layer {
    proposed = tables.limits_for(layers.common, overrides, drug)
    wrote_common = live.wards.has(ward) and wrote_after(person, layers.common.get(drug), drafted)
    wrote_override = wrote_after(person, overrides.get(drug), drafted)
    if proposed != live.limits_of(ward, drug)
        and (wrote_common or other_common.get(drug) == layers.common.get(drug))
        and (wrote_override or other_overrides.get(drug) == overrides.get(drug)) {
      tables.limits_for(other_common, other_overrides, drug) == proposed
    }
  }
}

spec fn wrote_after(person: Person, entry: Entry?, edit_number: Int) -> Bool {
  entry is some(found) and found.author.uid == person.uid and found.edit_number > edit_number
}

// Whether these people include the author of each shared entry that an edit brings into a ward's
// change, and that nobody can have reviewed, since it's newer than every live table.
pub spec fn has_unreviewed_authors(
  people: [Person],
  was: Layers,
  now: Layers,
  ward: Name,
  live: Release,
) -> Bool {
  every drug, entry in now.common {
    if now.inherits(ward, drug)
        and not was.inherits(ward, drug)
        and not (live.wards.has(ward) and entry.limits == live.limits_of(ward, drug))
        and every other, _ in live.wards { entry.edit_number > live.edit_number_of(other) } {
      people.has(entry.author)
    }
  }
}

// Returns the authors of the entries that are behind a ward's change after an edit.
pub fn after_edit(was: Layers, now: Layers, ward: Name, live: Release) -> List<Person> {
  claim has_recent_authors(author => result.has(author), now, ward, live)
  claim has_uncovered_authors(result, was, now, ward, live)

  recent_authors(now, ward, live) + uncovered_authors(was, now, ward, live)
}

// Whether everyone is named who last set or unset an entry behind one of the ward's differences,
// since its live table was drafted.
pub spec fn has_recent_authors(
  is_named: fn(Person) -> Bool,
  layers: Layers,
  ward: Name,
  live: Release,
) -> Bool {
  overrides = layers.wards.get(ward) else return true
  drafted = live.edit_number_of(ward)
  every drug: Name {
    if tables.limits_for(layers.common, overrides, drug) != live.limits_of(ward, drug) {
      is_accounted_for(overrides.get(drug), drafted, is_named)
        and if live.wards.has(ward) and overrides.get(drug)?.limits is none {
          is_accounted_for(layers.common.get(drug), drafted, is_named)
        }
    }
  }
}

spec fn is_accounted_for(entry: Entry?, drafted: Int, is_named: fn(Person) -> Bool) -> Bool {
  if entry is some(found) and found.edit_number > drafted { is_named(found.author) }
}

// The shared entries of a ward that has no live table are left to `uncovered_authors`.
pub fn recent_authors(layers: Layers, ward: Name, live: Release) -> List<Person> {
  claim has_recent_authors(author => result.has(author), layers, ward, live)

  var authors = List<Person>()
  overrides = layers.wards.get(ward) else return authors
  drafted = live.edit_number_of(ward)
  for drug, entry in overrides {
    invariant every name: Name {
      if not _rest.has(name) and differs(layers.common, overrides, ward, name, live) {
        is_accounted_for(overrides.get(name), drafted, author => authors.has(author))
      }
    }

    if entry.edit_number > drafted and differs(layers.common, overrides, ward, drug, live) {
      add_person(edit authors, entry.author)
    }
  }

  if not live.wards.has(ward) { return authors }
  for drug, entry in layers.common {
    invariant every name: Name {
      if differs(layers.common, overrides, ward, name, live) {
        is_accounted_for(overrides.get(name), drafted, author => authors.has(author))
          and if not _rest.has(name) and layers.inherits(ward, name) {
            is_accounted_for(layers.common.get(name), drafted, author => authors.has(author))
          }
      }
    }

    if entry.edit_number > drafted
        and layers.inherits(ward, drug)
        and differs(layers.common, overrides, ward, drug, live) {
      add_person(edit authors, entry.author)
    }
  }

  authors
}

// Whether these people include everyone who set or unset the shared entries that an edit brings
// into a ward, by adding the ward or removing an override. Entries that have already been reviewed
// and released are left out. Without that exception, in time nobody could approve a new ward.
pub spec fn has_uncovered_authors(
  people: [Person],
  was: Layers,
  now: Layers,
  ward: Name,
  live: Release,
) -> Bool {
  every drug, entry in now.common {
    if is_uncovered(drug, entry, was, now, ward, live) { people.has(entry.author) }
  }
}

spec fn is_uncovered(
  drug: Name,
  entry: Entry,
  was: Layers,
  now: Layers,
  ward: Name,
  live: Release,
) -> Bool {
  now.inherits(ward, drug)
    and not was.inherits(ward, drug)
    and not (live.wards.has(ward) and entry.limits == live.limits_of(ward, drug))
    and not is_released(drug, entry, now, live)
}

// Returns whether this very shared entry is live in some ward. One that has ever overridden the
// drug doesn't count, since its reviewers may have approved the values as that ward's own.
fn is_released(drug: Name, entry: Entry, layers: Layers, live: Release) -> Bool {
  layers.wards.any((ward, overrides) => {
    live.wards.has(ward)
      and not overrides.has(drug)
      and entry.edit_number <= live.edit_number_of(ward)
      and entry.limits == live.limits_of(ward, drug)
  })
}

fn uncovered_authors(was: Layers, now: Layers, ward: Name, live: Release) -> List<Person> {
  claim has_uncovered_authors(result, was, now, ward, live)

  var authors = List<Person>()
  for drug, entry in now.common {
    invariant every name, done in now.common {
      if not _rest.has(name) and is_uncovered(name, done, was, now, ward, live) {
        authors.has(done.author)
      }
    }

    if was.inherits(ward, drug) or not now.inherits(ward, drug) { continue }
    if live.wards.has(ward) and entry.limits == live.limits_of(ward, drug) { continue }
    if is_released(drug, entry, now, live) { continue }
    add_person(edit authors, entry.author)
  }

  authors
}

// Whether these people include the author of each of a ward's own entries whose values aren't live
// there, or that was set or unset since its live table was drafted, or ever if it has none.
pub spec fn has_unreleased_authors(
  people: [Person],
  layers: Layers,
  ward: Name,
  live: Release,
) -> Bool {
  overrides = layers.wards.get(ward) else return true
  every drug, entry in overrides {
    if (entry.limits is not none and entry.limits != live.limits_of(ward, drug))
        or entry.edit_number > live.edit_number_of(ward)
        or not live.wards.has(ward) {
      people.has(entry.author)
    }
  }
}

// Returns everyone who has set or unset one of a ward's own entries, unless that has been released.
pub fn unreleased_authors(layers: Layers, ward: Name, live: Release) -> List<Person> {
  claim has_unreleased_authors(result, layers, ward, live)

  var authors = List<Person>()
  overrides = layers.wards.get(ward) else return authors
  for drug, entry in overrides {
    // The values are compared too, since an unnumbered entry counts as older than every release.
    is_live = live.wards.has(ward)
      and entry.edit_number <= live.edit_number_of(ward)
      and (entry.limits is none or entry.limits == live.limits_of(ward, drug))
    if not is_live { add_person(edit authors, entry.author) }
  }

  authors
}

fn differs(common: Layer, overrides: Layer, ward: Name, drug: Name, live: Release) -> Bool {
  (overrides.get(drug)?.limits else common.get(drug)?.limits) != live.limits_of(ward, drug)
}
