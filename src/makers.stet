// Who had a hand in a ward's change, besides those whose edits changed its table. An edit can leave
// the table as it is, and yet be all that makes it differ from the live one later.
import ./changes { Person, add_person }
import ./layers { Layers }
import ./limits { Name }
import ./releases { Release }
import ./tables { Layer }

// Returns who has set or unset an entry behind one of the ward's differences, since its live table
// was drafted. The shared entries of a ward that has none are left to `uncovered_authors`.
pub fn recent_authors(layers: Layers, ward: Name, live: Release) -> List<Person> {
  var authors = List<Person>()
  overrides = layers.wards.get(ward) else return authors
  drafted = live.edit_number_of(ward)
  for drug, entry in overrides {
    if entry.edit_number > drafted and differs(layers.common, overrides, ward, drug, live) {
      add_person(edit authors, entry.author)
    }
  }

  if not live.wards.has(ward) { return authors }
  for drug, entry in layers.common {
    if entry.edit_number > drafted
        and layers.inherits(ward, drug)
        and differs(layers.common, overrides, ward, drug, live) {
      add_person(edit authors, entry.author)
    }
  }

  authors
}

// Returns who set or unset the shared entries that an edit brings into a ward, by adding the ward
// or removing an override. Values that have already been reviewed and released are left out.
// Without that exception, in time nobody could approve a new ward.
pub fn uncovered_authors(was: Layers, now: Layers, ward: Name, live: Release) -> List<Person> {
  var authors = List<Person>()
  for drug, entry in now.common {
    if was.inherits(ward, drug) or not now.inherits(ward, drug) { continue }
    if entry.limits == live.limits_of(ward, drug) { continue }
    if entry.limits is some(values) and live.has_entry(drug, values) { continue }
    add_person(edit authors, entry.author)
  }

  authors
}

fn differs(common: Layer, overrides: Layer, ward: Name, drug: Name, live: Release) -> Bool {
  (overrides.get(drug)?.limits else common.get(drug)?.limits) != live.limits_of(ward, drug)
}
