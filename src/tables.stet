// Works out a ward's effective table, and how one table differs from another.
import ./accounts { Account }
import ./limits { Dose, Limits, Name }
import ./sheets { Table }

// An entry that's unset stays behind with no limits, since whoever removed it had a hand in the
// table too. One that was saved before entries were numbered counts as older than every release.
pub data Entry {
  limits: Limits?,
  author: Account,
  edit_number: Size = 0,
  replaced: List<Revision> = [],  // other people's edits, which were unreleased when this was made
}

// Someone's latest edit of an entry.
pub data Revision { author: Account, edit_number: Size }

pub fn Entry.revisions(self) -> List<Revision> {
  @replaced + [Revision { author: @author, edit_number: @edit_number }]
}

// The shared entries, or one ward's overrides, by drug.
pub type Layer = Map<Name, Entry>

// The limits that apply to a drug in a ward.
pub spec fn limits_for(common: Layer, overrides: Layer, drug: Name) -> Limits? {
  if overrides.get(drug) is some(own) and own.limits is not none { return own.limits }
  if common.get(drug) is some(entry) { entry.limits } else { none }
}

// Returns the limits that one layer sets itself.
pub fn rows_of(layer: Layer) -> Table {
  claim every drug: Name { result.get(drug) == layer.get(drug)?.limits }

  var rows: Table = Map()
  for drug, entry in layer {
    if entry.limits is some(own) { rows[drug] = own }
  }

  rows
}

pub fn effective(common: Layer, overrides: Layer) -> Table {
  claim every drug: Name { result.get(drug) == limits_for(common, overrides, drug) }

  var rows = rows_of(common)
  for drug, entry in overrides {
    invariant every name: Name {
      rows.get(name)
        == if _rest.has(name) {
          common.get(name)?.limits
        } else {
          limits_for(common, overrides, name)
        }
    }

    if entry.limits is some(own) { rows[drug] = own }
  }

  rows
}

// A drug that was added has no `was`, and one that was removed has no `now`.
pub data Difference { drug: Name, was: Limits?, now: Limits? }

// Returns whether a changed entry allows more than it did. One that's added or removed never does.
pub fn Difference.is_wider(self) -> Bool {
  claim result
    == (@was is some(was)
      and @now is some(now)
      and (now.unit != was.unit
        or now.hard_min < was.hard_min
        or now.warn_min < was.warn_min
        or now.warn_max > was.warn_max
        or now.hard_max > was.hard_max))

  // A change with no such mark lets no dose through that was refused, and drops no warning.
  claim if not result and @was is some(was) and @now is some(now) {
    every dose: Dose {
      (if now.hard_min <= dose <= now.hard_max { was.hard_min <= dose <= was.hard_max })
        and if now.warn_min <= dose <= now.warn_max { was.warn_min <= dose <= was.warn_max }
    }
  }

  @was is some(was) and @now is some(now) and not now.is_within(was)
}

// Returns the differences in order of the drugs' names.
pub fn differences(was: Table, now: Table) -> List<Difference> {
  // No difference is left out.
  claim every drug: Name {
    if was.get(drug) != now.get(drug) {
      any found in result { found.drug == drug }
    }
  }

  // Each is a real difference, with the exact values.
  claim every found in result {
    found.was == was.get(found.drug) and found.now == now.get(found.drug) and found.was != found.now
  }

  var drugs = was.keys() + now.keys().filter(drug => not was.has(drug))
  drugs.retain(drug => was.get(drug) != now.get(drug))
  drugs.sort()
  prove every drug: Name {
    if was.get(drug) != now.get(drug) { drugs.has(drug) }
  }

  drugs.map(drug => Difference { drug, was: was.get(drug), now: now.get(drug) })
}
