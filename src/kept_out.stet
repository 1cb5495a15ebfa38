// The shared changes that a ward's own entries keep from reaching it. They need no approval, since
// the ward's table stays as it is, so they're shown until a later table of that ward is released.
import ./changes { Person }
import ./layers { Layers }
import ./limits { Name }
import ./releases { Release }

// `author` set the ward's own entry.
pub data KeptOut { ward: Name, drug: Name, author: Person }

pub spec fn is_kept_out(layers: Layers, ward: Name, drug: Name, live: Release) -> Bool {
  own = layers.wards.get(ward)?.get(drug)?.limits else return false
  common = layers.common.get(drug) else return false
  (not live.wards.has(ward) or common.edit_number > live.edit_number_of(ward))
    and not (common.limits is some(allowed) and own.is_within(allowed))
}

// Returns what a ward keeps out, in order of the drugs' names.
pub fn by_ward(layers: Layers, ward: Name, live: Release) -> List<KeptOut> {
  // None is left out.
  claim every drug: Name {
    if is_kept_out(layers, ward, drug, live) {
      any found in result { found.drug == drug }
    }
  }

  // Each is real, and names the right person.
  claim every found in result {
    found.ward == ward
      and is_kept_out(layers, ward, found.drug, live)
      and found.author == layers.wards[ward][found.drug].author
  }

  overrides = layers.wards.get(ward) else return []
  drafted = live.wards.get(ward)?.change.proposal.edit_number
  var drugs = overrides.keys()
  drugs.retain(drug => {
    own = overrides[drug].limits else return false
    common = layers.common.get(drug) else return false
    if drafted is some(number) and common.edit_number <= number { return false }
    allowed = common.limits else return true
    not own.is_within(allowed)
  })

  drugs.sort()
  drugs.map(drug => KeptOut { ward, drug, author: overrides[drug].author })
}
