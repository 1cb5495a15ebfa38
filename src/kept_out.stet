// The shared changes that a ward's own entries keep from reaching it. They need no approval, since
// the ward's table stays as it is, so they're shown until a later table of that ward is released.
// Each is a `KeptOut`, and is printed as one *kept-out line*.
import ./accounts { Account }
import ./drafts { Draft }
import ./layers { Edit, Layers }
import ./limits { Name }
import ./releases { Release }

// `author` set the ward's own entry.
pub data KeptOut { ward: Name, drug: Name, author: Account }

pub spec fn is_kept_out(layers: Layers, ward: Name, drug: Name, live: Release) -> Bool {
  is_wider(layers, ward, drug)
    and layers.common.get(drug) is some(common)
    and (not live.wards.has(ward) or common.edit_number > live.edit_number_of(ward))
}

// Whether a ward has its own entry for a drug, and the shared entry wouldn't allow all that it
// does.
spec fn is_wider(layers: Layers, ward: Name, drug: Name) -> Bool {
  own = layers.wards.get(ward)?.get(drug)?.limits else return false
  not (layers.common.get(drug)?.limits is some(allowed) and own.is_within(allowed))
}

// Returns what a ward keeps out, in order of the drugs' names.
pub fn by_ward(layers: Layers, ward: Name, live: Release) -> List<KeptOut> {
  // None is left out.
  claim every drug: Name {
    if is_kept_out(layers, ward, drug, live) {
      any found in result { found.drug == drug }
    }
  }

  // Each is real, and names the right person.
  claim every found in result {
    found.ward == ward
      and is_kept_out(layers, ward, found.drug, live)
      and found.author == layers.wards[ward][found.drug].author
  }

  overrides = layers.wards.get(ward) else return []
  drafted = live.wards.get(ward)?.change.proposal.edit_number
  var drugs = overrides.keys()
  drugs.retain(drug => {
    own = overrides[drug].limits else return false
    common = layers.common.get(drug) else return false
    if drafted is some(number) and common.edit_number <= number { return false }
    allowed = common.limits else return true
    not own.is_within(allowed)
  })

  drugs.sort()
  prove every drug: Name {
    if is_kept_out(layers, ward, drug, live) { drugs.has(drug) }
  }

  drugs.map(drug => KeptOut { ward, drug, author: overrides[drug].author })
}

// Returns what these wards keep out, in their order.
pub fn by_wards(layers: Layers, wards: [Name], live: Release) -> List<KeptOut> {
  claim every ward in wards { lists_all(result, layers, ward, live) }

  var listed = List<KeptOut>()
  for ward in wards { listed.append(by_ward(layers, ward, live)) }

  listed
}

pub spec fn lists_all(listed: [KeptOut], layers: Layers, ward: Name, live: Release) -> Bool {
  every drug: Name {
    if is_kept_out(layers, ward, drug, live) {
      any found in listed { found.ward == ward and found.drug == drug }
    }
  }
}

// After an edit, a wider entry is listed if it was before, or if the edit changed the shared one.
// `Draft.apply` makes such an edit, and a draft is only loaded if its next number is high enough.
pub proof fn edit_hides_nothing(
  was: Layers,
  now: Layers,
  action: Edit,
  editor: Account,
  edit_number: Size,
  live: Release,
) {
  require now.is_edit_of(was, action, editor, edit_number, live)
  require every ward, _ in now.wards { edit_number > live.edit_number_of(ward) }
  claim every ward: Name, drug: Name {
    is_changed = now.common.get(drug)?.limits != was.common.get(drug)?.limits
    if is_wider(now, ward, drug) and (is_changed or is_kept_out(was, ward, drug, live)) {
      is_kept_out(now, ward, drug, live)
    }
  }

  prove every drug: Name {
    now.entry(:common, drug) == was.entry(:common, drug)
      or now.entry(:common, drug)?.edit_number == edit_number
  }
}

// An edit that leaves a ward's table as it is adds no editor for its lines, and needn't. Each line
// either was there with the same author, or is for a shared edit that's newer than the ward's
// change, whose release therefore won't clear it.
pub proof fn same_table_adds_only_newer_lines(
  was: Layers,
  now: Layers,
  action: Edit,
  editor: Account,
  edit_number: Size,
  live: Release,
  ward: Name,
  drug: Name,
) {
  require now.is_edit_of(was, action, editor, edit_number, live)
  require drafts.same_table(was, now, ward) and is_kept_out(now, ward, drug, live)
  require was.allows(action)
  claim now.common[drug].edit_number == edit_number
    or (is_kept_out(was, ward, drug, live)
      and now.common[drug] == was.common[drug]
      and now.wards[ward][drug] == was.wards[ward][drug])

  prove now.entry(:common, drug) == was.entry(:common, drug)
    or now.entry(:common, drug)?.edit_number == edit_number
  prove now.entry(:ward(ward), drug) == was.entry(:ward(ward), drug)
    or now.entry(:common, drug) == was.entry(:common, drug)
}

// A release only ends a listing by publishing that ward's change, drafted since the shared edit.
pub proof fn release_hides_nothing(draft: Draft, live: Release, ward: Name, drug: Name) {
  require draft.has_every_editor(live) and is_kept_out(draft.layers, ward, drug, live)
  claim if draft.next_release(live) is some(next)
      and not is_kept_out(draft.layers, ward, drug, next) {
    draft.pending.get(ward) is some(change)
      and change.approvals.size >= 2
      and change.proposal.edit_number >= draft.layers.common[drug].edit_number
  }
}
