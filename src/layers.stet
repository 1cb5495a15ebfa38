// The shared entries and each ward's overrides, and the edits that can be made to them.
import ./changes { Person }
import ./limits { Name }
import ./sheets { Table }
import ./tables { Entry, Layer }

pub data Layers { common: Layer = Map(), wards: Map<Name, Layer> = Map() }

pub type Scope = common | ward(Name)

pub type Edit = add_ward(Name) | remove_ward(Name) | put(Scope, Table) | unset(Scope, drug: Name)

pub type BadEdit =
  | no_such_ward(Name)
  | ward_exists(Name)
  | ward_is_live(Name)
  | no_such_entry(Name)
  | approver_would_be_editor(ward: Name, Person)

// Returns a ward's effective table, or none if there's no such ward.
pub fn Layers.table_of(self, ward: Name) -> Table? {
  claim (result is not none) == @wards.has(ward)
  claim if result is some(rows) and @wards.get(ward) is some(overrides) {
    every drug: Name {
      rows.get(drug) == tables.limits_for(@common, overrides, drug)
    }
  }

  tables.effective(@common, try @wards.get(ward))
}

// Returns whether there's such a ward, and it has no limits of its own for the drug.
pub fn Layers.inherits(self, ward: Name, drug: Name) -> Bool {
  @wards.get(ward) is some(overrides) and overrides.get(drug)?.limits is none
}

pub fn Layers.apply(edit self, action: Edit, editor: Person, edit_number: Size) {
  match action {
    :add_ward(ward) => {
      if @wards.has(ward) { fail BadEdit.ward_exists(ward) }
      @wards[ward] = Map()
    }
    :remove_ward(ward) => _ = @wards.swap_remove(ward) else fail BadEdit.no_such_ward(ward)
    :put(scope, rows) =>
      @edit_layer(scope, (edit layer) => put(edit layer, rows, editor, edit_number))
    :unset(scope, drug) => @edit_layer(scope, (edit layer) => {
      if layer.get(drug)?.limits is none { fail BadEdit.no_such_entry(drug) }
      layer[drug] = Entry { limits: none, author: editor, edit_number }
    })
  }
}

fn Layers.edit_layer(edit self, scope: Scope, change: fn(edit Layer) fails BadEdit) {
  match scope {
    :common => change(edit @common)
    :ward(ward) => {
      edit overrides = @wards.get(ward) else fail BadEdit.no_such_ward(ward)
      change(edit overrides)
    }
  }
}

// An entry whose values stay the same keeps its author. Otherwise a colleague who only imported
// them again would free that author to approve them.
fn put(edit layer: Layer, rows: Table, author: Person, edit_number: Size) {
  for drug, limits in rows {
    if layer.get(drug)?.limits != limits { layer[drug] = Entry { limits, author, edit_number } }
  }
}
