// The shared entries and each ward's overrides, and the edits that can be made to them.
import ./changes { Person }
import ./limits { Name }
import ./sheets { Table }
import ./tables { Entry, Layer }

pub data Layers { common: Layer = Map(), wards: Map<Name, Layer> = Map() }

pub type Scope = common | ward(Name)

pub type Edit =
  | add_ward(Name)
  | copy_ward(from: Name, new: Name)
  | remove_ward(Name)
  | put(Scope, Table)
  | unset(Scope, drug: Name)

pub type BadEdit =
  | no_such_ward(Name)
  | ward_exists(Name)
  | ward_is_live(Name)
  | no_such_entry(Name)
  | approver_would_be_editor(ward: Name, Person)

// Returns a ward's effective table, or none if there's no such ward.
pub fn Layers.table_of(self, ward: Name) -> Table? {
  claim (result is not none) == @wards.has(ward)
  claim if result is some(rows) and @wards.get(ward) is some(overrides) {
    every drug: Name {
      rows.get(drug) == tables.limits_for(@common, overrides, drug)
    }
  }

  tables.effective(@common, try @wards.get(ward))
}

// Returns whether there's such a ward, and it has no limits of its own for the drug.
pub fn Layers.inherits(self, ward: Name, drug: Name) -> Bool {
  claim result == (@wards.has(ward) and @entry(:ward(ward), drug)?.limits is none)

  @wards.get(ward) is some(overrides) and overrides.get(drug)?.limits is none
}

pub spec fn Layers.entry(self, scope: Scope, drug: Name) -> Entry? {
  :ward(ward) = scope else return @common.get(drug)
  if @wards.get(ward) is some(overrides) { overrides.get(drug) } else { none }
}

// Whether the ward or the entry that an edit names is there, or for a new ward, isn't yet.
pub spec fn Layers.allows(self, action: Edit) -> Bool {
  match action {
    :add_ward(ward) => not @wards.has(ward)
    :copy_ward(from, new) => @wards.has(from) and not @wards.has(new)
    :remove_ward(ward) | :put(:ward(ward), _) => @wards.has(ward)
    :put(:common, _) => true
    :unset(scope, drug) => @entry(scope, drug)?.limits is not none
  }
}

// Whether these layers are `was` with just what the edit asks for, in its editor's name.
pub spec fn Layers.is_edit_of(
  self,
  was: Layers,
  action: Edit,
  author: Person,
  edit_number: Size,
) -> Bool {
  has_right_wards = every ward: Name {
    @wards.has(ward) == match action {
      :add_ward(added) | :copy_ward(_, added) if added == ward => true
      :remove_ward(removed) if removed == ward => false
      else => was.wards.has(ward)
    }
  }

  has_right_wards and every scope: Scope, drug: Name {
    before = was.entry(scope, drug)
    @entry(scope, drug) == match action {
      :copy_ward(from, new)
        if scope == :ward(new) and was.entry(:ward(from), drug)?.limits is some(limits) => Entry {
          limits,
          author,
          edit_number,
        }
      :remove_ward(ward) if scope == :ward(ward) => none
      :put(place, rows)
        if place == scope and rows.has(drug) and rows.get(drug) != before?.limits => Entry {
          limits: rows.get(drug),
          author,
          edit_number,
        }
      :unset(place, name) if place == scope and name == drug => Entry {
        limits: none,
        author,
        edit_number,
      }
      else => before
    }
  }
}

pub fn Layers.apply(edit self, action: Edit, editor: Person, edit_number: Size) {
  // An edit writes just what was asked, or else nothing.
  claim succeeds == (old self).allows(action)
  claim if succeeds { @is_edit_of(old self, action, editor, edit_number) }
  claim if fails { self == old self }

  match action {
    :add_ward(ward) => {
      if @wards.has(ward) { fail BadEdit.ward_exists(ward) }
      @wards[ward] = Map()
    }
    :copy_ward(from, new) => {
      original = @wards.get(from) else fail BadEdit.no_such_ward(from)
      if @wards.has(new) { fail BadEdit.ward_exists(new) }
      var overrides: Layer = Map()
      put(edit overrides, tables.effective(Map(), original), editor, edit_number)
      @wards[new] = overrides
    }
    :remove_ward(ward) => _ = @wards.swap_remove(ward) else fail BadEdit.no_such_ward(ward)
    :put(scope, rows) =>
      @edit_layer(scope, (edit layer) => put(edit layer, rows, editor, edit_number))
    :unset(scope, drug) => @edit_layer(scope, (edit layer) => {
      if layer.get(drug)?.limits is none { fail BadEdit.no_such_entry(drug) }
      layer[drug] = Entry { limits: none, author: editor, edit_number }
    })
  }
}

// Straight after a copy, the two wards have the same table, and the same entries of their own.
pub proof fn copy_matches_original(
  was: Layers,
  now: Layers,
  from: Name,
  new: Name,
  editor: Person,
  edit_number: Size,
) {
  require was.allows(:copy_ward(from, new))
  require now.is_edit_of(was, :copy_ward(from, new), editor, edit_number)
  claim now.wards.has(from) and now.wards.has(new)
  claim now.table_of(new) == now.table_of(from)
  claim tables.effective(Map(), now.wards[new]) == tables.effective(Map(), now.wards[from])

  prove every drug: Name {
    now.entry(:ward(new), drug)?.limits == now.entry(:ward(from), drug)?.limits
  }
}

fn Layers.edit_layer(edit self, scope: Scope, change: fn(edit Layer) fails BadEdit) {
  match scope {
    :common => change(edit @common)
    :ward(ward) => {
      edit overrides = @wards.get(ward) else fail BadEdit.no_such_ward(ward)
      change(edit overrides)
    }
  }
}

// An entry whose values stay the same keeps its author. Otherwise a colleague who only imported
// them again would free that author to approve them.
fn put(edit layer: Layer, rows: Table, author: Person, edit_number: Size) {
  claim every name: Name {
    layer.get(name)
      == if rows.has(name) and rows.get(name) != (old layer).get(name)?.limits {
        Entry { limits: rows.get(name), author, edit_number }
      } else {
        (old layer).get(name)
      }
  }

  for drug, limits in rows {
    if layer.get(drug)?.limits != limits { layer[drug] = Entry { limits, author, edit_number } }
  }
}
