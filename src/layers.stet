// The shared entries and each ward's overrides, and the edits that can be made to them.
import ./accounts { Account }
import ./limits { Name }
import ./releases { Release }
import ./sheets { Table }
import ./tables { Entry, Layer, Revision }

// The code calls the shared entries `common`, since `shared` is a word of the language.
pub data Layers { common: Layer = Map(), wards: Map<Name, Layer> = Map() }

pub type Scope = common | ward(Name)

pub type Edit =
  | add_ward(Name)
  | copy_ward(from: Name, new: Name)
  | remove_ward(Name)
  | put(Scope, Table)
  | unset(Scope, drug: Name)

pub type BadEdit =
  | no_such_ward(Name)
  | ward_exists(Name)
  | ward_is_live(Name)
  | no_such_entry(Name)
  | approver_would_be_editor(ward: Name, Account)

// Returns a ward's effective table, or none if there's no such ward.
pub fn Layers.table_of(self, ward: Name) -> Table? {
  claim (result is not none) == @wards.has(ward)
  claim if result is some(rows) and @wards.get(ward) is some(overrides) {
    every drug: Name {
      rows.get(drug) == tables.limits_for(@common, overrides, drug)
    }
  }

  tables.effective(@common, try @wards.get(ward))
}

// Returns whether there's such a ward, and it has no limits of its own for the drug.
pub fn Layers.inherits(self, ward: Name, drug: Name) -> Bool {
  claim result == (@wards.has(ward) and @entry(:ward(ward), drug)?.limits is none)

  @wards.get(ward) is some(overrides) and overrides.get(drug)?.limits is none
}

pub spec fn Layers.entry(self, scope: Scope, drug: Name) -> Entry? {
  :ward(ward) = scope else return @common.get(drug)
  if @wards.get(ward) is some(overrides) { overrides.get(drug) } else { none }
}

fn Layers.layer_of(self, scope: Scope) -> read Layer? {
  if scope is :ward(ward) { @wards.get(ward) } else { @common }
}

// Returns the edits of an entry that haven't been released, even those whose values were replaced.
pub fn Layers.unreleased(self, scope: Scope, drug: Name, live: Release) -> List<Revision> {
  // No edit of a shared entry passes for released while the entry is newer than every live table.
  claim if scope is :common and @common.get(drug) is some(entry) {
    if every ward, _ in live.wards { entry.edit_number > live.edit_number_of(ward) } {
      every revision in entry.revisions() { result.has(revision) }
    }
  }

  // Nor does an edit of a ward's own, unless that ward has a later table live, with its values.
  claim if scope is :ward(ward) and @entry(scope, drug) is some(entry) {
    every revision in entry.revisions() {
      if not live.wards.has(ward)
          or revision.edit_number > live.edit_number_of(ward)
          or (entry.limits is not none and entry.limits != live.limits_of(ward, drug)) {
        result.has(revision)
      }
    }
  }

  entry = @layer_of(scope)?.get(drug) else return []
  entry.revisions().filter(revision => not @is_released(scope, drug, entry, revision, live))
}

// The values are compared too, since an unnumbered entry counts as older than every release.
fn Layers.is_released(
  self,
  scope: Scope,
  drug: Name,
  entry: Entry,
  revision: Revision,
  live: Release,
) -> Bool {
  :ward(ward) = scope else return @is_live_as_shared(drug, entry, live)
  live.wards.has(ward)
    and revision.edit_number <= live.edit_number_of(ward)
    and (entry.limits is none or entry.limits == live.limits_of(ward, drug))
}

// Returns whether this very shared entry is live in some ward. One that has ever overridden the
// drug doesn't count, since its reviewers may have approved the values as that ward's own.
fn Layers.is_live_as_shared(self, drug: Name, entry: Entry, live: Release) -> Bool {
  @wards.any((ward, overrides) => {
    live.wards.has(ward)
      and not overrides.has(drug)
      and entry.edit_number <= live.edit_number_of(ward)
      and entry.limits == live.limits_of(ward, drug)
  })
}

// Returns the edits that an entry has to remember when this account sets or unsets it. Those
// include any that the same person made under another account.
fn Layers.unreleased_of_other_accounts(
  self,
  author: Account,
  scope: Scope,
  drug: Name,
  live: Release,
) -> List<Revision> {
  @unreleased(scope, drug, live).filter(revision => revision.author != author)
}

// Whether the ward or the entry that an edit names is there, or for a new ward, isn't yet.
pub spec fn Layers.allows(self, action: Edit) -> Bool {
  match action {
    :add_ward(ward) => not @wards.has(ward)
    :copy_ward(from, new) => @wards.has(from) and not @wards.has(new)
    :remove_ward(ward) | :put(:ward(ward), _) => @wards.has(ward)
    :put(:common, _) => true
    :unset(scope, drug) => @entry(scope, drug)?.limits is not none
  }
}

// Whether these layers are `was` with just what the edit asks for, in its editor's name.
pub spec fn Layers.is_edit_of(
  self,
  was: Layers,
  action: Edit,
  author: Account,
  edit_number: Size,
  live: Release,
) -> Bool {
  has_right_wards = every ward: Name {
    @wards.has(ward) == match action {
      :add_ward(added) | :copy_ward(_, added) if added == ward => true
      :remove_ward(removed) if removed == ward => false
      else => was.wards.has(ward)
    }
  }

  has_right_wards and every scope: Scope, drug: Name {
    before = was.entry(scope, drug)
    replaced = was.unreleased_of_other_accounts(author, scope, drug, live)
    @entry(scope, drug) == match action {
      :copy_ward(from, new)
        if scope == :ward(new) and was.entry(:ward(from), drug)?.limits is some(limits) => Entry {
          limits,
          author,
          edit_number,
        }
      :remove_ward(ward) if scope == :ward(ward) => none
      :put(place, rows)
        if place == scope and rows.has(drug) and rows.get(drug) != before?.limits => Entry {
          limits: rows.get(drug),
          author,
          edit_number,
          replaced,
        }
      :unset(place, name) if place == scope and name == drug => Entry {
        limits: none,
        author,
        edit_number,
        replaced,
      }
      else => before
    }
  }
}

pub fn Layers.apply(edit self, action: Edit, editor: Account, edit_number: Size, live: Release) {
  // An edit writes just what was asked, or else nothing.
  claim succeeds == (old self).allows(action)
  claim if succeeds { @is_edit_of(old self, action, editor, edit_number, live) }
  claim if fails { self == old self }

  match action {
    :add_ward(ward) => {
      if @wards.has(ward) { fail BadEdit.ward_exists(ward) }
      @wards[ward] = Map()
    }
    :copy_ward(from, new) => {
      original = @wards.get(from) else fail BadEdit.no_such_ward(from)
      if @wards.has(new) { fail BadEdit.ward_exists(new) }
      rows = tables.rows_of(original)
      @wards[new] = @entries_for(:ward(new), rows, editor, edit_number, live)
    }
    :remove_ward(ward) => _ = @wards.swap_remove(ward) else fail BadEdit.no_such_ward(ward)
    :put(scope, rows) => {
      entries = @entries_for(scope, rows, editor, edit_number, live)
      @edit_layer(scope, (edit layer) => put(edit layer, entries))
    }
    :unset(scope, drug) => {
      replaced = @unreleased_of_other_accounts(editor, scope, drug, live)
      @edit_layer(scope, (edit layer) => {
        if layer.get(drug)?.limits is none { fail BadEdit.no_such_entry(drug) }
        layer[drug] = Entry { limits: none, author: editor, edit_number, replaced }
      })
    }
  }
}

// Such an edit can only be unreleased if it's from a version that didn't number them.
spec fn is_older_than_live(revision: Revision, scope: Scope, live: Release) -> Bool {
  scope is :ward(ward)
    and live.wards.has(ward)
    and revision.edit_number <= live.edit_number_of(ward)
}

// No edit frees anyone from their unreleased edit of an entry, unless it removes that entry's ward.
// `Draft.apply` makes such an edit, and only a draft that fits the live release is loaded.
pub proof fn edit_forgets_nobody(
  was: Layers,
  now: Layers,
  action: Edit,
  editor: Account,
  edit_number: Size,
  live: Release,
  scope: Scope,
  drug: Name,
) {
  require was.allows(action) and now.is_edit_of(was, action, editor, edit_number, live)
  require every ward, _ in live.wards { was.wards.has(ward) and now.wards.has(ward) }
  require every ward, _ in live.wards { edit_number > live.edit_number_of(ward) }
  require not (scope is :ward(ward) and action == :remove_ward(ward))
  claim if was.unreleased(scope, drug, live) returns before
      and now.unreleased(scope, drug, live) returns after
      and was.unreleased_of_other_accounts(editor, scope, drug, live) returns _ {
    every earlier in before {
      is_older_than_live(earlier, scope, live)
        or any revision in after { revision.author == earlier.author }
    }
  }

  entry = was.entry(scope, drug) else return
  if was.unreleased(scope, drug, live) returns before
      and now.unreleased(scope, drug, live) returns after
      and was.unreleased_of_other_accounts(editor, scope, drug, live) returns replaced {
    if now.entry(scope, drug) == entry {
      if scope is :common and now.is_live_as_shared(drug, entry, live) {
        prove every ward, _ in live.wards {
          if was.entry(:ward(ward), drug) is not none { now.entry(:ward(ward), drug) is not none }
        }

        prove was.is_live_as_shared(drug, entry, live)
      }

      prove every earlier in before {
        entry.revisions().has(earlier) and not now.is_released(scope, drug, entry, earlier, live)
      }

      prove every earlier in before { after.has(earlier) }
    } else {
      prove now.entry(scope, drug) is some(revised)
        and revised.replaced == replaced
        and revised.author == editor
        and revised.edit_number == edit_number
      prove after.has(Revision { author: editor, edit_number })
      prove every earlier in replaced {
        is_older_than_live(earlier, scope, live) or after.has(earlier)
      }
    }
  }
}

// Straight after a copy, the two wards have the same table, and the same entries of their own.
pub proof fn copy_matches_original(
  was: Layers,
  now: Layers,
  from: Name,
  new: Name,
  editor: Account,
  edit_number: Size,
  live: Release,
) {
  require was.allows(:copy_ward(from, new))
  require now.is_edit_of(was, :copy_ward(from, new), editor, edit_number, live)
  claim now.wards.has(from) and now.wards.has(new)
  claim now.table_of(new) == now.table_of(from)
  claim tables.rows_of(now.wards[new]) == tables.rows_of(now.wards[from])

  prove every drug: Name {
    now.entry(:ward(new), drug)?.limits == now.entry(:ward(from), drug)?.limits
  }
}

fn Layers.edit_layer(edit self, scope: Scope, change: fn(edit Layer) fails BadEdit) {
  match scope {
    :common => change(edit @common)
    :ward(ward) => {
      edit overrides = @wards.get(ward) else fail BadEdit.no_such_ward(ward)
      change(edit overrides)
    }
  }
}

// Returns the entries that these rows change. One whose values stay the same is left out, so that a
// colleague who only imports them again doesn't become its author.
fn Layers.entries_for(
  self,
  scope: Scope,
  rows: Table,
  author: Account,
  edit_number: Size,
  live: Release,
) -> Layer {
  claim every drug: Name {
    result.get(drug)
      == if rows.has(drug) and rows.get(drug) != @entry(scope, drug)?.limits {
        Entry {
          limits: rows.get(drug),
          author,
          edit_number,
          replaced: @unreleased_of_other_accounts(author, scope, drug, live),
        }
      } else {
        none
      }
  }

  var entries: Layer = Map()
  for drug, limits in rows {
    if @layer_of(scope)?.get(drug)?.limits != limits {
      replaced = @unreleased_of_other_accounts(author, scope, drug, live)
      entries[drug] = Entry { limits, author, edit_number, replaced }
    }
  }

  entries
}

fn put(edit layer: Layer, entries: Layer) {
  claim every drug: Name {
    layer.get(drug) == (entries.get(drug) else (old layer).get(drug))
  }

  for drug, entry in entries { layer[drug] = entry }
}
