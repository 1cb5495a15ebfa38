// The tables as they're being edited, with a change for each ward whose table isn't the live one.
import ./changes { Approved, Change, Person, Proposal }
import ./layers { BadEdit, Edit, Layers }
import ./limits { Name }
import ./releases { Release }
import ./sheets { Sheet, Table }
import ./tables

pub type Draft {
  edit_count: Size,
  pub readonly layers: Layers,
  pub readonly pending: Map<Name, Change>,
}
  claim every ward, change in @pending { change.proposal.ward == ward }

pub fn Draft.new() -> Draft { Draft { edit_count: 0, layers: Layers {}, pending: Map() } }

// Whether the ward is in both, with the same limits for every drug.
spec fn same_table(was: Layers, now: Layers, ward: Name) -> Bool {
  was.wards.get(ward) is some(before) and now.wards.get(ward) is some(after) and every drug: Name {
    tables.limits_for(was.common, before, drug) == tables.limits_for(now.common, after, drug)
  }
}

// Whether a change, if there is one, has no approvals and has this person among its editors.
spec fn is_fresh(change: Change?, editor: Person) -> Bool {
  if change is some(fresh) {
    fresh.approvals.size == 0
      and any each_editor in fresh.proposal.editors { each_editor.uid == editor.uid }
  }
}

pub fn Draft.apply(edit self, action: Edit, editor: Person, live: Release) {
  // An edit voids the approvals of every ward whose table it changes, and of no other ward.
  claim if succeeds {
    every ward: Name {
      if same_table(old @layers, @layers, ward) {
        @pending.get(ward) == (old @pending).get(ward)
      } else {
        is_fresh(@pending.get(ward), editor)
      }
    }
  }

  claim if fails { identical(self, old self) }

  if action is :remove_ward(ward) and live.wards.has(ward) { fail BadEdit.ward_is_live(ward) }
  var edited = copy @layers
  edited.apply(action, editor)

  var pending = Map<Name, Change>()
  for ward, _ in edited.wards {
    invariant every name: Name {
      if not edited.wards.has(name) or _rest.has(name) {
        not pending.has(name)
      } else if same_table(@layers, edited, name) {
        pending.get(name) == @pending.get(name)
      } else {
        is_fresh(pending.get(name), editor)
      }
    }

    if @change_after(edited, ward, editor, live) is some(change) { pending[ward] = change }
  }

  self = Draft { edit_count: @edit_count + 1, layers: edited, pending }
}

// Returns a ward's change once the layers have been edited, or none if its table is the live one.
fn Draft.change_after(self, edited: Layers, ward: Name, editor: Person, live: Release) -> Change? {
  claim if same_table(@layers, edited, ward) {
    result == @pending.get(ward)
  } else {
    is_fresh(result, editor)
  }

  claim if result is some(change) { change.proposal.ward == ward }

  was = @layers.table_of(ward)
  now = try edited.table_of(ward)
  if was == now { return @pending.get(ward) }

  var editors = copy @pending.get(ward)?.proposal.editors else []
  for author in unreviewed_authors(edited, ward, was else Map(), now, live) {
    add_editor(edit editors, author)
  }

  add_editor(edit editors, editor)

  contents = Sheet(now).digest
  replaces = live.digest_of(ward)
  if replaces == contents { return none }
  Change(Proposal { ward, edit_number: @edit_count + 1, replaces, contents, editors })
}

// An edit can bring in values that someone else wrote, as when it adds a ward or removes an
// override. Their authors are editors too, unless the values have already been reviewed and
// released. Without that exception, in time nobody could approve a new ward.
fn unreviewed_authors(
  edited: Layers,
  ward: Name,
  was: Table,
  now: Table,
  live: Release,
) -> List<Person> {
  var authors = List<Person>()
  for drug, limits in now {
    if was.get(drug) == limits or live.has_entry(drug, limits) { continue }
    add_editor(
      edit authors,
      edited.author_of(ward, drug) else panic("each row comes from an entry"),
    )
  }

  authors
}

fn add_editor(edit editors: List<Person>, person: Person) {
  if not editors.any(editor => editor.uid == person.uid) { editors.push(person) }
}

pub data NothingPending { ward: Name }

pub fn Draft.approve(edit self, ward: Name, person: Person, code: Str, now: Moment) {
  edit change = @pending.get(ward) else fail NothingPending { ward }
  change.approve(person, code, now)
}
