// Compares the rules with a plain model, which is written from the spec and NOTES.md. It keeps a
// table as one number for each drug, and it has no hashes or codes.
import ./changes { Person }
import ./drafts { Draft }
import ./layers { Edit, Scope }
import ./releases { Release }
import ./samples { noon, table_of }
import ./sheets { Table }

type Who = Int where 0 <= it <= 4
type Ward = Int where 0 <= it <= 1
type Drug = Int where 0 <= it <= 1
type Value = Int where 0 <= it <= 2  // 0 stands for no entry

// An edit with no ward is of the shared entries.
type Step =
  | write(Who, Ward?, Drug, Value)
  | approve(Who, Ward)
  | approve_by_two(Who, Ward)
  | release

data Cell { value: Int = 0, author: Int = 0, written_at: Int = 0 }

data ModelWard {
  own: List<Cell> = [Cell {}, Cell {}],
  live: List<Int>? = none,
  changed_at: Int = 0,
  live_changed_at: Int = 0,
  editors: Set<Int> = Set.of([0]),
  approvers: Set<Int> = Set(),
}

data Model {
  time: Int = 0,
  common: List<Cell> = [Cell {}, Cell {}],
  wards: List<ModelWard> = [ModelWard {}, ModelWard {}],
}

fn Model.cell(self, ward: Int, drug: Int) -> Cell {
  own = @wards[ward].own[drug]
  if own.value > 0 { own } else { @common[drug] }
}

fn Model.values(self, ward: Int) -> List<Int> { [@cell(ward, 0).value, @cell(ward, 1).value] }

fn Model.write(edit self, who: Int, place: Int?, drug: Int, value: Int) {
  before = copy self
  @time += 1
  edit cells = if place is some(ward) { @wards[ward].own } else { @common }
  if cells[drug].value != value { cells[drug] = Cell { value, author: who, written_at: @time } }
  for ward in 0..2 {
    if @values(ward) != before.values(ward) {
      @wards[ward].changed_at = @time
      @wards[ward].approvers = Set()
      @wards[ward].editors.add(who)
    }

    authors = @authors(ward, drug, before)
    @wards[ward].editors.extend(authors)
    if @wards[ward].live == @values(ward) { @wards[ward].editors = Set() }
  }

  if @wards.any(ward => ward.editors.has_any(ward.approvers)) { self = before }
}

// Those who are editors for having written one of a drug's two cells.
fn Model.authors(self, index: Int, drug: Int, before: Model) -> List<Int> {
  ward = @wards[index]
  var authors = List<Int>()
  if @cell(index, drug).value == (ward.live.map(live => live[drug]) else 0) { return authors }
  (own, common) = (ward.own[drug], @common[drug])
  if own.written_at > ward.live_changed_at { authors.push(own.author) }
  if own.value > 0 or common.written_at == 0 { return authors }

  is_recent = ward.live is not none and common.written_at > ward.live_changed_at
  is_uncovered = before.wards[index].own[drug].value > 0
  is_released = common.value > 0
    and @wards.any(other => other.live is some(live) and live[drug] == common.value)
  if is_recent or (is_uncovered and not is_released) { authors.push(common.author) }
  authors
}

fn Model.approve(edit self, who: Int, ward: Int) {
  if @wards[ward].live == @values(ward) or @wards[ward].editors.has(who) { return }
  @wards[ward].approvers.add(who)
}

fn Model.release(edit self) {
  for ward in 0..2 {
    if @wards[ward].approvers.size < 2 { continue }
    @wards[ward] = ModelWard {
      own: @wards[ward].own,
      live: @values(ward),
      live_changed_at: @wards[ward].changed_at,
      editors: Set(),
    }
  }
}

fn person(who: Int) -> Person { Person { uid: who, name: "person-{who}" } }

fn values_of(rows: Table) -> List<Int> {
  List.filled_by(2, drug => (rows.get("drug-{drug}")?.hard_max else 0).units / 1_000_000)
}

fn approve(edit draft: Draft, edit model: Model, who: Int, ward: Int) {
  code = draft.pending.get("ward-{ward}")?.proposal.code() else ""
  draft.approve("ward-{ward}", person(who), code, noon) catch _ {}  // The approvers are compared.
  model.approve(who, ward)
}

test "edits, approvals and releases match the model" (steps: List<Step>) {
  var model = Model {}, draft = Draft(), live = Release.none_yet()
  for ward in 0..2 { draft.apply(:add_ward("ward-{ward}"), person(0), live) }
  for step in steps {
    match step {
      :write(who, place, drug, value) => {
        scope: Scope = if place is some(ward) { :ward("ward-{ward}") } else { :common }
        name = "drug-{drug}"
        action: Edit = if value == 0 {
          :unset(scope, name)
        } else {
          :put(scope, table_of(name, value))
        }

        draft.apply(action, person(who), live) catch :no_such_entry(_)
          | :approver_would_be_editor(_, _) {}
        model.write(who, place, drug, value)
      }
      :approve(who, ward) => approve(edit draft, edit model, who, ward)
      :approve_by_two(who, ward) => for next in 0..2 {
        approve(edit draft, edit model, (who + next) % 5, ward)
      }
      :release => {
        if draft.next_release(live) is some(next) { live = next }
        model.release()
      }
    }

    draft.reconcile(live)
    draft.check_editors(live)
    for index, expected in model.wards {
      ward = "ward-{index}"
      expect values_of(draft.layers.table_of(ward) else panic("it was added"))
        == model.values(index)
      expect live.wards.get(ward).map(approved => values_of(approved.sheet.rows)) == expected.live
      if draft.pending.get(ward) is some(change) {
        expect Set.of(change.proposal.editors.map(editor => editor.uid)) == expected.editors
        expect Set.of(change.approvals.map(approval => approval.person.uid)) == expected.approvers
      } else {
        expect expected.live == model.values(index)
      }
    }
  }
}
