// Compares the rules with a plain model, which is written from the spec and NOTES.md. It keeps a
// table as one number for each drug, and it has no hashes. main.tests runs the real commands
// against it too.
import ./accounts { Account }
import ./batches
import ./drafts { Draft }
import ./layers { Edit, Scope }
import ./limits { Name }
import ./releases { Release }
import ./reports
import ./samples { noon, up_to }
import ./sheets { Table }
import ./tables

type Who = Int where 0 <= it <= 4
type Ward = Int where 0 <= it <= 2
type Drug = Int where 0 <= it <= 1
type Limit = Int where 1 <= it <= 2
type Value = Int where 0 <= it <= 2  // 0 stands for no entry

// An edit with no ward is of the shared entries.
pub type Step =
  | write(Who, Ward?, Drug, Value)
  | write_both(Who, Ward?, Limit, Limit)
  | add_ward(Who, Ward)
  | copy_ward(Who, from: Ward, new: Ward)
  | remove_ward(Who, Ward)
  | approve(Who, Ward)
  | approve_by_two(Who, Ward)
  | quote(Who, Ward, choice: u8)  // approves with any code that any ward has had
  | approve_all(Who, Set<Ward>)  // reviews these wards, or all that need it, and approves them
  | quote_all(Who, Set<Ward>, choice: u8)  // approves with the code of any earlier review of all
  | release

// Stands for a code: a ward, and the time when its table last changed.
type Version = (Int, Int)

data Cell {
  value: Int = 0,
  author: Int = 0,
  written_at: Int = 0,
  replaced: List<(Int, Int)> = [],  // who made each edit that was replaced unreleased, and when
}

data ModelWard {
  exists: Bool = false,
  own: List<Cell> = [Cell {}, Cell {}],
  live: List<Int>? = none,
  changed_at: Int = 0,
  live_changed_at: Int = 0,
  editors: Set<Int> = Set(),
  approvers: Set<Int> = Set(),
}

data Model {
  time: Int = 0,
  common: List<Cell> = [Cell {}, Cell {}],
  wards: List<ModelWard> = [ModelWard {}, ModelWard {}, ModelWard {}],
}

fn Model.cell(self, ward: Int, drug: Int) -> Cell {
  own = @wards[ward].own[drug]
  if own.value > 0 { own } else { @common[drug] }
}

fn Model.values(self, ward: Int) -> List<Int> { [@cell(ward, 0).value, @cell(ward, 1).value] }

// Who made each of a cell's unreleased edits, and when.
fn Model.unreleased(self, place: Int?, drug: Int) -> List<(Int, Int)> {
  cell = if place is some(ward) { @wards[ward].own[drug] } else { @common[drug] }
  (cell.replaced + [(cell.author, cell.written_at)]).filter(((_, time)) => {
    if place is some(ward) { return time > @wards[ward].live_changed_at }
    time > 0
      and not @wards.any(ward => ward.own[drug].written_at == 0 and ward.live_changed_at >= time)
  })
}

// Each of the model's commands returns whether it was accepted.
fn Model.write(edit self, who: Int, place: Int?, values: [(Int, Int)]) -> Bool {
  if place is some(ward) and not @wards[ward].exists { return false }
  before = copy self
  edit cells = if place is some(ward) { @wards[ward].own } else { @common }
  for (drug, value) in values {
    if value == 0 and cells[drug].value == 0 { return false }
    if cells[drug].value == value { continue }
    replaced = before.unreleased(place, drug)
    cells[drug] = Cell { value, author: who, written_at: @time, replaced }
  }

  @finish_edit(who, before)
}

fn Model.add_ward(edit self, who: Int, ward: Int) -> Bool {
  if @wards[ward].exists { return false }
  before = copy self
  @wards[ward].exists = true
  @finish_edit(who, before)
}

fn Model.copy_ward(edit self, who: Int, from: Int, new: Int) -> Bool {
  if not @wards[from].exists or @wards[new].exists { return false }
  before = copy self
  original = before.wards[from]
  var ward = ModelWard { exists: true, editors: original.editors }
  for drug, cell in original.own {
    if cell.value > 0 {
      ward.own[drug] = Cell { value: cell.value, author: who, written_at: @time }
    }

    for (author, _) in @unreleased(from, drug) { ward.editors.add(author) }
  }

  @wards[new] = ward
  @finish_edit(who, before)
}

fn Model.remove_ward(edit self, ward: Int) -> Bool {
  if not @wards[ward].exists or @wards[ward].live is not none { return false }
  @wards[ward] = ModelWard {}
  true
}

fn Model.finish_edit(edit self, who: Int, before: Model) -> Bool {
  for ward in 0..@wards.size {
    if not @wards[ward].exists { continue }
    if not before.wards[ward].exists or @values(ward) != before.values(ward) {
      @wards[ward].changed_at = @time
      @wards[ward].approvers = Set()
      @wards[ward].editors.add(who)
      for drug in 0..2 {
        if @kept_out_line(ward, drug) is none { continue }
        @wards[ward].editors.add(@wards[ward].own[drug].author)
        for (author, _) in @unreleased(ward, drug) { @wards[ward].editors.add(author) }
      }
    }

    authors = @authors(ward, 0, before) + @authors(ward, 1, before)
    @wards[ward].editors.extend(authors)
    if not @is_pending(ward) { @wards[ward].editors = Set() }
  }

  is_fair = not @wards.any(ward => ward.editors.has_any(ward.approvers))
  if not is_fair { self = before }
  is_fair
}

// Those who are editors for having written one of a drug's two cells.
fn Model.authors(self, index: Int, drug: Int, before: Model) -> List<Int> {
  ward = @wards[index]
  var authors = List<Int>()
  value = @cell(index, drug).value
  if ward.live is some(live) and live[drug] == value { return authors }
  (own, common) = (ward.own[drug], @common[drug])
  is_shown = ward.live is not none or value > 0
  if is_shown and own.written_at > ward.live_changed_at { authors.push(own.author) }
  if own.value > 0 or common.written_at == 0 { return authors }

  if ward.live is not none and common.written_at > ward.live_changed_at {
    authors.push(common.author)
  }

  is_uncovered = not before.wards[index].exists or before.wards[index].own[drug].value > 0
  is_edited = common.written_at == @time
  for (author, time) in @unreleased(none, drug) {
    if is_uncovered or (is_edited and time > ward.live_changed_at) { authors.push(author) }
  }

  authors
}

fn Model.is_pending(self, ward: Int) -> Bool {
  @wards[ward].exists and @wards[ward].live != @values(ward)
}

fn Model.version(self, ward: Int) -> Version { (ward, @wards[ward].changed_at) }

fn Model.approve(edit self, who: Int, ward: Int, quoted: Version) -> Bool {
  if not @is_pending(ward) or quoted != @version(ward) { return false }
  if @wards[ward].editors.has(who) or @wards[ward].approvers.has(who) { return false }
  @wards[ward].approvers.add(who)
  true
}

// The wards that a review covers, or none if it's refused.
fn Model.covered(self, named: Set<Ward>) -> List<Int>? {
  if not named.all(ward => @is_pending(ward)) { return none }
  [0, 1, 2].filter(ward => {
    if named.is_empty() {
      @is_pending(ward) and @wards[ward].approvers.size < 2
    } else {
      named.has(ward)
    }
  })
}

fn Model.versions(self, wards: [Int]) -> List<Version> { wards.map(ward => @version(ward)) }

fn Model.approve_all(edit self, who: Int, wards: [Int], quoted: [Version]) -> Bool {
  if not wards.all(ward => @is_pending(ward)) or quoted != @versions(wards) { return false }
  var is_accepted = false
  for ward in wards {
    if @approve(who, ward, @version(ward)) { is_accepted = true }
  }

  is_accepted
}

fn Model.release(edit self) {
  for index, ward in copy @wards {
    if ward.approvers.size < 2 { continue }
    @wards[index] = ModelWard {
      exists: true,
      own: ward.own,
      live: @values(index),
      live_changed_at: ward.changed_at,
    }
  }
}

// What can be seen of a ward. Its tables are in CSV.
pub data View {
  drafted: Text? = none,
  live: Text? = none,
  changed_drugs: List<Text> = [],
  editors: Set<Text> = Set(),
  approvers: Set<Text> = Set(),
  kept_out: List<Text> = [],  // its lines in `status`
}

pub fn kept_out_lines(ward: Str, output: Str) -> List<Text> {
  output.lines().filter(line => line.starts_with("{ward}: own ")).map(line => Text(line))
}

fn Model.view(self, index: Int) -> View {
  ward = @wards[index]
  if not ward.exists { return View {} }
  (was, now) = (ward.live else [0, 0], @values(index))
  View {
    drafted: csv_of(now),
    live: ward.live.map(values => csv_of(values)),
    changed_drugs: [0, 1].filter(drug => was[drug] != now[drug]).map(drug => "drug-{drug}"),
    editors: Set.of(ward.editors.map(who => person(who).name)),
    approvers: Set.of(ward.approvers.map(who => person(who).name)),
    kept_out: [0, 1].filter_map(drug => @kept_out_line(index, drug)),
  }
}

// No entry is a 0, so any override is wider than a shared entry that was unset.
fn Model.kept_out_line(self, index: Int, drug: Int) -> Text? {
  ward = @wards[index]
  (own, common) = (ward.own[drug], @common[drug])
  if common.written_at <= ward.live_changed_at or own.value <= common.value { return none }
  "ward-{index}: own drug-{drug} (set by {person(own.author).name}) overrides a shared change"
}

// The text of a review of many wards, without their lines from `status` or the last line.
fn Model.review_all(self, named: Set<Ward>) -> Text? {
  wards = try @covered(named)
  var kept_out = ""
  for ward in [0, 1, 2].filter(ward => named.is_empty() or named.has(ward)) {
    for line in @view(ward).kept_out { kept_out.add("{line}\n") }
  }

  if wards.is_empty() { return "Nothing to review.\n{kept_out}" }
  new = wards.filter(ward => @wards[ward].live is none)
  var text = if new.is_empty() { "\n" } else { "First table: {ward_names(new).join(", ")}\n\n" }
  for drug in 0..2 {
    for ward in wards {
      block = @block(ward, drug, "") else continue
      sharing = wards.filter(other => @block(other, drug, "") == block)
      if sharing[0] == ward {
        text.add(@block(ward, drug, ward_names(sharing).join(", ")) else panic("it differs"))
      }
    }
  }

  "{text}\n{kept_out}"
}

fn Model.block(self, ward: Int, drug: Int, names: Str) -> Text? {
  (was, now) = ((@wards[ward].live else [0, 0])[drug], @values(ward)[drug])
  if was == now { return none }
  source = if @wards[ward].own[drug].value > 0 { "own" } else { "shared" }
  place = "drug-{drug} in {names}"
  fields = "  unit      mg/h\n  hard_min  0\n  warn_min  0\n  warn_max  0\n  hard_max"
  if now == 0 { return "removed {place}\n{fields}  {was}\n" }
  if was == 0 { return "added {place} ({source})\n{fields}  {now}\n" }
  "changed {place} ({source}{if now > was { ", wider" } else { "" }})\n{fields}  {was} -> {now}\n"
}

fn ward_names(wards: [Int]) -> List<Name> { wards.map(ward => "ward-{ward}") }

fn csv_of(values: [Int]) -> Text {
  var text = "drug,unit,hard_min,warn_min,warn_max,hard_max\n"
  for drug, value in values {
    if value > 0 { text.add("drug-{drug},mg/h,0,0,0,{value}\n") }
  }

  text
}

fn person(who: Int) -> Account { Account { uid: 1000 + who, name: "person-{who}" } }

// What the model is compared with. A command returns whether it was accepted.
pub trait Pharmacy {
  apply(edit self, editor: Account, action: Edit) -> Bool
  approve(edit self, approver: Account, ward: Str, code: Str) -> Bool
  review_all(self, named: [Name]) -> Text?
  approve_all(edit self, approver: Account, wards: [Name], code: Str) -> Bool
  release(edit self)
  view(self, ward: Str) -> View
  code(self, ward: Str) -> Text?
}

pub fn compare<P: Pharmacy>(take pharmacy: P, steps: [Step]) {
  var model = Model {}, codes = Map<Version, Text>(), reviewed = Set<List<Version>>()
  var all_steps: List<Step> = [:add_ward(0, 0), :add_ward(0, 1)]
  all_steps.extend(steps)
  for step in all_steps {
    model.time += 1
    take_step(edit pharmacy, edit model, codes, reviewed, step)
    for ward in 0..model.wards.size {
      expect pharmacy.view("ward-{ward}") == model.view(ward)
      code = pharmacy.code("ward-{ward}")
      expect (code is not none) == model.is_pending(ward)
      if code is some(current) {
        expect codes.get_or_insert(model.version(ward), current) == current
      }
    }

    wards = compare_reviews(pharmacy, model, codes, Set())
    reviewed.add(model.versions(wards))
  }
}

// Returns the wards that the review covers.
fn compare_reviews<P: Pharmacy>(
  pharmacy: P,
  model: Model,
  codes: Map<Version, Text>,
  named: Set<Ward>,
) -> List<Int> {
  shown = pharmacy.review_all(ward_names(named.map(ward => Int(ward))))
  expect (shown is none) == (model.covered(named) is none)
  (some(output), some(wards), some(body)) =
    (shown, model.covered(named), model.review_all(named)) else return []
  names = ward_names(wards)
  var status = ""
  for index, name in names {
    line = output.lines()[index]
    expect line.starts_with("{name}: ")
    status.add("{line}\n")
  }

  approval = "To approve: approve-all {code_of(model.versions(wards), codes)} {names.join(" ")}\n"
  expect output == if wards.is_empty() { body } else { "{status}{body}{approval}" }
  wards
}

fn code_of(versions: [Version], codes: Map<Version, Text>) -> Text {
  sheets.digest_of(versions.map(version => "{codes[version]}\n").join(""))
}

fn take_step<P: Pharmacy>(
  edit pharmacy: P,
  edit model: Model,
  codes: Map<Version, Text>,
  reviewed: Set<List<Version>>,
  step: Step,
) {
  match step {
    :write(who, place, drug, value) => expect pharmacy.apply(
      person(who),
      edit_of(place, [(drug, value)]),
    ) == model.write(who, place, [(drug, value)])
    :write_both(who, place, first, second) => {
      values: List<(Int, Int)> = [(1, second), (0, first)]
      expect pharmacy.apply(person(who), edit_of(place, values)) == model.write(who, place, values)
    }
    :add_ward(who, ward) =>
      expect pharmacy.apply(person(who), :add_ward("ward-{ward}")) == model.add_ward(who, ward)
    :copy_ward(who, from, new) => {
      action = Edit.copy_ward("ward-{from}", "ward-{new}")
      expect pharmacy.apply(person(who), action) == model.copy_ward(who, from, new)
    }
    :remove_ward(who, ward) =>
      expect pharmacy.apply(person(who), :remove_ward("ward-{ward}")) == model.remove_ward(ward)
    :approve(who, ward) | :quote(who, ward, _) => {
      version = if step is :quote(_, _, choice) {
        codes.keys()[Int(choice) % codes.size]
      } else {
        model.version(ward)
      }

      expect pharmacy.approve(person(who), "ward-{ward}", codes.get(version) else "none")
        == model.approve(who, ward, version)
    }
    :approve_by_two(who, ward) => for next in 0..2 {
      take_step(edit pharmacy, edit model, codes, reviewed, :approve((who + next) % 5, ward))
    }
    :approve_all(who, named) => {
      wards = compare_reviews(pharmacy, model, codes, named)
      if wards.is_empty() { return }
      versions = model.versions(wards)
      expect pharmacy.approve_all(
        person(who),
        ward_names(wards.reversed()),
        code_of(versions, codes),
      ) == model.approve_all(who, wards, versions)
    }
    // With no wards of its own, it names those of the earlier review.
    :quote_all(who, named, choice) => {
      quoted = reviewed.keys()[Int(choice) % reviewed.size]
      wards = if named.is_empty() {
        quoted.map(version => version.0)
      } else {
        named.map(ward => Int(ward))
      }

      if wards.is_empty() { return }
      expect pharmacy.approve_all(person(who), ward_names(wards), code_of(quoted, codes))
        == model.approve_all(who, wards.sorted(), quoted)
    }
    :release => {
      pharmacy.release()
      model.release()
    }
  }
}

fn edit_of(place: Int?, values: [(Int, Int)]) -> Edit {
  scope: Scope = if place is some(ward) { :ward("ward-{ward}") } else { :common }
  if values is [(drug, 0)] { return :unset(scope, "drug-{drug}") }
  var rows: Table = Map()
  for (drug, value) in values { rows["drug-{drug}"] = up_to(value) }
  :put(scope, rows)
}

// The rules with no files, which is quick enough for long runs.
type InMemory { draft: Draft, live: Release }

InMemory is Pharmacy {
  fn apply(edit self, editor: Account, action: Edit) -> Bool {
    @draft.apply(action, editor, @live) catch _ { return false }
    @reload()
    true
  }

  fn approve(edit self, approver: Account, ward: Str, code: Str) -> Bool {
    @draft.approve(ward, approver, code, noon) catch _ { return false }
    @reload()
    true
  }

  fn review_all(self, named: [Name]) -> Text? {
    shown = batches.review(@draft, named, @live) catch _ { return none }
    reports.review_all(@draft, shown)
  }

  fn approve_all(edit self, approver: Account, wards: [Name], code: Str) -> Bool {
    _ = batches.approve(edit @draft, wards, approver, code, noon) catch _ { return false }
    @reload()
    true
  }

  fn release(edit self) {
    if @draft.next_release(@live) is some(next) { @live = next }
    @reload()
  }

  fn view(self, ward: Str) -> View {
    rows = @draft.layers.table_of(ward) else return View {}
    sheet = @live.wards.get(ward)?.sheet
    change = @draft.pending.get(ward)
    View {
      drafted: sheets.to_csv(rows),
      live: sheet?.text,
      changed_drugs: tables.differences(sheet?.rows else Map(), rows)
        .map(found => Text(found.drug)),
      editors: Set.of((change?.proposal.editors else []).map(editor => editor.name)),
      approvers: Set.of((change?.approvals else []).map(approval => approval.person.name)),
      kept_out: kept_out_lines(ward, reports.status(@draft, @live)),
    }
  }

  fn code(self, ward: Str) -> Text? { @draft.pending.get(ward)?.proposal.code() }
}

fn InMemory.reload(edit self) {
  expect @draft.reconcile(@live) succeeds
  expect @draft.check_editors(@live) succeeds
}

// Random steps seldom get as far as a release, so some runs start after one.
pub const first_release: List<Step> = [
  :write_both(0, none, 1, 1),
  :write(1, 1, 0, 2),
  :approve_by_two(2, 0),
  :approve_by_two(2, 1),
  :release,
]

test "edits, approvals and releases match the model" (steps: List<Step>) {
  compare(InMemory { draft: Draft(), live: Release.none_yet() }, steps)
}

test "they match it over many releases" (rounds: List<List<Step>>) {
  var steps = copy first_release
  for index, round in rounds {
    steps.extend(round)
    for who in 0..=4 { steps.push(:approve(who, index % 3)) }
    steps.push(:release)
  }

  compare(InMemory { draft: Draft(), live: Release.none_yet() }, steps)
}
