// Looks for the harm that the two-person rule is there to prevent: someone approving a change of
// their own making. It knows nothing of editors or authors. A change is of Dee's making if nicu's
// table would be different had she not made her edits, other than those that have been released.
import ./accounts { Account }
import ./drafts { Draft }
import ./layers { Edit, Scope }
import ./limits
import ./releases { Release }
import ./samples { ann, bob, cy, dee, noon, table_of }

const er = Scope.ward("er")
const icu = Scope.ward("icu")
const nicu = Scope.ward("nicu")

// The hard_max of zorvex in the shared entry and in each ward's own, or 0 for no entry.
type Entries = Map<Scope, Int>

fn in_effect(entries: Entries, ward: Scope) -> Int {
  if entries[ward] > 0 { entries[ward] } else { entries[:common] }
}

// A ward's live limit, and whether it came from the shared entry when its reviewers were shown it.
data Reviewed { value: Int, is_shared: Bool }

data History {
  draft: Draft,
  live: Release,
  now: Entries,
  without_dee: Entries,
  reviewed: Map<Scope, Reviewed> = Map(),
}

type Move =
  | write(Account, Scope, Int)
  | touch(Scope)  // Ann changes an entry's warn_max, and leaves its hard_max as she found it.
  | add_ward(Text)
  | copy_ward(Account, from: Text, new: Text)
  | remove_ward(Text)
  | release(Text)  // Ann changes another of the ward's drugs, and Bob and Cy approve its table.

// Returns whether the move was accepted.
fn History.play(edit self, move: Move) -> Bool {
  match move {
    :write(editor, scope, value) => {
      action: Edit = if value == 0 {
        :unset(scope, "zorvex")
      } else {
        :put(scope, table_of("zorvex", value))
      }

      @draft.apply(action, editor, @live) catch _ { return false }
      @now[scope] = value
      if editor != dee { @without_dee[scope] = value }
    }
    :touch(scope) => {
      if @now[scope] == 0 { return false }
      layer = if scope is :ward(ward) { @draft.layers.wards[ward] } else { @draft.layers.common }
      warn_max = if layer["zorvex"].limits?.warn_max == 0 { "1" } else { "0" }
      row = limits.parse_row(["zorvex", "mg/h", "0", "0", warn_max, "{@now[scope]}"])
      @draft.apply(:put(scope, Map.of_pairs([(row.drug, row.limits)])), ann, @live)
    }
    :add_ward(ward) => @draft.apply(:add_ward(ward), ann, @live) catch _ { return false }
    :copy_ward(editor, from, new) => {
      @draft.apply(:copy_ward(from, new), editor, @live) catch _ { return false }
      @now[:ward(new)] = @now[:ward(from)]
      if editor != dee { @without_dee[:ward(new)] = @without_dee[:ward(from)] }
    }
    :remove_ward(ward) => {
      @draft.apply(:remove_ward(ward), ann, @live) catch _ { return false }
      @now[:ward(ward)] = 0
      @without_dee[:ward(ward)] = 0
    }
    :release(ward) => {
      unrelated = table_of("ambrel", @live.number)
      @draft.apply(:put(:ward(ward), unrelated), ann, @live) catch _ { return false }
      for person in [bob, cy] { @approve(ward, person) }
      @live = @draft.next_release(@live) else panic("the ward is approved")
      @draft.reconcile(@live)
      @note_release(:ward(ward))
    }
  }

  true
}

fn History.approve(edit self, ward: Str, person: Account) {
  @draft.approve(ward, person, @draft.pending[ward].proposal.code(), noon)
}

// Dee's edit stops being hers alone once two others have been shown it, and it has been released.
fn History.note_release(edit self, ward: Scope) {
  (value, inherits) = (in_effect(@now, ward), @now[ward] == 0)
  if @reviewed.get(ward)?.value != value {
    @reviewed[ward] = Reviewed { value, is_shared: inherits }
  }

  @without_dee[ward] = @now[ward]
  if inherits and @reviewed[ward].is_shared { @without_dee[:common] = @now[:common] }
}

// Ann has released icu, and nicu too if it has an `own`.
fn released(common: Int, icu_own: Int, own: Int?) -> History {
  empty: Entries = Map.of_pairs([(Scope.common, 0), (er, 0), (icu, 0), (nicu, 0)])
  var history = History { draft: Draft(), live: Release.none_yet(), now: empty, without_dee: empty }
  var moves: List<Move> = [:write(ann, :common, common)]
  moves += [:add_ward("icu"), :write(ann, icu, icu_own), :release("icu")]
  if own is some(value) {
    moves += [:add_ward("nicu"), :write(ann, nicu, value), :release("nicu")]
  }

  for move in moves { _ = history.play(move) }
  history
}

fn writes(editor: Account, scopes: [Scope]) -> List<Move> {
  scopes.flat_map(scope => List.filled_by(3, value => Move.write(editor, scope, value)))
}

// Tries every run of up to `depth` moves, in which Dee approves nicu's change whenever she can.
// Returns how often she then had an approval.
fn explore(history: History, moves: [Move], depth: Int) -> Int {
  if depth == 0 { return 0 }
  var approvals = 0
  for move in moves {
    var next = copy history
    if not next.play(move) { continue }
    proposed = in_effect(next.now, nicu)
    if next.draft.layers.wards.has("nicu") and proposed != next.reviewed.get(nicu)?.value {
      next.approve("nicu", dee) catch _ {}  // She may have approved it earlier.
      if not next.draft.pending["nicu"].approvals.is_empty() {
        expect in_effect(next.without_dee, nicu) == proposed
        approvals += 1
      }
    }

    approvals += explore(next, moves, depth - 1)
  }

  approvals
}

test "no four edits let someone approve a change of their own making" {
  set_time_limit(120s)

  // icu has 2 live, so that values which were reviewed for another ward are tried too.
  history = released(common: each(0..=2), icu_own: 2, own: each(0..=2))
  moves = writes(ann, [:common, nicu]) + writes(dee, [:common, nicu])
  expect explore(history, moves, 4) > 0
}

test "nor do new wards, another ward's overrides or releases in between" {
  set_time_limit(120s)
  history = released(common: each(0..=1), icu_own: each(0..=2), own: each(none, 0, 1, 2))
  var moves = writes(dee, [:common]) + writes(ann, [:common, icu, nicu])
  moves += [:add_ward("nicu"), :remove_ward("nicu"), :release("icu"), :release("nicu")]
  expect explore(history, moves, 4) > 0
}

test "nor does a colleague's copy of a ward, or a copy of that copy" {
  set_time_limit(120s)
  history = released(common: each(0..=1), icu_own: each(0..=2), own: none)
  var moves = writes(dee, [:common, icu, er]) + writes(ann, [:common, nicu])
  moves += [:add_ward("er"), :copy_ward(ann, "icu", "er"), :copy_ward(dee, "icu", "er")]
  moves += [:copy_ward(ann, "icu", "nicu"), :copy_ward(ann, "er", "nicu")]
  moves += [:remove_ward("er"), :release("icu"), :release("er")]
  expect explore(history, moves, 4) > 0
}

test "nor does a colleague's change to another part of the entry" {
  set_time_limit(120s)
  history = released(common: each(0..=1), icu_own: each(0..=1), own: each(none, 0, 1))
  var moves = writes(dee, [:common, icu]) + [:touch(:common), :touch(icu), :touch(nicu)]
  moves += [:write(ann, nicu, 0), :add_ward("nicu"), :copy_ward(ann, "icu", "nicu")]
  moves += [:write(ann, :common, 2), :release("icu"), :release("nicu")]
  expect explore(history, moves, 4) > 0
}

// Any of three user IDs may go with any of three names.
data Login { uid: Int where 1 <= it <= 3, name: Int where 1 <= it <= 3 }

type Act = change_table | toggle_override | approve

test "nobody counts twice in a change, under any accounts" (acts: List<(Login, Act)>) {
  var history = released(common: 1, icu_own: 0, own: 0)
  expect history.play(:write(ann, :common, 2))
  var editors = List<Account>(), approvers = List<Account>()
  for (login, act) in acts {
    person = Account { uid: login.uid, name: "person-{login.name}" }
    has_edited = editors.any(other => other.uid == person.uid or other.name == person.name)
    has_approved = approvers.any(other => other.uid == person.uid or other.name == person.name)
    match act {
      :change_table => {
        ambrel = table_of("ambrel", 10 + editors.size)
        history.draft.apply(:put(nicu, ambrel), person, history.live)
        editors.push(person)
        approvers.clear()
      }
      // The override has the shared values, so the table stays as it is.
      :toggle_override => {
        expect history.play(:write(person, nicu, 2 - history.now[nicu])) == not has_approved
        if not has_approved { editors.push(person) }
      }
      :approve => if has_edited or has_approved {
        expect history.approve("nicu", person) fails
      } else {
        history.approve("nicu", person)
        approvers.push(person)
      }
    }
  }
}
