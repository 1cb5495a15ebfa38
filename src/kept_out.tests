// Looks for the harm of an override: a ward's pumps allowing more than a shared change does, while
// nobody is told, or only its author and one other. It knows nothing of edit numbers, and reads
// only what's printed.
import ./layers { Scope }
import ./reports
import ./samples { ann, bob, cy, dee, noon, table_of }

const line = "nicu: own zorvex (set by dee) overrides a shared change\n"

data History {
  draft: Draft,
  live: Release,
  is_news: Bool = false,   // The shared entry has changed, and nicu's reviewers haven't let it go.
  was_told: Bool = false,  // The approvers of nicu's change knew how that entry now stands.
}

// A value is a hard_max, or 0 for no entry.
type Move = write(Scope, drug: Text, value: Int) | approve | release

fn History.shared_max(self) -> limits.Dose? { @draft.layers.common.get("zorvex")?.limits?.hard_max }

fn History.allows_more(self) -> Bool {
  rows = @draft.layers.table_of("nicu") else panic("nicu was added")
  allowed = rows.get("zorvex")?.hard_max else return false
  common = @shared_max() else return true
  allowed > common
}

// Returns whether the move did anything.
fn History.play(edit self, move: Move) -> Bool {
  match move {
    :write(scope, drug, value) => {
      before = copy self
      action: Edit = if value == 0 {
        :unset(scope, drug)
      } else {
        :put(scope, table_of(drug, value))
      }

      editor = if scope is :ward(_) and drug == "zorvex" { dee } else { ann }
      @draft.apply(action, editor, @live) catch _ { return false }
      if @shared_max() != before.shared_max() {
        @is_news = true
        @was_told = false
      }

      return @draft.layers != before.draft.layers
    }
    :approve => {
      change = copy @draft.pending.get("nicu") else return false
      if change.has_enough_approvals() { return false }
      review = reports.review(change, Map(), Map(), by_ward(@draft.layers, "nicu", @live))
      @was_told = review.contains(line) or not @allows_more()
      code = change.proposal.code()
      @draft.approve("nicu", bob, code, noon)
      @draft.approve("nicu", dee, code, noon) catch _ { @draft.approve("nicu", cy, code, noon) }
    }
    :release => {
      was_listed = reports.status(@draft, @live).ends_with(line)
      @live = @draft.next_release(@live) else return false
      @draft.reconcile(@live)
      if was_listed and not reports.status(@draft, @live).ends_with(line) {
        expect reports.evidence(@live).ends_with("approved by bob, cy)\n")
      }

      if @was_told { @is_news = false }
    }
  }

  true
}

// Tries every run of up to `depth` moves, and returns how often the line was due.
fn explore(history: History, moves: [Move], depth: Int) -> Int {
  if depth == 0 { return 0 }
  var lines_due = 0
  for move in moves {
    var next = copy history
    if not next.play(move) { continue }
    if next.is_news and next.allows_more() {
      expect reports.status(next.draft, next.live).ends_with(line)
      lines_due += 1
    }

    lines_due += explore(next, moves, depth - 1)
  }

  lines_due
}

test "no six steps let a ward allow more than a shared change does, unseen or on its author's word" {
  set_time_limit(120s)
  var history = History { draft: Draft(), live: Release.none_yet() }
  history.draft.apply(:add_ward("nicu"), ann, history.live)
  nicu = Scope.ward("nicu")
  _ = history.play(:write(:common, "zorvex", each(0..=2)))
  if each(false, true) { expect history.play(:approve) and history.play(:release) }

  var moves: List<Move> = [:approve, :release, :write(nicu, "ambrel", 1), :write(nicu, "ambrel", 0)]
  for scope in [Scope.common, nicu] {
    for value in 0..=2 { moves.push(:write(scope, "zorvex", value)) }
  }

  expect explore(history, moves, 6) > 0
}
