// Looks for the harm that the two-person rule is there to prevent: someone approving a change of
// their own making. It knows nothing of editors or authors. A change is of Dee's making if the
// ward's table would be different had she not made her edits.
import ./changes { Person }
import ./drafts { Draft }
import ./layers { Edit, Scope }
import ./releases { Release }
import ./samples { ann, bob, cy, dee, noon, table_of }

// The hard_max of zorvex in the shared entry and in nicu's own, or 0 for no entry.
data Entries { common: Int, own: Int }

fn Entries.in_effect(self) -> Int {
  if @own > 0 { @own } else { @common }
}

fn Entries.after(self, scope: Scope, value: Int) -> Entries {
  if scope is :common { Entries { ..self, common: value } } else { Entries { ..self, own: value } }
}

data History { draft: Draft, released: Entries, now: Entries, without_dee: Entries }

fn write(scope: Scope, value: Int) -> Edit {
  if value == 0 { :unset(scope, "zorvex") } else { :put(scope, table_of("zorvex", value)) }
}

fn approve(edit draft: Draft, ward: Str, person: Person) {
  draft.approve(ward, person, draft.pending[ward].proposal.code(), noon)
}

// Tries every run of up to `depth` edits by Ann and Dee, in which Dee approves whenever she can.
// Returns how often she then had an approval.
fn explore(history: History, live: Release, depth: Int) -> Int {
  if depth == 0 { return 0 }
  var approvals = 0
  for editor in [ann, dee] {
    for scope in [Scope.common, :ward("nicu")] {
      for value in 0..=2 {
        var next = copy history
        next.draft.apply(write(scope, value), editor, live) catch _ { continue }
        next.now = history.now.after(scope, value)
        if editor != dee { next.without_dee = history.without_dee.after(scope, value) }
        if next.now.in_effect() != next.released.in_effect() {
          approve(edit next.draft, "nicu", dee) catch _ {}  // She may have approved it earlier.
          if not next.draft.pending["nicu"].approvals.is_empty() {
            expect next.without_dee.in_effect() == next.now.in_effect()
            approvals += 1
          }
        }

        approvals += explore(next, live, depth - 1)
      }
    }
  }

  approvals
}

test "no four edits let someone approve a change of their own making" {
  set_time_limit(120s)
  released = Entries { common: each(0..=2), own: each(0..=2) }
  var draft = Draft(), actions: List<Edit> = [:add_ward("icu"), :add_ward("nicu")]

  // icu has 2 live, so that values which were reviewed for another ward are tried too.
  actions.push(write(:ward("icu"), 2))
  if released.common > 0 { actions.push(write(:common, released.common)) }
  if released.own > 0 { actions.push(write(:ward("nicu"), released.own)) }
  for action in actions { draft.apply(action, ann, Release.none_yet()) }
  for ward in ["icu", "nicu"] {
    for person in [bob, cy] { approve(edit draft, ward, person) }
  }

  live = draft.next_release(Release.none_yet()) else panic("both wards are approved")
  draft.reconcile(live)
  expect explore(History { draft, released, now: released, without_dee: released }, live, 4) > 0
}
