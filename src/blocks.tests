import ./drafts { Draft }
import ./layers { Edit }
import ./samples { ann, bob, cy, noon, table_of, up_to }

const wards: List<Name> = ["er", "icu", "nicu"]

// Shared zorvex is live in er and icu with a hard_max of 5, and nicu's own is live with one of 1.
// Returns the blocks after these edits.
fn blocks_after(edits: [Edit]) -> Blocks {
  var draft = Draft()
  for ward in wards { draft.apply(:add_ward(ward), ann, Release.none_yet()) }
  draft.apply(:put(:common, table_of("zorvex", 5)), ann, Release.none_yet())
  draft.apply(:put(:ward("nicu"), table_of("zorvex", 1)), ann, Release.none_yet())
  for ward in wards {
    code = draft.pending[ward].proposal.code()
    for person in [bob, cy] { draft.approve(ward, person, code, noon) }
  }

  live = draft.next_release(Release.none_yet()) else panic("every ward is approved")
  draft.reconcile(live)
  for action in edits { draft.apply(action, ann, live) }
  gather(draft.layers, wards, live)
}

fn zorvex(was: Int, now: Int?, source: Source?) -> Block {
  Block {
    difference: Difference { drug: "zorvex", was: up_to(was), now: now.map(max => up_to(max)) },
    source,
  }
}

test "wards with the same difference share a block, and one with none has no block" {
  found = blocks_after([:put(:common, table_of("zorvex", 6))])
  expect found.size == 1 and found[zorvex(5, 6, :common)] == ["er", "icu"]
}

test "other live values, or the same ones from a ward's own entry, make another block" {
  found = blocks_after([
    :put(:common, table_of("zorvex", 6)),
    :put(:ward("icu"), table_of("zorvex", 6)),
    :unset(:ward("nicu"), "zorvex"),
  ])
  expect found.size == 3
  expect found[zorvex(5, 6, :common)] == ["er"]
  expect found[zorvex(5, 6, :own)] == ["icu"]
  expect found[zorvex(1, 6, :common)] == ["nicu"]
}

test "other proposed values make another block" {
  found = blocks_after([
    :put(:ward("er"), table_of("zorvex", 6)),
    :put(:ward("icu"), table_of("zorvex", 7)),
  ])
  expect found.size == 2
  expect found[zorvex(5, 6, :own)] == ["er"] and found[zorvex(5, 7, :own)] == ["icu"]
}

test "a removal is one block, whichever entry was unset last" {
  found = blocks_after([
    :put(:ward("icu"), table_of("zorvex", 5)),
    :unset(:common, "zorvex"),
    :unset(:ward("icu"), "zorvex"),
  ])
  expect found.size == 1 and found[zorvex(5, none, none)] == ["er", "icu"]
}
