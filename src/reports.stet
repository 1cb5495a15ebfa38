// The text that the commands print.
import ./changes { Person }
import ./drafts { Draft }

fn names(people: [Person]) -> Text { people.map(person => person.name).join(", ") }

// Says what an edit did to each ward's table.
pub fn effects(was: Draft, now: Draft) -> Text {
  var text = "", unaffected = List<Text>()
  for ward in now.layers.wards.keys().sorted() {
    before = was.pending.get(ward)
    after = now.pending.get(ward)
    if before == after {
      unaffected.push(ward)
      continue
    }

    text.add(if after is none { "{ward}: back to its live table" } else { "{ward}: changed" })
    if before is some(change) and not change.approvals.is_empty() {
      text.add(
        ", which voids approval by {names(change.approvals.map(approval => approval.person))}"
      )
    }

    text.add("\n")
  }

  if not unaffected.is_empty() { text.add("Not affected: {unaffected.join(", ")}\n") }
  "Saved.\n{text}"
}
