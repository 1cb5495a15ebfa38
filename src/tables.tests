import ./samples { ann, table_of, up_to }

fn layer_of(pairs: [(Str, Int)]) -> Layer {
  var layer: Layer = Map()
  for (drug, hard_max) in pairs { layer[drug] = Entry { limits: up_to(hard_max), author: ann } }
  layer
}

test "a ward inherits, overrides and adds entries" {
  rows =
    effective(layer_of([("ambrel", 1), ("zorvex", 2)]), layer_of([("zorvex", 3), ("quill", 4)]))
  expect rows.size == 3
  expect rows["ambrel"] == up_to(1) and rows["zorvex"] == up_to(3) and rows["quill"] == up_to(4)
}

test "differences are listed once each, by name" {
  was = effective(layer_of([("zorvex", 1), ("same", 2), ("quill", 3)]), Map())
  now = effective(layer_of([("same", 2), ("zorvex", 10), ("ambrel", 4)]), Map())
  expect differences(was, now) == [
    Difference { drug: "ambrel", was: none, now: up_to(4) },
    Difference { drug: "quill", was: up_to(3), now: none },
    Difference { drug: "zorvex", was: up_to(1), now: up_to(10) },
  ]
}

test "a change of unit alone is a difference" {
  var now = table_of("zorvex", 5)
  now["zorvex"] = limits.parse_row(["zorvex", "mcg/h", "0", "0", "0", "5"]).limits
  expect differences(table_of("zorvex", 5), now).size == 1
}
