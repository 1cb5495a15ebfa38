import ./samples { ann, table_of, up_to }

fn layer_of(pairs: [(Str, Int)]) -> Layer {
  var layer: Layer = Map()
  for (drug, hard_max) in pairs { layer[drug] = Entry { limits: up_to(hard_max), author: ann } }
  layer
}

test "a ward inherits, overrides and adds entries" {
  rows =
    effective(layer_of([("ambrel", 1), ("zorvex", 2)]), layer_of([("zorvex", 3), ("quill", 4)]))
  expect rows.size == 3
  expect rows["ambrel"] == up_to(1) and rows["zorvex"] == up_to(3) and rows["quill"] == up_to(4)
}

test "differences are listed once each, by name" {
  was = effective(layer_of([("zorvex", 1), ("same", 2), ("quill", 3)]), Map())
  now = effective(layer_of([("same", 2), ("zorvex", 10), ("ambrel", 4)]), Map())
  expect differences(was, now) == [
    Difference { drug: "ambrel", was: none, now: up_to(4) },
    Difference { drug: "quill", was: up_to(3), now: none },
    Difference { drug: "zorvex", was: up_to(1), now: up_to(10) },
  ]
}

test "a change of unit alone is a difference" {
  var now = table_of("zorvex", 5)
  now["zorvex"] = limits.parse_row(["zorvex", "mcg/h", "0", "0", "0", "5"]).limits
  expect differences(table_of("zorvex", 5), now).size == 1
}

test "a change is wider if it has another unit, or any limit moves outward" {
  was = limits.parse_row(["zorvex", "mg/h", "1", "3", "8", "10"]).limits
  for (fields, is_wider) in [
    ("mcg/h 1 3 8 10", true),
    ("mg/h 0.999999 3 8 10", true),
    ("mg/h 1 2 8 10", true),
    ("mg/h 1 3 9 10", true),
    ("mg/h 1 3 8 10.000001", true),
    ("mg/h 2 4 7 11", true),
    ("mg/h 2 4 7 9", false),
    ("mg/h 1 3 8 9", false),
  ] {
    now = limits.parse_row("zorvex {fields}".words().map(word => Text(word))).limits
    expect Difference { drug: "zorvex", was, now }.is_wider() == is_wider
  }

  expect not Difference { drug: "zorvex", was: none, now: was }.is_wider()
  expect not Difference { drug: "zorvex", was, now: none }.is_wider()
}
