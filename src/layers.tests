import ./samples { ann, bob, table_of }

fn two_wards() -> Layers {
  var layers = Layers {}
  layers.apply(:put(:common, table_of("zorvex", 5)), ann, 1, Release.none_yet())
  layers.apply(:add_ward("icu"), ann, 2, Release.none_yet())
  layers.apply(:add_ward("nicu"), ann, 3, Release.none_yet())
  layers
}

test "an override applies to its own ward until it's unset" {
  var layers = two_wards()
  layers.apply(:put(:ward("nicu"), table_of("zorvex", 1)), bob, 4, Release.none_yet())
  expect layers.table_of("icu") == table_of("zorvex", 5)
  expect layers.table_of("nicu") == table_of("zorvex", 1)
  expect layers.inherits("icu", "zorvex") and not layers.inherits("nicu", "zorvex")
  expect layers.common["zorvex"].author == ann and layers.wards["nicu"]["zorvex"].author == bob

  layers.apply(:unset(:ward("nicu"), "zorvex"), bob, 5, Release.none_yet())
  expect layers.table_of("nicu") == table_of("zorvex", 5)
}

test "writing the same values again keeps their author" {
  var layers = two_wards()
  layers.apply(:put(:common, table_of("zorvex", 5)), bob, 4, Release.none_yet())
  expect layers == two_wards()
}

test "an edit that names the wrong thing changes nothing" {
  var layers = two_wards()
  expect layers.apply(:add_ward("icu"), ann, 4, Release.none_yet()) fails BadEdit.ward_exists("icu")
  expect layers.apply(:remove_ward("er"), ann, 4, Release.none_yet()) fails BadEdit.no_such_ward(
    "er"
  )
  expect layers.apply(
    :put(:ward("er"), Map()),
    ann,
    4,
    Release.none_yet(),
  ) fails BadEdit.no_such_ward("er")
  expect layers.apply(
    :unset(:ward("icu"), "zorvex"),
    ann,
    4,
    Release.none_yet(),
  ) fails BadEdit.no_such_entry("zorvex")
  expect layers == two_wards()
}

test "an unset entry says who removed it, and can't be unset again" {
  var layers = two_wards()
  layers.apply(:unset(:common, "zorvex"), bob, 4, Release.none_yet())
  expect layers.apply(
    :unset(:common, "zorvex"),
    ann,
    5,
    Release.none_yet(),
  ) fails BadEdit.no_such_entry("zorvex")
  expect layers.common["zorvex"] == Entry {
    limits: none,
    author: bob,
    edit_number: 4,
    replaced: [Revision { author: ann, edit_number: 1 }],
  }

  expect layers.table_of("icu") is some(rows) and rows.is_empty()
}

test "an entry keeps just the latest of each person's unreleased edits" {
  var layers = two_wards()
  for index, author in [bob, ann, bob, ann] {
    layers.apply(
      :put(:common, table_of("zorvex", 6 + index)),
      author,
      4 + index,
      Release.none_yet(),
    )
  }

  expect layers.unreleased(:common, "zorvex", Release.none_yet())
    == [Revision { author: bob, edit_number: 6 }, Revision { author: ann, edit_number: 7 }]
}
