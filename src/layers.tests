import ./samples { ann, bob, table_of }

fn two_wards() -> Layers {
  var layers = Layers {}
  layers.apply(:put(:common, table_of("zorvex", 5)), ann)
  layers.apply(:add_ward("icu"), ann)
  layers.apply(:add_ward("nicu"), ann)
  layers
}

test "an override applies to its own ward until it's unset" {
  var layers = two_wards()
  layers.apply(:put(:ward("nicu"), table_of("zorvex", 1)), bob)
  expect layers.table_of("icu") == table_of("zorvex", 5)
  expect layers.table_of("nicu") == table_of("zorvex", 1)
  expect layers.author_of("icu", "zorvex") == ann and layers.author_of("nicu", "zorvex") == bob

  layers.apply(:unset(:ward("nicu"), "zorvex"), bob)
  expect layers.table_of("nicu") == table_of("zorvex", 5)
}

test "writing the same values again keeps their author" {
  var layers = two_wards()
  layers.apply(:put(:common, table_of("zorvex", 5)), bob)
  expect layers == two_wards()
}

test "an edit that names the wrong thing changes nothing" {
  var layers = two_wards()
  expect layers.apply(:add_ward("icu"), ann) fails BadEdit.ward_exists("icu")
  expect layers.apply(:remove_ward("er"), ann) fails BadEdit.no_such_ward("er")
  expect layers.apply(:put(:ward("er"), Map()), ann) fails BadEdit.no_such_ward("er")
  expect layers.apply(:unset(:ward("icu"), "zorvex"), ann) fails BadEdit.no_such_entry("zorvex")
  expect layers == two_wards()
}
