fn parse(line: Str) -> Row { parse_row(line.split(',').map(cell => Text(cell))) }

test "a row reads back without trailing zeros" {
  row = parse("zorvex-2,mcg/kg/min,0,0.250,10.0,100")
  expect row.drug == "zorvex-2"
  expect row.limits.cells().join(",") == "mcg/kg/min,0,0.25,10,100"
}

test "limits are accepted just when they're in order" {
  (a, b, c, d) = (each(0..3), each(0..3), each(0..3), each(0..3))
  line = "zorvex,mg/h,{a},{b},{c},{d}"
  if [a, b, c, d].is_sorted() {
    expect parse(line).limits.cells().join(",") == "mg/h,{a},{b},{c},{d}"
  } else {
    expect parse(line) fails BadRow.order
  }
}

test "the smallest and largest limits are exact" {
  expect parse("zorvex,mg/h,0.000001,1,1,9223372036854.775807").limits.cells().join(",")
    == "mg/h,0.000001,1,1,9223372036854.775807"
  expect parse("zorvex,mg/h,0,1,2.000001,2") fails BadRow.order
}

test "a doubtful number is refused, and never rounded" {
  dose = each("", "-1", "+1", ".5", "5.", "1e3", "1.2.3", " 1", "0.0000001", "9223372036855", "NaN")
  expect parse("zorvex,mg/h,0,0,0,{dose}") fails BadRow.dose
}

test "a name has one spelling" {
  drug = each("", "Zorvex", "zorvex ", "z\u{43e}rvex", "-z", "2z", "../z", "z\n")
  expect parse("{drug},mg/h,0,1,2,3") fails BadRow.drug
}

expect parse("zorvex,,0,1,2,3") fails BadRow.unit
expect parse("zorvex,=mg,0,1,2,3") fails BadRow.unit
expect parse("zorvex,mg/h,0,1,2") fails BadRow.cell_count
expect parse("zorvex,mg/h,0,1,2,1,000") fails BadRow.cell_count

test "any limits read back as they were written" (limits: Limits) {
  expect parse("zorvex,{limits.cells().join(",")}").limits == limits
}

// Saved approvals are of files that were written this way.
test "a dose is written as the library writes it" (dose: Dose) {
  rounded = Amount.units(dose.units - dose.units % 10.pow(each(0..=7)))
  expect dose_text(rounded) == rounded.text().without_trailing_zeros()
}
