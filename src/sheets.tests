const top = "drug,unit,hard_min,warn_min,warn_max,hard_max\n"

test "a table has one file, however it was written" {
  typed = "\u{feff}{top}zorvex,mg/h,0,1.50,2,3\r\n\r\n\"ambrel\",mL/h,1,1,1,1"
  sheet = Sheet(from_csv(typed))
  expect sheet.text == "{top}ambrel,mL/h,1,1,1,1\nzorvex,mg/h,0,1.5,2,3\n"
  expect sheet.digest == digest_of(sheet.text)
}

expect digest_of("abc") == "ba7816bf8f01cfea414140de5dae2223b00361a396177a9cb410ff61f20015ad"

// So two different tables never have the same file.
test "any table reads back from its file" (all: List<Limits>) {
  var rows: Table = Map()
  for index, each_limits in all { rows["drug-{index}"] = each_limits }
  expect from_csv(to_csv(rows)) == rows
}

test "a bad file is refused with its line" {
  expect from_csv("") fails BadCsv { line: 1, .. }
  expect from_csv("drug,unit,warn_min,hard_min,warn_max,hard_max\n") fails BadCsv { line: 1, .. }
  expect from_csv("{top}a,mg,0,1,2,3\nb,mg,0,1,4,3\n") fails BadCsv { line: 3, .. }
  expect from_csv("{top}\"a,mg,0,1,2,3\n") fails BadCsv { line: 2, .. }
  expect from_csv("{top}a,mg,0,1,2,3\na,mg,0,1,2,3\n") fails BadCsv {
    line: 3,
    message: "a is listed twice",
  }
}

test "a damaged file is read or refused, and never panics" (position: u16, byte: u8) {
  var damaged = copy "{top}ambrel,mL/h,1,1,1,1\nzorvex,mg/h,0,1.5,2,3\n".bytes
  damaged[Int(position) % damaged.size] = byte
  _ = from_csv(damaged.utf8_lossy()) catch _ { return }
}
