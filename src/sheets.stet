// A table of limits, and the CSV file that it's published as.
import codec
import csv
import sha256
import ./limits { BadRow, Limits, Name, dose_text }

pub type Table = Map<Name, Limits>

// A SHA-256 hash in hexadecimal, as sha256sum prints it.
pub type Digest = Text

pub fn digest_of(text: Str) -> Digest { codec.hex(sha256.sha256(text)) }

// A table with its file and that file's hash. Equal tables have the same file, and different
// tables have different ones, so the hash stands for the table's exact values.
pub type Sheet { pub readonly rows: Table, pub readonly text: Text, pub readonly digest: Digest }
  claim @text == to_csv(@rows)
  claim @digest == codec.hex(sha256.sha256(@text))

pub fn Sheet.new(take rows: Table) -> Sheet {
  claim identical(result.rows, old rows)

  text = to_csv(rows)
  digest = digest_of(text)
  Sheet { rows, text, digest }
}

fn header() -> Text {
  claim result == "drug,unit,hard_min,warn_min,warn_max,hard_max"

  "drug,{limits.field_names.join(",")}"
}

spec fn line_of(drug: Name, row: Limits) -> [u8] {
  low = "{dose_text(row.hard_min)},{dose_text(row.warn_min)}"
  high = "{dose_text(row.warn_max)},{dose_text(row.hard_max)}"
  "{drug},{row.unit},{low},{high}\n"
}

// Approvals are tied to these bytes, so a change to this format would void every saved one.
// No cell needs quotes, since names and units have no commas.
pub fn to_csv(rows: Table) -> Text {
  // The file has a line for each drug and no others, with each limit under its own heading.
  claim result
    == "drug,unit,hard_min,warn_min,warn_max,hard_max\n"
      + rows.keys().sorted().flat_map(drug => line_of(drug, rows[drug]))

  var text = "{header()}\n"
  drugs = rows.keys().sorted()
  for index, drug in drugs {
    invariant text
      == "drug,unit,hard_min,warn_min,warn_max,hard_max\n"
        + drugs[..index].flat_map(done => line_of(done, rows[done]))

    text.add(csv_line(drug, rows[drug]))
  }

  text
}

fn csv_line(drug: Name, row: Limits) -> Text {
  claim result == line_of(drug, row)

  "{drug},{row.cells().join(",")}\n"
}

// A table has one file, in whatever order its entries were made.
pub proof fn order_is_ignored(a: Table, b: Table) {
  require a == b
  claim to_csv(a) == to_csv(b)

  same_members_sorted(a.keys().sorted(), b.keys().sorted(), (x, y) => x < y)
  drugs = a.keys().sorted()
  prove every drug in drugs { identical(a[drug], b[drug]) }
  prove drugs.flat_map(drug => line_of(drug, a[drug]))
    == drugs.flat_map(drug => line_of(drug, b[drug]))
}

pub data BadCsv { line: Int, message: Text }

pub BadCsv is Shown {
  fn text(self) -> Text { "line {@line}: {@message}" }
}

pub fn from_csv(text: Str) -> Table fails BadCsv {
  read_rows(text) catch csv.ParseError(e) {
    fail BadCsv { line: e.line, message: "{e.kind.message()}" }
  }
}

fn read_rows(text: Str) -> Table {
  var reader = csv.reader(text, ','), rows: Table = Map()
  if not reader.next() or reader.row.join(",") != header() {
    fail BadCsv { line: reader.line, message: "expected the header {header()}" }
  }

  while reader.next() {
    line = reader.line
    row = limits.parse_row(reader.row) catch e { fail BadCsv { line, message: e.message } }
    if rows.has(row.drug) { fail BadCsv { line, message: "{row.drug} is listed twice" } }
    rows[row.drug] = row.limits
  }

  rows
}
