// A table of limits, and the CSV file that it's published as.
import codec
import csv
import sha256
import ./limits { BadRow, Limits, Name }

pub type Table = Map<Name, Limits>

// A SHA-256 hash in hexadecimal, as sha256sum prints it.
pub type Digest = Text

pub fn digest_of(text: Str) -> Digest { codec.hex(sha256.sha256(text)) }

// A table with its file and that file's hash. Equal tables have the same file, and different
// tables have different ones, so the hash stands for the table's exact values.
pub type Sheet { pub readonly rows: Table, pub readonly text: Text, pub readonly digest: Digest }

pub fn Sheet.new(take rows: Table) -> Sheet {
  text = to_csv(rows)
  digest = digest_of(text)
  Sheet { rows, text, digest }
}

fn header() -> Text { "drug,{limits.field_names.join(",")}" }

// Approvals are tied to these bytes, so a change to this format would void every saved one.
// No cell needs quotes, since names and units have no commas.
pub fn to_csv(rows: Table) -> Text {
  var text = "{header()}\n"
  for drug in rows.keys().sorted() { text.add("{drug},{rows[drug].cells().join(",")}\n") }
  text
}

pub data BadCsv { line: Int, message: Text }

pub BadCsv is Shown {
  fn text(self) -> Text { "line {@line}: {@message}" }
}

pub fn from_csv(text: Str) -> Table fails BadCsv {
  read_rows(text) catch csv.ParseError(e) {
    fail BadCsv { line: e.line, message: "{e.kind.message()}" }
  }
}

fn read_rows(text: Str) -> Table {
  var reader = csv.reader(text, ','), rows: Table = Map()
  if not reader.next() or reader.row.join(",") != header() {
    fail BadCsv { line: reader.line, message: "expected the header {header()}" }
  }

  while reader.next() {
    line = reader.line
    row = limits.parse_row(reader.row) catch e { fail BadCsv { line, message: e.message } }
    if rows.has(row.drug) { fail BadCsv { line, message: "{row.drug} is listed twice" } }
    rows[row.drug] = row.limits
  }

  rows
}
