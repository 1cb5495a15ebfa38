// People and tables that the tests share.
import ./accounts { Account }
import ./limits { Limits }
import ./sheets { Sheet, Table }

// These are also their accounts in samples/ and in the scripts.
pub const ann = Account { uid: 61001, name: "ann" }
pub const bob = Account { uid: 61002, name: "bob" }
pub const cy = Account { uid: 61003, name: "cy" }
pub const dee = Account { uid: 61004, name: "dee" }
pub const eve = Account { uid: 61005, name: "eve" }

pub const noon = Moment.from_seconds(1_800_014_400)

pub fn up_to(hard_max: Int) -> Limits {
  limits.parse_row(["any", "mg/h", "0", "0", "0", "{hard_max}"]).limits
}

pub fn table_of(drug: Str, hard_max: Int) -> Table {
  var rows: Table = Map()
  rows[drug] = up_to(hard_max)
  rows
}

pub fn sheet_of(drug: Str, hard_max: Int) -> Sheet { Sheet(table_of(drug, hard_max)) }
