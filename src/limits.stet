// One drug's pump limits, and how they're read from what a person types.
import json { Json }

// Names have only one spelling, so that an override can't miss its shared entry by a capital or a
// look-alike letter. They're also safe in a file's name, in a CSV cell and on a terminal.
pub type Name = Text
  where is_name(it), "must be lower-case letters, digits and hyphens, and begin with a letter"

pub type Unit = Text where is_unit(it), "must be letters, digits and slashes, as in mcg/kg/min"

pub type Amount = Decimal(6)
pub type Dose = Amount where it >= 0

const name_bytes = ascii_set_where(c => c is 'a'..='z' | '0'..='9' | '-')
const unit_bytes = ascii_set_where(c => c is 'a'..='z' | 'A'..='Z' | '0'..='9' | '/')

fn is_name(text: Str) -> Bool {
  text.get(0) is some('a'..='z') and text.skip(0, name_bytes) == text.size
}

fn is_unit(text: Str) -> Bool {
  text.get(0) is some('a'..='z' | 'A'..='Z') and text.skip(0, unit_bytes) == text.size
}

// A pump warns about a dose outside the warning limits, and refuses one outside the hard limits.
pub type Limits {
  pub readonly unit: Unit,
  pub readonly hard_min: Dose,
  pub readonly warn_min: Dose,
  pub readonly warn_max: Dose,
  pub readonly hard_max: Dose,
}
  // Warning limits lie within hard limits.
  claim @hard_min <= @warn_min <= @warn_max <= @hard_max

// Reading one tests the claim above.
pub Limits is Json

// A dose that passes without a warning is never one that the hard limits forbid.
claim every limits: Limits, dose: Dose {
  if limits.warn_min <= dose <= limits.warn_max { limits.hard_min <= dose <= limits.hard_max }
}

pub data Row { drug: Name, limits: Limits }

pub const field_names: List<Text> = ["unit", "hard_min", "warn_min", "warn_max", "hard_max"]

pub table BadRow | message: Str {
  cell_count     | "expected a drug, a unit and four limits"
  drug           | "a drug's name is lower-case letters, digits and hyphens, and begins with a letter"
  unit           | "a unit is letters, digits and slashes, and begins with a letter, as in mcg/kg/min"
  dose           | "a limit is written like 12 or 0.25, with at most 6 places, and is below about 9e12"
  order          | "warning limits must lie within hard limits: hard_min <= warn_min <= warn_max <= hard_max"
}

pub fn Limits.of(
  unit: Unit,
  hard_min: Dose,
  warn_min: Dose,
  warn_max: Dose,
  hard_max: Dose,
) -> Limits? {
  // Limits that are in order are always accepted, just as they're given.
  claim (result is not none) == (hard_min <= warn_min <= warn_max <= hard_max)
  claim if result is some(limits) {
    limits.unit == unit
      and limits.hard_min == hard_min
      and limits.warn_min == warn_min
      and limits.warn_max == warn_max
      and limits.hard_max == hard_max
  }

  if not (hard_min <= warn_min <= warn_max <= hard_max) { return none }
  Limits { unit, hard_min, warn_min, warn_max, hard_max }
}

// Returns whether these limits are at least as strict as the others. Units are never converted.
pub fn Limits.is_within(self, other: Limits) -> Bool {
  // They let no dose through that the others would refuse, or pass one that those would warn about.
  claim result
    == (@unit == other.unit and every dose: Dose {
      (if @hard_min <= dose <= @hard_max { other.hard_min <= dose <= other.hard_max })
        and if @warn_min <= dose <= @warn_max { other.warn_min <= dose <= other.warn_max }
    })

  @unit == other.unit
    and @hard_min >= other.hard_min
    and @warn_min >= other.warn_min
    and @warn_max <= other.warn_max
    and @hard_max <= other.hard_max
}

// Returns the fields as text, in the order of `field_names`. A dose has no trailing zeros, since
// 5.0 is easily misread as 50.
pub fn Limits.cells(self) -> List<Text> {
  [@unit, dose_text(@hard_min), dose_text(@warn_min), dose_text(@warn_max), dose_text(@hard_max)]
}

pub fn dose_text(dose: Dose) -> Text {
  // The text is the dose's exact value, so no digit is lost and the point is never misplaced.
  claim if dose.units % 1_000_000 == 0 {
    result == decimal(dose.units / 1_000_000)
  } else {
    any shown in 1..=6 { is_exact_to(result, dose.units, shown) }
  }

  whole = dose.units / 1_000_000
  var fraction = dose.units % 1_000_000, places = 6
  if fraction == 0 { return "{whole}" }
  while fraction % 10 == 0 {
    invariant 1 <= places <= 6 and fraction * 10.power(6 - places) == dose.units % 1_000_000

    fraction /= 10
    places -= 1
  }

  text = "{whole}.{fraction.zero_pad(places)}"
  prove is_exact_to(text, dose.units, places)
  text
}

// Whether this is a number of millionths, written to so many places with nothing cut off.
spec fn is_exact_to(text: [u8], millionths: Int, places: Int) -> Bool {
  last_place = 10.power(6 - places)
  millionths % last_place == 0
    and text
      == decimal(millionths / 1_000_000)
        + "."
        + zero_padded(millionths % 1_000_000 / last_place, places)
}

// Reads a drug's name and then its fields, in the order of `field_names`.
pub fn parse_row(cells: [Text]) -> Row {
  [drug_cell, unit_cell, hard_min, warn_min, warn_max, hard_max] = cells else fail BadRow.cell_count
  drug = Name.of(drug_cell) else fail BadRow.drug
  unit = Unit.of(unit_cell) else fail BadRow.unit
  limits = Limits.of(
    unit,
    parse_dose(hard_min),
    parse_dose(warn_min),
    parse_dose(warn_max),
    parse_dose(hard_max),
  ) else fail BadRow.order
  Row { drug, limits }
}

// Signs, exponents and a bare point, as in .5, are refused, since each is likely to be a slip.
fn parse_dose(text: Str) -> Dose {
  (whole, fraction) = text.cut('.')
  if not is_digits(whole) { fail BadRow.dose }
  if fraction is some(digits) and not is_digits(digits) { fail BadRow.dose }
  amount = Amount.read(text) else fail BadRow.dose
  Dose.of(amount) else panic("a number with no sign isn't negative")
}

fn is_digits(text: Str) -> Bool {
  not text.is_empty() and text.bytes.all(byte => byte.is_digit())
}
