// The supplier's catalog of rubber mounts, with one row of a CSV file for each kind, and the mounts
// that are already fitted.
import csv
import json { Json }
import ./study { Invalid, Kilograms, Name }

pub type NewtonsPerMm = Decimal(3)
pub type Rand = Decimal(2)

pub type Stiffness = NewtonsPerMm where 0.01 <= it <= 100_000
pub type Damping = F64 where 0.1 <= it <= 100.0
pub type Rating = Kilograms where 0.001 <= it <= 100_000
pub type Travel = F64 where 0.01 <= it <= 1000.0
pub type Price = Rand where 0 <= it <= 1_000_000

// Each number is for a single mount.
pub data Mount is csv.Csv {
  name: Name,
  stiffness_n_per_mm: Stiffness,
  damping_percent: Damping,  // of critical damping
  rating_kg: Rating,
  travel_mm: Travel,  // from its unloaded height to its stop, in either direction
  price_rand: Price,
}

// One of the mounts that an instrument already stands on. It needn't be in the catalog.
pub data KeptMount is Json {
  name: Name,
  stiffness_n_per_mm: Stiffness,
  damping_percent: Damping,
  rating_kg: Rating,
  travel_mm: Travel,
}

// There's nothing left to pay for it.
pub fn KeptMount.mount(self) -> Mount {
  KeptMount { name, stiffness_n_per_mm, damping_percent, rating_kg, travel_mm } = self
  Mount { name, stiffness_n_per_mm, damping_percent, rating_kg, travel_mm, price_rand: 0 }
}

pub type Catalog = List<Mount> where it.size > 0

pub fn parse(source: [u8]) -> Catalog {
  text = source.utf8() else fail Invalid { message: "it isn't UTF-8 text" }
  check_headings(text)

  // Only extra columns can share a heading now. A row may be as long as it likes.
  header_rules = csv.HeaderRules { duplicate_names: :first }
  options = csv.Options { header_rules, max_row_bytes: text.size }
  records = csv.RecordOptions { trim_cells: true }
  mounts = csv.decode_with<Mount>(text, options, records: records) catch e {
    fail Invalid { message: "{e}" }
  }

  if mounts.is_empty() { fail Invalid { message: "it lists no mounts" } }
  study.check_distinct("mounts", mounts.map(mount => mount.name))
  mounts
}

const padding = ascii_set(" \t")

// Fails if a column that's read is there twice, since either could be the one that's meant.
fn check_headings(text: Str) {
  var header = csv.reader(text, ',')
  _ = header.next() catch e { fail Invalid { message: "{e}" } }
  for name in csv.column_names<Mount>() {
    if header.row.count(heading => heading.trim_chars(padding) == name) > 1 {
      fail Invalid { message: "two columns are named \"{name}\", on line {header.line}" }
    }
  }
}
