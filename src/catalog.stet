// The supplier's catalog of rubber mounts, with one row of a CSV file for each kind, and the mounts
// that are already fitted.
import csv
import json { Json }
import ./study { Invalid, Kilograms, Name }

pub type NewtonsPerMm = Decimal(3)
pub type Rand = Decimal(2)

pub type Stiffness = NewtonsPerMm where 0.01 <= it <= 100_000
pub type Damping = F64 where 0.1 <= it <= 100.0
pub type Rating = Kilograms where 0.001 <= it <= 100_000
pub type Travel = F64 where 0.01 <= it <= 1000.0
pub type Price = Rand where 0 <= it <= 1_000_000

// Each number is for a single mount.
pub data Mount is csv.Csv {
  name: Name,
  stiffness_n_per_mm: Stiffness,
  damping_percent: Damping,  // of critical damping
  rating_kg: Rating,
  travel_mm: Travel,  // from its unloaded height to its stop, in either direction
  price_rand: Price,
}

// One of the mounts that an instrument already stands on. It needn't be in the catalog.
pub data KeptMount is Json {
  name: Name,
  stiffness_n_per_mm: Stiffness,
  damping_percent: Damping,
  rating_kg: Rating,
  travel_mm: Travel,
}

// There's nothing left to pay for it.
pub fn KeptMount.mount(self) -> Mount {
  KeptMount { name, stiffness_n_per_mm, damping_percent, rating_kg, travel_mm } = self
  Mount { name, stiffness_n_per_mm, damping_percent, rating_kg, travel_mm, price_rand: 0 }
}

pub type Catalog = List<Mount> where it.size > 0

pub fn parse(source: [u8]) -> Catalog {
  text = source.utf8() else fail Invalid { message: "it isn't UTF-8 text" }
  mounts = csv.decode<Mount>(text, ',', csv.RecordOptions { trim_cells: true }) catch e {
    fail Invalid { message: "{e}" }
  }

  if mounts.is_empty() { fail Invalid { message: "it lists no mounts" } }
  study.check_distinct("mounts", mounts.map(mount => mount.name))
  mounts
}
