// Writes the text of the two input files, for the tests that read them. A study is built from
// pieces of JSON, around the example's van.
import ./study { Invalid }

pub const example_study: Str = embed "../example/van.json"
pub const example_catalog: Str = embed "../example/mounts.csv"

// What `parse` finds wrong with the file, or "nothing".
pub fn mistake_in<T: Owned>(source: [u8], parse: fn([u8]) -> T fails Invalid) -> Text {
  _ = parse(source) catch e { return e.message }
  "nothing"
}

// The example's van, with other instruments and routes.
pub fn on_routes(instruments: [Text], routes: [Text]) -> Text {
  """
    {example_study.cut_text(`"instruments"`).0}
    "instruments": [{instruments.join(", ")}], "routes": [{routes.join(", ")}]}
    """
}

// The same, with one route that's named Loop.
pub fn on_loop(instruments: [Text], stretches: [Text]) -> Text {
  on_routes(instruments, [route("Loop", stretches)])
}

pub fn with_loadings(entered: Str, weighings: [Text]) -> Text {
  entered.replace(`"routes":`, "\"loadings\": [{weighings.join(", ")}], \"routes\":")
}

// An entry in the list of loadings. `masses` has the names and kg of the instruments that change.
pub fn weighing(
  name: Str,
  front_kg: Int = 1350,
  rear_kg: Int = 1350,
  inertia: Int? = none,
  masses: [(Str, Int)]? = none,
) -> Text {
  var fields = "\"name\": \"{name}\", \"front_load_kg\": {front_kg}, \"rear_load_kg\": {rear_kg}"
  if inertia is some(kg_m2) { fields.add(", \"pitch_inertia_kg_m2\": {kg_m2}") }
  if masses is some(changed) {
    listed = changed.map(((owner, kg)) => "\{\"name\": \"{owner}\", \"mass_kg\": {kg}}")
    fields.add(", \"instruments\": [{listed.join(", ")}]")
  }

  "\{{fields}}"
}

pub const stocked = weighing("Stocked", 1480, 1900, masses: [("Vaccine fridge", 75)])

pub fn instrument(name: Str, kg: F64, behind_mm: Int, limit_g: F64, mounts: Int = 4) -> Text {
  """
    \{"name": "{name}", "mass_kg": {kg}, "behind_front_axle_mm": {behind_mm},
    "shock_limit_g": {limit_g}, "mounts": {mounts}}
    """
}

// The example's three instruments.
pub fn microscope(limit_g: F64 = 0.8) -> Text { instrument("Microscope", 9.5, 1900, limit_g) }
pub fn analyzer(limit_g: F64 = 1.2) -> Text { instrument("Analyzer", 28.0, 3100, limit_g) }
pub fn fridge(limit_g: F64 = 2.5) -> Text { instrument("Vaccine fridge", 55.0, 4000, limit_g) }

// Adds `keep` to an instrument.
pub fn keeping(
  bare: Str,
  name: Str,
  stiffness: F64,
  damping: Int,
  rating: Int,
  travel: Int,
) -> Text {
  """
    {bare.trim_suffix("}")}, "keep": \{"name": "{name}", "stiffness_n_per_mm": {stiffness},
    "damping_percent": {damping}, "rating_kg": {rating}, "travel_mm": {travel}}}
    """
}

pub const analyzer_on_old_pads = keeping(analyzer(), "Old pad", 9.0, 8, 40, 40)

pub fn route(name: Str, stretches: [Text], loadings: Str = "null") -> Text {
  """
    \{"name": "{name}", "loadings": {loadings}, "stretches": [{stretches.join(", ")}]}
    """
}

// Its `surface` is `smooth`, `ripples` or `potholes`.
pub fn stretch(name: Str, length_m: Int, surface: Str) -> Text {
  """
    \{"name": "{name}", "length_m": {length_m}, {surface}}
    """
}

pub const tar = stretch("Tar", 200, smooth(60))

pub fn track(surface: Str) -> Text { stretch("Track", 50, surface) }

pub fn smooth(limit_kmh: Int) -> Text { "\"limit_kmh\": {limit_kmh}" }

pub fn ripples(limit_kmh: Int, spacing_mm: Int, depth_mm: Int) -> Text {
  """
    "limit_kmh": {limit_kmh}, "ripples": \{"spacing_mm": {spacing_mm}, "depth_mm": {depth_mm}}
    """
}

pub fn potholes(limit_kmh: Int, length_mm: Int, depth_mm: Int, count: Int = 2) -> Text {
  """
    "limit_kmh": {limit_kmh},
    "potholes": \{"count": {count}, "length_mm": {length_mm}, "depth_mm": {depth_mm}}
    """
}

// These rows, under the example's headings.
pub fn catalog_of(rows: [Text]) -> Text { "{example_catalog.lines()[0]}\n{rows.join("\n")}" }

// The example's catalog, with only the mounts that are named.
pub fn only_mounts(names: [Str]) -> Text {
  catalog_of(example_catalog.lines().filter(row => names.has(row.cut(',').0)).map(row => "{row}"))
}

pub const cones = only_mounts(["Cone 6", "Cone 18", "Cone 40"])
pub const cup_and_cones = only_mounts(["Cup 45", "Cone 6", "Cone 18", "Cone 40"])

// Under three instruments, these make 1,331 combinations.
pub const eleven_cups = catalog_of(
  List.filled_by(11, at => "Cup {"ABCDEFGHIJK"[at..at + 1]},{20 + at},12,45,18,{200 + 10 * at}")
)
