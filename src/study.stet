// What the fleet manager enters: the van, its instruments, its loadings and its routes.
//
// The ranges are far wider than any real van needs. They catch a number in the wrong unit, and keep
// the arithmetic finite.
import json { Json }
import unicode
import ./catalog { KeptMount }
import ./loading { Loading, Weighing }

pub type Name = Text where is_name(it), "must be one line of text, and not blank"

fn is_name(text: Str) -> Bool {
  not as_seen(text).is_empty() and not text.char_list().any(c => c.is_unsafe_to_print())
}

// The words that a reader sees, with one plain space between them.
fn as_seen(text: Str) -> Text {
  visible = Text.from_chars(text.char_list().filter(c => not unicode.is_default_ignorable(c)))
  unicode.words(visible).join(" ")
}

// Two names are the same if they'd look the same on a card.
pub fn name_key(name: Name) -> Text { unicode.name_key(as_seen(name)) }

pub type VanKg = F64 where 1.0 <= it <= 50_000.0
pub type VanMm = F64 where 1.0 <= it <= 20_000.0
pub type SpringRate = F64 where 1.0 <= it <= 20_000.0
pub type DamperRate = F64 where 0.0 <= it <= 200_000.0
pub type Inertia = F64 where 1.0 <= it <= 5_000_000.0

// The masses are for the whole axle, and the rates are for one of its two sides.
pub data Axle is Json {
  load_kg: VanKg,  // from a weighbridge, with the equipment and the crew aboard
  unsprung_kg: VanKg,
  spring_n_per_mm: SpringRate,
  damper_ns_per_m: DamperRate,
  bump_mm: VanMm,   // how far the wheel can rise from its parked position before it meets a stop
  droop_mm: VanMm,  // and how far it can fall
  tire_n_per_mm: SpringRate,
} where unsprung_kg < load_kg, "unsprung_kg must be less than load_kg"

// A tenth of a wheel's critical damping. With less, it rings on for so long that no time step gives
// figures that can be trusted.
fn Axle.least_damper(self) -> F64 {
  tenth = 0.2 * ((@spring_n_per_mm + @tire_n_per_mm) * 1000.0 * @unsprung_kg / 2.0).sqrt()

  // Rounding can add a few bits, which mustn't turn down a damper that has exactly a tenth.
  tenth * (1.0 - 1e-14)
}

pub data Van is Json {
  wheelbase_mm: VanMm,
  tire_radius_mm: VanMm,
  pitch_inertia_kg_m2: Inertia?,  // of the body, without the instruments
  front: Axle,
  rear: Axle,
}

// This is exact, with grams as its units, so that the rule for time steps can be too.
pub type Kilograms = Decimal(3)
pub type InstrumentKg = Kilograms where 0.01 <= it <= 5000
pub type MountCount = Int where 1 <= it <= 100
pub type Position = F64 where -20_000.0 <= it <= 20_000.0
pub type ShockLimit = F64 where 0.001 <= it <= 1000.0

pub data Instrument is Json {
  name: Name,
  mass_kg: InstrumentKg,
  behind_front_axle_mm: Position,
  mounts: MountCount = 4,
  shock_limit_g: ShockLimit,
  keep: KeptMount? = none,
}

pub type Kmh = Int where 1 <= it <= 200
pub type Meters = Int where 1 <= it <= 1_000_000
pub type Span = Int where 50 <= it <= 100_000
pub type Depth = F64 where 0.0 <= it <= 1000.0
pub type PotholeCount = Int where 1 <= it <= 20_000_000

// The spacing is from crest to crest, and the depth is from crest to trough.
pub data Ripples is Json { spacing_mm: Span, depth_mm: Depth }

pub data Potholes is Json { count: PotholeCount, length_mm: Span, depth_mm: Depth }

pub data Stretch is Json {
  name: Name,
  length_m: Meters,
  limit_kmh: Kmh,
  ripples: Ripples?,
  potholes: Potholes?,
} where fit_within(potholes, length_m), "the potholes are longer in all than the stretch"

fn fit_within(potholes: Potholes?, length_m: Meters) -> Bool {
  some(holes) = potholes else return true
  holes.count * holes.length_mm <= length_m * 1000
}

pub type Stretches = List<Stretch> where it.size > 0, "must not be empty"
pub type Names = List<Name> where it.size > 0, "must not be empty"

pub data Route is Json {
  name: Name,
  stretches: Stretches,
  loadings: Names? = none,  // those that it's driven in, or none for them all
}

pub fn Route.is_driven_in(self, loading: Loading) -> Bool {
  some(names) = @loadings else return true
  names.has(loading.name())
}

pub type Instruments = List<Instrument> where it.size > 0, "must not be empty"
pub type Routes = List<Route> where it.size > 0, "must not be empty"

pub type Weighings = List<Weighing> where it.size > 0, "must not be empty"

// The JSON file.
data Form is Json { van: Van, instruments: Instruments, loadings: Weighings?, routes: Routes }
  where leaves_a_body(van, instruments), "the axle loads are too small to include the instruments"

pub type Loadings = List<Loading> where it.size > 0

// Each name that refers to an instrument or a loading is spelled as that one was defined.
pub data Study {
  van: Van,
  instruments: Instruments,
  routes: Routes,
  loadings: Loadings = [:as_weighed],
} where leaves_a_body(van, instruments)

// In the study's order, whatever the route's.
pub fn Study.loadings_of(self, route: Route) -> List<Loading> {
  @loadings.filter(loading => route.is_driven_in(loading))
}

// Whether the file has a list of loadings. If it doesn't, none is ever mentioned.
pub fn Study.lists_loadings(self) -> Bool { @loadings.size > 1 }

// What follows a remark that's about the loading with this name.
pub fn Study.tag(self, loading: Name) -> Text {
  if @lists_loadings() { " ({loading})" } else { "" }
}

pub fn leaves_a_body(van: Van, instruments: [Instrument]) -> Bool {
  (on_front, on_rear) = van.body_shares_kg(instruments)
  on_front >= 1.0 and on_rear >= 1.0
}

// How much of the body's own mass rests on the front axle and on the rear one. That's what's left
// of their loads without the wheels and the instruments.
pub fn Van.body_shares_kg(self, instruments: [Instrument]) -> (F64, F64) {
  var front = @front.load_kg - @front.unsprung_kg
  var rear = @rear.load_kg - @rear.unsprung_kg
  for instrument in instruments {
    on_rear = F64(instrument.mass_kg) * instrument.behind_front_axle_mm / @wheelbase_mm
    front -= F64(instrument.mass_kg) - on_rear
    rear -= on_rear
  }

  (front, rear)
}

// A mistake in an input file.
pub data Invalid { message: Text }

pub fn parse(source: [u8]) -> Study {
  form = json.decode_strict<Form>(source) catch e { fail Invalid { message: "{e}" } }
  check_distinct("instruments", form.instruments.map(instrument => instrument.name))
  check_distinct("routes", form.routes.map(route => route.name))
  check_dampers(form.van)
  loadings = loading.checked(form.loadings else [], form.van, form.instruments)
  var routes = form.routes
  for at, edit route in routes {
    some(names) = route.loadings else continue
    place = "\"routes[{at}].loadings\" ({route.name})"
    route.loadings = as_defined(names, loadings.map(each => each.name()), "loading", place)
  }

  Study { van: form.van, instruments: form.instruments, routes, loadings }
}

// Spells each name as it was defined. Fails if one wasn't, or comes twice.
pub fn as_defined(names: [Name], defined: [Name], noun: Str, place: Str) -> List<Name> {
  spellings = Map.of(defined, name => (name_key(name), name))
  var found = List<Name>()
  for name in names {
    spelling = spellings.get(name_key(name))
      else fail Invalid { message: "{place}: no {noun} is named \"{name}\"" }
    if found.has(spelling) {
      fail Invalid { message: "{place}: \"{name}\" is listed twice" }
    }

    found.push(spelling)
  }

  found
}

fn check_dampers(van: Van) {
  var needs = List<Text>()
  for (name, axle) in [("front", van.front), ("rear", van.rear)] {
    least = axle.least_damper()
    if axle.damper_ns_per_m < least { needs.push("at least {least.ceil()} on the {name} axle") }
  }

  if needs.is_empty() { return }
  advice = "damper_ns_per_m must be {needs.join(" and ")}"
  fail Invalid { message: "the dampers are too weak to settle the van. {advice}" }
}

// Fails if two of the names would look the same on a card.
pub fn check_distinct(plural: Str, names: [Name]) {
  var seen = Set<Text>()
  for name in names {
    if not seen.add(name_key(name)) {
      fail Invalid { message: "two {plural} are named \"{name}\"" }
    }
  }
}
