import ./input_files { example_study, mistake_in, weighing, with_loadings }
import ./study { Study, parse }

// The example with these loadings, or with no list of them. `on_route` is the JSON list of those
// that its second route names.
fn entered(weighings: [Text]?, on_route: Str = "null") -> Text {
  named = example_study.replace(`"Ngqeleni loop",`, "\"Ngqeleni loop\", \"loadings\": {on_route},")
  if weighings is some(listed) { with_loadings(named, listed) } else { named }
}

fn driven_in(read: Study, route: Size) -> List<Name> {
  read.loadings_of(read.routes[route]).map(each => each.name())
}

test "the van as entered comes first, and a route has all the loadings unless it names some" {
  listed = [weighing("Crew only"), weighing("Empty")]
  read = parse(entered(listed, `[" EMPTY", "as  weighed"]`))
  expect driven_in(read, 0) == ["As weighed", "Crew only", "Empty"]
  expect driven_in(read, 1) == ["As weighed", "Empty"]
  expect driven_in(parse(entered(none, `["As weighed"]`)), 1) == ["As weighed"]
}

test "a loading changes just the figures that it gives" {
  read = parse(entered([weighing("Empty", masses: [("vaccine FRIDGE", 35)])]))
  empty = read.loadings[1]
  expect "{read.instruments.map(each => F64(empty.instrument(each).mass_kg))}" == "[9.5, 28, 35]"
  expect empty.van(read.van) == Van {
    ..read.van,
    front: Axle { ..read.van.front, load_kg: 1350.0 },
    rear: Axle { ..read.van.rear, load_kg: 1350.0 },
  }

  own = parse(entered([weighing("Empty", inertia: 6200)]))
  expect own.loadings[1].van(own.van).pitch_inertia_kg_m2 == 6200.0
}

test "no list of loadings or of masses may be empty" {
  expect mistake_in(entered([]), parse) == `"loadings": must not be empty`
  expect mistake_in(entered(none, "[]"), parse) == `"routes[1].loadings": must not be empty`
  expect mistake_in(entered([weighing("Empty", masses: [])]), parse)
    == `"loadings[0].instruments": must not be empty`
}

test "a loading or an instrument that's named has to be known, and comes once in a list" {
  (empty, on_route) = (weighing("Empty"), `"routes[1].loadings" (Ngqeleni loop):`)
  expect mistake_in(each(entered(none, `["Full"]`), entered([empty], `["Full"]`)), parse)
    == "{on_route} no loading is named \"Full\""
  expect mistake_in(entered([empty], `["Empty", "empty"]`), parse)
    == "{on_route} \"empty\" is listed twice"
  expect mistake_in(entered([weighing("Empty", masses: [("Fridge", 35)])]), parse)
    == `"loadings[0]" (Empty): no instrument is named "Fridge"`
  expect mistake_in(
    entered([weighing("Empty", masses: [("Analyzer", 20), ("analyzer", 20)])]),
    parse,
  ) == `"loadings[0]" (Empty): "analyzer" is listed twice`
  name = each("EMPTY", "As weighed", "as  Weighed")
  expect mistake_in(entered([empty, weighing(name)]), parse)
    == "\"loadings[1]\" ({name}): there's already a loading with that name"
}

test "a loading has the van's ranges and checks" {
  expect mistake_in(entered([weighing("Empty", 0)]), parse)
    == `"loadings[0].front_load_kg": must be 1.0 to 50000.0`
  expect mistake_in(entered([weighing("Empty", masses: [("Analyzer", 0)])]), parse)
    == `"loadings[0].instruments[0].mass_kg": must be 0.01 to 5000`
  expect mistake_in(entered([weighing("Empty", 1350, 190)]), parse)
    == `"loadings[0]" (Empty): rear_load_kg must be more than that axle's unsprung_kg`
  expect mistake_in(entered([weighing("Empty", masses: [("Vaccine fridge", 1100)])]), parse)
    == `"loadings[0]" (Empty): the axle loads are too small to include the instruments`
}

test "a loading has to leave 1 mm of bump and of droop" {
  expect mistake_in(entered([weighing("Full", 1500, 3202)]), parse) == "nothing"
  expect mistake_in(entered([weighing("Full", 1500, 3203)]), parse)
    == `"loadings[0]" (Full): the rear sits 89.1 mm lower, which leaves under 1 mm of bump`
  expect mistake_in(entered([weighing("Bare", 340)]), parse) == "nothing"
  expect mistake_in(entered([weighing("Bare", 339)]), parse)
    == `"loadings[0]" (Bare): the front sits 99.0 mm higher, which leaves under 1 mm of droop`
}

test "a loading may leave exactly 1 mm of bump or droop, or any amount more" {
  // On these springs, the front sinks by 1 mm for each 10 kg.
  for mm in 1..100 {
    loadings = [weighing("Full", 1450 + 10 * mm), weighing("Bare", 1450 - 10 * mm)]
    travel = "\"bump_mm\": {mm + 1}, \"droop_mm\": {mm + 1}"
    source = entered(loadings)
      .replace(`"spring_n_per_mm": 55`, `"spring_n_per_mm": 49.03325`)
      .replace(`3200, "bump_mm": 90, "droop_mm": 100`, "3200, {travel}")
    expect mistake_in(source, parse) == "nothing"
  }

  roomy = entered([weighing("Empty")]).replace(`"bump_mm": 90`, `"bump_mm": 20000`)
  expect mistake_in(roomy, parse) == "nothing"
}

test "a damaged file with loadings is read or refused, and never panics" (position: u16, byte: u8) {
  var damaged = copy entered([weighing("Empty", masses: [("Analyzer", 20)])], `["Empty"]`).bytes
  damaged[Int(position) % damaged.size] = byte
  _ = parse(damaged) catch e {
    expect not e.message.is_empty()
    return
  }
}
