import ./study { Study }

const example: Str = embed "../example/van.json"

// The example with a list of loadings, and one for its second route. Both are JSON.
fn entered(loadings: Str, on_route: Str = "null") -> Text {
  example
    .replace(`"routes":`, "\"loadings\": {loadings}, \"routes\":")
    .replace(`"Ngqeleni loop",`, "\"Ngqeleni loop\", \"loadings\": {on_route},")
}

fn weighing(name: Str, front_kg: Int = 1350, rear_kg: Int = 1350, more: Str = "") -> Text {
  """
    \{"name": "{name}", "front_load_kg": {front_kg}, "rear_load_kg": {rear_kg}{more}}
    """
}

fn with_masses(masses: [(Str, Int)]) -> Text {
  listed = masses.map(((name, kg)) => "\{\"name\": \"{name}\", \"mass_kg\": {kg}}")
  "[{weighing("Empty", more: ", \"instruments\": [{listed.join(", ")}]")}]"
}

fn problem(source: Str) -> Text {
  _ = study.parse(source) catch e { return e.message }
  "nothing"
}

fn driven_in(read: Study, route: Size) -> List<Name> {
  read.loadings_of(read.routes[route]).map(each => each.name())
}

test "the van as entered comes first, and a route has all the loadings unless it names some" {
  listed = "[{weighing("Crew only")}, {weighing("Empty")}]"
  read = study.parse(entered(listed, `[" EMPTY", "as  weighed"]`))
  expect driven_in(read, 0) == ["As weighed", "Crew only", "Empty"]
  expect driven_in(read, 1) == ["As weighed", "Empty"]
  expect driven_in(study.parse(entered("null", `["As weighed"]`)), 1) == ["As weighed"]
}

test "a loading changes just the figures that it gives" {
  read = study.parse(entered(with_masses([("vaccine FRIDGE", 35)])))
  empty = read.loadings[1]
  expect "{read.instruments.map(each => F64(empty.instrument(each).mass_kg))}" == "[9.5, 28, 35]"
  expect empty.van(read.van) == Van {
    ..read.van,
    front: Axle { ..read.van.front, load_kg: 1350.0 },
    rear: Axle { ..read.van.rear, load_kg: 1350.0 },
  }

  own = study.parse(entered("[{weighing("Empty", more: `, "pitch_inertia_kg_m2": 6200`)}]"))
  expect own.loadings[1].van(own.van).pitch_inertia_kg_m2 == 6200.0
}

test "no list may be empty" {
  expect problem(entered("[]")) == `"loadings": must not be empty`
  expect problem(entered("null", "[]")) == `"routes[1].loadings": must not be empty`
  expect problem(entered(with_masses([]))) == `"loadings[0].instruments": must not be empty`
}

test "a name has to be known, and comes once in a list" {
  (empty, on_route) = (weighing("Empty"), `"routes[1].loadings" (Ngqeleni loop):`)
  expect problem(entered(each("null", "[{empty}]"), `["Full"]`))
    == "{on_route} no loading is named \"Full\""
  expect problem(entered("[{empty}]", `["Empty", "empty"]`))
    == "{on_route} \"empty\" is listed twice"
  expect problem(entered(with_masses([("Fridge", 35)])))
    == `"loadings[0]" (Empty): no instrument is named "Fridge"`
  expect problem(entered(with_masses([("Analyzer", 20), ("analyzer", 20)])))
    == `"loadings[0]" (Empty): "analyzer" is listed twice`
  name = each("EMPTY", "As weighed", "as  Weighed")
  expect problem(entered("[{empty}, {weighing(name)}]"))
    == "\"loadings[1]\" ({name}): there's already a loading with that name"
}

test "a loading has the van's ranges and checks" {
  expect problem(entered("[{weighing("Empty", 0)}]"))
    == `"loadings[0].front_load_kg": must be 1.0 to 50000.0`
  expect problem(entered(with_masses([("Analyzer", 0)])))
    == `"loadings[0].instruments[0].mass_kg": must be 0.01 to 5000`
  expect problem(entered("[{weighing("Empty", 1350, 190)}]"))
    == `"loadings[0]" (Empty): rear_load_kg must be more than that axle's unsprung_kg`
  expect problem(entered(with_masses([("Vaccine fridge", 1100)])))
    == `"loadings[0]" (Empty): the axle loads are too small to include the instruments`
}

test "a loading has to leave 1 mm of bump and of droop" {
  expect problem(entered("[{weighing("Full", 1500, 3202)}]")) == "nothing"
  expect problem(entered("[{weighing("Full", 1500, 3203)}]"))
    == `"loadings[0]" (Full): the rear sits 89.1 mm lower, which leaves under 1 mm of bump`
  expect problem(entered("[{weighing("Bare", 340)}]")) == "nothing"
  expect problem(entered("[{weighing("Bare", 339)}]"))
    == `"loadings[0]" (Bare): the front sits 99.0 mm higher, which leaves under 1 mm of droop`
}

test "exactly 1 mm is enough, and there's no limit on how much is left" {
  // On these springs, the front sinks by 1 mm for each 10 kg.
  for mm in 1..100 {
    loadings = "[{weighing("Full", 1450 + 10 * mm)}, {weighing("Bare", 1450 - 10 * mm)}]"
    travel = "\"bump_mm\": {mm + 1}, \"droop_mm\": {mm + 1}"
    source = entered(loadings)
      .replace(`"spring_n_per_mm": 55`, `"spring_n_per_mm": 49.03325`)
      .replace(`3200, "bump_mm": 90, "droop_mm": 100`, "3200, {travel}")
    expect problem(source) == "nothing"
  }

  roomy = entered("[{weighing("Empty")}]").replace(`"bump_mm": 90`, `"bump_mm": 20000`)
  expect problem(roomy) == "nothing"
}

test "a damaged file with loadings is read or refused, and never panics" (position: u16, byte: u8) {
  var damaged = copy entered(with_masses([("Analyzer", 20)]), `["Empty"]`).bytes
  damaged[Int(position) % damaged.size] = byte
  _ = study.parse(damaged) catch e {
    expect not e.message.is_empty()
    return
  }
}
