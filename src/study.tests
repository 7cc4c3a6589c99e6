import random
import ./input_files { example_study, mistake_in }
import ./samples { old_pad }

// Returns what's wrong with the example once a piece of it has been replaced.
fn mistake(before: Str, after: Str) -> Text {
  mistake_in(example_study.replace(before, after), parse)
}

test "the example is read" {
  study = parse(example_study)
  (on_front, on_rear) = study.van.body_shares_kg(study.instruments)
  expect on_front.to_fixed(1) == "1326.1" and on_rear.to_fixed(1) == "1471.4"
  expect study.instruments[0].mounts == 4
  expect study.routes.map(route => route.stretches.size) == [4, 3]
}

test "a number out of range is refused, with its place" {
  expect mistake(`"limit_kmh": 100`, `"limit_kmh": 0`)
    == `"routes[0].stretches[0].limit_kmh": must be 1 to 200`
  expect mistake(`"mass_kg": 28`, `"mass_kg": -28`)
    == `"instruments[1].mass_kg": must be 0.01 to 5000`
  expect mistake(`"depth_mm": 30`, `"depth_mm": "NaN"`)
    == `"routes[0].stretches[1].ripples.depth_mm": must be 0.0 to 1000.0`
}

test "a misspelled field isn't taken for a smooth road" {
  expect mistake(`"potholes"`, `"pothole"`)
    == `"routes[0].stretches[2]": line 30: pothole isn't allowed here. Did you mean potholes?`
}

test "numbers that contradict each other are refused" {
  expect mistake(`"load_kg": 1450`, `"load_kg": 120`)
    == `"van.front": unsprung_kg must be less than load_kg`
  expect mistake(`"count": 12`, `"count": 445`)
    == `"routes[0].stretches[2]": the potholes are longer in all than the stretch`
  expect mistake(`"count": 12`, `"count": 444`) == "nothing"
  expect mistake(`"mass_kg": 55`, `"mass_kg": 1500`)
    == "the axle loads are too small to include the instruments"
}

test "names have to be printable and distinct" {
  expect mistake("Analyzer", each(" ", `\u200b`, `a\nb`, `\u001b[2J`))
    == `"instruments[1].name": must be one line of text, and not blank`
  expect mistake("Analyzer", "microscope ") == `two instruments are named "microscope "`
  expect mistake("Ngqeleni loop", "Mthatha to Mqanduli")
    == `two routes are named "Mthatha to Mqanduli"`
}

test "a damaged file is read or refused, and never panics" (position: u16, byte: u8) {
  var damaged = copy example_study.bytes
  damaged[Int(position) % damaged.size] = byte
  _ = parse(damaged) catch e {
    expect not e.message.is_empty()
    return
  }
}

test "a space or an invisible character neither makes a name nor sets one apart" {
  for code in 0..0x10000 {
    c = Char.of(u32(code)) else continue
    if c.is_space() or unicode.is_default_ignorable(c) {
      expect not is_name("{c}")
      twin = Name.of(if c.is_space() { "Cup{c}8" } else { "Cup {c}8" }) else continue
      expect check_distinct("mounts", ["Cup 8", twin]) fails Invalid { .. }
    }
  }
}

// The example with other figures, in tenths, on one of its axles.
fn with_axle(is_front: Bool, spring: Int, tire: Int, unsprung: Int, damper: Int) -> List<u8> {
  var form = json.decode<Form>(example_study)
  edit axle = if is_front { form.van.front } else { form.van.rear }
  axle.spring_n_per_mm = F64(spring) / 10.0
  axle.tire_n_per_mm = F64(tire) / 10.0
  axle.unsprung_kg = F64(unsprung) / 10.0
  axle.damper_ns_per_m = F64(damper) / 10.0
  copy json.encode(form).bytes
}

test "a damper is accepted just if it has a tenth of its wheel's critical damping" (seed: u32) {
  var rng = random.new(seed)
  for _ in 0..20 {
    // Half of the time, the tenth comes out as a whole figure, which rounding mustn't tip over.
    (a, b) = (rng.between(10, 40), rng.between(10, 40))
    (rates, unsprung) = if rng.chance(0.5) {
      (5 * a * a, b * b)
    } else {
      (rng.between(500, 9000), rng.between(100, 3000))
    }

    (spring, is_front) = (rng.between(10, rates - 10), rng.chance(0.5))

    // In whole numbers, the square of the tenth is 0.04 × 100 rates × unsprung / 20 in (Ns/m)².
    var least = 0
    while 5 * least * least < rates * unsprung { least += 1 }
    damper = if rng.chance(0.8) { 10 * least - rng.below(11) } else { rng.below(20 * least) }
    entered = with_axle(is_front, spring, rates - spring, unsprung, damper)
    if damper * damper >= 20 * rates * unsprung {
      _ = parse(entered)
    } else {
      needs = "must be at least {least} on the {if is_front { "front" } else { "rear" }} axle"
      expect mistake_in(entered, parse).ends_with(needs)
    }
  }
}

const pad_fields: List<Text> = [
  `"name": "Old pad"`,
  `"stiffness_n_per_mm": 9`,
  `"damping_percent": 8`,
  `"rating_kg": 40`,
  `"travel_mm": 30`,
]

// The example, with these fields in the analyzer's `keep`.
fn with_keep(fields: [Text]) -> Text {
  example_study.replace(`"mass_kg": 28`, "\"mass_kg\": 28, \"keep\": \{{fields.join(", ")}}")
}

test "an instrument may keep its mounts" {
  expect parse(with_keep(pad_fields)).instruments.map(each => each.keep) == [none, old_pad, none]
}

test "a kept mount needs all five fields, and has no price" {
  for at, field in pad_fields {
    name = field.cut(':').0.trim_chars(`"`)
    expect mistake_in(with_keep(pad_fields[..at] + pad_fields[at + 1..]), parse)
      == "\"instruments[1].keep.{name}\": is needed"
  }

  expect mistake_in(with_keep(pad_fields + [`"price_rand": 0`]), parse)
    == `"instruments[1].keep": line 19: the name at column 151 isn't allowed here`
}

test "a kept mount's figures have the catalog's ranges" {
  (at, value, complaint) = each(
    (0, `" "`, "must be one line of text, and not blank"),
    (1, "0.009", "must be 0.01 to 100000"),
    (1, "100001", "must be 0.01 to 100000"),
    (2, "0.09", "must be 0.1 to 100.0"),
    (2, "101", "must be 0.1 to 100.0"),
    (3, "0", "must be 0.001 to 100000"),
    (3, "100001", "must be 0.001 to 100000"),
    (4, "0.009", "must be 0.01 to 1000.0"),
    (4, "1001", "must be 0.01 to 1000.0"),
  )

  var fields = pad_fields
  name = pad_fields[at].cut(':').0.trim_chars(`"`)
  fields[at] = "\"{name}\": {value}"
  expect mistake_in(with_keep(fields), parse) == "\"instruments[1].keep.{name}\": {complaint}"
}
