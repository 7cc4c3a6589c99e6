// The ways that the van may be loaded, and what each changes about it.
import json { Json }
import ./motion { gravity }
import ./study { Axle, Inertia, Instrument, InstrumentKg, Invalid, Name, Van, VanKg }

pub data InstrumentMass is Json { name: Name, mass_kg: InstrumentKg }
pub type InstrumentMasses = List<InstrumentMass> where it.size > 0, "must not be empty"

// An entry in the file's list of loadings. What it leaves out stays as it was entered for the van.
pub data Weighing is Json {
  name: Name,
  front_load_kg: VanKg,
  rear_load_kg: VanKg,
  pitch_inertia_kg_m2: Inertia? = none,
  instruments: InstrumentMasses? = none,
}

pub type Loading = as_weighed | listed(Weighing)

const weighed_name: Name = "As weighed"

pub fn Loading.name(self) -> Name {
  if self is :listed(weighing) { weighing.name } else { weighed_name }
}

// The van with this loading's figures. Its bump and droop don't yet allow for the `sinking_mm`.
pub fn Loading.van(self, van: Van) -> Van {
  :listed(weighing) = self else return van
  Van {
    ..van,
    pitch_inertia_kg_m2: weighing.pitch_inertia_kg_m2 else van.pitch_inertia_kg_m2,
    front: Axle { ..van.front, load_kg: weighing.front_load_kg },
    rear: Axle { ..van.rear, load_kg: weighing.rear_load_kg },
  }
}

pub fn Loading.instrument(self, instrument: Instrument) -> Instrument {
  Instrument { ..instrument, mass_kg: @mass_kg(instrument) }
}

fn Loading.mass_kg(self, instrument: Instrument) -> InstrumentKg {
  :listed(Weighing { instruments: some(masses), .. }) = self else return instrument.mass_kg
  masses.first_where(each => each.name == instrument.name)?.mass_kg else instrument.mass_kg
}

// How much lower the body sits over an axle that was weighed with another load. That comes off the
// axle's bump, and is added to its droop.
pub fn sinking_mm(weighed: Axle, load_kg: VanKg) -> F64 {
  (load_kg - weighed.load_kg) * gravity / (2.0 * weighed.spring_n_per_mm)
}

// Returns "As weighed" and then the listed loadings, or fails at the first mistake in them.
pub fn checked(listed: [Weighing], van: Van, instruments: [Instrument]) -> List<Loading> {
  var loadings: List<Loading> = [:as_weighed]
  var seen = Set.of([study.name_key(weighed_name)])
  for at, entered in listed {
    place = "\"loadings[{at}]\" ({entered.name})"
    if not seen.add(study.name_key(entered.name)) {
      fail Invalid { message: "{place}: there's already a loading with that name" }
    }

    var weighing = entered
    if edit weighing.instruments is some(masses) {
      defined = instruments.map(instrument => instrument.name)
      names = study.as_defined(masses.map(mass => mass.name), defined, "instrument", place)
      for i, edit mass in masses { mass.name = names[i] }
    }

    if weighing.problem(van, instruments) is some(problem) {
      fail Invalid { message: "{place}: {problem}" }
    }

    loadings.push(:listed(weighing))
  }

  loadings
}

// Rounding can take off a few bits, which mustn't turn down exactly 1 mm.
const least_travel_mm = 1.0 - 1e-10

// Why the van can't be loaded like this.
pub fn Weighing.problem(self, van: Van, instruments: [Instrument]) -> Text? {
  for (end, axle, load_kg) in [
    ("front", van.front, @front_load_kg),
    ("rear", van.rear, @rear_load_kg),
  ] {
    if load_kg <= axle.unsprung_kg {
      return "{end}_load_kg must be more than that axle's unsprung_kg"
    }

    sinking = sinking_mm(axle, load_kg)
    if axle.bump_mm - sinking < least_travel_mm {
      return "the {end} sits {sinking.to_fixed(1)} mm lower, which leaves under 1 mm of bump"
    }

    if axle.droop_mm + sinking < least_travel_mm {
      return "the {end} sits {(-sinking).to_fixed(1)} mm higher, which leaves under 1 mm of droop"
    }
  }

  loading = Loading.listed(self)
  if not study.leaves_a_body(loading.van(van), instruments.map(each => loading.instrument(each))) {
    return "the axle loads are too small to include the instruments"
  }

  none
}
