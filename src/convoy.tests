import ./loading { InstrumentMass }
import ./samples { one_route, scope, scope_on_cups, stretch, with_masses }
import ./study { Potholes, Study }

const drift = stretch(4, 20, potholes: Potholes { count: 1, length_mm: 900, depth_mm: 40.0 })

// Its route leaves out one loading, and names the others out of order.
fn loaded_study() -> Study {
  var study = one_route([scope], [drift])
  study.loadings.extend([
    with_masses("Unused", study.van, [InstrumentMass { name: "Scope", mass_kg: 12 }]),
    with_masses("Heavy", study.van, [InstrumentMass { name: "Scope", mass_kg: 25 }]),
  ])

  study.routes[0].loadings = ["Heavy", "As weighed"]
  study
}

test "a convoy has its route's loadings, and one of them is enough to do harm" {
  (study, fits) = (loaded_study(), [scope_on_cups])
  rigs = line_up(study.routes[0], Rig.installed(study, fits, 1000))
  found = outcome(rigs, drift, 5)
  expect found.runs.map(run => run.loading).join(", ") == "As weighed, Heavy"
  expect found.runs[0].is_safe(fits) and not found.is_safe(fits) and not found.spares(0, fits[0])
  expect found.worst(0) == found.runs[0].peaks[0].max(found.runs[1].peaks[0])
}

test "each loading carries its own bounce into the next stretch" {
  study = loaded_study()
  rig = Rig.installed(study, [scope_on_cups], 1000)
  heavy = rig.loaded(study.loadings[2])
  var rigs = line_up(study.routes[0], rig)
  cross(edit rigs, drift, 20)
  joined = outcome(rigs, drift, 10)
  expect joined.runs == [rig, heavy].map(own => own.arriving(own.cross(drift, 20)).drive(drift, 10))
}
