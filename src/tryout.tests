import ./samples { cup, one_route, scope, stretch }
import ./study { Instrument, Potholes }

test "a mount can suit one instrument while another comes to harm" {
  holes = stretch(10, 15, potholes: Potholes { count: 1, length_mm: 900, depth_mm: 70.0 })
  study = one_route([Instrument { ..scope, name: "Balance", shock_limit_g: 0.1 }, scope], [holes])
  catalog = [Mount { ..cup, name: "Shallow", travel_mm: 6.5 }, cup]
  screening = Screening(study, catalog, 1000)
  tryout = Tryout { study, step: 1000, screening }
  all = combinations.all(study, catalog)
  expect tryout.best_of(all) is none
  expect not tryout.any_suits(all, 0) and tryout.any_suits(all, 1)
  expect not tryout.any_suits(all.filter(fits => fits[1].mount != cup), 1)
}
