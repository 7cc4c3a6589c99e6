import random
import ./catalog { Rand }
import ./exhaustive
import ./reference
import ./samples {
  cup, draw_loading, draw_short_stretches, one_route, scope, stretch, swell, tail_heavy_van,
  tight_cup,
}
import ./study { Instrument, Potholes, Ripples, Stretch }

const washboard = stretch(20, 60, Ripples { spacing_mm: 700, depth_mm: 35.0 })
const holes = stretch(10, 40, potholes: Potholes { count: 1, length_mm: 900, depth_mm: 70.0 })

const block = Mount { ..cup, name: "Block", stiffness_n_per_mm: 40, price_rand: 20 }

const cone = Mount {
  ..cup,
  name: "Cone",
  stiffness_n_per_mm: 1.5,
  travel_mm: 40.0,
  price_rand: 400,
}

fn study_of(instruments: [Instrument], stretches: [Stretch]) -> Study {
  Study { ..one_route(instruments, stretches), van: tail_heavy_van }
}

fn Plan.summary(self) -> Text {
  speeds = @cards.flat_map(card => card.legs.map(leg => leg.kmh))
  "{@fits.map(fit => fit.mount.name).join(" ")} {speeds}"
}

fn summary(study: Study, catalog: [Mount]) -> Text {
  make(study, catalog, 750).summary() catch _ { "no plan" }
}

test "on a smooth road, the cheapest mount that bears the weight is chosen" {
  weak = Mount { ..block, name: "Weak", rating_kg: 2.499, price_rand: 1 }
  shallow = Mount { ..cup, name: "Shallow", travel_mm: 6.0, price_rand: 1 }
  study = study_of([scope], [stretch(500, 12)])
  expect summary(study, [cone, weak, shallow, block, cup]) == "Block [12]"
  expect summary(study, [weak, shallow]) == "no plan"
}

test "on a smooth road, a mount may carry exactly its rating" {
  fridge = Instrument { ..scope, mass_kg: 30 }
  snug = Mount { ..cup, stiffness_n_per_mm: 11, rating_kg: 7.5 }
  expect summary(study_of([fridge], [stretch(500, 12)]), [snug]) == "Cup [12]"
}

test "an instrument that no mount bears is refused, however many combinations the others have" {
  anvil = Instrument { ..scope, name: "Anvil", mass_kg: 100 }
  study = study_of(List.filled(30, scope) + [anvil], [stretch(500, 12)])
  expect make(study, List.filled(60, cup), 750) fails :too_heavy([Instrument { name: "Anvil", .. }])
}

test "a dearer mount is chosen if it saves time" {
  study = study_of([scope], [washboard, holes])
  expect summary(study, [block, cup]) == "Cup [60, 15]"
  expect summary(study, [block, cup, cone]) == "Cone [60, 40]"
}

test "a mount that's only overloaded or bottomed out on the road is passed over" {
  study = study_of([scope], [holes])
  cheap = Mount { ..cone, name: "Cheap", price_rand: 1 }
  expect summary(study, [cone, cheap]).starts_with("Cheap")
  flawed = each(Mount { ..cheap, rating_kg: 2.6 }, Mount { ..cheap, travel_mm: 17.0 })
  expect summary(study, [cone, flawed]).starts_with("Cone")
  expect summary(study, [flawed]) == "no plan"
}

test "the reference model finds no harm at a plan's speeds" {
  fridge = Instrument { ..scope, mass_kg: 25, behind_front_axle_mm: 3900.0, shock_limit_g: 1.5 }
  sturdy = Mount { ..cone, name: "Sturdy", stiffness_n_per_mm: 4, rating_kg: 20 }
  plan = make(study_of([scope, fridge], [washboard, holes]), [block, cup, cone, sturdy], 750)
  for leg in plan.cards[0].legs {
    for at, peaks in reference.peaks(tail_heavy_van, leg.stretch, leg.kmh, plan.fits) {
      expect plan.fits[at].harm(peaks) is none
    }
  }
}

test "the reference model finds no harm along a whole card, in any loading" (seed: u32) {
  set_time_limit(120s)
  var rng = random.new(seed)
  stretches = draw_short_stretches(edit rng, 4, 40)
  shock_limit_g = 0.5 + rng.float()
  fridge = Instrument { ..scope, mass_kg: 25, behind_front_axle_mm: 3900.0, shock_limit_g }
  sturdy = Mount { ..cone, stiffness_n_per_mm: 4, rating_kg: 14, travel_mm: 35.0 }
  var study = study_of([fridge], stretches)
  if rng.chance(0.5) {
    study.loadings.push(draw_loading(edit rng, "Drawn", [fridge]))
  }

  plan = make(study, [sturdy], 750) catch _ { return }
  legs = plan.cards[0].legs.map(leg => (leg.stretch, leg.kmh))

  // The two models agree to 1%.
  for loading in study.loadings {
    (van, aboard) = reference.as_entered(tail_heavy_van, plan.fits, loading)
    expect aboard[0].strain(reference.peaks_in_one_piece(van, legs, aboard)[0]) <= 1.01
  }
}

test "harm that only shows once a mount is installed still counts" {
  // An X-ray machine is heavy enough to move the floor. On pads at 20 km/h, the screening finds
  // 1.743 g, but it's really 1.757 g.
  x_ray = Instrument { ..scope, mass_kg: 200, behind_front_axle_mm: 300.0, shock_limit_g: 1.75 }
  pad = Mount { ..cup, name: "Pad", stiffness_n_per_mm: 80, rating_kg: 200, travel_mm: 40.0 }
  soft = Mount { ..pad, name: "Soft", stiffness_n_per_mm: 25, travel_mm: 80.0, price_rand: 900 }
  study = study_of([x_ray], [Stretch { ..washboard, limit_kmh: 20 }])
  expect Screening(study, [soft, pad], 1000).propose()?.fits == [1]
  expect summary(study, [pad]) == "Pad [15]"
  expect summary(study, [soft, pad]) == "Soft [20]"
  var screening = Screening(study, [soft, pad], 1000)
  expect screening.favorite(study, 1000) == [Fit { instrument: x_ray, mount: soft }]
}

fn Plan.time_on_cards(self) -> Int { @cards.sum(card => card.micros()) }

fn score_of(study: Study, catalog: [Mount]) -> (Int, Int)? {
  plan = make(study, catalog, exhaustive.step) catch _ { return none }
  (plan.time_on_cards(), tryout.cents(plan.fits))
}

test "a plan is the quickest and then cheapest of all that are safe, if any is" (seed: u32) {
  set_time_limit(120s)
  (study, catalog) = exhaustive.draw(seed)
  all = exhaustive.combinations(study, catalog)
  expect score_of(study, catalog) == all.filter_map(fits => exhaustive.score(study, fits)).min()
}

test "with over 1,000 combinations, a mount that the screening turns down is still chosen" {
  // On pads, the screening finds 1.56 g, but it's really 1.13 g.
  x_ray = Instrument { ..scope, mass_kg: 200, behind_front_axle_mm: 4000.0, shock_limit_g: 1.3 }
  pad = Mount { ..cup, name: "Pad", stiffness_n_per_mm: 25, rating_kg: 200, travel_mm: 80.0 }
  sturdy = Instrument { ..scope, shock_limit_g: 50.0 }
  mounts = List.filled_by(10, at => Mount { ..cone, price_rand: 1 + Rand(at) }) + [pad]
  study = study_of([x_ray, sturdy, sturdy, sturdy], [Stretch { ..holes, limit_kmh: 5 }])
  expect summary(study, mounts) == "Pad Cone Cone Cone [5]"
}

test "if a join rules out all that's near the favorite, the tryouts start again elsewhere" {
  (scopes, catalog) = ([scope, scope], [tight_cup, cup])
  expect make(one_route(scopes, [swell]), catalog, 1000, 0).summary() == "Tight Tight [5]"
  expect make(one_route(scopes, [swell, swell]), catalog, 1000, 0).summary() == "Cup Cup [5, 5]"
}

test "with too many to try, a plan is as good as the favorite and as any one change" (seed: u32) {
  set_time_limit(120s)
  (study, catalog) = exhaustive.draw(seed)
  var screening = Screening(study, catalog, exhaustive.step)
  favorite = screening.favorite(study, exhaustive.step)
  plan = make(study, catalog, exhaustive.step, most_to_try: 0) catch _ {
    if favorite is some(fits) { expect exhaustive.score(study, fits) is none }
    return
  }

  score = (plan.time_on_cards(), tryout.cents(plan.fits))
  expect exhaustive.score(study, plan.fits) == score
  for fits in exhaustive.combinations(study, catalog) {
    changes = fits.count(fit => not plan.fits.has(fit))
    if (changes == 1 or favorite == fits) and exhaustive.score(study, fits) is some(rival) {
      expect score <= rival
    }
  }
}
