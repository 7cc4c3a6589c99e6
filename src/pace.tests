import random
import ./exhaustive

test "a trip takes the slow model's time, whatever was expected, unless too long" (seed: u32) {
  (study, catalog) = exhaustive.draw(seed)
  var rng = random.new(seed)
  fits = rng.choice(exhaustive.combinations(study, catalog)) else return
  rig = Rig.installed(study, fits, exhaustive.step)
  likely = study.routes.map(route => {
    route.stretches.map(road => survey.speeds(road.limit_kmh).filter(_ => rng.chance(0.5)))
  })

  expected = exhaustive.score(study, fits).map(score => score.0)
  expect trip_micros(rig, likely, none) == expected
  if expected is some(micros) {
    expect trip_micros(rig, likely, micros) == micros
    expect trip_micros(rig, likely, micros - 1) is none
  }
}
