import ./samples { one_route, scope, scope_on_cups, stretch }
import ./study { Ripples }

test "speeds go up by fives, and end at the posted limit" {
  expect speeds(20) == [5, 10, 15, 20] and speeds(12) == [5, 10, 12] and speeds(3) == [3]
}

test "a card warns of whole speeds from 5 km/h up to its own" {
  expect speeds_under(8) == [5, 6, 7] and speeds_under(5).is_empty() and speeds_under(3).is_empty()
}

test "every stretch of every route is driven at each of its speeds" {
  rippled = stretch(5, 12, Ripples { spacing_mm: 700, depth_mm: 20.0 })
  var study = one_route([scope], [stretch(100, 5), rippled])
  study.routes.push(Route { name: "Spur", stretches: [stretch(100, 10)] })
  rig = Rig.installed(study, [scope_on_cups], 1000)
  trials = survey(rig)
  driven = trials.map(route => route.map(trial => trial.outcomes.map(outcome => outcome.kmh)))
  expect "{driven}" == "[[[5], [5, 10, 12]], [[5, 10]]]"
  expect trials[0][1].outcomes[2].runs == [rig.drive(rippled, 12)]
}
