import ./samples { cup, scope }

// Too heavy for a cup.
const anvil = Instrument { ..scope, name: "Anvil", mass_kg: 100 }

test "a combination has only mounts that can stand parked" {
  strong = Mount { ..cup, name: "Strong", stiffness_n_per_mm: 40, rating_kg: 30 }
  names = all([scope, anvil], [cup, strong]).map(fits => fits.map(fit => fit.mount.name).join(" "))
  expect names == ["Cup Strong", "Strong Strong"]
}

test "1,000 combinations are few enough to try, and 1,001 aren't" {
  weak = Mount { ..cup, rating_kg: 1 }
  expect are_at_most(most_to_try, [scope, scope, scope], List.filled(10, cup) + [weak])
  expect not are_at_most(most_to_try, [scope], List.filled(1001, cup))
}

test "there are none if one instrument has no mount, however many the others have" {
  (crowd, catalog) = (List.filled(30, scope), List.filled(60, cup))
  expect not are_at_most(most_to_try, crowd, catalog)
  expect are_at_most(most_to_try, crowd + [anvil], catalog)
  expect all(crowd + [anvil], catalog).is_empty()
}
