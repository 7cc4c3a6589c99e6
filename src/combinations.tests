import ./samples { cup, scope }

// Too heavy for a cup.
const anvil = Instrument { ..scope, name: "Anvil", mass_kg: 100 }
const strong = Mount { ..cup, name: "Strong", stiffness_n_per_mm: 40, rating_kg: 30 }

test "a combination has only mounts that can stand parked" {
  names = all([scope, anvil], [cup, strong]).map(fits => fits.map(fit => fit.mount.name).join(" "))
  expect names == ["Cup Strong", "Strong Strong"]
}

test "1,000 combinations are few enough to try, and 1,001 aren't" {
  weak = Mount { ..cup, rating_kg: 1 }
  expect can_try_all([scope, scope, scope], List.filled(10, cup) + [weak], most_to_try)
  expect not can_try_all(
    [scope, anvil],
    List.filled(7, strong) + List.filled(136, cup),
    most_to_try,
  )
}

test "any number are tried if just one instrument has a choice" {
  expect can_try_all([scope, anvil], List.filled(1001, cup) + [strong], most_to_try)
}

test "there are none if one instrument has no mount, however many the others have" {
  (crowd, catalog) = (List.filled(30, scope), List.filled(60, cup))
  expect not can_try_all(crowd, catalog, most_to_try)
  expect can_try_all(crowd + [anvil], catalog, most_to_try)
  expect all(crowd + [anvil], catalog).is_empty()
}
