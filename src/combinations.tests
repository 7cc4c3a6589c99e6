import ./catalog { KeptMount }
import ./loading { InstrumentMass }
import ./samples { cup, old_pad, one_route, scope, stretch, with_masses }

// Too heavy for a cup.
const anvil = Instrument { ..scope, name: "Anvil", mass_kg: 100 }
const strong = Mount { ..cup, name: "Strong", stiffness_n_per_mm: 40, rating_kg: 30 }

// The roads have no part in which combinations there are.
fn carrying(instruments: [Instrument]) -> Study { one_route(instruments, [stretch(100)]) }

test "a combination has only mounts that can stand parked" {
  names = all(carrying([scope, anvil]), [cup, strong])
    .map(fits => fits.map(fit => fit.mount.name).join(" "))
  expect names == ["Cup Strong", "Strong Strong"]
}

test "1,000 combinations are few enough to try, and 1,001 aren't" {
  weak = Mount { ..cup, rating_kg: 1 }
  expect can_try_all(carrying([scope, scope, scope]), List.filled(10, cup) + [weak], most_to_try)
  catalog = List.filled(7, strong) + List.filled(136, cup)
  expect not can_try_all(carrying([scope, anvil]), catalog, most_to_try)
}

test "any number of combinations are tried if just one instrument has a choice" {
  expect can_try_all(carrying([scope, anvil]), List.filled(1001, cup) + [strong], most_to_try)
}

test "30 instruments on 60 mounts are too many to try, and one that no mount bears is named" {
  (crowd, catalog) = (List.filled(30, scope), List.filled(60, cup))
  expect not can_try_all(carrying(crowd), catalog, most_to_try)
  expect too_heavy(carrying(crowd), catalog).is_empty()
  expect too_heavy(carrying(crowd + [anvil]), catalog) == [anvil]
}

test "a mount only counts if it can stand parked in every loading" {
  // At 30 kg the scope sags onto a cup's stops, and at 40 kg it's over the rating too.
  masses = [InstrumentMass { name: "Scope", mass_kg: each(30, 40) }]
  var one = carrying([scope]), three = carrying([scope, scope, scope])
  catalog = List.filled(10, strong) + [cup]
  expect not can_try_all(three, catalog, most_to_try)

  stocked = with_masses("Stocked", one.van, masses)
  one.loadings.push(stocked)
  three.loadings.push(stocked)
  expect all(one, [cup, strong]) == [[Fit { instrument: scope, mount: strong }]]
  expect can_try_all(three, catalog, most_to_try)
}

const keeper = Instrument { ..scope, name: "Keeper", keep: old_pad }

test "kept mounts are their instrument's only choice, and no other's" {
  names = all(carrying([scope, keeper]), [cup, strong])
    .map(fits => fits.map(fit => fit.mount_name()).join(", "))
  expect names == ["Cup, Old pad (kept)", "Strong, Old pad (kept)"]
  expect can_try_all(carrying([scope, keeper, scope, scope]), List.filled(10, cup), most_to_try)
}

test "the catalog doesn't stand in for kept mounts that can't stand parked" {
  sagging = Instrument { ..keeper, keep: KeptMount { ..old_pad, travel_mm: 2.0 } }
  expect too_heavy(carrying([sagging]), [cup, strong]) == [sagging]
}
