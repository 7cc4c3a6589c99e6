const spring = Spring { rate: 100.0, damping: 3.0, low_stop: -1.0, high_stop: 2.0 }

test "a spring is ten times as stiff past either stop" {
  expect spring.force(2.0, 0.0) == 200.0 and spring.force(2.5, 0.0) == 700.0
  expect spring.force(-1.0, 0.0) == -100.0 and spring.force(-1.5, 0.0) == -600.0
  expect spring.force(1.0, -2.0) == 94.0
}

// Returns how far off the stepped position is, 3 s after letting go of x'' = -x - 1.2 x' from 1.
fn error_with(steps: Int) -> F64 {
  seconds = 3.0 / F64(steps)
  var mass = Motion { position: 1.0, acceleration: -1.0 }
  for _ in 0..steps {
    mass.predict(seconds)
    mass.correct(-mass.position - 1.2 * mass.velocity, seconds)
  }

  exact = (-0.6 * 3.0).exp() * ((0.8 * 3.0).cos() + 0.75 * (0.8 * 3.0).sin())
  (mass.position - exact).abs()
}

test "halving the step quarters the error" {
  expect error_with(100) < 0.03 * 0.03
  expect 3.8 < error_with(100) / error_with(200) < 4.2
}
