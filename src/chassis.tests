import math { tau }
import ./samples { course_of, even_van, is_within, one_route, scope, stretch, tail_heavy_van }
import ./study { Potholes, Ripples, Stretch, Van }

const step_seconds = 0.0005

// The van's axle loads are raised to carry a scope, so its body has the mass that it would alone.
fn parked(van: Van) -> Chassis {
  front = Axle { ..van.front, load_kg: van.front.load_kg + 5.0 }
  rear = Axle { ..van.rear, load_kg: van.rear.load_kg + 5.0 }
  Chassis(Study { ..one_route([scope], [stretch(1)]), van: Van { ..van, front, rear } })
}

// Drives at `speed` m/s for `seconds`, and shows each state to `watch` with its time.
fn roll(van: Van, over: Stretch, speed: F64, seconds: Int, watch: fn(F64, Chassis)) {
  road = course_of(over, van)
  var chassis = parked(van)
  for step in 1..=seconds * 2000 {
    time = F64(step) * step_seconds
    chassis.step(road, speed * time, Push {}, step_seconds)
    watch(time, chassis)
  }
}

test "a van on a level road stays still" {
  roll(tail_heavy_van, stretch(100), 20.0, 1, (_, chassis) => {
    expect chassis.bounce == Motion {} and chassis.pitch == Motion {}
    expect not chassis.has_wheels_in_air()
  })
}

test "the center of mass is nearer the heavier axle" {
  chassis = parked(tail_heavy_van)
  expect is_within(1e-9, chassis.lever(0.0) * 1450.0, -chassis.lever(3600.0) * 1900.0)
  expect is_within(1e-9, chassis.wheelbase(), 3.6)
}

// The textbook ratio of the body's motion to the road's, for one end of `even_van`.
fn quarter_car_gain(hertz: F64) -> F64 {
  (body, wheel, spring, damper, tire) = (1450.0, 150.0, 120e3, 7000.0, 700e3)
  w = tau * hertz
  real = (spring - body * w * w) * (tire - wheel * w * w) - body * w * w * spring
  imaginary = damper * w * (tire - (body + wheel) * w * w)
  tire * spring.hypot(damper * w) / real.hypot(imaginary)
}

// Returns the settled amplitudes of bounce and pitch on ripples that are 4 mm deep.
fn amplitudes(spacing_mm: Int, hertz: F64) -> (F64, F64) {
  rippled = stretch(1000, ripples: Ripples { spacing_mm, depth_mm: 4.0 })
  var bounce = 0.0, pitch = 0.0
  roll(even_van, rippled, hertz * F64(spacing_mm) / 1000.0, 14, (time, chassis) => {
    if time > 12.0 {
      bounce = max(bounce, chassis.bounce.velocity.abs() / (tau * hertz))
      pitch = max(pitch, chassis.pitch.velocity.abs() / (tau * hertz))
    }
  })

  (bounce, pitch)
}

test "ripples that lift both axles together only bounce the van, by the textbook amount" {
  hertz = each(1.3, 5.0, 11.0, 25.0)
  (bounce, pitch) = amplitudes(900, hertz)
  expect is_within(0.5, bounce, 0.002 * quarter_car_gain(hertz)) and pitch < 1e-7
}

test "ripples that lift the axles in turn only pitch the van" {
  hertz = each(1.3, 11.0)
  (bounce, pitch) = amplitudes(800, hertz)
  expect is_within(0.5, pitch * 1.8, 0.002 * quarter_car_gain(hertz)) and bounce < 1e-7
}

test "a van that runs off a ledge falls freely, nose first" {
  // The ledge is 1 m in, so at 50 m/s both axles are over it by 0.1 s.
  ledge = stretch(100, potholes: Potholes { count: 1, length_mm: 98_000, depth_mm: 1000.0 })
  roll(even_van, ledge, 50.0, 1, (time, chassis) => {
    if 0.1 < time < 0.4 {
      wheels = chassis.front.hop.acceleration + chassis.rear.hop.acceleration

      // The 10 kg scope doesn't push back here, so its weight stays on the floor.
      falling = (2900.0 * chassis.bounce.acceleration + 150.0 * wheels) / 3210.0
      expect chassis.has_wheels_in_air() and is_within(1e-6, falling, -gravity)
      expect chassis.pitch.position < 0.0
    }
  })
}

test "either axle counts when it alone leaves the ground" {
  // The pothole is 4 m in, and the rear axle is 3.6 m behind the front one.
  holed = stretch(10, potholes: Potholes { count: 1, length_mm: 2000, depth_mm: 100.0 })
  road = course_of(holed, even_van)
  (front_at, is_front) = each((5.0, true), (8.6, false))
  var chassis = parked(even_van)
  chassis.step(road, front_at, Push {}, step_seconds)
  expect chassis.front.is_airborne == is_front and chassis.rear.is_airborne != is_front
  expect chassis.has_wheels_in_air()
}

test "a push on the floor moves the body by its mass and its inertia" {
  var chassis = parked(tail_heavy_van)
  road = course_of(stretch(100), tail_heavy_van)
  chassis.step(road, 0.0, Push { force: 3350.0, moment: -14_000.0 }, step_seconds)
  expect chassis.bounce.acceleration == 1.0 and chassis.pitch.acceleration == -2.0
}
