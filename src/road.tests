fn ten_meters(ripples: Ripples?, potholes: Potholes?) -> Road {
  Road(Stretch { name: "Test", length_m: 10, limit_kmh: 60, ripples, potholes }, 500.0)
}

fn Road.dips_by(self, at: F64, depth: F64) -> Bool { (@dip(at) - depth).abs() < 1e-9 }

const washboard = Ripples { spacing_mm: 800, depth_mm: 30.0 }

test "a smooth stretch has nothing to drive over" {
  road = ten_meters(none, none)
  expect not road.is_rough() and road.length() == 10.0 and road.dip(5.0) == 0.0
}

test "ripples start and end on a crest" {
  road = ten_meters(washboard, none)
  expect road.dips_by(each(-0.4, 0.0, 0.8, 10.4, 10.8), 0.0)
  expect road.dips_by(0.2, 0.015) and road.dips_by(0.4, 0.03) and road.dips_by(10.0, 0.03)
  expect (road.length() - 10.4).abs() < 1e-9
}

test "a wheel reaches the bottom of each long pothole" {
  road = ten_meters(none, Potholes { count: 2, length_mm: 2000, depth_mm: 150.0 })
  expect road.dips_by(each(1.9, 2.5, 7.5), 0.15)
  expect road.dips_by(each(-2.5, 1.5, 5.0, 8.5, 12.5), 0.0)

  // The edge is 0.3 m away and the radius is 0.5 m, which leaves the hub 0.4 m above the edge.
  expect road.dips_by(1.8, 0.1) and road.dips_by(3.2, 0.1)
}

test "a wheel bridges a short pothole" {
  road = ten_meters(none, Potholes { count: 1, length_mm: 600, depth_mm: each(150.0, 900.0) })
  expect road.dips_by(5.0, 0.1)
}

test "a pothole among ripples adds to their depth" {
  road = ten_meters(washboard, Potholes { count: 1, length_mm: 2000, depth_mm: 50.0 })
  expect road.dips_by(5.2, 0.08) and (road.length() - 10.4).abs() < 1e-9
}

test "the road is level up to the next pothole's edge, and for good after the last" {
  road = ten_meters(none, Potholes { count: 2, length_mm: 2000, depth_mm: 150.0 })
  expect [-20.0, 1.0, 2.0, 3.0, 3.6, 8.0, 8.6].map(at => road.level_until(at))
    == [1.5, 1.5, 2.0, 3.0, 6.5, 8.0, F64.infinity()]
}

test "ripples are only level if they have no depth" {
  expect [-1.0, 10.2, 10.5].map(at => ten_meters(washboard, none).level_until(at))
    == [0.0, 10.2, F64.infinity()]
  expect ten_meters(Ripples { ..washboard, depth_mm: 0.0 }, none).level_until(0.0) == F64.infinity()
}

test "no road dips by more than its ripples and potholes together" (stretch: Stretch, mm: u32) {
  deepest_mm = (stretch.ripples?.depth_mm else 0.0) + (stretch.potholes?.depth_mm else 0.0)
  dip = Road(stretch, 350.0).dip(F64(Int(mm) % (stretch.length_m * 1000)) / 1000.0)
  expect 0.0 <= dip <= deepest_mm / 1000.0 + 1e-12
}
