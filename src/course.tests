import ./samples { stretch }
import ./study { Meters, Potholes, Ripples, Stretch }

const wheelbase = 3.5

fn rough(length_m: Meters, kmh: Kmh) -> Stretch {
  stretch(length_m, kmh, potholes: Potholes { count: 1, length_mm: 1000, depth_mm: 50.0 })
}

// The course of the last of these stretches, each at its posted limit.
fn last_of(stretches: [Stretch]) -> Course {
  trail = if stretches.size == 1 {
    Trail()
  } else {
    last_of(stretches[..stretches.size - 1]).trail(0.0)
  }

  last = stretches[stretches.size - 1]
  Course(trail, Road(last, 350.0), last.limit_kmh, wheelbase)
}

fn Course.kmh_at(self, meters: F64) -> F64 {
  ((@front_at(@seconds_to(meters) + 0.001) - meters) * 3600.0).round()
}

test "the slowest rough stretch under the van sets its speed" {
  speeding_up = last_of([rough(10, 20), rough(1, 30), rough(10, 50)])
  expect [0.0, 2.4, 2.6, 3.4, 3.6].map(at => speeding_up.kmh_at(at))
    == [20.0, 20.0, 30.0, 30.0, 50.0]
  expect last_of([rough(10, 50), rough(10, 20)]).kmh_at(0.0) == 20.0
}

test "a smooth stretch only sets the speed if none under the van is rough" {
  expect last_of([stretch(10, 10), rough(10, 50)]).kmh_at(0.0) == 50.0
  leaving = last_of([rough(10, 50), stretch(1, 10), stretch(10, 30)])
  expect [2.4, 2.6, 3.6].map(at => leaving.kmh_at(at)) == [50.0, 10.0, 30.0]
}

test "a stretch begins where the last ripple before it ends" {
  // The 10 m take 13 ripples, and the last has its trough 0.4 m before its end.
  course =
    last_of([stretch(10, ripples: Ripples { spacing_mm: 800, depth_mm: 30.0 }), rough(2, 60)])
  expect (course.dip(-0.4) - 0.03).abs() < 1e-9 and course.dip(0.0) == 0.0
  expect course.dip(1.0) == 0.05 and course.dip(3.0) == 0.0
}

test "level road ends where either axle meets a pothole, even one of the stretch before" {
  // The potholes are from 1.5 m to 0.5 m before the join, and from 9.5 m to 10.5 m after it.
  course = last_of([rough(2, 60), rough(20, 60)])
  expect [0.0, 3.1, 10.6, 14.1].map(at => course.level_until(at))
    == [2.0, 9.5, 13.0, F64.infinity()]
}
