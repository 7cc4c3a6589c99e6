// Moves the van and its instruments along the course, by one time step.
part of drive

// The van rolls on over level road for this long, since the worst swing may come after the last
// bump.
const run_out_seconds = 5.0

// How the van is moving as it comes to a stretch, at the last time step before it.
pub type Arrival { chassis: Chassis, riders: Riders, trail: Trail }

// A drive in progress.
type Drive {
  course: Course,
  kmh: Kmh,
  seconds: F64,  // of one time step
  cargo: Cargo,
  fits: List<Fit>,  // with the loading's masses
  chassis: Chassis,
  riders: Riders,
  wheels_lift: Bool = false,
  stillness: Stillness = :moving,
}

// The front axle is at the start of the stretch, or less than a time step short of it.
fn Drive.new(rig: Rig, stretch: Stretch, kmh: Kmh) -> Drive {
  claim result.kmh == kmh and result.riders.are_fresh(result.fits)
  claim result.fits.size == rig.fits.size
    and every at, fit in rig.fits { identical(result.fits[at], fit.loaded(rig.loading)) }

  road = Road(stretch, rig.study.van.tire_radius_mm)
  chassis = rig.arrival?.chassis else Chassis(rig.study, rig.loading)
  fits = rig.fits.map(fit => fit.loaded(rig.loading))
  var riders = Riders(fits, chassis)
  if rig.arrival is some(arrival) { riders.resume(arrival.riders) }
  Drive {
    course: Course(rig.arrival?.trail else Trail(), road, kmh, chassis.wheelbase()),
    kmh,
    seconds: F64(rig.step) / 1e6,
    cargo: rig.cargo,
    fits,
    chassis,
    riders,
  }
}

// Takes the time step with this number, counting from 1.
fn Drive.step(edit self, count: Size) {
  claim never panics

  if @is_idle(count) { return }
  front_at = @course.front_at(F64(count) * @seconds)
  @move_to(front_at)
  @stillness = @stillness_after(count, front_at)
}

// The physics of one time step, at the end of which the front axle is here. The program spends
// nearly all its time in this, so it's inline.
inline fn Drive.move_to(edit self, front_at: F64) {
  push = match @cargo {
    :installed => @riders.push()
    :alternatives => Push {}
  }

  @chassis.step(@course, front_at, push, @seconds)
  @wheels_lift = @wheels_lift or @chassis.has_wheels_in_air()
  @riders.step(@chassis.bounce.acceleration, @chassis.pitch.acceleration, @seconds)
}

fn Drive.run(self, loading: Name) -> Run {
  peaks = List.filled_by(@fits.size, at => @riders.peaks(at, @fits[at]))
  Run { kmh: @kmh, loading, peaks, wheels_lift: @wheels_lift }
}

fn Drive.count_steps(self) -> Size? {
  claim never panics

  duration = @course.seconds_to(@course.length + @chassis.wheelbase()) + run_out_seconds
  Size.of(try (duration / @seconds).ceil().to_int())
}

// How many time steps come before the front axle leaves the stretch.
fn Drive.steps_to_join(self) -> Size? { @steps_to(@course.length) }

fn Drive.steps_to(self, meters: F64) -> Size? {
  Size.of(try (@course.seconds_to(meters) / @seconds).floor().to_int())
}

// `count` is the time step that it has just taken.
fn Drive.arrival(self, count: Size) -> Arrival {
  Arrival { chassis: @chassis, riders: @riders, trail: @course.trail(F64(count) * @seconds) }
}
