// Drives the van over one stretch at one speed, in one loading, and records what that does to each
// Fit.
import ./chassis { Chassis, Push }
import ./course { Course, Trail }
import ./fit { Fit, Peaks, is_at_least }
import ./loading { Loading }
import ./riders { Riders }
import ./road { Road }
import ./run { Run, Watch }
import ./study { Kmh, Name, Stretch, Study }
import ./timestep { Micros }

part proofs/drive

// The van rolls on over level road for this long, since the worst swing may come after the last
// bump.
const run_out_seconds = 5.0

// Looking for harm, or for a chance to rest, takes longer than a step does, so a drive only looks
// this often.
const steps_per_look = 256

// How still the van has to be, in meters, to have settled and to rest. What's left of its bounce is
// carried from a rest into the next bump, so that asks for more.
const settled_within = 1e-9
const resting_within = 1e-12

pub type Cargo =
  // The fits are what's aboard, one for each instrument, and they push back on the floor.
  | installed
  // The fits are alternatives. None pushes back, so that a whole catalog can share one drive.
  | alternatives

// How the van is moving as it comes to a stretch, at the last time step before it.
pub type Arrival { chassis: Chassis, riders: Riders, trail: Trail }

// Everything about a drive but its road and its speed. With no `arrival`, the van starts settled.
pub data Rig {
  study: read Study,
  fits: [Fit],
  cargo: Cargo,
  step: Micros,
  loading: Loading = :as_weighed,
  arrival: Arrival? = none,
}

// The settled van as weighed, with each instrument on its mounts. Claims name this, so that a slip
// in `Rig.installed` can't change them too.
pub spec fn as_installed(study: Study, fits: [Fit], step: Micros) -> Rig {
  Rig { study, fits, cargo: :installed, step }
}

pub fn Rig.installed(study: Study, fits: [Fit], step: Micros) -> Rig {
  claim identical(result, as_installed(study, fits, step))

  Rig { study, fits, cargo: :installed, step }
}

pub fn Rig.arriving(self, arrival: Arrival?) -> Rig {
  from self

  Rig { study: @study, fits: @fits, cargo: @cargo, step: @step, loading: @loading, arrival }
}

// The settled van, in this loading.
pub fn Rig.loaded(self, loading: Loading) -> Rig {
  from self

  Rig { study: @study, fits: @fits, cargo: @cargo, step: @step, loading }
}

// How the van comes to the next stretch, once it has driven this one. It's none if the van has
// settled by then.
pub fn Rig.cross(self, stretch: Stretch, kmh: Kmh) -> Arrival? {
  drive = Drive(self, stretch, kmh)
  steps = drive.steps_to_join() else panic("a stretch's length has a range")
  var attempt = Attempt { drive, steps }
  attempt.go_on(steps)
  if attempt.drive.has_settled { none } else { attempt.drive.arrival(steps) }
}

// What the fit at this position is going through, `count` time steps into a drive.
pub spec fn Rig.reading(self, stretch: Stretch, kmh: Kmh, at: Size, count: Size) -> Peaks {
  opaque

  require at < @fits.size

  // A drive only fails to start if memory runs out, or the arrival is that of other fits.
  if not Drive(self, stretch, kmh) returns _ { return unknown }
  Drive(self, stretch, kmh).after(count).riders.reading(at, @fits[at].loaded(@loading))
}

const unknown = Peaks { shock_g: F64.nan(), load_kg: F64.nan(), deflection_mm: F64.nan() }

spec fn Drive.after(self, count: Size) -> Drive {
  claim result.kmh == @kmh and identical(result.fits, @fits)
  claim every fits: [Fit] {
    if @riders.carries(fits) { result.riders.carries(fits) }
  }

  if count == 0 { return self }
  var drive = @after(count - 1)
  drive.step(count)
  drive
}

// Whether each watched fit keeps all its limits at every time step of the whole drive.
pub spec fn Rig.is_harmless(self, stretch: Stretch, kmh: Kmh, watch: Watch) -> Bool {
  opaque

  every at in 0..@fits.size {
    if watch.includes(at) { @spares(stretch, kmh, at, @steps(stretch, kmh)) }
  }
}

spec fn Rig.spares(self, stretch: Stretch, kmh: Kmh, at: Size, steps: Size) -> Bool {
  require at < @fits.size

  every count in 0..=steps { @fits[at].withstands(@reading(stretch, kmh, at, count)) }
}

// Whether each of the run's peaks is the greatest reading in a drive's first `steps`.
pub spec fn Rig.is_recorded_by(self, run: Run, stretch: Stretch, steps: Size) -> Bool {
  opaque

  run.peaks.size == @fits.size
    and every at, peaks in run.peaks { @is_worst(peaks, stretch, run.kmh, at, steps) }
}

spec fn Rig.is_worst(
  self,
  peaks: Peaks,
  stretch: Stretch,
  kmh: Kmh,
  at: Size,
  steps: Size,
) -> Bool {
  require at < @fits.size

  (every count in 0..=steps { peaks.covers(@reading(stretch, kmh, at, count)) })
    and (any count in 0..=steps {
      is_at_least(@reading(stretch, kmh, at, count).shock_g, peaks.shock_g)
    })
    and (any count in 0..=steps {
      is_at_least(@reading(stretch, kmh, at, count).load_kg, peaks.load_kg)
    })
    and any count in 0..=steps {
      is_at_least(@reading(stretch, kmh, at, count).deflection_mm, peaks.deflection_mm)
    }
}

pub fn Rig.drive(self, stretch: Stretch, kmh: Kmh) -> Run {
  claim result.kmh == kmh and result.loading == @loading.name() and result.peaks.size == @fits.size

  // **The peaks cover every time step, and each was really reached.**
  claim @is_recorded_by(result, stretch, @steps(stretch, kmh))
  claim result.spares(@fits) == @is_harmless(stretch, kmh, :all)

  var attempt = Attempt(self, stretch, kmh)
  attempt.go_on(attempt.steps)
  attempt.run(self, stretch, kmh, :all)
}

// Peaks only grow, so this stops at the first harm that it sees, which is usually within the first
// few bumps. The rigs take turns, so that finding one's harm never waits for another's whole drive.
pub fn are_safe(rigs: [Rig], stretch: Stretch, kmh: Kmh, watch: Watch = :all) -> Bool {
  // **Stopping early never changes the verdict.**
  claim result == every rig in rigs { rig.is_harmless(stretch, kmh, watch) }

  var attempts = rigs.map(rig => Attempt(rig, stretch, kmh))
  loop {
    invariant attempts.size == rigs.size
      and every at, rig in rigs { attempts[at].is_of(rig, stretch, kmh) }

    for at, rig in rigs {
      attempts[at].go_on(steps_per_look)
      if watch.sees_harm(attempts[at].run(rig, stretch, kmh, watch), rig.fits) { return false }
    }

    if attempts.all(attempt => attempt.is_over()) { return true }
  }
}

// A drive that has taken `count` of its `steps`.
type Attempt { drive: Drive, steps: Size, count: Size = 0 }

spec fn Attempt.is_of(self, rig: Rig, stretch: Stretch, kmh: Kmh) -> Bool {
  Drive(rig, stretch, kmh) returns _
    and identical(@drive, Drive(rig, stretch, kmh).after(@count))
    and @count <= @steps
    and @steps == rig.steps(stretch, kmh)
}

fn Attempt.new(rig: Rig, stretch: Stretch, kmh: Kmh) -> Attempt {
  claim result.is_of(rig, stretch, kmh) and result.count == 0

  drive = Drive(rig, stretch, kmh)
  Attempt { steps: drive.count_steps() else panic("a stretch's length has a range"), drive }
}

fn Attempt.is_over(self) -> Bool { @count >= @steps or @drive.has_settled }

// Takes this many more time steps, or those that are left, and goes on to the end of any rest.
fn Attempt.go_on(edit self, more: Size) {
  claim @steps == old @steps and (@is_over() or @count >= old @count + more)
  claim every start: Drive {
    if old @count <= @steps and identical(old @drive, start.after(old @count)) {
      @count <= @steps and identical(@drive, start.after(@count))
    }
  }

  last = min(@count + more, @steps)
  while @count < last and not @drive.has_settled {
    @count += 1
    @drive.step(@count)
    rested = max(@count, min(@drive.rests_through, @steps))
    prove every start: Drive {
      if identical(@drive, start.after(@count)) { identical(@drive, start.after(rested)) }
    } by {
      idle_van_stays(start, @count, rested)
    }

    @count = rested
  }
}

// What the drive has done so far.
fn Attempt.run(self, rig: Rig, stretch: Stretch, kmh: Kmh, watch: Watch) -> Run {
  proved require @is_of(rig, stretch, kmh)
  claim result.kmh == kmh and result.loading == rig.loading.name()
  claim result.peaks.size == rig.fits.size
  claim if @is_over() { rig.is_recorded_by(result, stretch, rig.steps(stretch, kmh)) }
  claim if @is_over() or watch.finds_harm(result, rig.fits) {
    watch.finds_harm(result, rig.fits) == not rig.is_harmless(stretch, kmh, watch)
  }

  spec covered = if @drive.has_settled { @steps } else { @count }
  proof idle_van_stays(Drive(rig, stretch, kmh), @count, covered)
  run = @drive.run(rig.loading.name())
  prove every at in 0..rig.fits.size { rig.is_worst(run.peaks[at], stretch, kmh, at, covered) } by {
    peaks_are_the_worst(rig, stretch, kmh, at, covered)
  }

  proof peaks_settle_harm(rig, stretch, run, covered, watch)
  run
}

// How many time steps a whole drive takes.
pub spec fn Rig.steps(self, stretch: Stretch, kmh: Kmh) -> Size {
  opaque

  if Drive(self, stretch, kmh) returns _ {
    Drive(self, stretch, kmh).count_steps() else 0
  } else {
    0
  }
}

// A drive in progress.
type Drive {
  course: Course,
  kmh: Kmh,
  seconds: F64,  // of one time step
  cargo: Cargo,
  fits: List<Fit>,  // with the loading's masses
  chassis: Chassis,
  riders: Riders,
  wheels_lift: Bool = false,
  // Once the van is still, with only level road ahead, nothing more happens to it. So a long smooth
  // stretch costs no more than a short one.
  has_settled: Bool = false,
  // Nor does anything happen between potholes, once it's still. The time steps up to this one
  // change nothing, so they needn't be taken. The clock runs on, and it meets the next bump as it
  // would have.
  rests_through: Int = 0,
}

// The front axle is at the start of the stretch, or less than a time step short of it.
fn Drive.new(rig: Rig, stretch: Stretch, kmh: Kmh) -> Drive {
  claim result.kmh == kmh and result.riders.are_fresh(result.fits)
  claim result.fits.size == rig.fits.size
    and every at, fit in rig.fits { identical(result.fits[at], fit.loaded(rig.loading)) }

  road = Road(stretch, rig.study.van.tire_radius_mm)
  chassis = rig.arrival?.chassis else Chassis(rig.study, rig.loading)
  fits = rig.fits.map(fit => fit.loaded(rig.loading))
  var riders = Riders(fits, chassis)
  if rig.arrival is some(arrival) { riders.resume(arrival.riders) }
  Drive {
    course: Course(rig.arrival?.trail else Trail(), road, kmh, chassis.wheelbase()),
    kmh,
    seconds: F64(rig.step) / 1e6,
    cargo: rig.cargo,
    fits,
    chassis,
    riders,
  }
}

// Takes the time step with this number, counting from 1.
fn Drive.step(edit self, count: Size) {
  claim never panics

  if @is_idle(count) { return }
  push = match @cargo {
    :installed => @riders.push()
    :alternatives => Push {}
  }

  front_at = @course.front_at(F64(count) * @seconds)
  @chassis.step(@course, front_at, push, @seconds)
  @wheels_lift = @wheels_lift or @chassis.has_wheels_in_air()
  @riders.step(@chassis.bounce.acceleration, @chassis.pitch.acceleration, @seconds)
  @has_settled = front_at >= @course.level_from and @is_still(settled_within)
  if count % steps_per_look == 0 and @is_still(resting_within) {
    // It wakes a step early, in case of rounding.
    wakes_at = min(@course.level_until(front_at), @course.level_from)
    if @steps_to(wakes_at) is some(steps) { @rests_through = steps - 1 }
  }
}

// Whether the time step with this number would change nothing.
fn Drive.is_idle(self, count: Size) -> Bool { @has_settled or count <= @rests_through }

fn Drive.is_still(self, within: F64) -> Bool {
  @chassis.is_still(within) and @riders.are_still(within)
}

fn Drive.run(self, loading: Name) -> Run {
  peaks = List.filled_by(@fits.size, at => @riders.peaks(at, @fits[at]))
  Run { kmh: @kmh, loading, peaks, wheels_lift: @wheels_lift }
}

fn Drive.count_steps(self) -> Size? {
  claim never panics

  duration = @course.seconds_to(@course.length + @chassis.wheelbase()) + run_out_seconds
  Size.of(try (duration / @seconds).ceil().to_int())
}

// How many time steps come before the front axle leaves the stretch.
fn Drive.steps_to_join(self) -> Size? { @steps_to(@course.length) }

fn Drive.steps_to(self, meters: F64) -> Size? {
  Size.of(try (@course.seconds_to(meters) / @seconds).floor().to_int())
}

// `count` is the time step that it has just taken.
fn Drive.arrival(self, count: Size) -> Arrival {
  Arrival { chassis: @chassis, riders: @riders, trail: @course.trail(F64(count) * @seconds) }
}
