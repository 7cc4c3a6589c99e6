// Drives the van over one stretch at one speed, and records what that does to each Fit.
import ./chassis { Chassis, Push }
import ./fit { Fit, Peaks }
import ./riders { Riders }
import ./road { Road }
import ./study { Kmh, Stretch, Study }
import ./timestep { Micros }

// The van rolls on over level road for this long, since the worst swing may come after the last
// bump.
const run_out_seconds = 5.0

// Looking for harm takes longer than a step does, so a drive only looks this often.
const steps_per_look = 256

// `peaks` has an entry for each Fit, in their order.
pub data Run { kmh: Kmh, peaks: List<Peaks>, wheels_lift: Bool }

// Whether the run did no harm to any of the fits that were on it.
pub fn Run.is_safe(self, fits: [Fit]) -> Bool {
  require @peaks.size == fits.size
  claim result == @spares(fits)

  for at, fit in fits {
    if fit.harm(@peaks[at]) is not none { return false }
  }

  true
}

pub spec fn Run.spares(self, fits: [Fit]) -> Bool {
  @peaks.size == fits.size and every at, fit in fits { fit.withstands(@peaks[at]) }
}

// Whose harm counts: that of every fit, or just that of the one at this position.
pub type Watch = all | only(Size)

pub fn Watch.among(self, fits: [Fit]) -> [Fit] {
  match self {
    :all => fits
    :only(at) => fits[at..at + 1]
  }
}

pub fn Watch.sees_harm(self, run: Run, fits: [Fit]) -> Bool {
  match self {
    :all => not run.is_safe(fits)
    :only(at) => fits[at].harm(run.peaks[at]) is not none
  }
}

pub type Cargo =
  // The fits are what's aboard, one for each instrument, and they push back on the floor.
  | installed
  // The fits are alternatives. None pushes back, so that a whole catalog can share one drive.
  | alternatives

// Everything about a drive but its road and its speed.
pub data Rig { study: read Study, fits: [Fit], cargo: Cargo, step: Micros }

pub fn Rig.drive(self, stretch: Stretch, kmh: Kmh) -> Run {
  claim result.kmh == kmh and result.peaks.size == @fits.size

  @drive_until(stretch, kmh, _ => false)
}

// Whether `drive` would do no harm. Peaks only grow, so this stops at the first harm that it sees,
// which is usually within the first few bumps.
pub fn Rig.is_safe(self, stretch: Stretch, kmh: Kmh, watch: Watch = :all) -> Bool {
  run = @drive_until(stretch, kmh, so_far => watch.sees_harm(so_far, @fits))
  not watch.sees_harm(run, @fits)
}

// The van starts settled, with its front axle at the start of the stretch.
fn Rig.drive_until(self, stretch: Stretch, kmh: Kmh, should_stop: fn(Run) -> Bool) -> Run {
  claim result.kmh == kmh and result.peaks.size == @fits.size

  road = Road(stretch, @study.van.tire_radius_mm)
  var chassis = Chassis(@study), wheels_lift = false
  var riders = Riders(@fits, chassis)
  seconds = F64(@step) / 1e6
  speed = F64(kmh) / 3.6
  duration = (road.rough_until() + chassis.wheelbase()) / speed + run_out_seconds
  steps = (duration / seconds).ceil().to_int() else panic("a stretch's length has a range")
  for count in 1..=steps {
    push = match @cargo {
      :installed => riders.push()
      :alternatives => Push {}
    }

    chassis.step(road, F64(count) * seconds * speed, push, seconds)
    wheels_lift = wheels_lift or chassis.has_wheels_in_air()
    riders.step(chassis.bounce.acceleration, chassis.pitch.acceleration, seconds)
    if count % steps_per_look == 0 and should_stop(@run(kmh, riders, wheels_lift)) { break }
  }

  @run(kmh, riders, wheels_lift)
}

fn Rig.run(self, kmh: Kmh, riders: Riders, wheels_lift: Bool) -> Run {
  Run { kmh, peaks: List.filled_by(@fits.size, at => riders.peaks(at, @fits[at])), wheels_lift }
}
