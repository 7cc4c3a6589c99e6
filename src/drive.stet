// Drives the van over one stretch at one speed, and records what that does to each Fit.
import ./chassis { Chassis, Push }
import ./fit { Fit, Peaks }
import ./motion { Motion, Spring, gravity }
import ./road { Road }
import ./study { Kmh, Stretch, Study }
import ./timestep { Micros }

// The van rolls on over level road for this long, since the worst swing may come after the last
// bump.
const run_out_seconds = 5.0

// `peaks` has an entry for each Fit, in their order.
pub data Run { kmh: Kmh, peaks: List<Peaks>, wheels_lift: Bool }

// Whether the run did no harm to any of the fits that were on it.
pub fn Run.is_safe(self, fits: [Fit]) -> Bool {
  require @peaks.size == fits.size
  claim result == every at, fit in fits { fit.withstands(@peaks[at]) }

  for at, fit in fits {
    if fit.harm(@peaks[at]) is not none { return false }
  }

  true
}

pub type Cargo =
  // The fits are what's aboard, one for each instrument, and they push back on the floor.
  | installed
  // The fits are alternatives. None pushes back, so that a whole catalog can share one drive.
  | alternatives

// Everything about a drive but its road and its speed.
pub data Rig { study: read Study, fits: [Fit], cargo: Cargo, step: Micros }

// The van starts settled, with its front axle at the start of the stretch.
pub fn Rig.drive(self, stretch: Stretch, kmh: Kmh) -> Run {
  claim result.kmh == kmh and result.peaks.size == @fits.size

  road = Road(stretch, @study.van.tire_radius_mm)
  var chassis = Chassis(@study), wheels_lift = false
  var riders = @fits.map(fit => Rider(fit, chassis))
  seconds = F64(@step) / 1e6
  speed = F64(kmh) / 3.6
  duration = (road.rough_until() + chassis.wheelbase()) / speed + run_out_seconds
  steps = (duration / seconds).ceil().to_int() else panic("a stretch's length has a range")
  for count in 1..=steps {
    push = match @cargo {
      :installed => push_of(riders)
      :alternatives => Push {}
    }

    chassis.step(road, F64(count) * seconds * speed, push, seconds)
    wheels_lift = wheels_lift or chassis.has_wheels_in_air()
    for edit rider in riders {
      rider.step(chassis.bounce.acceleration, chassis.pitch.acceleration, seconds)
    }
  }

  Run { kmh, peaks: List.filled_by(@fits.size, at => riders[at].peaks(@fits[at])), wheels_lift }
}

// A Fit in motion. It's kept half a step ahead of the chassis, predicted but not yet corrected,
// since the chassis needs its force first.
type Rider {
  lever: F64,
  per_kg: F64,
  weight: F64,
  mounts: Spring,
  squeeze: Motion,  // from the mounts' unloaded height
  force: F64,
  peak_squeeze: F64,
  least_force: F64,
  most_force: F64,
}

fn Rider.new(fit: Fit, chassis: Chassis) -> Rider {
  mass = F64(fit.instrument.mass_kg)
  weight = mass * gravity
  sag = fit.sag_mm() / 1000.0
  Rider {
    lever: chassis.lever(fit.instrument.behind_front_axle_mm),
    per_kg: 1.0 / mass,
    weight,
    mounts: fit.spring(),
    squeeze: Motion { position: sag },
    force: weight,
    peak_squeeze: sag,
    least_force: weight,
    most_force: weight,
  }
}

fn push_of(riders: [Rider]) -> Push {
  var push = Push {}
  for rider in riders {
    upward = rider.weight - rider.force
    push.force += upward
    push.moment += upward * rider.lever
  }

  push
}

// `bounce` and `pitch` are the body's accelerations at the end of the chassis's step.
fn Rider.step(edit self, bounce: F64, pitch: F64, seconds: F64) {
  @squeeze.correct(bounce + @lever * pitch - (@force - @weight) * @per_kg, seconds)
  @squeeze.predict(seconds)
  @force = @mounts.force(@squeeze.position, @squeeze.velocity)
  @peak_squeeze = max(@peak_squeeze, @squeeze.position.abs())
  @least_force = min(@least_force, @force)
  @most_force = max(@most_force, @force)
}

fn Rider.peaks(self, fit: Fit) -> Peaks {
  Peaks {
    shock_g: max(@most_force - @weight, @weight - @least_force) / @weight,
    load_kg: max(@most_force, -@least_force) / gravity / F64(fit.instrument.mounts),
    deflection_mm: @peak_squeeze * 1000.0,
  }
}
