// Instruments in motion on their mounts.
//
// A catalog can make hundreds of these, and each takes every time step, so they're kept four to a
// record, where one vector instruction can move all four.
import ./chassis { Chassis, Push }
import ./fit { Fit, ParkedKg, Peaks, is_greater_of }
import ./motion { Motion, Spring, gravity }

part proofs/riders

const lanes = 4
type Lanes = [F64; lanes]
type Lane = Int where 0 <= it < lanes

// They're kept half a step ahead of the chassis, predicted but not yet corrected, since the chassis
// needs their forces first.
pub type Riders { groups: List<Group> }

// Motion is measured from the parked position, so a van at rest reads exactly as a parked one.
// A lane that has no fit is all zeros, and stays so, since nothing ties it to the floor.
type Group {
  bounce_share: Lanes = [0.0; lanes],  // 1 if the lane has a fit
  lever: Lanes = [0.0; lanes],
  per_kg: Lanes = [0.0; lanes],
  weight: Lanes = [0.0; lanes],
  rate: Lanes = [0.0; lanes],
  damping: Lanes = [0.0; lanes],
  low_stop: Lanes = [0.0; lanes],
  high_stop: Lanes = [0.0; lanes],
  sag_mm: Lanes = [0.0; lanes],
  squeeze: Lanes = [0.0; lanes],
  velocity: Lanes = [0.0; lanes],
  acceleration: Lanes = [0.0; lanes],
  force: Lanes = [0.0; lanes],  // including the weight
  peak_deflection_mm: Lanes = [0.0; lanes],
  least_force: Lanes = [0.0; lanes],
  most_force: Lanes = [0.0; lanes],
}

// Whether each fit has a lane, in order, that bears its weight.
pub spec fn Riders.carries(self, fits: [Fit]) -> Bool {
  fits.size <= @groups.size * lanes and every at, fit in fits {
    identical(@groups[at / lanes].weight[at % lanes], F64(fit.instrument.mass_kg) * gravity)
  }
}

// What the fit at this position is going through at this moment.
pub spec fn Riders.reading(self, at: Size, fit: Fit) -> Peaks {
  require at < @groups.size * lanes

  parked_kg = F64(fit.instrument.mass_kg.units) / F64(1000 * fit.instrument.mounts)
  @groups[at / lanes].reading(at % lanes, parked_kg)
}

spec fn Group.reading(self, lane: Lane, parked_kg: ParkedKg) -> Peaks {
  Peaks {
    shock_g: max(@force[lane] - @weight[lane], @weight[lane] - @force[lane]) / @weight[lane],
    load_kg: @force[lane].abs() / @weight[lane] * parked_kg,
    deflection_mm: (@sag_mm[lane] + @squeeze[lane] * 1000.0).abs(),
  }
}

// Whether the peaks so far are just the present readings.
pub spec fn Riders.are_fresh(self, fits: [Fit]) -> Bool {
  @carries(fits) and every at, fit in fits {
    now = @reading(at, fit)
    @peaks(at, fit).is_worse_of(now, now)
  }
}

pub fn Riders.new(fits: [Fit], chassis: Chassis) -> Riders {
  claim result.are_fresh(fits)

  var groups = List.filled(fits.size.ceil_div(lanes), Group {})
  for at, fit in fits {
    invariant every done in 0..at { groups[done / lanes].is_fresh(done % lanes) }

    groups[at / lanes].park(at % lanes, fit, chassis)
  }

  Riders { groups }
}

fn Group.park(edit self, lane: Size, fit: Fit, chassis: Chassis) {
  mass = F64(fit.instrument.mass_kg)
  weight = mass * gravity
  spring = fit.spring()
  @bounce_share[lane] = 1.0
  @lever[lane] = chassis.lever(fit.instrument.behind_front_axle_mm)
  @per_kg[lane] = 1.0 / mass
  @weight[lane] = weight
  @rate[lane] = spring.rate
  @damping[lane] = spring.damping
  @low_stop[lane] = spring.low_stop
  @high_stop[lane] = spring.high_stop
  @sag_mm[lane] = fit.sag_mm()
  @squeeze[lane] = 0.0
  @force[lane] = weight
  @peak_deflection_mm[lane] = @deflection_mm(lane)
  @least_force[lane] = weight
  @most_force[lane] = weight
}

// Takes over the motion of earlier riders on the same fits, but not their peaks.
pub fn Riders.resume(edit self, earlier: Riders) {
  claim every fits: [Fit] {
    if (old self).carries(fits) { @are_fresh(fits) }
  }

  for at, edit group in @groups {
    invariant every done in 0..at {
      every lane in 0..lanes { @groups[done].is_fresh(lane) }
    }

    group.resume(earlier.groups[at])
  }
}

fn Group.resume(edit self, earlier: Group) {
  @squeeze = earlier.squeeze
  @velocity = earlier.velocity
  @acceleration = earlier.acceleration
  @force = earlier.force
  @least_force = earlier.force
  @most_force = earlier.force
  for lane in 0..lanes { @peak_deflection_mm[lane] = @deflection_mm(lane) }
}

pub fn Riders.are_still(self, within: F64) -> Bool {
  for group in @groups {
    for lane in 0..lanes {
      squeeze = Motion { position: group.squeeze[lane], velocity: group.velocity[lane] }
      if not squeeze.is_still(within) { return false }
    }
  }

  true
}

// What they do to the floor, beyond resting on it.
pub fn Riders.push(self) -> Push {
  var push = Push {}
  for group in @groups {
    for lane in 0..lanes {
      upward = group.weight[lane] - group.force[lane]
      push.force += upward
      push.moment += upward * group.lever[lane]
    }
  }

  push
}

// `bounce` and `pitch` are the body's accelerations at the end of the chassis's step.
pub simd fn Riders.step(edit self, bounce: F64, pitch: F64, seconds: F64) {
  // **Peaks only grow, and just far enough to take in the new reading.**
  claim every fits: [Fit] {
    if (old self).carries(fits) {
      @carries(fits) and every at, fit in fits {
        @peaks(at, fit).is_worse_of((old self).peaks(at, fit), @reading(at, fit))
      }
    }
  }

  for at, edit group in @groups {
    invariant every done in 0..at {
      every lane in 0..lanes { @groups[done].follows((old @groups)[done], lane) }
    }

    for lane in 0..lanes { group.step(lane, bounce, pitch, seconds) }
  }
}

inline fn Group.step(edit self, lane: Size, bounce: F64, pitch: F64, seconds: F64) {
  var squeeze = Motion {
    position: @squeeze[lane],
    velocity: @velocity[lane],
    acceleration: @acceleration[lane],
  }

  floor = @bounce_share[lane] * bounce + @lever[lane] * pitch
  squeeze.correct(floor - (@force[lane] - @weight[lane]) * @per_kg[lane], seconds)
  squeeze.predict(seconds)
  mounts = Spring {
    rate: @rate[lane],
    damping: @damping[lane],
    low_stop: @low_stop[lane],
    high_stop: @high_stop[lane],
  }

  force = @weight[lane] + mounts.force(squeeze.position, squeeze.velocity)

  @squeeze[lane] = squeeze.position
  @velocity[lane] = squeeze.velocity
  @acceleration[lane] = squeeze.acceleration
  @force[lane] = force
  @peak_deflection_mm[lane] = max(@peak_deflection_mm[lane], @deflection_mm(lane))
  @least_force[lane] = min(@least_force[lane], force)
  @most_force[lane] = max(@most_force[lane], force)
}

// How far the mounts are from their unloaded height, either way.
inline fn Group.deflection_mm(self, lane: Size) -> F64 {
  (@sag_mm[lane] + @squeeze[lane] * 1000.0).abs()
}

// The worst so far for `fit`, which was at this position in the list given to `new`.
pub fn Riders.peaks(self, at: Size, fit: Fit) -> Peaks {
  @groups[at / lanes].peaks(at % lanes, fit.parked_load_kg())
}

fn Group.peaks(self, lane: Lane, parked_kg: ParkedKg) -> Peaks {
  (weight, least, most) = (@weight[lane], @least_force[lane], @most_force[lane])
  Peaks {
    shock_g: max(most - weight, weight - least) / weight,
    load_kg: max(most, -least) / weight * parked_kg,
    deflection_mm: @peak_deflection_mm[lane],
  }
}
