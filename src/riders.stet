// Instruments in motion on their mounts.
//
// A catalog can make hundreds of these, and each takes every time step, so they're kept four to a
// record, where one vector instruction can move all four.
import ./chassis { Chassis, Push }
import ./fit { Fit, Peaks }
import ./motion { Motion, Spring, gravity }

const lanes = 4
type Lanes = [F64; lanes]

// They're kept half a step ahead of the chassis, predicted but not yet corrected, since the chassis
// needs their forces first.
pub type Riders { groups: List<Group> }

// A lane that has no fit is all zeros, and stays so, since nothing ties it to the floor.
type Group {
  bounce_share: Lanes = [0.0; lanes],  // 1 if the lane has a fit
  lever: Lanes = [0.0; lanes],
  per_kg: Lanes = [0.0; lanes],
  weight: Lanes = [0.0; lanes],
  rate: Lanes = [0.0; lanes],
  damping: Lanes = [0.0; lanes],
  travel: Lanes = [0.0; lanes],
  squeeze: Lanes = [0.0; lanes],  // from the mounts' unloaded height
  velocity: Lanes = [0.0; lanes],
  acceleration: Lanes = [0.0; lanes],
  force: Lanes = [0.0; lanes],
  peak_squeeze: Lanes = [0.0; lanes],
  least_force: Lanes = [0.0; lanes],
  most_force: Lanes = [0.0; lanes],
}

pub fn Riders.new(fits: [Fit], chassis: Chassis) -> Riders {
  var groups = List.filled(fits.size.ceil_div(lanes), Group {})
  for at, fit in fits { groups[at / lanes].park(at % lanes, fit, chassis) }
  Riders { groups }
}

fn Group.park(edit self, lane: Size, fit: Fit, chassis: Chassis) {
  mass = F64(fit.instrument.mass_kg)
  weight = mass * gravity
  spring = fit.spring()
  @bounce_share[lane] = 1.0
  @lever[lane] = chassis.lever(fit.instrument.behind_front_axle_mm)
  @per_kg[lane] = 1.0 / mass
  @weight[lane] = weight
  @rate[lane] = spring.rate
  @damping[lane] = spring.damping
  @travel[lane] = spring.high_stop
  @squeeze[lane] = fit.sag_mm() / 1000.0
  @force[lane] = weight
  @peak_squeeze[lane] = @squeeze[lane]
  @least_force[lane] = weight
  @most_force[lane] = weight
}

// What they do to the floor, beyond resting on it.
pub fn Riders.push(self) -> Push {
  var push = Push {}
  for group in @groups {
    for lane in 0..lanes {
      upward = group.weight[lane] - group.force[lane]
      push.force += upward
      push.moment += upward * group.lever[lane]
    }
  }

  push
}

// `bounce` and `pitch` are the body's accelerations at the end of the chassis's step.
pub simd fn Riders.step(edit self, bounce: F64, pitch: F64, seconds: F64) {
  for edit group in @groups {
    for lane in 0..lanes { group.step(lane, bounce, pitch, seconds) }
  }
}

inline fn Group.step(edit self, lane: Size, bounce: F64, pitch: F64, seconds: F64) {
  var squeeze = Motion {
    position: @squeeze[lane],
    velocity: @velocity[lane],
    acceleration: @acceleration[lane],
  }

  floor = @bounce_share[lane] * bounce + @lever[lane] * pitch
  squeeze.correct(floor - (@force[lane] - @weight[lane]) * @per_kg[lane], seconds)
  squeeze.predict(seconds)
  travel = @travel[lane]
  mounts = Spring {
    rate: @rate[lane],
    damping: @damping[lane],
    low_stop: -travel,
    high_stop: travel,
  }

  force = mounts.force(squeeze.position, squeeze.velocity)

  @squeeze[lane] = squeeze.position
  @velocity[lane] = squeeze.velocity
  @acceleration[lane] = squeeze.acceleration
  @force[lane] = force
  @peak_squeeze[lane] = max(@peak_squeeze[lane], squeeze.position.abs())
  @least_force[lane] = min(@least_force[lane], force)
  @most_force[lane] = max(@most_force[lane], force)
}

// The worst so far for `fit`, which was at this position in the list given to `new`.
pub fn Riders.peaks(self, at: Size, fit: Fit) -> Peaks {
  group = @groups[at / lanes]
  lane = at % lanes
  (weight, least, most) = (group.weight[lane], group.least_force[lane], group.most_force[lane])
  Peaks {
    shock_g: max(most - weight, weight - least) / weight,
    load_kg: max(most, -least) / gravity / F64(fit.instrument.mounts),
    deflection_mm: group.peak_squeeze[lane] * 1000.0,
  }
}
