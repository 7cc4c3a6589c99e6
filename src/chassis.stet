// The van seen from the side: a rigid body that bounces and pitches on two sprung axles. Left and
// right wheels meet the same road. Positions are measured upward from the parked van.
import ./motion { Motion, Spring, gravity, stop_stiffening }
import ./road { Road }
import ./study { Axle, Position, Study }

// A force on the floor and its moment about the center of mass, upward and nose up.
pub data Push { force: F64 = 0.0, moment: F64 = 0.0 }

// A spring that stands on the floor.
pub data Attachment { lever: F64, spring: Spring }

pub type Chassis {
  body_kg: F64,
  inertia: F64,
  front: Wheels,
  rear: Wheels,
  pub readonly bounce: Motion = Motion {},  // of the body's center of mass
  pub readonly pitch: Motion = Motion {},   // nose up, in radians
}

// An axle with both of its wheels.
type Wheels {
  lever: F64,  // how far it is ahead of the center of mass
  mass: F64,
  suspension: Spring,
  tire_rate: F64,
  parked_load: F64,
  hop: Motion = Motion {},
  is_airborne: Bool = false,
}

pub fn Chassis.new(study: Study) -> Chassis {
  van = study.van
  (on_front, on_rear) = van.body_shares_kg(study.instruments)
  body_kg = on_front + on_rear
  wheelbase = van.wheelbase_mm / 1000.0
  to_front = wheelbase * on_rear / body_kg
  to_rear = wheelbase * on_front / body_kg
  Chassis {
    body_kg,
    // The usual estimate puts each axle's share of the body right over that axle.
    inertia: if van.pitch_inertia_kg_m2 is some(given) {
      given
    } else {
      body_kg * to_front * to_rear
    },
    front: Wheels(van.front, to_front),
    rear: Wheels(van.rear, -to_rear),
  }
}

pub fn Chassis.wheelbase(self) -> F64 { @front.lever - @rear.lever }

// How far a place on the floor is ahead of the center of mass.
pub fn Chassis.lever(self, behind_front_axle_mm: Position) -> F64 {
  @front.lever - behind_front_axle_mm / 1000.0
}

pub fn Chassis.has_wheels_in_air(self) -> Bool { @front.is_airborne or @rear.is_airborne }

// An upper bound on how quickly any of the van's motions can swing or die away, in radians a
// second, even against the stops. The modes' rates can't add up to more than the springs' own do.
pub fn Chassis.quickest_rate(self, attachments: [Attachment]) -> F64 {
  var swing_squared = 0.0, decay = 0.0
  for wheels in [@front, @rear] {
    give = 1.0 / wheels.mass + @floor_give(wheels.lever)
    swing_squared += F64(stop_stiffening) * wheels.suspension.rate * give
    swing_squared += wheels.tire_rate / wheels.mass
    decay += wheels.suspension.damping * give
  }

  for attached in attachments {
    swing_squared += F64(stop_stiffening) * attached.spring.rate * @floor_give(attached.lever)
    decay += attached.spring.damping * @floor_give(attached.lever)
  }

  max(swing_squared.sqrt(), decay)
}

// How much a place on the floor accelerates for each newton on it.
fn Chassis.floor_give(self, lever: F64) -> F64 { 1.0 / @body_kg + lever * lever / @inertia }

// Moves on by one time step, at the end of which the front axle is `front_at` into the road.
// `push` is what the instruments do to the floor then, beyond resting on it.
pub fn Chassis.step(edit self, road: Road, front_at: F64, push: Push, seconds: F64) {
  @bounce.predict(seconds)
  @pitch.predict(seconds)
  rear_at = front_at - @wheelbase()
  front_lift = @front.step(@bounce, @pitch, road.dip(front_at), seconds)
  rear_lift = @rear.step(@bounce, @pitch, road.dip(rear_at), seconds)
  moment = front_lift * @front.lever + rear_lift * @rear.lever + push.moment
  @bounce.correct((front_lift + rear_lift + push.force) / @body_kg, seconds)
  @pitch.correct(moment / @inertia, seconds)
}

fn Wheels.new(axle: Axle, lever: F64) -> Wheels {
  Wheels {
    lever,
    mass: axle.unsprung_kg,
    suspension: Spring {
      rate: 2.0 * axle.spring_n_per_mm * 1000.0,
      damping: 2.0 * axle.damper_ns_per_m,
      low_stop: -axle.droop_mm / 1000.0,
      high_stop: axle.bump_mm / 1000.0,
    },
    tire_rate: 2.0 * axle.tire_n_per_mm * 1000.0,
    parked_load: axle.load_kg * gravity,
  }
}

// Moves the axle on, and returns how much harder it pushes the body up than it does when parked.
fn Wheels.step(edit self, bounce: Motion, pitch: Motion, dip: F64, seconds: F64) -> F64 {
  @hop.predict(seconds)
  lift = @suspension.force(
    @hop.position - (bounce.position + @lever * pitch.position),
    @hop.velocity - (bounce.velocity + @lever * pitch.velocity),
  )

  load = @road_load(dip)
  @is_airborne = load == 0.0
  @hop.correct((load - @parked_load - lift) / @mass, seconds)
  lift
}

// How hard the road pushes up on the tires.
fn Wheels.road_load(self, dip: F64) -> F64 {
  // **The road never pulls a tire down.**
  claim not result < 0.0

  load = @parked_load - @tire_rate * (@hop.position + dip)
  if load < 0.0 { 0.0 } else { load }
}
