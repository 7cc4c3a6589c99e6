// The van seen from the side: a rigid body that bounces and pitches on two sprung axles. Left and
// right wheels meet the same road. Positions are measured upward from the parked van.
import ./course { Course }
import ./loading { Loading, sinking_mm }
import ./motion { Motion, Spring, gravity, stop_stiffening }
import ./study { Axle, Position, Study }

// A force on the floor and its moment about the center of mass, upward and nose up.
pub data Push { force: F64 = 0.0, moment: F64 = 0.0 }

// A spring that stands on the floor.
pub data Attachment { lever: F64, spring: Spring }

pub type Chassis {
  body_kg: F64,
  inertia: F64,
  front: Wheels,
  rear: Wheels,
  pub readonly bounce: Motion = Motion {},  // of the body's center of mass
  pub readonly pitch: Motion = Motion {},   // nose up, in radians
}

// An axle with both of its wheels.
type Wheels {
  lever: F64,  // how far it is ahead of the center of mass
  mass: F64,
  suspension: Spring,
  tire_rate: F64,
  parked_load: F64,
  hop: Motion = Motion {},
  is_airborne: Bool = false,
}

pub fn Chassis.new(study: Study, loading: Loading = :as_weighed) -> Chassis {
  van = loading.van(study.van)
  (on_front, on_rear) = van.body_shares_kg(study.instruments.map(each => loading.instrument(each)))
  body_kg = on_front + on_rear
  wheelbase = van.wheelbase_mm / 1000.0
  to_front = wheelbase * on_rear / body_kg
  to_rear = wheelbase * on_front / body_kg
  Chassis {
    body_kg,
    // The usual estimate puts each axle's share of the body right over that axle.
    inertia: if van.pitch_inertia_kg_m2 is some(given) {
      given
    } else {
      body_kg * to_front * to_rear
    },
    front: Wheels(van.front, to_front, sinking_mm(study.van.front, van.front.load_kg)),
    rear: Wheels(van.rear, -to_rear, sinking_mm(study.van.rear, van.rear.load_kg)),
  }
}

pub fn Chassis.wheelbase(self) -> F64 { @front.lever - @rear.lever }

// How far a place on the floor is ahead of the center of mass.
pub fn Chassis.lever(self, behind_front_axle_mm: Position) -> F64 {
  @front.lever - behind_front_axle_mm / 1000.0
}

pub fn Chassis.has_wheels_in_air(self) -> Bool { @front.is_airborne or @rear.is_airborne }

pub fn Chassis.is_still(self, within: F64) -> Bool {
  @bounce.is_still(within)
    and @pitch.is_still(within)
    and @front.hop.is_still(within)
    and @rear.hop.is_still(within)
}

// The sum of the squared rates at which each spring would swing by itself, against its stops.
spec fn Chassis.total_swing(self, attachments: [Attachment]) -> F64 {
  if attachments.last() is some(last) {
    return @total_swing(attachments[..attachments.size - 1])
      + 10.0 * last.spring.rate * @give_at(last.lever)
  }

  0.0
    + 10.0 * @front.suspension.rate * (1.0 / @front.mass + @give_at(@front.lever))
    + @front.tire_rate / @front.mass
    + 10.0 * @rear.suspension.rate * (1.0 / @rear.mass + @give_at(@rear.lever))
    + @rear.tire_rate / @rear.mass
}

// The sum of the rates at which each damper would bring its ends to rest by itself.
spec fn Chassis.total_decay(self, attachments: [Attachment]) -> F64 {
  if attachments.last() is some(last) {
    return @total_decay(attachments[..attachments.size - 1])
      + last.spring.damping * @give_at(last.lever)
  }

  0.0
    + @front.suspension.damping * (1.0 / @front.mass + @give_at(@front.lever))
    + @rear.suspension.damping * (1.0 / @rear.mass + @give_at(@rear.lever))
}

spec fn Chassis.give_at(self, lever: F64) -> F64 { 1.0 / @body_kg + lever * lever / @inertia }

pub spec fn Chassis.is_no_quicker_than(self, rate: F64, attachments: [Attachment]) -> Bool {
  not (@total_swing(attachments).sqrt() > rate or @total_decay(attachments) > rate)
}

// Whether they stand in the same places as the others, and none is stiffer or more damped.
pub spec fn are_softer(attachments: [Attachment], others: [Attachment]) -> Bool {
  attachments.size == others.size and every at, own in attachments {
    identical(own.lever, others[at].lever)
      and 0.0 < own.spring.rate <= others[at].spring.rate
      and 0.0 < own.spring.damping <= others[at].spring.damping
  }
}

// An upper bound on how quickly any of the van's motions can swing or die away, in radians a
// second, even against the stops. The modes' rates can't add up to more than the springs' own do.
pub fn Chassis.quickest_rate(self, attachments: [Attachment]) -> F64 {
  require @body_kg > 0.0, @inertia > 0.0
  claim every softer: [Attachment] {
    if are_softer(softer, attachments) { @is_no_quicker_than(result, softer) }
  } by {
    softer_is_slower(self, softer, attachments)
  }

  var swing_squared = 0.0, decay = 0.0
  for wheels in [@front, @rear] {
    give = 1.0 / wheels.mass + @floor_give(wheels.lever)
    swing_squared += F64(stop_stiffening) * wheels.suspension.rate * give
    swing_squared += wheels.tire_rate / wheels.mass
    decay += wheels.suspension.damping * give
  }

  for at, attached in attachments {
    invariant identical(swing_squared, @total_swing(attachments[..at]))
    invariant identical(decay, @total_decay(attachments[..at]))

    swing_squared += F64(stop_stiffening) * attached.spring.rate * @floor_give(attached.lever)
    decay += attached.spring.damping * @floor_give(attached.lever)
  }

  max(swing_squared.sqrt(), decay)
}

// How much a place on the floor accelerates for each newton on it.
fn Chassis.floor_give(self, lever: F64) -> F64 { 1.0 / @body_kg + lever * lever / @inertia }

// Moves on by one time step, at the end of which the front axle is `front_at` into the course.
// `push` is what the instruments do to the floor then, beyond resting on it.
pub fn Chassis.step(edit self, course: Course, front_at: F64, push: Push, seconds: F64) {
  @bounce.predict(seconds)
  @pitch.predict(seconds)
  rear_at = front_at - @wheelbase()
  front_lift = @front.step(@bounce, @pitch, course.dip(front_at), seconds)
  rear_lift = @rear.step(@bounce, @pitch, course.dip(rear_at), seconds)
  moment = front_lift * @front.lever + rear_lift * @rear.lever + push.moment
  @bounce.correct((front_lift + rear_lift + push.force) / @body_kg, seconds)
  @pitch.correct(moment / @inertia, seconds)
}

fn Wheels.new(axle: Axle, lever: F64, sunk_mm: F64) -> Wheels {
  Wheels {
    lever,
    mass: axle.unsprung_kg,
    suspension: Spring {
      rate: 2.0 * axle.spring_n_per_mm * 1000.0,
      damping: 2.0 * axle.damper_ns_per_m,
      low_stop: -(axle.droop_mm + sunk_mm) / 1000.0,
      high_stop: (axle.bump_mm - sunk_mm) / 1000.0,
    },
    tire_rate: 2.0 * axle.tire_n_per_mm * 1000.0,
    parked_load: axle.load_kg * gravity,
  }
}

// Moves the axle on, and returns how much harder it pushes the body up than it does when parked.
fn Wheels.step(edit self, bounce: Motion, pitch: Motion, dip: F64, seconds: F64) -> F64 {
  @hop.predict(seconds)
  lift = @suspension.force(
    @hop.position - (bounce.position + @lever * pitch.position),
    @hop.velocity - (bounce.velocity + @lever * pitch.velocity),
  )

  load = @road_load(dip)
  @is_airborne = load == 0.0
  @hop.correct((load - @parked_load - lift) / @mass, seconds)
  lift
}

// How hard the road pushes up on the tires.
fn Wheels.road_load(self, dip: F64) -> F64 {
  // **The road never pulls a tire down.**
  claim not result < 0.0

  load = @parked_load - @tire_rate * (@hop.position + dip)
  if load < 0.0 { 0.0 } else { load }
}

proof fn softer_is_slower(chassis: Chassis, softer: [Attachment], stiffer: [Attachment]) {
  require chassis.body_kg > 0.0, chassis.inertia > 0.0, are_softer(softer, stiffer)
  claim not chassis.total_swing(softer) > chassis.total_swing(stiffer)
  claim not chassis.total_decay(softer) > chassis.total_decay(stiffer)

  if softer.size > 0 {
    last = softer.size - 1
    softer_is_slower(chassis, softer[..last], stiffer[..last])
    give = chassis.give_at(softer[last].lever)
    prove not give < 0.0
    adding_keeps_order(
      chassis.total_swing(softer[..last]),
      chassis.total_swing(stiffer[..last]),
      10.0 * softer[last].spring.rate * give,
      10.0 * stiffer[last].spring.rate * give,
    )
    adding_keeps_order(
      chassis.total_decay(softer[..last]),
      chassis.total_decay(stiffer[..last]),
      softer[last].spring.damping * give,
      stiffer[last].spring.damping * give,
    )
  }
}

proof fn adding_keeps_order(a: F64, above_a: F64, b: F64, above_b: F64) {
  require not a > above_a, not b > above_b
  claim not a + b > above_a + above_b

  prove not a + b > above_a + b and not above_a + b > above_a + above_b
}
