// What the van and its mounts have in common: moving masses, and springs with stops. All units are
// SI.
pub const gravity = 9.80665

// A spring is this many times stiffer once it's against a stop. Catalogs don't give the figure.
pub const stop_stiffening = 10

// One coordinate, stepped by velocity Verlet. A step is `predict`, then working out the forces,
// then `correct`. Dampers see the predicted velocity, which keeps the method second order.
pub data Motion { position: F64 = 0.0, velocity: F64 = 0.0, acceleration: F64 = 0.0 }

pub fn Motion.predict(edit self, seconds: F64) {
  @position += (@velocity + @acceleration * (seconds / 2.0)) * seconds
  @velocity += @acceleration * seconds
}

pub fn Motion.correct(edit self, acceleration: F64, seconds: F64) {
  @velocity += (acceleration - @acceleration) * (seconds / 2.0)
  @acceleration = acceleration
}

// Whether it's within this distance of its parked position, and moves by less than that in a
// second.
pub fn Motion.is_still(self, within: F64) -> Bool {
  @position.abs() < within and @velocity.abs() < within
}

// A spring and a damper side by side, with a stop at each end of their travel.
pub data Spring { rate: F64, damping: F64, low_stop: F64, high_stop: F64 }

// How hard it pushes its ends apart. `squeeze` is positive when they're closer together.
pub fn Spring.force(self, squeeze: F64, squeeze_speed: F64) -> F64 {
  past_stop = if squeeze > @high_stop {
    squeeze - @high_stop
  } else if squeeze < @low_stop {
    squeeze - @low_stop
  } else {
    0.0
  }

  @rate * (squeeze + F64(stop_stiffening - 1) * past_stop) + @damping * squeeze_speed
}
