// Once the van has stopped bouncing on level road, a time step changes nothing and needn't be
// taken. The van is then *idle*, in one of two ways.
part of drive

type Stillness =
  | moving
  // A pothole or some other rough road is still to come, so it's only idle through this time step.
  // The clock runs on, and it meets the next bump as it would have.
  | resting(through: Int)
  // Nothing rough is left, so it's idle to the end of the drive, and carries no bounce into the
  // next stretch.
  | settled

// How still the van has to be, in meters. What's left of its bounce is carried from a rest into the
// next bump, so that asks for more.
const settled_within = 1e-9
const resting_within = 1e-12

// Finding the next bump takes longer than a step does, so the van only begins a rest this often.
// That decides what bounce is left, so changing it can move a figure by rounding.
const steps_per_rest_check = 256

// The time steps up to this one change nothing.
fn Stillness.idle_through(self) -> Int {
  match self {
    :moving => 0
    :resting(through) => through
    :settled => Int.max_value()
  }
}

// Whether the time step with this number would change nothing.
fn Drive.is_idle(self, count: Size) -> Bool { count <= @stillness.idle_through() }

// The van has just taken the time step with this number, which left its front axle at `front_at`.
fn Drive.stillness_after(self, count: Size, front_at: F64) -> Stillness {
  if front_at >= @course.level_from and @is_still(settled_within) { return :settled }
  if count % steps_per_rest_check != 0 or not @is_still(resting_within) { return :moving }

  // It wakes a step early, in case of rounding.
  wakes_at = min(@course.level_until(front_at), @course.level_from)
  if @steps_to(wakes_at) is some(steps) { :resting(steps - 1) } else { :moving }
}

fn Drive.is_still(self, within: F64) -> Bool {
  @chassis.is_still(within) and @riders.are_still(within)
}
