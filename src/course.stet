// Where the van is, and what's under it, as it drives one stretch of a route. Places are in meters
// from the start of that stretch, and times in seconds from the start of the drive.
import ./road { Road }
import ./study { Kmh }

// A stretch in its place, with the speed that it's given.
type Section { road: Road, start: F64, kmh: Kmh }

// The earlier stretches that are still under the van as it comes to the next, in their order. A
// join falls between two time steps, and `lead` is the time from the first of them to the join.
pub type Trail { sections: List<Section> = [], lead: F64 = 0.0 }

// The front axle passes `start` at this time, and keeps this speed until the next phase.
type Phase { start: F64, seconds: F64, speed: F64 }

pub type Course {
  sections: List<Section>,
  phases: List<Phase>,
  pub readonly length: F64,
  pub readonly level_from: F64,  // once the front axle is here, nothing rough is under the van
  wheelbase: F64,
}

// For a van that has no stretch behind it.
pub fn Trail.new() -> Trail { Trail {} }

pub fn Course.new(trail: Trail, road: Road, kmh: Kmh, wheelbase: F64) -> Course {
  sections = trail.sections + [Section { road, start: 0.0, kmh }]

  // The front axle meets no new stretch, so the speed only changes as the rear axle leaves one.
  var phases = List<Phase>(), start = 0.0, seconds = trail.lead, level_from = 0.0
  for at, section in sections {
    speed = F64(speed_on(sections[at..])) / 3.6
    phases.push(Phase { start, seconds, speed })
    left_at = section.end() + wheelbase
    seconds += (left_at - start) / speed
    start = left_at
    if section.road.is_rough() { level_from = left_at }
  }

  Course { sections, phases, length: road.length(), level_from, wheelbase }
}

fn Section.end(self) -> F64 { @start + @road.length() }

// The lowest speed of the rough stretches that are under the van, or of them all if none is rough.
fn speed_on(under: [Section]) -> Kmh {
  // **No rough stretch is crossed faster than its own speed.**
  claim every section in under { not section.road.is_rough() or result <= section.kmh }

  slowest = under.min_by(section => (not section.road.is_rough(), section.kmh))
    else panic("the van is on a stretch")
  slowest.kmh
}

pub fn Course.front_at(self, seconds: F64) -> F64 {
  phase = @phases.last_where(each => each.seconds <= seconds) else return 0.0
  phase.start + (seconds - phase.seconds) * phase.speed
}

// When the front axle gets this far.
pub fn Course.seconds_to(self, meters: F64) -> F64 {
  phase = @phases.last_where(each => each.start <= meters) else return 0.0
  phase.seconds + (meters - phase.start) / phase.speed
}

// How far below level the road carries a wheel here. It's level beyond the stretch.
pub fn Course.dip(self, at: F64) -> F64 {
  section = @sections.last_where(each => each.start <= at) else return 0.0
  section.road.dip(at - section.start)
}

// How far the front axle can go from here with level road under both axles. It's infinite if
// there's nothing more to meet.
pub fn Course.level_until(self, front_at: F64) -> F64 {
  var until = F64.infinity()
  for section in @sections {
    for behind in [0.0, @wheelbase] {
      start = section.start + behind
      until = min(until, start + section.road.level_until(front_at - start))
    }
  }

  until
}

// What the next stretch takes over, if `seconds` is the last time step before it.
pub fn Course.trail(self, seconds: F64) -> Trail {
  moved = @sections.map(section => Section { ..section, start: section.start - @length })
  Trail {
    sections: moved.filter(section => section.end() + @wheelbase > 0.0),
    lead: @seconds_to(@length) - seconds,
  }
}
