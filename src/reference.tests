// A second model of a drive, for the tests to compare with. It shares only each stretch's shape
// with the real one. It uses absolute heights, real weights and Runge-Kutta steps.
import ./fit { Fit, Peaks }
import ./loading { Loading }
import ./road { Road }
import ./study { Axle, Kmh, Stretch, Van, VanKg }

const g = 9.80665

// Positions and then their speeds, in pairs: the body's height, its pitch, the heights of the two
// axles, and the height of each instrument.
type State = List<F64>

// A stretch, with its place along the route in meters.
type Piece { road: Road, from: F64, to: F64, is_rough: Bool, speed: F64 }

type Model { van: Van, fits: [Fit], pieces: List<Piece> }

fn lay_out(van: Van, legs: [(Stretch, Kmh)]) -> List<Piece> {
  var pieces = List<Piece>(), from = 0.0
  for (stretch, kmh) in legs {
    var mm = stretch.length_m * 1000
    if stretch.ripples is some(ripples) { mm = mm.round_up(ripples.spacing_mm) }
    to = from + F64(mm) / 1e3
    is_rough = stretch.ripples is not none or stretch.potholes is not none
    road = Road(stretch, van.tire_radius_mm)
    pieces.push(Piece { road, from, to, is_rough, speed: F64(kmh) / 3.6 })
    from = to
  }

  pieces
}

fn Model.dip(self, at: F64) -> F64 { @pieces.sum(piece => piece.road.dip(at - piece.from)) }

// The speed with the front axle here, or none if the van has left the route.
fn Model.speed(self, front_at: F64) -> F64? {
  rear_at = front_at - @van.wheelbase_mm / 1e3
  under = @pieces.filter(piece => piece.from <= front_at and rear_at < piece.to)
  rough = under.filter(piece => piece.is_rough)
  (if rough.is_empty() { under } else { rough }).map(piece => piece.speed).min()
}

// Where the front axle is this much later. It's worked out in pieces only if the speed changes.
fn Model.advance(self, front_at: F64, seconds: F64) -> F64 {
  speed = @speed(front_at) else 10.0
  reached = front_at + speed * seconds
  if seconds < 1e-7 or (@speed(reached) else 10.0) == speed { return reached }
  @advance(@advance(front_at, seconds / 2.0), seconds / 2.0)
}

fn with_stops(rate: F64, squeeze: F64, low: F64, high: F64) -> F64 {
  free = squeeze.clamp(low, high)
  rate * free + 10.0 * rate * (squeeze - free)
}

fn suspension(axle: Axle, squeeze: F64, closing: F64) -> F64 {
  spring =
    with_stops(2000.0 * axle.spring_n_per_mm, squeeze, -axle.droop_mm / 1e3, axle.bump_mm / 1e3)
  (axle.load_kg - axle.unsprung_kg) * g + spring + 2.0 * axle.damper_ns_per_m * closing
}

fn tires(axle: Axle, squeeze: F64) -> F64 {
  max(0.0, axle.load_kg * g + 2000.0 * axle.tire_n_per_mm * squeeze)
}

// Returns how fast the state is changing, and what each fit is going through.
fn Model.slope(self, front_at: F64, s: State) -> (State, List<Peaks>) {
  (front, rear, wheelbase) = (@van.front, @van.rear, @van.wheelbase_mm / 1e3)

  // Take moments about the front axle to find the bare body's center.
  var body = front.load_kg - front.unsprung_kg + rear.load_kg - rear.unsprung_kg
  var body_moment = (rear.load_kg - rear.unsprung_kg) * wheelbase
  for fit in @fits {
    body -= F64(fit.instrument.mass_kg)
    body_moment -= F64(fit.instrument.mass_kg) * fit.instrument.behind_front_axle_mm / 1e3
  }

  a = body_moment / body
  b = a - wheelbase
  front_spring = suspension(front, s[4] - s[0] - a * s[2], s[5] - s[1] - a * s[3])
  rear_spring = suspension(rear, s[6] - s[0] - b * s[2], s[7] - s[1] - b * s[3])
  front_tires = tires(front, -@dip(front_at) - s[4])
  rear_tires = tires(rear, -@dip(front_at - wheelbase) - s[6])
  inertia = @van.pitch_inertia_kg_m2 else panic("the reference needs an inertia")
  var slope: State = [s[1], (front_spring + rear_spring) / body - g]
  slope.extend([s[3], (a * front_spring + b * rear_spring) / inertia])
  slope.extend([s[5], (front_tires - front_spring) / front.unsprung_kg - g])
  slope.extend([s[7], (rear_tires - rear_spring) / rear.unsprung_kg - g])

  var now = List<Peaks>()
  for at, fit in @fits {
    (height, speed) = (s[8 + 2 * at], s[9 + 2 * at])
    (mass, count) = (F64(fit.instrument.mass_kg), F64(fit.instrument.mounts))
    c = a - fit.instrument.behind_front_axle_mm / 1e3
    k = F64(fit.mount.stiffness_n_per_mm) * 1e3 * count
    squeeze = mass * g / k + s[0] + c * s[2] - height
    travel = fit.mount.travel_mm / 1e3
    damper = fit.mount.damping_percent / 50.0 * (k * mass).sqrt()
    force = with_stops(k, squeeze, -travel, travel) + damper * (s[1] + c * s[3] - speed)
    slope[1] -= force / body
    slope[3] -= c * force / inertia
    slope.extend([speed, force / mass - g])
    now.push(Peaks {
      shock_g: (force / mass / g - 1.0).abs(),
      load_kg: force.abs() / g / count,
      deflection_mm: squeeze.abs() * 1e3,
    })
  }

  (slope, now)
}

fn moved(from: State, slope: State, seconds: F64) -> State {
  List.filled_by(from.size, i => from[i] + slope[i] * seconds)
}

// The van and the fits that someone would enter for this loading, if there were no list of them.
pub fn as_entered(van: Van, fits: [Fit], loading: Loading) -> (Van, List<Fit>) {
  var aboard = copy fits
  :listed(weighing) = loading else return (van, aboard)
  for mass in weighing.instruments else [] {
    for edit fit in aboard {
      if fit.instrument.name == mass.name { fit.instrument.mass_kg = mass.mass_kg }
    }
  }

  var loaded = van
  if weighing.pitch_inertia_kg_m2 is some(inertia) { loaded.pitch_inertia_kg_m2 = inertia }
  reweigh(edit loaded.front, weighing.front_load_kg)
  reweigh(edit loaded.rear, weighing.rear_load_kg)
  (loaded, aboard)
}

fn reweigh(edit axle: Axle, load_kg: VanKg) {
  lower_mm = (load_kg - axle.load_kg) * g / (2.0 * axle.spring_n_per_mm)
  axle.load_kg = load_kg
  axle.bump_mm -= lower_mm
  axle.droop_mm += lower_mm
}

pub fn peaks(van: Van, stretch: Stretch, kmh: Kmh, fits: [Fit]) -> List<Peaks> {
  peaks_in_one_piece(van, [(stretch, kmh)], fits)
}

// Drives the stretches in a row, each at its own speed, and then 5 s of level road.
pub fn peaks_in_one_piece(van: Van, legs: [(Stretch, Kmh)], fits: [Fit]) -> List<Peaks> {
  model = Model { van, fits, pieces: lay_out(van, legs) }
  h = 0.0005
  var s: State = List.filled(8 + 2 * fits.size, 0.0), front_at = 0.0, run_out = 0.0
  var worst = model.slope(0.0, s).1
  while run_out < 5.0 {
    (k1, now) = model.slope(front_at, s)
    for at, edit peak in worst {
      peak.shock_g = max(peak.shock_g, now[at].shock_g)
      peak.load_kg = max(peak.load_kg, now[at].load_kg)
      peak.deflection_mm = max(peak.deflection_mm, now[at].deflection_mm)
    }

    halfway = model.advance(front_at, h / 2.0)
    front_at = model.advance(halfway, h / 2.0)
    k2 = model.slope(halfway, moved(s, k1, h / 2.0)).0
    k3 = model.slope(halfway, moved(s, k2, h / 2.0)).0
    k4 = model.slope(front_at, moved(s, k3, h)).0
    for i in 0..s.size {
      s[i] += h * (k1[i] + 2.0 * k2[i] + 2.0 * k3[i] + k4[i]) / 6.0
    }

    if model.speed(front_at) is none { run_out += h }
  }

  worst
}
