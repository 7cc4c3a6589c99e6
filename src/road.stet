// The shape of a stretch of road, as a wheel feels it. Lengths are in meters.
import math { tau }
import ./study { Potholes, Ripples, Stretch, VanMm }

pub type Road { entered_length: F64, ripples: RippleTrack?, potholes: PotholeTrack? }

type RippleTrack { spacing: F64, depth: F64, end: F64 }
type PotholeTrack { spacing: F64, length: F64, depth: F64, end: F64, tire_radius: F64 }

pub fn Road.new(stretch: Stretch, tire_radius_mm: VanMm) -> Road {
  Road {
    entered_length: F64(stretch.length_m),
    ripples: stretch.ripples.map(ripples => RippleTrack(ripples, stretch)),
    potholes: stretch.potholes.map(potholes => PotholeTrack(potholes, stretch, tire_radius_mm)),
  }
}

// With its last ripple completed. The road is level from here on, as it is before 0.
pub fn Road.length(self) -> F64 { @ripples?.end else @entered_length }

pub fn Road.is_rough(self) -> Bool { @ripples is not none or @potholes is not none }

// How far below level the road carries a wheel, this far into the stretch.
pub fn Road.dip(self, at: F64) -> F64 {
  var dip = 0.0
  if @ripples is some(ripples) { dip += ripples.dip(at) }
  if @potholes is some(potholes) { dip += potholes.dip(at) }
  dip
}

// The first place from here on where the road may not be level. It's infinite if there's none.
pub fn Road.level_until(self, at: F64) -> F64 {
  min(@ripples?.level_until(at) else F64.infinity(), @potholes?.level_until(at) else F64.infinity())
}

fn RippleTrack.new(ripples: Ripples, stretch: Stretch) -> RippleTrack {
  // The last ripple is completed, since cutting it off would leave a step that isn't on the road.
  count = (stretch.length_m * 1000).ceil_div(ripples.spacing_mm)
  spacing = F64(ripples.spacing_mm) / 1000.0
  RippleTrack { spacing, depth: ripples.depth_mm / 1000.0, end: F64(count) * spacing }
}

fn RippleTrack.dip(self, at: F64) -> F64 {
  if not 0.0 < at < @end { return 0.0 }
  @depth * (1.0 - (tau * fraction(at / @spacing)).cos()) / 2.0
}

fn RippleTrack.level_until(self, at: F64) -> F64 {
  if at < @end and @depth > 0.0 { max(at, 0.0) } else { F64.infinity() }
}

fn PotholeTrack.new(potholes: Potholes, stretch: Stretch, tire_radius_mm: VanMm) -> PotholeTrack {
  PotholeTrack {
    spacing: F64(stretch.length_m) / F64(potholes.count),
    length: F64(potholes.length_mm) / 1000.0,
    depth: potholes.depth_mm / 1000.0,
    end: F64(stretch.length_m),
    tire_radius: tire_radius_mm / 1000.0,
  }
}

// Each hole has sharp edges, and lies in the middle of its share of the stretch. The wheel pivots
// on the nearer edge until it touches the bottom, so it bridges a short hole, however deep that is.
fn PotholeTrack.dip(self, at: F64) -> F64 {
  if not 0.0 < at < @end { return 0.0 }
  past_edge = @length / 2.0 - (fraction(at / @spacing) - 0.5).abs() * @spacing
  if past_edge <= 0.0 { return 0.0 }
  if past_edge >= @tire_radius { return @depth }
  min(@depth, @tire_radius - (@tire_radius * @tire_radius - past_edge * past_edge).sqrt())
}

fn PotholeTrack.level_until(self, at: F64) -> F64 {
  passed = max(((at - @length / 2.0) / @spacing + 0.5).floor(), 0.0)
  middle = (passed + 0.5) * @spacing
  if middle < @end { max(at, middle - @length / 2.0) } else { F64.infinity() }
}

fn fraction(x: F64) -> F64 { x - x.floor() }
