// Why a lane's extremes of force and deflection give the worst of its readings, even after
// rounding.
part of riders

// Whether the lane's extremes are its present state.
spec fn Group.is_fresh(self, lane: Lane) -> Bool {
  identical(@peak_deflection_mm[lane], @deflection_mm(lane))
    and identical(@least_force[lane], @force[lane])
    and identical(@most_force[lane], @force[lane])
}

// Whether the lane's extremes are the earlier ones, widened to its present state.
spec fn Group.follows(self, earlier: Group, lane: Lane) -> Bool {
  deflection_mm = max(earlier.peak_deflection_mm[lane], @deflection_mm(lane))
  identical(@weight[lane], earlier.weight[lane])
    and identical(@peak_deflection_mm[lane], deflection_mm)
    and identical(@least_force[lane], min(earlier.least_force[lane], @force[lane]))
    and identical(@most_force[lane], max(earlier.most_force[lane], @force[lane]))
}

proof fn fresh_peaks_are_the_reading(group: Group, lane: Lane, parked_kg: ParkedKg) {
  about group.is_fresh(lane), group.reading(lane, parked_kg)

  require group.is_fresh(lane), 0.09 <= group.weight[lane] <= 50_000.0

  spec reading = group.reading(lane, parked_kg)
  claim group.peaks(lane, parked_kg).is_worse_of(reading, reading)
}

proof fn peaks_follow_extremes(group: Group, earlier: Group, lane: Lane, parked_kg: ParkedKg) {
  about group.follows(earlier, lane), group.reading(lane, parked_kg)

  require group.follows(earlier, lane), 0.09 <= group.weight[lane] <= 50_000.0

  spec reading = group.reading(lane, parked_kg)
  claim group.peaks(lane, parked_kg).is_worse_of(earlier.peaks(lane, parked_kg), reading)

  (weight, force) = (group.weight[lane], group.force[lane])
  (least, most) = (earlier.least_force[lane], earlier.most_force[lane])
  shock_follows_force(least, most, force, weight)
  load_follows_force(least, most, force, weight, parked_kg)
}

proof fn shock_follows_force(least: F64, most: F64, force: F64, weight: F64) {
  require 0.09 <= weight <= 50_000.0

  spec before = max(most - weight, weight - least)
  spec now = max(force - weight, weight - force)
  spec after = max(max(most, force) - weight, weight - min(least, force))
  claim is_greater_of(after / weight, before / weight, now / weight)

  prove is_greater_of(max(most, force) - weight, most - weight, force - weight)
  prove is_greater_of(weight - min(least, force), weight - least, weight - force)
  dividing_keeps_the_greater(after, before, now, weight)
}

proof fn load_follows_force(least: F64, most: F64, force: F64, weight: F64, parked_kg: ParkedKg) {
  require 0.09 <= weight <= 50_000.0

  spec before = max(most, -least)
  spec now = force.abs()
  spec after = max(max(most, force), -min(least, force))
  claim is_greater_of(
    after / weight * parked_kg,
    before / weight * parked_kg,
    now / weight * parked_kg,
  )

  dividing_keeps_the_greater(after, before, now, weight)
}

proof fn dividing_keeps_the_greater(figure: F64, a: F64, b: F64, divisor: F64) {
  require is_greater_of(figure, a, b), 0.09 <= divisor <= 50_000.0
  claim is_greater_of(figure / divisor, a / divisor, b / divisor)
}
