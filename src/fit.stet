// An instrument on one kind of mount, and the limits that the pair has to keep.
import ./catalog { Mount, Rand }
import ./loading { Loading }
import ./motion { Spring, gravity }
import ./study { Instrument, Name }

pub data Fit { instrument: Instrument, mount: Mount }

// Only its mass changes, so the limits that it has to keep are the same in every loading.
pub fn Fit.loaded(self, loading: Loading) -> Fit {
  Fit { instrument: loading.instrument(@instrument), mount: @mount }
}

// The mount's name as it's printed. A kept mount may share its name with one in the catalog.
pub fn Fit.mount_name(self) -> Text {
  claim every catalog: [Mount] {
    if @is_on_offer(catalog) {
      result == if @instrument.keep is some(kept) { "{kept.name} (kept)" } else { @mount.name }
    }
  }

  if @instrument.keep?.mount() == @mount { "{@mount.name} (kept)" } else { @mount.name }
}

// From the lightest instrument on the most mounts, to the heaviest on one.
pub type ParkedKg = F64 where 0.0001 <= it <= 5000.0

// The worst that a drive did to a Fit. The load and the deflection are one mount's, and include
// the instrument's weight. The shock doesn't.
pub data Peaks { shock_g: F64, load_kg: F64, deflection_mm: F64 }

pub const no_peaks = Peaks { shock_g: 0.0, load_kg: 0.0, deflection_mm: 0.0 }

// Orders figures from mild to grave. A NaN is the gravest, since it counts as harm.
pub spec fn is_at_least(figure: F64, other: F64) -> Bool { figure.is_nan() or other <= figure }

pub spec fn is_greater_of(figure: F64, a: F64, b: F64) -> Bool {
  is_at_least(figure, a)
    and is_at_least(figure, b)
    and (is_at_least(a, figure) or is_at_least(b, figure))
}

pub spec fn Peaks.covers(self, other: Peaks) -> Bool {
  is_at_least(@shock_g, other.shock_g)
    and is_at_least(@load_kg, other.load_kg)
    and is_at_least(@deflection_mm, other.deflection_mm)
}

// Whether each figure is the greater of those in `a` and `b`.
pub spec fn Peaks.is_worse_of(self, a: Peaks, b: Peaks) -> Bool {
  is_greater_of(@shock_g, a.shock_g, b.shock_g)
    and is_greater_of(@load_kg, a.load_kg, b.load_kg)
    and is_greater_of(@deflection_mm, a.deflection_mm, b.deflection_mm)
}

pub fn Peaks.max(self, other: Peaks) -> Peaks {
  Peaks {
    shock_g: max(@shock_g, other.shock_g),
    load_kg: max(@load_kg, other.load_kg),
    deflection_mm: max(@deflection_mm, other.deflection_mm),
  }
}

// The words follow an instrument's name. The unit and the usual decimal places are its figure's.
pub table Harm | words: Str             | unit: Str | places: u8 {
  bottoms_out  | "bottoms out"          | "mm"      | 1
  overloaded   | "overloads its mounts" | "kg"      | 1
  shaken       | "is shaken too hard"   | "g"       | 2
}

// The figure that decides whether there's this harm.
pub fn Peaks.figure(self, harm: Harm) -> F64 {
  match harm {
    :bottoms_out => @deflection_mm
    :overloaded => @load_kg
    :shaken => @shock_g
  }
}

pub fn Fit.limit(self, harm: Harm) -> F64 {
  match harm {
    :bottoms_out => @mount.travel_mm
    :overloaded => F64(@mount.rating_kg)
    :shaken => @instrument.shock_limit_g
  }
}

// Whether the figure stops short of this harm. A NaN never does.
pub fn Fit.allows(self, harm: Harm, figure: F64) -> Bool {
  if harm is :bottoms_out { figure < @limit(harm) } else { figure <= @limit(harm) }
}

pub fn Fit.price(self) -> Rand { @mount.price_rand * @instrument.mounts }

// The stiffness of all its mounts together.
pub fn Fit.newtons_per_meter(self) -> Int { @mount.stiffness_n_per_mm.units * @instrument.mounts }

// All its mounts together, as one spring, measured from where they stand when parked.
pub fn Fit.spring(self) -> Spring {
  claim result.rate > 0.0 and result.damping > 0.0

  rate = F64(@newtons_per_meter())
  critical_damping = 2.0 * (rate * F64(@instrument.mass_kg)).sqrt()
  Spring {
    rate,
    damping: critical_damping * @mount.damping_percent / 100.0,
    low_stop: (-@mount.travel_mm - @sag_mm()) / 1000.0,
    high_stop: (@mount.travel_mm - @sag_mm()) / 1000.0,
  }
}

// How far the instrument's weight squeezes the mounts.
pub fn Fit.sag_mm(self) -> F64 {
  F64(@instrument.mass_kg) * gravity / F64(@newtons_per_meter()) * 1000.0
}

// What one mount carries when parked. It's rounded only once, so it can equal a rating exactly.
pub fn Fit.parked_load_kg(self) -> ParkedKg {
  F64(@instrument.mass_kg.units) / F64(1000 * @instrument.mounts)
}

// What rules the fit out before the van has moved.
pub fn Fit.parked_harm(self) -> Harm? {
  claim (result is none) == @can_park()

  if @instrument.mass_kg.units > @mount.rating_kg.units * @instrument.mounts { return :overloaded }
  if not @sag_mm() < @mount.travel_mm { return :bottoms_out }
  none
}

pub spec fn Fit.can_park(self) -> Bool {
  @instrument.mass_kg.units <= @mount.rating_kg.units * @instrument.mounts
    and @sag_mm() < @mount.travel_mm
}

pub spec fn Fit.can_always_park(self, loadings: [Loading]) -> Bool {
  every loading in loadings { @loaded(loading).can_park() }
}

// The first of the loadings that rules the fit out before the van has moved, and how.
pub fn Fit.first_parked_harm(self, loadings: [Loading]) -> (Name, Harm)? {
  claim (result is none) == @can_always_park(loadings)

  for loading in loadings {
    if @loaded(loading).parked_harm() is some(harm) { return (loading.name(), harm) }
  }

  none
}

pub spec fn Fit.is_candidate(
  self,
  instrument: Instrument,
  catalog: [Mount],
  loadings: [Loading],
) -> Bool {
  identical(@instrument, instrument) and @can_always_park(loadings) and @is_on_offer(catalog)
}

// **An instrument that keeps its mounts has just those, with their own figures and at no cost. Any
// other has one from the catalog.**
pub spec fn Fit.is_on_offer(self, catalog: [Mount]) -> Bool {
  some(kept) = @instrument.keep else return any mount in catalog { identical(mount, @mount) }
  @mount.name == kept.name
    and @mount.stiffness_n_per_mm == kept.stiffness_n_per_mm
    and @mount.damping_percent == kept.damping_percent
    and @mount.rating_kg == kept.rating_kg
    and @mount.travel_mm == kept.travel_mm
    and @mount.price_rand == 0
}

// The gravest limit that the peaks break.
pub fn Fit.harm(self, peaks: Peaks) -> Harm? {
  claim (result is none) == @withstands(peaks)

  if not @allows(:bottoms_out, peaks.deflection_mm) { return :bottoms_out }
  if not @allows(:overloaded, peaks.load_kg) { return :overloaded }
  if not @allows(:shaken, peaks.shock_g) { return :shaken }
  none
}

// The largest share of a limit that the peaks take up.
pub fn Fit.strain(self, peaks: Peaks) -> F64 {
  on_mounts = max(peaks.deflection_mm / @mount.travel_mm, peaks.load_kg / F64(@mount.rating_kg))
  max(on_mounts, peaks.shock_g / @instrument.shock_limit_g)
}

pub spec fn Fit.withstands(self, peaks: Peaks) -> Bool {
  peaks.load_kg <= F64(@mount.rating_kg)
    and peaks.deflection_mm < @mount.travel_mm
    and peaks.shock_g <= @instrument.shock_limit_g
}
