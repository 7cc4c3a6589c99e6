// The terms in which claims speak of a drive. They take every time step, and never stop early.
part of drive

// What the fit at this position is going through, `count` time steps into a drive.
pub spec fn Rig.reading(self, stretch: Stretch, kmh: Kmh, at: Size, count: Size) -> Peaks {
  opaque

  require at < @fits.size

  // A drive only fails to start if memory runs out, or the arrival is that of other fits.
  if not Drive(self, stretch, kmh) returns _ { return unknown }
  Drive(self, stretch, kmh).after(count).riders.reading(at, @fits[at].loaded(@loading))
}

const unknown = Peaks { shock_g: F64.nan(), load_kg: F64.nan(), deflection_mm: F64.nan() }

spec fn Drive.after(self, count: Size) -> Drive {
  claim result.kmh == @kmh and identical(result.fits, @fits)
  claim every fits: [Fit] {
    if @riders.carries(fits) { result.riders.carries(fits) }
  }

  if count == 0 { return self }
  var drive = @after(count - 1)
  drive.step(count)
  drive
}

// How many time steps a whole drive takes.
pub spec fn Rig.steps(self, stretch: Stretch, kmh: Kmh) -> Size {
  opaque

  if Drive(self, stretch, kmh) returns _ {
    Drive(self, stretch, kmh).count_steps() else 0
  } else {
    0
  }
}

// Whether each watched fit keeps all its limits at every time step of the whole drive.
pub spec fn Rig.is_harmless(self, stretch: Stretch, kmh: Kmh, watch: Watch) -> Bool {
  opaque

  every at in 0..@fits.size {
    if watch.includes(at) { @spares(stretch, kmh, at, @steps(stretch, kmh)) }
  }
}

spec fn Rig.spares(self, stretch: Stretch, kmh: Kmh, at: Size, steps: Size) -> Bool {
  require at < @fits.size

  every count in 0..=steps { @fits[at].withstands(@reading(stretch, kmh, at, count)) }
}

// Whether each of the run's peaks is the greatest reading in a drive's first `steps`.
pub spec fn Rig.is_recorded_by(self, run: Run, stretch: Stretch, steps: Size) -> Bool {
  opaque

  run.peaks.size == @fits.size
    and every at, peaks in run.peaks { @is_worst(peaks, stretch, run.kmh, at, steps) }
}

spec fn Rig.is_worst(
  self,
  peaks: Peaks,
  stretch: Stretch,
  kmh: Kmh,
  at: Size,
  steps: Size,
) -> Bool {
  require at < @fits.size

  (every count in 0..=steps { peaks.covers(@reading(stretch, kmh, at, count)) })
    and (any count in 0..=steps {
      is_at_least(@reading(stretch, kmh, at, count).shock_g, peaks.shock_g)
    })
    and (any count in 0..=steps {
      is_at_least(@reading(stretch, kmh, at, count).load_kg, peaks.load_kg)
    })
    and any count in 0..=steps {
      is_at_least(@reading(stretch, kmh, at, count).deflection_mm, peaks.deflection_mm)
    }
}
