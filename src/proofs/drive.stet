// Why a drive's peaks speak for all of its time steps.
part of drive

proof fn peaks_are_the_worst(rig: Rig, stretch: Stretch, kmh: Kmh, at: Size, count: Size) {
  require at < rig.fits.size, Drive(rig, stretch, kmh) returns _

  spec peaks =
    Drive(rig, stretch, kmh).after(count).riders.peaks(at, rig.fits[at].loaded(rig.loading))
  claim rig.is_worst(peaks, stretch, kmh, at, count)

  reading = rig.reading(stretch, kmh, at, count)
  if count == 0 {
    prove peaks.is_worse_of(reading, reading)
  } else {
    peaks_are_the_worst(rig, stretch, kmh, at, count - 1)
    before = Drive(rig, stretch, kmh).after(count - 1)
    earlier = before.riders.peaks(at, rig.fits[at].loaded(rig.loading))

    // An idle van only repeats its last reading, which the peaks already cover.
    if before.is_idle(count) {
      prove identical(reading, rig.reading(stretch, kmh, at, count - 1))
      prove identical(peaks, earlier) and earlier.covers(reading)
    }

    prove peaks.is_worse_of(earlier, reading)
  }
}

// Harm in the first steps is harm in the whole drive, but only a whole one shows that there's none.
proof fn peaks_settle_harm(rig: Rig, stretch: Stretch, run: Run, count: Size, watch: Watch) {
  require rig.is_recorded_by(run, stretch, count), run.peaks.size == rig.fits.size
  require count <= rig.steps(stretch, run.kmh)
  claim if count == rig.steps(stretch, run.kmh) or watch.finds_harm(run, rig.fits) {
    watch.finds_harm(run, rig.fits) == not rig.is_harmless(stretch, run.kmh, watch)
  }
}

proof fn idle_van_stays(start: Drive, count: Size, later: Size) {
  require count == later or (count < later and start.after(count).is_idle(later))
  claim identical(start.after(later), start.after(count))

  if count < later { idle_van_stays(start, count, later - 1) }
}
