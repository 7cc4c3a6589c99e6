// Counts off a drive's time steps, a few at a time, so that it can be given up at the first harm.
part of drive

// A drive that has taken `count` of its `steps`.
type Attempt { drive: Drive, steps: Size, count: Size = 0 }

spec fn Attempt.is_of(self, rig: Rig, stretch: Stretch, kmh: Kmh) -> Bool {
  Drive(rig, stretch, kmh) returns _
    and identical(@drive, Drive(rig, stretch, kmh).after(@count))
    and @count <= @steps
    and @steps == rig.steps(stretch, kmh)
}

fn Attempt.new(rig: Rig, stretch: Stretch, kmh: Kmh) -> Attempt {
  claim result.is_of(rig, stretch, kmh) and result.count == 0

  drive = Drive(rig, stretch, kmh)
  Attempt { steps: drive.count_steps() else panic("a stretch's length has a range"), drive }
}

fn Attempt.is_over(self) -> Bool { @count >= @steps }

// Takes this many more time steps, or those that are left, and then skips any for which the van is
// idle.
fn Attempt.go_on(edit self, more: Size) {
  claim @steps == old @steps and (@is_over() or @count >= old @count + more)
  claim every start: Drive {
    if old @count <= @steps and identical(old @drive, start.after(old @count)) {
      @count <= @steps and identical(@drive, start.after(@count))
    }
  }

  last = min(@count + more, @steps)
  while @count < last {
    @count += 1
    @drive.step(@count)
    if @drive.stillness is :moving { continue }
    skipped_to = max(@count, min(@drive.stillness.idle_through(), @steps))
    prove every start: Drive {
      if identical(@drive, start.after(@count)) { identical(@drive, start.after(skipped_to)) }
    } by {
      idle_van_stays(start, @count, skipped_to)
    }

    @count = skipped_to
  }
}

// What the drive has done so far.
fn Attempt.run(self, rig: Rig, stretch: Stretch, kmh: Kmh, watch: Watch) -> Run {
  proved require @is_of(rig, stretch, kmh)
  claim result.kmh == kmh and result.loading == rig.loading.name()
  claim result.peaks.size == rig.fits.size
  claim if @is_over() { rig.is_recorded_by(result, stretch, rig.steps(stretch, kmh)) }
  claim if @is_over() or watch.finds_harm(result, rig.fits) {
    watch.finds_harm(result, rig.fits) == not rig.is_harmless(stretch, kmh, watch)
  }

  run = @drive.run(rig.loading.name())
  prove every at in 0..rig.fits.size { rig.is_worst(run.peaks[at], stretch, kmh, at, @count) } by {
    peaks_are_the_worst(rig, stretch, kmh, at, @count)
  }

  proof peaks_settle_harm(rig, stretch, run, @count, watch)
  run
}
