// Drives the van over one stretch at one speed, in one loading, and records what that does to each
// Fit.
import ./chassis { Chassis, Push }
import ./course { Course, Trail }
import ./fit { Fit, Peaks, is_at_least }
import ./loading { Loading }
import ./riders { Riders }
import ./road { Road }
import ./run { Run, Watch }
import ./study { Kmh, Name, Stretch, Study }
import ./timestep { Micros }

part drive/attempt, drive/specs, drive/stepping, drive/stillness, proofs/drive

// Looking for harm takes longer than a step does, so a drive only looks this often. That changes
// how soon it stops, and never its verdict.
const steps_per_harm_check = 256

pub type Cargo =
  // The fits are what's aboard, one for each instrument, and they push back on the floor.
  | installed
  // The fits are alternatives. None pushes back, so that a whole catalog can share one drive.
  | alternatives

// Everything about a drive but its road and its speed. With no `arrival`, the van starts settled.
pub data Rig {
  study: read Study,
  fits: [Fit],
  cargo: Cargo,
  step: Micros,
  loading: Loading = :as_weighed,
  arrival: Arrival? = none,
}

// The settled van as weighed, with each instrument on its mounts. Claims name this, so that a slip
// in `Rig.installed` can't change them too.
pub spec fn as_installed(study: Study, fits: [Fit], step: Micros) -> Rig {
  Rig { study, fits, cargo: :installed, step }
}

pub fn Rig.installed(study: Study, fits: [Fit], step: Micros) -> Rig {
  claim identical(result, as_installed(study, fits, step))

  Rig { study, fits, cargo: :installed, step }
}

pub fn Rig.arriving(self, arrival: Arrival?) -> Rig {
  from self

  Rig { study: @study, fits: @fits, cargo: @cargo, step: @step, loading: @loading, arrival }
}

// The settled van, in this loading.
pub fn Rig.loaded(self, loading: Loading) -> Rig {
  from self

  Rig { study: @study, fits: @fits, cargo: @cargo, step: @step, loading }
}

// How the van comes to the next stretch, once it has driven this one. It's none if the van has
// settled by then.
pub fn Rig.cross(self, stretch: Stretch, kmh: Kmh) -> Arrival? {
  drive = Drive(self, stretch, kmh)
  steps = drive.steps_to_join() else panic("a stretch's length has a range")
  var attempt = Attempt { drive, steps }
  attempt.go_on(steps)
  if attempt.drive.stillness is :settled { none } else { attempt.drive.arrival(steps) }
}

pub fn Rig.drive(self, stretch: Stretch, kmh: Kmh) -> Run {
  claim result.kmh == kmh and result.loading == @loading.name() and result.peaks.size == @fits.size

  // **The peaks cover every time step, and each was really reached.**
  claim @is_recorded_by(result, stretch, @steps(stretch, kmh))
  claim result.spares(@fits) == @is_harmless(stretch, kmh, :all)

  var attempt = Attempt(self, stretch, kmh)
  attempt.go_on(attempt.steps)
  attempt.run(self, stretch, kmh, :all)
}

// Peaks only grow, so this stops at the first harm that it sees, which is usually within the first
// few bumps. The rigs take turns, so that finding one's harm never waits for another's whole drive.
pub fn are_safe(rigs: [Rig], stretch: Stretch, kmh: Kmh, watch: Watch = :all) -> Bool {
  // **Stopping early never changes the verdict.**
  claim result == every rig in rigs { rig.is_harmless(stretch, kmh, watch) }

  var attempts = rigs.map(rig => Attempt(rig, stretch, kmh))
  loop {
    invariant attempts.size == rigs.size
      and every at, rig in rigs { attempts[at].is_of(rig, stretch, kmh) }

    for at, rig in rigs {
      attempts[at].go_on(steps_per_harm_check)
      if watch.sees_harm(attempts[at].run(rig, stretch, kmh, watch), rig.fits) { return false }
    }

    if attempts.all(attempt => attempt.is_over()) { return true }
  }
}
