// Words a plan for the fleet manager and the driver.
import unicode
import ./card { Card, Leg }
import ./fit { Fit, Peaks }
import ./plan { Plan }
import ./study { Kmh, Route, Study }
import ./survey
import ./timestep { Micros }

pub fn plan_text(study: Study, plan: Plan, step: Micros) -> Text {
  var sections: List<Text> = [mounts_text(plan)]
  for at, route in study.routes { sections.push(card_text(route, plan.cards[at], plan.fits)) }
  sections.push("Simulated in steps of {step} microseconds.\n")
  sections.join("\n")
}

fn mounts_text(plan: Plan) -> Text {
  var rows: List<List<Text>> = [
    ["Instrument", "Mounts", "Price", "Shock (g)", "Load (kg)", "Travel (mm)"],
  ]

  for at, fit in plan.fits {
    worst = worst_peaks(plan, at)
    rows.push([
      fit.instrument.name,
      "{fit.instrument.mounts} x {fit.mount.name}",
      "R {fit.price()}",
      "{worst.shock_g.to_fixed(2)} of {fit.instrument.shock_limit_g}",
      "{worst.load_kg.to_fixed(1)} of {F64(fit.mount.rating_kg)}",
      "{worst.deflection_mm.to_fixed(1)} of {fit.mount.travel_mm}",
    ])
  }

  rows.push(["Total", "", "R {plan.fits.sum(fit => fit.price())}"])
  "MOUNTS, with the worst that they meet at the cards' speeds\n"
    + unicode.format_table(rows, [:left, :left, :right])
}

fn worst_peaks(plan: Plan, fit: Size) -> Peaks {
  var worst = Peaks { shock_g: 0.0, load_kg: 0.0, deflection_mm: 0.0 }
  for card in plan.cards {
    for leg in card.legs {
      peaks = leg.run.peaks[fit]
      worst.shock_g = max(worst.shock_g, peaks.shock_g)
      worst.load_kg = max(worst.load_kg, peaks.load_kg)
      worst.deflection_mm = max(worst.deflection_mm, peaks.deflection_mm)
    }
  }

  worst
}

fn card_text(route: Route, card: Card, fits: [Fit]) -> Text {
  var rows: List<List<Text>> = [["From km", "Stretch", "Limit", "Drive at", "Notes"]], meters = 0
  for leg in card.legs {
    rows.push([
      kilometers(meters),
      leg.stretch.name,
      "{leg.stretch.limit_kmh}",
      "{leg.run.kmh} km/h",
      notes(leg, fits).join(" "),
    ])

    meters += leg.stretch.length_m
  }

  minutes = card.micros().ceil_div(60_000_000)
  "SPEED CARD: {route.name}, {kilometers(meters)} km in {minutes} min\n"
    + unicode.format_table(rows, [:right, :left, :right, :right])
}

fn kilometers(meters: Int) -> Text { (F64(meters) / 1000.0).to_fixed(2) }

fn notes(leg: Leg, fits: [Fit]) -> List<Text> {
  var notes = List<Text>()
  if not leg.avoid.is_empty() {
    notes.push("Avoid {bands(leg.avoid, leg.stretch.limit_kmh)}.")
  }

  if leg.run.wheels_lift { notes.push("Wheels leave the ground.") }
  if leg.next_faster is some(faster) {
    for at, fit in fits {
      harm = fit.harm(faster.peaks[at]) else continue
      notes.push("At {faster.kmh}, {fit.instrument.name} {harm.words}.")
      break
    }
  }

  notes
}

// Joins speeds that are neighbors among those tried, as in "10-25, 40".
pub fn bands(speeds: [Kmh], limit: Kmh) -> Text {
  survey.speeds(limit)
    .split_where(kmh => not speeds.has(kmh))
    .filter(band => not band.is_empty())
    .map(band => if band.size == 1 { "{band[0]}" } else { "{band[0]}-{band[band.size - 1]}" })
    .join(", ")
}
