// Words a plan for the fleet manager and the driver.
//
// The rules are claimed of lists, such as a table's rows, and not of the text that's made of them.
// So a function that joins a list into text has a claim that repeats its body. That's the link from
// the list to what's printed, and it fails if an edit drops or changes something on the way.
import unicode
import ./card { Card, Leg }
import ./fit { Fit, Harm, Peaks, no_peaks }
import ./loading { Loading }
import ./plan { Plan }
import ./run { Run }
import ./study { Kmh, Name, Route, Study }
import ./survey
import ./timestep { Micros }

const mounts_title = "MOUNTS, with the worst that they meet at the cards' speeds\n"
const loadings_title = "LOADINGS, with the worst that the mounts meet in each\n"

const guessed_inertia =
  "The pitch inertia was estimated, so these speeds may not be safe for the real van.\n"

const not_all_tried = "Not every combination of mounts was tried, so a better plan may exist.\n"

// **The text is the table of mounts, that of the loadings if the file lists any, and then each
// route's own card under its name.** The claim links `sections` to what's printed.
pub fn plan_text(study: Study, plan: Plan, step: Micros) -> Text {
  require plan.cards.size == study.routes.size
  claim result == sections(study, plan, step).join("\n")

  sections(study, plan, step).join("\n")
}

fn sections(study: Study, plan: Plan, step: Micros) -> List<Text> {
  require plan.cards.size == study.routes.size

  spec first_card = if study.loadings.size > 1 { 2 } else { 1 }
  claim result.size == first_card + study.routes.size + 1 and result[0] == mounts_text(plan)
  claim if study.loadings.size > 1 { result[1] == loadings_text(study, plan) }
  claim every at, route in study.routes {
    result[first_card + at] == card_text(study, route, plan.cards[at], plan.fits)
  }

  claim result[result.size - 1] == closing_text(study, plan, step)

  var tables: List<Text> = [mounts_text(plan)]
  if study.lists_loadings() { tables.push(loadings_text(study, plan)) }
  cards = List.filled_by(
    study.routes.size,
    at => card_text(study, study.routes[at], plan.cards[at], plan.fits),
  )
  tables + cards + [closing_text(study, plan, step)]
}

// Whether the file has a pitch inertia for this loading, either its own or the van's.
spec fn has_inertia(study: Study, loading: Loading) -> Bool {
  study.van.pitch_inertia_kg_m2 is not none
    or (loading is :listed(weighing) and weighing.pitch_inertia_kg_m2 is not none)
}

spec fn rests_on_estimate(study: Study) -> Bool {
  any route in study.routes {
    any loading in study.loadings {
      route.is_driven_in(loading) and not has_inertia(study, loading)
    }
  }
}

// What follows the last card.
fn closing_text(study: Study, plan: Plan, step: Micros) -> Text {
  // **It owns up to an estimate just if some card rests on one.**
  spec steps = "Simulated in steps of {step} microseconds.\n"
  spec ending = if plan.tried_all { steps } else { not_all_tried + steps }
  claim result == if rests_on_estimate(study) { guessed_inertia + ending } else { ending }

  is_guess = driven_loadings(study).any(each => each.van(study.van).pitch_inertia_kg_m2 is none)
  guess = if is_guess { guessed_inertia } else { "" }
  caution = if plan.tried_all { "" } else { not_all_tried }
  "{guess}{caution}Simulated in steps of {step} microseconds.\n"
}

// Those that some route is driven in.
fn driven_loadings(study: Study) -> List<Loading> {
  study.loadings.filter(loading => study.routes.any(route => route.is_driven_in(loading)))
}

// The claim links `mount_rows` to the text.
fn mounts_text(plan: Plan) -> Text {
  claim result == mounts_title + unicode.format_table(mount_rows(plan), [:left, :left, :right])

  mounts_title + unicode.format_table(mount_rows(plan), [:left, :left, :right])
}

spec fn shows_fit(row: [Text], fit: Fit, worst: Peaks) -> Bool {
  opaque

  [name, mounts, price, ..] = row else return false
  name == fit.instrument.name
    and mounts == "{fit.instrument.mounts} x {fit.mount_name()}"
    and price == "R {fit.price()}"
    and shows_figures(row[3..], fit, worst)
}

fn mount_rows(plan: Plan) -> List<List<Text>> {
  // **Between the headings and the total, each instrument has one row, with the plan's mount and
  // its own worst figures.**
  claim result.size == plan.fits.size + 2
  claim every at, fit in plan.fits { shows_fit(result[at + 1], fit, worst_peaks(plan, at)) }

  headings: List<Text> = ["Instrument", "Mounts", "Price", "Shock (g)", "Load (kg)", "Travel (mm)"]
  rows = List.filled_by(plan.fits.size, at => mount_row(plan.fits[at], worst_peaks(plan, at)))
  total: List<Text> = ["Total", "", "R {plan.fits.sum(fit => fit.price())}"]
  [headings] + rows + [total]
}

fn mount_row(fit: Fit, worst: Peaks) -> List<Text> {
  claim shows_fit(result, fit, worst)

  labels: List<Text> = [
    fit.instrument.name,
    "{fit.instrument.mounts} x {fit.mount_name()}",
    "R {fit.price()}",
  ]
  labels + figure_cells(fit, worst)
}

// The claim links `loading_rows` to the text.
fn loadings_text(study: Study, plan: Plan) -> Text {
  claim result == loadings_title + unicode.format_table(loading_rows(study, plan), [:left])

  loadings_title + unicode.format_table(loading_rows(study, plan), [:left])
}

spec fn shows_loaded_fit(row: [Text], loading: Name, fit: Fit, worst: Peaks) -> Bool {
  opaque

  [loading_name, name, ..] = row else return false
  loading_name == loading and name == fit.instrument.name and shows_figures(row[2..], fit, worst)
}

fn loading_rows(study: Study, plan: Plan) -> List<List<Text>> {
  // **Below the headings, each loading that's driven has one row for each instrument, with its
  // worst figures in that loading.**
  claim result.size == 1 + driven_loadings(study).size * plan.fits.size
  claim every l, loading in driven_loadings(study) {
    every at, fit in plan.fits {
      shows_loaded_fit(
        result[1 + l * plan.fits.size + at],
        loading.name(),
        fit,
        worst_peaks(plan, at, loading.name()),
      )
    }
  }

  var rows: List<List<Text>> = [["Loading", "Instrument", "Shock (g)", "Load (kg)", "Travel (mm)"]]
  for loading in driven_loadings(study) {
    rows.append(List.filled_by(plan.fits.size, at => {
      loading_row(loading.name(), plan.fits[at], worst_peaks(plan, at, loading.name()))
    }))
  }

  rows
}

fn loading_row(loading: Name, fit: Fit, worst: Peaks) -> List<Text> {
  claim shows_loaded_fit(result, loading, fit, worst)

  labels: List<Text> = [loading, fit.instrument.name]
  labels + figure_cells(fit, worst)
}

spec fn shows_figures(cells: [Text], fit: Fit, worst: Peaks) -> Bool {
  [shock, load, travel] = cells else return false
  shock == out_of(worst.shock_g, fit, :shaken)
    and load == out_of(worst.load_kg, fit, :overloaded)
    and travel == out_of(worst.deflection_mm, fit, :bottoms_out)
}

// The last three cells of a row, in either table.
fn figure_cells(fit: Fit, worst: Peaks) -> List<Text> {
  [
    out_of(worst.shock_g, fit, :shaken),
    out_of(worst.load_kg, fit, :overloaded),
    out_of(worst.deflection_mm, fit, :bottoms_out),
  ]
}

// As in "0.74 of 0.8".
fn out_of(figure: F64, fit: Fit, harm: Harm) -> Text {
  claim result.starts_with("{rounded(figure, fit, harm)} of ")

  "{rounded(figure, fit, harm)} of {fit.limit(harm)}"
}

// The figure to its usual decimal places, or more if those would put it on the wrong side of the
// fit's limit.
pub fn rounded(figure: F64, fit: Fit, harm: Harm) -> Text {
  claim any places in Int(harm.places)..=100 { result == figure.to_fixed(places) }
  claim if result.to_float() is some(shown) { fit.allows(harm, shown) == fit.allows(harm, figure) }

  // A limit is at least 0.001, so a figure that's near one is exact by 20 places.
  for places in Int(harm.places)..=20 {
    text = figure.to_fixed(places)
    shown = text.to_float() else return text  // It's infinite, or a NaN.
    if fit.allows(harm, shown) == fit.allows(harm, figure) { return text }
  }

  panic("an exact figure gives its own verdict")
}

spec fn covers_plan(bound: Peaks, cards: [Card], at: Size, loading: Name?) -> Bool {
  bound.covers(no_peaks) and every card in cards { covers_legs(bound, card.legs, at, loading) }
}

spec fn covers_legs(bound: Peaks, legs: [Leg], at: Size, loading: Name?) -> Bool {
  every leg in legs {
    covers_runs(bound, leg.settled, at, loading) and covers_runs(bound, leg.joined, at, loading)
  }
}

spec fn covers_runs(bound: Peaks, runs: [Run], at: Size, loading: Name?) -> Bool {
  every run in runs {
    if loading is none or loading == run.loading {
      at < run.peaks.size and bound.covers(run.peaks[at])
    }
  }
}

// The worst for the fit at this position, in the loading with this name, or with none in them all.
fn worst_peaks(plan: Plan, at: Size, loading: Name? = none) -> Peaks {
  // **They cover both drives of every leg of every card, and no smaller figures would.**
  claim covers_plan(result, plan.cards, at, loading)
  claim every bound: Peaks {
    if covers_plan(bound, plan.cards, at, loading) { bound.covers(result) }
  }

  var worst = no_peaks
  for card in plan.cards {
    for leg in card.legs {
      worst = widened(widened(worst, leg.settled, at, loading), leg.joined, at, loading)
    }
  }

  worst
}

fn widened(peaks: Peaks, runs: [Run], at: Size, loading: Name?) -> Peaks {
  claim every bound: Peaks {
    bound.covers(result) == (bound.covers(peaks) and covers_runs(bound, runs, at, loading))
  }

  var worst = peaks
  for run in runs {
    if loading is none or loading == run.loading { worst = worst.max(run.peaks[at]) }
  }

  worst
}

fn card_text(study: Study, route: Route, card: Card, fits: [Fit]) -> Text {
  claim result.starts_with("SPEED CARD: {route.name}, ")
  claim result.ends_with(unicode.format_table(leg_rows(study, card, fits), [
    :right,
    :left,
    :right,
    :right,
  ]))

  meters = card.legs.sum(leg => leg.stretch.length_m)
  minutes = card.micros().ceil_div(60_000_000)
  "SPEED CARD: {route.name}, {kilometers(meters)} km in {minutes} min\n"
    + holds_for(study, route)
    + unicode.format_table(leg_rows(study, card, fits), [:right, :left, :right, :right])
}

fn holds_for(study: Study, route: Route) -> Text {
  if not study.lists_loadings() { return "" }
  "Holds for: {study.loadings_of(route).map(loading => loading.name()).join(", ")}\n"
}

spec fn shows_leg(row: [Text], leg: Leg) -> Bool {
  opaque

  [_, name, limit, speed, notes] = row else return false
  name == leg.stretch.name
    and limit == "{leg.stretch.limit_kmh}"
    and speed == "{leg.kmh} km/h"
    and shows_avoid(notes, leg)
}

spec fn shows_avoid(notes: Text, leg: Leg) -> Bool {
  opaque

  if leg.avoid.is_empty() { return not notes.starts_with("Avoid") }
  bands(leg.avoid, survey.speeds_under(leg.kmh)) returns _
    and notes.starts_with("Avoid {bands(leg.avoid, survey.speeds_under(leg.kmh))}.")
}

fn leg_rows(study: Study, card: Card, fits: [Fit]) -> List<List<Text>> {
  // **Below the headings, each stretch has one row, with the plan's speed and those to avoid.**
  claim result.size == card.legs.size + 1
  claim every at, leg in card.legs { shows_leg(result[at + 1], leg) }

  var rows: List<List<Text>> = [["From km", "Stretch", "Limit", "Drive at", "Notes"]], meters = 0
  for leg in card.legs {
    rows.push(leg_row(study, leg, meters, fits))
    meters += leg.stretch.length_m
  }

  rows
}

fn leg_row(study: Study, leg: Leg, from_meters: Int, fits: [Fit]) -> List<Text> {
  claim shows_leg(result, leg)

  [
    kilometers(from_meters),
    leg.stretch.name,
    "{leg.stretch.limit_kmh}",
    "{leg.kmh} km/h",
    notes(study, leg, fits),
  ]
}

fn kilometers(meters: Int) -> Text { (F64(meters) / 1000.0).to_fixed(2) }

fn notes(study: Study, leg: Leg, fits: [Fit]) -> Text {
  claim shows_avoid(result, leg)

  var notes = List<Text>()
  if not leg.avoid.is_empty() {
    notes.push("Avoid {bands(leg.avoid, survey.speeds_under(leg.kmh))}.")
  }

  if leg.settled.any(run => run.wheels_lift) { notes.push("Wheels leave the ground.") }
  if leg.next_faster is some(faster) {
    for at, fit in fits {
      harm = fit.harm(faster.peaks[at]) else continue
      notes.push("At {faster.kmh}, {fit.instrument.name} {harm.words}{study.tag(faster.loading)}.")
      break
    }
  }

  notes.join(" ")
}

// The speeds from one to another, including both.
data Band { low: Kmh, high: Kmh }

spec fn spelled(band: Band) -> [u8] {
  if band.low == band.high {
    signed_decimal(band.low)
  } else {
    signed_decimal(band.low) + "-" + signed_decimal(band.high)
  }
}

// Whether the bands take in just these speeds, of those that are tried, and each begins and ends
// with one of them.
spec fn spans(bands: [Band], speeds: [Kmh], tried: [Kmh]) -> Bool {
  (every band in bands {
    band.low <= band.high and speeds.has(band.low) and speeds.has(band.high)
  })
    and every kmh in tried {
      speeds.has(kmh) == any band in bands { band.low <= kmh <= band.high }
    }
}

// Joins speeds that are neighbors among those tried, as in "10-25, 40". The claim links
// `find_bands` to the text.
pub fn bands(speeds: [Kmh], tried: [Kmh]) -> Text {
  claim result == find_bands(speeds, tried).map(band => band.text()).join(", ")

  find_bands(speeds, tried).map(band => band.text()).join(", ")
}

fn Band.text(self) -> Text {
  claim result == spelled(self)

  if @low == @high { "{@low}" } else { "{@low}-{@high}" }
}

fn find_bands(speeds: [Kmh], tried: [Kmh]) -> List<Band> {
  require tried.is_sorted()
  claim spans(result, speeds, tried)

  var found = List<Band>()
  for at, kmh in tried {
    invariant every band in found {
      at > 0
        and band.low <= band.high <= tried[at - 1]
        and speeds.has(band.low)
        and speeds.has(band.high)
    }

    invariant every done in tried[..at] {
      speeds.has(done) == any band in found { band.low <= done <= band.high }
    }

    if not speeds.has(kmh) { continue }
    if found.last() is some(last) and last.high == tried[at - 1] {
      found[found.size - 1].high = kmh
    } else {
      found.push(Band { low: kmh, high: kmh })
    }
  }

  found
}
