// Picks one offer for each instrument, for the least travel time and then the least price.
//
// The instruments can't be settled one at a time, since they have to share a speed on each stretch
// and the safe speeds can have gaps. This is a branch and bound, so its answer is exact for the
// offers that it's given.

// Bit n is set if a stretch's nth speed is safe, counting from the slowest.
pub type SpeedSet = u64

// A mount for an instrument. `safe` has an entry for each stretch.
pub data Offer { fit: Size, cents: Int, safe: List<SpeedSet> }

// `fits` has the `fit` of the offer that was picked for each instrument.
pub data Choice { fits: List<Size>, micros: Int, cents: Int }

// `offers` has a list for each instrument, and `times` has the microseconds that each stretch takes
// at each of its speeds. Returns none if no choice leaves every stretch a speed.
pub fn best(offers: [List<Offer>], times: [List<Int>]) -> Choice? {
  worthwhile = offers.map(undominated)
  var search = Search { times, picked: [], best: none }
  search.extend(worthwhile, times.map(speeds => (u64(1) << speeds.size) - 1), 0)
  search.best
}

// Leaves out each offer that another matches or beats in price and at every speed.
fn undominated(offers: [Offer]) -> List<Offer> {
  var kept = List<Offer>()
  for offer in offers.sorted_by(each => each.cents) {
    if not kept.any(cheaper => shared(cheaper.safe, offer.safe) == offer.safe) { kept.push(offer) }
  }

  kept
}

fn shared(a: [SpeedSet], b: [SpeedSet]) -> List<SpeedSet> {
  List.filled_by(a.size, at => a[at] & b[at])
}

type Search { times: [List<Int>], picked: List<Size>, best: Choice? }

// The total time at the fastest of each stretch's speeds, or none if a stretch has none.
fn Search.micros(self, speeds: [SpeedSet]) -> Int? {
  var total = 0
  for at, set in speeds {
    if set == 0 { return none }
    total += @times[at][63 - set.leading_zeros()]
  }

  total
}

fn Search.would_improve(self, speeds: [SpeedSet], cents: Int) -> Bool {
  micros = @micros(speeds) else return false
  some(best) = @best else return true
  (micros, cents) < (best.micros, best.cents)
}

// Whether there's hope, if each instrument that's left could have the lowest price of its offers
// and the speeds of them all.
fn Search.has_hope(self, left: [List<Offer>], allowed: [SpeedSet], spent: Int) -> Bool {
  var speeds = copy allowed, cents = spent
  for offers in left {
    usable = offers.filter(offer => @would_improve(shared(speeds, offer.safe), cents + offer.cents))
    cents += usable.map(offer => offer.cents).min() else return false
    for at, edit set in speeds {
      var offered: SpeedSet = 0
      for offer in usable { offered |= offer.safe[at] }
      set &= offered
    }
  }

  @would_improve(speeds, cents)
}

// Tries the ways to finish `picked`, which cost `spent` and left the speeds in `allowed`.
fn Search.extend(edit self, left: [List<Offer>], allowed: [SpeedSet], spent: Int) {
  if not @has_hope(left, allowed, spent) { return }
  offers = left.first() else {
    micros = @micros(allowed) else panic("there was hope, so each stretch has a speed")
    @best = Choice { fits: @picked, micros, cents: spent }
    return
  }

  // The quickest go first, so that a good choice is soon there to rule out others.
  ranked = offers.filter_map(offer => {
    speeds = shared(allowed, offer.safe)
    (try @micros(speeds), offer.cents, offer.fit, speeds)
  })

  for (_, cents, fit, speeds) in ranked.sorted() {
    @picked.push(fit)
    @extend(left[1..], speeds, spent + cents)
    _ = @picked.pop()
  }
}
