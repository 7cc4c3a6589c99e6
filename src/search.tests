import random

const one_stretch: List<List<Int>> = [[60, 30, 20, 15]]

fn offer(fit: Size, cents: Int, speeds: SpeedSet) -> Offer { Offer { fit, cents, safe: [speeds] } }

test "time comes before price, and price settles a tie" {
  offers: List<Offer> = [offer(0, 1, 0b0011), offer(1, 9, 0b0111), offer(2, 5, 0b0100)]
  expect best([offers], one_stretch) == Choice { fits: [2], micros: 20, cents: 5 }
}

test "each instrument's own best mount can be the wrong one for the pair" {
  first: List<Offer> = [offer(0, 1, 0b1001), offer(1, 1, 0b0010)]
  second: List<Offer> = [offer(2, 1, 0b0101), offer(3, 1, 0b0010)]
  expect best([first, second], one_stretch) == Choice { fits: [1, 3], micros: 30, cents: 2 }
}

test "there's no choice without a shared speed, or without an offer" {
  expect best([[offer(0, 1, 0b0011)], [offer(1, 1, 0b1100)]], one_stretch) is none
  expect best([[offer(0, 1, 0b0011)], []], one_stretch) is none
}

// The time and price of one offer for each instrument, worked out a speed at a time.
fn score(picks: [Offer], times: [List<Int>]) -> (Int, Int)? {
  var total = 0
  for stretch, row in times {
    var usable = List<Int>()
    for speed, micros in row {
      if picks.all(pick => ((pick.safe[stretch] >> speed) & 1) == 1) { usable.push(micros) }
    }

    total += try usable.min()
  }

  (total, picks.sum(pick => pick.cents))
}

fn combinations(offers: [List<Offer>]) -> List<List<Offer>> {
  last = offers.last() else return [[]]
  combinations(offers[..offers.size - 1]).flat_map(others => last.map(pick => others + [pick]))
}

test "the best choice of offers is the one found by trying them all" (seed: u32) {
  var rng = random.new(seed), all = List<Offer>(), offers = List<List<Offer>>()
  times = List.filled_by(rng.between(1, 3), at => [60, 30, 20, 15, 12].map(time => time * (at + 1)))
  for _ in 0..rng.between(1, 4) {
    from = all.size
    for _ in 0..rng.between(1, 5) {
      safe = times.map(_ => (rng.next() | rng.next()) & 0b11111)
      all.push(Offer { fit: all.size, cents: rng.below(4), safe })
    }

    offers.push(copy all[from..])
  }

  found = best(offers, times)
  expected = combinations(offers).filter_map(picks => score(picks, times)).min()
  expect found.map(choice => (choice.micros, choice.cents)) == expected
  if found is some(choice) {
    picks = choice.fits.map(fit => all[fit])
    expect score(picks, times) == expected
    for at, pick in picks { expect offers[at].has(pick) }
  }
}
