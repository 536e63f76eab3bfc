import /test/autoplay { finished_cup }

// A made-up cup. Cups that tie can be told apart by their places.
pub fn made_up_best(seed: Int, total: Duration, height: Length = 170, place: Int = 1) -> Best {
  Best { seed, traces: List.filled(5, Trace.new(total)), height, place }
}

test "a finished cup has its total, faults, height and place" {
  idle = Best.of(finished_cup(1, none))
  expect (idle.total(), idle.faults(), idle.height, idle.place) == (1080900ms, 4079, 170, 4)
  expect Best.of(finished_cup(1, :dash)).place == 1
}

// Each is a seed, a total and a height, which are made small so that they often tie.
type Offers = List<(u8, u8, u8)> where it.size <= 30

test "each seed keeps the lowest total, then the taller pencil, then the earlier cup" (
  offers: Offers,
) {
  var bests = Bests.new(), cups = List<Best>()
  for (seed, total, height) in offers {
    cup = made_up_best(seed % 3, 20ms * (total % 3), Length(50 + height % 3), cups.size)
    cups.push(cup)
    is_new = bests.offer(cup)
    for tried in 0..3 {
      // The sort is stable.
      ranked = cups
        .filter(other => other.seed == tried)
        .sorted_by(other => (other.total().ms(), 170 - other.height))
      expect bests.by_seed.get(tried)?.place == ranked.first()?.place
      if tried == cup.seed { expect is_new == (ranked[0] == cup) }
    }
  }
}
