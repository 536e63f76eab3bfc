// The player's best finished cup on each seed.
import bytes { Bytes }
import ./cup { Cup }
import ./pencil { Length }
import ./trace { Trace }

// One for each race of a cup.
type Traces = List<Trace> where it.size == 5

// A finished cup. `place` is the player's in its standings, from 1.
pub data Best { seed: Int, traces: Traces, height: Length, place: Int }

pub fn Best.of(cup: Cup) -> Best {
  require cup.is_over()

  claim result.seed == cup.seed and result.traces == cup.earlier_traces + [cup.trace]
  claim result.total() == cup.entries[0].total()
  claim result.height == cup.entries[0].run.pencil.length

  ahead = cup.standings().find_where(entry => entry.driver is :player) else panic("no player")
  Best {
    seed: cup.seed,
    traces: cup.earlier_traces + [cup.trace],
    height: cup.player().pencil.length,
    place: ahead + 1,
  }
}

pub fn Best.total(self) -> Duration { @traces[4].total() }

pub fn Best.faults(self) -> Int { @traces.sum(trace => trace.faults) }

spec fn Best.beats(self, other: Best) -> Bool {
  @total() < other.total() or (@total() == other.total() and @height > other.height)
}

// They're frozen because the whole game is copied at every tick.
pub type Bests { pub readonly by_seed: Map<Int, Frozen<Best>> = Map() }
  claim every seed, best in @by_seed { best.seed == seed }
  claim every method { @keeps(old self) }

pub Bests is Bytes

// No best has been lost, or replaced by anything but a better cup on its seed.
pub spec fn Bests.keeps(self, before: Bests) -> Bool {
  every seed, was in before.by_seed {
    @by_seed.get(seed) is some(now) and (now == was or now.value.beats(was.value))
  }
}

pub fn Bests.new() -> Bests { Bests {} }

// Returns whether this cup is now its seed's best.
pub fn Bests.offer(edit self, cup: Best) -> Bool {
  claim result
    == if (old @by_seed).get(cup.seed) is some(was) { cup.beats(was.value) } else { true }

  claim if result {
    @by_seed.get(cup.seed) is some(now) and now.value == cup
  } else {
    self == old self
  }

  claim every seed: Int {
    if seed != cup.seed { @by_seed.get(seed) == (old @by_seed).get(seed) }
  }

  if @by_seed.get(cup.seed) is some(best) and rank(best.value) <= rank(cup) { return false }
  @by_seed[cup.seed] = Frozen.of(cup)
  true
}

// The lowest total is first, and then the lowest seed.
pub fn Bests.listed(self) -> List<Frozen<Best>> {
  claim is_permutation(result, @by_seed.values())
  claim every at in 1..result.size {
    (above, below) = (result[at - 1].value, result[at].value)
    above.total().ms() < below.total().ms()
      or (above.total().ms() == below.total().ms() and above.seed <= below.seed)
  }

  @by_seed.values().sorted_by(best => (best.total().ms(), best.seed))
}

// The lower, the better.
fn rank(best: Best) -> (Duration, Int) { (best.total(), -best.height) }
