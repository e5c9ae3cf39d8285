import random
import sim
import ./draft { Plan }
import ./helpers { records_named, town }

with Search = Latest.new()

fn at_threshold(threshold: Int) -> Query {
  Query { records: Frozen.of(town()), plan: Plan { threshold }, about: none }
}

fn threshold_of(outcome: Outcome?) -> Int? {
  if outcome is some(:found(offer)) { offer.selected().plan.threshold } else { none }
}

test "a search that ends just after it's stopped has no outcome, even if another has been asked for" {
  Search.start(at_threshold(4))
  query = Search.begin() else panic("one was asked for")
  Search.stop()
  if each(false, true) { Search.start(at_threshold(5)) }
  Search.finish(query.answer())
  expect Search.take_outcome() is none
}

test "however starts and stops fall among the searches, only the latest is answered" (seed: u64) {
  simulate(() => tasks.cancel_when(() => start_and_stop(seed), () => serve()))
}

fn start_and_stop(seed: u64) {
  var rng = random.new(seed)
  for _ in 0..4 {
    threshold = 4 + rng.below(2)
    Search.start(at_threshold(threshold))
    for _ in 0..rng.below(4) { _ = tasks.yield_now() }
    match rng.below(3) {
      0 => expect threshold_of(outcome_within(forever)) == threshold
      1 => {
        Search.stop()
        expect outcome_within(1m) is none
      }
      else => Search.stop()
    }
  }
}

test "a panic ends only that search" {
  sim.allow_panics(1)
  too_many = records_named(List.filled_by(200, at => ("{at}", "Noise", 1 << 56)))
  tasks.cancel_when(
    () => {
      Search.start(Query { ..at_threshold(5), records: Frozen.of(too_many) })
      expect outcome_within(forever) is some(:failed(_))
      Search.start(at_threshold(5))
      expect threshold_of(outcome_within(forever)) == 5
    },
    () => serve(),
  )
}
