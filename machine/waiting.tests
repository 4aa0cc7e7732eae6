import random

type Small = Int where 0 <= it < 4
type Move = add(Small, List<(Small, Small)>, Bool) | count | merge_newcomers | take_next

// Makes a state for each pair of values. The order that they're stored in changes their packing.
fn states_of(pairs: [(Int, Int)], is_reversed: Bool) -> States {
  // All of a test's sets together have to have a chance below one.
  var states = States.start()
  states.fork([1, 1 << 40], 0, [0, 1])
  states = states.select([0])
  states.fork(List.filled(pairs.size, u64(1)), 0, List.filled(pairs.size, 0))
  states.clear(0)
  for slot in if is_reversed { [1, 0] } else { [0, 1] } {
    states.store(slot, pairs.map(pair => if slot == 0 { pair.0 } else { pair.1 }))
  }

  states
}

test "the different states are counted, however they pile up and are packed" (moves: List<Move>) {
  var waiting = Waiting(proof_only(range_list(0, 2).map(_ => Set<Slot>.of([0, 1]))))
  var model = Set<(Int, (Small, Small))>()
  for move in moves {
    match move {
      :add(place, pairs, is_reversed) => if not pairs.is_empty() {
        waiting.add(place / 3, states_of(pairs.map(((a, b)) => (Int(a), Int(b))), is_reversed))
        for pair in pairs { model.add((place / 3, pair)) }
      }
      :count => { expect waiting.count_different() == model.size }
      :merge_newcomers => {
        waiting.merge_newcomers()
        expect waiting.state_count == model.size
      }
      :take_next => if waiting.next_address() is some(at) {
        _ = waiting.take_next()
        model.retain(state => state.0 != at)
      }
    }
  }

  expect waiting.count_different() == model.size
}

test "newcomers go on finding their copies in a crowd that they've taken some from" (seed: u64) {
  var waiting = Waiting(proof_only([Set<Slot>.of([0, 1])]))
  var rng = random.new(seed), model = Set<(Int, Int)>()
  for pass in 0..30 {
    count = if pass == 0 { 100 } else { 1 + rng.below(6) }
    pairs = List.filled_by(count, _ => (rng.below(10), rng.below(10)))
    waiting.add(0, states_of(pairs, pass % 2 == 0))
    model.extend(pairs)
    waiting.merge_newcomers()
    expect waiting.state_count == model.size
  }
}
