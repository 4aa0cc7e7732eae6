import ./fraction { Fraction }

// Lists each state's values for these variables, with its chance.
fn States.rows(self, slots: [Slot]) -> List<Text> {
  numerators = @weights.numerators()
  List.filled_by(@count(), row => {
    chance = Fraction(numerators.ratio(row).mul(numerators.factor), @weights.denominator)
    "{slots.map(slot => @values(slot)[row])}={chance}"
  })
}

fn States.shown(self, slots: [Slot]) -> Text { @rows(slots).join(" ") }

fn three_states() -> States {
  var states = States.start()
  states.fork([1, 2, 1], 0, [0, 1, 2])
  states
}

test "forking keeps the other variables" {
  var states = three_states()
  states.fork([3, 1], 1, [7, 7, 7, -1, -2, -3])
  expect states.shown([0, 1])
    == "[0, 7]=3/16 [1, 7]=3/8 [2, 7]=3/16 [0, -1]=1/16 [1, -2]=1/8 [2, -3]=1/16"
}

test "a variable takes only the bits that it needs, and gives them back" {
  var states = three_states()
  states.store(1, [1_000_000, 1_000_001, 1_000_000])
  states.store(2, [99, 99, 99])
  expect states.columns.map(column => column.used) == [0b111]

  states.store(3, [Int.min_value(), 0, Int.max_value()])
  expect states.columns.size == 2 and states.values(3) == [Int.min_value(), 0, Int.max_value()]
  for slot in 0..4 { states.clear(slot) }
  expect states.columns.is_empty()
}

test "states merge once the variable that told them apart is cleared" {
  var states = three_states()
  states.store(1, [5, 5, 6])
  states.merge()
  expect states.count() == 3
  states.clear(0)
  states.merge()
  expect states.shown([1]) == "[5]=3/4 [6]=1/4"
}

test "a fork's branches merge where they have the same value" {
  var states = three_states()
  states.fork([1, 1], 1, [0, 0, 1, 0, 1, 1])
  states.merge()
  expect states.shown([0, 1]) == "[0, 0]=1/4 [1, 0]=1/4 [2, 1]=1/4 [1, 1]=1/4"
}

test "states from two sets merge, though the sets kept their variables differently" {
  var low = three_states().select([0, 1]), high = three_states().select([2])
  low.store(0, [8, 9])
  high.store(0, [9])
  low.append(high)
  low.merge()
  expect low.shown([0]) == "[8]=1/4 [9]=3/4"
}

type FewSlots = Size where it < 5
type Change = store(FewSlots, [Int; 3]) | clear(FewSlots) | rotate(FewSlots, [Int; 3])

test "packed variables agree with plain lists" (changes: List<Change>) {
  var states = three_states(), model = Map<Slot, List<Int>>.of_pairs([(0, [0, 1, 2])])
  for change in changes {
    match change {
      :store(slot, values) => {
        states.store(slot, values)
        model[slot] = values.list()
      }
      :clear(slot) => {
        states.clear(slot)
        model.swap_remove(slot)
      }
      // The first row goes to the end, and the two parts each set the variable while they're apart.
      :rotate(slot, values) => {
        var first = states.select([0])
        states = states.select([1, 2])
        states.store(slot, values[..2])
        first.store(slot, values[2..])
        states.append(first)
        for key in model.keys() { model[key].rotate_left(1) }
        model[slot] = values.list()
      }
    }

    expect states.fields.size == model.size
    for slot, values in model { expect states.values(slot) == values }
    for column in states.columns { expect column.words.all(word => (word & ~column.used) == 0) }
  }
}

test "forking a set in parts makes the same states as forking it whole" {
  var all = States.start()
  all.fork(
    List.filled_by(1000, row => u64.max_value() - u64(row)),
    0,
    List.filled_by(1000, row => row),
  )
  var plain = all.select(List.filled_by(400, row => Row(600 + row)))
  plain.append(all.select(List.filled_by(600, row => Row(row))))
  expect plain.weights.part_sizes() == [400, 600]

  var in_parts = copy plain
  values = List.filled_by(2000, at => at)
  plain.fork_whole([1, 2], 1, values)
  in_parts.fork([1, 2], 1, values)
  expect in_parts.rows([0, 1]).sorted() == plain.rows([0, 1]).sorted()
}
