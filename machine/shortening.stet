// Decides when chances get shortened. That never alters a chance, but long ones are slow to work
// with, and looking for a way to shorten them is slow too.
//
// A chance is a row's ratio, times its batch's factor, over its set's denominator. It's shortened
// in two moves. To *factor out* moves a divisor of all of a batch's ratios to its factor, which
// takes time for every row. To *cancel* divides the denominator and the batches' factors by what
// they share, which looks at no row. These are all the times that either is done:
//
// - Before a choice or a branch splits a set, `shorten_if_due` factors out of each batch whose
//   `Schedule` has a search due. Then it cancels, if the denominator has outgrown its `Allowance`.
// - In a choice, `Batch.fork` factors out if the ratios are about to need a second limb. Afterward,
//   `Weights.fork` cancels if the denominator has outgrown its allowance.
// - If a denominator is longer than `max_bits`, `shorten_fully` makes both moves, due or not,
//   before the run gives up.

must only panic explicitly

import big { Nat }

// A number that fits in one limb is as fast as any.
const limb_bits = 64

// How long a number may get before it's worth trying to shorten it again.
pub type Allowance { bits: Int }

pub fn Allowance.least() -> Allowance { Allowance { bits: limb_bits } }

// Once that has been tried, the number may double in length.
pub fn Allowance.after_trying(number: Nat) -> Allowance {
  Allowance { bits: max(limb_bits, 2 * number.bit_length()) }
}

pub fn Allowance.is_outgrown_by(self, number: Nat) -> Bool { number.bit_length() > @bits }

// Two sets that meet get a common denominator. If just one of them has cancelled, that has been
// undone, so it's due for them both.
pub fn Allowance.after_meeting(self, other: Allowance) -> Allowance {
  if self == other { self } else { Allowance.least() }
}

// A reason to look for a divisor of a batch's ratios.
pub type Search =
  // Their total has outgrown its allowance. Divisors build up as choices are merged away.
  | after_growth
  // They've had their rest. A long divisor can also come at once, with no growth, when the fish
  // that many observations told about stops mattering.
  | after_rest

// Each limb of a ratio makes dividing it slower, so it takes this many more bits to be worthwhile.
const worthwhile_bits_per_limb = 4

// A divisor of no more bits than this is left in the ratios that have this total.
pub fn Search.too_few_bits(self, total: Nat) -> Int {
  match self {
    :after_growth => min(worthwhile_bits_per_limb * total.limbs.size, limb_bits)
    :after_rest => total.bit_length() / 2
  }
}

// When one batch is next due for each kind of search.
pub type Schedule {
  // This is for the ratios' total.
  allowance: Allowance,
  // How many more rows are to be worked on before the rest is over.
  resting_rows: Int = 0,
  // Whether a divisor has been found since the rows were last joined with others.
  has_found: Bool = false,
}

pub fn Schedule.new() -> Schedule { Schedule { allowance: Allowance.least() } }

// Returns the search that's due before this many rows are worked on. If there's none, they count
// toward the rest.
pub fn Schedule.advance(edit self, total: Nat, rows: Size) -> Search? {
  if @allowance.is_outgrown_by(total) { return :after_growth }
  if @resting_rows > rows {
    @resting_rows -= rows
    return none
  }

  if total.limbs.size > 1 { :after_rest } else { none }
}

// Waits for the total to double in length.
pub fn Schedule.wait_for_growth(edit self, total: Nat) {
  @allowance = Allowance.after_trying(total)
}

// `total` is what's left once the divisor has been taken out.
pub fn Schedule.note_found(edit self, total: Nat) {
  @wait_for_growth(total)
  @has_found = true
}

// Even a search that finds nothing in short ratios costs as much as the work on this many rows.
const least_search_cost = 64

// A search is followed by this many times its cost in other work.
const work_per_search = 16

// Begins a rest, after a search of ratios that had this `width`. If it made them narrower, it has
// also `rewritten` all of their limbs.
pub fn Schedule.rest(edit self, width: Size, rewritten: Size) {
  @resting_rows = work_per_search * (least_search_cost + width + rewritten)
}

// Joining puts back the divisors that were found in only some of the rows, so then a search of them
// all is due.
pub fn Schedule.joined_with(self, other: Schedule) -> Schedule {
  earlier = Allowance { bits: min(@allowance.bits, other.allowance.bits) }
  Schedule {
    allowance: if @has_found or other.has_found { Allowance.least() } else { earlier },
    resting_rows: max(@resting_rows, other.resting_rows),
  }
}

// Which divisors are worth factoring out of a set's ratios.
pub type Wanted =
  | any_divisor
  // This has the set's denominator.
  | quick_to_undo_or_cancelling(Nat)

// Unless a set is alone, it may have to put its divisors back for each set that it meets. So those
// that would be slow to put back are only taken if they cancel.
pub fn Wanted.for_set(is_alone: Bool, denominator: Nat) -> Wanted {
  if is_alone { :any_divisor } else { :quick_to_undo_or_cancelling(denominator) }
}

// Multiplying a ratio of this many limbs by a long divisor takes about as long as a merge does.
const quick_width = 2

// Returns as much as is wanted of a divisor of ratios that have this width.
pub fn Wanted.part_of(self, take divisor: Nat, width: Size) -> Nat {
  is_slow_to_undo = width - divisor.limbs.size > quick_width
  if self is :quick_to_undo_or_cancelling(denominator) and is_slow_to_undo {
    divisor.gcd(denominator)
  } else {
    divisor
  }
}
