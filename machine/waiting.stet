// The sets of states that have yet to run, and the instruction that each is waiting at.
//
// The earliest instruction always runs next. So both sides of a branch finish before anything after
// it starts, and their states go on as one set, in which they can merge. In the same way, the
// states that have left a loop wait for the rest.

import ./bytecode { Address }
import ./states { States }

type Entry { at: Address, states: States }

// The entries are in descending order of address.
pub type Waiting { entries: List<Entry>, pub readonly state_count: Int }

pub fn Waiting.new() -> Waiting { Waiting { entries: [], state_count: 0 } }

pub fn Waiting.next_address(self) -> Address? { @entries.last()?.at }

pub fn Waiting.add(edit self, at: Address, take states: States) {
  // A loop sends out a set on every pass. Those are merged as they pile up, but only with sets of a
  // like size, since joining two sets takes time for every state in both.
  var end = @entries.partition_point(entry => entry.at >= at)
  while @can_join(end) and @entries[end - 1].at == at and @are_alike(end) {
    @join(end)
    end -= 1
    @merge(end - 1)
  }

  @state_count += states.count()
  @entries.insert(end, Entry { at, states })
}

// Removes all the states at the next address.
pub fn Waiting.take_next(edit self) -> States {
  while @can_join(@entries.size) { @join(@entries.size) }
  entry = @entries.pop() else panic("the machine stops when nothing is waiting")
  @state_count -= entry.states.count()
  entry.states
}

// Merges all the identical states that are waiting at the same address.
pub fn Waiting.merge_all(edit self) {
  for end in reverse 2..=@entries.size {
    if @can_join(end) { @join(end) }
  }

  for at in 0..@entries.size { @merge(at) }
}

fn Waiting.merge(edit self, position: Int) {
  edit states = @entries[position].states
  @state_count -= states.count()
  states.merge()
  @state_count += states.count()
}

// Whether the two entries before `end` are at the same address.
fn Waiting.can_join(self, end: Int) -> Bool {
  end >= 2 and @entries[end - 2].at == @entries[end - 1].at
}

fn Waiting.are_alike(self, end: Int) -> Bool {
  @entries[end - 2].states.count() <= 2 * @entries[end - 1].states.count()
}

fn Waiting.join(edit self, end: Int) {
  later = @entries.remove(end - 1)
  @entries[end - 2].states.append(later.states)
}
