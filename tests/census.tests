// Counts the states that a tree of steps needs, if those that differ only in variables that no
// longer matter are one state. It has no bytecode, packing or chances.

import ./model { Fault, Step, Term, value, variable_count }

// A variable that no longer matters is 0 in every state. In a try, a state's values are followed by
// the whole state that it began as.
type Crowd = Set<List<Int>>

// The variables that may be read before they're set again.
pub type Wanted = Set<Int>

type Census { most: Int = 1 }

pub fn states_needed(steps: [Step], asked: [Int]) -> Int fails Fault {
  var census = Census {}, finished = Crowd()
  start = Crowd.of([List.filled(variable_count, 0)])
  census.block(steps, start, Set.of(asked), 0, edit finished)
  census.most
}

// Takes a crowd through the steps, and adds it to those that have `finished` at the same place.
// `elsewhere` is how many states are waiting at other places.
fn Census.block(
  edit self,
  steps: [Step],
  crowd: Crowd,
  after: Wanted,
  elsewhere: Int,
  edit finished: Crowd,
) fails Fault {
  match steps {
    [] => finished.add_all(forget(crowd, after))
    [only] => @step(only, crowd, after, elsewhere, edit finished)
    [first, ..] => {
      var next = Crowd()
      @step(first, crowd, wanted_by(steps[1..], after), elsewhere + finished.size, edit next)
      @block(steps[1..], next, after, elsewhere, edit finished)
    }
  }
}

fn Census.step(
  edit self,
  step: Step,
  arriving: Crowd,
  after: Wanted,
  elsewhere: Int,
  edit finished: Crowd,
) fails Fault {
  if arriving.is_empty() { return }
  wanted = wanted_by([step], after)
  var crowd = forget(arriving, wanted)
  match step {
    :set(target, term) => finished.add_all(forget(assign(crowd, target, term), after))
    :choose(target, options) => {
      possible = options.filter(option => option.1 > 0)
      @most = max(@most, crowd.size * possible.size + finished.size + elsewhere)
      for (term, _) in possible { finished.add_all(forget(assign(crowd, target, term), after)) }
    }
    :observe(term) => finished.add_all(forget(those_where(crowd, term, true), after))
    :when_else(term, yes, no) if no.is_empty() => {
      finished.add_all(forget(those_where(crowd, term, false), after))
      @block(yes, those_where(crowd, term, true), after, elsewhere, edit finished)
    }
    :when_else(term, yes, no) => {
      others = forget(those_where(crowd, term, false), wanted_by(no, after))
      var first = Crowd()
      waiting = elsewhere + finished.size + others.size
      @block(yes, those_where(crowd, term, true), after, waiting, edit first)
      finished.add_all(first)
      @block(no, others, after, elsewhere, edit finished)
    }
    :repeat(passes, body) =>
      @step(:repeat_while(:number(1), passes, body), crowd, after, elsewhere, edit finished)
    :repeat_while(term, passes, body) => {
      for _ in 0..passes {
        finished.add_all(forget(those_where(crowd, term, false), after))
        var next = Crowd()
        @block(body, those_where(crowd, term, true), wanted, elsewhere + finished.size, edit next)
        crowd = next
      }

      finished.add_all(forget(crowd, after))
    }
    :cull(target, body, term) => {
      var tries = Crowd(), kept = Crowd(), unlucky = copy crowd
      starts = Crowd.of(crowd.map(values => values + values))
      at_the_end = without(after, target).union(reads(term))
      @block(body, starts, at_the_end, elsewhere + finished.size, edit tries)
      for values in those_where(tries, term, true) {
        kept.add(values[..values.size / 2])
        unlucky.swap_remove(values[values.size / 2..])
      }

      finished.add_all(forget(assign(kept, target, :number(1)), after))
      finished.add_all(forget(assign(unlucky, target, :number(0)), after))
    }
  }
}

fn assign(crowd: Crowd, target: Size, term: Term) -> Crowd fails Fault {
  Crowd.of(crowd.map(values => {
    List.filled_by(values.size, at => if at == target { value(term, values) } else { values[at] })
  }))
}

fn those_where(crowd: Crowd, term: Term, holds: Bool) -> Crowd fails Fault {
  Crowd.of(crowd.keys().filter(values => (value(term, values) != 0) == holds))
}

fn forget(crowd: Crowd, wanted: Wanted) -> Crowd {
  Crowd.of(crowd.map(values => {
    List.filled_by(values.size, at => if at >= variable_count or wanted.has(at) {
      values[at]
    } else {
      0
    })
  }))
}

// Like the machine, this supposes that any condition can go either way, and any loop make any
// number of passes.
fn wanted_by(steps: [Step], after: Wanted) -> Wanted {
  [first, ..] = steps else return after
  var wanted = wanted_by(steps[1..], after)
  match first {
    :set(target, term) => without(wanted, target).union(reads(term))
    :choose(target, options) => {
      wanted.swap_remove(target)
      for (term, weight) in options {
        if weight > 0 { wanted.add_all(reads(term)) }
      }

      wanted
    }
    :observe(term) => wanted.union(reads(term))
    :when_else(term, yes, no) =>
      reads(term).union(wanted_by(yes, wanted)).union(wanted_by(no, wanted))
    :repeat(_, body) => wanted.union(wanted_by(body, wanted))
    :repeat_while(term, _, body) => reads(term).union(wanted).union(wanted_by(body, wanted))
    :cull(target, body, term) => {
      others = without(wanted, target)
      others.union(wanted_by(body, others.union(reads(term))))
    }
  }
}

fn without(wanted: Wanted, target: Int) -> Wanted { wanted.difference(Set.of([target])) }

pub fn reads(term: Term) -> Wanted {
  match term {
    :number(_) => Set()
    :variable(index) => Set.of([Int(index)])
    :pair(_, a, b) => reads(a).union(reads(b))
    :then_else(condition, yes, no) => reads(condition).union(reads(yes)).union(reads(no))
  }
}
