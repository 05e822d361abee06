// Terms and lemmas for the proofs about the search.
part of audience

spec fn time_of(by_step: [List<Ending>], index: Int, position: Int) -> Moment? {
  (try by_step.get(index)).get(position)?.at
}

spec fn Ending.start(self, steps: [Step], by_step: [List<Ending>], index: Int) -> Moment? {
  (try time_of(by_step, index - 1, @follows)) + (try steps.get(index - 1)).longest_wait()
}

// The trail has one of this step's endings, and before that, the ending that it follows.
spec fn is_linked(by_step: [List<Ending>], index: Int, previous: Moment?, at: Moment) -> Bool {
  by_step.get(index) is some(endings) and any ending in endings {
    ending.at == at and time_of(by_step, index - 1, ending.follows) == previous
  }
}

proof fn run_is_counted(times: [Moment], from: Int, to: Int) {
  require times.is_sorted(), 0 <= from <= to < times.size
  claim times.count(at => times[from] <= at <= times[to]) > to - from

  prove times == times[..from] + times[from..to + 1] + times[to + 1..]
}

spec fn is_in_order(endings: [Ending]) -> Bool {
  every later in 0..endings.size {
    every earlier in 0..later { endings[earlier].at <= endings[later].at }
  }
}

spec fn are_in_order(found: [(Moment, Moment)]) -> Bool {
  every later in 0..found.size {
    every earlier in 0..later { found[earlier].1 <= found[later].1 }
  }
}

spec fn has_ending(endings: [Ending], at: Moment) -> Bool {
  any ending in endings { ending.at == at }
}

// One of the runs ends at `last`, and starts no earlier than `first`.
spec fn has_run(found: [(Moment, Moment)], first: Moment, last: Moment) -> Bool {
  any run in found { first <= run.0 and run.1 == last }
}

// In every match, the step at `index` ends at one of these endings.
spec fn misses_no_match(
  endings: [Ending],
  steps: [Step],
  index: Int,
  events: [Event],
  as_of: Moment,
) -> Bool {
  every trail: Trail {
    if is_match(steps, trail, events, as_of) and 0 <= index < steps.size {
      has_ending(endings, trail[index])
    }
  }
}

proof fn neighbors_start_latest(times: [Moment], first: Moment, to: Int, length: Times) {
  require times.is_sorted(), 0 <= to < times.size, times.get(to + 1) != times[to]
  require times.count(at => first <= at <= times[to]) >= length

  claim to + 1 >= length and first <= times[to + 1 - length]

  from = max(to + 2 - length, 0)
  prove times == times[..from] + times[from..to + 1] + times[to + 1..]
  prove times[to + 1..].count(at => first <= at <= times[to]) == 0
}

proof fn latest_events_show_step(counted: [Event], step: Step, end: Moment, events: [Event]) {
  require is_permutation(counted, events.filter(event => event.at <= end and step.counts(event)))
  require every later in 0..counted.size {
    every earlier in 0..later { counted[earlier].at <= counted[later].at }
  }

  claim every event in counted {
    events.any(given => identical(given, event)) and step.counts(event) and event.at <= end
  }

  claim if happened_at(step, end, events) { counted.last()?.at == end }
  claim every first: Moment {
    if count_between(step, first, end, events) >= step.times {
      counted.size >= step.times and first <= counted[counted.size - step.times].at
    }
  } by {
    prove counted.count(event => first <= event.at) == count_between(step, first, end, events)
    from = counted.size - step.times + 1
    prove counted[..from].count(event => first <= event.at) > 0
  }
}

// Equal audiences may list their attributes in different orders.
pub proof fn equal_audiences_match_alike(
  steps: [Step],
  others: [Step],
  events: [Event],
  as_of: Moment,
) {
  require steps == others

  claim every trail: Trail {
    is_match(steps, trail, events, as_of) == is_match(others, trail, events, as_of)
  }

  claim has_match(steps, events, as_of) == has_match(others, events, as_of)

  prove every index, step in steps { act_alike(step, others[index], events, as_of) } by {
    equal_steps_act_alike(step, others[index], events, as_of)
  }
}

spec fn act_alike(step: Step, other: Step, events: [Event], as_of: Moment) -> Bool {
  step.longest_wait() == other.longest_wait() and every end: Moment {
    has_waited(step, end, events, as_of) == has_waited(other, end, events, as_of)
      and every start: Moment? {
        is_done(step, start, end, events, as_of) == is_done(other, start, end, events, as_of)
      }
  }
}

proof fn equal_steps_act_alike(step: Step, other: Step, events: [Event], as_of: Moment) {
  require step == other
  claim act_alike(step, other, events, as_of)

  prove every event in events { step.counts(event) == other.counts(event) }
  prove every index, wait in step.then_no {
    every event in events {
      wait.rules_out(event) == other.then_no[index].rules_out(event)
    }
  }

  prove every first: Moment {
    every last: Moment {
      count_between(step, first, last, events) == count_between(other, first, last, events)
    }
  }
}
